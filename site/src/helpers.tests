// Steps that several page tests share.
import json
import test_tabs { BrowserTab, css, open_tab }
import ./basket { Basket }

pub fn open_with(basket: Basket) -> BrowserTab {
  tab = open_tab("/")
  tab.store(:local, "basket", json.encode(basket))
  tab.reload()
  tab
}

pub fn open_example(title: Str) -> BrowserTab {
  tab = open_tab("/")
  tab.click("Examples")
  tab.click(title)
  tab
}

// The amount in the headline.
pub fn paid(tab: BrowserTab) -> Text { tab.texts(css(".verdict .paid")).join(" ") }
