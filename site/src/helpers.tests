// Steps and entries that several page tests share.
import json
import test_tabs { BrowserTab, css, open_tab, role }
import ./basket { Basket, Item, Shop }
import ./rupiah { max_rupiah }
import ./vouchers { Kind, Voucher }

// A cake that's Rp5.000 short of a discount, so there's a tip to add that and pay Rp15.000 less.
pub const toko = Shop { id: 1, name: "Toko", shipping: 0 }
pub const cake = Item { id: 1, shop: 1, name: "Cake", price: 95_000 }

pub const diskon = Voucher {
  id: 1,
  name: "Diskon",
  kind: :discount,
  reward: :flat(20_000),
  minimum: 100_000,
}

// As many shops, splits and stacks as there can be, with the highest prices and long names.
pub fn largest_basket() -> Basket {
  long = "Sangat".repeat(4)
  kinds = [Kind.shop(1), :shop(2), :shop(3), :shop(4), :shop(5), :discount, :shipping, :cashback]
  Basket(
    List.filled_by(5, i => Shop { id: i + 1, name: long, shipping: 50_000 }),
    List.filled_by(10, i => Item { id: i + 1, shop: i % 5 + 1, name: long, price: max_rupiah }),
    List.filled_by(8, i => Voucher {
      id: i + 1,
      name: long,
      kind: kinds[i],
      reward: :percent(10, none),
    }),
  )
}

pub fn open_with(basket: Basket) -> BrowserTab {
  tab = open_tab("/")
  tab.store(:local, "basket", json.encode(basket))
  tab.reload()
  tab
}

pub fn open_example(title: Str) -> BrowserTab {
  tab = open_tab("/")
  tab.click("Examples")
  tab.click(title)
  tab
}

pub fn pick(tab: BrowserTab, picker: Str, name: Str) {
  tab.type(picker, name)
  tab.click(role(:option, name))
}

// The amount in the headline.
pub fn paid(tab: BrowserTab) -> Text { tab.texts(css(".verdict .paid")).join(" ") }
