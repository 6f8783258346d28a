// The steps that several page tests take, and what they read back.
import json
import test_tabs { BrowserTab, css, open_tab, role, wait }
import ./basket { Basket }

pub const undo_button = "Undo the last change"
pub const item_picker = "Items on its list"
pub const voucher_picker = "Can't be used with"
pub const nothing_picked = "Pick at least one item, or choose “All items”."

pub fn open_with(basket: Basket) -> BrowserTab {
  tab = open_tab("/")
  tab.store(:local, "basket", json.encode(basket))
  tab.reload()
  tab
}

pub fn open_example(title: Str) -> BrowserTab {
  tab = open_tab("/")
  tab.click("Examples")
  tab.click(title)
  tab
}

// Waits for the tips, and unfolds those at other shops.
pub fn open_tips(basket: Basket) -> BrowserTab {
  tab = open_with(basket)
  wait(1s)
  if tab.count(css(".tips summary")) > 0 { tab.click(css(".tips summary")) }
  tab
}

pub fn add_item(tab: BrowserTab, shop: Str, name: Str, price: Str, quantity: Str = "1") {
  tab.click("Add item from {shop}")
  tab.type("Name", name)
  tab.type("Price of one", price)
  tab.type("Quantity", quantity)
  tab.click("Save")
}

pub fn start_voucher(tab: BrowserTab, name: Str, percent: Str = "20") {
  tab.click("Add voucher")
  tab.type("Name", name)
  tab.type("Percent", percent)
}

// Changes one field of an entry, and saves it.
pub fn retype(tab: BrowserTab, name: Str, label: Str, text: Str) {
  tab.click("Edit {name}")
  tab.type(label, text)
  tab.click("Save")
}

pub fn remove(tab: BrowserTab, name: Str) {
  tab.click("Edit {name}")
  tab.click("Remove")
}

// Takes a tip's advice, at the price that it fills in.
pub fn add_new_item(tab: BrowserTab) {
  tab.click("Add a new item…")
  tab.type("Name", "Lilin")
  tab.click("Save")
}

pub fn undo_from_toast(tab: BrowserTab) { tab.click(css(".toast button", text: "Undo")) }

pub fn pick(tab: BrowserTab, picker: Str, name: Str) {
  tab.type(picker, name)
  tab.click(role(:option, name))
}

// The amount in the headline.
pub fn paid(tab: BrowserTab) -> Text { tab.texts(css(".verdict .paid")).join(" ") }

// What each voucher takes off, on the receipts.
pub fn steps(tab: BrowserTab) -> List<Text> { tab.texts(css(".receipt .step .amount")) }

// Why each unused voucher was left out.
pub fn reasons(tab: BrowserTab) -> List<Text> { tab.texts(css(".leftovers li span")) }

// The lists on all the vouchers' cards.
pub fn lists(tab: BrowserTab) -> List<Text> { tab.texts(css(".ticket .list")) }

// The minimum, the list and the exclusions on one voucher's card.
pub fn terms(tab: BrowserTab, name: Str) -> List<Text> {
  tab.texts(css(`[aria-label="Edit ` + name + `"] small`))
}
