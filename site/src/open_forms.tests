// What becomes of a form's picks when the basket changes while it's open.
import test_tabs { BrowserTab, css, open_tab, role }
import ./basket { Basket, Item, Shop }
import ./helpers { open_example, open_with, paid, pick }
import ./vouchers { Voucher }

with test_tabs

const toko = Shop { id: 1, name: "Toko", shipping: 10_000 }
const warung = Shop { id: 2, name: "Warung", shipping: 0 }
const shirt = Item { id: 1, shop: 1, name: "Shirt", price: 100_000 }
const koin = Voucher { id: 1, name: "Koin", kind: :cashback, reward: :flat(5000) }

const item_picker = "Items on its list"
const voucher_picker = "Can't be used with"
const nothing_picked = "Pick at least one item, or choose “All items”."
const shop_is_gone = "That shop is no longer in the basket."

fn start_voucher(tab: BrowserTab, name: Str, percent: Str = "20") {
  tab.click("Add voucher")
  tab.type("Name", name)
  tab.type("Percent", percent)
}

fn start_tea(tab: BrowserTab) {
  tab.click("Add item from Warung")
  tab.type("Name", "Tea")
  tab.type("Price of one", "30.000")
}

fn remove(tab: BrowserTab, name: Str) {
  tab.click("Edit {name}")
  tab.click("Remove")
}

fn terms(tab: BrowserTab, name: Str) -> List<Text> {
  tab.texts(css(`[aria-label="Edit ` + name + `"] small`))
}

test "an exclusion doesn't pass to the voucher that replaces the one that was picked" {
  (tab, other) = (open_with(Basket([toko], [shirt], [koin])), open_tab("/"))
  start_voucher(tab, "Diskon")
  pick(tab, voucher_picker, "Koin")
  remove(other, "Koin")
  start_voucher(other, "Ongkir", percent: "100")
  other.click(role(:button, "Shipping"))
  other.click("Save")
  expect not tab.has_text(css("dialog"), "Ongkir")
  tab.click("Save")
  expect terms(tab, "Diskon") == ["Any spend"] and paid(tab) == "Rp80.000"
}

test "an exclusion stays if its voucher is only switched off" {
  (tab, other) = (open_with(Basket([toko], [shirt], [koin])), open_tab("/"))
  start_voucher(tab, "Diskon")
  pick(tab, voucher_picker, "Koin")
  other.click("Koin is available")
  tab.click("Save")
  expect terms(tab, "Diskon") == ["Any spend", "Not in an order with Koin"]
}

test "a listed item doesn't pass to another when Undo or an example replaces the basket" {
  by_undo = each(true, false)
  tab = if by_undo { open_example("Payday skincare") } else { open_tab("/") }
  start_voucher(tab, "Baru")
  tab.click("Only these")
  pick(tab, item_picker, if by_undo { "Sunscreen" } else { "Batik shirt" })
  if by_undo {
    tab.click(css(".toast button", text: "Undo"))
  } else {
    _ = open_example("Payday skincare")
  }

  tab.click("Save")
  expect terms(tab, "Baru") == [] and tab.is_visible(nothing_picked)
  expect (tab.value("Name"), tab.value("Percent")) == ("Baru", "20")

  name = if by_undo { "Gayo coffee" } else { "Face wash" }
  pick(tab, item_picker, name)
  tab.click("Save")
  expect terms(tab, "Baru") == ["Any spend", "Only on {name}"]
}

test "an item isn't saved at the shop that replaces the one that was chosen" {
  (tab, other) = (open_with(Basket([toko, warung], [], [])), open_tab("/"))
  start_tea(tab)
  remove(other, "Warung")
  other.click("Add shop")
  other.type("Name", "Apotek")
  other.type("Shipping", "40.000")
  other.click("Save")
  tab.click("Save")
  expect tab.count(css(".item")) == 0 and tab.is_visible(shop_is_gone)
  expect (tab.value("Name"), tab.value("Price of one")) == ("Tea", "30.000")

  tab.type("Shop", "Toko")
  tab.click("Save")
  expect tab.texts(css(`[aria-label="Toko"] .item .about span`)) == ["Tea"]
  expect paid(tab) == "Rp40.000"
}

test "nor is a shop voucher" {
  tab = open_tab("/")
  start_voucher(tab, "Baru")
  tab.click(role(:button, "Shop"))
  _ = open_example("Payday skincare")
  tab.click("Save")
  expect terms(tab, "Baru") == [] and tab.is_visible(shop_is_gone)

  tab.type("Only at", "Melati Glow")
  tab.click("Save")
  expect terms(tab, "Baru") == ["Any spend at Melati Glow"]
}
