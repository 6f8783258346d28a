// What becomes of a form's picks when the basket changes while it's open.
import json
import test_tabs { BrowserTab, css, open_tab, role }
import ./basket { Basket, Item, Shop }
import ./helpers {
  item_picker, nothing_picked, open_example, open_with, paid, pick, remove, retype, start_voucher,
  terms, undo_button, undo_from_toast, voucher_picker,
}
import ./samples { koin, shirt, toko_with_fee, warung }
import ./vouchers { Voucher }

with test_tabs

const flat_koin = Voucher { ..koin, id: 1, reward: :flat(5000) }

const shop_is_gone = "That shop is no longer in the basket."

fn start_tea(tab: BrowserTab) {
  tab.click("Add item from Warung")
  tab.type("Name", "Tea")
  tab.type("Price of one", "30.000")
}

test "an exclusion doesn't pass to the voucher that replaces the one that was picked" {
  (tab, other) = (open_with(Basket([toko_with_fee], [shirt], [flat_koin])), open_tab("/"))
  start_voucher(tab, "Diskon")
  pick(tab, voucher_picker, "Koin")
  remove(other, "Koin")
  start_voucher(other, "Ongkir", percent: "100")
  other.click(role(:button, "Shipping"))
  other.click("Save")
  expect not tab.has_text(css("dialog"), "Ongkir")
  tab.click("Save")
  expect terms(tab, "Diskon") == ["Any spend"] and paid(tab) == "Rp80.000"
}

test "an exclusion stays if its voucher is only switched off" {
  (tab, other) = (open_with(Basket([toko_with_fee], [shirt], [flat_koin])), open_tab("/"))
  start_voucher(tab, "Diskon")
  pick(tab, voucher_picker, "Koin")
  other.click("Koin is available")
  tab.click("Save")
  expect terms(tab, "Diskon") == ["Any spend", "Not in an order with Koin"]
}

test "a listed item doesn't pass to another when Undo or an example replaces the basket" {
  by_undo = each(true, false)
  tab = if by_undo { open_example("Payday skincare") } else { open_tab("/") }
  start_voucher(tab, "Baru")
  tab.click("Only these")
  pick(tab, item_picker, if by_undo { "Sunscreen" } else { "Batik shirt" })
  if by_undo { undo_from_toast(tab) } else { _ = open_example("Payday skincare") }

  tab.click("Save")
  expect terms(tab, "Baru") == [] and tab.is_visible(nothing_picked)
  expect (tab.value("Name"), tab.value("Percent")) == ("Baru", "20")

  name = if by_undo { "Gayo coffee" } else { "Face wash" }
  pick(tab, item_picker, name)
  tab.click("Save")
  expect terms(tab, "Baru") == ["Any spend", "Only on {name}"]
}

test "an item isn't saved at the shop that replaces the one that was chosen" {
  (tab, other) = (open_with(Basket([toko_with_fee, warung], [], [])), open_tab("/"))
  start_tea(tab)
  remove(other, "Warung")
  other.click("Add shop")
  other.type("Name", "Apotek")
  other.type("Shipping", "40.000")
  other.click("Save")
  tab.click("Save")
  expect tab.count(css(".item")) == 0 and tab.is_visible(shop_is_gone)
  expect (tab.value("Name"), tab.value("Price of one")) == ("Tea", "30.000")

  tab.type("Shop", "Toko")
  tab.click("Save")
  expect tab.texts(css(`[aria-label="Toko"] .item .about span`)) == ["Tea"]
  expect paid(tab) == "Rp40.000"
}

test "nor is a shop voucher" {
  tab = open_tab("/")
  start_voucher(tab, "Baru")
  tab.click(role(:button, "Shop"))
  _ = open_example("Payday skincare")
  tab.click("Save")
  expect terms(tab, "Baru") == [] and tab.is_visible(shop_is_gone)

  tab.type("Only at", "Melati Glow")
  tab.click("Save")
  expect terms(tab, "Baru") == ["Any spend at Melati Glow"]
}

fn doubts(tab: BrowserTab) -> List<Text> { tab.texts(css(".doubt")) }

fn doubt_of(name: Str) -> List<Text> {
  ["{name} was changed or replaced while this form was open."]
}

test "a form isn't saved until a pick that was edited is picked again, or left out" {
  (tab, other) = (open_with(Basket([toko_with_fee], [shirt], [flat_koin])), open_tab("/"))
  start_voucher(tab, "Diskon")
  pick(tab, voucher_picker, "Koin")
  retype(other, "Koin", "Amount", "6rb")
  expect doubts(tab) == doubt_of("Koin")
  for _ in 0..2 {
    tab.click("Save")
    expect tab.is_visible("Pick again, or press “Leave out”.") and tab.is_focused(voucher_picker)
  }

  wants_it = each(true, false)
  if wants_it { pick(tab, voucher_picker, "Koin") } else { tab.click("Leave out") }
  expect doubts(tab) == [] and tab.count(css("small.danger")) == 0
  expect tab.is_focused(voucher_picker)
  tab.click("Save")
  expect terms(tab, "Diskon").has("Not in an order with Koin") == wants_it
  expect paid(tab) == "Rp90.000"
}

test "leaving out an item that was edited keeps the rest of the list" {
  (tab, other) = (open_tab("/"), open_tab("/"))
  start_voucher(tab, "Baru")
  tab.click("All but these")
  for name in ["Batik shirt", "Gayo coffee"] { pick(tab, item_picker, name) }
  retype(other, "Batik shirt", "Name", "Sarong")
  other.click("One more Gayo coffee")
  tab.click("Save")
  expect doubts(tab) == doubt_of("Batik shirt") and tab.is_focused(item_picker)
  tab.click("Leave out")
  tab.click("Save")
  expect terms(tab, "Baru") == ["Any spend", "On all but Gayo coffee"]
}

test "a shop whose fee has changed has to be chosen again, and isn't said to be gone" {
  (tab, other) = (open_with(Basket([toko_with_fee, warung], [], [])), open_tab("/"))
  start_tea(tab)
  retype(other, "Warung", "Shipping", "4rb")
  tab.click("Save")
  expect doubts(tab) == doubt_of("Warung") and not tab.is_visible(shop_is_gone)
  expect tab.is_visible("Choose the shop again.") and tab.is_focused("Shop")
  tab.type("Shop", "Warung")
  tab.click("Save")
  expect paid(tab) == "Rp34.000"
}

test "an exclusion doesn't pass to another example's voucher of the same name" {
  tab = open_example("Payday skincare")
  start_voucher(tab, "Baru")
  pick(tab, voucher_picker, "Gratis Ongkir")
  _ = open_example("Fashion and pulsa")
  tab.click("Save")
  expect terms(tab, "Baru") == [] and doubts(tab) == doubt_of("Gratis Ongkir")
}

test "a listed item doesn't pass to another shop's item of the same name and price" {
  tab = open_with(Basket([toko_with_fee], [shirt], []))
  start_voucher(tab, "Baru")
  tab.click("Only these")
  pick(tab, item_picker, "Shirt")
  tab.store(
    :local,
    "basket",
    json.encode(Basket([Shop { ..toko_with_fee, name: "Apotek" }], [shirt], [])),
  )
  tab.click("Save")
  expect tab.is_visible(nothing_picked)
}

test "a picked voucher stays when it only loses an exclusion of one that's removed" {
  (tab, other) = (open_tab("/"), open_tab("/"))
  start_voucher(tab, "Baru")
  for name in ["Mega 12.12", "Koin Kembali"] { pick(tab, voucher_picker, name) }
  remove(other, "Koin Kembali")
  tab.click("Save")
  expect terms(tab, "Baru") == ["Any spend", "Not in an order with Mega 12.12"]
}

test "a saved exclusion isn't lost when another tab removes its voucher and undoes that" {
  (tab, other) = (open_tab("/"), open_tab("/"))
  tab.click("Edit Mega 12.12")
  remove(other, "Koin Kembali")
  other.click(undo_button)
  tab.click("Save")
  expect doubts(tab) == doubt_of("Koin Kembali")
  expect terms(other, "Mega 12.12").has("Not in an order with Koin Kembali")
}

test "an item whose shop was replaced isn't put back at the new one" {
  tea = Item { ..shirt, shop: 2, name: "Tea" }
  tab = open_with(Basket([toko_with_fee, warung], [tea], []))
  tab.click("Edit Tea")
  tab.store(
    :local,
    "basket",
    json.encode(Basket([toko_with_fee, Shop { ..warung, name: "Apotek" }], [], [])),
  )
  tab.click("Save")
  expect tab.count(css(".item")) == 0 and tab.is_visible(shop_is_gone)
}

test "the longest notes about changed picks fit a phone" {
  set_time_limit(120s)
  long = "W".repeat(40)
  (shop, item) = (Shop { ..toko_with_fee, name: long }, Item { ..shirt, name: long })
  picked = Voucher { ..flat_koin, name: long.first_bytes(24), kind: :shop(1) }
  edited = Voucher { ..picked, id: 2, name: "Baru", scope: :only([1]), excludes: [1] }
  tab = open_with(Basket([shop], [item], [picked, edited]))
  tab.resize(320, 740)
  tab.click("Edit Baru")
  tab.store(:local, "basket", json.encode(Basket([toko_with_fee], [item], [picked, edited])))
  tab.click("Save")
  expect doubts(tab).size == 3 and not tab.overflows_horizontally(css("dialog[open]"))
}
