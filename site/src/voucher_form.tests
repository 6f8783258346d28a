import test_tabs { BrowserTab, css, open_tab, role }
import ./basket { Basket }
import ./helpers {
  item_picker, lists, nothing_picked, open_example, open_with, paid, pick, remove, start_voucher,
  terms, undo_button, voucher_picker,
}
import ./samples { cake, diskon, toko }

with test_tabs

test "a new shop voucher goes into the plan" {
  tab = open_tab("/")
  tab.click("Add voucher")
  tab.type("Name", "Kopi Pagi")
  tab.click(role(:button, "Shop"))
  tab.type("Only at", "Dapur Nusa")
  expect tab.is_disabled("Minimum is tested")
  tab.type("Percent", "10")
  tab.type("Up to", "6rb")
  tab.click("Save")
  expect tab.texts(css(".ticket:last-child :is(.reward, .terms small)"))
    == ["10% off, up to Rp6.000", "Any spend at Dapur Nusa"]
  expect paid(tab) == "Rp289.000"
}

test "the stage at which a minimum is tested changes the answer" {
  tab = open_example("Lebaran hampers")
  expect paid(tab) == "Rp415.000"
  tab.click("Edit THR Besar")
  expect tab.texts(css(".pair option")) == ["at listed prices", "after shop vouchers"]
  tab.type("Minimum is tested", "at listed prices")
  tab.click("Save")
  expect paid(tab) == "Rp400.000"
}

test "a stage that's too late for the new kind gives way to the nearest, in sight" {
  tab = open_tab("/")
  tab.click("Edit Gratis Ongkir")
  tab.click(role(:button, "Discount"))
  expect tab.value("Minimum is tested") == "after_shop"
  tab.click("Save")
  expect terms(tab, "Gratis Ongkir") == ["Min. Rp150.000 after shop vouchers"]
}

test "an exclusion keeps two vouchers out of one order, or out of both" {
  tab = open_tab("/")
  tab.click("Edit Flash Sale")
  tab.type(voucher_picker, "mega")
  tab.click(role(:option, "Mega 12.12"))
  tab.click("Save")
  expect paid(tab) == "Rp295.000" and tab.is_visible("Not in an order with Mega 12.12")

  tab.click("Edit Flash Sale")
  tab.type("How far that goes", "even in separate orders")
  tab.click("Save")
  expect paid(tab) == "Rp307.000"
}

test "removing a voucher lifts the exclusions that named it" {
  tab = open_tab("/")
  expect tab.has_text(css(".tickets"), "Not in an order with Koin Kembali")
  remove(tab, "Koin Kembali")
  expect not tab.has_text(css(".tickets"), "Not in an order")
  expect tab.texts(css(".verdict dd.amount")) == ["Rp122.000", "Rp0"]
}

test "only the reward that's chosen has to be filled in" {
  tab = open_example("Payday skincare")
  tab.click("Add voucher")
  tab.type("Name", "Ongkir Baru")
  tab.click(role(:button, "Shipping"))
  tab.click("Save")
  expect tab.is_focused("Percent") and tab.is_visible("Enter a whole number from 1 to 100.")
  tab.click("A fixed amount")
  tab.type("Amount", "5k")
  tab.click("Save")
  expect paid(tab) == "Rp89.000"
}

test "an exclusion that's typed but not chosen isn't dropped without a word" {
  tab = open_tab("/")
  tab.click("Edit Gratis Ongkir")
  tab.type(voucher_picker, "Mega 12.12")
  tab.click("Save")
  expect tab.is_visible("Choose it from the list, or clear this.")
  expect tab.is_focused(voucher_picker)

  tab.type(voucher_picker, "Mega")
  tab.click(role(:option, "Mega 12.12"))
  expect tab.count(css("small.danger")) == 0
  tab.click("Save")
  expect tab.is_visible("Not in an order with Mega 12.12")
}

fn offered(tab: BrowserTab) -> List<Text> {
  tab.press_in(item_picker, "arrowdown")
  tab.texts(css("[role=option]"))
}

test "a list is picked from her items, spare ones too, and shows on the card" {
  tab = open_tab("/")
  tab.click("Edit Mega 12.12")
  tab.click("Only these")
  expect offered(tab) == ["Batik shirt", "Selendang scarf", "Gayo coffee", "Keripik tempe"]
  pick(tab, item_picker, "Keripik tempe")
  pick(tab, item_picker, "Batik shirt")
  tab.click("Save")
  expect lists(tab) == ["Only on Batik shirt, Keripik tempe"]

  tab.click("Edit Mega 12.12")
  tab.click("All but these")
  tab.click("Save")
  tab.reload()
  expect lists(tab) == ["On all but Batik shirt, Keripik tempe"]

  tab.click("Edit Mega 12.12")
  tab.click("All items")
  tab.click("Save")
  expect tab.count(css(".ticket .list")) == 0 and paid(tab) == "Rp295.000"
}

test "a shop voucher's list holds only that shop's items, whatever was picked before" {
  tab = open_tab("/")
  tab.click("Edit Flash Sale")
  tab.click("Only these")
  pick(tab, item_picker, "Gayo coffee")
  tab.click(role(:button, "Shop"))
  tab.click("Save")
  expect tab.is_visible(nothing_picked)
  expect offered(tab) == ["Batik shirt", "Selendang scarf"]
  pick(tab, item_picker, "Batik shirt")
  tab.click("Save")
  expect lists(tab) == ["Only on Batik shirt"]
}

test "a list with nothing picked is refused, and changes nothing" {
  tab = open_tab("/")
  tab.click("Edit Flash Sale")
  tab.type("Percent", "50")
  tab.click(each("Only these", "All but these"))
  tab.click("Save")
  expect tab.is_visible(nothing_picked) and tab.is_focused(item_picker)
  expect paid(tab) == "Rp295.000" and tab.is_disabled(undo_button)
}

test "an item that's typed but not chosen isn't dropped without a word" {
  tab = open_tab("/")
  tab.click("Edit Flash Sale")
  tab.click("Only these")
  pick(tab, item_picker, "Gayo coffee")
  tab.type(item_picker, "Batik")
  tab.click("Save")
  expect tab.is_visible("Choose it from the list, or clear this.")
}

test "items of one name are told apart by their shops" {
  tab = open_tab("/")
  tab.click("Edit Gayo coffee")
  tab.type("Name", "Batik shirt")
  tab.click("Save")
  tab.click("Edit Flash Sale")
  tab.click("All but these")
  pick(tab, item_picker, "Batik shirt (Dapur Nusa)")
  tab.click("Save")
  expect lists(tab) == ["On all but Batik shirt (Dapur Nusa)"]
}

test "after Start empty, the form has no shop, items or vouchers to offer, and can still be saved" {
  tab = open_with(Basket([toko], [cake], [diskon]))
  tab.click("Start empty")
  expect tab.is_visible("Replace your basket and vouchers?")
  expect tab.is_visible("An empty basket will take their place.")
  tab.click("Replace")
  expect tab.has_text(css(".toast"), "Cleared the basket and the vouchers.")

  start_voucher(tab, "Baru", percent: "10")
  expect tab.texts(css(`[aria-label="Kind of voucher"] button`))
    == ["Discount", "Shipping", "Cashback"]
  expect not tab.has_text(css("dialog"), voucher_picker)
  tab.click("Only these")
  expect tab.is_visible("There are no items to pick yet.")
  tab.click("Save")
  expect tab.is_visible(nothing_picked) and terms(tab, "Baru") == []

  tab.click("All items")
  tab.click("Save")
  expect terms(tab, "Baru") == ["Any spend"] and tab.texts(css(".where")) == ["Unused"]
  expect tab.is_visible("Nothing to pay yet")
}
