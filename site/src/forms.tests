import test_tabs { css, open_tab, role }
import ./basket { Basket, Item, Shop }
import ./helpers { add_item, open_with, paid, remove, terms, undo_button, undo_from_toast }
import ./samples { diskon, shirt, tea, toko_with_fee, warung }
import ./vouchers { Voucher }

with test_tabs

test "a basket is entered from nothing" {
  tab = open_tab("/")
  tab.click("Start empty")
  tab.click("Add shop")
  tab.type("Name", " Warung Ibu ")
  tab.type("Shipping", "8,5rb")
  expect tab.texts(css("#note-shipping")) == ["Rp8.500"]
  tab.press_in("Shipping", "enter")
  add_item(tab, "Warung Ibu", "Rendang", "Rp 45.000", quantity: "3")
  expect paid(tab) == "Rp143.500" and not tab.is_visible(role(:dialog))
}

test "an item is repriced and moved to another shop" {
  tab = open_tab("/")
  tab.click("Edit Gayo coffee")
  expect (tab.value("Price of one"), tab.value("Quantity")) == ("71.000", "2")
  tab.type("Price of one", "10rb")
  tab.type("Shop", "Batik Laras")
  tab.click("Save")
  expect tab.texts(css(`[aria-label="Batik Laras"] .item small`))
    == ["Rp189.000", "Rp65.000", "Rp10.000"]
  expect paid(tab) == "Rp184.000"
}

test "each mistake is pointed out at its field, and nothing is saved until they're mended" {
  tab = open_tab("/")
  add_item(tab, "Dapur Nusa", " ", "12.5", quantity: "100")
  for (label, message, mended) in [
    ("Name", "Give it a name.", "Teh"),
    ("Price of one", "Enter whole rupiah up to Rp999.999.999, such as 25.000 or 25rb.", "0"),
    ("Price of one", "Enter at least Rp1.", "12.500"),
    ("Quantity", "Enter a whole number from 0 to 99.", "1"),
  ] {
    expect tab.texts(css("small.danger")) == [message] and tab.is_focused(label)
    expect paid(tab) == "Rp295.000"
    tab.type(label, mended)
    expect tab.count(css("small.danger")) == 0
    tab.click("Save")
  }

  expect paid(tab) == "Rp283.075"
}

test "a form that's left half filled changes nothing, and starts afresh" {
  tab = open_tab("/")
  tab.click("Edit Batik shirt")
  tab.type("Price of one", "oops")
  tab.click("Save")
  tab.press("escape")
  tab.click("Edit Batik shirt")
  expect tab.value("Price of one") == "189.000" and tab.count(css("small.danger")) == 0
  tab.click("Cancel")
  expect tab.is_disabled(undo_button)
}

test "a removed shop takes its items with it, until that's undone" {
  tab = open_tab("/")
  remove(tab, "Dapur Nusa")
  expect paid(tab) == "Rp164.000" and tab.count(css(".item")) == 2
  undo_from_toast(tab)
  remove(tab, "Keripik tempe")
  expect paid(tab) == "Rp295.000" and tab.count(css(".item")) == 3
}

test "a removed shop leaves the other vouchers' lists and exclusions, until that's undone" {
  shops = [toko_with_fee, Shop { ..warung, shipping: 5000 }]
  held = [
    Voucher {
      ..diskon,
      reward: :percent(10, none),
      minimum: 0,
      scope: :all_but([2]),
      excludes: [2],
    },
    Voucher { id: 2, name: "Teh", kind: :shop(2), reward: :flat(5000) },
  ]
  tab = open_with(Basket(shops, [shirt, Item { ..tea, shop: 2 }], held))
  expect paid(tab) == "Rp130.000" and tab.texts(css(".order h3")) == ["Order 1", "Order 2"]

  remove(tab, "Warung")
  expect tab.has_text(css(".toast"), "Removed Warung, with its items and vouchers.")
  expect terms(tab, "Diskon") == ["Any spend"] and paid(tab) == "Rp100.000"

  undo_from_toast(tab)
  expect terms(tab, "Diskon") == ["Any spend", "On all but Tea", "Not in an order with Teh"]
  expect paid(tab) == "Rp130.000"
}

test "a full list says so at once, and can still be edited" {
  tab = open_with(
    Basket(
      List.filled_by(5, i => Shop { id: i + 1, name: "Shop {i}", shipping: 0 }),
      List.filled_by(12, i => Item { id: i + 1, shop: 1, name: "Item {i}", price: 1, quantity: 0 }),
      List.filled_by(8, i => Voucher {
        id: i + 1,
        name: "Voucher {i}",
        kind: :discount,
        reward: :flat(1),
      }),
    )
  )
  for (add, room, existing) in [
    ("Add shop", "5 shops", "Shop 0"),
    ("Add item from Shop 1", "12 items", "Item 0"),
    ("Add voucher", "8 vouchers", "Voucher 0"),
  ] {
    tab.click(add)
    expect tab.is_visible("There's room for only {room}.") and not tab.is_visible(role(:dialog))
    tab.click("Edit {existing}")
    expect tab.is_visible(role(:dialog))
    tab.click("Cancel")
  }
}

// The fields are found on the page, so one that's added later is tried too.
test "whatever is typed in a field is either saved or pointed out" {
  set_time_limit(3m)
  opener = each("Edit Dapur Nusa", "Edit Gayo coffee", "Edit Flash Sale", "Edit Gratis Ongkir")
  typed = each("7", "Koin Kembali")
  tab = open_tab("/")
  tab.click(opener)
  labels = tab.texts(css("dialog label[for]"))
  expect labels.size == tab.count(css("dialog input"))
  for label in labels {
    tab.type(label, typed)
    tab.click("Save")
    if tab.is_visible(role(:dialog)) {
      expect tab.is_focused(label) and tab.count(css("small.danger")) == 1
      tab.click("Cancel")
    } else {
      expect not tab.is_disabled(undo_button)
      tab.click(undo_button)
    }

    tab.click(opener)
  }
}

test "every field for money takes an amount as an invoice prints it" {
  (opener, label) = each(
    ("Edit Dapur Nusa", "Shipping"),
    ("Edit Gayo coffee", "Price of one"),
    ("Edit Flash Sale", "Up to"),
    ("Edit Flash Sale", "Minimum spend"),
    ("Edit Gratis Ongkir", "Amount"),
  )
  tab = open_tab("/")
  for (typed, saved) in [("Rp 17.000,-", "17.000"), ("18000,00", "18.000")] {
    tab.click(opener)
    tab.type(label, typed)
    tab.click("Save")
    expect not tab.is_visible(role(:dialog))
    tab.click(opener)
    expect tab.value(label) == saved
    tab.click("Cancel")
  }
}
