import json
import test_tabs { BrowserTab, css, open_tab }
import ./basket { Basket, Item }
import ./helpers {
  add_item, lists, open_example, open_with, paid, pick, remove, undo_button, undo_from_toast,
  voucher_picker,
}
import ./samples {
  capped_diskon, diskon, diskon_on_socks, koin, ongkir, pulsa, shirt, shirt_and_pulsa, shoes, socks,
  toko, toko_with_fee,
}
import ./vouchers { Reach, Voucher }

with test_tabs

fn names(tab: BrowserTab) -> List<Text> { tab.texts(css(".ticket b")) }

fn places(tab: BrowserTab) -> List<Text> { tab.texts(css(".ticket .where")) }

test "a ticket gives its voucher's terms" {
  tab = open_example("Lebaran hampers")
  expect tab.texts(css(".ticket .reward")) == [
    "Rp15.000 off",
    "20% off, up to Rp90.000",
    "Rp20.000 off shipping",
    "10% back as credit, up to Rp35.000",
  ]
  expect tab.texts(css(".ticket .terms small")) == [
    "Min. Rp200.000 at Kue Bu Ratna",
    "Min. Rp500.000 after shop vouchers",
    "Min. Rp100.000 at listed prices",
    "Min. Rp200.000 at listed prices",
    "Not with Ongkir Mudik, even in separate orders",
  ]
}

test "a ticket says which of the orders on show it goes on" {
  tab = open_tab("/")
  expect places(tab) == ["Order 1", "Unused", "Order 1", "Order 2", "Order 1", "Order 2"]
  tab.click(css(".title", text: "One order"))
  expect places(tab) == ["Used", "Unused", "Used", "Unused", "Used", "Unused"]
}

test "a voucher that has run out is switched off, and the plan does without it" {
  tab = open_tab("/")
  tab.click("Flash Sale is available")
  expect paid(tab) == "Rp307.000" and places(tab)[3] == "Off"
  tab.click("Flash Sale is available")
  expect paid(tab) == "Rp295.000"
}

// ## Lists

test "an emptied “Only these” covers nothing, not even a new item, until that's undone" {
  tab = open_with(Basket([toko], [pulsa, socks], [diskon_on_socks]))
  remove(tab, "Socks")
  expect lists(tab) == ["Covers nothing, since its items are gone"] and paid(tab) == "Rp100.000"

  add_item(tab, "Toko", "Socks", "30rb")
  expect paid(tab) == "Rp130.000"

  for _ in 0..2 { tab.click(undo_button) }
  expect lists(tab) == ["Only on Socks"] and paid(tab) == "Rp100.000"
}

test "a voucher that covers nothing can still be switched off" {
  tab = open_with(Basket([toko], [pulsa], [Voucher { ..diskon_on_socks, scope: :only([]) }]))
  tab.click("Diskon is available")
  expect places(tab) == ["Off"]
}

test "an emptied “All but these” is on all items" {
  tab = open_with(shirt_and_pulsa(:all_but([2])))
  expect lists(tab) == ["On all but Pulsa"]
  remove(tab, "Pulsa")
  tab.click("Edit Diskon")
  expect lists(tab) == [] and tab.attribute("All items", "aria-pressed") == "true"
}

// ## “I have another”

const small_ongkir = Voucher { ..ongkir, id: 2, reward: :flat(5000) }

fn open_outfit(held: [Voucher]) -> BrowserTab {
  open_with(Basket([toko_with_fee], [shirt, shoes], held))
}

test "a second voucher goes on a second order, and one Undo takes it back" {
  tab = open_outfit([capped_diskon])
  expect paid(tab) == "Rp235.000" and places(tab) == ["Used"]
  expect tab.texts(css(".ticket .another")) == ["I have another"]

  tab.click("I have another Diskon")
  expect names(tab) == ["Diskon", "Diskon (2)"] and tab.count(css("dialog[open]")) == 0
  expect tab.has_text(css(".toast"), "Added Diskon (2).")
  expect paid(tab) == "Rp225.000" and places(tab).sorted() == ["Order 1", "Order 2"]
  expect tab.texts(css("[role=tab] .title")) == ["Two orders", "One order"]
  expect tab.texts(css("[role=tab] .amount")) == ["Rp225.000", "Rp235.000"]

  tab.click(undo_button)
  expect names(tab) == ["Diskon"] and paid(tab) == "Rp235.000"
  expect tab.is_disabled(undo_button) and tab.count(css(".toast")) == 0
}

test "the new voucher is edited by itself, and is saved" {
  tab = open_outfit([capped_diskon])
  tab.click("I have another Diskon")
  tab.click("Edit Diskon (2)")
  expect tab.attribute("Name", "maxlength") == "24"
  tab.type("Up to", "30.000")
  tab.click("Save")
  for _ in 0..2 {
    expect tab.texts(css(".ticket .reward"))
      == ["20% off, up to Rp25.000", "20% off, up to Rp30.000"]
    expect paid(tab) == "Rp220.000"
    tab.reload()
  }
}

test "the new voucher is on, though the first is off" {
  tab = open_outfit([capped_diskon])
  tab.click("Diskon is available")
  expect paid(tab) == "Rp260.000"
  tab.click("I have another Diskon")
  expect not tab.is_checked("Diskon is available") and tab.is_checked("Diskon (2) is available")
  expect paid(tab) == "Rp235.000"
}

test "the new voucher has the first's list" {
  mode = Voucher { ..diskon, name: "Mode", reward: :flat(30_000), scope: :all_but([3]) }
  tab = open_with(Basket([toko_with_fee], [shirt, shoes, Item { ..pulsa, id: 3 }], [mode]))
  expect paid(tab) == "Rp330.000"
  tab.click("I have another Mode")
  expect paid(tab) == "Rp310.000"
  expect lists(tab) == ["On all but Pulsa", "On all but Pulsa"]
  tab.click("One less Shoes")
  expect paid(tab) == "Rp180.000" and places(tab).sorted() == ["Unused", "Used"]
}

test "another of a voucher whose list is emptied covers nothing too" {
  tab = open_outfit([Voucher { ..capped_diskon, scope: :only([]) }])
  tab.click("I have another Diskon")
  expect lists(tab)
    == ["Covers nothing, since its items are gone", "Covers nothing, since its items are gone"]
  expect paid(tab) == "Rp260.000"
}

test "either of two gives the third, and a number that's free again is reused" {
  tab = open_outfit([capped_diskon])
  tab.click("I have another Diskon")
  tab.click("I have another {each("Diskon", "Diskon (2)")}")
  expect names(tab) == ["Diskon", "Diskon (2)", "Diskon (3)"]
  remove(tab, "Diskon (2)")
  tab.click("I have another Diskon (3)")
  expect names(tab) == ["Diskon", "Diskon (3)", "Diskon (2)"]
}

test "a long name is shortened, and its card fits a phone" {
  tab = open_outfit([Voucher { ..small_ongkir, name: "Gratis Ongkir Harbolnas" }])
  tab.resize(320, 740)
  tab.click("I have another Gratis Ongkir Harbolnas")
  expect names(tab) == ["Gratis Ongkir Harbolnas", "Gratis Ongkir Harbol (2)"]
  expect not tab.overflows_horizontally(css("html"))

  button = tab.bounding_box("I have another Gratis Ongkir Harbol (2)")
  state = tab.bounding_box(css(".ticket:last-child .state"))
  expect button.x + button.width <= state.x and button.height >= 24.0
}

test "with 8 vouchers nothing changes, and she's told why" {
  tab = open_outfit(List.filled_by(8, i => Voucher {
    ..capped_diskon,
    id: i + 1,
    name: "Diskon {i + 1}",
  }))

  before = tab.stored(:local, "basket")
  tab.click("I have another Diskon 1")
  expect tab.count(css(".toast")) == 1
  expect tab.has_text(css(".toast"), "There's room for only 8 vouchers.")
  expect names(tab).size == 8 and tab.stored(:local, "basket") == before
  expect tab.is_disabled(undo_button)
}

test "the new voucher gets around no exclusion, whichever voucher that's printed on" {
  reach = each(Reach.same_order, :both_orders)
  held = each(
    [Voucher { ..capped_diskon, excludes: [2], reach }, small_ongkir],
    [capped_diskon, Voucher { ..small_ongkir, excludes: [1], reach }],
  )
  tab = open_outfit(held)
  tab.click("I have another Diskon")

  // Ongkir would take Rp5.000 more off, if either order could have it.
  expect paid(tab) == "Rp225.000" and places(tab)[1] == "Unused"
}

test "a card that excludes the first names the new one too, even once the first is gone" {
  tab = open_outfit([capped_diskon, Voucher { ..small_ongkir, excludes: [1] }])
  tab.click("I have another Diskon")
  expect tab.is_visible("Not in an order with Diskon or Diskon (2)")
  remove(tab, "Diskon")
  expect tab.is_visible("Not in an order with Diskon (2)") and paid(tab) == "Rp235.000"
}

test "a third copy isn't kept apart from the one that it was copied from, until she says so" {
  tab = open_outfit([
    Voucher { ..capped_diskon, excludes: [2], reach: :both_orders },
    Voucher { ..capped_diskon, id: 2, name: "Diskon (2)" },
  ])
  expect paid(tab) == "Rp235.000"
  tab.click("I have another Diskon")
  expect paid(tab) == "Rp225.000" and names(tab) == ["Diskon", "Diskon (2)", "Diskon (3)"]
  expect places(tab)[1] == "Unused" and places(tab).sorted() == ["Order 1", "Order 2", "Unused"]

  tab.click("Edit Diskon (3)")
  pick(tab, voucher_picker, "Diskon")
  tab.click("Save")
  expect paid(tab) == "Rp235.000"
}

test "removing the new voucher, or either Undo, leaves the basket just as it was" {
  barring_both = Voucher { ..koin, id: 5, reward: :flat(5000), excludes: [1, 2] }
  held = [Voucher { ..capped_diskon, excludes: [2], is_on: false }, small_ongkir, barring_both]
  tab = open_outfit(held)
  name = held[each(0..3)].name
  tab.click("I have another {name}")
  match each(0..3) {
    0 => remove(tab, "{name} (2)")
    1 => tab.click(undo_button)
    else => undo_from_toast(tab)
  }

  expect tab.stored(:local, "basket") == json.encode(Basket([toko_with_fee], [shirt, shoes], held))
}

test "presses in two tabs each add one, with a name of its own" {
  (first, second) = (open_outfit([capped_diskon]), open_tab("/"))
  first.click("I have another Diskon")
  second.click("I have another Diskon")
  expect names(first) == ["Diskon", "Diskon (2)", "Diskon (3)"] and names(second) == names(first)
  expect second.has_text(css(".toast"), "Added Diskon (3).")
}
