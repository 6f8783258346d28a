import test_tabs { css, open_tab, wait }
import ./basket { Item, Quantity, Shop }
import ./helpers { add_new_item, open_example, open_with, paid }
import ./rupiah { Price, Rupiah, rp }
import ./samples { cake, diskon, koin, ongkir, toko, toko_with_fee, warung }
import ./vouchers { Voucher }

with test_tabs

test "a tip weighs what a top-up costs against what it unlocks" {
  tab = open_tab("/")
  wait(1s)

  // At 150.000, Dapur Hemat takes 25.000 off, and Flash Sale 15% of the 125.000 that's left.
  expect tab.texts(css(".tip h2")) == ["Add Rp8.000 at Dapur Nusa, and pay Rp15.750 less"]
  expect tab.texts(css(".tip p")) == [
    "That brings in Dapur Hemat. Any item from Rp8.000 to Rp24.999 lowers the total.",
    "With a new item of Rp8.000, paying Rp279.250 takes two orders.",
    "With 1 Keripik tempe, paying Rp283.075 takes two orders.",
  ]

  expect tab.texts(css(".scales .amount")) == ["Rp8.000", "Rp23.750", "Rp279.250"]
  expect tab.attribute(css(".costs"), "style") == "width: 33.7%;"
}

test "a suggested item gives the total that was promised, and is added only once" {
  tab = open_tab("/")
  wait(1s)
  tab.click("Add 1 Keripik tempe, and pay Rp283.075")
  expect paid(tab) == "Rp283.075"
  expect tab.attribute(css(".tips"), "inert") is not none
  wait(1s)
  expect tab.count(css(".tips")) == 0
}

test "a new item starts at the best price, which gives the total that was promised" {
  tab = open_example("Payday skincare")
  wait(1s)

  // At 105.555, Glow leaves exactly the 95.000 that Gajian Sale needs. That takes off 19.000.
  expect tab.texts(css(".scales .amount")) == ["Rp10.555", "Rp28.555", "Rp76.000"]
  add_new_item(tab)
  expect paid(tab) == "Rp76.000"
}

test "a top-up from a shop that she isn't buying from has to cover that shop's shipping" {
  shops = [toko, Shop { ..warung, shipping: 4000 }]
  tab = open_with(Basket(shops, [cake], [diskon]))
  wait(1s)
  tab.click("It also works at 1 other shop")
  expect tab.texts(css(".tip h2")) == [
    "Add Rp5.000 at Toko, and pay Rp15.000 less",
    "Add Rp5.000 at Warung, and pay Rp11.000 less",
  ]
  expect tab.texts(css("details .scales > :not(.gauge)"))
    == ["Costs, shipped", "Rp9.000", "Unlocks", "Rp20.000", "You'd pay", "Rp84.000"]
  expect tab.texts(css(".tip button")) == ["Add a new item…", "Add a new item…"]
}

test "of the items that she might add, the one with the lowest total is suggested" {
  shops = [toko, Shop { ..warung, shipping: 4000 }]
  spares = [(2, 9000), (3, 6000), (4, 4999)].map(((id, price)) => {
    Item { id, shop: 2, name: "Teh {id}", price: Price(price), quantity: 0 }
  })

  tab = open_with(Basket(shops, [cake] + spares, [diskon]))
  wait(1s)
  tab.click("It also works at 1 other shop")
  expect tab.texts(css(".tip .primary")) == ["Add 1 Teh 3, and pay Rp85.000"]

  // An item that's only listed doesn't mean that the shop's shipping is being paid already.
  expect tab.texts(css("details .scales .amount")) == ["Rp9.000", "Rp20.000", "Rp84.000"]
}

test "a top-up is one item, and the page says so" {
  // Another 5.000 in each of two orders would save 10.000.
  cakes = Item { ..cake, quantity: 2 }
  tab = open_with(Basket([toko], [cakes], [diskon, Voucher { ..diskon, id: 2 }]))
  wait(1s)
  expect paid(tab) == "Rp170.000" and tab.count(css(".tip")) == 0
  expect tab.has_text(css("footer"), "A top-up is one item.")
}

test "a full basket still gets its tip, and says at once that the item can't be entered" {
  items = List.filled_by(10, i => Item { id: i + 1, shop: 1, name: "Kue {i}", price: 9500 })
  tab = open_with(Basket([toko], items, [diskon]))
  wait(1s)
  expect tab.texts(css(".tip h2")) == ["Add Rp5.000 at Toko, and pay Rp15.000 less"]
  expect tab.count(css(".tip button")) == 0
  expect tab.has_text(css(".tip"), "There's no room here for a new item.")
}

test "a tip doesn't name a voucher that the page then leaves out" {
  ongkir_a = Voucher { ..ongkir, id: 1, name: "Ongkir A", reward: :flat(20_000) }
  held = [
    ongkir_a,
    Voucher { ..ongkir_a, id: 2, name: "Ongkir B", excludes: [3] },
    Voucher { ..koin, id: 3, reward: :flat(9000) },
    Voucher { ..diskon, id: 4 },
  ]
  tab = open_with(Basket([toko_with_fee], [cake], held))
  wait(1s)

  // Ongkir B would give the same total as Ongkir A, but it would cost her the cashback.
  expect tab.texts(css(".where")) == ["Used", "Unused", "Used", "Unused"]
  expect tab.texts(css(".tip p"))
    == ["That brings in Diskon. Any item from Rp5.000 to Rp19.999 lowers the total."]
  add_new_item(tab)
  expect tab.texts(css(".where")) == ["Used", "Unused", "Used", "Used"]
}

test "a tip that only spares a second parcel doesn't say that the vouchers save more" {
  items = [
    cake,
    Item { id: 2, shop: 2, name: "Teapot", price: 100_000 },
    Item { id: 3, shop: 2, name: "Cup", price: 10_000 },
  ]
  tab = open_with(Basket([toko_with_fee, Shop { ..warung, shipping: 10_000 }], items, [
    diskon,
    Voucher { ..diskon, id: 2 },
  ]))
  wait(1s)

  // Today the cup has to go with the cake, so Warung sends two parcels.
  expect tab.texts(css(".tip h2")) == ["Add Rp5.000 at Toko, and pay Rp5.000 less"]
  expect tab.has_text(css(".tip p"), "That allows a cheaper checkout with no other voucher.")
}

test "on either side of each limit, a tip offers a new item just when it can be saved" {
  set_time_limit(120s)
  (things, quantity, spares, has_room) = each(
    (9, 1, 0, true),
    (10, 1, 0, false),
    (5, 2, 0, true),
    (6, 2, 0, false),
    (1, 1, 10, true),
    (1, 1, 11, false),
  )
  items = List.filled_by(things + spares, i => Item {
    id: i + 1,
    shop: 1,
    name: "Kue {i}",
    price: 50_000,
    quantity: if i < things { Quantity(quantity) } else { 0 },
  })

  goods = things * quantity * 50_000
  tab = open_with(Basket([toko], items, [Voucher { ..diskon, minimum: Rupiah(goods + 5000) }]))
  wait(1s)
  expect tab.texts(css(".tip h2")) == ["Add Rp5.000 at Toko, and pay Rp15.000 less"]
  expect tab.is_visible("Add a new item…") == has_room
  if not has_room { return }

  add_new_item(tab)
  expect paid(tab) == rp(goods - 15_000)
}
