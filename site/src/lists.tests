// The ticket's cases for vouchers that cover only some items, read back from the page.
import test_tabs { BrowserTab, css, wait }
import ./basket { Basket, Item, Shop }
import ./helpers {
  add_item, add_new_item, lists, open_example, open_with, paid, reasons, remove, steps, undo_button,
}
import ./samples {
  diskon, diskon_30_percent, koin, ongkir, pulsa, shirt, socks, toko, toko_with_fee, warung,
}
import ./vouchers { Kind, Scope, Voucher }

with test_tabs

const dear_shirt = Item { ..shirt, price: 120_000 }

fn open_toko(items: [Item], held: [Voucher]) -> BrowserTab {
  tab = open_with(Basket([toko], items, held))
  wait(1s)
  tab
}

fn open_shirt_and_pulsa(scope: Scope) -> BrowserTab {
  open_toko([dear_shirt, pulsa], [Voucher { ..diskon_30_percent, minimum: 150_000, scope }])
}

test "only covered items count toward a minimum" {
  expect paid(open_shirt_and_pulsa(:all_items)) == "Rp154.000"
  tab = open_shirt_and_pulsa(each(Scope.all_but([2]), :only([1])))
  expect paid(tab) == "Rp220.000"
  expect reasons(tab) == ["The order is Rp30.000 short of its minimum at listed prices."]
}

const on_socks = Voucher { ..diskon, reward: :flat(50_000), minimum: 0, scope: :only([3]) }

test "a fixed amount never exceeds the covered items' price" {
  tab = open_toko([socks, pulsa], [Voucher { ..on_socks, kind: each(Kind.discount, :shop(1)) }])
  expect steps(tab) == ["−Rp30.000"] and paid(tab) == "Rp100.000"
}

test "a voucher's reason says when she's buying nothing that it covers" {
  held = [Voucher { ..on_socks, kind: each(Kind.discount, :shop(1)) }]
  tab = open_toko([Item { ..socks, quantity: 0 }, pulsa], held)
  expect paid(tab) == "Rp100.000" and reasons(tab) == ["You aren't buying anything that it covers."]
}

test "a voucher's line gives the spend that counted, and its own order's items that it leaves out" {
  items = [socks, pulsa, dear_shirt, Item { ..dear_shirt, id: 4, name: "Hat", quantity: 0 }]
  tab = open_toko(items, [on_socks, Voucher { ..koin, minimum: 50_000, scope: :all_but([2, 4]) }])
  expect tab.texts(css(".receipt .step small"))
    == ["Any spend: met with Rp30.000. Doesn't cover Pulsa, Shirt"]
  expect tab.texts(css(".order .credit small"))
    == ["Min. Rp50.000 at listed prices: met with Rp150.000. Doesn't cover Pulsa"]
}

const shared_items = [Item { ..shirt, price: 150_000 }, Item { ..pulsa, price: 50_000 }]

const toko_40rb = Voucher {
  id: 2,
  name: "Toko 40rb",
  kind: :shop(1),
  reward: :flat(40_000),
  minimum: 200_000,
}

const on_shirt = Voucher {
  ..diskon,
  reward: :percent(10, none),
  minimum: 120_000,
  stage: :after_shop,
  scope: :only([1]),
}

test "a shop voucher, and then the discount, is shared among the items that it covers" {
  (scope, credit) =
    each((Scope.all_items, "Rp14.800"), (:only([1]), "Rp10.800"), (:only([2]), "Rp4.000"))
  tab = open_toko(shared_items, [on_shirt, toko_40rb, Voucher { ..koin, id: 3, scope }])
  expect steps(tab) == ["−Rp40.000", "−Rp12.000"] and paid(tab) == "Rp148.000"
  expect tab.texts(css(".later .amount")) == [credit]
}

test "a new item can draw some of a shop voucher off a covered one" {
  tab = open_toko(shared_items, [Voucher { ..on_shirt, minimum: 121_000 }, toko_40rb])
  expect paid(tab) == "Rp160.000"
  expect reasons(tab) == ["The order is Rp1.000 short of its minimum after shop vouchers."]

  // The Shirt's share of 40.000 falls to 29.000 once the goods come to 206.897.
  expect tab.texts(css(".tip h2")) == ["Add Rp6.897 at Toko, and pay Rp5.203 less"]
  add_new_item(tab)
  expect paid(tab) == "Rp154.797"
}

test "a shipping voucher pays only the fees of shops that have a covered item" {
  shops = [toko_with_fee, Shop { ..warung, shipping: 15_000 }]
  items = [dear_shirt, Item { id: 2, shop: 2, name: "Rice", price: 80_000 }]
  for_shirt = Voucher { ..ongkir, reward: :flat(25_000), minimum: 100_000, scope: :only([1]) }
  tab = open_with(Basket(shops, items, [for_shirt]))
  expect steps(tab) == ["−Rp10.000"] and paid(tab) == "Rp215.000"
  expect tab.texts(css(".order h3")) == ["Your order"]

  short = open_with(Basket(shops, items, [Voucher { ..for_shirt, minimum: 150_000 }]))
  expect paid(short) == "Rp225.000"
  expect reasons(short) == ["The order is Rp30.000 short of its minimum at listed prices."]
}

test "a basket is split so that each discount has its own items" {
  items = [shirt, Item { ..pulsa, name: "Rice" }]
  mode = Voucher { ..diskon_30_percent, id: 2, name: "Mode", scope: :only([1]) }
  held = [mode, Voucher { ..diskon, reward: :percent(20, none), minimum: 0 }]
  tab = open_with(Basket([Shop { ..toko, shipping: 5000 }], items, held))
  expect paid(tab) == "Rp160.000"
  expect tab.texts(css(".receipt li:is(:first-child, .step) .name"))
    == ["1 × Rice", "Diskon", "1 × Shirt", "Mode"]
  expect tab.texts(css(".receipt .step small")) == ["Any spend", "Any spend: met with Rp100.000"]

  tab.click(css(".title", text: "One order"))
  expect tab.texts(css(".receipt :is(.step .name, .total .amount)")) == ["Diskon", "Rp165.000"]
}

test "an emptied “Only these” covers nothing, not even a new item, until that's undone" {
  tab = open_toko([pulsa, socks], [on_socks])
  remove(tab, "Socks")
  expect lists(tab) == ["Covers nothing, since its items are gone"] and paid(tab) == "Rp100.000"

  add_item(tab, "Toko", "Socks", "30rb")
  expect paid(tab) == "Rp130.000"

  for _ in 0..2 { tab.click(undo_button) }
  expect lists(tab) == ["Only on Socks"] and paid(tab) == "Rp100.000"
}

test "a voucher that covers nothing can still be switched off" {
  tab = open_toko([pulsa], [Voucher { ..on_socks, scope: :only([]) }])
  tab.click("Diskon is available")
  expect tab.texts(css(".where")) == ["Off"]
}

test "an emptied “All but these” is on all items" {
  tab = open_shirt_and_pulsa(:all_but([2]))
  expect lists(tab) == ["On all but Pulsa"]
  remove(tab, "Pulsa")
  tab.click("Edit Diskon")
  expect lists(tab) == [] and tab.attribute("All items", "aria-pressed") == "true"
}

test "a tip's new item is covered by “All but these”, and the tip says what that takes" {
  tab = open_shirt_and_pulsa(:all_but([2]))
  expect tab.texts(css(".tip h2")) == ["Add Rp30.000 at Toko, and pay Rp15.000 less"]
  expect tab.texts(css(".tip p")) == [
    "That brings in Diskon. Any item from Rp30.000 to Rp51.427 lowers the total.",
    "The item must be one that Diskon accepts.",
  ]

  add_new_item(tab)
  expect paid(tab) == "Rp205.000" and steps(tab) == ["−Rp45.000"]
  expect tab.texts(css(".receipt .step small"))
    == ["Min. Rp150.000 at listed prices: met with Rp150.000. Doesn't cover Pulsa"]
}

test "“Only these” doesn't cover a new item" {
  expect open_shirt_and_pulsa(:only([1])).count(css(".tip")) == 0
}

test "a tip names each “All but these” that's on and would cover its item, used or not" {
  shops = [toko, warung]
  rice = Item { id: 3, shop: 2, name: "Rice", price: 80_000, quantity: 0 }
  far = Voucher { ..koin, minimum: 900_000, scope: :all_but([2]) }
  tab = open_with(
    Basket(
      shops,
      [dear_shirt, pulsa, rice],
      [
        Voucher { ..diskon_30_percent, minimum: 150_000, scope: :all_but([2]) },
        Voucher { ..far, id: 2, name: "Off", is_on: false },
        Voucher { ..far, id: 3, name: "Only", scope: :only([1]) },
        Voucher { ..far, id: 4, name: "Beras", kind: :shop(2), scope: :all_but([3]) },
        Voucher { ..far, id: 5 },
      ],
    )
  )
  wait(1s)
  tab.click("It also works at 1 other shop")
  expect tab.texts(css(".condition")) == [
    "The item must be one that Diskon and Koin accept.",
    "These figures are for an item that Only doesn't cover.",
    "The item must be one that Diskon, Beras and Koin accept.",
    "These figures are for an item that Only doesn't cover.",
  ]
}

const spare_socks = Item { ..socks, id: 2, price: 15_000, quantity: 0 }

const on_clothes = Voucher { ..diskon, reward: :flat(30_000), scope: :only([1, 2]) }

test "where only a listed item helps, the tip has just that item" {
  candle = Item { ..spare_socks, id: 3, name: "Candle", price: 10_000 }
  tab = open_toko([Item { ..shirt, price: 90_000 }, spare_socks, candle], [on_clothes, koin])
  expect paid(tab) == "Rp90.000"
  expect tab.texts(css(".tip :is(h2, p, button, b, dl)")) == [
    "Add 1 Socks at Toko, and pay Rp15.000 less",
    "Add 1 Socks, and pay Rp75.000",
    "Store credit for later falls from Rp9.000 to Rp7.500.",
  ]

  tab.click("Add 1 Socks, and pay Rp75.000")
  expect paid(tab) == "Rp75.000" and tab.texts(css(".later .amount")) == ["Rp7.500"]
}

test "tips are ordered by the lowest total that each offers, its listed item included" {
  shops = [Shop { ..toko, shipping: 1000 }, Shop { ..warung, shipping: 500 }]
  items = [Item { ..shirt, price: 90_000 }, Item { ..spare_socks, shop: 2 }]
  small = Voucher { ..diskon, id: 2, name: "Kecil", reward: :flat(5000), minimum: 92_000 }
  tab = open_with(Basket(shops, items, [on_clothes, small]))
  wait(1s)
  tab.click("It also works at 1 other shop")
  expect tab.texts(css(".tip h2"))
    == ["Add Rp2.000 at Warung, and pay Rp2.500 less", "Add Rp2.000 at Toko, and pay Rp3.000 less"]
  expect tab.texts(css(".tip .primary")) == ["Add 1 Socks, and pay Rp76.500"]
}

test "an example has both kinds of list, and the page explains sharing" {
  tab = open_example("Fashion and pulsa")
  expect lists(tab) == ["Only on Linen shirt, Socks", "On all but Pulsa", "On all but Pulsa"]

  // The shirt has 12.000 of Ayu 20rb, and Fashion Week takes 30% of the 108.000 that's left.
  expect steps(tab) == ["−Rp20.000", "−Rp32.400"] and paid(tab) == "Rp265.600"
  expect tab.texts(css(".later .amount")) == ["Rp7.380"]
  expect tab.has_text(css("footer"), "in proportion to their prices")
}
