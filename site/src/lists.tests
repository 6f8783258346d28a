// The ticket's cases for vouchers that cover only some items, read back from the page.
import test_tabs { css }
import ./basket { Basket, Item, Shop }
import ./helpers {
  add_item, lists, open_example, open_with, paid, reasons, remove, steps, undo_button,
}
import ./samples {
  dear_shirt, diskon, diskon_30_percent, koin, ongkir, pulsa, shared_shop_voucher, shirt,
  shirt_and_pulsa, socks, toko, toko_with_fee, warung,
}
import ./vouchers { Kind, Scope, Voucher }

with test_tabs

test "only covered items count toward a minimum" {
  expect paid(open_with(shirt_and_pulsa(:all_items))) == "Rp154.000"
  tab = open_with(shirt_and_pulsa(each(Scope.all_but([2]), :only([1]))))
  expect paid(tab) == "Rp220.000"
  expect reasons(tab) == ["The order is Rp30.000 short of its minimum at listed prices."]
}

const on_socks = Voucher { ..diskon, reward: :flat(50_000), minimum: 0, scope: :only([3]) }

test "a fixed amount never exceeds the covered items' price" {
  tab = open_with(
    Basket([toko], [socks, pulsa], [Voucher { ..on_socks, kind: each(Kind.discount, :shop(1)) }])
  )
  expect steps(tab) == ["−Rp30.000"] and paid(tab) == "Rp100.000"
}

test "a voucher's reason says when she's buying nothing that it covers" {
  held = [Voucher { ..on_socks, kind: each(Kind.discount, :shop(1)) }]
  tab = open_with(Basket([toko], [Item { ..socks, quantity: 0 }, pulsa], held))
  expect paid(tab) == "Rp100.000" and reasons(tab) == ["You aren't buying anything that it covers."]
}

test "a voucher's line gives the spend that counted, and its own order's items that it leaves out" {
  items = [socks, pulsa, dear_shirt, Item { ..dear_shirt, id: 4, name: "Hat", quantity: 0 }]
  tab = open_with(Basket([toko], items, [
    on_socks,
    Voucher { ..koin, minimum: 50_000, scope: :all_but([2, 4]) },
  ]))
  expect tab.texts(css(".receipt .step small"))
    == ["Any spend: met with Rp30.000. Doesn't cover Pulsa, Shirt"]
  expect tab.texts(css(".order .credit small"))
    == ["Min. Rp50.000 at listed prices: met with Rp150.000. Doesn't cover Pulsa"]
}

test "a shop voucher, and then the discount, is shared among the items that it covers" {
  (scope, credit) =
    each((Scope.all_items, "Rp14.800"), (:only([1]), "Rp10.800"), (:only([2]), "Rp4.000"))
  base = shared_shop_voucher(120_000)
  tab = open_with(
    Basket(base.shops, base.items, base.vouchers + [Voucher { ..koin, id: 3, scope }])
  )
  expect steps(tab) == ["−Rp40.000", "−Rp12.000"] and paid(tab) == "Rp148.000"
  expect tab.texts(css(".later .amount")) == [credit]
}

test "a shipping voucher pays only the fees of shops that have a covered item" {
  shops = [toko_with_fee, Shop { ..warung, shipping: 15_000 }]
  items = [dear_shirt, Item { id: 2, shop: 2, name: "Rice", price: 80_000 }]
  for_shirt = Voucher { ..ongkir, reward: :flat(25_000), minimum: 100_000, scope: :only([1]) }
  tab = open_with(Basket(shops, items, [for_shirt]))
  expect steps(tab) == ["−Rp10.000"] and paid(tab) == "Rp215.000"
  expect tab.texts(css(".order h3")) == ["Your order"]

  short = open_with(Basket(shops, items, [Voucher { ..for_shirt, minimum: 150_000 }]))
  expect paid(short) == "Rp225.000"
  expect reasons(short) == ["The order is Rp30.000 short of its minimum at listed prices."]
}

test "a basket is split so that each discount has its own items" {
  items = [shirt, Item { ..pulsa, name: "Rice" }]
  mode = Voucher { ..diskon_30_percent, id: 2, name: "Mode", scope: :only([1]) }
  held = [mode, Voucher { ..diskon, reward: :percent(20, none), minimum: 0 }]
  tab = open_with(Basket([Shop { ..toko, shipping: 5000 }], items, held))
  expect paid(tab) == "Rp160.000"
  expect tab.texts(css(".receipt li:is(:first-child, .step) .name"))
    == ["1 × Rice", "Diskon", "1 × Shirt", "Mode"]
  expect tab.texts(css(".receipt .step small")) == ["Any spend", "Any spend: met with Rp100.000"]

  tab.click(css(".title", text: "One order"))
  expect tab.texts(css(".receipt :is(.step .name, .total .amount)")) == ["Diskon", "Rp165.000"]
}

test "an emptied “Only these” covers nothing, not even a new item, until that's undone" {
  tab = open_with(Basket([toko], [pulsa, socks], [on_socks]))
  remove(tab, "Socks")
  expect lists(tab) == ["Covers nothing, since its items are gone"] and paid(tab) == "Rp100.000"

  add_item(tab, "Toko", "Socks", "30rb")
  expect paid(tab) == "Rp130.000"

  for _ in 0..2 { tab.click(undo_button) }
  expect lists(tab) == ["Only on Socks"] and paid(tab) == "Rp100.000"
}

test "a voucher that covers nothing can still be switched off" {
  tab = open_with(Basket([toko], [pulsa], [Voucher { ..on_socks, scope: :only([]) }]))
  tab.click("Diskon is available")
  expect tab.texts(css(".where")) == ["Off"]
}

test "an emptied “All but these” is on all items" {
  tab = open_with(shirt_and_pulsa(:all_but([2])))
  expect lists(tab) == ["On all but Pulsa"]
  remove(tab, "Pulsa")
  tab.click("Edit Diskon")
  expect lists(tab) == [] and tab.attribute("All items", "aria-pressed") == "true"
}

test "an example has both kinds of list, and the page explains sharing" {
  tab = open_example("Fashion and pulsa")
  expect lists(tab) == ["Only on Linen shirt, Socks", "On all but Pulsa", "On all but Pulsa"]

  // The shirt has 12.000 of Ayu 20rb, and Fashion Week takes 30% of the 108.000 that's left.
  expect steps(tab) == ["−Rp20.000", "−Rp32.400"] and paid(tab) == "Rp265.600"
  expect tab.texts(css(".later .amount")) == ["Rp7.380"]
  expect tab.has_text(css("footer"), "in proportion to their prices")
}
