import test_tabs { css, open_tab }
import ./basket { Basket, Item }
import ./helpers { open_example, open_with, paid, reasons }
import ./samples { cake, diskon_on_socks, ongkir, pulsa, shirt_and_pulsa, socks, toko, warung }
import ./vouchers { Kind, Scope, Voucher }

with test_tabs

test "each unused voucher has its reason, for the way that's on show" {
  tab = open_tab("/")
  expect tab.texts(css(".leftovers li > *"))
    == ["Dapur Hemat", "Order 2 is Rp8.000 short of its minimum at Dapur Nusa."]
  tab.click(css(".title", text: "One order"))
  expect reasons(tab) == [
    "The order is Rp8.000 short of its minimum at Dapur Nusa.",
    "The order has Mega 12.12 in its place.",
    "The order can't take it while Mega 12.12 is used.",
  ]
}

test "a voucher that would spoil a better one is explained" {
  tab = open_example("Lebaran hampers")
  expect reasons(tab) == [
    "The order would drop below the minimum for THR Besar.",
    "The order can't take it while Ongkir Mudik is used.",
  ]
  tab.click(css(".title", text: "Two orders"))
  expect reasons(tab).last()
    == "Order 1 can't take it while Ongkir Mudik is used. Order 2 can't take it while Ongkir Mudik is used."
}

test "a voucher with nothing to come off is explained, and one that's switched off isn't" {
  flat = Voucher { ..ongkir, id: 1, reward: :flat(9000) }
  held = [flat, Voucher { ..flat, id: 2, kind: :shop(2) }, Voucher { ..flat, id: 3, is_on: false }]
  tab = open_with(Basket([toko, warung], [cake], held))
  expect reasons(tab)
    == ["The order would gain nothing from it.", "You aren't buying anything from its shop."]
}

test "a voucher that would only lose a rupiah of credit to rounding says so" {
  items = [
    Item { id: 1, shop: 1, name: "A", price: 3 },
    Item { id: 2, shop: 1, name: "B", price: 18 },
  ]
  held = [
    Voucher { id: 1, name: "Toko", kind: :shop(1), reward: :percent(22, none) },
    Voucher { id: 2, name: "Sale", kind: :discount, reward: :percent(88, none) },
    Voucher { id: 3, name: "Koin", kind: :cashback, reward: :flat(10), scope: :only([2]) },
  ]

  // She pays 3 with or without Toko, but it would leave B at 2 in place of 3.
  tab = open_with(Basket([toko], items, held))
  expect tab.texts(css(".leftovers li > *"))
    == ["Toko", "The order would earn less store credit with it."]
}

test "only covered items count toward a minimum" {
  expect paid(open_with(shirt_and_pulsa(:all_items))) == "Rp154.000"
  tab = open_with(shirt_and_pulsa(each(Scope.all_but([2]), :only([1]))))
  expect paid(tab) == "Rp220.000"
  expect reasons(tab) == ["The order is Rp30.000 short of its minimum at listed prices."]
}

test "a voucher's reason says when she's buying nothing that it covers" {
  held = [Voucher { ..diskon_on_socks, kind: each(Kind.discount, :shop(1)) }]
  tab = open_with(Basket([toko], [Item { ..socks, quantity: 0 }, pulsa], held))
  expect paid(tab) == "Rp100.000" and reasons(tab) == ["You aren't buying anything that it covers."]
}
