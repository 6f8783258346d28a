import test_tabs { css, open_tab }
import ./basket { Basket, Item, Shop }
import ./helpers { lists, open_example, open_with, paid, reasons, steps }
import ./samples {
  dear_shirt, diskon, diskon_30_percent, diskon_on_socks, koin, ongkir, pulsa, shared_shop_voucher,
  shirt, socks, toko, toko_with_fee, warung,
}
import ./vouchers { Kind, Scope, Voucher }

with test_tabs

const first = `[aria-label="Order 1"]`
const second = `[aria-label="Order 2"]`

test "each order's receipt has its items, its vouchers and the spend that met each minimum" {
  tab = open_tab("/")
  expect tab.texts(css("{first} .receipt .name")) == [
    "1 × Batik shirt",
    "1 × Selendang scarf",
    "Shipping",
    "Laras 40rb",
    "Mega 12.12",
    "Gratis Ongkir",
    "Pay now",
  ]
  expect tab.texts(css("{first} .receipt .amount"))
    == ["Rp189.000", "Rp65.000", "Rp12.000", "−Rp40.000", "−Rp50.000", "−Rp12.000", "Rp164.000"]
  expect tab.texts(css("{first} .receipt small")) == [
    "From Batik Laras",
    "Min. Rp250.000 at Batik Laras: met with Rp254.000",
    "Min. Rp200.000 after shop vouchers: met with Rp214.000",
    "Min. Rp150.000 after all discounts: met with Rp164.000",
  ]
  expect tab.texts(css("{second} .receipt .amount"))
    == ["Rp142.000", "Rp9.000", "−Rp20.000", "Rp131.000"]
}

test "the staircase is drawn to scale, from the full price down to what's paid" {
  tab = open_tab("/")
  expect tab.texts(css("{first} .staircase b"))
    == ["266.000", "226.000", "176.000", "164.000", "164.000"]
  expect tab.texts(css("{first} .cut")) == ["−40.000", "−50.000", "−12.000"]
  for (part, height) in [
    ("1) .bar", "100%"), ("2) .cut", "15%"), ("2) .bar", "85%"), ("3) .cut", "18.8%"),
    ("3) .bar", "66.2%"), ("4) .cut", "4.5%"), ("5) .bar", "61.7%"),
  ] {
    expect tab.attribute(css("{first} .staircase li:nth-child({part}"), "style")
      == "height: {height};"
  }
}

test "store credit is outside the receipt and the staircase" {
  tab = open_tab("/")
  expect tab.texts(css(".order .credit b"))
    == ["Koin Kembali earns Rp9.760 of store credit for later."]
  expect tab.texts(css("{second} .staircase .name")) == ["Full price", "Flash Sale", "You pay"]
}

// ## Vouchers with lists

test "a fixed amount never exceeds the covered items' price" {
  tab = open_with(
    Basket(
      [toko],
      [socks, pulsa],
      [Voucher { ..diskon_on_socks, kind: each(Kind.discount, :shop(1)) }],
    )
  )
  expect steps(tab) == ["−Rp30.000"] and paid(tab) == "Rp100.000"
}

test "a voucher's line gives the spend that counted, and its own order's items that it leaves out" {
  items = [socks, pulsa, dear_shirt, Item { ..dear_shirt, id: 4, name: "Hat", quantity: 0 }]
  tab = open_with(Basket([toko], items, [
    diskon_on_socks,
    Voucher { ..koin, minimum: 50_000, scope: :all_but([2, 4]) },
  ]))
  expect tab.texts(css(".receipt .step small"))
    == ["Any spend: met with Rp30.000. Doesn't cover Pulsa, Shirt"]
  expect tab.texts(css(".order .credit small"))
    == ["Min. Rp50.000 at listed prices: met with Rp150.000. Doesn't cover Pulsa"]
}

test "a shop voucher, and then the discount, is shared among the items that it covers" {
  (scope, credit) =
    each((Scope.all_items, "Rp14.800"), (:only([1]), "Rp10.800"), (:only([2]), "Rp4.000"))
  base = shared_shop_voucher(120_000)
  tab = open_with(
    Basket(base.shops, base.items, base.vouchers + [Voucher { ..koin, id: 3, scope }])
  )
  expect steps(tab) == ["−Rp40.000", "−Rp12.000"] and paid(tab) == "Rp148.000"
  expect tab.texts(css(".later .amount")) == [credit]
}

test "a shipping voucher pays only the fees of shops that have a covered item" {
  shops = [toko_with_fee, Shop { ..warung, shipping: 15_000 }]
  items = [dear_shirt, Item { id: 2, shop: 2, name: "Rice", price: 80_000 }]
  for_shirt = Voucher { ..ongkir, reward: :flat(25_000), minimum: 100_000, scope: :only([1]) }
  tab = open_with(Basket(shops, items, [for_shirt]))
  expect steps(tab) == ["−Rp10.000"] and paid(tab) == "Rp215.000"
  expect tab.texts(css(".order h3")) == ["Your order"]

  short = open_with(Basket(shops, items, [Voucher { ..for_shirt, minimum: 150_000 }]))
  expect paid(short) == "Rp225.000"
  expect reasons(short) == ["The order is Rp30.000 short of its minimum at listed prices."]
}

test "a basket is split so that each discount has its own items" {
  items = [shirt, Item { ..pulsa, name: "Rice" }]
  mode = Voucher { ..diskon_30_percent, id: 2, name: "Mode", scope: :only([1]) }
  held = [mode, Voucher { ..diskon, reward: :percent(20, none), minimum: 0 }]
  tab = open_with(Basket([Shop { ..toko, shipping: 5000 }], items, held))
  expect paid(tab) == "Rp160.000"
  expect tab.texts(css(".receipt li:is(:first-child, .step) .name"))
    == ["1 × Rice", "Diskon", "1 × Shirt", "Mode"]
  expect tab.texts(css(".receipt .step small")) == ["Any spend", "Any spend: met with Rp100.000"]

  tab.click(css(".title", text: "One order"))
  expect tab.texts(css(".receipt :is(.step .name, .total .amount)")) == ["Diskon", "Rp165.000"]
}

test "an example has both kinds of list, and the page explains sharing" {
  tab = open_example("Fashion and pulsa")
  expect lists(tab) == ["Only on Linen shirt, Socks", "On all but Pulsa", "On all but Pulsa"]

  // The shirt has 12.000 of Ayu 20rb, and Fashion Week takes 30% of the 108.000 that's left.
  expect steps(tab) == ["−Rp20.000", "−Rp32.400"] and paid(tab) == "Rp265.600"
  expect tab.texts(css(".later .amount")) == ["Rp7.380"]
  expect tab.has_text(css("footer"), "in proportion to their prices")
}
