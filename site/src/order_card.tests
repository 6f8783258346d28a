import test_tabs { css, open_tab }

with test_tabs

const first = `[aria-label="Order 1"]`
const second = `[aria-label="Order 2"]`

test "each order's receipt has its items, its vouchers and the spend that met each minimum" {
  tab = open_tab("/")
  expect tab.texts(css("{first} .receipt .name")) == [
    "1 × Batik shirt",
    "1 × Selendang scarf",
    "Shipping",
    "Laras 40rb",
    "Mega 12.12",
    "Gratis Ongkir",
    "Pay now",
  ]
  expect tab.texts(css("{first} .receipt .amount"))
    == ["Rp189.000", "Rp65.000", "Rp12.000", "−Rp40.000", "−Rp50.000", "−Rp12.000", "Rp164.000"]
  expect tab.texts(css("{first} .receipt small")) == [
    "From Batik Laras",
    "Min. Rp250.000 at Batik Laras: met with Rp254.000",
    "Min. Rp200.000 after shop vouchers: met with Rp214.000",
    "Min. Rp150.000 after all discounts: met with Rp164.000",
  ]
  expect tab.texts(css("{second} .receipt .amount"))
    == ["Rp142.000", "Rp9.000", "−Rp20.000", "Rp131.000"]
}

test "the staircase is drawn to scale, from the full price down to what's paid" {
  tab = open_tab("/")
  expect tab.texts(css("{first} .staircase b"))
    == ["266.000", "226.000", "176.000", "164.000", "164.000"]
  expect tab.texts(css("{first} .cut")) == ["−40.000", "−50.000", "−12.000"]
  for (part, height) in [
    ("1) .bar", "100%"), ("2) .cut", "15%"), ("2) .bar", "85%"), ("3) .cut", "18.8%"),
    ("3) .bar", "66.2%"), ("4) .cut", "4.5%"), ("5) .bar", "61.7%"),
  ] {
    expect tab.attribute(css("{first} .staircase li:nth-child({part}"), "style")
      == "height: {height};"
  }
}

test "store credit is outside the receipt and the staircase" {
  tab = open_tab("/")
  expect tab.texts(css(".order .credit b"))
    == ["Koin Kembali earns Rp9.760 of store credit for later."]
  expect tab.texts(css("{second} .staircase .name")) == ["Full price", "Flash Sale", "You pay"]
}
