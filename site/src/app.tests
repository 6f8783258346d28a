import test_tabs { css, open_tab, wait }
import ./basket { Item }
import ./helpers { add_item, open_with, paid, retype, start_voucher }
import ./rupiah { Price, max_rupiah }
import ./samples { largest_basket, toko }
import ./vouchers { Voucher }

with test_tabs

test "the basket in README.md gives the answer that's shown there" {
  tab = open_tab("/")
  tab.click("Start empty")
  tab.click("Add shop")
  tab.type("Name", "Toko")
  tab.type("Shipping", "10.000")
  tab.click("Save")
  add_item(tab, "Toko", "Shirt", "100.000")
  add_item(tab, "Toko", "Shoes", "150.000")

  start_voucher(tab, "Diskon", percent: "20")
  tab.type("Up to", "25.000")
  tab.type("Minimum spend", "100.000")
  tab.click("Save")

  tab.click("Add voucher")
  tab.type("Name", "Hemat")
  tab.click("A fixed amount")
  tab.type("Amount", "20.000")
  tab.type("Minimum spend", "100.000")
  tab.click("Save")

  expect paid(tab) == "Rp225.000"
  expect tab.is_visible(
    "Split it into two orders. That's Rp10.000 less than the best single order."
  )
  expect tab.texts(css(".receipt .name"))
    == ["1 × Shoes", "Shipping", "Diskon", "Pay now", "1 × Shirt", "Shipping", "Hemat", "Pay now"]
  expect tab.texts(css(".receipt .amount")) == [
    "Rp150.000", "Rp10.000", "−Rp25.000", "Rp135.000",
    "Rp100.000", "Rp10.000", "−Rp20.000", "Rp90.000",
  ]

  retype(tab, "Shirt", "Price of one", "95.000")
  wait(1s)
  expect paid(tab) == "Rp230.000"
  expect tab.texts(css(".tip h2")) == ["Add Rp5.000 at Toko, and pay Rp5.000 less"]
}

test "the largest basket is exact to the rupiah, and fits a phone" {
  set_time_limit(5m)
  tab = open_with(largest_basket())
  tab.resize(360, 740)

  // Five parcels of 1.999.999.998 lose 199.999.999 each, which leaves 8.999.999.995. The discount
  // is 899.999.999, and the shipping is 225.000.
  expect paid(tab) == "Rp8.100.224.996"
  expect tab.texts(css(".later .amount")) == ["Rp809.999.999"]
  expect not tab.overflows_horizontally(css("html"))
}

test "the longest lists fit a phone" {
  long = "Sangat".repeat(6)
  items = List.filled_by(12, i => Item {
    id: i + 1,
    shop: 1,
    name: "{long}{i}",
    price: 50_000,
    quantity: if i < 3 { 1 } else { 0 },
  })

  most = List.filled_by(11, i => i + 2)
  sale = Voucher {
    id: 1,
    name: "Sale",
    kind: :discount,
    reward: :flat(9000),
    scope: :all_but(most),
  }

  more = Voucher { ..sale, id: 2, reward: :flat(90_000), minimum: 150_000, scope: :only(most) }
  tab = open_with(Basket([toko], items, [sale, more]))
  tab.resize(360, 740)
  wait(1s)
  expect tab.count(css(".tip")) == 1 and not tab.overflows_horizontally(css("html"))
  tab.click(css(".ticket:first-child .terms"))
  expect not tab.overflows_horizontally(css("dialog[open]"))
}

test "all three ways fit a phone, however long their totals are" {
  set_time_limit(120s)
  price = Price(each(50_000, 5_000_000, 50_000_000, max_rupiah))
  cash = Voucher { id: 1, name: "Now", kind: :discount, reward: :flat(2000) }
  coins = Voucher {
    id: 2,
    name: "Later",
    kind: :cashback,
    reward: :percent(50, none),
    excludes: [1],
    reach: :both_orders,
  }

  jars = Item { id: 1, shop: 1, name: "Nastar", price, quantity: 2 }
  tab = open_with(Basket([toko], [jars], [cash, coins]))
  tab.resize(360, 740)
  expect tab.count(css("[role=tab]")) == 3 and not tab.overflows_horizontally(css("html"))
}

test "a phone keeps the total in sight while the basket is edited" {
  tab = open_tab("/")
  tab.resize(360, 740)
  wait(1s)
  expect not tab.overflows_horizontally(css("html"))
  tab.click("One more Keripik tempe")
  expect tab.texts(css(".total-bar b")) == ["Rp283.075"]
  expect tab.bounding_box(css(".total-bar")).y < 740.0
}

test "no run of clicks and typing breaks the page" {
  set_time_limit(120s)
  open_tab("/").run_random_steps(120)
}
