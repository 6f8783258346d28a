import test_tabs { css, open_tab, wait }
import ./basket { Item, Shop }
import ./helpers { open_with, paid, toko }
import ./rupiah { Price, max_rupiah }
import ./vouchers { Kind, Voucher }

with test_tabs

// As many shops, splits and stacks as there can be, with the highest prices and long names.
fn largest_basket() -> Basket {
  long = "Sangat".repeat(4)
  kinds = [Kind.shop(1), :shop(2), :shop(3), :shop(4), :shop(5), :discount, :shipping, :cashback]
  Basket(
    List.filled_by(5, i => Shop { id: i + 1, name: long, shipping: 50_000 }),
    List.filled_by(10, i => Item { id: i + 1, shop: i % 5 + 1, name: long, price: max_rupiah }),
    List.filled_by(8, i => Voucher {
      id: i + 1,
      name: long,
      kind: kinds[i],
      reward: :percent(10, none),
    }),
  )
}

test "the largest basket is exact to the rupiah, and fits a phone" {
  set_time_limit(5m)
  tab = open_with(largest_basket())
  tab.resize(360, 740)

  // Five parcels of 1.999.999.998 lose 199.999.999 each, which leaves 8.999.999.995. The discount
  // is 899.999.999, and the shipping is 225.000.
  expect paid(tab) == "Rp8.100.224.996"
  expect tab.texts(css(".later .amount")) == ["Rp809.999.999"]
  expect not tab.overflows_horizontally(css("html"))
}

test "all three ways fit a phone, however long their totals are" {
  set_time_limit(120s)
  price = Price(each(50_000, 5_000_000, 50_000_000, max_rupiah))
  cash = Voucher { id: 1, name: "Now", kind: :discount, reward: :flat(2000) }
  coins = Voucher {
    id: 2,
    name: "Later",
    kind: :cashback,
    reward: :percent(50, none),
    excludes: [1],
    reach: :both_orders,
  }

  jars = Item { id: 1, shop: 1, name: "Nastar", price, quantity: 2 }
  tab = open_with(Basket([toko], [jars], [cash, coins]))
  tab.resize(360, 740)
  expect tab.count(css("[role=tab]")) == 3 and not tab.overflows_horizontally(css("html"))
}

test "a phone keeps the total in sight while the basket is edited" {
  tab = open_tab("/")
  tab.resize(360, 740)
  wait(1s)
  expect not tab.overflows_horizontally(css("html"))
  tab.click("One more Keripik tempe")
  expect tab.texts(css(".total-bar b")) == ["Rp283.075"]
  expect tab.bounding_box(css(".total-bar")).y < 740.0
}

test "no run of clicks and typing breaks the page" {
  set_time_limit(120s)
  open_tab("/").run_random_steps(120)
}
