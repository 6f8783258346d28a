import test_tabs { css, open_tab }
import ./basket { Basket, Item, Shop }
import ./helpers { open_example, open_with, paid }
import ./vouchers { Voucher }

with test_tabs

test "the verdict has the total, and keeps the saving and the credit apart" {
  tab = open_tab("/")
  expect paid(tab) == "Rp295.000"
  expect tab.is_visible(
    "Split it into two orders. That's Rp12.000 less than the best single order."
  )
  expect tab.texts(css(".now dd")) == ["Rp122.000", "off Rp417.000"]
  expect tab.texts(css(".later dd")) == ["Rp9.760", "not counted as saved"]
}

test "the other way can be looked at, and the verdict stays on the cheapest" {
  tab = open_tab("/")
  expect tab.texts(css("[role=tab] > *")) == [
    "Two orders",
    "Rp295.000",
    "Cheapest",
    "Rp9.760 credit later",
    "One order",
    "Rp307.000",
    "Rp12.000 more",
  ]
  tab.click(css(".title", text: "One order"))
  expect tab.texts(css(".order h3")) == ["Your order"]
  expect tab.texts(css(".staircase b")) == ["417.000", "377.000", "327.000", "307.000", "307.000"]
  expect paid(tab) == "Rp295.000"
}

test "a way that earns more credit is offered, with what it costs now" {
  tab = open_example("Lebaran hampers")
  expect tab.is_visible("Check out as one order. Splitting it would cost Rp99.000 more.")
  expect tab.texts(css("[role=tab] b")) == ["Rp415.000", "Rp514.000", "Rp435.000"]
  tab.click(css(".title", text: "More credit"))
  expect tab.has_text(css(".trade"), "You'd pay Rp20.000 more now, for Rp35.000 more store credit.")
  expect tab.texts(css(".total .amount")) == ["Rp435.000"]
  expect tab.texts(css(".later .amount")) == ["Rp0"]
}

const shops = [Shop { id: 1, name: "Kue", shipping: 0 }]
const jars = Item { id: 1, shop: 1, name: "Nastar", price: 50_000, quantity: 2 }

test "a tie goes to one order, unless two earn more credit" {
  tab = open_with(Basket(shops, [jars], []))
  expect tab.is_visible("Check out as one order. Splitting it wouldn't save anything.")
  expect tab.texts(css(".gap")) == ["Cheapest", "Costs the same"]

  coins = Voucher { id: 1, name: "Koin", kind: :cashback, reward: :flat(3000) }
  other = open_with(Basket(shops, [jars], [coins, Voucher { ..coins, id: 2 }]))
  expect other.is_visible(
    "Split it into two orders. It costs the same as one, and earns more credit."
  )
  expect other.texts(css(".verdict dd.amount")) == ["Rp0", "Rp6.000"]
}

test "one thing can't be split, and it may cost nothing at all" {
  free = Voucher { id: 1, name: "Gratis", kind: :discount, reward: :percent(100, none) }
  tab = open_with(Basket(shops, [Item { ..jars, quantity: 1 }], [free]))
  expect paid(tab) == "Rp0" and tab.is_visible("Check out as one order.")
  expect tab.texts(css(".title")) == ["One order"]
}

test "a basket with nothing to buy says so" {
  tab = open_with(Basket(shops, [Item { ..jars, quantity: 0 }], []))
  expect tab.is_visible("Nothing to pay yet") and paid(tab) == ""
}

test "a shop's second parcel is paid for, and comes out of the saving" {
  sale = Voucher { id: 1, name: "Sale", kind: :discount, reward: :flat(20_000) }
  tab = open_with(
    Basket([Shop { ..shops[0], shipping: 7000 }], [jars], [sale, Voucher { ..sale, id: 2 }])
  )
  expect paid(tab) == "Rp74.000" and tab.texts(css(".now dd")) == ["Rp33.000", "off Rp107.000"]
  expect tab.texts(css(".receipt li:first-child > *"))
    == ["1 × Nastar", "Rp50.000", "1 × Nastar", "Rp50.000"]
  expect tab.has_text(css(".second-shipping"), "Splitting adds Rp7.000 of shipping.")
  tab.click(css(".title", text: "One order"))
  expect tab.count(css(".second-shipping")) == 0
}

test "the credit that's traded for is only what the cheapest way wouldn't earn" {
  cash = Voucher { id: 1, name: "Now", kind: :discount, reward: :flat(2000) }
  small = Voucher { id: 2, name: "Small", kind: :cashback, reward: :flat(1000) }
  large = Voucher { ..small, id: 3, reward: :flat(9000), excludes: [1] }
  tab = open_with(Basket(shops, [Item { ..jars, quantity: 1 }], [cash, small, large]))
  tab.click(css(".title", text: "More credit"))
  expect tab.has_text(css(".trade"), "You'd pay Rp2.000 more now, for Rp8.000 more store credit.")
}

test "an example opens on its cheapest way, whichever was on show before" {
  tab = open_example("Lebaran hampers")
  tab.click(css(".title", text: "Two orders"))
  tab.click("Examples")
  tab.click("Payday skincare")
  expect tab.texts(css(".total .amount")) == ["Rp94.000"]
}
