import ./basket { Item, Shop }

const shops = [
  Shop { id: 7, name: "Batik", shipping: 12_000 },
  Shop { id: 3, name: "Kopi", shipping: 9_000 },
]

const items = [
  Item { id: 1, shop: 3, name: "Beans", price: 40_000, quantity: 3 },
  Item { id: 2, shop: 7, name: "Shirt", price: 150_000 },
]

const sale = Voucher { id: 1, name: "Sale", kind: :discount, reward: :flat(5000), minimum: 80_000 }

fn plan(
  first: List<Int>,
  second: List<Int>,
  on_first: List<Voucher> = [],
  on_second: List<Voucher> = [],
) -> Plan {
  Plan {
    first: Order { counts: first, stack: on_first },
    second: Order { counts: second, stack: on_second },
  }
}

test "a shop's shipping is paid on each order that has something from it" {
  basket = Basket(shops, items, [])
  expect full_price(basket) == 291_000
  expect plan([3, 0], [0, 1]).paid(basket) == 291_000
  expect plan([2, 0], [1, 1]).paid(basket) == 300_000
}

test "a plan has to buy exactly what's in the basket" {
  basket = Basket(shops, items, [])
  expect plan([2, 0], [1, 1]).is_allowed(basket)
  expect not plan([2, 0], [0, 1]).is_allowed(basket)
  expect not plan([4, 0], [-1, 1]).is_allowed(basket)
}

test "a plan may use a voucher once, where its minimum is met, and only if it's switched on" {
  basket = Basket(shops, items, [sale])
  expect plan([2, 0], [1, 1], on_first: [sale]).is_allowed(basket)
  expect not plan([1, 0], [2, 1], on_first: [sale]).is_allowed(basket)
  expect not plan([2, 0], [1, 1], on_first: [sale], on_second: [sale]).is_allowed(basket)

  off = Voucher { ..sale, is_on: false }
  expect not plan([2, 0], [1, 1], on_first: [off]).is_allowed(Basket(shops, items, [off]))
}
