import json

fn two_shops() -> Basket {
  var basket = Basket.empty()
  for name in ["Batik", "Kopi"] { basket.put_shop(Shop { id: new_id, name, shipping: 9000 }) }
  basket
}

fn item(shop: Int, quantity: Quantity = 1) -> Item {
  Item { id: new_id, shop, name: "Thing", price: 5000, quantity }
}

fn voucher(kind: vouchers.Kind, excludes: List<Int> = []) -> Voucher {
  Voucher { id: new_id, name: "Hemat", kind, reward: :flat(1000), excludes }
}

test "an entry is added with a new id, and then changed in its place" {
  var basket = two_shops()
  basket.put_shop(Shop { id: 1, name: "Tenun", shipping: 0 }, seen: copy basket.shops[0])
  expect basket.shops.map(it => (it.id, it.name)) == [(1, "Tenun"), (2, "Kopi")]
}

test "removing a shop removes its items, its vouchers and the exclusions that name them" {
  var basket = two_shops()
  for shop in [1, 2] { basket.put_item(item(shop)) }
  for shop in [1, 2] { basket.put_voucher(voucher(:shop(shop))) }
  basket.put_voucher(voucher(:discount, excludes: [1, 2, 9]))
  expect basket.vouchers.map(it => it.excludes) == [[], [], [1, 2]]

  basket.remove_shop(copy basket.shops[0])
  expect basket.items.map(it => it.shop) == [2]
  expect basket.vouchers.map(it => (it.id, it.excludes)) == [(2, []), (3, [2])]
  basket.remove_voucher(copy basket.vouchers[0])
  expect basket.vouchers.map(it => it.excludes) == [[]]
}

test "a basket holds ten different things, or more pieces of fewer things" {
  var basket = two_shops()
  for _ in 0..10 { basket.put_item(item(1)) }
  expect basket.put_item(item(1)) fails Refusal.too_many_splits
  for _ in 0..2 { basket.put_item(item(1, quantity: 0)) }
  expect basket.put_item(item(1, quantity: 0)) fails Refusal.too_many_items
  expect basket.piece_count() == 10

  var bulk = two_shops()
  for _ in 0..2 { bulk.put_item(item(2, quantity: 31)) }
  expect bulk.piece_count() == 62
}

test "the shops and vouchers have limits too" {
  var basket = two_shops()
  shop = Shop { id: new_id, name: "Lain", shipping: 0 }
  for _ in 0..3 { basket.put_shop(shop) }
  for _ in 0..8 { basket.put_voucher(voucher(:discount)) }
  expect basket.put_shop(shop) fails Refusal.too_many_shops
  expect basket.put_voucher(voucher(:discount)) fails Refusal.too_many_vouchers
}

test "nothing can belong to a shop that isn't there, even in saved text" {
  var basket = two_shops()
  expect basket.put_item(item(3)) fails Refusal.mismatched
  expect basket.put_voucher(voucher(:shop(3))) fails Refusal.mismatched

  basket.put_item(item(2))
  saved = json.encode(basket)
  expect json.try_decode<Basket>(saved) == basket
  expect json.try_decode<Basket>(saved.replace(`"shop":2`, `"shop":3`)) is none
}
