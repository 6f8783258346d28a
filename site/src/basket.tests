import json

pub fn two_shops() -> Basket {
  var basket = Basket.empty()
  for name in ["Batik", "Kopi"] { basket.put_shop(Shop { id: new_id, name, shipping: 9000 }) }
  basket
}

fn item(shop: Int, quantity: Quantity = 1) -> Item {
  Item { id: new_id, shop, name: "Thing", price: 5000, quantity }
}

pub fn voucher(kind: vouchers.Kind, excludes: List<Int> = []) -> Voucher {
  Voucher { id: new_id, name: "Hemat", kind, reward: :flat(1000), excludes }
}

test "an entry is added with a new id, and then changed in its place" {
  var basket = two_shops()
  basket.put_shop(Shop { id: 1, name: "Tenun", shipping: 0 }, seen: copy basket.shops[0])
  expect basket.shops.map(it => (it.id, it.name)) == [(1, "Tenun"), (2, "Kopi")]
}

test "removing a shop removes its items, its vouchers and the exclusions that name them" {
  var basket = two_shops()
  for shop in [1, 2] { basket.put_item(item(shop)) }
  for shop in [1, 2] { basket.put_voucher(voucher(:shop(shop))) }
  basket.put_voucher(voucher(:discount, excludes: [1, 2, 9]))
  expect basket.vouchers.map(it => it.excludes) == [[], [], [1, 2]]

  basket.remove_shop(copy basket.shops[0])
  expect basket.items.map(it => it.shop) == [2]
  expect basket.vouchers.map(it => (it.id, it.excludes)) == [(2, []), (3, [2])]
  basket.remove_voucher(copy basket.vouchers[0])
  expect basket.vouchers.map(it => it.excludes) == [[]]
}

test "a basket holds ten different things, or more pieces of fewer things" {
  var basket = two_shops()
  for _ in 0..10 { basket.put_item(item(1)) }
  expect basket.put_item(item(1)) fails Refusal.too_many_splits
  for _ in 0..2 { basket.put_item(item(1, quantity: 0)) }
  expect basket.put_item(item(1, quantity: 0)) fails Refusal.too_many_items
  expect basket.piece_count() == 10

  var bulk = two_shops()
  for _ in 0..2 { bulk.put_item(item(2, quantity: 31)) }
  expect bulk.piece_count() == 62
}

test "the shops and vouchers have limits too" {
  var basket = two_shops()
  shop = Shop { id: new_id, name: "Lain", shipping: 0 }
  for _ in 0..3 { basket.put_shop(shop) }
  for _ in 0..8 { basket.put_voucher(voucher(:discount)) }
  expect basket.put_shop(shop) fails Refusal.too_many_shops
  expect basket.put_voucher(voucher(:discount)) fails Refusal.too_many_vouchers
}

test "nothing can belong to a shop that isn't there, even in saved text" {
  var basket = two_shops()
  expect basket.put_item(item(3)) fails Refusal.mismatched
  expect basket.put_voucher(voucher(:shop(3))) fails Refusal.mismatched

  basket.put_item(item(2))
  saved = json.encode(basket)
  expect json.try_decode<Basket>(saved) == basket
  expect json.try_decode<Basket>(saved.replace(`"shop":2`, `"shop":3`)) is none
}

// Items 1 and 2 are from the first shop, and 3 is from the second.
pub fn with_lists() -> Basket {
  var basket = two_shops()
  for shop in [1, 1, 2] { basket.put_item(item(shop)) }
  basket.put_voucher(Voucher { ..voucher(:shop(1)), scope: :only([1, 2]) })
  basket.put_voucher(Voucher { ..voucher(:shop(1)), scope: :all_but([2]) })
  basket.put_voucher(Voucher { ..voucher(:discount), scope: :only([3]) })
  basket.put_voucher(Voucher { ..voucher(:cashback), scope: :all_but([2, 3]) })
  basket
}

fn scopes(basket: Basket) -> List<Scope> { basket.vouchers.map(it => it.scope) }

test "lists follow an item through a change of name, price and quantity" {
  var basket = with_lists()
  seen = copy basket.items[1]
  basket.put_item(Item { ..seen, name: "Lain", price: 1, quantity: 0 }, seen: seen)
  expect basket.vouchers == with_lists().vouchers
}

test "an item that moves leaves just its old shop's vouchers' lists" {
  var basket = with_lists()
  seen = copy basket.items[1]
  basket.put_item(Item { ..seen, shop: 2 }, seen: seen)
  expect scopes(basket) == [:only([1]), :all_items, :only([3]), :all_but([2, 3])]
}

test "a removed item leaves every list, and the next to get its id is on none" {
  var basket = with_lists()
  basket.remove_item(copy basket.items[2])
  basket.put_item(item(2))
  expect basket.items[2].id == 3
  expect scopes(basket) == [:only([1, 2]), :all_but([2]), :only([]), :all_but([2])]
}

test "a removed shop's items leave every list" {
  var basket = with_lists()
  basket.remove_shop(copy basket.shops[0])
  expect scopes(basket) == [:only([3]), :all_but([3])]
  basket.remove_shop(copy basket.shops[0])
  expect scopes(basket) == [:only([]), :all_items]
}

test "a list can't name a missing item or another shop's, even in saved text" {
  var basket = with_lists()
  for (kind, id) in [(Kind.discount, 4), (:shop(1), 3)] {
    expect basket.put_voucher(Voucher {
      ..voucher(kind),
      scope: :only([id]),
    }) fails Refusal.mismatched
  }

  saved = json.encode(basket)
  expect json.try_decode<Basket>(saved) == basket
  expect json.try_decode<Basket>(saved.replace("[1,2]", "[1,3]")) is none
}

test "a basket that was saved before there were lists applies its vouchers to all items" {
  saved = """
    \{"shops":[\{"id":1,"name":"Toko","shipping":0}],
    "items":[\{"id":1,"shop":1,"name":"Kue","price":5000,"quantity":1}],
    "vouchers":[\{"id":1,"name":"Hemat","kind":\{"shop":1},"reward":\{"flat":1000},"minimum":0,
    "stage":"listed","excludes":[],"reach":"same_order","is_on":true}]}
    """
  expect json.try_decode<Basket>(saved).map(it => scopes(it)) == some([Scope.all_items])
}
