// Entries that several tests share. Each name means the same in every file, so a test that needs
// other terms starts from one of these, and names the result for what differs.
import ./basket { Basket, Item, Shop, new_id }
import ./rupiah { Price, Rupiah, max_rupiah }
import ./vouchers { Kind, Scope, Voucher }

pub const toko = Shop { id: 1, name: "Toko", shipping: 0 }
pub const toko_with_fee = Shop { ..toko, shipping: 10_000 }
pub const warung = Shop { id: 2, name: "Warung", shipping: 0 }

pub const shirt = Item { id: 1, shop: 1, name: "Shirt", price: 100_000 }
pub const dear_shirt = Item { ..shirt, price: 120_000 }
pub const shoes = Item { id: 2, shop: 1, name: "Shoes", price: 150_000 }
pub const pulsa = Item { id: 2, shop: 1, name: "Pulsa", price: 100_000 }
pub const socks = Item { id: 3, shop: 1, name: "Socks", price: 30_000 }
pub const tea = Item { id: 2, shop: 1, name: "Tea", price: 30_000 }

// It's Rp5.000 short of `diskon`, so there's a tip to add that and pay Rp15.000 less.
pub const cake = Item { id: 1, shop: 1, name: "Cake", price: 95_000 }

pub const diskon = Voucher {
  id: 1,
  name: "Diskon",
  kind: :discount,
  reward: :flat(20_000),
  minimum: 100_000,
}

pub const diskon_30_percent = Voucher { ..diskon, reward: :percent(30, none), minimum: 0 }
pub const capped_diskon = Voucher { ..diskon, reward: :percent(20, 25_000) }

pub const diskon_on_socks = Voucher {
  ..diskon,
  reward: :flat(50_000),
  minimum: 0,
  scope: :only([3]),
}

pub const koin = Voucher { id: 2, name: "Koin", kind: :cashback, reward: :percent(10, none) }
pub const ongkir = Voucher { id: 3, name: "Ongkir", kind: :shipping, reward: :percent(100, none) }

// Diskon is 30% from Rp150.000, which neither item reaches without the other.
pub fn shirt_and_pulsa(scope: Scope) -> Basket {
  Basket([toko], [dear_shirt, pulsa], [Voucher { ..diskon_30_percent, minimum: 150_000, scope }])
}

// The Shirt's share of Toko 40rb leaves it at Rp120.000, and Diskon is 10% of just that.
pub fn shared_shop_voucher(minimum: Rupiah) -> Basket {
  Basket(
    [toko],
    [Item { ..shirt, price: 150_000 }, Item { ..pulsa, price: 50_000 }],
    [
      Voucher {
        ..diskon,
        reward: :percent(10, none),
        minimum,
        stage: :after_shop,
        scope: :only([1]),
      },
      Voucher { id: 2, name: "Toko 40rb", kind: :shop(1), reward: :flat(40_000), minimum: 200_000 },
    ],
  )
}

// As many shops, splits and stacks as there can be, with the highest prices and long names.
pub fn largest_basket() -> Basket {
  long = "Sangat".repeat(4)
  kinds = [Kind.shop(1), :shop(2), :shop(3), :shop(4), :shop(5), :discount, :shipping, :cashback]
  Basket(
    List.filled_by(5, i => Shop { id: i + 1, name: long, shipping: 50_000 }),
    List.filled_by(10, i => Item { id: i + 1, shop: i % 5 + 1, name: long, price: max_rupiah }),
    List.filled_by(8, i => Voucher {
      id: i + 1,
      name: long,
      kind: kinds[i],
      reward: :percent(10, none),
    }),
  )
}

// The basket once she has followed a tip.
pub fn enter_new_item(basket: Basket, shop: Int, price: Int) -> Basket {
  var larger = copy basket
  item = Item { id: new_id, shop, name: "Lilin", price: Price(price) }
  larger.put_item(item) catch _ { panic("the basket is full") }
  larger
}
