// Baskets to start from. Each shows a different way in which the obvious checkout isn't the best.
import ./basket { Basket, Item, Shop }
import ./vouchers { Voucher }

pub table Example | title: Str          | lesson: Str {
  harbolnas       | "Harbolnas 12.12"   | "Two orders beat one"
  lebaran         | "Lebaran hampers"   | "One voucher is best left out"
  payday          | "Payday skincare"   | "Buying more costs less"
  fashion         | "Fashion and pulsa" | "Not every item counts"
}

pub fn Example.basket(self) -> Basket {
  match self {
    :harbolnas => harbolnas
    :lebaran => lebaran
    :payday => payday
    :fashion => fashion
  }
}

const harbolnas = known_basket(
  [
    Shop { id: 1, name: "Batik Laras", shipping: 12_000 },
    Shop { id: 2, name: "Dapur Nusa", shipping: 9_000 },
  ],
  [
    Item { id: 1, shop: 1, name: "Batik shirt", price: 189_000 },
    Item { id: 2, shop: 1, name: "Selendang scarf", price: 65_000 },
    Item { id: 3, shop: 2, name: "Gayo coffee", price: 71_000, quantity: 2 },
    Item { id: 4, shop: 2, name: "Keripik tempe", price: 12_500, quantity: 0 },
  ],
  [
    Voucher { id: 1, name: "Laras 40rb", kind: :shop(1), reward: :flat(40_000), minimum: 250_000 },
    Voucher { id: 2, name: "Dapur Hemat", kind: :shop(2), reward: :flat(25_000), minimum: 150_000 },
    Voucher {
      id: 3,
      name: "Mega 12.12",
      kind: :discount,
      reward: :percent(25, 50_000),
      minimum: 200_000,
      stage: :after_shop,
      excludes: [6],
    },
    Voucher {
      id: 4,
      name: "Flash Sale",
      kind: :discount,
      reward: :percent(15, 20_000),
      minimum: 100_000,
    },
    Voucher {
      id: 5,
      name: "Gratis Ongkir",
      kind: :shipping,
      reward: :flat(20_000),
      minimum: 150_000,
      stage: :after_discount,
    },
    Voucher {
      id: 6,
      name: "Koin Kembali",
      kind: :cashback,
      reward: :percent(8, 15_000),
      minimum: 100_000,
    },
  ],
)

const lebaran = known_basket(
  [Shop { id: 1, name: "Kue Bu Ratna", shipping: 24_000 }],
  [
    Item { id: 1, shop: 1, name: "Nastar jar", price: 85_000, quantity: 3 },
    Item { id: 2, shop: 1, name: "Kastengel jar", price: 95_000, quantity: 2 },
    Item { id: 3, shop: 1, name: "Pandan syrup", price: 28_000, quantity: 2 },
  ],
  [
    Voucher { id: 1, name: "Ratna 15rb", kind: :shop(1), reward: :flat(15_000), minimum: 200_000 },
    Voucher {
      id: 2,
      name: "THR Besar",
      kind: :discount,
      reward: :percent(20, 90_000),
      minimum: 500_000,
      stage: :after_shop,
    },
    Voucher {
      id: 3,
      name: "Ongkir Mudik",
      kind: :shipping,
      reward: :flat(20_000),
      minimum: 100_000,
    },
    Voucher {
      id: 4,
      name: "Koin Berkah",
      kind: :cashback,
      reward: :percent(10, 35_000),
      minimum: 200_000,
      excludes: [3],
      reach: :both_orders,
    },
  ],
)

const payday = known_basket(
  [Shop { id: 1, name: "Melati Glow", shipping: 18_000 }],
  [
    Item { id: 1, shop: 1, name: "Sunscreen", price: 59_000 },
    Item { id: 2, shop: 1, name: "Face wash", price: 36_000 },
    Item { id: 3, shop: 1, name: "Sheet mask", price: 14_000, quantity: 0 },
  ],
  [
    Voucher {
      id: 1,
      name: "Glow 10%",
      kind: :shop(1),
      reward: :percent(10, 15_000),
      minimum: 50_000,
    },
    Voucher {
      id: 2,
      name: "Gajian Sale",
      kind: :discount,
      reward: :percent(20, 25_000),
      minimum: 95_000,
      stage: :after_shop,
    },
    Voucher {
      id: 3,
      name: "Gratis Ongkir",
      kind: :shipping,
      reward: :flat(20_000),
      minimum: 100_000,
    },
  ],
)

const fashion = known_basket(
  [
    Shop { id: 1, name: "Butik Ayu", shipping: 18_000 },
    Shop { id: 2, name: "Konter Jaya", shipping: 0 },
  ],
  [
    Item { id: 1, shop: 1, name: "Linen shirt", price: 120_000 },
    Item { id: 2, shop: 1, name: "Scented candle", price: 80_000 },
    Item { id: 3, shop: 1, name: "Socks", price: 15_000, quantity: 0 },
    Item { id: 4, shop: 2, name: "Pulsa", price: 100_000 },
  ],
  [
    Voucher { id: 1, name: "Ayu 20rb", kind: :shop(1), reward: :flat(20_000), minimum: 150_000 },
    Voucher {
      id: 2,
      name: "Fashion Week",
      kind: :discount,
      reward: :percent(30, 50_000),
      minimum: 100_000,
      stage: :after_shop,
      scope: :only([1, 3]),
    },
    Voucher {
      id: 3,
      name: "Gratis Ongkir",
      kind: :shipping,
      reward: :flat(20_000),
      minimum: 205_000,
      scope: :all_but([4]),
    },
    Voucher {
      id: 4,
      name: "Koin Belanja",
      kind: :cashback,
      reward: :percent(5, 10_000),
      scope: :all_but([4]),
    },
  ],
)

fn known_basket(shops: [Shop], items: [Item], held: [Voucher]) -> Basket {
  Basket(shops, items, held) catch _ { panic("an example is over the limits") }
}
