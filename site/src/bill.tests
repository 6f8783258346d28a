import ./vouchers { Stage }

const parcels: Parcels = [
  Parcel { shop: 1, goods: 150_000, shipping: 12_000 },
  Parcel { shop: 2, goods: 60_555, shipping: 9_000 },
  Parcel { shop: 3, goods: 0, shipping: 0 },
]

const shop = Voucher { id: 1, name: "Shop", kind: :shop(1), reward: :percent(20, none) }
const discount = Voucher { id: 2, name: "Sale", kind: :discount, reward: :percent(10, 50_000) }
const shipping = Voucher { id: 3, name: "Ongkir", kind: :shipping, reward: :flat(40_000) }
const cashback = Voucher { id: 4, name: "Koin", kind: :cashback, reward: :percent(5, none) }

fn qualifies(stack: [Voucher]) -> Bool { meets_minimums(parcels, stack, bill_for(parcels, stack)) }

test "each voucher comes off the price that the one before it left" {
  bill = bill_for(parcels, [cashback, shipping, discount, shop])
  expect bill == Bill {
    goods: 210_555,
    shipping: 21_000,
    shop_off: 30_000,
    discount_off: 18_055,
    shipping_off: 21_000,
    credit: 8_125,
  }

  expect (bill.full_price(), bill.saved(), bill.paid()) == (231_555, 69_055, 162_500)
}

test "a minimum is tested at its own stage, to the rupiah" {
  spends = [(Stage.listed, 210_555), (:after_shop, 180_555), (:after_discount, 162_500)]
  for (stage, spend) in spends {
    expect qualifies([shop, discount, Voucher { ..shipping, stage, minimum: spend }])
    expect not qualifies([shop, discount, Voucher { ..shipping, stage, minimum: spend + 1 }])
  }
}

test "only a shop's own goods count toward its voucher" {
  expect qualifies([Voucher { ..shop, minimum: 150_000 }])
  expect not qualifies([Voucher { ..shop, minimum: 150_001 }])
  expect not qualifies([Voucher { ..shop, kind: :shop(3) }])
}
