import random
import ./basket { Shop }
import ./model { covers, random_basket }
import ./parcels { Lot, Parcel }
import ./plans { parcels_for }
import ./rupiah { Rupiah }
import ./vouchers { Stage }

fn parcel(id: Int, fee: Rupiah, lots: [(Int, Total)]) -> Parcel {
  sender = Shop { id, name: "Toko", shipping: fee }
  var filled = Parcel.empty(sender)
  for (item, price) in lots { filled = filled.with_lot(Lot { item, price }, sender) }
  filled
}

const order: Parcels = [
  parcel(1, 12_000, [(1, 100_000), (2, 50_000)]),
  parcel(2, 9000, [(3, 60_555)]),
  parcel(3, 5000, []),
]

const shop = Voucher { id: 1, name: "Shop", kind: :shop(1), reward: :percent(20, none) }
const discount = Voucher { id: 2, name: "Sale", kind: :discount, reward: :percent(10, 50_000) }
const shipping = Voucher { id: 3, name: "Ongkir", kind: :shipping, reward: :flat(40_000) }
const cashback = Voucher { id: 4, name: "Koin", kind: :cashback, reward: :percent(5, none) }

fn qualifies(stack: [Voucher]) -> Bool { meets_minimums(order, stack, bill_for(order, stack)) }

test "each voucher comes off the price that the one before it left" {
  bill = bill_for(order, [cashback, shipping, discount, shop])
  expect bill == Bill {
    goods: 210_555,
    shipping: 21_000,
    shop_off: 30_000,
    discount_off: 18_055,
    shipping_off: 21_000,
    credit: 8_125,
  }

  expect (bill.full_price(), bill.saved(), bill.paid()) == (231_555, 69_055, 162_500)
}

test "a minimum is tested at its own stage, to the rupiah" {
  spends = [(Stage.listed, 210_555), (:after_shop, 180_555), (:after_discount, 162_500)]
  for (stage, spend) in spends {
    expect qualifies([shop, discount, Voucher { ..shipping, stage, minimum: spend }])
    expect not qualifies([shop, discount, Voucher { ..shipping, stage, minimum: spend + 1 }])
  }
}

test "only a shop's own goods count toward its voucher" {
  expect qualifies([Voucher { ..shop, minimum: 150_000 }])
  expect not qualifies([Voucher { ..shop, minimum: 150_001 }])
  expect not qualifies([Voucher { ..shop, kind: :shop(3) }])
}

fn spend(scope: Scope, stage: Stage, parcels: Parcels, stack: [Voucher]) -> Int {
  spend_toward(Voucher { ..cashback, scope, stage }, parcels, stack, bill_for(parcels, stack))
}

test "a share is rounded up, and the group with the last item gets the rest" {
  three: Parcels = [parcel(1, 0, [(1, 1000), (2, 1000), (3, 1000)])]
  hundred = Voucher { ..shop, reward: :flat(100) }
  expect [1, 2, 3].map(id => spend(:only([id]), :after_shop, three, [hundred])) == [966, 966, 967]
  expect [1, 2, 3].map(id => spend(:all_but([id]), :after_shop, three, [hundred]))
    == [1934, 1934, 1933]
}

test "a shipping voucher's percentage is of the fees of shops with a covered item" {
  half = Voucher { ..shipping, reward: :percent(50, none) }
  expect bill_for(order, [Voucher { ..half, scope: :all_but([1]) }]).shipping_off == 10_500
  expect bill_for(order, [Voucher { ..half, scope: :all_but([1, 2]) }]).shipping_off == 4500
}

test "an item that a voucher doesn't cover has no share of it" {
  stack = [Voucher { ..shop, scope: :all_but([2]) }, Voucher { ..discount, scope: :only([1, 3]) }]
  expect spend(:only([2]), :after_discount, order, stack) == 50_000
  expect spend(:only([1]), :after_discount, order, stack) == 72_000
}

// A whole basket as one order, with the first voucher of each kind whatever its minimum.
fn random_order(seed: u32, scale: Int) -> (basket.Basket, Parcels, List<Voucher>) {
  drawn = random_basket(seed | 1, max_items: 6, max_vouchers: 8, scale: scale)
  stack = drawn.vouchers.filter(it => voucher_of(drawn.vouchers, it.kind) == it)
  (copy drawn, parcels_for(drawn, drawn.quantities()), stack)
}

test "a list's spend is within rounding of sharing item by item in fractions" (seed: u32) {
  (drawn, parcels, stack) = random_order(seed, each(1, 10_000))
  var left = drawn.items.map(it => F64(it.price * it.quantity))
  for (stage, is_due) in [(Stage.after_shop, true), (Stage.after_discount, false)] {
    for voucher in stack.filter(it => if is_due {
      it.kind is :shop(_)
    } else {
      it.kind == :discount
    }) {
      covered = List.filled_by(left.size, i => i).filter(i => covers(voucher, drawn.items[i]))
      whole = covered.sum(i => left[i])
      if whole == 0.0 { continue }
      worth =
        F64(voucher.reward.worth(price_under(voucher, parcels, stack, bill_for(parcels, stack))))
      for i in covered { left[i] -= worth * left[i] / whole }
    }

    var rng = random.new(seed)
    picked = List.filled_by(left.size, i => i).filter(_ => rng.below(2) == 0)
    found = spend(:only(picked.map(i => drawn.items[i].id)), stage, parcels, stack)

    // Each of two shops' vouchers may be a rupiah out. The discount has two such groups, and a
    // share.
    expect (F64(found) - picked.sum(i => left[i])).abs() < if is_due { 2.0 } else { 5.0 }
  }
}

test "only which items a list covers matters, and not how it's worded" (seed: u32) {
  (drawn, parcels, stack) = random_order(seed, each(1, 10_000))
  ids = drawn.items.map(it => it.id)
  var rng = random.new(seed)
  picked = ids.filter(_ => rng.below(2) == 0)
  for stage in Stage.all {
    expect spend(:only(ids), stage, parcels, stack) == spend(:all_items, stage, parcels, stack)
    expect spend(:only(picked), stage, parcels, stack)
      == spend(:all_but(ids.filter(it => not picked.has(it))), stage, parcels, stack)
  }
}

test "rounding never leaves a list more than the whole order" {
  // The 90% leaves Rp1 in all, and would leave each of the first two items its own Rp1.
  three: Parcels = [parcel(1, 0, [(1, 1), (2, 1), (3, 1)])]
  stack = [
    Voucher { ..shop, reward: :percent(90, none) },
    Voucher { ..discount, reward: :flat(1), scope: :only([1]) },
  ]

  expect bill_for(three, stack).paid() == 0
    and spend(:only([2]), :after_discount, three, stack) == 0
}
