import ./basket { two_shops, voucher, with_lists }
import ./model
import ./vouchers { Scope }

test "another of a voucher has all its terms, goes at the end and starts switched on" {
  var basket = with_lists()
  basket.put_voucher(Voucher {
    ..voucher(:shipping, excludes: [3, 1]),
    name: "Ongkir",
    reward: :percent(50, 7000),
    minimum: 40_000,
    stage: :after_discount,
    reach: :both_orders,
    is_on: each(true, false),
    scope: each(Scope.all_items, :only([]), :only([3, 1]), :all_but([2])),
  })

  basket.put_voucher(voucher(:discount))
  before = copy basket.vouchers
  add_another(edit basket, before[4])
  expect basket.vouchers
    == before + [Voucher { ..before[4], id: 7, name: "Ongkir (2)", is_on: true }]
}

fn exclusions(basket: Basket) -> List<List<Int>> { basket.vouchers.map(it => it.excludes) }

test "just the vouchers that exclude the first come to exclude the new one, even if they're off" {
  var basket = two_shops()
  basket.put_voucher(voucher(:discount))
  basket.put_voucher(Voucher { ..voucher(:shipping, excludes: [1]), is_on: each(true, false) })
  basket.put_voucher(voucher(:cashback, excludes: [2]))
  before = copy basket
  add_another(edit basket, before.vouchers[0])
  expect exclusions(basket) == [[], [1, 4], [2], []]
  basket.remove_voucher(copy basket.vouchers[3])
  expect basket == before
}

test "a saved exclusion of the voucher itself, or of one that's gone, isn't passed on" {
  first = Voucher { ..voucher(:discount, excludes: [1, 3]), id: 1 }
  var basket = Basket([], [], [first, Voucher { ..voucher(:shipping, excludes: [3]), id: 2 }])
  add_another(edit basket, first)
  expect exclusions(basket) == [[1], [], []]
}

test "another is refused at the limit, or if the first is no longer as it was seen" {
  var basket = with_lists()
  first = copy basket.vouchers[0]
  expect add_another(edit basket, Voucher { ..first, minimum: 1 }) fails Refusal.changed_meanwhile
  expect add_another(edit basket, Voucher { ..first, id: 5 }) fails Refusal.changed_meanwhile
  for _ in 0..4 { add_another(edit basket, first) }
  full = copy basket
  expect add_another(edit basket, first) fails Refusal.too_many_vouchers
  expect basket == full and basket.vouchers.size == 8
}

fn all_totals(basket: Basket) -> List<(Int, Int)> {
  model.outcomes(basket).map(it => (it.paid, it.credit)).sorted()
}

test "by the slow model, another never costs more, and gets around no exclusion" (seed: u32) {
  before = model.random_basket(seed, max_items: 2, max_vouchers: 4)
  for first in before.vouchers {
    var basket = copy before
    add_another(edit basket, first)
    expect model.least_paid(basket) <= model.least_paid(before)

    // With the first switched off, the new one does just what the first would do.
    var instead = copy basket, alone = copy before
    instead.put_voucher(Voucher { ..first, is_on: false }, seen: basket.vouchers[first.id - 1])
    alone.put_voucher(Voucher { ..first, is_on: true }, seen: first)
    expect all_totals(instead) == all_totals(alone)
  }
}
