// Finds where buying a little more lowers the total, because it unlocks a larger saving.
//
// Suppose that the split and the vouchers are fixed, and one more item joins the first order. The
// dearer it is, the more is paid, and the nearer each minimum comes. So for that plan, the best
// price is the least that meets the minimums.
import ./basket { Basket, Shop }
import ./bill { Parcels, bill_for, meets_minimums, spend_toward }
import ./choices { remainder, shares }
import ./plans { parcel_from, parcels_for }
import ./rupiah { max_rupiah }
import ./stacks { Stacks }
import ./vouchers { Voucher }

// Any one item from this shop that's priced from `least` to `most` lowers the total. At `least` the
// total is `paid`, with these vouchers, and no other price does better.
pub data TopUp { shop: Int, least: Int, most: Int, paid: Int, vouchers: List<Voucher> }

// An order that an extra item from a shop could join, and the other order's vouchers and total.
type Opening {
  shop: read Shop,
  position: Size,
  parcels: read Parcels,
  stack: [Voucher],
  other_stack: [Voucher],
  other_paid: Int,
}

// The best top-up from each shop that has one, with the lowest total first.
pub fn top_ups(basket: Basket, paid_now: Int) -> List<TopUp> {
  (stacks, quantities) = (Stacks.of(basket), basket.quantities())
  var best: List<TopUp?> = List.filled(basket.shops.size, none)
  for counts in shares(quantities) {
    parcels = parcels_for(basket, counts)
    partners = cheapest_partners(stacks, parcels_for(basket, remainder(counts, quantities)))
    for i, stack in stacks.all {
      (j, other_paid) = partners[i] else continue
      for position, shop in basket.shops {
        opening = Opening { shop, position, parcels, stack, other_stack: stacks.all[j], other_paid }
        if opening.top_up(paid_now, best[position]) is some(better) { best[position] = better }
      }
    }
  }

  best.filter_map(it => it).sorted_by(it => (it.paid, it.least))
}

// For each stack that the first order might have, the position of the best one that's left for
// these parcels, and what they then cost.
fn cheapest_partners(stacks: Stacks, parcels: Parcels) -> List<(Size, Int)?> {
  bills = stacks.bills(parcels)
  var partners: List<(Size, Int)?> = List.filled(stacks.all.size, none)
  for (i, j) in stacks.pairs {
    paid = (bills[j] else continue).paid()
    if partners[i] is some((_, least)) and least <= paid { continue }
    partners[i] = (j, paid)
  }

  partners
}

fn Opening.with_extra(self, extra: Int) -> Parcels {
  var parcels: Parcels = copy @parcels
  parcels[@position] = parcel_from(@shop, parcels[@position].goods + extra)
  parcels
}

fn Opening.paid(self, extra: Int) -> Int {
  bill_for(@with_extra(extra), @stack).paid() + @other_paid
}

fn Opening.is_unlocked(self, extra: Int) -> Bool {
  parcels = @with_extra(extra)
  meets_minimums(parcels, @stack, bill_for(parcels, @stack))
}

// This opening's top-up, if it has one that beats both today's total and the leader.
fn Opening.top_up(self, paid_now: Int, leader: TopUp?) -> TopUp? {
  least = try @least_extra(leader.map(it => (it.paid, it.least)) else (paid_now, 0))
  TopUp {
    shop: @shop.id,
    least,
    most: first_where(least, extra => @paid(extra) >= paid_now) - 1,
    paid: @paid(least),
    vouchers: @stack + @other_stack,
  }
}

// The least price that meets the minimums, if the total and that price then beat those given.
fn Opening.least_extra(self, to_beat: (Int, Int)) -> Int? {
  parcels = @with_extra(1)
  bill = bill_for(parcels, @stack)
  if bill.paid() + @other_paid > to_beat.0 { return none }

  // A rupiah brings a minimum at most one nearer, so the search can start at the largest shortfall.
  shortfall = @stack.map(it => it.minimum - spend_toward(it, parcels, bill)).max() else 0
  extra = first_where(1 + max(shortfall, 0), it => (@paid(it), it) >= to_beat or @is_unlocked(it))
  if extra <= max_rupiah and (@paid(extra), extra) < to_beat { extra } else { none }
}

// The first price from `start` that passes a test which every higher price passes too. It's past
// `max_rupiah` if there's none.
fn first_where(start: Int, passes: fn(Int) -> Bool) -> Int {
  if passes(start) { return start }
  var low = start + 1, high = max_rupiah + 1
  while low < high {
    middle = (low + high) / 2
    if passes(middle) { high = middle } else { low = middle + 1 }
  }

  low
}
