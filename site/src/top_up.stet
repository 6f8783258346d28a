// Finds where buying a little more lowers the total, because it unlocks a larger saving.
//
// Suppose that the split and the vouchers are fixed, and a new item joins the first order. The
// dearer it is, the more is paid, and the nearer each minimum comes. So for that plan, the best
// price is the least that meets the minimums.
import ./basket { Basket }
import ./choices { is_portion, remainder, portions }
import ./new_item_in_basket { lacks_only_spend, paid_with }
import ./parcels { Parcels }
import ./plans { Order, Plan, parcels_for }
import ./rupiah { Price }
import ./stacks { Stacks, bill_if_met, are_pairs_of }
import ./vouchers { Voucher }
import ./opening { Opening }

// With a new item from this shop in its first order, the plan lowers the total just when that
// item is priced from `least` to `most`. At `least` the total is `paid`, and no other price or plan
// does better. A price outside the range may still lower the total, by another plan.
pub data TopUp { shop: Int, least: Price, most: Price, paid: Int, plan: Plan }

// `position` is the shop's, among the basket's shops.
pub spec fn TopUp.is_true_of(self, basket: Basket, position: Size, paid_now: Int) -> Bool {
  opaque
  position < basket.shops.size
    and @shop == basket.shops[position].id
    and paid_with(@plan, basket, position, @least) == @paid
    and @paid < paid_now
    and @least <= @most
    and every price: Price {
      (@least <= price <= @most)
        == (paid_with(@plan, basket, position, price) is some(paid) and paid < paid_now)
    }
}

// Each shop's best top-up, if it has one.
pub fn top_ups(basket: Basket, paid_now: Int) -> List<TopUp?> {
  claim result.size == basket.shops.size
  claim every position, found in result { is_best_top_up(found, basket, position, paid_now) }

  (stacks, splits) = (Stacks.of(basket), portions(basket.quantities()))
  var best: List<TopUp?> = List.filled(basket.shops.size, none)
  for at, counts in splits {
    invariant are_true(best, basket, paid_now)
    invariant every plan: Plan {
      if splits[..at].has(plan.first.counts) { cannot_beat(plan, best, basket, paid_now) }
    }

    spec before = best
    try_split(edit best, basket, stacks, counts, paid_now)
    proof still_unbeaten(before, best, basket, paid_now)
  }

  prove every plan: Plan { cannot_beat(plan, best, basket, paid_now) }
  best
}

// It's true, and none is missed: whatever lowers the total, this has a lower total, or the same at
// no higher a price.
pub spec fn is_best_top_up(found: TopUp?, basket: Basket, position: Size, paid_now: Int) -> Bool {
  opaque
  (if found is some(top_up) { top_up.is_true_of(basket, position, paid_now) } else { true })
    and every plan: Plan {
      every price: Price {
        if paid_with(plan, basket, position, price) is some(paid) and paid < paid_now {
          found is some(top_up) and (top_up.paid, Int(top_up.least)) <= (paid, Int(price))
        }
      }
    }
}

// Tries every plan whose first order has these counts, and keeps the best top-up for each shop.
fn try_split(
  edit best: List<TopUp?>,
  basket: Basket,
  stacks: Stacks,
  counts: [Int],
  paid_now: Int,
) {
  proved require stacks.are_for(basket) and is_portion(counts, basket.quantities())
  proved require are_true(best, basket, paid_now)
  claim are_true(best, basket, paid_now) and are_no_worse(best, old best, paid_now)
  claim every plan: Plan {
    if plan.first.counts == counts { cannot_beat(plan, best, basket, paid_now) }
  }

  rest = remainder(counts, basket.quantities())
  (parcels, item) = (parcels_for(basket, counts), basket.next_item_id())
  partners = cheapest_partners(stacks, parcels_for(basket, rest))
  for i, stack in stacks.all {
    invariant are_true(best, basket, paid_now) and are_no_worse(best, old best, paid_now)
    invariant every plan: Plan {
      if plan.first.counts == counts and stacks.all[..i].has(plan.first.stack) {
        cannot_beat(plan, best, basket, paid_now)
      }
    }

    prove every plan: Plan {
      if plan.first.counts == counts
          and plan.first.stack == stack
          and lacks_only_spend(plan, basket) {
        partners[i] is some((_, least)) and least <= plan.second.bill(basket).paid()
      }
    } by {
      if stacks.all.find(plan.second.stack) is some(k) {
        prove stacks.pairs.has((i, k))
        prove bill_if_met(parcels_for(basket, rest), stacks.all[k]) == plan.second.bill(basket)
      }
    }

    (j, other_paid) = partners[i] else continue
    trial = Trial { counts, parcels, stack, rest, other_stack: stacks.all[j], other_paid, item }
    spec before = best
    trial.try_shops(edit best, basket, paid_now)
    proof still_unbeaten(before, best, basket, paid_now)
  }
}

// For each stack that the first order might have, the position of the best one that's left for
// these parcels, and what they then cost.
fn cheapest_partners(stacks: Stacks, parcels: Parcels) -> List<(Size, Int)?> {
  proved require are_pairs_of(stacks.pairs, stacks.all)
  claim result.size == stacks.all.size
  claim every i in 0..result.size {
    if result[i] is some((j, paid)) {
      stacks.pairs.has((i, j))
        and bill_if_met(parcels, stacks.all[j]) is some(bill)
        and bill.paid() == paid
    }
  }

  claim every (i, j) in stacks.pairs {
    if bill_if_met(parcels, stacks.all[j]) is some(bill) {
      result[i] is some((_, least)) and least <= bill.paid()
    }
  }

  bills = stacks.bills(parcels)
  var partners: List<(Size, Int)?> = List.filled(stacks.all.size, none)
  for (i, j) in stacks.pairs {
    paid = (bills[j] else continue).paid()
    if partners[i] is some((_, least)) and least <= paid { continue }
    partners[i] = (j, paid)
  }

  partners
}

// A plan that's being tried. It borrows its parts, since few of the plans are kept.
type Trial {
  counts: [Int],
  parcels: read Parcels,
  stack: [Voucher],
  rest: [Int],
  other_stack: [Voucher],
  other_paid: Int,
  // The id that the new item would get, which is on no list.
  item: Int,
}

fn Trial.plan(self) -> Plan {
  Plan {
    first: Order { counts: @counts, stack: @stack },
    second: Order { counts: @rest, stack: @other_stack },
  }
}

spec fn Trial.is_for(self, basket: Basket) -> Bool {
  lacks_only_spend(@plan(), basket)
    and @parcels == parcels_for(basket, @counts)
    and @item == basket.next_item_id()
    and @other_paid == @plan().second.bill(basket).paid()
}

fn Trial.try_shops(self, edit best: List<TopUp?>, basket: Basket, paid_now: Int) {
  proved require @is_for(basket) and are_true(best, basket, paid_now)
  claim are_true(best, basket, paid_now) and are_no_worse(best, old best, paid_now)
  claim every plan: Plan {
    if @stands_for(plan, basket) { cannot_beat(plan, best, basket, paid_now) }
  }

  for position in 0..basket.shops.size {
    invariant are_true(best, basket, paid_now) and are_no_worse(best, old best, paid_now)
    invariant every plan: Plan {
      every done in 0..position {
        if @stands_for(plan, basket) {
          never_beats(plan, basket, done, to_beat(best[done], paid_now))
        }
      }
    }

    bar = to_beat(best[position], paid_now)
    if @top_up(basket, position, paid_now, bar) is some(better) { best[position] = better }
  }
}

// A plan with the same first order, and a second that costs no less, needn't be tried.
spec fn Trial.stands_for(self, plan: Plan, basket: Basket) -> Bool {
  plan.first.counts == @counts
    and plan.first.stack == @stack
    and (not lacks_only_spend(plan, basket) or @other_paid <= plan.second.bill(basket).paid())
}

// This plan's top-up from a shop, if it has one that beats the bar.
fn Trial.top_up(self, basket: Basket, position: Size, paid_now: Int, bar: (Int, Int)) -> TopUp? {
  proved require @is_for(basket) and position < basket.shops.size and bar <= (paid_now, 0)
  claim if result is some(found) {
    found.is_true_of(basket, position, paid_now) and to_beat(result, paid_now) < bar
  }

  claim every plan: Plan {
    if @stands_for(plan, basket) {
      never_beats(
        plan,
        basket,
        position,
        if result is none { bar } else { to_beat(result, paid_now) },
      )
    }
  }

  opening = Opening {
    shop: basket.shops[position],
    position,
    item: @item,
    parcels: @parcels,
    stack: @stack,
    other_paid: @other_paid,
  }

  prove every price: Price {
    paid_with(@plan(), basket, position, price)
      == if opening.is_unlocked(price) { some(opening.paid(price)) } else { none }
  }

  prove every plan: Plan {
    every price: Price {
      if @stands_for(plan, basket) and paid_with(plan, basket, position, price) is some(paid) {
        opening.is_unlocked(price) and opening.paid(price) <= paid
      }
    }
  }

  least = try opening.least_price(bar)
  TopUp {
    shop: opening.shop.id,
    least,
    most: opening.most_price(least, paid_now),
    paid: opening.paid(least),
    plan: @plan(),
  }
}

// The total and the price that a top-up has to beat. The first just has to be below today's total.
fn to_beat(leader: TopUp?, paid_now: Int) -> (Int, Int) {
  if leader is some(top_up) { (top_up.paid, Int(top_up.least)) } else { (paid_now, 0) }
}

spec fn are_true(best: [TopUp?], basket: Basket, paid_now: Int) -> Bool {
  best.size == basket.shops.size and every position in 0..best.size {
    if best[position] is some(top_up) { top_up.is_true_of(basket, position, paid_now) }
  }
}

spec fn are_no_worse(best: [TopUp?], before: [TopUp?], paid_now: Int) -> Bool {
  best.size == before.size and every position in 0..best.size {
    to_beat(best[position], paid_now) <= to_beat(before[position], paid_now)
  }
}

spec fn never_beats(plan: Plan, basket: Basket, position: Size, bar: (Int, Int)) -> Bool {
  opaque
  every price: Price {
    if paid_with(plan, basket, position, price) is some(paid) { bar <= (paid, Int(price)) }
  }
}

spec fn cannot_beat(plan: Plan, best: [TopUp?], basket: Basket, paid_now: Int) -> Bool {
  every position in 0..best.size {
    never_beats(plan, basket, position, to_beat(best[position], paid_now))
  }
}

proof fn still_unbeaten(before: [TopUp?], best: [TopUp?], basket: Basket, paid_now: Int) {
  require are_no_worse(best, before, paid_now)
  claim every plan: Plan {
    if cannot_beat(plan, before, basket, paid_now) { cannot_beat(plan, best, basket, paid_now) }
  }
}
