// Finds the best plan by trying every split of the basket with every pair of voucher stacks.
import ./basket { Basket }
import ./choices { remainder, portions }
import ./plans { Plan, full_price, has_pieces, without_vouchers }
import ./ranking { Goal, is_as_good, is_best, is_no_worse, rank_follows_the_rules, rank_of }
import ./stacking { best_for_split }
import ./stacks { Stacks }

// The plan that pays the least now.
pub fn cheapest(basket: Basket) -> Plan {
  claim is_best(result, basket, :least_now)
  claim every other: Plan {
    if other.is_allowed(basket) { result.paid(basket) <= other.paid(basket) }
  }

  // Following it never costs more than ignoring the vouchers, and never less than nothing.
  claim 0 <= result.paid(basket) <= full_price(basket)

  best = best_plan(basket, :least_now)

  // There's always some plan, since she can use no vouchers at all.
  spec plain = without_vouchers(basket)
  prove is_no_worse(best, plain, basket, :least_now)
  best else never
}

// There's no plan only if the goal is two orders and there's just one thing to buy, or nothing.
pub fn best_plan(basket: Basket, goal: Goal) -> Plan? {
  claim if result is some(plan) { is_best(plan, basket, goal) }
  claim every other: Plan {
    if other.is_allowed(basket) and goal.accepts(other.is_split()) {
      is_no_worse(result, other, basket, goal)
    }
  }

  best = best_with_larger_first(basket, goal)

  // A plan that wasn't tried is as good as its mirror image, which was.
  prove every other: Plan {
    if other.is_allowed(basket) and goal.accepts(other.is_split()) {
      is_no_worse(best, other, basket, goal)
    }
  } by {
    if other.is_allowed(basket) and goal.accepts(other.is_split()) {
      swapping_changes_nothing(other, basket, goal)
      prove if is_tried(swapped(other), basket, goal) {
        is_no_worse(best, swapped(other), basket, goal)
      }
    }
  }

  prove every other: Plan {
    if best is some(plan) and other.is_allowed(basket) and goal.accepts(other.is_split()) {
      is_as_good(plan, other, basket, goal)
    }
  } by {
    if best is some(found) { rank_follows_the_rules(found, other, basket, goal) }
  }

  best
}

pub spec fn swapped(plan: Plan) -> Plan { Plan { first: plan.second, second: plan.first } }

pub proof fn swapping_changes_nothing(plan: Plan, basket: Basket, goal: Goal) {
  require plan.is_allowed(basket)
  claim swapped(plan).is_allowed(basket)
  claim rank_of(swapped(plan), basket, goal) == rank_of(plan, basket, goal)
}

spec fn is_tried(plan: Plan, basket: Basket, goal: Goal) -> Bool {
  plan.is_allowed(basket)
    and goal.accepts(plan.is_split())
    and plan.first.counts.sum() >= plan.second.counts.sum()
}

// Swapping the two orders changes nothing, so the first is taken to be the one with more pieces.
fn best_with_larger_first(basket: Basket, goal: Goal) -> Plan? {
  claim if result is some(plan) { is_tried(plan, basket, goal) }

  claim every other: Plan {
    if is_tried(other, basket, goal) { is_no_worse(result, other, basket, goal) }
  }

  (stacks, quantities) = (Stacks.of(basket), basket.quantities())
  splits = portions(quantities)
  var best: Plan? = none
  for at, counts in splits {
    invariant if best is some(plan) { is_tried(plan, basket, goal) }

    invariant every other: Plan {
      if splits[..at].has(other.first.counts) and is_tried(other, basket, goal) {
        is_no_worse(best, other, basket, goal)
      }
    }

    rest = remainder(counts, quantities)
    if counts.sum() < rest.sum() { continue }
    if not goal.accepts(has_pieces(counts) and has_pieces(rest)) { continue }
    plan = best_for_split(basket, stacks, counts, rest, goal) else continue
    if best is some(leader) and rank_of(leader, basket, goal) <= rank_of(plan, basket, goal) {
      continue
    }

    best = plan
  }

  best
}
