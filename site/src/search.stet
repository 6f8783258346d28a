// Finds the best plan by trying every split of the basket with every pair of voucher stacks.
import ./basket { Basket }
import ./bill { Bill }
import ./choices { is_share, remainder, shares }
import ./plans { Order, Plan, full_price, has_pieces, parcels_for }
import ./ranking { Goal, Rank, rank, rank_of }
import ./stacks { Stacks }
import ./vouchers { can_pair }

// The plan that pays the least now.
pub fn cheapest(basket: Basket) -> Plan {
  claim result.is_allowed(basket)
  claim every other: Plan {
    if other.is_allowed(basket) { result.paid(basket) <= other.paid(basket) }
  }

  // Following it never costs more than ignoring the vouchers, and never less than nothing.
  claim 0 <= result.paid(basket) <= full_price(basket)

  best = best_plan(basket, :least_now)
  spec plain = plans.without_vouchers(basket)
  prove is_no_worse(best, plain, basket, :least_now)
  best else never
}

spec fn is_no_worse(found: Plan?, other: Plan, basket: Basket, goal: Goal) -> Bool {
  found is some(plan)
    and plan.is_allowed(basket)
    and rank_of(plan, basket, goal) <= rank_of(other, basket, goal)
}

// There's no plan only if the goal is two orders and there's just one thing to buy, or nothing.
pub fn best_plan(basket: Basket, goal: Goal) -> Plan? {
  claim if result is some(plan) { plan.is_allowed(basket) and goal.accepts(plan.is_split()) }
  claim every other: Plan {
    if other.is_allowed(basket) and goal.accepts(other.is_split()) {
      is_no_worse(result, other, basket, goal)
    }
  }

  best = best_with_larger_first(basket, goal)
  prove every other: Plan {
    if other.is_allowed(basket) and goal.accepts(other.is_split()) {
      is_no_worse(best, other, basket, goal)
    }
  } by {
    if other.is_allowed(basket) and goal.accepts(other.is_split()) {
      swapping_changes_nothing(other, basket, goal)
      prove if is_tried(other, basket, goal) { is_no_worse(best, other, basket, goal) }
      prove if is_tried(swapped(other), basket, goal) {
        is_no_worse(best, swapped(other), basket, goal)
      }

      prove is_tried(other, basket, goal) or is_tried(swapped(other), basket, goal)
    }
  }

  best
}

spec fn swapped(plan: Plan) -> Plan { Plan { first: plan.second, second: plan.first } }

proof fn swapping_changes_nothing(plan: Plan, basket: Basket, goal: Goal) {
  require plan.is_allowed(basket)
  claim swapped(plan).is_allowed(basket)
  claim rank_of(swapped(plan), basket, goal) == rank_of(plan, basket, goal)

  prove plan.first.counts == remainder(plan.second.counts, basket.quantities())
  prove can_pair(plan.second.stack, plan.first.stack)
}

spec fn is_tried(plan: Plan, basket: Basket, goal: Goal) -> Bool {
  plan.is_allowed(basket)
    and goal.accepts(plan.is_split())
    and plan.first.counts.sum() >= plan.second.counts.sum()
}

// Swapping the two orders changes nothing, so the first is taken to be the one with more pieces.
fn best_with_larger_first(basket: Basket, goal: Goal) -> Plan? {
  claim if result is some(plan) { is_tried(plan, basket, goal) }

  claim every other: Plan {
    if is_tried(other, basket, goal) { is_no_worse(result, other, basket, goal) }
  }

  (stacks, quantities) = (Stacks.of(basket), basket.quantities())
  splits = shares(quantities)
  var best: Plan? = none
  for at, counts in splits {
    invariant if best is some(plan) { is_tried(plan, basket, goal) }

    invariant every other: Plan {
      if splits[..at].has(other.first.counts) and is_tried(other, basket, goal) {
        is_no_worse(best, other, basket, goal)
      }
    }

    rest = remainder(counts, quantities)
    if counts.sum() < rest.sum() { continue }
    if not goal.accepts(has_pieces(counts) and has_pieces(rest)) { continue }
    plan = best_for_split(basket, stacks, counts, rest, goal) else continue
    if best is some(leader) and rank_of(leader, basket, goal) <= rank_of(plan, basket, goal) {
      continue
    }

    best = plan
  }

  best
}

fn best_for_split(basket: Basket, stacks: Stacks, counts: [Int], rest: [Int], goal: Goal) -> Plan? {
  proved require stacks.are_for(basket)
  proved require is_share(counts, basket.quantities())
    and rest == remainder(counts, basket.quantities())
  claim if result is some(plan) {
    plan.is_allowed(basket) and plan.first.counts == counts and plan.second.counts == rest
  }

  claim every other: Plan {
    if other.is_allowed(basket) and other.first.counts == counts {
      is_no_worse(result, other, basket, goal)
    }
  }

  firsts = stacks.bills(parcels_for(basket, counts))
  seconds = stacks.bills(parcels_for(basket, rest))
  prove every other: Plan {
    if other.is_allowed(basket) and other.first.counts == counts {
      any pair in stacks.pairs {
        rank_pair(stacks, firsts, seconds, goal, pair) == rank_of(other, basket, goal)
      }
    }
  } by {
    if other.is_allowed(basket) and other.first.counts == counts {
      is_among_pairs(other, basket, stacks, firsts, seconds, goal)
    }
  }

  (i, j) = try best_pair(stacks, firsts, seconds, goal)
  Plan {
    first: Order { counts, stack: stacks.all[i] },
    second: Order { counts: rest, stack: stacks.all[j] },
  }
}

fn best_pair(stacks: Stacks, firsts: [Bill?], seconds: [Bill?], goal: Goal) -> (Size, Size)? {
  claim if result is some(pair) {
    stacks.pairs.has(pair) and rank_pair(stacks, firsts, seconds, goal, pair) is not none
  }

  claim every other in stacks.pairs {
    if rank_pair(stacks, firsts, seconds, goal, other) is some(other_rank) {
      result is some(pair)
        and rank_pair(stacks, firsts, seconds, goal, pair) is some(ranked)
        and ranked <= other_rank
    }
  }

  var best: (Rank, (Size, Size))? = none
  for at, pair in stacks.pairs {
    invariant if best is some((ranked, leader)) {
      stacks.pairs.has(leader) and rank_pair(stacks, firsts, seconds, goal, leader) == ranked
    }

    invariant every other in stacks.pairs[..at] {
      if rank_pair(stacks, firsts, seconds, goal, other) is some(other_rank) {
        best is some((ranked, _)) and ranked <= other_rank
      }
    }

    ranked = rank_pair(stacks, firsts, seconds, goal, pair) else continue
    if best is some((leader, _)) and leader <= ranked { continue }
    best = (ranked, pair)
  }

  best?.1
}

fn rank_pair(
  stacks: Stacks,
  firsts: [Bill?],
  seconds: [Bill?],
  goal: Goal,
  pair: (Size, Size),
) -> Rank? {
  (i, j) = pair
  rank(goal, try firsts[i], try seconds[j], stacks.all[i].size + stacks.all[j].size)
}

proof fn is_among_pairs(
  plan: Plan,
  basket: Basket,
  stacks: Stacks,
  firsts: [Bill?],
  seconds: [Bill?],
  goal: Goal,
) {
  require stacks.are_for(basket) and plan.is_allowed(basket)
  require firsts == stacks.bills(parcels_for(basket, plan.first.counts))
  require seconds == stacks.bills(parcels_for(basket, plan.second.counts))
  claim any pair in stacks.pairs {
    rank_pair(stacks, firsts, seconds, goal, pair) == rank_of(plan, basket, goal)
  }

  prove stacks.all.has(plan.first.stack) and stacks.all.has(plan.second.stack)

  i = stacks.all.find(plan.first.stack) else 0
  j = stacks.all.find(plan.second.stack) else 0
  prove stacks.all[i] == plan.first.stack and stacks.all[j] == plan.second.stack
  prove stacks.pairs.has((i, j))
  prove firsts[i] == plan.first.bill(basket)
  prove seconds[j] == plan.second.bill(basket)
  prove rank_pair(stacks, firsts, seconds, goal, (i, j)) == rank_of(plan, basket, goal)
}
