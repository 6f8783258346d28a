// Finds the best vouchers for each of two orders, once it's settled what's in them.
import ./basket { Basket }
import ./bill { Bill }
import ./choices { is_portion, remainder }
import ./plans { Order, Plan, parcels_for }
import ./ranking { Goal, Rank, is_no_worse, rank, rank_of }
import ./stacks { Stacks }

pub fn best_for_split(
  basket: Basket,
  stacks: Stacks,
  counts: [Int],
  rest: [Int],
  goal: Goal,
) -> Plan? {
  proved require stacks.are_for(basket)
  proved require is_portion(counts, basket.quantities())
    and rest == remainder(counts, basket.quantities())
  claim if result is some(plan) {
    plan.is_allowed(basket) and plan.first.counts == counts and plan.second.counts == rest
  }

  claim every other: Plan {
    if other.is_allowed(basket) and other.first.counts == counts {
      is_no_worse(result, other, basket, goal)
    }
  }

  firsts = stacks.bills(parcels_for(basket, counts))
  seconds = stacks.bills(parcels_for(basket, rest))
  prove every other: Plan {
    if other.is_allowed(basket) and other.first.counts == counts {
      any pair in stacks.pairs {
        rank_pair(stacks, firsts, seconds, goal, pair) == rank_of(other, basket, goal)
      }
    }
  } by {
    if other.is_allowed(basket) and other.first.counts == counts {
      is_among_pairs(other, basket, stacks, firsts, seconds, goal)
    }
  }

  (i, j) = try best_pair(stacks, firsts, seconds, goal)
  Plan {
    first: Order { counts, stack: stacks.all[i] },
    second: Order { counts: rest, stack: stacks.all[j] },
  }
}

// Returns the positions of the two stacks, given what each order would cost with each stack.
fn best_pair(stacks: Stacks, firsts: [Bill?], seconds: [Bill?], goal: Goal) -> (Size, Size)? {
  claim if result is some(pair) {
    stacks.pairs.has(pair) and rank_pair(stacks, firsts, seconds, goal, pair) is not none
  }

  claim every other in stacks.pairs {
    if rank_pair(stacks, firsts, seconds, goal, other) is some(other_rank) {
      result is some(pair)
        and rank_pair(stacks, firsts, seconds, goal, pair) is some(ranked)
        and ranked <= other_rank
    }
  }

  var best: (Rank, (Size, Size))? = none
  for at, pair in stacks.pairs {
    invariant if best is some((ranked, leader)) {
      stacks.pairs.has(leader) and rank_pair(stacks, firsts, seconds, goal, leader) == ranked
    }

    invariant every other in stacks.pairs[..at] {
      if rank_pair(stacks, firsts, seconds, goal, other) is some(other_rank) {
        best is some((ranked, _)) and ranked <= other_rank
      }
    }

    ranked = rank_pair(stacks, firsts, seconds, goal, pair) else continue
    if best is some((leader, _)) and leader <= ranked { continue }
    best = (ranked, pair)
  }

  best?.1
}

fn rank_pair(
  stacks: Stacks,
  firsts: [Bill?],
  seconds: [Bill?],
  goal: Goal,
  pair: (Size, Size),
) -> Rank? {
  (i, j) = pair
  rank(goal, try firsts[i], try seconds[j], stacks.all[i].size + stacks.all[j].size)
}

// Every allowed plan's stacks are one of the pairs that are tried.
proof fn is_among_pairs(
  plan: Plan,
  basket: Basket,
  stacks: Stacks,
  firsts: [Bill?],
  seconds: [Bill?],
  goal: Goal,
) {
  require stacks.are_for(basket) and plan.is_allowed(basket)
  require firsts == stacks.bills(parcels_for(basket, plan.first.counts))
  require seconds == stacks.bills(parcels_for(basket, plan.second.counts))
  claim any pair in stacks.pairs {
    rank_pair(stacks, firsts, seconds, goal, pair) == rank_of(plan, basket, goal)
  }

  i = stacks.all.find(plan.first.stack) else return
  j = stacks.all.find(plan.second.stack) else return
  prove stacks.pairs.has((i, j))
}
