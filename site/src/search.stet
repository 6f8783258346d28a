// Finds the best plan by trying every split of the basket with every pair of voucher stacks.
import ./basket { Basket }
import ./bill { Bill, bill_for, meets_minimums }
import ./choices { remainder, shares, sublists }
import ./plans { Order, Plan, parcels_for }
import ./vouchers { Voucher, can_pair, can_stack }

// Every goal but `with_credit` is to pay as little as possible now. That one is for a shopper who's
// sure to spend her store credit later.
pub type Goal = least_now | one_order | two_orders | with_credit

fn Goal.accepts(self, is_split: Bool) -> Bool {
  match self {
    :least_now | :with_credit => true
    :one_order => not is_split
    :two_orders => is_split
  }
}

// A lower rank is better. Credit only breaks a tie, unless the goal is to count it. After that, one
// order beats two, and a voucher that would change nothing is kept for another day.
type Rank = (Int, Int, Bool, Int)

fn rank(goal: Goal, first: Bill, second: Bill, vouchers_used: Int) -> Rank {
  (paid, credit) = (first.paid() + second.paid(), first.credit + second.credit)
  is_split = first.goods > 0 and second.goods > 0
  if goal == :with_credit { return (paid - credit, paid, is_split, vouchers_used) }
  (paid, -credit, is_split, vouchers_used)
}

fn rank_of(plan: Plan, basket: Basket, goal: Goal) -> Rank {
  used = plan.first.stack.size + plan.second.stack.size
  rank(goal, plan.first.bill(basket), plan.second.bill(basket), used)
}

// The stacks that one order may have, and the positions of those that two orders may have at once.
pub data Stacks { all: List<List<Voucher>>, pairs: List<(Size, Size)> }

pub fn Stacks.of(basket: Basket) -> Stacks {
  all = sublists(basket.wallet()).filter(stack => can_stack(stack))
  var pairs = List<(Size, Size)>()
  for i, first in all {
    for j, second in all {
      if can_pair(first, second) { pairs.push((i, j)) }
    }
  }

  Stacks { all, pairs }
}

// What these items cost with each stack, or none where a minimum spend isn't met.
pub fn Stacks.bills(self, basket: Basket, counts: [Int]) -> List<Bill?> {
  parcels = parcels_for(basket, counts)
  @all.map(stack => {
    bill = bill_for(parcels, stack)
    if meets_minimums(parcels, stack, bill) { bill } else { none }
  })
}

// There's no plan only if the goal is two orders and there's just one thing to buy, or nothing.
pub fn best_plan(basket: Basket, goal: Goal) -> Plan? {
  (stacks, quantities) = (Stacks.of(basket), basket.quantities())
  finalists = shares(quantities).filter_map(counts => {
    rest = remainder(counts, quantities)

    // Swapping the orders changes nothing, so the first is taken to be the one with more pieces.
    is_wanted = counts.sum() >= rest.sum() and goal.accepts(rest.sum() > 0)
    if is_wanted { best_for_split(basket, stacks, counts, rest, goal) } else { none }
  })

  finalists.min_by(plan => rank_of(plan, basket, goal))
}

fn best_for_split(basket: Basket, stacks: Stacks, counts: [Int], rest: [Int], goal: Goal) -> Plan? {
  (first_bills, second_bills) = (stacks.bills(basket, counts), stacks.bills(basket, rest))
  var best: (Rank, Size, Size)? = none
  for (i, j) in stacks.pairs {
    (first, second) = (first_bills[i] else continue, second_bills[j] else continue)
    ranked = rank(goal, first, second, stacks.all[i].size + stacks.all[j].size)
    if best is some((leader, _, _)) and leader <= ranked { continue }
    best = (ranked, i, j)
  }

  (_, i, j) = try best
  Plan {
    first: Order { counts, stack: stacks.all[i] },
    second: Order { counts: rest, stack: stacks.all[j] },
  }
}
