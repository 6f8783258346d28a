// What makes one plan better than another.
import ./basket { Basket }
import ./bill { Bill }
import ./plans { Plan }

// Every goal but `with_credit` is to pay as little as possible now. That one is for a shopper who's
// sure to spend her store credit later.
pub type Goal = least_now | one_order | two_orders | with_credit

pub fn Goal.accepts(self, is_split: Bool) -> Bool {
  match self {
    :least_now | :with_credit => true
    :one_order => not is_split
    :two_orders => is_split
  }
}

// A lower rank is better. Credit only breaks a tie, unless the goal is to count it. After that, one
// order beats two, and a voucher that would change nothing is kept for another day.
pub type Rank = (Int, Int, Bool, Int)

pub fn rank(goal: Goal, first: Bill, second: Bill, vouchers_used: Int) -> Rank {
  claim never panics

  (paid, credit) = (first.paid() + second.paid(), first.credit + second.credit)
  is_split = first.goods > 0 and second.goods > 0
  if goal == :with_credit { return (paid - credit, paid, is_split, vouchers_used) }
  (paid, -credit, is_split, vouchers_used)
}

pub fn rank_of(plan: Plan, basket: Basket, goal: Goal) -> Rank {
  used = plan.first.stack.size + plan.second.stack.size
  rank(goal, plan.first.bill(basket), plan.second.bill(basket), used)
}

// Whether an allowed plan was found, and it's at least as good as the other.
pub spec fn is_no_worse(found: Plan?, other: Plan, basket: Basket, goal: Goal) -> Bool {
  found is some(plan)
    and plan.is_allowed(basket)
    and rank_of(plan, basket, goal) <= rank_of(other, basket, goal)
}
