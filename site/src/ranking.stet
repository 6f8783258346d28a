// What makes one plan better than another.
import ./basket { Basket }
import ./bill { Bill }
import ./plans { Plan }

// Every goal but `with_credit` is to pay as little as possible now. That one is for a shopper who's
// sure to spend her store credit later.
pub type Goal = least_now | one_order | two_orders | with_credit

pub fn Goal.accepts(self, is_split: Bool) -> Bool {
  match self {
    :least_now | :with_credit => true
    :one_order => not is_split
    :two_orders => is_split
  }
}

// A lower rank is better. Credit only breaks a tie, unless the goal is to count it. After that, one
// order beats two, and a voucher that would change nothing is kept for another day.
pub type Rank = (Int, Int, Bool, Int)

pub fn rank(goal: Goal, first: Bill, second: Bill, vouchers_used: Int) -> Rank {
  claim never panics

  (paid, credit) = (first.paid() + second.paid(), first.credit + second.credit)
  is_split = first.goods > 0 and second.goods > 0
  if goal == :with_credit { return (paid - credit, paid, is_split, vouchers_used) }
  (paid, -credit, is_split, vouchers_used)
}

pub fn rank_of(plan: Plan, basket: Basket, goal: Goal) -> Rank {
  used = plan.first.stack.size + plan.second.stack.size
  rank(goal, plan.first.bill(basket), plan.second.bill(basket), used)
}

// The order of plans as README.md gives it, which `rank` is checked against. Paying less comes
// first, and ties go to more credit, then to one order, then to fewer vouchers.
pub spec fn is_as_good_now(plan: Plan, other: Plan, basket: Basket) -> Bool {
  if plan.paid(basket) != other.paid(basket) { return plan.paid(basket) < other.paid(basket) }
  if plan.credit(basket) != other.credit(basket) {
    return plan.credit(basket) > other.credit(basket)
  }

  if plan.is_split() != other.is_split() { return other.is_split() }
  plan.first.stack.size + plan.second.stack.size <= other.first.stack.size + other.second.stack.size
}

// The same for a shopper who counts her credit as money.
pub spec fn is_as_good_with_credit(plan: Plan, other: Plan, basket: Basket) -> Bool {
  net = plan.paid(basket) - plan.credit(basket)
  other_net = other.paid(basket) - other.credit(basket)
  net < other_net or (net == other_net and is_as_good_now(plan, other, basket))
}

pub spec fn is_as_good(plan: Plan, other: Plan, basket: Basket, goal: Goal) -> Bool {
  if goal == :with_credit {
    is_as_good_with_credit(plan, other, basket)
  } else {
    is_as_good_now(plan, other, basket)
  }
}

// The plan suits the goal, and no allowed plan that suits it is better.
pub spec fn is_best(plan: Plan, basket: Basket, goal: Goal) -> Bool {
  plan.is_allowed(basket) and goal.accepts(plan.is_split()) and every other: Plan {
    if other.is_allowed(basket) and goal.accepts(other.is_split()) {
      is_as_good(plan, other, basket, goal)
    }
  }
}

pub proof fn rank_follows_the_rules(plan: Plan, other: Plan, basket: Basket, goal: Goal) {
  require plan.is_allowed(basket) and other.is_allowed(basket)
  claim (rank_of(plan, basket, goal) <= rank_of(other, basket, goal))
    == is_as_good(plan, other, basket, goal)
}

// Whether an allowed plan was found, and it's at least as good as the other.
pub spec fn is_no_worse(found: Plan?, other: Plan, basket: Basket, goal: Goal) -> Bool {
  found is some(plan)
    and plan.is_allowed(basket)
    and rank_of(plan, basket, goal) <= rank_of(other, basket, goal)
}
