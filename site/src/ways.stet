// The cheapest way to check out, and the others that are worth comparing with it.
import ./basket { Basket }
import ./plans { Plan, full_price }
import ./ranking { Goal, is_as_good, is_best }
import ./receipt { Receipt, are_receipts_of, receipts_for }
import ./search { best_plan, cheapest }

// `saved` is money that stays in her pocket now, and never includes `credit`.
pub data Way { goal: Goal, plan: Plan, paid: Int, saved: Int, credit: Int, receipts: List<Receipt> }

pub data Ways {
  best: Way,
  // The best single order if `best` is split, and otherwise the best split.
  rival: Way?,
  // A way that costs more now, and earns more than the difference in store credit.
  for_credit: Way?,
}

pub fn Ways.of(basket: Basket) -> Ways {
  claim result.best.is_true_of(basket)
  claim if result.rival is some(way) { way.is_true_of(basket) }
  claim if result.for_credit is some(way) { way.is_true_of(basket) }
  claim every other: Plan {
    if other.is_allowed(basket) { result.best.paid <= other.paid(basket) }
  }

  claim result.best.saved >= 0

  // Each way is the best of its kind, ties and all.
  claim result.best.is_best_for(:least_now, basket)
  claim if result.rival is some(way) {
    way.is_best_for(if result.best.plan.is_split() { :one_order } else { :two_orders }, basket)
  }

  claim if result.for_credit is some(way) { way.is_best_for(:with_credit, basket) }

  // The rival is of the other kind, and there is one whenever that kind is possible.
  claim if result.rival is some(way) { way.plan.is_split() != result.best.plan.is_split() }
  claim every other: Plan {
    if other.is_allowed(basket) and other.is_split() != result.best.plan.is_split() {
      result.rival is some(way) and way.paid <= other.paid(basket)
    }
  }

  // She's offered a way for credit just when paying more would earn more than the difference.
  claim if result.for_credit is some(way) {
    0 < way.paid - result.best.paid < way.credit - result.best.credit
  }

  claim every other: Plan {
    if other.is_allowed(basket) and result.for_credit is none {
      other.credit(basket) - result.best.credit <= other.paid(basket) - result.best.paid
    }
  }

  best = way_of(cheapest(basket), basket, :least_now)
  rival = way_for(basket, if best.plan.is_split() { :one_order } else { :two_orders })
  Ways { best, rival, for_credit: way_for_credit(basket, best) }
}

fn way_for_credit(basket: Basket, best: Way) -> Way? {
  proved require best.is_true_of(basket) and best.is_best_for(:least_now, basket)
  claim if result is some(way) {
    way.is_true_of(basket) and way.is_best_for(:with_credit, basket)
  }

  claim if result is some(way) { 0 < way.paid - best.paid < way.credit - best.credit }
  claim every other: Plan {
    if other.is_allowed(basket) and result is none {
      other.credit(basket) - best.credit <= other.paid(basket) - best.paid
    }
  }

  if not basket.wallet().any(it => it.kind == :cashback) {
    prove every other: Plan {
      if other.is_allowed(basket) { other.credit(basket) == 0 }
    } by {
      only_cashback_earns_credit(other, basket)
    }

    return none
  }

  way = try way_for(basket, :with_credit)
  prove is_as_good(way.plan, best.plan, basket, :with_credit)
  if way.paid > best.paid { way } else { none }
}

proof fn only_cashback_earns_credit(plan: Plan, basket: Basket) {
  require plan.is_allowed(basket) and not basket.wallet().any(it => it.kind == :cashback)
  claim plan.credit(basket) == 0
}

spec fn Way.is_best_for(self, goal: Goal, basket: Basket) -> Bool {
  @goal == goal and is_best(@plan, basket, goal)
}

// The plan is allowed, the receipts are the plan's, and what's saved is just the full price less
// the money that's handed over.
spec fn Way.is_true_of(self, basket: Basket) -> Bool {
  @plan.is_allowed(basket)
    and @paid == @plan.paid(basket)
    and @saved == full_price(basket) - @paid
    and @credit == @plan.credit(basket)
    and are_receipts_of(@receipts, @plan, basket)
}

fn way_for(basket: Basket, goal: Goal) -> Way? {
  claim if result is some(way) { way.is_true_of(basket) and way.is_best_for(goal, basket) }
  claim every other: Plan {
    if other.is_allowed(basket) and goal.accepts(other.is_split()) { result is not none }
  }

  way_of(try best_plan(basket, goal), basket, goal)
}

fn way_of(plan: Plan, basket: Basket, goal: Goal) -> Way {
  proved require plan.is_allowed(basket)
  claim result.is_true_of(basket) and result.plan == plan and result.goal == goal

  paid = plan.paid(basket)
  Way {
    goal,
    plan,
    paid,
    saved: full_price(basket) - paid,
    credit: plan.credit(basket),
    receipts: receipts_for(plan, basket),
  }
}

// What it costs to have a shop send two parcels, before any shipping voucher.
pub fn Way.extra_shipping(self) -> Int {
  @receipts.sum(it => it.bill.full_price()) - (@paid + @saved)
}

pub fn Ways.all(self) -> List<Way> {
  claim result.first() == @best
  claim every way: Way {
    result.has(way) == (way == @best or @rival == way or @for_credit == way)
  }

  [some(@best), @rival, @for_credit].filter_map(it => it)
}

// The best way stands in for one that's no longer on offer.
pub fn Ways.get(self, goal: Goal) -> Way {
  claim @all().has(result)
  claim if @all().any(it => it.goal == goal) { result.goal == goal } else { result == @best }

  @all().first_where(it => it.goal == goal) else @best
}
