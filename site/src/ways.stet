// The cheapest way to check out, and the others that are worth comparing with it.
import ./basket { Basket }
import ./plans { Plan, full_price }
import ./ranking { Goal }
import ./receipt { Receipt, receipts_for }
import ./search { best_plan, cheapest }

// `saved` is money that stays in her pocket now, and never includes `credit`.
pub data Way { goal: Goal, plan: Plan, paid: Int, saved: Int, credit: Int, receipts: List<Receipt> }

pub data Ways {
  best: Way,
  // The best single order if `best` is split, and otherwise the best split.
  rival: Way?,
  // A way that costs more now, and earns more than the difference in store credit.
  for_credit: Way?,
}

pub fn Ways.of(basket: Basket) -> Ways {
  claim result.best.is_true_of(basket)
  claim if result.rival is some(way) { way.is_true_of(basket) }
  claim if result.for_credit is some(way) { way.is_true_of(basket) }
  claim every other: Plan {
    if other.is_allowed(basket) { result.best.paid <= other.paid(basket) }
  }

  best = way_of(cheapest(basket), basket, :least_now)
  rival = way_for(basket, if best.plan.is_split() { :one_order } else { :two_orders })
  Ways { best, rival, for_credit: way_for_credit(basket, best.paid) }
}

fn way_for_credit(basket: Basket, least_paid: Int) -> Way? {
  claim if result is some(way) { way.is_true_of(basket) }

  if not basket.wallet().any(it => it.kind == :cashback) { return none }
  way = try way_for(basket, :with_credit)
  if way.paid > least_paid { way } else { none }
}

// The plan is allowed, and what's saved is just the full price less the money that's handed over.
spec fn Way.is_true_of(self, basket: Basket) -> Bool {
  @plan.is_allowed(basket)
    and @paid == @plan.paid(basket)
    and @saved == full_price(basket) - @paid
    and @credit == @plan.credit(basket)
}

fn way_for(basket: Basket, goal: Goal) -> Way? {
  claim if result is some(way) { way.is_true_of(basket) }

  way_of(try best_plan(basket, goal), basket, goal)
}

fn way_of(plan: Plan, basket: Basket, goal: Goal) -> Way {
  proved require plan.is_allowed(basket)
  claim result.is_true_of(basket) and result.plan == plan

  paid = plan.paid(basket)
  Way {
    goal,
    plan,
    paid,
    saved: full_price(basket) - paid,
    credit: plan.credit(basket),
    receipts: receipts_for(plan, basket),
  }
}

// What it costs to have a shop send two parcels, before any shipping voucher.
pub fn Way.extra_shipping(self) -> Int {
  @receipts.sum(it => it.bill.full_price()) - (@paid + @saved)
}

pub fn Ways.all(self) -> List<Way> { [some(@best), @rival, @for_credit].filter_map(it => it) }

// The best way stands in for one that's no longer on offer.
pub fn Ways.get(self, goal: Goal) -> Way { @all().first_where(it => it.goal == goal) else @best }
