// Works out why a plan leaves a voucher unused, by trying it on each order as that order stands.
import ./basket { Basket, ids_are_sound, max_vouchers }
import ./bill { bill_for, goods_under, spend_toward }
import ./plans { Order, Plan, has_pieces, parcels_for }
import ./ranking { Goal, is_best }
import ./receipt { Receipt, are_receipts_of }
import ./restacking { another_voucher_never_hurts }
import ./terms {
  allowed_keeps_the_terms, allowed_order_keeps_the_terms, has_goods_for, keeps_the_terms,
  nothing_beats_the_best, order_keeps_the_terms, spend_at_its_stage, spend_follows_the_terms,
}
import ./vouchers { Voucher, are_exclusive, fit_one_order, fit_two_orders }

pub type Reason =
  | nothing_covered
  | short_by(Int)
  | place_taken_by(Voucher)
  | excluded_with(Voucher)
  // Using it would take the order below this other voucher's minimum.
  | would_spoil(Voucher)
  // It could be used, but would earn less credit. Only the rounding of shares brings that about.
  | lowers_credit
  | adds_nothing

// There's a reason for each receipt.
pub data Leftover { voucher: Voucher, reasons: List<Reason> }

pub fn leftovers(receipts: [Receipt], basket: Basket) -> List<Leftover> {
  claim if receipts.all(it => it.is_true_of(basket)) { are_leftovers_of(result, receipts, basket) }

  used = receipts.flat_map(it => it.order.stack)
  unused = basket.wallet().filter(it => not used.has(it))
  spec are_true = receipts.all(it => it.is_true_of(basket))
  prove if are_true { receipts.all(it => it.order.is_allowed(basket)) }
  prove if are_true {
    every receipt in receipts { receipt.order.stack.all(it => basket.vouchers.has(it)) }
  }

  prove if are_true { used.all(it => basket.vouchers.has(it)) }
  prove every receipt in receipts { receipt.order.stack.all(it => used.has(it)) }

  unused.map(it => leftover_for(it, receipts, used, basket))
}

fn leftover_for(
  voucher: Voucher,
  receipts: [Receipt],
  used: [Voucher],
  basket: Basket,
) -> Leftover {
  claim result.voucher == voucher
  claim if receipts.all(
    it => it.is_true_of(basket) and is_left_out(voucher, it.order, used, basket)
  ) {
    result.is_true_of(receipts, used, basket)
  }

  Leftover { voucher, reasons: receipts.map(it => reason_against(voucher, it, used, basket)) }
}

fn reason_against(voucher: Voucher, receipt: Receipt, used: [Voucher], basket: Basket) -> Reason {
  spec is_sound = receipt.is_true_of(basket) and is_left_out(voucher, receipt.order, used, basket)
  claim if is_sound { result.is_true_of(voucher, receipt.order, used, basket) }

  (parcels, stack) = (parcels_for(basket, receipt.order.counts), receipt.order.stack)
  proof ids_are_sound(basket)
  proof spend_follows_the_terms(voucher, receipt.order, basket)
  prove if is_sound {
    stack.size <= max_vouchers and used.all(it => it.id != voucher.id)
  }

  if goods_under(voucher, parcels) == 0 { return :nothing_covered }

  // What comes before a voucher's stage doesn't depend on the voucher, so today's bill will do.
  shortfall = voucher.minimum - spend_toward(voucher, parcels, stack, receipt.bill)
  if shortfall > 0 { return :short_by(shortfall) }

  if stack.first_where(it => it.kind == voucher.kind) is some(rival) {
    return :place_taken_by(rival)
  }

  if stack.first_where(it => are_exclusive(it, voucher)) is some(other) {
    return :excluded_with(other)
  }

  if used.first_where(it => not fit_two_orders(it, voucher)) is some(other) {
    return :excluded_with(other)
  }

  more = stack + [voucher]
  with_it = bill_for(parcels, more)
  prove every other in stack {
    if is_sound {
      spend_toward(other, parcels, more, with_it)
        == spend_at_its_stage(other, with_voucher(receipt.order, voucher), basket)
    }
  }

  if stack.first_where(it => spend_toward(it, parcels, more, with_it) < it.minimum)
      is some(spoiled) {
    return :would_spoil(spoiled)
  }

  prove if is_sound {
    order_keeps_the_terms(with_voucher(receipt.order, voucher), basket)
  } by {
    nothing_is_in_its_way(voucher, receipt.order, basket)
  }

  if with_it.credit < receipt.bill.credit { :lowers_credit } else { :adds_nothing }
}

// The rest of this file says what it means for a reason to be true, and has the lemmas for that.

// They're just the vouchers that are switched on and on no receipt, and each reason is true.
pub spec fn are_leftovers_of(found: [Leftover], receipts: [Receipt], basket: Basket) -> Bool {
  used = receipts.flat_map(it => it.order.stack)
  found.map(it => it.voucher)
      == basket.vouchers.filter(it => it.is_on).filter(it => not used.has(it))
    and every leftover in found { leftover.is_true_of(receipts, used, basket) }
}

pub spec fn Leftover.is_true_of(
  self,
  receipts: [Receipt],
  used: [Voucher],
  basket: Basket,
) -> Bool {
  @reasons.size == receipts.size and every i, receipt in receipts {
    @reasons[i].is_true_of(@voucher, receipt.order, used, basket)
  }
}

// `used` has the vouchers of both orders.
pub spec fn Reason.is_true_of(
  self,
  voucher: Voucher,
  order: Order,
  used: [Voucher],
  basket: Basket,
) -> Bool {
  opaque
  order.stack.size <= max_vouchers and match self {
    :nothing_covered => not has_goods_for(voucher, order.counts, basket)
    :short_by(amount) =>
      amount > 0 and spend_at_its_stage(voucher, order, basket) + amount == voucher.minimum
    :place_taken_by(rival) => order.stack.has(rival) and rival.kind == voucher.kind
    :excluded_with(other) => {
      is_here = order.stack.has(other)
      (is_here or used.has(other))
        and (bars(voucher, other, is_here) or bars(other, voucher, is_here))
    }
    :would_spoil(other) => order.stack.has(other)
      and spend_at_its_stage(other, with_voucher(order, voucher), basket) < other.minimum
    :lowers_credit => with_voucher(order, voucher).bill(basket).credit < order.bill(basket).credit
    // Nothing stands in its way. `adding_it_gains_nothing` shows the rest.
    :adds_nothing => order_keeps_the_terms(with_voucher(order, voucher), basket)
      and used.all(it => fit_two_orders(it, voucher))
      and with_voucher(order, voucher).bill(basket).credit >= order.bill(basket).credit
  }
}

pub spec fn bars(voucher: Voucher, other: Voucher, share_an_order: Bool) -> Bool {
  voucher.excludes.has(other.id) and (share_an_order or voucher.reach == :both_orders)
}

pub spec fn with_voucher(order: Order, voucher: Voucher) -> Order {
  require order.stack.size <= max_vouchers

  Order { counts: order.counts, stack: order.stack + [voucher] }
}

spec fn is_left_out(voucher: Voucher, order: Order, used: [Voucher], basket: Basket) -> Bool {
  basket.wallet().has(voucher)
    and not used.has(voucher)
    and used.all(it => basket.vouchers.has(it))
    and order.stack.all(it => used.has(it))
}

proof fn nothing_is_in_its_way(voucher: Voucher, order: Order, basket: Basket) {
  require order.is_allowed(basket)
    and order.stack.size <= max_vouchers
    and basket.wallet().has(voucher)
  require has_goods_for(voucher, order.counts, basket)
  require voucher.minimum <= spend_at_its_stage(voucher, order, basket)
  require every other in order.stack {
    fit_one_order(other, voucher)
      and other.minimum <= spend_at_its_stage(other, with_voucher(order, voucher), basket)
  }

  claim order_keeps_the_terms(with_voucher(order, voucher), basket)

  more = with_voucher(order, voucher)
  allowed_order_keeps_the_terms(order, basket)
  another_voucher_never_hurts(parcels_for(basket, order.counts), order.stack, voucher, more.stack)
}

// In a plan that's the best of its kind, "would gain nothing" is exact.
pub proof fn adding_it_gains_nothing(
  voucher: Voucher,
  receipt: Receipt,
  receipts: [Receipt],
  plan: Plan,
  basket: Basket,
  goal: Goal,
) {
  require is_best(plan, basket, goal)
    and are_receipts_of(receipts, plan, basket)
    and receipts.has(receipt)
  require Reason.adds_nothing.is_true_of(
    voucher,
    receipt.order,
    receipts.flat_map(it => it.order.stack),
    basket,
  )

  spec order = receipt.order
  spec more = with_voucher(order, voucher)
  claim more.bill(basket).paid() == order.bill(basket).paid()
  claim more.bill(basket).credit == order.bill(basket).credit

  other = if order == plan.first {
    Plan { ..plan, first: more }
  } else {
    Plan { ..plan, second: more }
  }

  allowed_keeps_the_terms(plan, basket)
  used = receipts.flat_map(it => it.order.stack)
  prove plan.first.stack.is_empty() or has_pieces(plan.first.counts)
  prove plan.second.stack.is_empty() or has_pieces(plan.second.counts)
  prove plan.first.stack.all(it => used.has(it))
  prove plan.second.stack.all(it => used.has(it))
  prove keeps_the_terms(other, basket)
  nothing_beats_the_best(plan, other, basket, goal)
  another_voucher_never_hurts(parcels_for(basket, order.counts), order.stack, voucher, more.stack)
}
