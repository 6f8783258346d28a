// What a shopper can count on in any allowed plan, and so in every plan that the page shows. These
// are worded from her side, without the helpers that decide whether a plan is allowed.
import ./basket { Basket }
import ./bill { bill_for }
import ./parcels { Parcels }
import ./plans { Order, Plan, covered_price }
import ./receipt { Use }
import ./restacking { same_vouchers_same_bill }
import ./stages { base_for, spend_for }
import ./terms { allowed_order_keeps_the_terms, has_goods_for, spend_at_its_stage }
import ./vouchers { Voucher }

pub proof fn buys_exactly_the_basket(plan: Plan, basket: Basket) {
  require plan.is_allowed(basket)
  claim every i, item in basket.items {
    (first, second) = (plan.first.counts[i], plan.second.counts[i])
    first >= 0 and second >= 0 and first + second == item.quantity
  }
}

pub proof fn uses_only_vouchers_that_are_on(plan: Plan, basket: Basket) {
  require plan.is_allowed(basket)
  claim every voucher in plan.vouchers() { basket.vouchers.has(voucher) and voucher.is_on }
}

pub proof fn uses_no_voucher_twice(plan: Plan, basket: Basket) {
  require plan.is_allowed(basket)
  claim every i, a in plan.vouchers() {
    every j, b in plan.vouchers() { i == j or a.id != b.id }
  }
}

pub proof fn keeps_exclusions_in_an_order(order: Order, basket: Basket) {
  require order.is_allowed(basket)
  claim every i, a in order.stack {
    every j, b in order.stack { i == j or (a.kind != b.kind and not a.excludes.has(b.id)) }
  }
}

pub proof fn keeps_exclusions_across_orders(plan: Plan, basket: Basket) {
  require plan.is_allowed(basket)
  claim every i, a in plan.vouchers() {
    every j, b in plan.vouchers() { i == j or a.reach == :same_order or not a.excludes.has(b.id) }
  }
}

pub proof fn meets_each_minimum_at_its_stage(order: Order, basket: Basket) {
  require order.is_allowed(basket)
  claim every voucher in order.stack {
    has_goods_for(voucher, order.counts, basket)
      and voucher.minimum <= spend_at_its_stage(voucher, order, basket)
  }

  allowed_order_keeps_the_terms(order, basket)
}

// Whatever else is in the order, a voucher counts, takes off and earns no more than the listed
// price of the items that it covers.
pub proof fn uncovered_items_bring_nothing(used: Use, order: Order, basket: Basket) {
  require order.is_allowed(basket) and used.is_true_of(order, basket)

  spec covered = covered_price(basket.items, order.counts, used.voucher, basket.items.size)
  claim used.voucher.minimum <= used.spend <= covered
  claim used.voucher.kind == :shipping or used.worth <= covered
}

// A voucher with no list is worked out on the whole of its stage, so no share comes into it.
pub proof fn without_lists_all_items_count(voucher: Voucher, parcels: Parcels, stack: [Voucher]) {
  require not voucher.has_list()

  spec bill = bill_for(parcels, stack)
  spec goods = parcels.sum(it => if voucher.kind.reaches(it.shop) { Int(it.goods) } else { 0 })
  claim base_for(voucher, parcels, stack) == match voucher.kind {
    :shop(_) => goods
    :discount => bill.after_shop()
    :shipping => Int(bill.shipping)
    :cashback => bill.after_discount()
  }

  claim spend_for(voucher, parcels, stack) == match voucher.stage {
    :listed => goods
    :after_shop => bill.after_shop()
    :after_discount => bill.after_discount()
  }
}

// With or without a cashback voucher, the money that's paid is the same.
pub proof fn credit_is_never_money(parcels: Parcels, stack: [Voucher], at: Size) {
  require at < stack.size and stack[at].kind == :cashback
  claim bill_for(parcels, stack).paid() == bill_for(parcels, stack.without(at)).paid()

  same_vouchers_same_bill(parcels, stack, stack.without(at))
}
