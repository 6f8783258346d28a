// What a shopper can count on in any allowed plan, and so in every plan that the page shows. These
// are worded from her side, without the helpers that decide whether a plan is allowed.
import ./basket { Basket }
import ./bill { bill_for }
import ./parcels { Parcels }
import ./plans { Order, Plan }
import ./terms { has_goods_for, spend_at_its_stage }
import ./vouchers { Voucher }

pub proof fn buys_exactly_the_basket(plan: Plan, basket: Basket) {
  require plan.is_allowed(basket)
  claim every i, item in basket.items {
    (first, second) = (plan.first.counts[i], plan.second.counts[i])
    first >= 0 and second >= 0 and first + second == item.quantity
  }
}

pub proof fn uses_only_vouchers_that_are_on(plan: Plan, basket: Basket) {
  require plan.is_allowed(basket)
  claim every voucher in plan.vouchers() { basket.vouchers.has(voucher) and voucher.is_on }
}

pub proof fn uses_no_voucher_twice(plan: Plan, basket: Basket) {
  require plan.is_allowed(basket)
  claim every i, a in plan.vouchers() {
    every j, b in plan.vouchers() { i == j or a.id != b.id }
  }
}

pub proof fn keeps_exclusions_in_an_order(order: Order, basket: Basket) {
  require order.is_allowed(basket)
  claim every i, a in order.stack {
    every j, b in order.stack { i == j or (a.kind != b.kind and not a.excludes.has(b.id)) }
  }
}

pub proof fn keeps_exclusions_across_orders(plan: Plan, basket: Basket) {
  require plan.is_allowed(basket)
  claim every i, a in plan.vouchers() {
    every j, b in plan.vouchers() { i == j or a.reach == :same_order or not a.excludes.has(b.id) }
  }
}

pub proof fn meets_each_minimum_at_its_stage(order: Order, basket: Basket) {
  require order.is_allowed(basket)
  claim every voucher in order.stack {
    has_goods_for(voucher, order.counts, basket)
      and voucher.minimum <= spend_at_its_stage(voucher, order, basket)
  }
}

// With or without a cashback voucher, the money that's paid is the same.
pub proof fn credit_is_never_money(parcels: Parcels, stack: [Voucher], at: Size) {
  require at < stack.size and stack[at].kind == :cashback
  claim bill_for(parcels, stack).paid() == bill_for(parcels, stack.without(at)).paid()
}
