// The price of one order, from its listed prices down to the amount paid.
import ./parcels { Group, Parcels, all_items_is_the_whole_order, left_of, left_of_all }
import ./rupiah { Total }
import ./shares { share_of }
import ./stages {
  after_discount_in, after_shop_in, base_for, discount_in, listed_under, qualifies_for, shipping_in,
  spend_for, worth_in,
}
import ./vouchers { Scope, Voucher, voucher_of }

// The vouchers come off in the order of these fields.
pub data Bill {
  goods: Total,
  shipping: Total,
  shop_off: Total,
  discount_off: Total,
  shipping_off: Total,
  // This is store credit for later, so it's no part of `saved` or `paid`.
  credit: Total,
}

pub fn Bill.after_shop(self) -> Int { @goods - @shop_off }
pub fn Bill.after_discount(self) -> Int { @after_shop() - @discount_off }
pub fn Bill.full_price(self) -> Int { @goods + @shipping }
pub fn Bill.saved(self) -> Int { @shop_off + @discount_off + @shipping_off }
pub fn Bill.paid(self) -> Int { @full_price() - @saved() }

// Prices an order, taking it on trust that the vouchers may be used.
pub fn bill_for(parcels: Parcels, stack: [Voucher]) -> Bill {
  claim never panics

  claim result.is_priced_for(parcels, stack)
  claim result.goods == parcels.sum(it => Int(it.goods))
  claim result.shipping == parcels.sum(it => Int(it.shipping))
  claim result.shop_off == parcels.sum(it => it.taken_off(stack))
  claim result.discount_off == worth_in(:discount, parcels, stack)
  claim result.shipping_off == worth_in(:shipping, parcels, stack)
  claim result.credit == worth_in(:cashback, parcels, stack)

  // She pays for each parcel's goods and shipping once, less what the vouchers take off.
  claim result.paid() + result.shop_off + result.discount_off + result.shipping_off
    == parcels.sum(it => Int(it.goods)) + parcels.sum(it => Int(it.shipping))

  // No price goes below zero, and a shipping voucher never pays for goods.
  claim 0 <= result.after_discount() <= result.after_shop() <= result.goods
  claim 0 <= result.shipping_off <= result.shipping
  claim 0 <= result.credit <= result.after_discount()

  // Cashback takes nothing off what's paid now.
  claim if stack.all(it => it.kind == :cashback) { result.paid() == result.full_price() }
  claim if stack.all(it => it.kind != :cashback) { result.credit == 0 }

  var goods = 0, shipping = 0, shop_off = 0
  for at, parcel in parcels {
    invariant goods == parcels[..at].sum(it => Int(it.goods))
    invariant shop_off == parcels[..at].sum(it => it.taken_off(stack))

    goods += parcel.goods
    shipping += parcel.shipping
    shop_off += parcel.shop_off(stack)
  }

  after_shop = goods - shop_off
  discount_off = discount_on(parcels, stack, after_shop)
  var shipping_off: Total = 0, credit: Total = 0
  if voucher_of(stack, :shipping) is some(it) {
    shipping_off = it.reward.worth(shipping_of(it.scope, parcels, shipping))
  }

  if voucher_of(stack, :cashback) is some(it) {
    credit = it.reward.worth(after_discount_of(it.scope, parcels, stack, after_shop - discount_off))
  }

  Bill { goods, shipping, shop_off, discount_off, shipping_off, credit }
}

// It has the right goods, shipping, shop vouchers and discount, which is all that a later voucher
// depends on.
pub spec fn Bill.is_priced_for(self, parcels: Parcels, stack: [Voucher]) -> Bool {
  @shipping == parcels.sum(it => Int(it.shipping))
    and @after_shop() == left_of_all(parcels, stack)
    and @discount_off == discount_in(parcels, stack)
}

fn discount_on(parcels: Parcels, stack: [Voucher], after_shop: Total) -> Total {
  claim never panics
  claim if after_shop == left_of_all(parcels, stack) { result == discount_in(parcels, stack) }

  discount = voucher_of(stack, :discount) else return 0
  discount.reward.worth(after_shop_of(discount.scope, parcels, stack, after_shop))
}

// These three are given the whole order's figure, which is the answer unless there's a list.

// The fees of the shops that have an item of this scope in the order.
fn shipping_of(scope: Scope, parcels: Parcels, all: Total) -> Total {
  claim never panics
  claim if all == parcels.sum(it => Int(it.shipping)) { result == shipping_in(scope, parcels) }

  if scope is :all_items { return all }
  parcels.sum(it => if it.goods_in(scope) > 0 { Int(it.shipping) } else { 0 })
}

// What the shop vouchers leave of the price of this scope's items.
fn after_shop_of(scope: Scope, parcels: Parcels, stack: [Voucher], all: Int) -> Int {
  claim never panics
  claim if all == left_of_all(parcels, stack) { result == after_shop_in(scope, parcels, stack) }

  if scope is :all_items { all } else { left_of(Group { scope }, parcels, stack) }
}

// What the discount then leaves of that.
fn after_discount_of(scope: Scope, parcels: Parcels, stack: [Voucher], all: Int) -> Int {
  claim never panics
  claim if all == left_of_all(parcels, stack) - discount_in(parcels, stack) {
    result == after_discount_in(scope, parcels, stack)
  }

  if scope is :all_items { return all }
  discount = voucher_of(stack, :discount) else return left_of(Group { scope }, parcels, stack)
  whole = left_of(Group { scope: discount.scope }, parcels, stack)
  proof all_items_is_the_whole_order(parcels, stack)

  // Groups are rounded apart, so one could come out a rupiah above a larger one that it's part of.
  inside = min(left_of(Group { scope, side: :inside(discount.scope) }, parcels, stack), whole)
  outside = left_of(Group { scope, side: :outside(discount.scope) }, parcels, stack)
  min(outside + inside - share_of(discount.reward, inside, whole), all)
}

// The price that a voucher's reward is worked out on.
pub fn price_under(voucher: Voucher, parcels: Parcels, stack: [Voucher], bill: Bill) -> Int {
  claim never panics
  claim if bill.is_priced_for(parcels, stack) { result == base_for(voucher, parcels, stack) }

  match voucher.kind {
    :shop(_) => goods_under(voucher, parcels)
    :discount => after_shop_of(voucher.scope, parcels, stack, bill.after_shop())
    :shipping => shipping_of(voucher.scope, parcels, bill.shipping)
    :cashback => after_discount_of(voucher.scope, parcels, stack, bill.after_discount())
  }
}

// The listed price of the goods that a voucher covers.
pub fn goods_under(voucher: Voucher, parcels: Parcels) -> Total {
  claim never panics
  claim result == listed_under(voucher, parcels)

  parcels.sum(it => if voucher.kind.reaches(it.shop) { Int(it.goods_in(voucher.scope)) } else { 0 })
}

// The spend that counts toward a voucher's minimum, at the stage that its terms name.
pub fn spend_toward(voucher: Voucher, parcels: Parcels, stack: [Voucher], bill: Bill) -> Int {
  claim never panics
  claim if bill.is_priced_for(parcels, stack) { result == spend_for(voucher, parcels, stack) }

  match voucher.stage {
    :listed => goods_under(voucher, parcels)
    :after_shop => after_shop_of(voucher.scope, parcels, stack, bill.after_shop())
    :after_discount => after_discount_of(voucher.scope, parcels, stack, bill.after_discount())
  }
}

// Whether each voucher has something that it covers, and has its minimum spend.
pub fn meets_minimums(parcels: Parcels, stack: [Voucher], bill: Bill) -> Bool {
  claim never panics
  claim if bill.is_priced_for(parcels, stack) { result == qualifies_for(stack, parcels) }

  has_the_goods(parcels, stack) and meets_later_minimums(parcels, stack, bill)
}

// The part of that which needs no bill.
pub fn has_the_goods(parcels: Parcels, stack: [Voucher]) -> Bool {
  claim never panics
  claim result == every it in stack {
    listed_under(it, parcels) > 0
      and (it.stage != :listed or listed_under(it, parcels) >= it.minimum)
  }

  for voucher in stack {
    goods = goods_under(voucher, parcels)
    if goods == 0 or (voucher.stage == :listed and goods < voucher.minimum) { return false }
  }

  true
}

pub fn meets_later_minimums(parcels: Parcels, stack: [Voucher], bill: Bill) -> Bool {
  claim never panics
  claim if bill.is_priced_for(parcels, stack) {
    result == every it in stack {
      it.stage == :listed or spend_for(it, parcels, stack) >= it.minimum
    }
  }

  for voucher in stack {
    if voucher.stage == :listed { continue }
    if spend_toward(voucher, parcels, stack, bill) < voucher.minimum { return false }
  }

  true
}
