// The price of one order, from its listed prices down to the amount paid.
import ./parcels { Group, Parcels, left_of }
import ./rupiah { Total }
import ./shares { share_of }
import ./vouchers { Kind, Scope, Voucher, voucher_of }

// The vouchers come off in the order of these fields.
pub data Bill {
  goods: Total,
  shipping: Total,
  shop_off: Total,
  discount_off: Total,
  shipping_off: Total,
  // This is store credit for later, so it's no part of `saved` or `paid`.
  credit: Total,
}

pub fn Bill.after_shop(self) -> Int { @goods - @shop_off }
pub fn Bill.after_discount(self) -> Int { @after_shop() - @discount_off }
pub fn Bill.full_price(self) -> Int { @goods + @shipping }
pub fn Bill.saved(self) -> Int { @shop_off + @discount_off + @shipping_off }
pub fn Bill.paid(self) -> Int { @full_price() - @saved() }

// Prices an order, taking it on trust that the vouchers may be used.
pub fn bill_for(parcels: Parcels, stack: [Voucher]) -> Bill {
  claim never panics

  claim result.goods == parcels.sum(it => Int(it.goods))
  claim result.shipping == parcels.sum(it => Int(it.shipping))
  claim result.shop_off == parcels.sum(it => Int(it.shop_off(stack)))
  claim result.discount_off == worth_of(:discount, parcels, stack, result)
  claim result.shipping_off == worth_of(:shipping, parcels, stack, result)
  claim result.credit == worth_of(:cashback, parcels, stack, result)

  // She pays for each parcel's goods and shipping once, less what the vouchers take off.
  claim result.paid() + result.shop_off + result.discount_off + result.shipping_off
    == parcels.sum(it => Int(it.goods)) + parcels.sum(it => Int(it.shipping))

  // No price goes below zero, and a shipping voucher never pays for goods.
  claim 0 <= result.after_discount() <= result.after_shop() <= result.goods
  claim 0 <= result.shipping_off <= result.shipping
  claim 0 <= result.credit <= result.after_discount()

  // Cashback takes nothing off what's paid now.
  claim if stack.all(it => it.kind == :cashback) { result.paid() == result.full_price() }
  claim if stack.all(it => it.kind != :cashback) { result.credit == 0 }

  goods = parcels.sum(parcel => parcel.goods)
  shipping = parcels.sum(parcel => parcel.shipping)
  shop_off = parcels.sum(parcel => parcel.shop_off(stack))
  var discount_off: Total = 0, shipping_off: Total = 0, credit: Total = 0
  if voucher_of(stack, :discount) is some(it) {
    discount_off = it.reward.worth(after_shop_in(it.scope, parcels, stack, goods - shop_off))
  }

  if voucher_of(stack, :shipping) is some(it) {
    shipping_off = it.reward.worth(shipping_in(it.scope, parcels, shipping))
  }

  if voucher_of(stack, :cashback) is some(it) {
    credit =
      it.reward.worth(after_discount_in(it.scope, parcels, stack, goods - shop_off, discount_off))
  }

  Bill { goods, shipping, shop_off, discount_off, shipping_off, credit }
}

// These three are given the whole order's figures, which are the answer unless there's a list.

// The fees of the shops that have an item of this scope in the order.
pub fn shipping_in(scope: Scope, parcels: Parcels, shipping: Total) -> Total {
  if scope is :all_items { return shipping }
  parcels.sum(it => if it.goods_in(scope) > 0 { Total(it.shipping) } else { 0 })
}

// What the shop vouchers leave of the price of this scope's items.
pub fn after_shop_in(scope: Scope, parcels: Parcels, stack: [Voucher], after_shop: Total) -> Total {
  if scope is :all_items { after_shop } else { left_of(Group { scope }, parcels, stack) }
}

// What the discount then leaves of that.
pub fn after_discount_in(
  scope: Scope,
  parcels: Parcels,
  stack: [Voucher],
  after_shop: Total,
  discount_off: Total,
) -> Total {
  if scope is :all_items { return after_shop - discount_off }
  discount = voucher_of(stack, :discount) else return left_of(Group { scope }, parcels, stack)
  whole = after_shop_in(discount.scope, parcels, stack, after_shop)

  // Groups are rounded apart, so one could come out a rupiah above a larger one that it's part of.
  inside = min(left_of(Group { scope, side: :inside(discount.scope) }, parcels, stack), whole)
  outside = min(
    left_of(Group { scope, side: :outside(discount.scope) }, parcels, stack),
    after_shop - whole,
  )
  outside + inside - share_of(discount.reward, inside, whole)
}

// The price that a voucher's reward is worked out on.
pub fn price_under(voucher: Voucher, parcels: Parcels, stack: [Voucher], bill: Bill) -> Total {
  match voucher.kind {
    :shop(_) => goods_under(voucher, parcels)
    :discount => after_shop_in(voucher.scope, parcels, stack, bill.after_shop())
    :shipping => shipping_in(voucher.scope, parcels, bill.shipping)
    :cashback =>
      after_discount_in(voucher.scope, parcels, stack, bill.after_shop(), bill.discount_off)
  }
}

// What the stack's voucher of this kind is worth, or 0 if it has none.
pub spec fn worth_of(kind: Kind, parcels: Parcels, stack: [Voucher], bill: Bill) -> Int {
  voucher = voucher_of(stack, kind) else return 0
  voucher.reward.worth(price_under(voucher, parcels, stack, bill))
}

// The listed price of the goods that a voucher covers.
pub fn goods_under(voucher: Voucher, parcels: Parcels) -> Total {
  claim never panics

  parcels.sum(it => if voucher.kind.reaches(it.shop) { it.goods_in(voucher.scope) } else { 0 })
}

// The spend that counts toward a voucher's minimum, at the stage that its terms name.
pub fn spend_toward(voucher: Voucher, parcels: Parcels, stack: [Voucher], bill: Bill) -> Int {
  match voucher.stage {
    :listed => goods_under(voucher, parcels)
    :after_shop => after_shop_in(voucher.scope, parcels, stack, bill.after_shop())
    :after_discount =>
      after_discount_in(voucher.scope, parcels, stack, bill.after_shop(), bill.discount_off)
  }
}

// Whether each voucher has something that it covers, and has its minimum spend.
pub fn meets_minimums(parcels: Parcels, stack: [Voucher], bill: Bill) -> Bool {
  claim never panics

  has_the_goods(parcels, stack) and meets_later_minimums(parcels, stack, bill)
}

// The part of that which needs no bill.
pub fn has_the_goods(parcels: Parcels, stack: [Voucher]) -> Bool {
  stack.all(voucher => {
    goods = goods_under(voucher, parcels)
    goods > 0 and (voucher.stage != :listed or goods >= voucher.minimum)
  })
}

pub fn meets_later_minimums(parcels: Parcels, stack: [Voucher], bill: Bill) -> Bool {
  stack.all(it => it.stage == :listed or spend_toward(it, parcels, stack, bill) >= it.minimum)
}
