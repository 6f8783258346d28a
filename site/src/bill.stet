// The price of one order, from its listed prices down to the amount paid.
import ./vouchers { Kind, Voucher }

// What an order has from one shop. The shipping is 0 if it has nothing.
pub data Parcel { shop: Int, goods: Int, shipping: Int } where goods >= 0 and shipping >= 0

// The vouchers come off in the order of these fields.
pub data Bill {
  goods: Int,
  shipping: Int,
  shop_off: Int,
  discount_off: Int,
  shipping_off: Int,
  // This is store credit for later, so it's no part of `saved` or `paid`.
  credit: Int,
}

pub fn Bill.after_shop(self) -> Int { @goods - @shop_off }
pub fn Bill.after_discount(self) -> Int { @after_shop() - @discount_off }
pub fn Bill.full_price(self) -> Int { @goods + @shipping }
pub fn Bill.saved(self) -> Int { @shop_off + @discount_off + @shipping_off }
pub fn Bill.paid(self) -> Int { @full_price() - @saved() }

// Prices an order, taking it on trust that the vouchers may be used.
pub fn bill_for(parcels: [Parcel], stack: [Voucher]) -> Bill {
  // No price goes below zero, and a shipping voucher never pays for goods.
  claim 0 <= result.after_discount() <= result.after_shop() <= result.goods
  claim 0 <= result.shipping_off <= result.shipping
  claim 0 <= result.credit <= result.after_discount()

  // Cashback takes nothing off what's paid now.
  claim if stack.all(it => it.kind == :cashback) { result.paid() == result.full_price() }
  claim if stack.all(it => it.kind != :cashback) { result.credit == 0 }

  goods = parcels.sum(parcel => parcel.goods)
  shipping = parcels.sum(parcel => parcel.shipping)
  shop_off = parcels.sum(parcel => worth_of(stack, :shop(parcel.shop), parcel.goods))
  discount_off = worth_of(stack, :discount, goods - shop_off)
  Bill {
    goods,
    shipping,
    shop_off,
    discount_off,
    shipping_off: worth_of(stack, :shipping, shipping),
    credit: worth_of(stack, :cashback, goods - shop_off - discount_off),
  }
}

// What the stack's voucher of this kind is worth on a price, or 0 if it has none.
fn worth_of(stack: [Voucher], kind: Kind, price: Int) -> Int {
  voucher = stack.first_where(it => it.kind == kind) else return 0
  voucher.reward.worth(price)
}

// The listed price of the goods that a voucher applies to.
pub fn goods_under(voucher: Voucher, parcels: [Parcel]) -> Int {
  parcels.sum(parcel => if voucher.covers(parcel.shop) { parcel.goods } else { 0 })
}

// The spend that counts toward a voucher's minimum, at the stage that its terms name.
pub fn spend_toward(voucher: Voucher, parcels: [Parcel], bill: Bill) -> Int {
  match voucher.stage {
    :listed => goods_under(voucher, parcels)
    :after_shop => bill.after_shop()
    :after_discount => bill.after_discount()
  }
}

// Whether each voucher has something to apply to, and has its minimum spend.
pub fn meets_minimums(parcels: [Parcel], stack: [Voucher], bill: Bill) -> Bool {
  stack.all(it => spend_toward(it, parcels, bill) >= it.minimum and goods_under(it, parcels) > 0)
}
