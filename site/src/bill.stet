// The price of one order, from its listed prices down to the amount paid.
import ./basket { max_shops }
import ./rupiah { Rupiah, Total, max_total }
import ./vouchers { Kind, Voucher }

// What an order has from one shop. The shipping is 0 if it has nothing.
pub data Parcel { shop: Int, goods: Total, shipping: Rupiah } where goods <= max_total / max_shops
pub type Parcels = List<Parcel> where it.size <= max_shops

// The vouchers come off in the order of these fields.
pub data Bill {
  goods: Total,
  shipping: Total,
  shop_off: Total,
  discount_off: Total,
  shipping_off: Total,
  // This is store credit for later, so it's no part of `saved` or `paid`.
  credit: Total,
}

pub fn Bill.after_shop(self) -> Int { @goods - @shop_off }
pub fn Bill.after_discount(self) -> Int { @after_shop() - @discount_off }
pub fn Bill.full_price(self) -> Int { @goods + @shipping }
pub fn Bill.saved(self) -> Int { @shop_off + @discount_off + @shipping_off }
pub fn Bill.paid(self) -> Int { @full_price() - @saved() }

// Prices an order, taking it on trust that the vouchers may be used.
pub fn bill_for(parcels: Parcels, stack: [Voucher]) -> Bill {
  claim never panics

  claim result.goods == parcels.sum(it => Int(it.goods))
  claim result.shipping == parcels.sum(it => Int(it.shipping))
  claim result.shop_off == parcels.sum(it => Int(worth_of(stack, :shop(it.shop), it.goods)))
  claim result.discount_off == worth_of(stack, :discount, result.after_shop())
  claim result.shipping_off == worth_of(stack, :shipping, result.shipping)
  claim result.credit == worth_of(stack, :cashback, result.after_discount())

  // She pays for each parcel's goods and shipping once, less what the vouchers take off.
  claim result.paid() + result.shop_off + result.discount_off + result.shipping_off
    == parcels.sum(it => Int(it.goods)) + parcels.sum(it => Int(it.shipping))

  // No price goes below zero, and a shipping voucher never pays for goods.
  claim 0 <= result.after_discount() <= result.after_shop() <= result.goods
  claim 0 <= result.shipping_off <= result.shipping
  claim 0 <= result.credit <= result.after_discount()

  // Cashback takes nothing off what's paid now.
  claim if stack.all(it => it.kind == :cashback) { result.paid() == result.full_price() }
  claim if stack.all(it => it.kind != :cashback) { result.credit == 0 }

  goods = parcels.sum(parcel => parcel.goods)
  shipping = parcels.sum(parcel => parcel.shipping)
  shop_off = parcels.sum(parcel => worth_of(stack, :shop(parcel.shop), parcel.goods))
  discount_off = worth_of(stack, :discount, goods - shop_off)
  Bill {
    goods,
    shipping,
    shop_off,
    discount_off,
    shipping_off: worth_of(stack, :shipping, shipping),
    credit: worth_of(stack, :cashback, goods - shop_off - discount_off),
  }
}

// What the stack's voucher of this kind is worth on a price, or 0 if it has none.
pub fn worth_of(stack: [Voucher], kind: Kind, price: Total) -> Total {
  claim if stack.any(it => it.kind == kind) {
    any held in stack { held.kind == kind and result == held.reward.worth(price) }
  } else {
    result == 0
  }

  voucher = stack.first_where(it => it.kind == kind) else return 0
  voucher.reward.worth(price)
}

// The listed price of the goods that a voucher applies to.
pub fn goods_under(voucher: Voucher, parcels: Parcels) -> Int {
  claim never panics

  parcels.sum(parcel => if voucher.kind.reaches(parcel.shop) { parcel.goods } else { 0 })
}

// The spend that counts toward a voucher's minimum, at the stage that its terms name.
pub fn spend_toward(voucher: Voucher, parcels: Parcels, bill: Bill) -> Int {
  match voucher.stage {
    :listed => goods_under(voucher, parcels)
    :after_shop => bill.after_shop()
    :after_discount => bill.after_discount()
  }
}

// Whether each voucher has something to apply to, and has its minimum spend.
pub fn meets_minimums(parcels: Parcels, stack: [Voucher], bill: Bill) -> Bool {
  claim never panics

  stack.all(it => spend_toward(it, parcels, bill) >= it.minimum and goods_under(it, parcels) > 0)
}
