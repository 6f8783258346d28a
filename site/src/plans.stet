// A plan is one way to check out. This file says which plans are allowed, and what each one costs.
import ./basket { Basket }
import ./bill { Bill, Parcel, bill_for, meets_minimums }
import ./choices { is_share, is_sublist, remainder }
import ./vouchers { Voucher, can_pair, can_stack }

// `counts` says how many of each of the basket's items the order has.
pub data Order { counts: List<Int>, stack: List<Voucher> }

// A plan for a single order has nothing in its second.
pub data Plan { first: Order, second: Order }

pub fn Order.is_empty(self) -> Bool { @counts.all(count => count == 0) }

pub fn Plan.is_split(self) -> Bool { not @first.is_empty() and not @second.is_empty() }

pub fn Plan.vouchers(self) -> List<Voucher> { @first.stack + @second.stack }

// Gathers these many of each item into a parcel for each shop.
pub fn parcels_for(basket: Basket, counts: [Int]) -> List<Parcel> {
  var goods = List.filled(basket.shops.size, 0)
  for i, item in basket.items {
    position = basket.shops.find_where(it => it.id == item.shop) else panic("an item has no shop")
    goods[position] += item.price * counts[i]
  }

  List.filled_by(goods.size, i => parcel_from(basket.shops[i], goods[i]))
}

pub fn parcel_from(shop: basket.Shop, goods: Int) -> Parcel {
  Parcel { shop: shop.id, goods, shipping: if goods > 0 { shop.shipping } else { 0 } }
}

pub fn Order.bill(self, basket: Basket) -> Bill { bill_for(parcels_for(basket, @counts), @stack) }

pub fn Plan.paid(self, basket: Basket) -> Int {
  @first.bill(basket).paid() + @second.bill(basket).paid()
}

pub fn Plan.credit(self, basket: Basket) -> Int {
  @first.bill(basket).credit + @second.bill(basket).credit
}

// What the basket costs as one order with no vouchers. Savings are measured from this.
pub fn full_price(basket: Basket) -> Int {
  bill_for(parcels_for(basket, basket.quantities()), []).full_price()
}

pub fn Order.is_allowed(self, basket: Basket) -> Bool {
  is_share(@counts, basket.quantities())
    and is_sublist(@stack, basket.wallet())
    and can_stack(@stack)
    and meets_minimums(parcels_for(basket, @counts), @stack, @bill(basket))
}

// Whether the plan buys exactly the basket, and keeps to the terms of every voucher that it uses.
pub fn Plan.is_allowed(self, basket: Basket) -> Bool {
  @first.is_allowed(basket)
    and @second.is_allowed(basket)
    and @second.counts == remainder(@first.counts, basket.quantities())
    and can_pair(@first.stack, @second.stack)
}
