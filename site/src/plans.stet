// A plan is one way to check out. This file says which plans are allowed, and what each one costs.
import ./basket { Basket, Item, max_items, max_quantity }
import ./bill { Bill, bill_for, meets_minimums }
import ./choices { is_share, is_sublist, remainder }
import ./parcels { Lot, Parcel, Parcels }
import ./rupiah { max_rupiah }
import ./vouchers { Voucher, can_pair, can_stack }

// The price of the dearest basket that can be entered.
pub const max_goods = max_items * max_quantity * max_rupiah

// `counts` says how many of each of the basket's items the order has.
pub data Order { counts: List<Int>, stack: List<Voucher> }

// A plan for a single order has nothing in its second.
pub data Plan { first: Order, second: Order }

pub fn has_pieces(counts: [Int]) -> Bool { counts.any(count => count > 0) }

pub fn Plan.is_split(self) -> Bool { has_pieces(@first.counts) and has_pieces(@second.counts) }

pub fn Plan.vouchers(self) -> List<Voucher> { @first.stack + @second.stack }

// The price of what an order has from one shop, among the first `size` items.
pub spec fn listed_price(items: [Item], counts: [Int], shop: Int, size: Int) -> Int {
  range_list(0, size).sum(i => if items[i].shop == shop { items[i].price * counts[i] } else { 0 })
}

// The same for the items that a voucher covers.
pub spec fn covered_price(items: [Item], counts: [Int], voucher: Voucher, size: Int) -> Int {
  range_list(0, size).sum(i => {
    if voucher.covers(items[i].id, items[i].shop) { items[i].price * counts[i] } else { 0 }
  })
}

// The price of all that an order has, among the first `size` items.
pub spec fn goods_price(items: [Item], counts: [Int], size: Int) -> Int {
  range_list(0, size).sum(i => items[i].price * counts[i])
}

// Gathers these many of each item into a parcel for each shop.
pub fn parcels_for(basket: Basket, counts: [Int]) -> Parcels {
  require is_share(counts, basket.quantities())
  claim never panics except ["deep recursion"]
  claim result.size == basket.shops.size
  claim every k, shop in basket.shops {
    price = listed_price(basket.items, counts, shop.id, counts.size)
    result[k].shop == shop.id
      and result[k].goods == price
      and result[k].shipping == if price > 0 { shop.shipping } else { 0 }
  }

  claim every parcel in result { parcel.goods <= max_goods }

  // Each piece is in just one parcel.
  claim result.sum(it => Int(it.goods)) == goods_price(basket.items, counts, counts.size)
  claim (result.sum(it => Int(it.goods)) > 0) == has_pieces(counts)

  var parcels: Parcels = basket.shops.map(it => Parcel.empty(it))
  for i, item in basket.items {
    if counts[i] == 0 { continue }
    position = basket.shops.find_where(it => it.id == item.shop) else panic("an item has no shop")
    lot = Lot { item: item.id, price: item.price * counts[i] }
    parcels[position] = parcels[position].with_lot(lot, basket.shops[position])
  }

  parcels
}

pub fn Order.bill(self, basket: Basket) -> Bill { bill_for(parcels_for(basket, @counts), @stack) }

pub fn Plan.paid(self, basket: Basket) -> Int {
  @first.bill(basket).paid() + @second.bill(basket).paid()
}

pub fn Plan.credit(self, basket: Basket) -> Int {
  @first.bill(basket).credit + @second.bill(basket).credit
}

// One order with no vouchers, which is always allowed.
pub fn without_vouchers(basket: Basket) -> Plan {
  claim never panics except ["deep recursion"]
  claim result.is_allowed(basket) and result.paid(basket) == full_price(basket)

  all = basket.quantities()
  Plan {
    first: Order { counts: all, stack: [] },
    second: Order { counts: remainder(all, all), stack: [] },
  }
}

// What the basket costs as one order with no vouchers. Savings are measured from this.
pub fn full_price(basket: Basket) -> Int {
  bill_for(parcels_for(basket, basket.quantities()), []).full_price()
}

pub fn Order.is_allowed(self, basket: Basket) -> Bool {
  claim never panics except ["deep recursion"]

  is_share(@counts, basket.quantities())
    and is_sublist(@stack, basket.wallet())
    and can_stack(@stack)
    and meets_minimums(parcels_for(basket, @counts), @stack, @bill(basket))
}

// Whether the plan buys exactly the basket, and keeps to the terms of every voucher that it uses.
pub fn Plan.is_allowed(self, basket: Basket) -> Bool {
  claim never panics except ["deep recursion"]

  @first.is_allowed(basket)
    and @second.is_allowed(basket)
    and @second.counts == remainder(@first.counts, basket.quantities())
    and can_pair(@first.stack, @second.stack)
}
