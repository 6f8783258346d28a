// A plan is one way to check out. This file says which plans are allowed, and what each one costs.
import ./basket { Basket, Item, ids_are_sound, max_items, max_quantity }
import ./bill { Bill, bill_for, meets_minimums }
import ./choices { is_portion, is_sublist, remainder }
import ./parcels { Lot, Parcel, Parcels }
import ./rupiah { max_rupiah }
import ./stages { listed_under }
import ./vouchers { Voucher, can_pair, can_stack }

// The price of the dearest basket that can be entered.
pub const max_goods = max_items * max_quantity * max_rupiah

// `counts` says how many of each of the basket's items the order has.
pub data Order { counts: List<Int>, stack: List<Voucher> }

// A plan for a single order has nothing in its second.
pub data Plan { first: Order, second: Order }

pub fn has_pieces(counts: [Int]) -> Bool { counts.any(count => count > 0) }

pub fn Plan.is_split(self) -> Bool { has_pieces(@first.counts) and has_pieces(@second.counts) }

pub fn Plan.vouchers(self) -> List<Voucher> { @first.stack + @second.stack }

// The price of what an order has from one shop, among the first `size` items.
pub spec fn listed_price(items: [Item], counts: [Int], shop: Int, size: Int) -> Int {
  range_list(0, size).sum(i => if items[i].shop == shop { items[i].price * counts[i] } else { 0 })
}

// The same for the items that a voucher covers.
pub spec fn covered_price(items: [Item], counts: [Int], voucher: Voucher, size: Int) -> Int {
  range_list(0, size).sum(i => {
    if voucher.covers(items[i].id, items[i].shop) { items[i].price * counts[i] } else { 0 }
  })
}

// The price of all that an order has, among the first `size` items.
pub spec fn goods_price(items: [Item], counts: [Int], size: Int) -> Int {
  range_list(0, size).sum(i => items[i].price * counts[i])
}

// What an order has from one shop, among the first `size` items.
pub spec fn lots_from(items: [Item], counts: [Int], shop: Int, size: Int) -> [Lot] {
  if not 0 < size <= min(items.size, counts.size) { return [] }
  (item, count) = (items[size - 1], counts[size - 1])
  earlier = lots_from(items, counts, shop, size - 1)
  if item.shop != shop or not 0 < count <= max_quantity { return earlier }
  earlier + [Lot { item: item.id, price: item.price * count }]
}

// Gathers these many of each item into a parcel for each shop.
pub fn parcels_for(basket: Basket, counts: [Int]) -> Parcels {
  require is_portion(counts, basket.quantities())
  claim never panics except ["deep recursion"]
  claim result.size == basket.shops.size
  claim every k, shop in basket.shops {
    price = listed_price(basket.items, counts, shop.id, counts.size)
    result[k].shop == shop.id
      and result[k].lots.value == lots_from(basket.items, counts, shop.id, counts.size)
      and result[k].goods == price
      and result[k].shipping == if price > 0 { shop.shipping } else { 0 }
  }

  claim every parcel in result { parcel.goods <= max_goods }
  claim every voucher: Voucher {
    listed_under(voucher, result) == covered_price(basket.items, counts, voucher, counts.size)
  }

  // Each piece is in just one parcel.
  claim result.sum(it => Int(it.goods)) == goods_price(basket.items, counts, counts.size)
  claim (result.sum(it => Int(it.goods)) > 0) == has_pieces(counts)

  proof ids_are_sound(basket)
  var parcels: Parcels = basket.shops.map(it => Parcel.empty(it))
  for i, item in basket.items {
    invariant parcels.size == basket.shops.size
    invariant every k, shop in basket.shops {
      parcels[k].shop == shop.id
        and parcels[k].lots.value == lots_from(basket.items, counts, shop.id, i)
        and parcels[k].goods == listed_price(basket.items, counts, shop.id, i)
        and parcels[k].shipping == if parcels[k].goods > 0 { shop.shipping } else { 0 }
    }

    invariant every parcel in parcels { parcel.goods <= i * max_quantity * max_rupiah }
    invariant parcels.sum(it => Int(it.goods)) == goods_price(basket.items, counts, i)
    invariant (parcels.sum(it => Int(it.goods)) > 0) == has_pieces(counts[..i])
    invariant every voucher: Voucher {
      listed_under(voucher, parcels) == covered_price(basket.items, counts, voucher, i)
    }

    if counts[i] == 0 { continue }
    position = basket.shops.find_where(it => it.id == item.shop) else panic("an item has no shop")
    lot = Lot { item: item.id, price: item.price * counts[i] }
    spec before = parcels
    parcels[position] = parcels[position].with_lot(lot, basket.shops[position])
    prove every voucher: Voucher {
      listed_under(voucher, parcels)
        == listed_under(voucher, before)
          + if voucher.covers(item.id, item.shop) { Int(lot.price) } else { 0 }
    } by {
      one_more_lot(voucher, before, parcels, position, lot)
    }
  }

  parcels
}

proof fn one_more_lot(voucher: Voucher, before: Parcels, after: Parcels, position: Size, lot: Lot) {
  require position < before.size and after.size == before.size
  require after == before.with_item_at(position, after[position])
  require after[position].shop == before[position].shop
  require after[position].lots.value == before[position].lots.value + [lot]
  claim listed_under(voucher, after)
    == listed_under(voucher, before)
      + if voucher.covers(lot.item, before[position].shop) { Int(lot.price) } else { 0 }
}

pub fn Order.bill(self, basket: Basket) -> Bill {
  require is_portion(@counts, basket.quantities())
  claim never panics except ["deep recursion"]

  bill_for(parcels_for(basket, @counts), @stack)
}

pub fn Plan.paid(self, basket: Basket) -> Int {
  @first.bill(basket).paid() + @second.bill(basket).paid()
}

pub fn Plan.credit(self, basket: Basket) -> Int {
  @first.bill(basket).credit + @second.bill(basket).credit
}

// One order with no vouchers, which is always allowed.
pub fn without_vouchers(basket: Basket) -> Plan {
  claim never panics except ["deep recursion"]
  claim result.is_allowed(basket) and result.paid(basket) == full_price(basket)

  all = basket.quantities()
  first = Order { counts: all, stack: [] }
  second = Order { counts: remainder(all, all), stack: [] }
  proof no_vouchers_no_terms(second, basket)
  Plan { first, second }
}

proof fn no_vouchers_no_terms(order: Order, basket: Basket) {
  require is_portion(order.counts, basket.quantities()) and order.stack.is_empty()
  claim order.bill(basket).paid() == order.bill(basket).full_price()
  claim has_pieces(order.counts) or order.bill(basket).paid() == 0
}

// What the basket costs as one order with no vouchers. Savings are measured from this.
pub fn full_price(basket: Basket) -> Int {
  bill_for(parcels_for(basket, basket.quantities()), []).full_price()
}

pub fn Order.is_allowed(self, basket: Basket) -> Bool {
  claim never panics except ["deep recursion"]

  is_portion(@counts, basket.quantities())
    and is_sublist(@stack, basket.wallet())
    and can_stack(@stack)
    and meets_minimums(parcels_for(basket, @counts), @stack, @bill(basket))
}

// Whether the plan buys exactly the basket, and keeps to the terms of every voucher that it uses.
pub fn Plan.is_allowed(self, basket: Basket) -> Bool {
  claim never panics except ["deep recursion"]

  @first.is_allowed(basket)
    and @second.is_allowed(basket)
    and @second.counts == remainder(@first.counts, basket.quantities())
    and can_pair(@first.stack, @second.stack)
}
