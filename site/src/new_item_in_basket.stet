// The search for a top-up puts a new item straight into an order's parcels. This file shows that
// it comes to the same thing as entering that item in the basket.
import ./basket { Basket, Item, ids_are_sound, max_items }
import ./bill { bill_for, meets_minimums }
import ./choices { is_portion, is_sublist, remainder }
import ./new_item_in_order { with_new_item }
import ./parcels { Parcels }
import ./plans { Order, Plan, listed_price, lots_from, parcels_for }
import ./rupiah { Price }
import ./vouchers { can_pair, can_stack }

// Whether the plan would be allowed, if its first order met its minimums.
pub spec fn lacks_only_spend(plan: Plan, basket: Basket) -> Bool {
  is_portion(plan.first.counts, basket.quantities())
    and is_sublist(plan.first.stack, basket.wallet())
    and can_stack(plan.first.stack)
    and plan.second.is_allowed(basket)
    and plan.second.counts == remainder(plan.first.counts, basket.quantities())
    and can_pair(plan.first.stack, plan.second.stack)
}

// What the plan pays if an item from the shop at this position joins its first order, or none if
// that isn't allowed.
pub spec fn paid_with(plan: Plan, basket: Basket, position: Size, price: Price) -> Int? {
  if position >= basket.shops.size or not lacks_only_spend(plan, basket) { return none }
  parcels = parcels_with(plan.first.counts, basket, position, price)
  bill = bill_for(parcels, plan.first.stack)
  if not meets_minimums(parcels, plan.first.stack, bill) { return none }
  bill.paid() + plan.second.bill(basket).paid()
}

pub spec fn parcels_with(counts: [Int], basket: Basket, position: Size, price: Price) -> Parcels {
  shop = basket.shops[position]
  with_new_item(parcels_for(basket, counts), position, shop, basket.next_item_id(), price)
}

// Whether `larger` is the basket with a new item, of this price and from this shop.
pub spec fn has_new_item(larger: Basket, basket: Basket, shop: Int, price: Int) -> Bool {
  size = basket.items.size
  larger.shops == basket.shops
    and larger.vouchers == basket.vouchers
    and larger.items.size == size + 1
    and larger.items[..size] == basket.items
    and larger.items[size].id == basket.next_item_id()
    and larger.items[size].shop == shop
    and larger.items[size].price == price
    and larger.items[size].quantity == 1
}

// The same plan for the larger basket, with the new item in its first order.
pub spec fn grown(plan: Plan) -> Plan {
  require plan.first.counts.size <= max_items and plan.second.counts.size <= max_items

  Plan {
    first: Order { counts: plan.first.counts + [1], stack: plan.first.stack },
    second: Order { counts: plan.second.counts + [0], stack: plan.second.stack },
  }
}

pub proof fn joining_is_the_same_as_entering(
  plan: Plan,
  basket: Basket,
  larger: Basket,
  position: Size,
  price: Price,
) {
  require position < basket.shops.size
    and has_new_item(larger, basket, basket.shops[position].id, price)
  require is_portion(plan.first.counts, basket.quantities())
    and is_portion(plan.second.counts, basket.quantities())
  claim grown(plan).is_allowed(larger) == (paid_with(plan, basket, position, price) is not none)
  claim if paid_with(plan, basket, position, price) is some(paid) {
    grown(plan).paid(larger) == paid
  }

  big = grown(plan)
  parcels_of_larger(plan.first.counts, big.first.counts, basket, larger, position, price)
  parcels_of_larger(plan.second.counts, big.second.counts, basket, larger, position, price)
  prove larger.wallet() == basket.wallet()
  prove (big.second.counts == remainder(big.first.counts, larger.quantities()))
    == (plan.second.counts == remainder(plan.first.counts, basket.quantities()))
}

// Only the new item's shop and price matter to a plan.
pub proof fn name_changes_nothing(
  plan: Plan,
  basket: Basket,
  larger: Basket,
  renamed: Basket,
  position: Size,
  price: Price,
) {
  require position < basket.shops.size
    and has_new_item(larger, basket, basket.shops[position].id, price)
    and has_new_item(renamed, basket, basket.shops[position].id, price)
  require plan.is_allowed(larger)
  claim plan.is_allowed(renamed)
  claim plan.paid(renamed) == plan.paid(larger) and plan.credit(renamed) == plan.credit(larger)

  (first, second, size) = (plan.first.counts, plan.second.counts, basket.items.size)
  prove renamed.quantities() == larger.quantities() and renamed.wallet() == larger.wallet()
  parcels_of_larger(first[..size], first, basket, larger, position, price)
  parcels_of_larger(first[..size], first, basket, renamed, position, price)
  parcels_of_larger(second[..size], second, basket, larger, position, price)
  parcels_of_larger(second[..size], second, basket, renamed, position, price)
}

proof fn parcels_of_larger(
  counts: [Int],
  more: [Int],
  basket: Basket,
  larger: Basket,
  position: Size,
  price: Price,
) {
  require position < basket.shops.size
    and has_new_item(larger, basket, basket.shops[position].id, price)
  require is_portion(counts, basket.quantities())
  require more == counts + [0] or more == counts + [1]
  claim is_portion(more, larger.quantities())
  claim if more[counts.size] == 0 { parcels_for(larger, more) == parcels_for(basket, counts) }
  claim if more[counts.size] == 1 {
    parcels_for(larger, more) == parcels_with(counts, basket, position, price)
  }

  ids_are_sound(basket)
  prove every shop in basket.shops {
    listed_price(larger.items, more, shop.id, more.size)
      == listed_price(basket.items, counts, shop.id, counts.size)
        + if shop.id == basket.shops[position].id and more[counts.size] == 1 {
          Int(price)
        } else {
          0
        }
  } by {
    same_start_same_price(basket.items, counts, larger.items, more, shop.id, counts.size)
  }

  prove every shop in basket.shops {
    lots_from(larger.items, more, shop.id, counts.size)
      == lots_from(basket.items, counts, shop.id, counts.size)
  } by {
    same_start_same_price(basket.items, counts, larger.items, more, shop.id, counts.size)
  }
}

proof fn same_start_same_price(
  items: [Item],
  counts: [Int],
  more_items: [Item],
  more: [Int],
  shop: Int,
  size: Int,
) {
  require 0 <= size <= items.size <= more_items.size
  require counts.size == items.size and more.size == more_items.size
  require more_items[..items.size] == items and more[..counts.size] == counts
  claim listed_price(more_items, more, shop, size) == listed_price(items, counts, shop, size)
  claim lots_from(more_items, more, shop, size) == lots_from(items, counts, shop, size)

  if size > 0 {
    same_start_same_price(items, counts, more_items, more, shop, size - 1)
  }
}
