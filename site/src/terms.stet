// promises.stet shows that an allowed plan keeps the vouchers' terms. This file shows the converse:
// "allowed" rules out no checkout that keeps them, so none is cheaper than the one that's offered.
// The terms are worded from the shopper's side, without the helpers that decide what's allowed.
import ./basket { Basket, Item, ids_are_sound }
import ./choices { is_portion, is_sublist }
import ./plans { Order, Plan, covered_price, parcels_for }
import ./ranking { Goal, is_as_good, is_best }
import ./restacking { agree_on, same_vouchers_same_bill }
import ./stages { after_discount_in, after_shop_in, listed_under, spend_for }
import ./vouchers { Kind, Voucher, can_stack }

// No checkout that keeps the terms is better than the best plan of its kind.
pub proof fn nothing_beats_the_best(best: Plan, other: Plan, basket: Basket, goal: Goal) {
  require is_best(best, basket, goal)
  require keeps_the_terms(other, basket) and goal.accepts(other.is_split())
  claim is_as_good(best, other, basket, goal)

  same = Plan {
    first: in_wallet_order(other.first, basket),
    second: in_wallet_order(other.second, basket),
  }

  order_is_allowed(other.first, same.first, basket)
  order_is_allowed(other.second, same.second, basket)
  prove same.is_allowed(basket)
}

// Nor do the terms, as they're worded here, rule out anything that's allowed.
pub proof fn allowed_keeps_the_terms(plan: Plan, basket: Basket) {
  require plan.is_allowed(basket)
  claim keeps_the_terms(plan, basket)

  allowed_order_keeps_the_terms(plan.first, basket)

  // The same goes for the second order, which leaves just the terms that span both.
  allowed_order_keeps_the_terms(plan.second, basket)
}

// An order's vouchers may be listed in any order.
pub spec fn keeps_the_terms(plan: Plan, basket: Basket) -> Bool {
  order_keeps_the_terms(plan.first, basket)
    and order_keeps_the_terms(plan.second, basket)
    and (every i, item in basket.items {
      plan.first.counts[i] + plan.second.counts[i] == item.quantity
    })
    and every a in plan.first.stack {
      every b in plan.second.stack {
        a.id != b.id
          and (a.reach == :same_order or not a.excludes.has(b.id))
          and (b.reach == :same_order or not b.excludes.has(a.id))
      }
    }
}

pub spec fn order_keeps_the_terms(order: Order, basket: Basket) -> Bool {
  order.counts.size == basket.items.size
    and (every i, item in basket.items { 0 <= order.counts[i] <= item.quantity })
    and (every voucher in order.stack {
      basket.vouchers.has(voucher)
        and voucher.is_on
        and has_goods_for(voucher, order.counts, basket)
        and voucher.minimum <= spend_at_its_stage(voucher, order, basket)
    })
    and every i, a in order.stack {
      every j, b in order.stack {
        i == j or (a.id != b.id and a.kind != b.kind and not a.excludes.has(b.id))
      }
    }
}

// Whether the order has something that the voucher covers.
pub spec fn has_goods_for(voucher: Voucher, counts: [Int], basket: Basket) -> Bool {
  any i, item in basket.items { counts[i] > 0 and is_covered(item, voucher) }
}

pub spec fn is_covered(item: Item, voucher: Voucher) -> Bool {
  (if voucher.kind is :shop(id) { item.shop == id } else { true }) and match voucher.scope {
    :all_items => true
    :only(ids) => ids.has(item.id)
    :all_but(ids) => not ids.has(item.id)
  }
}

pub spec fn spend_at_its_stage(voucher: Voucher, order: Order, basket: Basket) -> Int {
  parcels = parcels_for(basket, order.counts)
  match voucher.stage {
    :listed => covered_price(basket.items, order.counts, voucher, basket.items.size)
    :after_shop => after_shop_in(voucher.scope, parcels, order.stack)
    :after_discount => after_discount_in(voucher.scope, parcels, order.stack)
  }
}

pub proof fn allowed_order_keeps_the_terms(order: Order, basket: Basket) {
  require order.is_allowed(basket)
  claim order_keeps_the_terms(order, basket)

  prove every voucher in order.stack {
    has_goods_for(voucher, order.counts, basket)
      and voucher.minimum <= spend_at_its_stage(voucher, order, basket)
  } by {
    spend_follows_the_terms(voucher, order, basket)
  }
}

// The search tries each set of vouchers just once, in the order that she entered them.
spec fn in_wallet_order(order: Order, basket: Basket) -> Order {
  Order { counts: order.counts, stack: basket.wallet().filter(it => order.stack.has(it)) }
}

proof fn order_is_allowed(order: Order, same: Order, basket: Basket) {
  require order_keeps_the_terms(order, basket) and same == in_wallet_order(order, basket)
  claim same.is_allowed(basket)
  claim same.bill(basket) == order.bill(basket)
  claim same.stack.size <= order.stack.size
  claim every voucher in same.stack { order.stack.has(voucher) }

  parcels = parcels_for(basket, order.counts)
  picking_gives_a_sublist(basket.wallet(), order.stack)
  prove every voucher in order.stack { same.stack.has(voucher) }
  ids_are_sound(basket)
  prove basket.wallet().all_distinct(it => it.id)
  prove same.stack.all_distinct(it => it.id)

  prove can_stack(same.stack)
  pigeonhole(same.stack, it => it.id, order.stack.map(it => it.id))
  prove every kind: Kind { agree_on(kind, order.stack, same.stack) }
  same_vouchers_same_bill(parcels, order.stack, same.stack)
  prove every voucher in order.stack {
    listed_under(voucher, parcels) > 0
      and spend_for(voucher, parcels, same.stack) >= voucher.minimum
  } by {
    spend_follows_the_terms(voucher, order, basket)
  }
}

// What the code works out from the parcels is what the terms say of the items.
pub proof fn spend_follows_the_terms(voucher: Voucher, order: Order, basket: Basket) {
  require is_portion(order.counts, basket.quantities())

  spec parcels = parcels_for(basket, order.counts)
  claim (listed_under(voucher, parcels) > 0) == has_goods_for(voucher, order.counts, basket)
  claim spend_for(voucher, parcels, order.stack) == spend_at_its_stage(voucher, order, basket)
}

proof fn picking_gives_a_sublist(wallet: [Voucher], picked: [Voucher]) {
  claim is_sublist(wallet.filter(it => picked.has(it)), wallet)

  if wallet.size > 0 { picking_gives_a_sublist(wallet[1..], picked) }
}
