// What a shopper can count on in the tips, worded from her side. She enters one more item, which
// gives the basket `larger`, and the page then shows her its cheapest plan, `best`.
import ./basket { Basket, Item, ids_are_sound, new_id }
import ./one_more { extra_is_an_item, grown, has_one_more, paid_with }
import ./plans { Order, Plan }
import ./ranking { is_as_good, is_best }
import ./rupiah { Price }
import ./search { swapped, swapping_changes_nothing }
import ./tips { Tip, are_tips_for, with_item }
import ./top_up { has_as_good }

// The promises below are about the very basket that she gets by adding an item on the page.
pub proof fn a_new_item_is_one_more(basket: Basket, item: Item) {
  require item.id == new_id and item.quantity == 1
  claim if with_item(basket, item) is some(larger) {
    has_one_more(larger, basket, item.shop, item.price)
  }
}

pub proof fn every_price_in_range_lowers_the_total(
  tips: [Tip],
  tip: Tip,
  basket: Basket,
  paid_now: Int,
  larger: Basket,
  best: Plan,
  price: Price,
) {
  require is_best(best, larger, :least_now)
  require are_tips_for(tips, basket, paid_now) and tips.has(tip)
  require has_one_more(larger, basket, tip.shop.id, price)
  require tip.top_up.least <= price <= tip.top_up.most
  claim best.paid(larger) < paid_now
  claim if price == tip.top_up.least { best.paid(larger) <= tip.top_up.paid }

  ids_are_sound(basket)
  prove tips.map(it => it.top_up).has(tip.top_up)
  position = basket.shops.find(tip.shop) else return
  prove tip.top_up.is_true_of(basket, position, paid_now)
  prove paid_with(tip.top_up.plan, basket, position, price) is some(paid) and paid < paid_now
  extra_is_an_item(tip.top_up.plan, basket, larger, position, price)
  prove is_as_good(best, grown(tip.top_up.plan), larger, :least_now)
}

// If any item would lower the total, its shop has a tip that does at least as well.
pub proof fn no_top_up_is_missed(
  tips: [Tip],
  basket: Basket,
  paid_now: Int,
  larger: Basket,
  best: Plan,
  shop: Int,
  price: Price,
) {
  require is_best(best, larger, :least_now)
  require are_tips_for(tips, basket, paid_now) and has_one_more(larger, basket, shop, price)
  require best.paid(larger) < paid_now
  claim any tip in tips {
    tip.shop.id == shop
      and (tip.top_up.paid, Int(tip.top_up.least)) <= (best.paid(larger), Int(price))
  }

  ids_are_sound(larger)
  position = basket.shops.find_where(it => it.id == shop) else return
  size = basket.items.size

  // The orders can be swapped, so the new item is taken to be in the first.
  swapping_changes_nothing(best, larger, :least_now)
  whole = if best.first.counts[size] == 1 { best } else { swapped(best) }
  prove whole.is_allowed(larger) and whole.paid(larger) == best.paid(larger)
  is_tried_without_the_item(whole, basket, larger, position, price)
  prove paid_with(shrunk(whole, size), basket, position, price) == best.paid(larger)
  prove has_as_good(tips.map(it => it.top_up), shop, best.paid(larger), price)
  prove every tip in tips { tip.shop.id == tip.top_up.shop }
}

// "Add this much, and pay that much less" is exact.
pub proof fn the_promised_total_is_the_new_total(
  tips: [Tip],
  tip: Tip,
  basket: Basket,
  paid_now: Int,
  larger: Basket,
  best: Plan,
) {
  require is_best(best, larger, :least_now)
  require are_tips_for(tips, basket, paid_now) and tips.has(tip)
  require has_one_more(larger, basket, tip.shop.id, tip.top_up.least)
  claim best.paid(larger) == tip.top_up.paid
  claim tip.gain > 0 and tip.gain == paid_now - best.paid(larger)

  prove tips.map(it => it.top_up).has(tip.top_up)

  every_price_in_range_lowers_the_total(tips, tip, basket, paid_now, larger, best, tip.top_up.least)
  no_top_up_is_missed(tips, basket, paid_now, larger, best, tip.shop.id, tip.top_up.least)
  prove tips.all_distinct(it => it.top_up.shop)
}

// What a tip says of credit is exact too, whatever she calls the item.
pub proof fn the_promised_credit_is_the_new_credit(
  tips: [Tip],
  tip: Tip,
  basket: Basket,
  paid_now: Int,
  credit_now: Int,
  larger: Basket,
  best: Plan,
) {
  require is_best(best, larger, :least_now)
  require are_tips_for(tips, basket, paid_now) and tips.has(tip)
  require tip.tells_of_credit(basket, paid_now, credit_now) and tip.has_room
  require has_one_more(larger, basket, tip.shop.id, tip.top_up.least)
  claim tip.credit.is_true_of(credit_now, best.credit(larger), paid_now - best.paid(larger))

  the_promised_total_is_the_new_total(tips, tip, basket, paid_now, larger, best)
}

spec fn shrunk(plan: Plan, size: Size) -> Plan {
  require size <= plan.first.counts.size and size <= plan.second.counts.size

  Plan {
    first: Order { counts: plan.first.counts[..size], stack: plan.first.stack },
    second: Order { counts: plan.second.counts[..size], stack: plan.second.stack },
  }
}

proof fn is_tried_without_the_item(
  whole: Plan,
  basket: Basket,
  larger: Basket,
  position: Size,
  price: Price,
) {
  require position < basket.shops.size
    and has_one_more(larger, basket, basket.shops[position].id, price)
  require whole.is_allowed(larger) and whole.first.counts[basket.items.size] == 1
  claim paid_with(shrunk(whole, basket.items.size), basket, position, price) == whole.paid(larger)

  plan = shrunk(whole, basket.items.size)
  prove grown(plan) == whole
  extra_is_an_item(plan, basket, larger, position, price)
}
