// What a shopper can count on in the tips, worded from her side. She enters a new item, which
// gives the basket `larger`, and the page then shows her its cheapest plan, `best`.
import ./basket { Basket, Item, ids_are_sound, new_id }
import ./new_item_in_basket { joining_is_the_same_as_entering, grown, has_new_item, paid_with }
import ./one_order { is_one_order_total }
import ./plans { Order, Plan, has_pieces }
import ./ranking { is_as_good, is_best }
import ./rupiah { Price }
import ./search { swapped, swapping_changes_nothing }
import ./tips { NewItem, Tip, Today, are_tips_for }
import ./top_up { is_best_top_up }

// The promises below are about the very basket that she gets by adding an item on the page.
pub proof fn entering_it_gives_a_new_item(basket: Basket, item: Item) {
  require item.id == new_id and item.quantity == 1
  claim if basket.with_item(item) is some(larger) {
    has_new_item(larger, basket, item.shop, item.price)
  }
}

pub proof fn every_price_in_range_lowers_the_total(
  tip: Tip,
  offer: NewItem,
  basket: Basket,
  today: Today,
  larger: Basket,
  best: Plan,
  price: Price,
) {
  require is_best(best, larger, :least_now)
  require tip.is_true_of(basket, today) and tip.new_item == offer
  require has_new_item(larger, basket, tip.shop.id, price)
  require offer.top_up.least <= price <= offer.top_up.most
  claim best.paid(larger) < today.paid
  claim if price == offer.top_up.least { best.paid(larger) <= offer.top_up.paid }

  position = basket.shops.find(tip.shop) else return
  prove offer.top_up.is_true_of(basket, position, today.paid)
  prove paid_with(offer.top_up.plan, basket, position, price) is some(paid) and paid < today.paid
  joining_is_the_same_as_entering(offer.top_up.plan, basket, larger, position, price)
  prove is_as_good(best, grown(offer.top_up.plan), larger, :least_now)
}

// If any new item would lower the total, its shop has a tip whose new item does at least as well.
pub proof fn no_top_up_is_missed(
  tips: [Tip],
  basket: Basket,
  today: Today,
  larger: Basket,
  best: Plan,
  shop: Int,
  price: Price,
) {
  require is_best(best, larger, :least_now)
  require are_tips_for(tips, basket, today) and has_new_item(larger, basket, shop, price)
  require best.paid(larger) < today.paid
  claim any tip in tips {
    tip.shop.id == shop
      and tip.new_item is some(offer)
      and (offer.top_up.paid, Int(offer.top_up.least)) <= (best.paid(larger), Int(price))
  }

  ids_are_sound(larger)
  position = basket.shops.find_where(it => it.id == shop) else return
  size = basket.items.size

  // The orders can be swapped, so the new item is taken to be in the first.
  swapping_changes_nothing(best, larger, :least_now)
  whole = if best.first.counts[size] == 1 { best } else { swapped(best) }
  is_tried_without_the_item(whole, basket, larger, position, price)
  prove paid_with(shrunk(whole, size), basket, position, price) == best.paid(larger)
  prove not is_best_top_up(none, basket, position, today.paid)
  tip = tips.first_where(it => it.shop == basket.shops[position]) else return
  has_its_shops_top_up(tip, basket, position, today)
}

proof fn has_its_shops_top_up(tip: Tip, basket: Basket, position: Size, today: Today) {
  require tip.is_true_of(basket, today)
  require position < basket.shops.size and basket.shops[position] == tip.shop
  claim is_best_top_up(tip.new_item?.top_up, basket, position, today.paid)
  claim if tip.new_item is some(offer) { offer.top_up.shop == tip.shop.id }

  ids_are_sound(basket)
}

// "Add this much, and pay that much less" is exact.
pub proof fn the_promised_total_is_the_new_total(
  tips: [Tip],
  tip: Tip,
  offer: NewItem,
  basket: Basket,
  today: Today,
  larger: Basket,
  best: Plan,
) {
  require is_best(best, larger, :least_now)
  require are_tips_for(tips, basket, today) and tips.has(tip) and tip.new_item == offer
  require has_new_item(larger, basket, tip.shop.id, offer.top_up.least)
  claim best.paid(larger) == offer.top_up.paid
  claim offer.gain > 0 and offer.gain == today.paid - best.paid(larger)

  least = offer.top_up.least
  every_price_in_range_lowers_the_total(tip, offer, basket, today, larger, best, least)
  no_top_up_is_missed(tips, basket, today, larger, best, tip.shop.id, least)
}

// What a tip says of credit is exact too, whatever she calls the item.
pub proof fn the_promised_credit_is_the_new_credit(
  tips: [Tip],
  tip: Tip,
  offer: NewItem,
  basket: Basket,
  today: Today,
  larger: Basket,
  best: Plan,
) {
  require is_best(best, larger, :least_now)
  require are_tips_for(tips, basket, today) and tips.has(tip) and tip.new_item == offer
  require offer.has_room
  require has_new_item(larger, basket, tip.shop.id, offer.top_up.least)
  claim offer.credit.is_true_of(today.credit, best.credit(larger), today.paid - best.paid(larger))

  the_promised_total_is_the_new_total(tips, tip, offer, basket, today, larger, best)
  position = basket.shops.find(tip.shop) else return
  has_its_shops_top_up(tip, basket, position, today)
  prove offer.credit.is_true_of_new_item(
    basket, tip.shop.id, offer.top_up.least, today.credit, offer.gain,
  )
}

// She can pay a tip's total in one order, just when it doesn't say that it takes two.
pub proof fn one_order_will_do_unless_it_says_two(offer: NewItem, basket: Basket, larger: Basket) {
  require offer.tells_of_orders(basket)
  require has_new_item(larger, basket, offer.top_up.shop, offer.top_up.least)
  claim offer.takes_two_orders == every plan: Plan {
    if plan.is_allowed(larger) and plan.paid(larger) == offer.top_up.paid { plan.is_split() }
  }

  ids_are_sound(larger)
  (total, price, size) = (offer.top_up.paid, offer.top_up.least, basket.items.size)
  position = basket.shops.find_where(it => it.id == offer.top_up.shop) else return
  prove every plan: Plan {
    if not has_pieces(plan.second.counts) and paid_with(plan, basket, position, price) == total {
      grown(plan).is_allowed(larger)
        and grown(plan).paid(larger) == total
        and not grown(plan).is_split()
    }
  } by {
    if paid_with(plan, basket, position, price) == total {
      joining_is_the_same_as_entering(plan, basket, larger, position, price)
    }
  }

  prove every plan: Plan {
    if plan.is_allowed(larger) and plan.paid(larger) == total and not plan.is_split() {
      is_one_order_total(total, basket, offer.top_up.shop, price)
    }
  } by {
    if plan.is_allowed(larger) and plan.paid(larger) == total and not plan.is_split() {
      swapping_changes_nothing(plan, larger, :least_now)
      whole = if plan.first.counts[size] == 1 { plan } else { swapped(plan) }
      is_tried_without_the_item(whole, basket, larger, position, price)
      prove not has_pieces(shrunk(whole, size).second.counts)
      prove paid_with(shrunk(whole, size), basket, position, price) == total
    }
  }
}

spec fn shrunk(plan: Plan, size: Size) -> Plan {
  require size <= plan.first.counts.size and size <= plan.second.counts.size

  Plan {
    first: Order { counts: plan.first.counts[..size], stack: plan.first.stack },
    second: Order { counts: plan.second.counts[..size], stack: plan.second.stack },
  }
}

proof fn is_tried_without_the_item(
  whole: Plan,
  basket: Basket,
  larger: Basket,
  position: Size,
  price: Price,
) {
  require position < basket.shops.size
    and has_new_item(larger, basket, basket.shops[position].id, price)
  require whole.is_allowed(larger) and whole.first.counts[basket.items.size] == 1
  claim paid_with(shrunk(whole, basket.items.size), basket, position, price) == whole.paid(larger)

  plan = shrunk(whole, basket.items.size)
  prove grown(plan) == whole
  joining_is_the_same_as_entering(plan, basket, larger, position, price)
}
