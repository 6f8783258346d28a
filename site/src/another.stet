// "I have another": the edit, and then what a shopper can count on in the basket that it gives,
// which is called `larger`.
import ./basket {
  Basket, Refusal, are_ids, has_same_terms, has_sound_list, ids_are_sound, ids_match, max_vouchers,
  next_id, still_held, without_stale_exclusions,
}
import ./numbering { numbered }
import ./plans { Order, Plan, parcels_for }
import ./ranking { is_best }
import ./restacking { agree_on, same_vouchers_same_bill, same_vouchers_same_spend }
import ./terms {
  allowed_keeps_the_terms, keeps_the_terms, nothing_beats_the_best, order_keeps_the_terms,
  spend_at_its_stage,
}
import ./vouchers { Kind, Voucher, fit_one_order, fit_two_orders }

// Adds another of a voucher, at the end.
pub fn add_another(edit basket: Basket, seen: Voucher) {
  spec before = old basket
  claim succeeds == (before.vouchers.has(seen) and before.vouchers.size < max_vouchers)
  claim if fails { identical(basket, before) } else { has_another(basket, before, seen) }

  // An exclusion of the new one comes after those that were there.
  claim fails or every i, was in before.vouchers {
    kept = still_held(was.excludes, before.vouchers)
    basket.vouchers[i].excludes == kept
      or basket.vouchers[i].excludes == kept + [basket.vouchers[basket.vouchers.size - 1].id]
  }

  position = basket.vouchers.find(seen) else fail Refusal.changed_meanwhile
  held = with_copy_of(position, basket.vouchers)
  proof a_copy_fits_in(position, basket)
  basket = Basket(copy basket.shops, copy basket.items, held)
}

// An exclusion holds whichever voucher it's printed on, so those that name the first come to name
// the new one too.
fn with_copy_of(position: Size, before: [Voucher]) -> List<Voucher> {
  proved require position < before.size

  held = without_stale_exclusions(before)
  first = held[position]
  id = next_id(before.map(it => it.id))
  another = Voucher {
    ..first,
    id,
    name: numbered(first.name, before.map(it => it.name)),
    // An old saved voucher may name itself, which mustn't set the two against each other.
    excludes: first.excludes.filter(it => it != first.id),
    is_on: true,
  }

  held.map(it => if it.id != first.id and it.excludes.has(first.id) {
    Voucher { ..it, excludes: it.excludes + [id] }
  } else {
    it
  }) + [another]
}

// Whether `larger` is the basket with another of `first`.
pub spec fn has_another(larger: Basket, basket: Basket, first: Voucher) -> Bool {
  size = basket.vouchers.size
  if not basket.vouchers.has(first) or larger.vouchers.size != size + 1 { return false }
  another = larger.vouchers[size]
  larger.shops == basket.shops
    and larger.items == basket.items
    and Voucher { ..another, id: first.id, name: first.name, excludes: first.excludes }
      == Voucher { ..first, is_on: true }
    and every i, was in basket.vouchers {
      now = larger.vouchers[i]
      has_same_terms(now, was, basket.vouchers)
        and was.name != another.name
        and now.excludes.has(another.id) == (was.id != first.id and was.excludes.has(first.id))
        and another.excludes.has(was.id) == (was.id != first.id and first.excludes.has(was.id))
    }
}

// The cheapest plan then pays no more than any that she had before.
pub proof fn another_never_costs_more(
  basket: Basket,
  first: Voucher,
  larger: Basket,
  plan: Plan,
  best: Plan,
) {
  require has_another(larger, basket, first)
  require plan.is_allowed(basket) and is_best(best, larger, :least_now)
  claim best.paid(larger) <= plan.paid(basket)

  allowed_keeps_the_terms(plan, basket)
  same = Plan { first: carried_over(plan.first, larger), second: carried_over(plan.second, larger) }
  order_carries_over(plan.first, same.first, basket, first, larger)
  order_carries_over(plan.second, same.second, basket, first, larger)
  prove keeps_the_terms(same, larger)
  nothing_beats_the_best(best, same, larger, :least_now)
}

// The new one goes with just the vouchers that the first does, and the two may go on two orders.
pub proof fn another_gets_around_no_exclusion(basket: Basket, first: Voucher, larger: Basket) {
  require has_another(larger, basket, first)

  spec another = larger.vouchers[basket.vouchers.size]
  claim every i, was in basket.vouchers {
    now = larger.vouchers[i]
    fit_one_order(another, now) == fit_one_order(first, was)
      and fit_two_orders(another, now) == (was == first or fit_two_orders(first, was))
  }
}

// Any edit of the vouchers drops an exclusion of one that's gone, so the basket is taken to have
// none.
pub proof fn removing_it_leaves_the_basket_as_it_was(basket: Basket, first: Voucher) {
  require every voucher in basket.vouchers {
    every id in voucher.excludes { basket.vouchers.any(it => it.id == id) }
  }

  claim if with_another(basket, first) is some(added) { without_last(added) == basket }

  larger = with_another(basket, first) else return
  ids_are_sound(larger)
  size = basket.vouchers.size
  id = larger.vouchers[size].id
  rest = larger.vouchers[..size]
  prove larger.vouchers == rest + [larger.vouchers[size]]
  prove every it in rest { it.id != id }
  prove larger.vouchers.filter(it => it.id != id) == rest
  prove every i, was in basket.vouchers { rest[i].id == was.id }
  prove every i, was in basket.vouchers { still_held(rest[i].excludes, rest) == was.excludes } by {
    prove still_held(was.excludes, basket.vouchers) == was.excludes
    prove still_held(was.excludes, rest) == was.excludes
    prove still_held(was.excludes + [id], rest) == was.excludes
  }
}

// The steps behind the claims of `add_another`.
proof fn a_copy_fits_in(position: Size, basket: Basket) {
  require position < basket.vouchers.size

  spec before = basket.vouchers
  spec all = with_copy_of(position, before)
  spec id = next_id(before.map(it => it.id))
  claim all.size == before.size + 1 and all[before.size].id == id
  claim every it in before { it.id < id and it.name != all[before.size].name }
  claim every i, was in before { has_same_terms(all[i], was, before) }
  claim ids_match(basket.shops, basket.items, all)

  (held, ids) = (without_stale_exclusions(before), before.map(it => it.id))
  prove all.map(it => it.id) == ids + [id]
  prove are_ids(ids + [id])
  prove every i, was in before { has_same_terms(held[i], was, before) }
  prove every it in held { not it.excludes.has(id) }
  prove every it in all { has_sound_list(it, basket.items) }
}

spec fn with_another(basket: Basket, first: Voucher) -> Basket? {
  var edited = basket
  add_another(edit edited, first) catch _ { return none }
  edited
}

spec fn without_last(basket: Basket) -> Basket? {
  var edited = basket
  edited.remove_voucher(try basket.vouchers.last()) catch _ { return none }
  edited
}

// The same order, with its vouchers as the larger basket holds them.
spec fn carried_over(order: Order, larger: Basket) -> Order {
  Order { counts: order.counts, stack: order.stack.map(it => as_held(it, larger)) }
}

spec fn as_held(voucher: Voucher, larger: Basket) -> Voucher {
  larger.vouchers.first_where(it => it.id == voucher.id) else voucher
}

proof fn order_carries_over(
  order: Order,
  same: Order,
  basket: Basket,
  first: Voucher,
  larger: Basket,
) {
  require has_another(larger, basket, first)
  require order_keeps_the_terms(order, basket) and same == carried_over(order, larger)
  claim order_keeps_the_terms(same, larger) and same.bill(larger) == order.bill(basket)
  claim same.stack.size == order.stack.size
  claim every i, was in order.stack { has_same_terms(same.stack[i], was, basket.vouchers) }

  ids_are_sound(larger)
  prove every was in basket.vouchers {
    larger.vouchers.has(as_held(was, larger))
      and has_same_terms(as_held(was, larger), was, basket.vouchers)
  }

  prove every i, was in order.stack { has_same_terms(same.stack[i], was, basket.vouchers) }
  parcels = parcels_for(basket, order.counts)
  prove parcels_for(larger, order.counts) == parcels
  prove every kind: Kind { agree_on(kind, order.stack, same.stack) }
  same_vouchers_same_bill(parcels, order.stack, same.stack)
  prove every i, was in order.stack {
    spend_at_its_stage(same.stack[i], same, larger) == spend_at_its_stage(was, order, basket)
  } by {
    same_vouchers_same_spend(was, parcels, order.stack, same.stack)
  }
}
