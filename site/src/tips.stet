// Turns the top-ups into advice: what each one costs, what it unlocks, and what she might add.
import ./basket { Basket, Item, Quantity, Shop, ids_are_sound, new_id }
import ./credit_news { CreditNews, one_item_stands_for_all }
import ./vouchers { Voucher }
import ./one_order { is_one_order_total, one_order_gives }
import ./plans { Plan }
import ./search { best_plan, cheapest }
import ./top_up { TopUp, is_best_top_up, top_ups }

// An item that she has listed, the same with one more piece, and the total, the saving and the
// credit with that.
pub data Suggestion {
  listed: Item,
  item: Item,
  paid: Int,
  gain: Int,
  credit: CreditNews,
  // Whether no single order gives that total.
  takes_two_orders: Bool,
}

// The advice to buy an item that she hasn't listed.
pub data NewItem {
  top_up: TopUp,
  // The least price, and the shop's shipping too if she isn't buying there yet.
  costs: Int,
  // How much lower the total is.
  gain: Int,
  // What an item at the least price does to her store credit.
  credit: CreditNews,
  // Whether no single order gives the total, with an item at the least price.
  takes_two_orders: Bool,
  // The vouchers that then lower the total, and that today's plan doesn't use.
  unlocks: List<Voucher>,
  // The "All but these" vouchers that are taken to cover it, though their real terms may not.
  must_suit: List<Voucher>,
  // The "Only these" vouchers that are taken not to cover it, though they may cover the real item.
  must_miss: List<Voucher>,
  // Whether the basket can take a new item.
  has_room: Bool,
}

// A listed item may be on a voucher's list, and so may help where no new item would.
pub data Tip { shop: Shop, new_item: NewItem?, suggestion: Suggestion? }
  where new_item is not none or suggestion is not none

// The lowest total that the tip offers, and the least price of an item that gives it.
pub fn Tip.best_offer(self) -> (Int, Int) {
  claim any offer in @offers() { offer == result }
  claim every offer in @offers() { result <= offer }

  @offers().min() else never
}

fn Tip.offers(self) -> List<(Int, Int)> {
  by_new_item = @new_item.map(it => (it.top_up.paid, Int(it.top_up.least)))
  [by_new_item, @suggestion.map(it => (it.paid, Int(it.item.price)))].filter_map(it => it)
}

// tip_promises.stet says what these claims come to for the shopper.
pub fn tips_for(basket: Basket) -> List<Tip> {
  spec now = cheapest(basket)
  claim are_tips_for(result, basket, now.paid(basket))
  claim every tip in result {
    tip.tells_the_rest(basket, now.paid(basket), now.credit(basket), now.vouchers())
  }

  // With lists, a shop where one more of a listed item would help has a tip, for the best such
  // item.
  claim every tip in result {
    is_best_suggestion(tip.suggestion, basket, tip.shop.id, now.paid(basket))
  }

  claim every shop in basket.shops {
    result.any(it => it.shop == shop)
      or has_no_lists(basket)
      or is_best_suggestion(none, basket, shop.id, now.paid(basket))
  }

  claim every i in 1..result.size { result[i - 1].best_offer() <= result[i].best_offer() }

  plan = cheapest(basket)
  (paid_now, credit_now, in_use) = (plan.paid(basket), plan.credit(basket), plan.vouchers())
  proof ids_are_sound(basket)
  var tips = List<Tip>()
  for position, top_up in top_ups(basket, paid_now) {
    invariant tips.all_distinct(it => it.shop.id)
    invariant every tip in tips {
      basket.shops[..position].has(tip.shop)
        and tip.is_true_of(basket, paid_now)
        and tip.tells_the_rest(basket, paid_now, credit_now, in_use)
        and is_best_suggestion(tip.suggestion, basket, tip.shop.id, paid_now)
    }

    invariant every shop in basket.shops[..position] {
      tips.any(it => it.shop == shop)
        or has_no_lists(basket)
        or is_best_suggestion(none, basket, shop.id, paid_now)
    }

    invariant every k in 0..position {
      tips.any(it => it.shop == basket.shops[k]) or is_best_top_up(none, basket, k, paid_now)
    }

    if tip_for(basket.shops[position], top_up, basket, paid_now, credit_now, in_use) is some(tip) {
      tips.push(tip)
    }
  }

  tips.sorted_by(it => it.best_offer())
}

// Each tip has its shop's best top-up, and a shop has no tip only if it has no top-up.
pub spec fn are_tips_for(tips: [Tip], basket: Basket, paid_now: Int) -> Bool {
  tips.all_distinct(it => it.shop.id)
    and (every tip in tips { tip.is_true_of(basket, paid_now) })
    and every position, shop in basket.shops {
      tips.any(it => it.shop == shop) or is_best_top_up(none, basket, position, paid_now)
    }
}

pub spec fn Tip.is_true_of(self, basket: Basket, paid_now: Int) -> Bool {
  opaque
  (any position, shop in basket.shops {
    shop == @shop and is_best_top_up(@new_item?.top_up, basket, position, paid_now)
  })
    and (if @new_item is some(it) { it.gain == paid_now - it.top_up.paid } else { true })
    and if @suggestion is some(it) {
      it.item.shop == @shop.id and it.is_true_of(basket, paid_now)
    } else {
      true
    }
}

spec fn Tip.tells_the_rest(
  self,
  basket: Basket,
  paid_now: Int,
  credit_now: Int,
  in_use: [Voucher],
) -> Bool {
  opaque
  (if @new_item is some(it) {
    it.names_what_comes_in(basket, in_use)
      and it.names_its_conditions(basket)
      and it.tells_of_credit(basket, credit_now)
      and it.tells_of_orders(basket)
  } else {
    true
  })
    and if @suggestion is some(it) {
      it.tells_of_credit(basket, paid_now, credit_now) and it.tells_of_orders(basket)
    } else {
      true
    }
}

// Wherever a list could decide whether a voucher covers the item, the tip says which way it's
// taken.
spec fn NewItem.names_its_conditions(self, basket: Basket) -> Bool {
  opaque
  every voucher: Voucher {
    applies = basket.vouchers.has(voucher)
      and voucher.is_on
      and if voucher.kind is :shop(id) { id == @top_up.shop } else { true }

    @must_suit.has(voucher) == (applies and voucher.scope is :all_but(_))
      and @must_miss.has(voucher) == (applies and voucher.scope is :only(_))
  }
}

// Once she adds its item, the page shows a plan. The tip names just the vouchers that are new in
// that plan, apart from cashback, which is no part of the saving.
spec fn NewItem.names_what_comes_in(self, basket: Basket, in_use: [Voucher]) -> Bool {
  opaque
  item = Item { id: new_id, shop: @top_up.shop, name: "", price: @top_up.least }
  larger = basket.with_item(item) else return true
  shown = cheapest(larger).vouchers()
  every voucher: Voucher {
    @unlocks.has(voucher)
      == (shown.has(voucher) and not in_use.has(voucher) and voucher.kind != :cashback)
  }
}

// A new item and a listed one each tell of the plan that the page shows once that's added. With no
// room for a new item there's no such plan, so the tip gives no figure.
pub spec fn NewItem.tells_of_credit(self, basket: Basket, credit_now: Int) -> Bool {
  opaque
  item = Item { id: new_id, shop: @top_up.shop, name: "", price: @top_up.least }
  if @has_room != (basket.with_item(item) is not none) { return false }
  if @has_room {
    @credit.is_true_of_new_item(basket, @top_up.shop, @top_up.least, credit_now, @gain)
  } else if basket.vouchers.any(it => it.is_on and it.kind == :cashback) {
    @credit == :may_change
  } else {
    @credit == :same
  }
}

pub spec fn Suggestion.tells_of_credit(
  self,
  basket: Basket,
  paid_now: Int,
  credit_now: Int,
) -> Bool {
  opaque
  basket.with_item(@item, seen: @listed) is some(larger)
    and @credit.is_true_of(
      credit_now,
      cheapest(larger).credit(larger),
      paid_now - cheapest(larger).paid(larger),
    )
}

// A new item and a listed one each say "two orders" just when no single order gives their total.
pub spec fn NewItem.tells_of_orders(self, basket: Basket) -> Bool {
  @takes_two_orders == not is_one_order_total(@top_up.paid, basket, @top_up.shop, @top_up.least)
}

spec fn Suggestion.tells_of_orders(self, basket: Basket) -> Bool {
  opaque
  basket.with_item(@item, seen: @listed) is some(larger)
    and @takes_two_orders == every plan: Plan {
      if plan.is_allowed(larger) and plan.paid(larger) == @paid { plan.is_split() }
    }
}

// It's one more of a listed item, and putting it in the basket gives the total that's promised.
pub spec fn Suggestion.is_true_of(self, basket: Basket, paid_now: Int) -> Bool {
  opaque
  basket.items.has(@listed)
    and @item.quantity == @listed.quantity + 1
    and @listed == Item { ..@item, quantity: @listed.quantity }
    and basket.with_item(@item, seen: @listed) is some(larger)
    and @paid == cheapest(larger).paid(larger)
    and @gain == paid_now - @paid
    and @gain > 0
}

// No other piece that the basket has room for lowers the total more, or at all if there's no
// suggestion.
spec fn is_best_suggestion(
  suggestion: Suggestion?,
  basket: Basket,
  shop: Int,
  paid_now: Int,
) -> Bool {
  opaque
  every item in basket.items {
    if item.shop == shop and total_with_one_more(basket, item) is some(paid) and paid < paid_now {
      suggestion is some(best) and best.paid <= paid
    }
  }
}

spec fn total_with_one_more(basket: Basket, item: Item) -> Int? {
  opaque
  more = Item { ..item, quantity: try Quantity.of(item.quantity + 1) }
  larger = try basket.with_item(more, seen: item)
  cheapest(larger).paid(larger)
}

fn tip_for(
  shop: Shop,
  top_up: TopUp?,
  basket: Basket,
  paid_now: Int,
  credit_now: Int,
  in_use: [Voucher],
) -> Tip? {
  proved require any position, it in basket.shops {
    it == shop and is_best_top_up(top_up, basket, position, paid_now)
  }

  claim if result is some(tip) {
    tip.shop == shop
      and tip.is_true_of(basket, paid_now)
      and tip.tells_the_rest(basket, paid_now, credit_now, in_use)
  } else {
    top_up is none
  }

  claim is_best_suggestion(result?.suggestion, basket, shop.id, paid_now)
    or (result is none and has_no_lists(basket))

  // Without lists, one more of a listed item does just what a new item at its price would.
  if top_up is none and has_no_lists(basket) { return none }

  suggestion = best_suggestion(basket, shop.id, paid_now, credit_now)
  if top_up is none and suggestion is none { return none }
  Tip {
    shop,
    new_item: top_up.map(it => new_item_for(it, basket, paid_now, credit_now, in_use)),
    suggestion,
  }
}

fn has_no_lists(basket: Basket) -> Bool { not basket.wallet().any(it => it.has_list()) }

fn new_item_for(
  top_up: TopUp,
  basket: Basket,
  paid_now: Int,
  credit_now: Int,
  in_use: [Voucher],
) -> NewItem {
  claim result.top_up == top_up and result.gain == paid_now - top_up.paid
  claim result.names_what_comes_in(basket, in_use)
  claim result.names_its_conditions(basket)
  claim result.tells_of_credit(basket, credit_now)
  claim result.tells_of_orders(basket)

  shop = basket.shop(top_up.shop)
  is_buying = basket.items.any(it => it.shop == shop.id and it.quantity > 0)
  gain = paid_now - top_up.paid

  // Several plans may tie on the total, and the page prefers the one with the most credit. A full
  // basket can't show any of them, so there the search's own will do.
  larger = basket.with_item(Item { id: new_id, shop: top_up.shop, name: "", price: top_up.least })
  (then_used, credit) = if larger is some(it) {
    shown = cheapest(it)
    news = CreditNews.between(credit_now, shown.credit(it), gain)
    proof one_item_stands_for_all(news, basket, shop, top_up.least, credit_now, gain, it, shown)
    (shown.vouchers(), news)
  } else {
    has_cashback = basket.wallet().any(it => it.kind == :cashback)
    (top_up.plan.vouchers(), if has_cashback { CreditNews.may_change } else { CreditNews.same })
  }

  held_here = vouchers_at(top_up.shop, basket)
  NewItem {
    top_up,
    costs: top_up.least + if is_buying { 0 } else { shop.shipping },
    gain,
    credit,
    takes_two_orders: not one_order_gives(top_up.paid, basket, top_up.shop, top_up.least),
    unlocks: then_used.filter(it => it.kind != :cashback and not in_use.has(it)),
    must_suit: held_here.filter(it => it.scope is :all_but(_)),
    must_miss: held_here.filter(it => it.scope is :only(_)),
    has_room: larger is not none,
  }
}

fn vouchers_at(shop: Int, basket: Basket) -> List<Voucher> {
  claim every voucher: Voucher {
    result.has(voucher) == (basket.wallet().has(voucher) and voucher.kind.reaches(shop))
  }

  basket.wallet().filter(it => it.kind.reaches(shop))
}

fn best_suggestion(basket: Basket, shop: Int, paid_now: Int, credit_now: Int) -> Suggestion? {
  claim if result is some(suggestion) {
    suggestion.item.shop == shop and suggestion.is_true_of(basket, paid_now)
  }

  claim if result is some(suggestion) { suggestion.tells_of_credit(basket, paid_now, credit_now) }
  claim if result is some(suggestion) { suggestion.tells_of_orders(basket) }
  claim is_best_suggestion(result, basket, shop, paid_now)

  listed = basket.items.filter(it => it.shop == shop)
  listed.filter_map(it => suggestion_for(basket, it, paid_now, credit_now)).min_by(it => it.paid)
}

// There's no suggestion if the basket has no room for it, or if it doesn't lower the total.
fn suggestion_for(basket: Basket, item: Item, paid_now: Int, credit_now: Int) -> Suggestion? {
  claim if result is some(suggestion) and basket.items.has(item) {
    suggestion.item.shop == item.shop and suggestion.is_true_of(basket, paid_now)
  }

  claim if result is some(suggestion) { suggestion.tells_of_credit(basket, paid_now, credit_now) }
  claim if result is some(suggestion) { suggestion.tells_of_orders(basket) }
  claim if result is some(suggestion) {
    total_with_one_more(basket, item) == suggestion.paid
  } else {
    (total_with_one_more(basket, item) else paid_now) >= paid_now
  }

  more = Item { ..item, quantity: try Quantity.of(item.quantity + 1) }
  larger = try basket.with_item(more, seen: item)
  shown = cheapest(larger)
  paid = shown.paid(larger)
  gain = paid_now - paid
  if gain <= 0 { return none }
  credit = CreditNews.between(credit_now, shown.credit(larger), gain)

  // A split may only have won on credit.
  takes_two_orders = shown.is_split() and best_plan(larger, :one_order)?.paid(larger) != paid
  Suggestion { listed: item, item: more, paid, gain, credit, takes_two_orders }
}
