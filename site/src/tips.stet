// Turns the top-ups into advice: what each one costs, what it unlocks, and what she might add.
import ./basket { Basket, Item, Quantity, Shop, ids_are_sound, new_id }
import ./credit_news { CreditNews, one_item_stands_for_all }
import ./one_order { is_one_order_total, one_order_gives }
import ./plans { Plan }
import ./search { best_plan, cheapest }
import ./top_up { TopUp, is_best_top_up, top_ups }
import ./vouchers { Voucher }

part tip_truth

// The cheapest plan for the basket as it stands, which every tip is measured from.
pub data Today { paid: Int, credit: Int, vouchers: List<Voucher> }

pub fn Today.of(basket: Basket) -> Today {
  spec now = cheapest(basket)
  claim result.paid == now.paid(basket) and result.credit == now.credit(basket)
  claim result.vouchers == now.vouchers()

  plan = cheapest(basket)
  Today { paid: plan.paid(basket), credit: plan.credit(basket), vouchers: plan.vouchers() }
}

// An item that she has listed, the same with one more piece, and the total, the saving and the
// credit with that.
pub data Suggestion {
  listed: Item,
  item: Item,
  paid: Int,
  gain: Int,
  credit: CreditNews,
  // Whether no single order gives that total.
  takes_two_orders: Bool,
}

// The advice to buy an item that she hasn't listed.
pub data NewItem {
  top_up: TopUp,
  // The least price, and the shop's shipping too if she isn't buying there yet.
  costs: Int,
  // How much lower the total is.
  gain: Int,
  // What an item at the least price does to her store credit.
  credit: CreditNews,
  // Whether no single order gives the total, with an item at the least price.
  takes_two_orders: Bool,
  // The vouchers that then lower the total, and that today's plan doesn't use.
  unlocks: List<Voucher>,
  // The "All but these" vouchers that are taken to cover it, though their real terms may not.
  must_suit: List<Voucher>,
  // The "Only these" vouchers that are taken not to cover it, though they may cover the real item.
  must_miss: List<Voucher>,
  // Whether the basket can take a new item.
  has_room: Bool,
}

// A listed item may be on a voucher's list, and so may help where no new item would.
pub data Tip { shop: Shop, new_item: NewItem?, suggestion: Suggestion? }
  where new_item is not none or suggestion is not none

// The lowest total that the tip offers, and the least price of an item that gives it.
pub fn Tip.best_offer(self) -> (Int, Int) {
  claim any offer in @offers() { offer == result }
  claim every offer in @offers() { result <= offer }

  @offers().min() else never
}

fn Tip.offers(self) -> List<(Int, Int)> {
  by_new_item = @new_item.map(it => (it.top_up.paid, Int(it.top_up.least)))
  [by_new_item, @suggestion.map(it => (it.paid, Int(it.item.price)))].filter_map(it => it)
}

// tip_truth.stet defines what these claims say, and tip_promises.stet shows what they come to for
// the shopper.
pub fn tips_for(basket: Basket) -> List<Tip> {
  claim are_tips_for(result, basket, Today.of(basket))

  // With lists, a shop where one more of a listed item would help has a tip, for the best such
  // item.
  claim every tip in result {
    is_best_suggestion(tip.suggestion, basket, tip.shop.id, Today.of(basket))
  }

  claim every shop in basket.shops {
    result.any(it => it.shop == shop)
      or has_no_lists(basket)
      or is_best_suggestion(none, basket, shop.id, Today.of(basket))
  }

  claim every i in 1..result.size { result[i - 1].best_offer() <= result[i].best_offer() }

  today = Today.of(basket)
  proof ids_are_sound(basket)
  var tips = List<Tip>()
  for position, top_up in top_ups(basket, today.paid) {
    invariant tips.all_distinct(it => it.shop.id)
    invariant every tip in tips {
      basket.shops[..position].has(tip.shop)
        and tip.is_true_of(basket, today)
        and is_best_suggestion(tip.suggestion, basket, tip.shop.id, today)
    }

    invariant every shop in basket.shops[..position] {
      tips.any(it => it.shop == shop)
        or has_no_lists(basket)
        or is_best_suggestion(none, basket, shop.id, today)
    }

    invariant every k in 0..position {
      tips.any(it => it.shop == basket.shops[k]) or is_best_top_up(none, basket, k, today.paid)
    }

    if tip_for(basket.shops[position], top_up, basket, today) is some(tip) { tips.push(tip) }
  }

  tips.sorted_by(it => it.best_offer())
}

fn tip_for(shop: Shop, top_up: TopUp?, basket: Basket, today: Today) -> Tip? {
  proved require any position, it in basket.shops {
    it == shop and is_best_top_up(top_up, basket, position, today.paid)
  }

  claim if result is some(tip) {
    tip.shop == shop and tip.is_true_of(basket, today)
  } else {
    top_up is none
  }

  claim is_best_suggestion(result?.suggestion, basket, shop.id, today)
    or (result is none and has_no_lists(basket))

  // Without lists, one more of a listed item does just what a new item at its price would.
  if top_up is none and has_no_lists(basket) { return none }

  suggestion = best_suggestion(basket, shop.id, today)
  if top_up is none and suggestion is none { return none }
  Tip { shop, new_item: top_up.map(it => new_item_for(it, basket, today)), suggestion }
}

fn has_no_lists(basket: Basket) -> Bool { not basket.wallet().any(it => it.has_list()) }

fn new_item_for(top_up: TopUp, basket: Basket, today: Today) -> NewItem {
  claim result.top_up == top_up and result.gain == today.paid - top_up.paid
  claim result.names_what_comes_in(basket, today)
  claim result.names_its_conditions(basket)
  claim result.tells_of_credit(basket, today)
  claim result.tells_of_orders(basket)

  shop = basket.shop(top_up.shop)
  is_buying = basket.items.any(it => it.shop == shop.id and it.quantity > 0)
  gain = today.paid - top_up.paid

  // Several plans may tie on the total, and the page prefers the one with the most credit. A full
  // basket can't show any of them, so there the search's own will do.
  larger = basket.with_item(Item { id: new_id, shop: top_up.shop, name: "", price: top_up.least })
  (then_used, credit) = if larger is some(it) {
    shown = cheapest(it)
    news = CreditNews.between(today.credit, shown.credit(it), gain)
    proof one_item_stands_for_all(news, basket, shop, top_up.least, today.credit, gain, it, shown)
    (shown.vouchers(), news)
  } else {
    has_cashback = basket.wallet().any(it => it.kind == :cashback)
    (top_up.plan.vouchers(), if has_cashback { CreditNews.may_change } else { CreditNews.same })
  }

  held_here = vouchers_at(top_up.shop, basket)
  NewItem {
    top_up,
    costs: top_up.least + if is_buying { 0 } else { shop.shipping },
    gain,
    credit,
    takes_two_orders: not one_order_gives(top_up.paid, basket, top_up.shop, top_up.least),
    unlocks: then_used.filter(it => it.kind != :cashback and not today.vouchers.has(it)),
    must_suit: held_here.filter(it => it.scope is :all_but(_)),
    must_miss: held_here.filter(it => it.scope is :only(_)),
    has_room: larger is not none,
  }
}

fn vouchers_at(shop: Int, basket: Basket) -> List<Voucher> {
  claim every voucher: Voucher {
    result.has(voucher) == (basket.wallet().has(voucher) and voucher.kind.reaches(shop))
  }

  basket.wallet().filter(it => it.kind.reaches(shop))
}

fn best_suggestion(basket: Basket, shop: Int, today: Today) -> Suggestion? {
  claim if result is some(suggestion) {
    suggestion.item.shop == shop and suggestion.gives_its_total(basket, today)
  }

  claim if result is some(suggestion) { suggestion.tells_of_credit(basket, today) }
  claim if result is some(suggestion) { suggestion.tells_of_orders(basket) }
  claim is_best_suggestion(result, basket, shop, today)

  listed = basket.items.filter(it => it.shop == shop)
  listed.filter_map(it => suggestion_for(basket, it, today)).min_by(it => it.paid)
}

// There's no suggestion if the basket has no room for it, or if it doesn't lower the total.
fn suggestion_for(basket: Basket, item: Item, today: Today) -> Suggestion? {
  claim if result is some(suggestion) and basket.items.has(item) {
    suggestion.item.shop == item.shop and suggestion.gives_its_total(basket, today)
  }

  claim if result is some(suggestion) { suggestion.tells_of_credit(basket, today) }
  claim if result is some(suggestion) { suggestion.tells_of_orders(basket) }
  claim if result is some(suggestion) {
    total_with_one_more(basket, item) == suggestion.paid
  } else {
    (total_with_one_more(basket, item) else today.paid) >= today.paid
  }

  more = Item { ..item, quantity: try Quantity.of(item.quantity + 1) }
  larger = try basket.with_item(more, seen: item)
  shown = cheapest(larger)
  paid = shown.paid(larger)
  gain = today.paid - paid
  if gain <= 0 { return none }
  credit = CreditNews.between(today.credit, shown.credit(larger), gain)

  // A split may only have won on credit.
  takes_two_orders = shown.is_split() and best_plan(larger, :one_order)?.paid(larger) != paid
  Suggestion { listed: item, item: more, paid, gain, credit, takes_two_orders }
}
