// Turns the top-ups into advice: what each one costs, what it unlocks, and what she might add.
import ./basket { Basket, Item, Quantity, Shop, new_id }
import ./credit_news { CreditNews, one_item_stands_for_all }
import ./vouchers { Voucher }
import ./search { cheapest }
import ./top_up { TopUp, are_top_ups_of, top_ups }

// An item that she has listed, the same with one more piece, and the total and the credit with
// that.
pub data Pick { listed: Item, item: Item, paid: Int, credit: CreditNews }

pub data Tip {
  shop: Shop,
  top_up: TopUp,
  // The least price, and the shop's shipping too if she isn't buying there yet.
  costs: Int,
  // How much lower the total is.
  gain: Int,
  // What an item at the least price does to her store credit.
  credit: CreditNews,
  // The vouchers that then lower the total, and that today's plan doesn't use.
  unlocks: List<Voucher>,
  pick: Pick?,
  // Whether the basket can take a new item.
  has_room: Bool,
}

// tip_promises.stet says what these claims come to for the shopper.
pub fn tips_for(basket: Basket) -> List<Tip> {
  claim are_tips_for(result, basket, cheapest(basket).paid(basket))
  claim every tip in result { tip.names_what_comes_in(basket, cheapest(basket).vouchers()) }
  claim every tip in result {
    tip.tells_of_credit(basket, cheapest(basket).paid(basket), cheapest(basket).credit(basket))
  }

  plan = cheapest(basket)
  (paid_now, credit_now, in_use) = (plan.paid(basket), plan.credit(basket), plan.vouchers())
  found = top_ups(basket, paid_now)
  tips = found.map(it => tip_for(it, basket, paid_now, credit_now, in_use))
  prove tips.map(it => it.top_up) == found
  tips
}

pub spec fn are_tips_for(tips: [Tip], basket: Basket, paid_now: Int) -> Bool {
  are_top_ups_of(tips.map(it => it.top_up), basket, paid_now)
    and every tip in tips { tip.is_true_of(basket, paid_now) }
}

pub spec fn Tip.is_true_of(self, basket: Basket, paid_now: Int) -> Bool {
  basket.shops.has(@shop)
    and @shop.id == @top_up.shop
    and @gain == paid_now - @top_up.paid
    and if @pick is some(pick) {
      pick.item.shop == @shop.id and pick.paid < paid_now and pick.is_true_of(basket)
    } else {
      true
    }
}

// Once she adds its item, the page shows a plan. The tip names just the vouchers that are new in
// that plan, apart from cashback, which is no part of the saving.
spec fn Tip.names_what_comes_in(self, basket: Basket, in_use: [Voucher]) -> Bool {
  opaque
  item = Item { id: new_id, shop: @shop.id, name: "", price: @top_up.least }
  larger = with_item(basket, item) else return true
  shown = cheapest(larger).vouchers()
  every voucher: Voucher {
    @unlocks.has(voucher)
      == (shown.has(voucher) and not in_use.has(voucher) and voucher.kind != :cashback)
  }
}

// The tip, and any item that it suggests, each tell of the plan that the page shows once that's
// added. With no room for a new item there's no such plan, so the tip gives no figure.
pub spec fn Tip.tells_of_credit(self, basket: Basket, paid_now: Int, credit_now: Int) -> Bool {
  opaque
  item = Item { id: new_id, shop: @shop.id, name: "", price: @top_up.least }
  if @has_room != (with_item(basket, item) is not none) { return false }
  is_told = if @has_room {
    @credit.is_true_of_new_item(basket, @shop.id, @top_up.least, credit_now, @gain)
  } else if basket.vouchers.any(it => it.is_on and it.kind == :cashback) {
    @credit == :may_change
  } else {
    @credit == :same
  }

  is_told
    and if @pick is some(pick) { pick.tells_of_credit(basket, paid_now, credit_now) } else { true }
}

pub spec fn Pick.tells_of_credit(self, basket: Basket, paid_now: Int, credit_now: Int) -> Bool {
  opaque
  with_item(basket, @item, seen: @listed) is some(larger)
    and @credit.is_true_of(
      credit_now,
      cheapest(larger).credit(larger),
      paid_now - cheapest(larger).paid(larger),
    )
}

// It's one more of a listed item, and putting it in the basket gives the total that's promised.
pub spec fn Pick.is_true_of(self, basket: Basket) -> Bool {
  opaque
  basket.items.has(@listed)
    and @item.quantity == @listed.quantity + 1
    and @listed == Item { ..@item, quantity: @listed.quantity }
    and with_item(basket, @item, seen: @listed) is some(larger)
    and @paid == cheapest(larger).paid(larger)
}

fn tip_for(
  top_up: TopUp,
  basket: Basket,
  paid_now: Int,
  credit_now: Int,
  in_use: [Voucher],
) -> Tip {
  claim result.top_up == top_up and result.is_true_of(basket, paid_now)
  claim result.names_what_comes_in(basket, in_use)
  claim result.tells_of_credit(basket, paid_now, credit_now)

  shop = basket.shop(top_up.shop)
  is_buying = basket.items.any(it => it.shop == shop.id and it.quantity > 0)
  gain = paid_now - top_up.paid

  // Several plans may tie on the total, and the page prefers the one with the most credit. A full
  // basket can't show any of them, so there the search's own will do.
  larger = with_item(basket, Item { id: new_id, shop: shop.id, name: "", price: top_up.least })
  (then_used, credit) = if larger is some(it) {
    shown = cheapest(it)
    news = CreditNews.between(credit_now, shown.credit(it), gain)
    proof one_item_stands_for_all(news, basket, shop, top_up.least, credit_now, gain, it, shown)
    (shown.vouchers(), news)
  } else {
    has_cashback = basket.wallet().any(it => it.kind == :cashback)
    (top_up.plan.vouchers(), if has_cashback { CreditNews.may_change } else { CreditNews.same })
  }

  Tip {
    shop,
    top_up,
    costs: top_up.least + if is_buying { 0 } else { shop.shipping },
    gain,
    credit,
    unlocks: then_used.filter(it => it.kind != :cashback and not in_use.has(it)),
    pick: best_pick(basket, shop.id, paid_now, credit_now),
    has_room: larger is not none,
  }
}

fn best_pick(basket: Basket, shop: Int, paid_now: Int, credit_now: Int) -> Pick? {
  claim if result is some(pick) {
    pick.item.shop == shop and pick.paid < paid_now and pick.is_true_of(basket)
  }

  claim if result is some(pick) { pick.tells_of_credit(basket, paid_now, credit_now) }

  listed = basket.items.filter(it => it.shop == shop)
  picks = listed.filter_map(it => one_more(basket, it, paid_now, credit_now))
  picks.filter(it => it.paid < paid_now).min_by(it => it.paid)
}

// There's no pick if the basket has no room for it.
fn one_more(basket: Basket, item: Item, paid_now: Int, credit_now: Int) -> Pick? {
  claim if result is some(pick) and basket.items.has(item) {
    pick.item.shop == item.shop and pick.is_true_of(basket)
  }

  claim if result is some(pick) { pick.tells_of_credit(basket, paid_now, credit_now) }

  more = Item { ..item, quantity: try Quantity.of(item.quantity + 1) }
  larger = try with_item(basket, more, seen: item)
  shown = cheapest(larger)
  paid = shown.paid(larger)
  credit = CreditNews.between(credit_now, shown.credit(larger), paid_now - paid)
  Pick { listed: item, item: more, paid, credit }
}

pub fn with_item(basket: Basket, item: Item, seen: Item? = none) -> Basket? {
  var larger = copy basket
  larger.put_item(item, seen: seen) catch _ { return none }
  larger
}
