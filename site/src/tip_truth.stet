// What it means for a tip to be true. None of this runs, and it's worded apart from the code in
// tips.stet, which is proved to meet it.
part of tips

// Each tip has its shop's best top-up, and a shop has no tip only if it has no top-up.
pub spec fn are_tips_for(tips: [Tip], basket: Basket, today: Today) -> Bool {
  tips.all_distinct(it => it.shop.id)
    and (every tip in tips { tip.is_true_of(basket, today) })
    and every position, shop in basket.shops {
      tips.any(it => it.shop == shop) or is_best_top_up(none, basket, position, today.paid)
    }
}

pub spec fn Tip.is_true_of(self, basket: Basket, today: Today) -> Bool {
  opaque
  (any position, shop in basket.shops {
    shop == @shop and is_best_top_up(@new_item?.top_up, basket, position, today.paid)
  })
    and (if @new_item is some(it) { it.is_true_of(basket, today) } else { true })
    and if @suggestion is some(it) {
      it.item.shop == @shop.id and it.is_true_of(basket, today)
    } else {
      true
    }
}

spec fn NewItem.is_true_of(self, basket: Basket, today: Today) -> Bool {
  @gain == today.paid - @top_up.paid
    and @names_what_comes_in(basket, today)
    and @names_its_conditions(basket)
    and @tells_of_credit(basket, today)
    and @tells_of_orders(basket)
}

// Once she adds its item, the page shows a plan. The tip names just the vouchers that are new in
// that plan, apart from cashback, which is no part of the saving.
spec fn NewItem.names_what_comes_in(self, basket: Basket, today: Today) -> Bool {
  opaque
  item = Item { id: new_id, shop: @top_up.shop, name: "", price: @top_up.least }
  larger = basket.with_item(item) else return true
  shown = cheapest(larger).vouchers()
  every voucher: Voucher {
    @unlocks.has(voucher)
      == (shown.has(voucher) and not today.vouchers.has(voucher) and voucher.kind != :cashback)
  }
}

// Wherever a list could decide whether a voucher covers the item, the tip says which way it's
// taken.
spec fn NewItem.names_its_conditions(self, basket: Basket) -> Bool {
  opaque
  every voucher: Voucher {
    applies = basket.vouchers.has(voucher)
      and voucher.is_on
      and if voucher.kind is :shop(id) { id == @top_up.shop } else { true }

    @must_suit.has(voucher) == (applies and voucher.scope is :all_but(_))
      and @must_miss.has(voucher) == (applies and voucher.scope is :only(_))
  }
}

// It tells of the plan that the page shows once the item is added. With no room for a new item
// there's no such plan, so the tip gives no figure.
spec fn NewItem.tells_of_credit(self, basket: Basket, today: Today) -> Bool {
  opaque
  item = Item { id: new_id, shop: @top_up.shop, name: "", price: @top_up.least }
  if @has_room != (basket.with_item(item) is not none) { return false }
  if @has_room {
    @credit.is_true_of_new_item(basket, @top_up.shop, @top_up.least, today.credit, @gain)
  } else if basket.vouchers.any(it => it.is_on and it.kind == :cashback) {
    @credit == :may_change
  } else {
    @credit == :same
  }
}

// It says "two orders" just when no single order gives its total.
pub spec fn NewItem.tells_of_orders(self, basket: Basket) -> Bool {
  @takes_two_orders == not is_one_order_total(@top_up.paid, basket, @top_up.shop, @top_up.least)
}

spec fn Suggestion.is_true_of(self, basket: Basket, today: Today) -> Bool {
  @gives_its_total(basket, today) and @tells_of_credit(basket, today) and @tells_of_orders(basket)
}

// It's one more of a listed item, and putting it in the basket gives the total that's promised.
spec fn Suggestion.gives_its_total(self, basket: Basket, today: Today) -> Bool {
  opaque
  basket.items.has(@listed)
    and @item.quantity == @listed.quantity + 1
    and @listed == Item { ..@item, quantity: @listed.quantity }
    and basket.with_item(@item, seen: @listed) is some(larger)
    and @paid == cheapest(larger).paid(larger)
    and @gain == today.paid - @paid
    and @gain > 0
}

spec fn Suggestion.tells_of_credit(self, basket: Basket, today: Today) -> Bool {
  opaque
  basket.with_item(@item, seen: @listed) is some(larger)
    and @credit.is_true_of(
      today.credit,
      cheapest(larger).credit(larger),
      today.paid - cheapest(larger).paid(larger),
    )
}

spec fn Suggestion.tells_of_orders(self, basket: Basket) -> Bool {
  opaque
  basket.with_item(@item, seen: @listed) is some(larger)
    and @takes_two_orders == every plan: Plan {
      if plan.is_allowed(larger) and plan.paid(larger) == @paid { plan.is_split() }
    }
}

// No other piece that the basket has room for lowers the total more, or at all if there's no
// suggestion.
spec fn is_best_suggestion(
  suggestion: Suggestion?,
  basket: Basket,
  shop: Int,
  today: Today,
) -> Bool {
  opaque
  every item in basket.items {
    if item.shop == shop and total_with_one_more(basket, item) is some(paid) and paid < today.paid {
      suggestion is some(best) and best.paid <= paid
    }
  }
}

spec fn total_with_one_more(basket: Basket, item: Item) -> Int? {
  opaque
  more = Item { ..item, quantity: try Quantity.of(item.quantity + 1) }
  larger = try basket.with_item(more, seen: item)
  cheapest(larger).paid(larger)
}
