// Turns the top-ups into advice: what each one costs, what it unlocks, and what she might add.
import ./basket { Basket, Item, Quantity, Shop }
import ./search { cheapest }
import ./top_up { TopUp, top_ups }

// One more of an item that she has listed, and the total with it.
pub data Pick { item: Item, paid: Int }

pub data Tip {
  shop: Shop,
  top_up: TopUp,
  // The least price, and the shop's shipping too if she isn't buying there yet.
  costs: Int,
  // How much lower the total is.
  gain: Int,
  // The names of the vouchers that today's plan doesn't use.
  unlocks: List<Text>,
  pick: Pick?,
}

pub fn tips_for(basket: Basket) -> List<Tip> {
  plan = cheapest(basket)
  (paid_now, in_use) = (plan.paid(basket), plan.vouchers())
  top_ups(basket, paid_now).map(top_up => {
    shop = basket.shop(top_up.shop)
    is_buying = basket.items.any(it => it.shop == shop.id and it.quantity > 0)
    Tip {
      shop,
      top_up,
      costs: top_up.least + if is_buying { 0 } else { shop.shipping },
      gain: paid_now - top_up.paid,
      unlocks: top_up.plan.vouchers().filter(it => not in_use.has(it)).map(it => it.name),
      pick: best_pick(basket, shop.id, paid_now),
    }
  })
}

fn best_pick(basket: Basket, shop: Int, paid_now: Int) -> Pick? {
  picks = basket.items.filter(it => it.shop == shop).filter_map(it => one_more(basket, it))
  picks.filter(it => it.paid < paid_now).min_by(it => it.paid)
}

// There's no pick if the basket has no room for it.
fn one_more(basket: Basket, item: Item) -> Pick? {
  more = Item { ..item, quantity: try Quantity.of(item.quantity + 1) }
  var larger = copy basket
  larger.put_item(more) catch _ { return none }
  Pick { item: more, paid: cheapest(larger).paid(larger) }
}
