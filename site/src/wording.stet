// Words that several views share.
import ./basket { Basket, Item, Refusal, max_items, max_shops, max_vouchers }
import ./rupiah { rp }
import ./vouchers { Kind, Voucher }

// The style sheets color a voucher by this name.
pub table tone(kind: Kind) -> Literal {
  :shop(_)  => "shop"
  :discount => "discount"
  :shipping => "shipping"
  :cashback => "cashback"
}

// Such as "25% off, up to Rp50.000".
pub fn reward_of(voucher: Voucher) -> Text {
  what = match voucher.kind {
    :shop(_) | :discount => "off"
    :shipping => "off shipping"
    :cashback => "back as credit"
  }

  match voucher.reward {
    :flat(amount) => "{rp(amount)} {what}"
    :percent(rate, none) => "{rate}% {what}"
    :percent(rate, some(cap)) => "{rate}% {what}, up to {rp(cap)}"
  }
}

// Such as "Min. Rp200.000 after shop vouchers".
pub fn minimum_of(voucher: Voucher, basket: Basket) -> Text {
  if voucher.minimum > 0 {
    return "Min. {rp(voucher.minimum)} {stage_of(voucher, basket)}"
  }

  if voucher.kind is :shop(_) { "Any spend {stage_of(voucher, basket)}" } else { "Any spend" }
}

pub fn stage_of(voucher: Voucher, basket: Basket) -> Text {
  if voucher.kind is :shop(id) { "at {basket.shop(id).name}" } else { voucher.stage.words }
}

// An item's name, with its shop's if another shop has an item of that name.
pub fn name_of(item: Item, basket: Basket) -> Text {
  is_shared = basket.items.any(it => it.name == item.name and it.shop != item.shop)
  if is_shared { "{item.name} ({basket.shop(item.shop).name})" } else { item.name }
}

pub fn names_of(items: [Item], basket: Basket) -> Text {
  items.map(it => name_of(it, basket)).join(", ")
}

// Such as "On all but Pulsa". There's nothing to say of a voucher that has no list.
pub fn list_of(voucher: Voucher, basket: Basket) -> Text? {
  names = names_of(basket.items.filter(it => voucher.scope.named().has(it.id)), basket)
  match voucher.scope {
    :all_items => none
    :only([]) => "Covers nothing, since its items are gone"
    :only(_) => "Only on {names}"
    :all_but(_) => "On all but {names}"
  }
}

pub fn exclusions_of(voucher: Voucher, basket: Basket) -> Text {
  names = basket.vouchers.filter(it => voucher.excludes.has(it.id)).map(it => it.name).join(" or ")
  match voucher.reach {
    :same_order => "Not in an order with {names}"
    :both_orders => "Not with {names}, even in separate orders"
  }
}

pub fn refusal_of(refusal: Refusal) -> Text {
  match refusal {
    :too_many_shops => "There's room for only {max_shops} shops."
    :too_many_items => "There's room for only {max_items} items."
    :too_many_vouchers => "There's room for only {max_vouchers} vouchers."
    :too_many_splits => "That's too many ways to split the basket to try them all. "
      + "Enter things that should stay together as one item."
    // No form sends what's mismatched, as the claims of `finish` show. A button can, if another tab
    // has removed its entry and this one hasn't yet heard. Then that entry's shop has gone too, or
    // else an item on its list, which has no words of its own.
    :shop_is_gone | :mismatched => "That shop is no longer in the basket."
    :changed_meanwhile =>
      "That was changed or replaced while this form was open. Cancel, and open it again."
  }
}
