// Shows that a dearer top-up never lowers an order's total or any voucher's spend, to the very
// rupiah. The rounding of shares was chosen to make that so.
import ./bill { bill_for }
import ./parcels { Group, Parcel, Parcels, left_in, left_of_all }
import ./shares { others_draw_off_a_share, share_grows_slower, worth_grows_slower }
import ./stages { after_discount_in, after_shop_in, listed_under, shipping_in, spend_for }
import ./vouchers { Scope, Voucher, voucher_of }

// The orders are the same, except that a parcel's last item may cost more.
pub spec fn is_dearer(dear: Parcels, cheap: Parcels) -> Bool {
  dear.size == cheap.size
    and every k in 0..dear.size { dear[k] == cheap[k] or ends_dearer(dear[k], cheap[k]) }
}

pub spec fn ends_dearer(dear: Parcel, cheap: Parcel) -> Bool {
  opaque
  last = cheap.lots.size - 1
  dear.shop == cheap.shop
    and dear.shipping == cheap.shipping
    and dear.lots.size == cheap.lots.size
    and last >= 0
    and dear.lots[..last] == cheap.lots[..last]
    and dear.lots[last].item == cheap.lots[last].item
    and dear.lots[last].price >= cheap.lots[last].price
}

pub proof fn total_rises(cheap: Parcels, dear: Parcels, stack: [Voucher]) {
  require is_dearer(dear, cheap)

  spec before = bill_for(cheap, stack)
  spec after = bill_for(dear, stack)
  claim after_discount_in(:all_items, cheap, stack) <= after_discount_in(:all_items, dear, stack)
  claim before.paid() <= after.paid()

  same_shipping(voucher_of(stack, :shipping)?.scope else Scope.all_items, cheap, dear)
  after_shop_rises(:all_items, cheap, dear, stack)
  discount = voucher_of(stack, :discount) else return
  after_shop_rises(discount.scope, cheap, dear, stack)
  worth_grows_slower(
    discount.reward,
    after_shop_in(discount.scope, cheap, stack),
    after_shop_in(discount.scope, dear, stack),
  )
}

pub proof fn spend_rises(voucher: Voucher, cheap: Parcels, dear: Parcels, stack: [Voucher]) {
  require is_dearer(dear, cheap)
  claim listed_under(voucher, cheap) <= listed_under(voucher, dear)
  claim spend_for(voucher, cheap, stack) <= spend_for(voucher, dear, stack)

  prove every k in 0..dear.size {
    dear[k].shop == cheap[k].shop
      and cheap[k].listed_in(voucher.scope) <= dear[k].listed_in(voucher.scope)
  }

  after_shop_rises(voucher.scope, cheap, dear, stack)
  after_discount_rises(voucher.scope, cheap, dear, stack)
}

proof fn same_shipping(scope: Scope, cheap: Parcels, dear: Parcels) {
  require is_dearer(dear, cheap)

  spec fees = cheap.sum(it => Int(it.shipping))
  claim fees == dear.sum(it => Int(it.shipping))
  claim shipping_in(scope, cheap) == shipping_in(scope, dear)

  prove every k in 0..dear.size {
    dear[k].shipping == cheap[k].shipping
      and (cheap[k].listed_in(scope) > 0) == (dear[k].listed_in(scope) > 0)
  }
}

proof fn after_discount_rises(scope: Scope, cheap: Parcels, dear: Parcels, stack: [Voucher]) {
  require is_dearer(dear, cheap)
  claim after_discount_in(scope, cheap, stack) <= after_discount_in(scope, dear, stack)

  total_rises(cheap, dear, stack)
  discount = voucher_of(stack, :discount) else return
  inside = Group { scope, side: :inside(discount.scope) }

  // Neither group has less left than it had, and the one inside keeps no less after its share.
  left_rises(inside, cheap, dear, stack)
  left_rises(Group { scope, side: :outside(discount.scope) }, cheap, dear, stack)

  low = after_shop_in(discount.scope, cheap, stack)
  high = after_shop_in(discount.scope, dear, stack)
  (small, large) =
    (min(left_in(inside, cheap, stack), low), min(left_in(inside, dear, stack), high))
  others_draw_off_a_share(discount.reward, small, low, high)
  share_grows_slower(discount.reward, small, large, high)
}

proof fn after_shop_rises(scope: Scope, cheap: Parcels, dear: Parcels, stack: [Voucher]) {
  require is_dearer(dear, cheap)
  claim 0
    <= after_shop_in(scope, dear, stack) - after_shop_in(scope, cheap, stack)
    <= left_of_all(dear, stack) - left_of_all(cheap, stack)

  left_rises(Group { scope }, cheap, dear, stack)
}

// What's left of a group never falls, and rises by no more than what's left of the whole order.
proof fn left_rises(group: Group, cheap: Parcels, dear: Parcels, stack: [Voucher]) {
  require is_dearer(dear, cheap)
  claim 0
    <= left_in(group, dear, stack) - left_in(group, cheap, stack)
    <= left_of_all(dear, stack) - left_of_all(cheap, stack)

  if dear.size == 0 { return }
  last = dear.size - 1
  left_rises(group, cheap[..last], dear[..last], stack)
  if dear[last] != cheap[last] { parcel_rises(group, cheap[last], dear[last], stack) }
}

proof fn parcel_rises(group: Group, cheap: Parcel, dear: Parcel, stack: [Voucher]) {
  require ends_dearer(dear, cheap)
  claim 0
    <= dear.left_in(group, stack) - cheap.left_in(group, stack)
    <= (dear.goods - dear.taken_off(stack)) - (cheap.goods - cheap.taken_off(stack))

  item = cheap.lots[cheap.lots.size - 1].item
  prices_rise(:all_items, group, cheap, dear)
  voucher = voucher_of(stack, :shop(cheap.shop)) else return
  goods_rise(voucher.scope, cheap, dear)
  prices_rise(voucher.scope, group, cheap, dear)
  if not voucher.scope.has(item) {
    prove dear.last_in(voucher.scope) == cheap.last_in(voucher.scope)
    prove dear.share_in(voucher, group) == cheap.share_in(voucher, group)
    return
  }

  // The side without the top-up keeps its price, and it's that side's share that's rounded.
  prove dear.last_in(voucher.scope) == item and cheap.last_in(voucher.scope) == item
  (low, high) = (cheap.listed_in(voucher.scope), dear.listed_in(voucher.scope))
  part = cheap.listed_in_both(voucher.scope, group)
  others_draw_off_a_share(
    voucher.reward,
    if group.has(item) { low - part } else { part },
    low,
    high,
  )
}

proof fn goods_rise(scope: Scope, cheap: Parcel, dear: Parcel) {
  require ends_dearer(dear, cheap)

  spec item = cheap.lots[cheap.lots.size - 1].item
  claim dear.goods >= cheap.goods
  claim dear.listed_in(scope) - cheap.listed_in(scope)
    == if scope.has(item) { dear.goods - cheap.goods } else { 0 }
  claim if scope.has(item) { cheap.listed_in(scope) > 0 }
}

proof fn prices_rise(scope: Scope, group: Group, cheap: Parcel, dear: Parcel) {
  require ends_dearer(dear, cheap)

  spec item = cheap.lots[cheap.lots.size - 1].item
  spec rise = dear.goods - cheap.goods
  claim rise >= 0
  claim dear.listed_of(group) - cheap.listed_of(group) == if group.has(item) { rise } else { 0 }
  claim dear.listed_in_both(scope, group) - cheap.listed_in_both(scope, group)
    == if scope.has(item) and group.has(item) { rise } else { 0 }
}
