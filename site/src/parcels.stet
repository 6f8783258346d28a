// What an order has from each shop, and what its shop vouchers leave of any group of its items.
import ./basket { Shop, max_shops }
import ./rupiah { Rupiah, Total, max_total }
import ./shares { rounded_share, share_of }
import ./vouchers { Scope, Voucher, voucher_of }

const max_parcel = max_total / max_shops

// An item's id, and the listed price of all its pieces in the order.
pub data Lot { item: Int, price: Total } where price > 0

// The lots are in the order that their items were entered. They're frozen since the search for a
// top-up copies parcels often. The shipping is 0 if there are none.
pub type Parcel {
  pub readonly shop: Int,
  pub readonly lots: Frozen<List<Lot>>,
  pub readonly goods: Total,
  pub readonly shipping: Rupiah,
} where goods <= max_parcel and goods == lots.sum(it => Int(it.price)) and lots.size <= goods

pub type Parcels = List<Parcel> where it.size <= max_shops

pub fn Parcel.empty(shop: Shop) -> Parcel {
  Parcel { shop: shop.id, lots: Frozen.of([]), goods: 0, shipping: 0 }
}

pub fn Parcel.with_lot(self, lot: Lot, shop: Shop) -> Parcel {
  require @goods + lot.price <= max_parcel
  claim never panics
  claim result.shop == @shop and result.lots.value == @lots.value + [lot]
  claim result.goods == @goods + lot.price and result.shipping == shop.shipping

  Parcel {
    shop: @shop,
    lots: Frozen.of(@lots.value + [lot]),
    goods: @goods + lot.price,
    shipping: shop.shipping,
  }
}

// The items of one scope, or just those of them that are inside or outside another.
pub data Group { scope: read Scope, side: Side = :either }
pub type Side = either | inside(read Scope) | outside(read Scope)

pub fn Group.has(self, item: Int) -> Bool {
  @scope.has(item) and match @side {
    :either => true
    :inside(other) => other.has(item)
    :outside(other) => not other.has(item)
  }
}

// The listed price of the parcel's items that are in this scope. The sums here are loops, since
// the prover can only tell that pricing returns if an invariant keeps them in range.
pub fn Parcel.goods_in(self, scope: Scope) -> Total {
  claim never panics
  claim result <= @goods
  claim result == @listed_in(scope)

  if scope is :all_items { return @goods }
  var total = 0
  for at, lot in @lots.value {
    invariant total == @lots[..at].sum(it => if scope.has(it.item) { Int(it.price) } else { 0 })
    invariant 0 <= total <= @lots[..at].sum(it => Int(it.price))

    if scope.has(lot.item) { total += lot.price }
  }

  total
}

fn Parcel.goods_in_both(self, scope: Scope, group: Group) -> Total {
  claim never panics
  claim result == @listed_in_both(scope, group)

  var total = 0
  for at, lot in @lots.value {
    invariant total == @lots[..at].sum(it => if scope.has(it.item) and group.has(it.item) {
      Int(it.price)
    } else {
      0
    })

    invariant 0 <= total <= @lots[..at].sum(it => Int(it.price))

    if scope.has(lot.item) and group.has(lot.item) { total += lot.price }
  }

  total
}

// What the shop's voucher takes off, if the stack has one.
pub fn Parcel.shop_off(self, stack: [Voucher]) -> Total {
  claim never panics
  claim result <= @goods
  claim result == @taken_off(stack)

  voucher = voucher_of(stack, :shop(@shop)) else return 0
  voucher.reward.worth(@goods_in(voucher.scope))
}

// What's left of the group's price once it has had its share of each shop voucher.
pub fn left_of(group: Group, parcels: Parcels, stack: [Voucher]) -> Total {
  claim never panics
  claim result == left_in(group, parcels, stack)

  var total = 0
  for parcel in parcels { total += parcel.left_of(group, stack) }

  total
}

fn Parcel.left_of(self, group: Group, stack: [Voucher]) -> Total {
  claim never panics
  claim result <= @goods
  claim result == @left_in(group, stack)

  listed = @goods_in_both(:all_items, group)
  voucher = voucher_of(stack, :shop(@shop)) else return listed
  listed - @share_of(voucher, group)
}

// The group divides the voucher's items in two, and the side with the last of them gets what the
// other leaves. So the two shares add up, and a top-up, which comes last, takes up all the
// rounding.
fn Parcel.share_of(self, voucher: Voucher, group: Group) -> Total {
  claim never panics
  claim result == @share_in(voucher, group)

  last = @last_in(voucher.scope) else return 0
  (whole, part) = (@goods_in(voucher.scope), @goods_in_both(voucher.scope, group))
  if not group.has(last) { return share_of(voucher.reward, part, whole) }
  voucher.reward.worth(whole) - share_of(voucher.reward, whole - part, whole)
}

pub fn Parcel.last_in(self, scope: Scope) -> Int? {
  @lots.last_where(it => scope.has(it.item))?.item
}

// The rest of this file says what those come to, for the proofs.

// The listed price of the lots that are in a scope, in a group, or in both.
pub spec fn Parcel.listed_in(self, scope: Scope) -> Int {
  claim 0 <= result <= @goods

  @lots.sum(it => if scope.has(it.item) { Int(it.price) } else { 0 })
}

pub spec fn Parcel.listed_of(self, group: Group) -> Int {
  claim 0 <= result <= @listed_in(group.scope)
  claim if group.side is :either { result == @listed_in(group.scope) }

  @lots.sum(it => if group.has(it.item) { Int(it.price) } else { 0 })
}

pub spec fn Parcel.listed_in_both(self, scope: Scope, group: Group) -> Int {
  claim 0 <= result <= @listed_in(scope) and result <= @listed_of(group)
  claim @listed_in(scope) - result <= @goods - @listed_of(group)

  @lots.sum(it => if scope.has(it.item) and group.has(it.item) { Int(it.price) } else { 0 })
}

pub spec fn Parcel.taken_off(self, stack: [Voucher]) -> Int {
  claim 0 <= result <= @goods

  voucher = voucher_of(stack, :shop(@shop)) else return 0
  voucher.reward.worth(@listed_in(voucher.scope))
}

// The listed price of this scope's items.
pub spec fn listed_in(scope: Scope, parcels: [Parcel]) -> Int {
  parcels.sum(it => it.listed_in(scope))
}

// The price of all the goods once the shop vouchers have come off.
pub spec fn left_of_all(parcels: [Parcel], stack: [Voucher]) -> Int {
  parcels.sum(it => Int(it.goods)) - parcels.sum(it => it.taken_off(stack))
}

pub spec fn left_in(group: Group, parcels: [Parcel], stack: [Voucher]) -> Int {
  claim 0 <= result <= left_of_all(parcels, stack)
  claim result <= listed_in(group.scope, parcels)

  parcels.sum(it => it.left_in(group, stack))
}

pub spec fn Parcel.left_in(self, group: Group, stack: [Voucher]) -> Int {
  claim 0 <= result <= @goods - @taken_off(stack)
  claim @listed_of(group) - @taken_off(stack) <= result <= @listed_of(group)

  voucher = voucher_of(stack, :shop(@shop)) else return @listed_of(group)
  @listed_of(group) - @share_in(voucher, group)
}

pub spec fn Parcel.share_in(self, voucher: Voucher, group: Group) -> Int {
  spec all = @listed_in(voucher.scope)
  spec covered = @listed_in_both(voucher.scope, group)
  spec worth = voucher.reward.worth(all)

  // Items that the voucher doesn't cover get none of it.
  claim 0 <= result <= covered and result <= worth and worth - result <= all - covered

  // It's less than a rupiah from the exact share, so one that comes out whole is exact.
  claim all == 0 or (result - 1) * all < worth * covered < (result + 1) * all

  last = @last_in(voucher.scope) else return 0
  (whole, part) = (@listed_in(voucher.scope), @listed_in_both(voucher.scope, group))
  if not group.has(last) { return rounded_share(voucher.reward, part, whole) }
  voucher.reward.worth(whole) - rounded_share(voucher.reward, whole - part, whole)
}

// No item is both inside and outside, so none is counted twice.
pub proof fn sides_make_the_whole(scope: Scope, other: Scope, parcels: Parcels, stack: [Voucher]) {
  spec inside = Group { scope, side: :inside(other) }
  spec outside = Group { scope, side: :outside(other) }
  claim left_in(inside, parcels, stack) + left_in(outside, parcels, stack)
    <= listed_in(scope, parcels)

  prove every it in parcels {
    it.listed_of(inside) + it.listed_of(outside) == it.listed_in(scope)
  }
}

// A shop voucher's shares come to all of it.
pub proof fn all_items_is_the_whole_order(parcels: Parcels, stack: [Voucher]) {
  spec all = Group { scope: :all_items }
  claim left_in(all, parcels, stack) == left_of_all(parcels, stack)

  prove every it in parcels { it.left_in(all, stack) + it.taken_off(stack) == it.goods }
}
