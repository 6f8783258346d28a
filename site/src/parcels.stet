// What an order has from each shop, and what its shop vouchers leave of any group of its items.
import ./basket { Shop, max_shops }
import ./rupiah { Rupiah, Total, max_total }
import ./shares { share_of }
import ./vouchers { Scope, Voucher, voucher_of }

// An item's id, and the listed price of all its pieces in the order.
pub data Lot { item: Int, price: Total } where price > 0

// The lots are in the order that their items were entered. They're frozen since the search for a
// top-up copies parcels often. The shipping is 0 if there are none.
pub type Parcel {
  pub readonly shop: Int,
  pub readonly lots: Frozen<List<Lot>>,
  pub readonly goods: Total,
  pub readonly shipping: Rupiah,
} where goods <= max_total / max_shops
  claim @goods == @lots.sum(it => Int(it.price))

pub type Parcels = List<Parcel> where it.size <= max_shops

pub fn Parcel.empty(shop: Shop) -> Parcel {
  Parcel { shop: shop.id, lots: Frozen.of([]), goods: 0, shipping: 0 }
}

pub fn Parcel.with_lot(self, lot: Lot, shop: Shop) -> Parcel {
  Parcel {
    shop: @shop,
    lots: Frozen.of(@lots.value + [lot]),
    goods: @goods + lot.price,
    shipping: shop.shipping,
  }
}

// The items of one scope, or just those of them that are inside or outside another.
pub data Group { scope: read Scope, side: Side = :either }
pub type Side = either | inside(read Scope) | outside(read Scope)

pub fn Group.has(self, item: Int) -> Bool {
  @scope.has(item) and match @side {
    :either => true
    :inside(other) => other.has(item)
    :outside(other) => not other.has(item)
  }
}

// The listed price of the parcel's items that are in this scope.
pub fn Parcel.goods_in(self, scope: Scope) -> Total {
  if scope is :all_items { return @goods }
  @lots.sum(it => if scope.has(it.item) { it.price } else { 0 })
}

// What the shop's voucher takes off, if the stack has one.
pub fn Parcel.shop_off(self, stack: [Voucher]) -> Total {
  voucher = voucher_of(stack, :shop(@shop)) else return 0
  voucher.reward.worth(@goods_in(voucher.scope))
}

// What's left of the group's price once it has had its share of each shop voucher.
pub fn left_of(group: Group, parcels: Parcels, stack: [Voucher]) -> Total {
  parcels.sum(it => it.left_of(group, stack))
}

pub fn Parcel.left_of(self, group: Group, stack: [Voucher]) -> Total {
  listed = @lots.sum(it => if group.has(it.item) { it.price } else { 0 })
  voucher = voucher_of(stack, :shop(@shop)) else return listed
  listed - @share_of(voucher, group)
}

// The group divides the voucher's items in two, and the side with the last of them gets what the
// other leaves. So the two shares add up, and a top-up, which comes last, takes up all the
// rounding.
pub fn Parcel.share_of(self, voucher: Voucher, group: Group) -> Total {
  last = @lots.last_where(it => voucher.scope.has(it.item)) else return 0
  whole = @goods_in(voucher.scope)
  part =
    @lots.sum(it => if voucher.scope.has(it.item) and group.has(it.item) { it.price } else { 0 })
  if not group.has(last.item) { return share_of(voucher.reward, part, whole) }
  voucher.reward.worth(whole) - share_of(voucher.reward, whole - part, whole)
}
