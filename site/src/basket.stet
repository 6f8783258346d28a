// What the shopper has entered: her shops, the items from each, and her vouchers.
import json { Json }
import ./numbering { numbered }
import ./rupiah { Price, Rupiah }
import ./vouchers { Kind, Scope, Voucher }

// Every combination is tried, so these limits keep the answer quick.
pub const max_shops = 5
pub const max_items = 12
pub const max_vouchers = 8
pub const max_quantity = 99
pub const max_splits = 1024

// A shop, an item or a voucher has this id until it's put in a basket.
pub const new_id = 0

pub type Quantity = Int where 0 <= it <= max_quantity

// Shipping is charged once for each order that has something from the shop.
pub data Shop { key id: Int, name: Text, shipping: Rupiah }

// An item whose quantity is 0 isn't being bought, but may be suggested as a top-up.
pub data Item { key id: Int, shop: Int, name: Text, price: Price, quantity: Quantity = 1 }

pub type Refusal =
  | too_many_shops
  | too_many_items
  | too_many_vouchers
  | too_many_splits
  | mismatched
  | changed_meanwhile

pub type Basket {
  pub readonly shops: List<Shop>,
  pub readonly items: List<Item>,
  pub readonly vouchers: List<Voucher>,
}
  claim refusal_for(@shops, @items, @vouchers) is none

pub Basket is Json

pub fn Basket.empty() -> Basket { Basket { shops: [], items: [], vouchers: [] } }

// Every change goes through here, so one that's refused leaves the basket as it was.
pub fn Basket.new(
  take shops: List<Shop>,
  take items: List<Item>,
  take held: List<Voucher>,
) -> Basket {
  if refusal_for(shops, items, held) is some(refusal) { fail refusal }
  Basket { shops, items, vouchers: held }
}

fn refusal_for(shops: [Shop], items: [Item], held: [Voucher]) -> Refusal? {
  if shops.size > max_shops { return :too_many_shops }
  if items.size > max_items { return :too_many_items }
  if held.size > max_vouchers { return :too_many_vouchers }
  if has_too_many_splits(items) { return :too_many_splits }
  if not ids_match(shops, items, held) { return :mismatched }
  none
}

// An order can have none of an item or any number up to all of it.
fn has_too_many_splits(items: [Item]) -> Bool {
  var splits = 1
  for item in items {
    splits *= item.quantity + 1
    if splits > max_splits { return true }
  }

  false
}

fn ids_match(shops: [Shop], items: [Item], held: [Voucher]) -> Bool {
  shop_ids = shops.map(it => it.id)
  are_ids(shop_ids)
    and are_ids(items.map(it => it.id))
    and are_ids(held.map(it => it.id))
    and items.all(item => shop_ids.has(item.shop))
    and held.all(voucher => if voucher.kind is :shop(id) { shop_ids.has(id) } else { true })
    and held.all(voucher => has_sound_list(voucher, items))
}

// An id can be given out again, so a list names only items that are there. That keeps a new item
// off every list.
fn has_sound_list(voucher: Voucher, items: [Item]) -> Bool {
  voucher.scope != :all_but([])
    and voucher.scope.named().all(id => can_list(voucher.kind, id, items))
}

// Whether a voucher of this kind may have this item on its list.
pub fn can_list(kind: Kind, id: Int, items: [Item]) -> Bool {
  items.any(it => it.id == id and kind.reaches(it.shop))
}

fn are_ids(ids: [Int]) -> Bool {
  ids.all(id => id > new_id and ids.count(it => it == id) == 1)
}

pub proof fn ids_are_sound(basket: Basket) {
  claim basket.shops.all_distinct(it => it.id)
  claim basket.items.all_distinct(it => it.id)
  claim basket.vouchers.all_distinct(it => it.id)
  claim every item in basket.items {
    any shop in basket.shops { shop.id == item.shop }
  }

  claim every voucher in basket.vouchers {
    if voucher.kind is :shop(id) {
      any shop in basket.shops { shop.id == id }
    }
  }
}

pub fn Basket.shop(self, id: Int) -> read Shop {
  @shops.first_where(it => it.id == id) else panic("no shop has this id")
}

// The vouchers that are switched on.
pub fn Basket.wallet(self) -> List<Voucher> { @vouchers.filter(it => it.is_on) }

pub fn Basket.quantities(self) -> List<Int> { @items.map(it => Int(it.quantity)) }

pub fn Basket.piece_count(self) -> Int { @quantities().sum() }

// The id that a new item would get.
pub fn Basket.next_item_id(self) -> Int { next_id(@items.map(it => it.id)) }

fn next_id(ids: [Int]) -> Int { (ids.max() else new_id) + 1 }

// Each `put` replaces the entry that has this id, or else adds one with a new id. `seen` is that
// entry as the shopper last saw it. The basket may have changed since, and an id can be given out
// again, so no edit may lose any entry but that one.
pub fn Basket.put_shop(edit self, shop: Shop, seen: read Shop? = none) {
  claim if fails { identical(self, old self) }
  claim fails or any saved in @shops { Shop { ..saved, id: shop.id } == shop }
  claim @items == old @items and @vouchers == old @vouchers
  claim every other in old @shops { (other.id == shop.id and seen == other) or @shops.has(other) }

  refuse_if_changed(@shops.first_where(it => it.id == shop.id), seen)
  shops = put(@shops, shop.id, it => it.id, id => Shop { ..shop, id })
  self = Basket(shops, copy @items, copy @vouchers)
}

pub fn Basket.put_item(edit self, item: Item, seen: read Item? = none) {
  claim if fails { identical(self, old self) }
  claim fails or any saved in @items { Item { ..saved, id: item.id } == item }
  claim @shops == old @shops and follow_the_items(@vouchers, old @vouchers, @items)
  claim every other in old @items { (other.id == item.id and seen == other) or @items.has(other) }

  // Only a move to another shop changes a list.
  claim if (old @items).all(it => it.id != item.id or it.shop == item.shop) {
    @vouchers == old @vouchers
  }

  // A new item is on no list, whatever was removed before.
  claim every saved in @items {
    (old @items).any(it => it.id == saved.id)
      or @vouchers.all(it => not it.scope.named().has(saved.id))
  }

  refuse_if_changed(@items.first_where(it => it.id == item.id), seen)
  items = put(@items, item.id, it => it.id, id => Item { ..item, id })
  held = without_stale_items(@vouchers, items)
  prove if @items.all(it => it.id != item.id or it.shop == item.shop) {
    every voucher in @vouchers { among(voucher, items) == voucher }
  } by {
    prove every voucher in @vouchers { has_sound_list(voucher, items) }
  }

  self = Basket(copy @shops, items, held)
}

pub fn Basket.put_voucher(edit self, voucher: Voucher, seen: read Voucher? = none) {
  claim if fails { identical(self, old self) }
  claim fails or any saved in @vouchers {
    Voucher { ..saved, id: voucher.id, excludes: voucher.excludes } == voucher
      and every other in @vouchers {
        other.id == saved.id or saved.excludes.has(other.id) == voucher.excludes.has(other.id)
      }
  }

  claim @shops == old @shops and @items == old @items
  claim every other in old @vouchers {
    (other.id == voucher.id and seen == other) or is_kept(other, @vouchers)
  }

  // No voucher comes to exclude itself.
  claim if (old @vouchers).all(it => not it.excludes.has(it.id)) {
    @vouchers.all(it => not it.excludes.has(it.id))
  }

  refuse_if_changed(@vouchers.first_where(it => it.id == voucher.id), seen)
  held = put(
    @vouchers,
    voucher.id,
    it => it.id,
    id => Voucher { ..voucher, id, excludes: voucher.excludes.filter(it => it != id) },
  )
  self = Basket(copy @shops, copy @items, without_stale_exclusions(held))
}

// Adds one more of a voucher, at the end. An exclusion holds whichever voucher it's printed on, so
// those that name the first come to name the new one too.
pub fn Basket.add_another(edit self, seen: Voucher) {
  claim succeeds == ((old @vouchers).has(seen) and (old @vouchers).size < max_vouchers)
  claim if fails { identical(self, old self) } else { has_another(self, old self, seen) }

  // An exclusion of the new one comes after those that were there.
  claim fails or every i, was in old @vouchers {
    kept = still_held(was.excludes, old @vouchers)
    @vouchers[i].excludes == kept
      or @vouchers[i].excludes == kept + [@vouchers[@vouchers.size - 1].id]
  }

  position = @vouchers.find(seen) else fail Refusal.changed_meanwhile
  held = without_stale_exclusions(@vouchers)
  id = next_id(@vouchers.map(it => it.id))
  another = Voucher {
    ..seen,
    id,
    name: numbered(seen.name, @vouchers.map(it => it.name)),
    // An old saved voucher may name itself, which mustn't set the two against each other.
    excludes: held[position].excludes.filter(it => it != seen.id),
    is_on: true,
  }

  prove every it in @vouchers { it.id < id and it.name != another.name }
  all = held.map(it => if it.id != seen.id and it.excludes.has(seen.id) {
    Voucher { ..it, excludes: it.excludes + [id] }
  } else {
    it
  }) + [another]

  spec ids = @vouchers.map(it => it.id)
  prove all.map(it => it.id) == ids + [id]
  prove are_ids(ids + [id])
  prove every i, was in @vouchers { is_still(held[i], was, @vouchers) }
  prove every it in held { not it.excludes.has(id) }
  prove every i, was in @vouchers { is_still(all[i], was, @vouchers) }
  prove every it in all { has_sound_list(it, @items) }
  prove ids_match(@shops, @items, all)
  self = Basket(copy @shops, copy @items, all)
}

// Whether `larger` is the basket with one more of `first`.
pub spec fn has_another(larger: Basket, basket: Basket, first: Voucher) -> Bool {
  size = basket.vouchers.size
  if not basket.vouchers.has(first) or larger.vouchers.size != size + 1 { return false }
  another = larger.vouchers[size]
  larger.shops == basket.shops
    and larger.items == basket.items
    and Voucher { ..another, id: first.id, name: first.name, excludes: first.excludes }
      == Voucher { ..first, is_on: true }
    and every i, was in basket.vouchers {
      now = larger.vouchers[i]
      is_still(now, was, basket.vouchers)
        and was.name != another.name
        and now.excludes.has(another.id) == (was.id != first.id and was.excludes.has(first.id))
        and another.excludes.has(was.id) == (was.id != first.id and first.excludes.has(was.id))
    }
}

// It has the same terms as it had, and excludes the same ones among these vouchers.
pub spec fn is_still(now: Voucher, was: Voucher, held: [Voucher]) -> Bool {
  Voucher { ..now, excludes: was.excludes } == was
    and every other in held { now.excludes.has(other.id) == was.excludes.has(other.id) }
}

// If nothing has the id any more, there's nothing to lose.
pub fn refuse_if_changed<T: Equal>(current: read T?, seen: read T?) {
  if current is not none and current != seen { fail Refusal.changed_meanwhile }
}

fn put<T: Copy + Owned>(
  entries: [T],
  id: Int,
  id_of: fn(T) -> Int,
  with_id: fn(Int) -> T,
) -> List<T> {
  if entries.any(it => id_of(it) == id) {
    return entries.map(it => if id_of(it) == id { with_id(id) } else { it })
  }

  entries + [with_id(next_id(entries.map(it => id_of(it))))]
}

// The shop's items and vouchers go with it.
pub fn Basket.remove_shop(edit self, seen: Shop) {
  claim if fails { identical(self, old self) } else { @shops.all(it => it.id != seen.id) }
  claim every other in old @shops { other == seen or @shops.has(other) }
  claim every item in old @items { item.shop == seen.id or @items.has(item) }
  claim every voucher in old @vouchers {
    voucher.kind == :shop(seen.id) or is_kept(among(voucher, @items), @vouchers)
  }

  refuse_if_changed(@shops.first_where(it => it.id == seen.id), seen)
  items = @items.filter(it => it.shop != seen.id)
  held = without_stale_items(@vouchers.filter(it => it.kind != :shop(seen.id)), items)
  self = Basket(@shops.filter(it => it.id != seen.id), items, without_stale_exclusions(held))
}

pub fn Basket.remove_item(edit self, seen: Item) {
  claim if fails { identical(self, old self) } else { @items.all(it => it.id != seen.id) }
  claim @shops == old @shops and follow_the_items(@vouchers, old @vouchers, @items)
  claim every other in old @items { other == seen or @items.has(other) }

  refuse_if_changed(@items.first_where(it => it.id == seen.id), seen)
  items = @items.filter(it => it.id != seen.id)
  held = without_stale_items(@vouchers, items)
  self = Basket(copy @shops, items, held)
}

pub fn Basket.remove_voucher(edit self, seen: Voucher) {
  claim if fails { identical(self, old self) } else { @vouchers.all(it => it.id != seen.id) }
  claim @shops == old @shops and @items == old @items
  claim every other in old @vouchers { other == seen or is_kept(other, @vouchers) }
  claim if (old @vouchers).has(seen) {
    succeeds
      and @vouchers == without_stale_exclusions((old @vouchers).filter(it => it.id != seen.id))
  }

  refuse_if_changed(@vouchers.first_where(it => it.id == seen.id), seen)
  rest = @vouchers.filter(it => it.id != seen.id)
  held = without_stale_exclusions(rest)
  proof ids_are_sound(self)
  prove rest.all_distinct(it => it.id)
  prove held.map(it => it.id) == rest.map(it => it.id)
  prove are_ids(rest.map(it => it.id))
  prove every it in held { has_sound_list(it, @items) }
  prove ids_match(@shops, @items, held)
  self = Basket(copy @shops, copy @items, held)
}

// The voucher is still held on the same terms, and excludes the same ones among those that are
// left.
pub spec fn is_kept(voucher: Voucher, held: [Voucher]) -> Bool {
  any kept in held {
    Voucher { ..kept, excludes: voucher.excludes } == voucher and every other in held {
      kept.excludes.has(other.id) == voucher.excludes.has(other.id)
    }
  }
}

// An id can be given out again, and the next voucher mustn't inherit an exclusion.
fn without_stale_exclusions(held: [Voucher]) -> List<Voucher> {
  claim every voucher in held { is_kept(voucher, result) }
  claim result.size == held.size and every i, was in held {
    result[i] == Voucher { ..was, excludes: still_held(was.excludes, held) }
  }

  held.map(voucher => Voucher { ..voucher, excludes: still_held(voucher.excludes, held) })
}

pub fn still_held(ids: [Int], held: [Voucher]) -> List<Int> {
  ids.filter(id => held.any(it => it.id == id))
}

// They're the same vouchers, but for the items that their lists can no longer name.
pub spec fn follow_the_items(held: [Voucher], before: [Voucher], items: [Item]) -> Bool {
  held.size == before.size and every i, voucher in before { held[i] == among(voucher, items) }
}

fn without_stale_items(held: [Voucher], items: [Item]) -> List<Voucher> {
  held.map(it => among(it, items))
}

// The voucher, with only those of its list that it can still name among these items.
pub fn among(voucher: Voucher, items: [Item]) -> Voucher {
  claim Voucher { ..result, scope: voucher.scope } == voucher
  claim every id: Int {
    result.scope.named().has(id)
      == (voucher.scope.named().has(id) and can_list(voucher.kind, id, items))
  }

  // It goes on covering just what it did, so an emptied "Only these" covers nothing.
  claim (result.scope is :only(_)) == (voucher.scope is :only(_))
  claim every item in items {
    if voucher.kind.reaches(item.shop) { result.scope.has(item.id) == voucher.scope.has(item.id) }
  }

  kept = voucher.scope.named().filter(id => can_list(voucher.kind, id, items))
  scope: Scope = match voucher.scope {
    :only(_) => :only(kept)
    :all_but(_) if not kept.is_empty() => :all_but(kept)
    else => :all_items
  }

  Voucher { ..voucher, scope }
}
