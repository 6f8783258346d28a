// Every way to put an entry in the basket, or to take one out.
part of basket

// Each `put` replaces the entry that has this id, or else adds one with a new id. `seen` is that
// entry as the shopper last saw it. The basket may have changed since, and an id can be given out
// again, so no edit may lose any entry but that one.
pub fn Basket.put_shop(edit self, shop: Shop, seen: read Shop? = none) {
  claim if fails { identical(self, old self) }
  claim fails or any saved in @shops { Shop { ..saved, id: shop.id } == shop }
  claim @items == old @items and @vouchers == old @vouchers
  claim every other in old @shops { (other.id == shop.id and seen == other) or @shops.has(other) }

  refuse_if_changed(@shops.first_where(it => it.id == shop.id), seen)
  shops = put(@shops, shop.id, it => it.id, id => Shop { ..shop, id })
  self = Basket(shops, copy @items, copy @vouchers)
}

pub fn Basket.put_item(edit self, item: Item, seen: read Item? = none) {
  claim if fails { identical(self, old self) }
  claim fails or any saved in @items { Item { ..saved, id: item.id } == item }
  claim @shops == old @shops and follow_the_items(@vouchers, old @vouchers, @items)
  claim every other in old @items { (other.id == item.id and seen == other) or @items.has(other) }

  // Only a move to another shop changes a list.
  claim if (old @items).all(it => it.id != item.id or it.shop == item.shop) {
    @vouchers == old @vouchers
  }

  // A new item is on no list, whatever was removed before.
  claim every saved in @items {
    (old @items).any(it => it.id == saved.id)
      or @vouchers.all(it => not it.scope.named().has(saved.id))
  }

  refuse_if_changed(@items.first_where(it => it.id == item.id), seen)
  items = put(@items, item.id, it => it.id, id => Item { ..item, id })
  held = without_stale_items(@vouchers, items)
  prove if @items.all(it => it.id != item.id or it.shop == item.shop) {
    every voucher in @vouchers { with_list_trimmed(voucher, items) == voucher }
  } by {
    prove every voucher in @vouchers { has_sound_list(voucher, items) }
  }

  self = Basket(copy @shops, items, held)
}

// The basket as it would be with this item put in, or none if that would be refused.
pub fn Basket.with_item(self, item: Item, seen: Item? = none) -> Basket? {
  var larger = copy self
  larger.put_item(item, seen: seen) catch _ { return none }
  larger
}

pub fn Basket.put_voucher(edit self, voucher: Voucher, seen: read Voucher? = none) {
  claim if fails { identical(self, old self) }
  claim fails or any saved in @vouchers {
    Voucher { ..saved, id: voucher.id, excludes: voucher.excludes } == voucher
      and every other in @vouchers {
        other.id == saved.id or saved.excludes.has(other.id) == voucher.excludes.has(other.id)
      }
  }

  claim @shops == old @shops and @items == old @items
  claim every other in old @vouchers {
    (other.id == voucher.id and seen == other) or is_held_on_same_terms(other, @vouchers)
  }

  // No voucher comes to exclude itself.
  claim if (old @vouchers).all(it => not it.excludes.has(it.id)) {
    @vouchers.all(it => not it.excludes.has(it.id))
  }

  refuse_if_changed(@vouchers.first_where(it => it.id == voucher.id), seen)
  held = put(
    @vouchers,
    voucher.id,
    it => it.id,
    id => Voucher { ..voucher, id, excludes: voucher.excludes.filter(it => it != id) },
  )
  self = Basket(copy @shops, copy @items, without_stale_exclusions(held))
}

// Adds one more of a voucher, at the end. An exclusion holds whichever voucher it's printed on, so
// those that name the first come to name the new one too.
pub fn Basket.add_another(edit self, seen: Voucher) {
  claim succeeds == ((old @vouchers).has(seen) and (old @vouchers).size < max_vouchers)
  claim if fails { identical(self, old self) } else { has_another(self, old self, seen) }

  // An exclusion of the new one comes after those that were there.
  claim fails or every i, was in old @vouchers {
    kept = still_held(was.excludes, old @vouchers)
    @vouchers[i].excludes == kept
      or @vouchers[i].excludes == kept + [@vouchers[@vouchers.size - 1].id]
  }

  position = @vouchers.find(seen) else fail Refusal.changed_meanwhile
  held = without_stale_exclusions(@vouchers)
  id = next_id(@vouchers.map(it => it.id))
  another = Voucher {
    ..seen,
    id,
    name: numbered(seen.name, @vouchers.map(it => it.name)),
    // An old saved voucher may name itself, which mustn't set the two against each other.
    excludes: held[position].excludes.filter(it => it != seen.id),
    is_on: true,
  }

  prove every it in @vouchers { it.id < id and it.name != another.name }
  all = held.map(it => if it.id != seen.id and it.excludes.has(seen.id) {
    Voucher { ..it, excludes: it.excludes + [id] }
  } else {
    it
  }) + [another]

  spec ids = @vouchers.map(it => it.id)
  prove all.map(it => it.id) == ids + [id]
  prove are_ids(ids + [id])
  prove every i, was in @vouchers { has_same_terms(held[i], was, @vouchers) }
  prove every it in held { not it.excludes.has(id) }
  prove every i, was in @vouchers { has_same_terms(all[i], was, @vouchers) }
  prove every it in all { has_sound_list(it, @items) }
  prove ids_match(@shops, @items, all)
  self = Basket(copy @shops, copy @items, all)
}

// Whether `larger` is the basket with one more of `first`.
pub spec fn has_another(larger: Basket, basket: Basket, first: Voucher) -> Bool {
  size = basket.vouchers.size
  if not basket.vouchers.has(first) or larger.vouchers.size != size + 1 { return false }
  another = larger.vouchers[size]
  larger.shops == basket.shops
    and larger.items == basket.items
    and Voucher { ..another, id: first.id, name: first.name, excludes: first.excludes }
      == Voucher { ..first, is_on: true }
    and every i, was in basket.vouchers {
      now = larger.vouchers[i]
      has_same_terms(now, was, basket.vouchers)
        and was.name != another.name
        and now.excludes.has(another.id) == (was.id != first.id and was.excludes.has(first.id))
        and another.excludes.has(was.id) == (was.id != first.id and first.excludes.has(was.id))
    }
}

// If nothing has the id any more, there's nothing to lose.
pub fn refuse_if_changed<T: Equal>(current: read T?, seen: read T?) {
  if current is not none and current != seen { fail Refusal.changed_meanwhile }
}

fn put<T: Copy + Owned>(
  entries: [T],
  id: Int,
  id_of: fn(T) -> Int,
  with_id: fn(Int) -> T,
) -> List<T> {
  if entries.any(it => id_of(it) == id) {
    return entries.map(it => if id_of(it) == id { with_id(id) } else { it })
  }

  entries + [with_id(next_id(entries.map(it => id_of(it))))]
}

// The shop's items and vouchers go with it.
pub fn Basket.remove_shop(edit self, seen: Shop) {
  claim if fails { identical(self, old self) } else { @shops.all(it => it.id != seen.id) }
  claim every other in old @shops { other == seen or @shops.has(other) }
  claim every item in old @items { item.shop == seen.id or @items.has(item) }
  claim every voucher in old @vouchers {
    voucher.kind == :shop(seen.id)
      or is_held_on_same_terms(with_list_trimmed(voucher, @items), @vouchers)
  }

  refuse_if_changed(@shops.first_where(it => it.id == seen.id), seen)
  items = @items.filter(it => it.shop != seen.id)
  held = without_stale_items(@vouchers.filter(it => it.kind != :shop(seen.id)), items)
  self = Basket(@shops.filter(it => it.id != seen.id), items, without_stale_exclusions(held))
}

pub fn Basket.remove_item(edit self, seen: Item) {
  claim if fails { identical(self, old self) } else { @items.all(it => it.id != seen.id) }
  claim @shops == old @shops and follow_the_items(@vouchers, old @vouchers, @items)
  claim every other in old @items { other == seen or @items.has(other) }

  refuse_if_changed(@items.first_where(it => it.id == seen.id), seen)
  items = @items.filter(it => it.id != seen.id)
  held = without_stale_items(@vouchers, items)
  self = Basket(copy @shops, items, held)
}

pub fn Basket.remove_voucher(edit self, seen: Voucher) {
  claim if fails { identical(self, old self) } else { @vouchers.all(it => it.id != seen.id) }
  claim @shops == old @shops and @items == old @items
  claim every other in old @vouchers { other == seen or is_held_on_same_terms(other, @vouchers) }
  claim if (old @vouchers).has(seen) {
    succeeds
      and @vouchers == without_stale_exclusions((old @vouchers).filter(it => it.id != seen.id))
  }

  refuse_if_changed(@vouchers.first_where(it => it.id == seen.id), seen)
  rest = @vouchers.filter(it => it.id != seen.id)
  held = without_stale_exclusions(rest)
  proof ids_are_sound(self)
  prove rest.all_distinct(it => it.id)
  prove held.map(it => it.id) == rest.map(it => it.id)
  prove are_ids(rest.map(it => it.id))
  prove every it in held { has_sound_list(it, @items) }
  prove ids_match(@shops, @items, held)
  self = Basket(copy @shops, copy @items, held)
}
