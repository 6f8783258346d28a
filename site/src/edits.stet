// Every way to put an entry in the basket, or to take one out.
part of basket

// Each `put` replaces the entry that has this id, or else adds one with a new id. `seen` is that
// entry as the shopper last saw it. The basket may have changed since, and an id can be given out
// again, so no edit may lose any entry but that one.
pub fn Basket.put_shop(edit self, shop: Shop, seen: read Shop? = none) {
  claim if fails { identical(self, old self) }
  claim fails or any saved in @shops { Shop { ..saved, id: shop.id } == shop }
  claim @items == old @items and @vouchers == old @vouchers
  claim every other in old @shops { (other.id == shop.id and seen == other) or @shops.has(other) }

  refuse_if_changed(@shops.first_where(it => it.id == shop.id), seen)
  shops = put(@shops, shop.id, it => it.id, id => Shop { ..shop, id })
  self = Basket(shops, copy @items, copy @vouchers)
}

pub fn Basket.put_item(edit self, item: Item, seen: read Item? = none) {
  claim if fails { identical(self, old self) }
  claim fails or any saved in @items { Item { ..saved, id: item.id } == item }
  claim @shops == old @shops and follow_the_items(@vouchers, old @vouchers, @items)
  claim every other in old @items { (other.id == item.id and seen == other) or @items.has(other) }

  // Only a move to another shop changes a list.
  claim if (old @items).all(it => it.id != item.id or it.shop == item.shop) {
    @vouchers == old @vouchers
  }

  // A new item is on no list, whatever was removed before.
  claim every saved in @items {
    (old @items).any(it => it.id == saved.id)
      or @vouchers.all(it => not it.scope.named().has(saved.id))
  }

  refuse_if_changed(@items.first_where(it => it.id == item.id), seen)
  items = put(@items, item.id, it => it.id, id => Item { ..item, id })
  held = without_stale_items(@vouchers, items)
  prove if @items.all(it => it.id != item.id or it.shop == item.shop) {
    every voucher in @vouchers { with_list_trimmed(voucher, items) == voucher }
  } by {
    prove every voucher in @vouchers { has_sound_list(voucher, items) }
  }

  self = Basket(copy @shops, items, held)
}

// The basket as it would be with this item put in, or none if that would be refused.
pub fn Basket.with_item(self, item: Item, seen: Item? = none) -> Basket? {
  var larger = copy self
  larger.put_item(item, seen: seen) catch _ { return none }
  larger
}

pub fn Basket.put_voucher(edit self, voucher: Voucher, seen: read Voucher? = none) {
  claim if fails { identical(self, old self) }
  claim fails or any saved in @vouchers {
    Voucher { ..saved, id: voucher.id, excludes: voucher.excludes } == voucher
      and every other in @vouchers {
        other.id == saved.id or saved.excludes.has(other.id) == voucher.excludes.has(other.id)
      }
  }

  claim @shops == old @shops and @items == old @items
  claim every other in old @vouchers {
    (other.id == voucher.id and seen == other) or is_held_on_same_terms(other, @vouchers)
  }

  // No voucher comes to exclude itself.
  claim if (old @vouchers).all(it => not it.excludes.has(it.id)) {
    @vouchers.all(it => not it.excludes.has(it.id))
  }

  refuse_if_changed(@vouchers.first_where(it => it.id == voucher.id), seen)
  held = put(
    @vouchers,
    voucher.id,
    it => it.id,
    id => Voucher { ..voucher, id, excludes: voucher.excludes.filter(it => it != id) },
  )
  prove every other in @vouchers {
    (other.id == voucher.id and seen == other) or held.has(other)
  }

  self = Basket(copy @shops, copy @items, without_stale_exclusions(held))

  // It's in the old one's place, or else at the end.
  spec at = (old @vouchers).find_where(it => it.id == voucher.id) else (old @vouchers).size
  prove Voucher { ..@vouchers[at], id: voucher.id, excludes: voucher.excludes } == voucher
  proof keeps_its_exclusions(voucher, at, held)
}

proof fn keeps_its_exclusions(voucher: Voucher, at: Size, held: [Voucher]) {
  require at < held.size
  require held[at].excludes == voucher.excludes.filter(it => it != held[at].id)

  spec kept = without_stale_exclusions(held)
  claim every other in kept {
    other.id == kept[at].id or kept[at].excludes.has(other.id) == voucher.excludes.has(other.id)
  }
}

// If nothing has the id any more, there's nothing to lose.
pub fn refuse_if_changed<T: Equal>(current: read T?, seen: read T?) {
  if current is not none and current != seen { fail Refusal.changed_meanwhile }
}

fn put<T: Copy + Owned>(
  entries: [T],
  id: Int,
  id_of: fn(T) -> Int,
  with_id: fn(Int) -> T,
) -> List<T> {
  if entries.any(it => id_of(it) == id) {
    return entries.map(it => if id_of(it) == id { with_id(id) } else { it })
  }

  entries + [with_id(next_id(entries.map(it => id_of(it))))]
}

// The shop's items and vouchers go with it.
pub fn Basket.remove_shop(edit self, seen: Shop) {
  claim if fails { identical(self, old self) } else { @shops.all(it => it.id != seen.id) }
  claim every other in old @shops { other == seen or @shops.has(other) }
  claim every item in old @items { item.shop == seen.id or @items.has(item) }
  claim every voucher in old @vouchers {
    voucher.kind == :shop(seen.id)
      or is_held_on_same_terms(with_list_trimmed(voucher, @items), @vouchers)
  }

  refuse_if_changed(@shops.first_where(it => it.id == seen.id), seen)
  items = @items.filter(it => it.shop != seen.id)
  held = without_stale_items(@vouchers.filter(it => it.kind != :shop(seen.id)), items)
  self = Basket(@shops.filter(it => it.id != seen.id), items, without_stale_exclusions(held))
}

pub fn Basket.remove_item(edit self, seen: Item) {
  claim if fails { identical(self, old self) } else { @items.all(it => it.id != seen.id) }
  claim @shops == old @shops and follow_the_items(@vouchers, old @vouchers, @items)
  claim every other in old @items { other == seen or @items.has(other) }

  refuse_if_changed(@items.first_where(it => it.id == seen.id), seen)
  items = @items.filter(it => it.id != seen.id)
  held = without_stale_items(@vouchers, items)
  self = Basket(copy @shops, items, held)
}

pub fn Basket.remove_voucher(edit self, seen: Voucher) {
  claim if fails { identical(self, old self) } else { @vouchers.all(it => it.id != seen.id) }
  claim @shops == old @shops and @items == old @items
  claim every other in old @vouchers { other == seen or is_held_on_same_terms(other, @vouchers) }
  claim if (old @vouchers).has(seen) {
    succeeds
      and @vouchers == without_stale_exclusions((old @vouchers).filter(it => it.id != seen.id))
  }

  refuse_if_changed(@vouchers.first_where(it => it.id == seen.id), seen)
  rest = @vouchers.filter(it => it.id != seen.id)
  held = without_stale_exclusions(rest)
  proof ids_are_sound(self)
  prove rest.all_distinct(it => it.id)
  prove held.map(it => it.id) == rest.map(it => it.id)
  prove are_ids(rest.map(it => it.id))
  prove every it in held { has_sound_list(it, @items) }
  prove ids_match(@shops, @items, held)
  self = Basket(copy @shops, copy @items, held)
}
