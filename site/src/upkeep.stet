// Keeps the vouchers' exclusions and lists in step with what's in the basket.
part of basket

// An id can be given out again, and the next voucher mustn't inherit an exclusion.
pub fn without_stale_exclusions(held: [Voucher]) -> List<Voucher> {
  claim every voucher in held { is_held_on_same_terms(voucher, result) }
  claim result.size == held.size and every i, was in held {
    result[i] == Voucher { ..was, excludes: still_held(was.excludes, held) }
  }

  held.map(voucher => Voucher { ..voucher, excludes: still_held(voucher.excludes, held) })
}

pub fn still_held(ids: [Int], held: [Voucher]) -> List<Int> {
  ids.filter(id => held.any(it => it.id == id))
}

// Only its exclusions may differ, and it excludes the same ones among these vouchers.
pub spec fn has_same_terms(now: Voucher, was: Voucher, held: [Voucher]) -> Bool {
  Voucher { ..now, excludes: was.excludes } == was
    and every other in held { now.excludes.has(other.id) == was.excludes.has(other.id) }
}

pub spec fn is_held_on_same_terms(was: Voucher, held: [Voucher]) -> Bool {
  any now in held { has_same_terms(now, was, held) }
}

fn without_stale_items(held: [Voucher], items: [Item]) -> List<Voucher> {
  held.map(it => with_list_trimmed(it, items))
}

// The voucher, with only those of its list that it can still name among these items.
pub fn with_list_trimmed(voucher: Voucher, items: [Item]) -> Voucher {
  claim Voucher { ..result, scope: voucher.scope } == voucher
  claim every id: Int {
    result.scope.named().has(id)
      == (voucher.scope.named().has(id) and can_list(voucher.kind, id, items))
  }

  // It goes on covering just what it did, so an emptied "Only these" covers nothing.
  claim (result.scope is :only(_)) == (voucher.scope is :only(_))
  claim every item in items {
    if voucher.kind.reaches(item.shop) { result.scope.has(item.id) == voucher.scope.has(item.id) }
  }

  kept = voucher.scope.named().filter(id => can_list(voucher.kind, id, items))
  scope: Scope = match voucher.scope {
    :only(_) => :only(kept)
    :all_but(_) if not kept.is_empty() => :all_but(kept)
    else => :all_items
  }

  Voucher { ..voucher, scope }
}

// They're the same vouchers, but for the items that their lists can no longer name.
pub spec fn follow_the_items(held: [Voucher], before: [Voucher], items: [Item]) -> Bool {
  held.size == before.size
    and every i, voucher in before { held[i] == with_list_trimmed(voucher, items) }
}
