import ./basket { Item, max_items, max_vouchers }
import ./samples { toko }

const empty = Basket.empty()

test "opening a voucher and saving it changes none of its terms" (voucher: Voucher) {
  listed = voucher.scope.named().map(id => 1 + id.floor_mod(max_items))
  named = Voucher {
    ..voucher,
    id: max_vouchers,
    name: "Hemat",
    kind: if voucher.kind is :shop(_) { :shop(1) } else { voucher.kind },
    scope: match voucher.scope {
      :only(_) => :only(listed)
      :all_but(_) if not listed.is_empty() => :all_but(listed)
      else => :all_items
    },
    excludes: voucher.excludes.map(id => 1 + id.floor_mod(max_vouchers)),
  }

  held = Basket(
    [toko],
    List.filled_by(max_items, i => Item { id: i + 1, shop: 1, name: "Teh", price: 1, quantity: 0 }),
    List.filled_by(max_vouchers, i => Voucher { ..named, id: i + 1 }),
  )
  if named.scope == :only([]) {
    expect VoucherDraft.of(named, held).finish(held) fails Problem { field: :items, .. }
  } else {
    expect VoucherDraft.of(named, held).finish(held) == named
  }
}

test "a percentage is a whole number from 1 to 100, and a cap of 0 isn't taken for no cap" {
  draft = VoucherDraft { name: "Hemat", rate: " 15 % " }
  expect draft.finish(empty).reward == :percent(15, none)
  for rate in ["", "0", "101", "12,5"] {
    expect VoucherDraft { ..draft, rate }.finish(empty) fails Problem { field: :rate, .. }
  }

  expect VoucherDraft { ..draft, cap: "0" }.finish(empty) fails Problem { field: :cap, .. }
}

test "a no-break space counts as a space in every field" {
  space = "\u{a0}"
  draft = VoucherDraft {
    name: "Hemat",
    rate: "15{space}%{space}",
    cap: space,
    minimum: space,
    excludes: Picker { search: space },
  }

  expect (draft.finish(empty).reward, draft.finish(empty).minimum) == (:percent(15, none), 0)
  expect drafts.ItemDraft {
    shop: Picks.of_shop(toko),
    name: "Teh",
    price: "1",
    quantity: "2{space}",
  }.finish(Basket([toko], [], [])).quantity == 2
}
