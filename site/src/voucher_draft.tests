test "opening a voucher and saving it changes none of its terms" (voucher: Voucher) {
  named = Voucher { ..voucher, name: "Hemat" }
  shop = if voucher.kind is :shop(id) { id } else { 1 }
  items = voucher.scope.named().map(id => Item { id, shop, name: "Teh", price: 1 })
  if voucher.has_list() and items.is_empty() {
    expect VoucherDraft.of(named).finish(items) fails Problem { field: :items, .. }
  } else {
    expect VoucherDraft.of(named).finish(items) == named
  }
}

test "a percentage is a whole number from 1 to 100, and a cap of 0 isn't taken for no cap" {
  draft = VoucherDraft { name: "Hemat", rate: " 15 % " }
  expect draft.finish([]).reward == :percent(15, none)
  for rate in ["", "0", "101", "12,5"] {
    expect VoucherDraft { ..draft, rate }.finish([]) fails Problem { field: :rate, .. }
  }

  expect VoucherDraft { ..draft, cap: "0" }.finish([]) fails Problem { field: :cap, .. }
}

test "a no-break space counts as a space in every field" {
  space = "\u{a0}"
  draft = VoucherDraft {
    name: "Hemat",
    rate: "15{space}%{space}",
    cap: space,
    minimum: space,
    search: space,
  }

  expect (draft.finish([]).reward, draft.finish([]).minimum) == (:percent(15, none), 0)
  expect drafts.ItemDraft {
    shop: 1,
    name: "Teh",
    price: "1",
    quantity: "2{space}",
  }.finish().quantity == 2
}
