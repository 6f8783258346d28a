// Says what each voucher is worked out on, and what counts toward its minimum. bill.stet is proved
// to agree with this, and the other proofs start from here.
import ./parcels { Group, Parcels, left_in, left_of_all, listed_in, sides_make_the_whole }
import ./rupiah { max_total }
import ./shares { rounded_share }
import ./vouchers { Kind, Scope, Voucher, voucher_of }

// The listed price of the items that a voucher covers.
pub spec fn listed_under(voucher: Voucher, parcels: Parcels) -> Int {
  claim 0 <= result <= max_total
  claim voucher.kind is :shop(_) or result == listed_in(voucher.scope, parcels)

  parcels.sum(it => if voucher.kind.reaches(it.shop) { it.listed_in(voucher.scope) } else { 0 })
}

// The fees of the shops that have an item of this scope in the order.
pub spec fn shipping_in(scope: Scope, parcels: Parcels) -> Int {
  claim 0 <= result <= parcels.sum(it => Int(it.shipping)) <= max_total

  parcels.sum(it => if scope is :all_items or it.listed_in(scope) > 0 {
    Int(it.shipping)
  } else {
    0
  })
}

// What the shop vouchers leave of the price of this scope's items.
pub spec fn after_shop_in(scope: Scope, parcels: Parcels, stack: [Voucher]) -> Int {
  claim 0 <= result <= left_of_all(parcels, stack) <= max_total
  claim result <= listed_in(scope, parcels)

  if scope is :all_items {
    left_of_all(parcels, stack)
  } else {
    left_in(Group { scope }, parcels, stack)
  }
}

pub spec fn discount_in(parcels: Parcels, stack: [Voucher]) -> Int {
  claim 0 <= result <= left_of_all(parcels, stack)

  discount = voucher_of(stack, :discount) else return 0
  discount.reward.worth(after_shop_in(discount.scope, parcels, stack))
}

// What the discount then leaves. The scope's items that it covers have a share of it, and the
// others have none.
pub spec fn after_discount_in(scope: Scope, parcels: Parcels, stack: [Voucher]) -> Int {
  opaque

  claim 0 <= result <= left_of_all(parcels, stack) - discount_in(parcels, stack)
  claim result <= listed_in(scope, parcels)

  all = left_of_all(parcels, stack) - discount_in(parcels, stack)
  if scope is :all_items { return all }
  discount = voucher_of(stack, :discount) else return after_shop_in(scope, parcels, stack)
  whole = after_shop_in(discount.scope, parcels, stack)
  proof sides_make_the_whole(scope, discount.scope, parcels, stack)
  inside = min(left_in(Group { scope, side: :inside(discount.scope) }, parcels, stack), whole)
  outside = left_in(Group { scope, side: :outside(discount.scope) }, parcels, stack)
  min(outside + inside - rounded_share(discount.reward, inside, whole), all)
}

// The price that a voucher's reward is worked out on.
pub spec fn base_for(voucher: Voucher, parcels: Parcels, stack: [Voucher]) -> Int {
  claim 0 <= result <= max_total

  // Nothing comes off an item that the voucher doesn't cover, and no credit is earned on one.
  claim voucher.kind == :shipping or result <= listed_under(voucher, parcels)

  match voucher.kind {
    :shop(_) => listed_under(voucher, parcels)
    :discount => after_shop_in(voucher.scope, parcels, stack)
    :shipping => shipping_in(voucher.scope, parcels)
    :cashback => after_discount_in(voucher.scope, parcels, stack)
  }
}

// What the stack's voucher of this kind is worth, or 0 if it has none.
pub spec fn worth_in(kind: Kind, parcels: Parcels, stack: [Voucher]) -> Int {
  voucher = voucher_of(stack, kind) else return 0
  voucher.reward.worth(base_for(voucher, parcels, stack))
}

// The spend that counts toward a voucher's minimum.
pub spec fn spend_for(voucher: Voucher, parcels: Parcels, stack: [Voucher]) -> Int {
  // An item that the voucher doesn't cover never counts.
  claim 0 <= result <= listed_under(voucher, parcels)

  match voucher.stage {
    :listed => listed_under(voucher, parcels)
    :after_shop => after_shop_in(voucher.scope, parcels, stack)
    :after_discount => after_discount_in(voucher.scope, parcels, stack)
  }
}

pub spec fn qualifies_for(stack: [Voucher], parcels: Parcels) -> Bool {
  every voucher in stack {
    listed_under(voucher, parcels) > 0 and spend_for(voucher, parcels, stack) >= voucher.minimum
  }
}

// A shop's voucher is worth what it takes off that shop's parcel.
pub proof fn shop_voucher_has_one_parcel(parcels: Parcels, at: Size, stack: [Voucher]) {
  require at < parcels.size and parcels.all_distinct(it => it.shop)
  claim worth_in(:shop(parcels[at].shop), parcels, stack) == parcels[at].taken_off(stack)

  voucher = voucher_of(stack, :shop(parcels[at].shop)) else return
  sum_differs_at(
    parcels,
    at,
    it => if voucher.kind.reaches(it.shop) { it.listed_in(voucher.scope) } else { 0 },
    _ => 0,
  )
}
