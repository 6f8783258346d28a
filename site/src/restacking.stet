// How an order's bill depends on its stack: each stage looks only at the vouchers that have come
// off by then, and not at the order in which they're listed.
import ./bill { bill_for }
import ./parcels { Group, Parcels, left_in }
import ./shares { worth_grows_slower }
import ./stages { after_discount_in, after_shop_in, discount_in, spend_for }
import ./vouchers { Kind, Scope, Voucher, voucher_of }

// Neither has a voucher of this kind, or theirs give the same reward on the same items.
pub spec fn agree_on(kind: Kind, a: [Voucher], b: [Voucher]) -> Bool {
  one = voucher_of(a, kind) else return voucher_of(b, kind) is none
  voucher_of(b, kind) is some(other) and one.reward == other.reward and one.scope == other.scope
}

pub spec fn agree_on_shops(a: [Voucher], b: [Voucher]) -> Bool {
  every id: Int { agree_on(:shop(id), a, b) }
}

pub proof fn same_vouchers_same_bill(parcels: Parcels, a: [Voucher], b: [Voucher]) {
  require agree_on_shops(a, b) and agree_on(:discount, a, b) and agree_on(:shipping, a, b)
  claim bill_for(parcels, a).paid() == bill_for(parcels, b).paid()
  claim if agree_on(:cashback, a, b) { bill_for(parcels, a) == bill_for(parcels, b) }

  same_discount(parcels, a, b)
  if voucher_of(a, :cashback) is some(cashback) {
    same_after_discount(cashback.scope, parcels, a, b)
  }
}

pub proof fn same_vouchers_same_spend(
  voucher: Voucher,
  parcels: Parcels,
  a: [Voucher],
  b: [Voucher],
) {
  require voucher.stage == :listed or agree_on_shops(a, b)
  require voucher.stage != :after_discount or agree_on(:discount, a, b)
  claim spend_for(voucher, parcels, a) == spend_for(voucher, parcels, b)

  match voucher.stage {
    :listed => {}
    :after_shop => same_after_shop(voucher.scope, parcels, a, b)
    :after_discount => same_after_discount(voucher.scope, parcels, a, b)
  }
}

proof fn same_left(group: Group, parcels: Parcels, a: [Voucher], b: [Voucher]) {
  require agree_on_shops(a, b)
  claim left_in(group, parcels, a) == left_in(group, parcels, b)

  sum_same(parcels, it => it.left_in(group, a), it => it.left_in(group, b))
}

proof fn same_after_shop(scope: Scope, parcels: Parcels, a: [Voucher], b: [Voucher]) {
  require agree_on_shops(a, b)
  claim parcels.sum(it => it.taken_off(a)) == parcels.sum(it => it.taken_off(b))
  claim after_shop_in(scope, parcels, a) == after_shop_in(scope, parcels, b)

  same_left(Group { scope }, parcels, a, b)
}

proof fn same_discount(parcels: Parcels, a: [Voucher], b: [Voucher]) {
  require agree_on_shops(a, b) and agree_on(:discount, a, b)
  claim parcels.sum(it => it.taken_off(a)) == parcels.sum(it => it.taken_off(b))
  claim discount_in(parcels, a) == discount_in(parcels, b)

  same_after_shop(:all_items, parcels, a, b)
}

proof fn same_after_discount(scope: Scope, parcels: Parcels, a: [Voucher], b: [Voucher]) {
  require agree_on_shops(a, b) and agree_on(:discount, a, b)
  claim after_discount_in(scope, parcels, a) == after_discount_in(scope, parcels, b)

  same_discount(parcels, a, b)
  same_left(Group { scope }, parcels, a, b)
  if voucher_of(a, :discount) is some(discount) { same_after_shop(discount.scope, parcels, a, b) }
}

// One more voucher never raises what's paid, or changes the spend that its own minimum is tested
// on.
pub proof fn another_voucher_never_hurts(
  parcels: Parcels,
  stack: List<Voucher>,
  voucher: Voucher,
  more: List<Voucher>,
) {
  require more == stack + [voucher] and stack.all(it => it.kind != voucher.kind)

  spec before = bill_for(parcels, stack)
  spec after = bill_for(parcels, more)
  claim after.paid() <= before.paid()
  claim spend_for(voucher, parcels, more) == spend_for(voucher, parcels, stack)

  prove every kind: Kind {
    if kind == voucher.kind { voucher_of(stack, kind) is none } else { agree_on(kind, stack, more) }
  }

  same_vouchers_same_spend(voucher, parcels, stack, more)
  match voucher.kind {
    :shop(_) => shop_voucher_never_hurts(parcels, stack, more)
    :discount => same_after_shop(:all_items, parcels, stack, more)
    :shipping | :cashback => same_discount(parcels, stack, more)
  }
}

// It takes no more off the discount's items than it takes off in all.
proof fn shop_voucher_never_hurts(parcels: Parcels, stack: [Voucher], more: [Voucher]) {
  require every id: Int {
    voucher_of(stack, :shop(id)) is none or agree_on(:shop(id), stack, more)
  }

  require agree_on(:discount, stack, more)

  spec before = bill_for(parcels, stack)
  spec after = bill_for(parcels, more)
  claim after.after_discount() <= before.after_discount()

  sum_le(parcels, it => it.taken_off(stack), it => it.taken_off(more))
  discount = voucher_of(stack, :discount) else return
  group = Group { scope: discount.scope }
  prove every it in parcels {
    0
      <= it.left_in(group, stack) - it.left_in(group, more)
      <= it.taken_off(more) - it.taken_off(stack)
  }

  sum_le(
    parcels,
    it => it.left_in(group, stack) + it.taken_off(stack),
    it => it.left_in(group, more) + it.taken_off(more),
  )

  low = after_shop_in(discount.scope, parcels, more)
  high = after_shop_in(discount.scope, parcels, stack)
  worth_grows_slower(discount.reward, low, high)
}
