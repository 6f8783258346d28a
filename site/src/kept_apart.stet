// An exclusion may cover just one order, so a plan can use both vouchers by keeping them apart.
import ./plans { Plan }
import ./vouchers { Voucher }

// The exclusion is printed on `voucher`, so that's the one to edit.
pub data Exclusion { voucher: Voucher, excluded: Voucher }

// The exclusions between one order's vouchers and the other's.
pub fn kept_apart(plan: Plan) -> List<Exclusion> {
  claim every found in result { found.is_across(plan.first.stack, plan.second.stack) }
  claim every a in plan.first.stack {
    every b in plan.second.stack { is_named_if_exclusive(a, b, result) }
  }

  // No allowed plan has a voucher twice, so no pair is named twice, either way round.
  claim if plan.vouchers().all_distinct(it => it.id) { names_each_pair_once(result) }

  (first, second) = (plan.first.stack, plan.second.stack)
  var found = List<Exclusion>()
  for i, a in first {
    for j, b in second {
      invariant every it in found {
        it.is_across(first[..i], second) or it.is_across([a], second[..j])
      }

      invariant every x in first[..i] {
        every y in second { is_named_if_exclusive(x, y, found) }
      }

      invariant if plan.vouchers().all_distinct(it => it.id) { names_each_pair_once(found) }

      if a.excludes.has(b.id) {
        found.push(Exclusion { voucher: a, excluded: b })
      } else if b.excludes.has(a.id) {
        found.push(Exclusion { voucher: b, excluded: a })
      }
    }
  }

  found
}

spec fn Exclusion.is_across(self, first: [Voucher], second: [Voucher]) -> Bool {
  @voucher.excludes.has(@excluded.id)
    and ((first.has(@voucher) and second.has(@excluded))
      or (second.has(@voucher) and first.has(@excluded)))
}

spec fn Exclusion.is_between(self, a: Voucher, b: Voucher) -> Bool {
  (@voucher.id == a.id and @excluded.id == b.id) or (@voucher.id == b.id and @excluded.id == a.id)
}

spec fn is_named_if_exclusive(a: Voucher, b: Voucher, found: [Exclusion]) -> Bool {
  if a.excludes.has(b.id) or b.excludes.has(a.id) {
    found.any(it => it.is_between(a, b))
  } else {
    true
  }
}

spec fn names_each_pair_once(found: [Exclusion]) -> Bool {
  every i, one in found {
    every j, other in found { i == j or not one.is_between(other.voucher, other.excluded) }
  }
}
