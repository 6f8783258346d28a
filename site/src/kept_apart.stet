// An exclusion may cover just one order, so a plan can use both vouchers by keeping them apart.
import ./plans { Plan }
import ./vouchers { Voucher }

// The exclusion is printed on `voucher`, so that's the one to edit.
pub data Exclusion { voucher: Voucher, excluded: Voucher }

// The exclusions between one order's vouchers and the other's, with each pair given once.
pub fn kept_apart(plan: Plan) -> List<Exclusion> {
  plan.first.stack.flat_map(a => plan.second.stack.filter_map(b => exclusion_between(a, b)))
}

fn exclusion_between(a: Voucher, b: Voucher) -> Exclusion? {
  if a.excludes.has(b.id) { return Exclusion { voucher: a, excluded: b } }
  if b.excludes.has(a.id) { return Exclusion { voucher: b, excluded: a } }
  none
}
