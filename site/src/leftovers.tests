import ./model { can_use, covers, random_basket }
import ./rupiah { Rupiah }
import ./ways { Ways }

test "a voucher that's said to add nothing really doesn't" (seed: u32) {
  basket = random_basket(seed, max_items: 3, max_vouchers: 5)
  for way in Ways.of(basket).all() {
    for leftover in leftovers(way.receipts, basket) {
      for i, receipt in way.receipts {
        if leftover.reasons[i] != :adds_nothing { continue }
        parcels = parcels_for(basket, receipt.order.counts)
        with_it = bill_for(parcels, receipt.order.stack + [leftover.voucher])
        expect with_it.paid() >= receipt.bill.paid() and with_it.credit <= receipt.bill.credit
      }
    }
  }
}

test "the slow model agrees with every kind of reason" {
  var seen = Set<Text>()
  for seed in 0..400 {
    basket = random_basket(u32(seed), max_items: 3, max_vouchers: 5)
    for way in Ways.of(basket).all() {
      for leftover in leftovers(way.receipts, basket) {
        for i, receipt in way.receipts {
          seen.add(check_reason(leftover.reasons[i], leftover.voucher, receipt, way.plan, basket))
        }
      }
    }
  }

  // `:lowers_credit` is too rare to draw, so leftover_list.tests has a case of it.
  expect ["uncovered", "short", "taken", "excluded", "spoils", "nothing"].all(it => seen.has(it))
}

// Returns the kind of reason that was checked.
fn check_reason(
  reason: Reason,
  voucher: Voucher,
  receipt: Receipt,
  plan: Plan,
  basket: Basket,
) -> Text {
  pieces = receipt.lines.flat_map(it => List.filled(it.count, it.item))
  here = receipt.order.stack
  elsewhere = plan.vouchers().filter(it => not here.has(it))
  expect can_use(basket, pieces, here + [voucher], elsewhere)
    == (reason is :adds_nothing | :lowers_credit)

  match reason {
    :nothing_covered => {
      expect not pieces.any(it => covers(voucher, it))
      "uncovered"
    }
    :short_by(amount) => {
      others = here.filter(it => it.kind != voucher.kind).map(it => with_only_minimum(it, 0))
      spend = voucher.minimum - amount
      expect can_use(basket, pieces, others + [with_only_minimum(voucher, spend)], [])
      expect not can_use(basket, pieces, others + [with_only_minimum(voucher, spend + 1)], [])
      "short"
    }
    :place_taken_by(rival) => {
      expect here.has(rival) and rival.kind == voucher.kind
      "taken"
    }
    :excluded_with(other) => {
      expect plan.vouchers().has(other)
      expect voucher.excludes.has(other.id) or other.excludes.has(voucher.id)
      "excluded"
    }
    :would_spoil(other) => {
      eased = here.map(it => if it == other { it } else { with_only_minimum(it, 0) })
      expect not can_use(basket, pieces, eased + [with_only_minimum(voucher, 0)], [])
      "spoils"
    }
    :lowers_credit => "credit"
    :adds_nothing => "nothing"
  }
}

// The voucher with no exclusions, and this minimum.
fn with_only_minimum(voucher: Voucher, minimum: Int) -> Voucher {
  Voucher { ..voucher, excludes: [], minimum: Rupiah(minimum) }
}
