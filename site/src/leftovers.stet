// Works out why a plan leaves a voucher unused, by trying it on each order as that order stands.
import ./basket { Basket }
import ./bill { bill_for, goods_under, spend_toward }
import ./plans { parcels_for }
import ./receipt { Receipt }
import ./vouchers { Voucher, are_exclusive, fit_two_orders }

pub type Reason =
  | nothing_from_shop
  | short_by(Int)
  | place_taken_by(Voucher)
  | excluded_with(Voucher)
  // Using it would take the order below this other voucher's minimum.
  | would_spoil(Voucher)
  | adds_nothing

// There's a reason for each receipt.
pub data Leftover { voucher: Voucher, reasons: List<Reason> }

pub fn leftovers(receipts: [Receipt], basket: Basket) -> List<Leftover> {
  used = receipts.flat_map(it => it.order.stack)
  basket.wallet().filter(it => not used.has(it)).map(voucher => {
    Leftover { voucher, reasons: receipts.map(it => reason_against(voucher, it, used, basket)) }
  })
}

fn reason_against(voucher: Voucher, receipt: Receipt, used: [Voucher], basket: Basket) -> Reason {
  (parcels, stack) = (parcels_for(basket, receipt.order.counts), receipt.order.stack)
  if goods_under(voucher, parcels) == 0 { return :nothing_from_shop }

  // What comes before a voucher's stage doesn't depend on the voucher, so today's bill will do.
  shortfall = voucher.minimum - spend_toward(voucher, parcels, receipt.bill)
  if shortfall > 0 { return :short_by(shortfall) }

  if stack.first_where(it => it.kind == voucher.kind) is some(rival) {
    return :place_taken_by(rival)
  }

  if stack.first_where(it => are_exclusive(it, voucher)) is some(other) {
    return :excluded_with(other)
  }

  if used.first_where(it => not fit_two_orders(it, voucher)) is some(other) {
    return :excluded_with(other)
  }

  with_it = bill_for(parcels, stack + [voucher])
  if stack.first_where(it => spend_toward(it, parcels, with_it) < it.minimum) is some(spoiled) {
    return :would_spoil(spoiled)
  }

  :adds_nothing
}
