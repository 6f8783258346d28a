import ./model { random_basket }
import ./ways { Ways }

test "a voucher that's said to add nothing really doesn't" (seed: u32) {
  basket = random_basket(seed, max_items: 3, max_vouchers: 5)
  for way in Ways.of(basket).all() {
    for leftover in leftovers(way.receipts, basket) {
      for i, receipt in way.receipts {
        if leftover.reasons[i] != :adds_nothing { continue }
        parcels = parcels_for(basket, receipt.order.counts)
        with_it = bill_for(parcels, receipt.order.stack + [leftover.voucher])
        expect with_it.paid() >= receipt.bill.paid() and with_it.credit <= receipt.bill.credit
      }
    }
  }
}
