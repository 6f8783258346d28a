// A plan written out for the shopper: what goes in each order, and each step down in its price.
import ./basket { Basket, Item }
import ./bill { Bill, Parcels, bill_for, spend_toward, worth_of }
import ./plans { Order, Plan, has_pieces, parcels_for }
import ./rupiah { Total }
import ./vouchers { Kind, Voucher }

pub data Line { item: Item, count: Int }

// A voucher in use: what it's worth here, and the spend that its minimum was tested against.
pub data Use { voucher: Voucher, worth: Int, spend: Int }

// `steps` are the vouchers that lower the price, in the order that they come off.
pub data Receipt { order: Order, lines: List<Line>, bill: Bill, steps: List<Use>, cashback: Use? }

// There's a receipt for each order that has something in it, and the larger comes first.
pub fn receipts_for(plan: Plan, basket: Basket) -> List<Receipt> {
  orders = [plan.first, plan.second].filter(it => has_pieces(it.counts))
  orders.map(it => receipt_for(it, basket)).sorted_by(it => -it.bill.goods)
}

fn receipt_for(order: Order, basket: Basket) -> Receipt {
  // The steps lead from the full price to the very rupiah that's paid.
  claim result.bill == order.bill(basket)
  claim result.bill.full_price() - result.steps.sum(it => it.worth) == result.bill.paid()
  claim (result.cashback?.worth else 0) == result.bill.credit

  (parcels, bill) = (parcels_for(basket, order.counts), order.bill(basket))
  lines =
    List.filled_by(basket.items.size, i => Line { item: basket.items[i], count: order.counts[i] })
  Receipt {
    order,
    lines: lines.filter(line => line.count > 0),
    bill,
    steps: steps_for(order.stack, parcels, bill),
    cashback: use_of(order.stack, :cashback, bill.after_discount(), parcels, bill),
  }
}

fn steps_for(stack: [Voucher], parcels: Parcels, bill: Bill) -> List<Use> {
  proved require bill == bill_for(parcels, stack)
  claim result.sum(it => it.worth) == bill.saved()

  var steps = List<Use>()
  for at, parcel in parcels {
    invariant steps.sum(it => it.worth)
      == parcels[..at].sum(it => Int(worth_of(stack, :shop(it.shop), it.goods)))

    if use_of(stack, :shop(parcel.shop), parcel.goods, parcels, bill) is some(step) {
      steps.push(step)
    }
  }

  if use_of(stack, :discount, bill.after_shop(), parcels, bill) is some(step) { steps.push(step) }
  if use_of(stack, :shipping, bill.shipping, parcels, bill) is some(step) { steps.push(step) }
  steps
}

fn use_of(stack: [Voucher], kind: Kind, price: Total, parcels: Parcels, bill: Bill) -> Use? {
  claim (result?.worth else 0) == worth_of(stack, kind, price)

  voucher = try stack.first_where(it => it.kind == kind)
  Use { voucher, worth: voucher.reward.worth(price), spend: spend_toward(voucher, parcels, bill) }
}

// The price that's left once this many steps have been taken.
pub fn Receipt.price_after(self, step_count: Size) -> Int {
  @bill.full_price() - @steps[..step_count].sum(it => it.worth)
}
