// A plan written out for the shopper: what goes in each order, and each step down in its price.
import ./basket { Basket, Item, ids_are_sound }
import ./bill { Bill, price_under, spend_toward }
import ./plans { Order, Plan, goods_price, has_pieces, parcels_for }
import ./stages { base_for, shop_voucher_has_one_parcel, worth_in }
import ./terms { is_covered, spend_at_its_stage }
import ./vouchers { Kind, Voucher, voucher_of }

pub data Line { item: Item, count: Int }

// A voucher in use: what it's worth here, and the spend that its minimum was tested against.
pub data Use { voucher: Voucher, worth: Int, spend: Int }

// `steps` are the vouchers that lower the price, in the order that they come off.
pub data Receipt { order: Order, lines: List<Line>, bill: Bill, steps: List<Use>, cashback: Use? }

// The larger order comes first.
pub fn receipts_for(plan: Plan, basket: Basket) -> List<Receipt> {
  proved require plan.is_allowed(basket)
  claim are_receipts_of(result, plan, basket)

  proof nothing_costs_nothing(plan.first, basket)
  proof nothing_costs_nothing(plan.second, basket)
  var receipts = List<Receipt>()
  if has_pieces(plan.first.counts) { receipts.push(receipt_for(plan.first, basket)) }
  if has_pieces(plan.second.counts) { receipts.push(receipt_for(plan.second, basket)) }

  // They're true as they stand, and sorting changes no sum.
  prove are_receipts_of(receipts, plan, basket)
  receipts.sorted_by(it => -it.bill.goods)
}

proof fn nothing_costs_nothing(order: Order, basket: Basket) {
  require order.is_allowed(basket)
  claim has_pieces(order.counts)
    or (order.bill(basket).paid() == 0 and order.bill(basket).credit == 0)
}

fn receipt_for(order: Order, basket: Basket) -> Receipt {
  proved require order.is_allowed(basket)
  claim result.order == order and result.bill == order.bill(basket)
  claim result.is_true_of(basket)

  bill = order.bill(basket)
  Receipt {
    order,
    lines: lines_for(order.counts, basket),
    bill,
    steps: steps_for(order, basket),
    cashback: use_of(order, basket, :cashback),
  }
}

fn lines_for(counts: [Int], basket: Basket) -> List<Line> {
  proved require counts.size == basket.items.size and counts.all(it => it >= 0)
  claim are_lines_of(result, counts, basket.items)
  claim result.sum(it => it.item.price * it.count) == goods_price(basket.items, counts, counts.size)

  proof ids_are_sound(basket)
  lines = List.filled_by(basket.items.size, i => Line { item: basket.items[i], count: counts[i] })
  lines.filter(line => line.count > 0)
}

fn steps_for(order: Order, basket: Basket) -> List<Use> {
  proved require order.is_allowed(basket)
  claim are_steps_of(result, order, basket)
  claim result.sum(it => it.worth) == order.bill(basket).saved()

  proof ids_are_sound(basket)
  parcels = parcels_for(basket, order.counts)
  prove parcels.all_distinct(it => it.shop)
  var steps = List<Use>()
  for at, parcel in parcels {
    invariant steps.sum(it => it.worth) == parcels[..at].sum(it => it.taken_off(order.stack))
    invariant steps.all_distinct(it => it.voucher.kind)
    invariant every step in steps {
      step.is_true_of(order, basket)
        and any k in 0..at { step.voucher.kind == :shop(basket.shops[k].id) }
    }

    invariant every voucher in order.stack {
      every k in 0..at {
        if voucher.kind == :shop(basket.shops[k].id) {
          any step in steps { step.voucher == voucher }
        }
      }
    }

    proof shop_voucher_has_one_parcel(parcels, at, order.stack)
    if use_of(order, basket, :shop(parcel.shop)) is some(step) { steps.push(step) }
  }

  if use_of(order, basket, :discount) is some(step) { steps.push(step) }
  if use_of(order, basket, :shipping) is some(step) { steps.push(step) }
  steps
}

fn use_of(order: Order, basket: Basket, kind: Kind) -> Use? {
  proved require order.is_allowed(basket)
  claim (result?.worth else 0) == worth_in(kind, parcels_for(basket, order.counts), order.stack)
  claim if result is some(used) { used.voucher.kind == kind and used.is_true_of(order, basket) }
  claim every held in order.stack {
    if held.kind == kind { result is some(used) and used.voucher == held }
  }

  voucher = try voucher_of(order.stack, kind)
  (parcels, bill) = (parcels_for(basket, order.counts), order.bill(basket))
  Use {
    voucher,
    worth: voucher.reward.worth(price_under(voucher, parcels, order.stack, bill)),
    spend: spend_toward(voucher, parcels, order.stack, bill),
  }
}

// The price that's left once this many steps have been taken.
pub fn Receipt.price_after(self, step_count: Size) -> Int {
  require step_count <= @steps.size
  claim every basket: Basket {
    if @is_true_of(basket) and step_count == @steps.size { result == @bill.paid() }
  }

  @bill.full_price() - @steps[..step_count].sum(it => it.worth)
}

// The order's items that a voucher doesn't cover.
pub fn Receipt.not_covered_by(self, voucher: Voucher) -> List<Item> {
  claim every item: Item {
    result.has(item) == (@lines.any(it => it.item == item) and not is_covered(item, voucher))
  }

  @lines.map(it => it.item).filter(it => not voucher.covers(it.id, it.shop))
}

// The rest of this file says what it means for receipts to be true.

// There's a receipt for each order that has something in it, and for nothing else. Together they
// come to what the plan pays and earns.
pub spec fn are_receipts_of(receipts: [Receipt], plan: Plan, basket: Basket) -> Bool {
  receipts.size == Int(has_pieces(plan.first.counts)) + Int(has_pieces(plan.second.counts))
    and (every order in [plan.first, plan.second] {
      if has_pieces(order.counts) {
        any receipt in receipts { receipt.order == order }
      }
    })
    and (every receipt in receipts {
      (receipt.order == plan.first or receipt.order == plan.second) and receipt.is_true_of(basket)
    })
    and receipts.sum(it => it.bill.paid()) == plan.paid(basket)
    and receipts.sum(it => Int(it.bill.credit)) == plan.credit(basket)
}

// The steps lead from the full price to the very rupiah that's paid.
pub spec fn Receipt.is_true_of(self, basket: Basket) -> Bool {
  opaque
  @order.is_allowed(basket)
    and @bill == @order.bill(basket)
    and are_lines_of(@lines, @order.counts, basket.items)
    and @lines.sum(it => it.item.price * it.count) == @bill.goods
    and are_steps_of(@steps, @order, basket)
    and @bill.full_price() - @steps.sum(it => it.worth) == @bill.paid()
    and is_cashback_of(@cashback, @order, basket)
    and (@cashback?.worth else 0) == @bill.credit
}

// Each item that the order has is on one line, with its count, and there are no other lines.
pub spec fn are_lines_of(lines: [Line], counts: [Int], items: [Item]) -> Bool {
  counts.size == items.size
    and lines.all_distinct(it => it.item.id)
    and (every line in lines {
      any i, item in items {
        line.item == item and line.count == counts[i] and counts[i] > 0
      }
    })
    and every i, item in items {
      if counts[i] > 0 {
        any line in lines { line.item == item }
      }
    }
}

// Each of the order's vouchers but its cashback is one step, and they're in the order that they
// apply.
pub spec fn are_steps_of(steps: [Use], order: Order, basket: Basket) -> Bool {
  steps.all_distinct(it => it.voucher.kind)
    and (every step in steps {
      step.voucher.kind != :cashback and step.is_true_of(order, basket)
    })
    and (every voucher in order.stack {
      voucher.kind == :cashback or any step in steps { step.voucher == voucher }
    })
    and every i in 1..steps.size {
      turn(steps[i - 1].voucher.kind) <= turn(steps[i].voucher.kind)
    }
}

pub spec fn turn(kind: Kind) -> Int {
  match kind {
    :shop(_) => 1
    :discount => 2
    :shipping => 3
    :cashback => 4
  }
}

pub spec fn is_cashback_of(cashback: Use?, order: Order, basket: Basket) -> Bool {
  used = cashback else return order.stack.all(it => it.kind != :cashback)
  used.voucher.kind == :cashback and used.is_true_of(order, basket)
}

// The voucher is the order's, its worth is taken on the right price, and the spend that's shown is
// the one at its stage, which meets its minimum.
pub spec fn Use.is_true_of(self, order: Order, basket: Basket) -> Bool {
  opaque
  price = base_for(@voucher, parcels_for(basket, order.counts), order.stack)
  order.stack.has(@voucher)
    and @worth == @voucher.reward.worth(price)
    and @spend == spend_at_its_stage(@voucher, order, basket)
    and @spend >= @voucher.minimum
}
