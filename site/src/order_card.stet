// One order of a plan: its staircase, its receipt, and any store credit that it earns.
import icons { Icon }
import ./basket { Basket }
import ./receipt { Receipt, Use }
import ./rupiah { rp }
import ./staircase { Staircase }
import ./wording

pub view OrderCard(title: Str, receipt: Receipt, basket: Basket) {
  <article class="order sheet" aria-label={title}>
    // A staircase with many steps takes a row of its own.
    <div class="chart" style.flex-basis="{max(22, 4 * (receipt.steps.size + 2) + 2)}rem">
      <h3>{title}</h3>
      <Staircase receipt={receipt}/>
    </div>
    <ul class="receipt">
      for line in receipt.lines key line.item.id {
        <Row name="{line.count} × {line.item.name}" amount={rp(line.item.price * line.count)}/>
      }
      <Row
        name="Shipping"
        amount={rp(receipt.bill.shipping)}
        note="From {senders(receipt, basket)}"
        class="shipping"
      />
      for step in receipt.steps key step.voucher.id {
        <Row
          name={step.voucher.name}
          amount="−{rp(step.worth)}"
          note={terms_met(step, receipt, basket)}
          class="step"
          data-kind={wording.tone(step.voucher.kind)}
        />
      }
      <Row name="Pay now" amount={rp(receipt.bill.paid())} class="total"/>
    </ul>
    if receipt.cashback is some(cashback) {
      <Credit cashback={cashback} note={terms_met(cashback, receipt, basket)}/>
    }
  </article>
}

view Row(name: Str, amount: Str, note: Str = "", ...li) {
  <li ...>
    <span class="name">{name}</span>
    <span class="amount">{amount}</span>
    if not note.is_empty() { <small>{note}</small> }
  </li>
}

view Credit(cashback: Use, note: Str) {
  <p class="credit">
    <Icon name={icons.coins}/>
    <span>
      <b>"{cashback.voucher.name} earns {rp(cashback.worth)} of store credit for later."</b>
      <small>{note}</small>
    </span>
  </p>
}

fn senders(receipt: Receipt, basket: Basket) -> Text {
  shops = basket.shops.filter(shop => receipt.lines.any(it => it.item.shop == shop.id))
  shops.map(it => it.name).join(", ")
}

fn terms_met(used: Use, receipt: Receipt, basket: Basket) -> Text {
  minimum = wording.minimum_of(used.voucher, basket)
  met = "{minimum}: met with {rp(used.spend)}"
  if not used.voucher.has_list() {
    return if used.voucher.minimum == 0 { minimum } else { met }
  }

  left_out = receipt.not_covered_by(used.voucher)
  if left_out.is_empty() {
    met
  } else {
    "{met}. Doesn't cover {wording.names_of(left_out, basket)}"
  }
}
