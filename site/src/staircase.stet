// Draws an order's price stepping down, from the full price to the amount paid.
import ./receipt { Receipt }
import ./rupiah { digits, rp }
import ./wording { tone }

pub view Staircase(receipt: Receipt) {
  (full, paid) = (receipt.bill.full_price(), receipt.bill.paid())

  <ol
    class="staircase"
    class.crowded={receipt.steps.size > 3}
    aria-label="From {rp(full)} down to {rp(paid)}"
  >
    <Column name="Full price" price={full} full={full} class="start"/>
    for i, step in receipt.steps key step.voucher.id {
      <Column
        name={step.voucher.name}
        price={receipt.price_after(i + 1)}
        cut={step.worth}
        full={full}
        data-kind={tone(step.voucher.kind)}
      />
    }
    <Column name="You pay" price={paid} full={full} class="finish"/>
  </ol>
}

// The bar is what's left to pay, and what a voucher has just cut off sits on top of it.
view Column(name: Str, price: Int, cut: Int = 0, full: Int, ...li) {
  <li ...>
    <div class="plot">
      if cut > 0 {
        <div class="cut" style.height="{percent(cut, full)}%">
          <span class="amount">"−{digits(cut)}"</span>
        </div>
      }
      <div class="bar" style.height="{percent(price, full)}%"></div>
    </div>
    <b class="amount">{digits(price)}</b>
    <span class="name">{name}</span>
  </li>
}

pub fn percent(part: Int, whole: Int) -> F64 { (F64(part) * 1000.0 / F64(whole)).round() / 10.0 }
