// The headline: what to pay, how to check out, and what that saves.
import icons { Icon }
import ./rupiah { rp }
import ./ways { Ways }

pub view Verdict(ways: Ways) {
  best = ways.best

  <section class="verdict" aria-label="The cheapest checkout">
    <div class="headline" role="status">
      <p class="eyebrow">"The least you can pay for this basket"</p>
      <p class="paid amount">{rp(best.paid)}</p>
      <p class="advice">{advice(ways)}</p>
    </div>
    <dl>
      <div class="now">
        <dt><Icon name={icons.wallet}/>"Saved now"</dt>
        <dd class="amount">{rp(best.saved)}</dd>
        <dd>"off {rp(best.paid + best.saved)}"</dd>
      </div>
      <div class="later">
        <dt><Icon name={icons.coins}/>"Credit for later"</dt>
        <dd class="amount">{rp(best.credit)}</dd>
        <dd>"not counted as saved"</dd>
      </div>
    </dl>
  </section>
}

fn advice(ways: Ways) -> Text {
  rival = ways.rival else return "Check out as one order."
  gap = rival.paid - ways.best.paid
  match (ways.best.plan.is_split(), gap > 0) {
    (true, true) => "Split it into two orders. That's {rp(gap)} less than the best single order."
    (true, false) => "Split it into two orders. It costs the same as one, and earns more credit."
    (false, true) => "Check out as one order. Splitting it would cost {rp(gap)} more."
    (false, false) => "Check out as one order. Splitting it wouldn't save anything."
  }
}
