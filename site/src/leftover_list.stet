// Says why each unused voucher was left out.
import ./basket { Basket }
import ./leftovers { Leftover, Reason, leftovers }
import ./receipt { Receipt }
import ./rupiah { rp }
import ./vouchers { Voucher }
import ./wording

pub view LeftoverList(receipts: [Receipt], basket: Basket) {
  unused = leftovers(receipts, basket)

  if not unused.is_empty() {
    <section class="leftovers sheet">
      <h3>"Why the rest stay in your pocket"</h3>
      <ul>
        for leftover in unused key leftover.voucher.id {
          <li data-kind={wording.tone(leftover.voucher.kind)}>
            <b>{leftover.voucher.name}</b>
            <span>{explain(leftover, basket)}</span>
          </li>
        }
      </ul>
    </section>
  }
}

// An order that has nothing from the voucher's shop isn't worth a mention.
fn explain(leftover: Leftover, basket: Basket) -> Text {
  var sentences = List<Text>()
  for i, reason in leftover.reasons {
    if reason == :nothing_from_shop { continue }
    order = if leftover.reasons.size == 1 { "The order" } else { "Order {i + 1}" }
    sentences.push("{order} {predicate(reason, leftover.voucher, basket)}.")
  }

  if sentences.is_empty() {
    "You aren't buying anything from its shop."
  } else {
    sentences.join(" ")
  }
}

fn predicate(reason: Reason, voucher: Voucher, basket: Basket) -> Text {
  match reason {
    :nothing_from_shop => "has nothing from its shop"
    :short_by(amount) => "is {rp(amount)} short of its minimum {wording.stage_of(voucher, basket)}"
    :place_taken_by(rival) => "has {rival.name} in its place"
    :excluded_with(other) => "can't take it while {other.name} is used"
    :would_spoil(other) => "would drop below the minimum for {other.name}"
    :adds_nothing => "would gain nothing from it"
  }
}
