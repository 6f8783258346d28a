// Says why each unused voucher was left out.
import ./basket { Basket }
import ./leftovers { Leftover, Reason, leftovers }
import ./receipt { Receipt }
import ./rupiah { rp }
import ./vouchers { Voucher }
import ./wording

pub view LeftoverList(receipts: [Receipt], basket: Basket) {
  unused = leftovers(receipts, basket)

  if not unused.is_empty() {
    <section class="leftovers sheet">
      <h3>"Why the rest stay in your pocket"</h3>
      <ul>
        for leftover in unused key leftover.voucher.id {
          <li data-kind={wording.tone(leftover.voucher.kind)}>
            <b>{leftover.voucher.name}</b>
            <span>{explain(leftover, basket)}</span>
          </li>
        }
      </ul>
    </section>
  }
}

// An order that has nothing that the voucher covers isn't worth a mention.
fn explain(leftover: Leftover, basket: Basket) -> Text {
  var sentences = List<Text>()
  for i, reason in leftover.reasons {
    if reason == :nothing_covered { continue }
    order = if leftover.reasons.size == 1 { "The order" } else { "Order {i + 1}" }
    sentences.push("{order} {predicate(reason, leftover.voucher, basket)}.")
  }

  if not sentences.is_empty() { return sentences.join(" ") }
  if leftover.voucher.has_list() {
    "You aren't buying anything that it covers."
  } else {
    "You aren't buying anything from its shop."
  }
}

fn predicate(reason: Reason, voucher: Voucher, basket: Basket) -> Text {
  match reason {
    :nothing_covered => "has nothing that it covers"
    :short_by(amount) => "is {rp(amount)} short of its minimum {wording.stage_of(voucher, basket)}"
    :place_taken_by(rival) => "has {rival.name} in its place"
    :excluded_with(other) => "can't take it while {other.name} is used"
    :would_spoil(other) => "would drop below the minimum for {other.name}"
    :lowers_credit => "would earn less store credit with it"
    :adds_nothing => "would gain nothing from it"
  }
}
