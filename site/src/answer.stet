// The right-hand side of the page: the verdict, the ways to compare, and the orders to place.
import widgets/tabs
import ./kept_apart { Exclusion, kept_apart }
import ./leftover_list { LeftoverList }
import ./order_card { OrderCard }
import ./rupiah { rp }
import ./session
import ./tip_cards { Tips }
import ./verdict { Verdict }
import ./ways { Way }

pub view Answer() {
  if session.basket.piece_count() == 0 {
    <div class="empty sheet">
      <h2>"Nothing to pay yet"</h2>
      <p>"Put something in the basket, and the cheapest way to check out appears here."</p>
    </div>
  } else {
    <Verdict ways={session.ways}/>
    <Tips/>
    <Comparison/>
  }
}

view Comparison() {
  <tabs.Tabs
    id="ways"
    class="ways"
    aria-label="Ways to check out"
    items={session.ways.all().map(it => it.goal)}
    selected={session.shown.goal}
    on.select={session.show(value)}
  >
    view label(goal) {
      <WayLabel way={session.ways.get(goal)} least={session.ways.best.paid}/>
    }
  </tabs.Tabs>
  <tabs.Panel id="ways" class="orders">
    way = session.shown
    if way.goal == :with_credit { <p class="trade">{trade(way, session.ways.best)}</p> }
    if way.extra_shipping() > 0 {
      <p class="second-shipping">
        "Splitting adds {rp(way.extra_shipping())} of shipping. The totals and the saving allow for that."
      </p>
    }
    for i, exclusion in kept_apart(way.plan) key i {
      <p class="kept-apart">{caution(exclusion)}</p>
    }
    for i, receipt in way.receipts key i {
      <OrderCard
        title={if way.plan.is_split() { "Order {i + 1}" } else { "Your order" }}
        receipt={receipt}
        basket={session.basket}
      />
    }
    <LeftoverList receipts={way.receipts} basket={session.basket}/>
  </tabs.Panel>
}

view WayLabel(way: Way, least: Int) {
  <span class="title">
    if way.goal == :with_credit {
      "More credit"
    } else if way.plan.is_split() {
      "Two orders"
    } else {
      "One order"
    }
  </span>
  <b class="amount">{rp(way.paid)}</b>
  <span class="gap" class.best={way.goal == :least_now}>
    if way.goal == :least_now {
      "Cheapest"
    } else if way.paid == least {
      "Costs the same"
    } else {
      "{rp(way.paid - least)} more"
    }
  </span>
  if way.credit > 0 { <span class="credit">"{rp(way.credit)} credit later"</span> }
}

fn trade(way: Way, best: Way) -> Text {
  (dearer, richer) = (way.paid - best.paid, way.credit - best.credit)
  "You'd pay {rp(dearer)} more now, for {rp(richer)} more store credit. "
    + "That's only worth it if you're sure to spend the credit."
}

fn caution(exclusion: Exclusion) -> Text {
  name = exclusion.voucher.name
  "{name} and {exclusion.excluded.name} can't share an order. If the terms forbid using both at all, "
    + "edit the voucher {name} and choose “even in separate orders”."
}
