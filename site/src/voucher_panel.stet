// The vouchers, drawn as tickets.
import icons { Icon }
import ./editor
import ./session
import ./voucher_draft { VoucherDraft }
import ./vouchers { Kind, Voucher }
import ./wording

pub view VoucherPanel() {
  <section class="panel" aria-labelledby="vouchers-title">
    <header>
      <h2 id="vouchers-title">"Vouchers"</h2>
      <button class="small" on.click={editor.open(:voucher(VoucherDraft {}))}>
        <Icon name={icons.plus}/>"Add voucher"
      </button>
    </header>
    if session.basket.vouchers.is_empty() {
      <p class="hint">"Add each voucher that you hold, with its terms as they're printed."</p>
    }
    <ul class="tickets bare">
      for voucher in session.basket.vouchers { <Ticket voucher={voucher}/> }
    </ul>
  </section>
}

view Ticket(voucher: Voucher) {
  order = session.shown.receipts.find_where(it => it.order.stack.has(voucher))

  <li
    class="ticket"
    class.used={order is not none}
    class.off={not voucher.is_on}
    data-kind={wording.tone(voucher.kind)}
  >
    <span class="stub"><Icon name={icon_for(voucher.kind)}/>{wording.tone(voucher.kind)}</span>
    <div class="face">
      <button
        class="plain terms"
        aria-label="Edit {voucher.name}"
        on.click={editor.open(:voucher(VoucherDraft.of(voucher, session.basket)))}
      >
        <b>{voucher.name}<Icon name={icons.pencil} class="pencil"/></b>
        <span class="reward">{wording.reward_of(voucher)}</span>
        <small>{wording.minimum_of(voucher, session.basket)}</small>
        if wording.list_of(voucher, session.basket) is some(list) {
          <small class="list">{list}</small>
        }
        if not voucher.excludes.is_empty() {
          <small>{wording.exclusions_of(voucher, session.basket)}</small>
        }
      </button>
      <button
        class="small another"
        aria-label="I have another {voucher.name}"
        on.click={session.add_another(voucher)}
      >
        <Icon name={icons.copy_plus}/>"I have another"
      </button>
    </div>
    <div class="state">
      <input
        type="checkbox"
        role="switch"
        aria-label="{voucher.name} is available"
        checked={voucher.is_on}
        on.change={switch(voucher, checked)}
      />
      <small class="where">
        if order is some(position) {
          if session.shown.plan.is_split() { "Order {position + 1}" } else { "Used" }
        } else if voucher.is_on {
          "Unused"
        } else {
          "Off"
        }
      </small>
    </div>
  </li>
}

table icon_for(kind: Kind) -> icons.Drawing {
  :shop(_)  => icons.store
  :discount => icons.badge_percent
  :shipping => icons.truck
  :cashback => icons.coins
}

fn switch(voucher: Voucher, is_on: Bool) {
  changed = Voucher { ..voucher, is_on }
  session.try_change(it => it.put_voucher(changed, seen: voucher))
}
