// Tumpuk, which is Indonesian for "stack", finds the cheapest way to check out with some vouchers.
import icons { Icon }
import widgets/dialog
import widgets/menus
import widgets/toasts
import ./answer { Answer }
import ./assumptions { Assumptions }
import ./basket { Basket }
import ./basket_panel { BasketPanel }
import ./examples { Example }
import ./forms { OpenForm }
import ./rupiah { rp }
import ./session
import ./voucher_panel { VoucherPanel }

// No control, today's or a later one, starts afresh over her own basket unless she has agreed.
claim before session.start_from(_, _) {
  session.is_her_own returned false or dialog.confirm returned true
}

view Page() {
  <div class="page">
    <header>
      <img src="/icon.svg" alt="" width="40" height="40"/>
      <hgroup>
        <h1>"Tumpuk"</h1>
        <p>"Stack your holiday vouchers. Pay the least."</p>
      </hgroup>
      <Actions/>
    </header>
    if session.is_unreadable {
      <p class="alert warning" role="alert">
        "Your saved basket couldn't be read, so this is an example."
      </p>
    }
    <main>
      <div class="inputs"><BasketPanel/><VoucherPanel/><TotalBar/></div>
      <div class="answer" id="answer"><Answer/></div>
    </main>
    <Assumptions/>
    <OpenForm/>
    <dialog.ConfirmDialog/>
    <toasts.ToastList/>
  </div>
}

view Actions() {
  <div class="actions">
    <button
      class="ghost"
      aria-label="Undo the last change"
      disabled={not session.can_undo}
      on.click={session.undo_last()}
    >
      <Icon name={icons.undo_2}/>"Undo"
    </button>
    <button
      class="ghost"
      disabled={session.basket == Basket.empty()}
      on.click={session.start_empty()}
    >
      <Icon name={icons.eraser}/>"Start empty"
    </button>
    <ExampleMenu/>
  </div>
}

view ExampleMenu() {
  <menus.Menu>
    view label() { "Examples" <Icon name={icons.chevron_down}/> }
    for example in Example.all {
      <menus.MenuItem aria-label={example.title} on.click={session.open_example(example)}>
        <span class="example">{example.title}<small>{example.lesson}</small></span>
      </menus.MenuItem>
    }
  </menus.Menu>
}

// On a phone the answer is below the vouchers, so this keeps the total in sight while she edits.
view TotalBar() {
  if session.basket.piece_count() > 0 {
    <a class="total-bar" href="#answer">
      <span>"Pay " <b class="amount">{rp(session.ways.best.paid)}</b></span>
      <span>"See how" <Icon name={icons.arrow_down}/></span>
    </a>
  }
}
