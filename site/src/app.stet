// Tumpuk, which is Indonesian for "stack", finds the cheapest way to check out with some vouchers.
import icons { Icon }
import widgets/menus
import widgets/toasts
import ./answer { Answer }
import ./basket { Basket }
import ./basket_panel { BasketPanel }
import ./examples { Example }
import ./forms { OpenForm }
import ./session
import ./voucher_panel { VoucherPanel }

view Page() {
  <div class="page">
    <header>
      <img src="/icon.svg" alt="" width="40" height="40"/>
      <hgroup>
        <h1>"Tumpuk"</h1>
        <p>"Stack your holiday vouchers, and pay the least."</p>
      </hgroup>
      <button
        class="ghost"
        aria-label="Undo the last change"
        disabled={not session.can_undo}
        on.click={session.undo_last()}
      >
        <Icon name={icons.undo_2}/>"Undo"
      </button>
      <button
        class="ghost"
        disabled={session.basket == Basket.empty()}
        on.click={session.start_from(Basket.empty(), "Cleared the basket and the vouchers.")}
      >
        <Icon name={icons.eraser}/>"Start empty"
      </button>
      <ExampleMenu/>
    </header>
    <main>
      <div class="inputs"><BasketPanel/><VoucherPanel/></div>
      <div class="answer" id="answer"><Answer/></div>
    </main>
    <OpenForm/>
    <toasts.ToastList/>
  </div>
}

view ExampleMenu() {
  <menus.Menu>
    view label() { "Examples" <Icon name={icons.chevron_down}/> }
    for example in Example.all {
      <menus.MenuItem
        aria-label={example.title}
        on.click={session.start_from(example.basket(), "Opened “{example.title}”.")}
      >
        <span>{example.title}<small>{example.lesson}</small></span>
      </menus.MenuItem>
    }
  </menus.Menu>
}
