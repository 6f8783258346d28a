// Tumpuk, which is Indonesian for "stack", finds the cheapest way to check out with some vouchers.
import icons { Icon }
import widgets/menus
import ./answer { Answer }
import ./examples { Example }
import ./session

view Page() {
  <div class="page">
    <header>
      <img src="/icon.svg" alt="" width="40" height="40"/>
      <hgroup>
        <h1>"Tumpuk"</h1>
        <p>"Stack your holiday vouchers, and pay the least."</p>
      </hgroup>
      <ExampleMenu/>
    </header>
    <main>
      <div class="answer" id="answer"><Answer/></div>
    </main>
  </div>
}

view ExampleMenu() {
  <menus.Menu>
    view label() { "Examples" <Icon name={icons.chevron_down}/> }
    for example in Example.all {
      <menus.MenuItem aria-label={example.title} on.click={session.start_from(example.basket())}>
        <span>{example.title}<small>{example.lesson}</small></span>
      </menus.MenuItem>
    }
  </menus.Menu>
}
