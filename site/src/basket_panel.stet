// The basket, shop by shop.
import icons { Icon }
import widgets/toasts
import ./basket { Item, Quantity, Shop, max_quantity }
import ./rupiah { rp }
import ./session
import ./wording

pub view BasketPanel() {
  <section class="panel" aria-labelledby="basket-title">
    <header>
      <h2 id="basket-title">
        "Basket " <small>{session.basket.piece_count().with_noun("piece", "pieces")}</small>
      </h2>
    </header>
    if session.basket.shops.is_empty() {
      <p class="hint">"Start with a shop and what it charges for shipping. Then add its items."</p>
    }
    for shop in session.basket.shops { <ShopCard shop={shop}/> }
  </section>
}

view ShopCard(shop: Shop) {
  <div class="shop sheet" role="group" aria-label={shop.name}>
    <div class="heading">
      <Icon name={icons.store}/>
      <span class="about">
        <b>{shop.name}</b><small>"Shipping {rp(shop.shipping)} an order"</small>
      </span>
    </div>
    <ul>
      for item in session.basket.items.filter(it => it.shop == shop.id) { <ItemRow item={item}/> }
    </ul>
  </div>
}

view ItemRow(item: Item) {
  <li class="item" class.spare={item.quantity == 0}>
    <span class="about">
      <span>{item.name}</span>
      <small>
        {rp(item.price)} if item.quantity == 0 { " · only as a top-up" }
      </small>
    </span>
    <div class="stepper">
      <button
        class="icon small ghost"
        aria-label="One less {item.name}"
        disabled={item.quantity == 0}
        on.click={step(item, -1)}
      >
        <Icon name={icons.minus}/>
      </button>
      <span class="amount">"{item.quantity}"</span>
      <button
        class="icon small ghost"
        aria-label="One more {item.name}"
        disabled={item.quantity == max_quantity}
        on.click={step(item, 1)}
      >
        <Icon name={icons.plus}/>
      </button>
    </div>
  </li>
}

fn step(item: Item, by: Int) {
  changed = Item { ..item, quantity: Quantity(item.quantity + by) }
  session.change(it => it.put_item(changed)) catch refusal {
    toasts.show(wording.refusal_of(refusal), kind: :warning)
  }
}
