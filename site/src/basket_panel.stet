// The basket, shop by shop.
import icons { Icon }
import ./basket { Item, Quantity, Shop, max_quantity }
import ./drafts { ItemDraft, ShopDraft }
import ./editor
import ./picks { Picks }
import ./rupiah { rp }
import ./session

pub view BasketPanel() {
  <section class="panel" aria-labelledby="basket-title">
    <header>
      <h2 id="basket-title">
        "Basket " <small>{session.basket.piece_count().with_noun("piece", "pieces")}</small>
      </h2>
      <button class="small" on.click={editor.open(:shop(ShopDraft {}))}>
        <Icon name={icons.plus}/>"Add shop"
      </button>
    </header>
    if session.basket.shops.is_empty() {
      <p class="hint">"Start with a shop and what it charges for shipping. Then add its items."</p>
    }
    for shop in session.basket.shops { <ShopCard shop={shop}/> }
  </section>
}

view ShopCard(shop: Shop) {
  <div class="shop sheet" role="group" aria-label={shop.name}>
    <div class="heading">
      <Icon name={icons.store}/>
      <button
        class="plain about"
        aria-label="Edit {shop.name}"
        on.click={editor.open(:shop(ShopDraft.of(shop)))}
      >
        <b>{shop.name}<Icon name={icons.pencil} class="pencil"/></b>
        <small>"Shipping {rp(shop.shipping)} an order"</small>
      </button>
      <button
        class="small ghost"
        aria-label="Add item from {shop.name}"
        on.click={editor.open(:item(ItemDraft { shop: Picks.of_shop(shop) }))}
      >
        <Icon name={icons.plus}/>"Add item"
      </button>
    </div>
    <ul>
      for item in session.basket.items.filter(it => it.shop == shop.id) { <ItemRow item={item}/> }
    </ul>
  </div>
}

view ItemRow(item: Item) {
  <li class="item" class.spare={item.quantity == 0}>
    <button
      class="plain about"
      aria-label="Edit {item.name}"
      on.click={editor.open(:item(ItemDraft.of(item, session.basket)))}
    >
      <span>{item.name}<Icon name={icons.pencil} class="pencil"/></span>
      <small>
        {rp(item.price)} if item.quantity == 0 { " · only as a top-up" }
      </small>
    </button>
    <div class="stepper">
      <button
        class="icon small ghost"
        aria-label="One less {item.name}"
        disabled={item.quantity == 0}
        on.click={step(item, -1)}
      >
        <Icon name={icons.minus}/>
      </button>
      <span class="amount">"{item.quantity}"</span>
      <button
        class="icon small ghost"
        aria-label="One more {item.name}"
        disabled={item.quantity == max_quantity}
        on.click={step(item, 1)}
      >
        <Icon name={icons.plus}/>
      </button>
    </div>
  </li>
}

fn step(item: Item, by: Int) {
  changed = Item { ..item, quantity: Quantity(item.quantity + by) }
  session.try_change(it => it.put_item(changed, seen: item))
}
