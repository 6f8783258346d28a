// What's typed in a form, and how it becomes a shop or an item.
import unicode
import ./basket { Basket, Item, Quantity, Refusal, Shop, max_quantity, new_id, refuse_if_changed }
import ./picks { Picks }
import ./rupiah { Price, Rupiah, digits, max_rupiah, rp }

pub type Field =
  | name
  | shop
  | shipping
  | price
  | quantity
  | amount
  | rate
  | cap
  | minimum
  | items
  | excludes

pub data Problem { field: Field, message: Text }

// A draft's `seen` is the entry that its form was opened on, or none for a new one.
pub data ShopDraft { seen: Shop? = none, name: Text = "", shipping: Text = "" }

pub fn ShopDraft.of(shop: Shop) -> ShopDraft {
  ShopDraft { seen: shop, name: shop.name, shipping: digits(shop.shipping) }
}

pub fn ShopDraft.finish(self) -> Shop fails Problem {
  Shop {
    id: @seen?.id else new_id,
    name: read_name(@name),
    shipping: read_amount(@shipping, :shipping),
  }
}

pub data ItemDraft {
  seen: Item? = none,
  shop: Picks,
  name: Text = "",
  price: Text = "",
  quantity: Text = "1",
}

pub fn ItemDraft.of(item: Item, basket: Basket) -> ItemDraft {
  ItemDraft {
    seen: item,
    shop: Picks.of_shop(basket.shop(item.shop)),
    name: item.name,
    price: digits(item.price),
    quantity: "{item.quantity}",
  }
}

pub fn ItemDraft.finish(self, basket: Basket) -> Item fails Problem | Refusal {
  claim fails or @shop.ids(basket).has(result.shop)

  (name, price) = (read_name(@name), read_price(@price, :price))
  quantity = Quantity.of(unicode.trim(@quantity).to_int() else -1) else fail Problem {
    field: :quantity,
    message: "Enter a whole number from 0 to {max_quantity}.",
  }

  // It's no use choosing a shop again if the item itself has changed.
  id = @seen?.id else new_id
  refuse_if_changed(basket.items.first_where(it => it.id == id), @seen)
  Item { id, shop: read_shop(@shop, basket), name, price, quantity }
}

pub fn read_shop(chosen: Picks, basket: Basket) -> Int fails Problem | Refusal {
  // She isn't told that a shop is gone while she can see its name.
  if basket.shops.any(it => chosen.names_in_doubt(basket).has(it.name)) {
    fail Problem { field: :shop, message: "Choose the shop again." }
  }

  chosen.ids(basket).first() else fail Refusal.shop_is_gone
}

pub fn read_name(typed: Str) -> Text fails Problem {
  name = unicode.trim(typed)
  if name.is_empty() { fail Problem { field: :name, message: "Give it a name." } }
  name
}

// A pasted value may bring a no-break space, which `Str.is_blank` doesn't know.
pub fn is_blank(typed: Str) -> Bool { unicode.trim(typed).is_empty() }

// A field that's left blank counts as 0.
pub fn read_amount(typed: Str, field: Field) -> Rupiah fails Problem {
  if is_blank(typed) { return 0 }
  message = "Enter whole rupiah up to {rp(max_rupiah)}, such as 25.000 or 25rb."
  rupiah.read(typed) else fail Problem { field, message }
}

pub fn read_price(typed: Str, field: Field) -> Price fails Problem {
  Price.of(read_amount(typed, field)) else fail Problem { field, message: "Enter at least Rp1." }
}
