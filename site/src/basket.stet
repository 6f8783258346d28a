// What the shopper has entered: her shops, the items from each, and her vouchers. This file says
// what a basket may hold, and its parts change one.
import json { Json }
import ./rupiah { Price, Rupiah }
import ./vouchers { Kind, Scope, Voucher }

part edits, upkeep

// Every combination is tried, so these limits keep the answer quick.
pub const max_shops = 5
pub const max_items = 12
pub const max_vouchers = 8
pub const max_quantity = 99
pub const max_splits = 1024

// A shop, an item or a voucher has this id until it's put in a basket.
pub const new_id = 0

pub type Quantity = Int where 0 <= it <= max_quantity

// Shipping is charged once for each order that has something from the shop.
pub data Shop { key id: Int, name: Text, shipping: Rupiah }

// An item whose quantity is 0 isn't being bought, but may be suggested as a top-up.
pub data Item { key id: Int, shop: Int, name: Text, price: Price, quantity: Quantity = 1 }

pub type Refusal =
  | too_many_shops
  | too_many_items
  | too_many_vouchers
  | too_many_splits
  // An id is missing or given twice, or a list names an item that it can't.
  | mismatched
  // The shop that's chosen in a form has been removed or replaced.
  | shop_is_gone
  | changed_meanwhile

pub type Basket {
  pub readonly shops: List<Shop>,
  pub readonly items: List<Item>,
  pub readonly vouchers: List<Voucher>,
}
  claim refusal_for(@shops, @items, @vouchers) is none

pub Basket is Json

pub fn Basket.empty() -> Basket { Basket { shops: [], items: [], vouchers: [] } }

// Every change goes through here, so one that's refused leaves the basket as it was.
pub fn Basket.new(
  take shops: List<Shop>,
  take items: List<Item>,
  take held: List<Voucher>,
) -> Basket {
  if refusal_for(shops, items, held) is some(refusal) { fail refusal }
  Basket { shops, items, vouchers: held }
}

fn refusal_for(shops: [Shop], items: [Item], held: [Voucher]) -> Refusal? {
  if shops.size > max_shops { return :too_many_shops }
  if items.size > max_items { return :too_many_items }
  if held.size > max_vouchers { return :too_many_vouchers }
  if has_too_many_splits(items) { return :too_many_splits }
  if not ids_match(shops, items, held) { return :mismatched }
  none
}

// An order can have none of an item or any number up to all of it.
fn has_too_many_splits(items: [Item]) -> Bool {
  var splits = 1
  for item in items {
    splits *= item.quantity + 1
    if splits > max_splits { return true }
  }

  false
}

pub fn ids_match(shops: [Shop], items: [Item], held: [Voucher]) -> Bool {
  shop_ids = shops.map(it => it.id)
  are_ids(shop_ids)
    and are_ids(items.map(it => it.id))
    and are_ids(held.map(it => it.id))
    and items.all(item => shop_ids.has(item.shop))
    and held.all(voucher => if voucher.kind is :shop(id) { shop_ids.has(id) } else { true })
    and held.all(voucher => has_sound_list(voucher, items))
}

// An id can be given out again, so a list names only items that are there. That keeps a new item
// off every list.
pub fn has_sound_list(voucher: Voucher, items: [Item]) -> Bool {
  voucher.scope != :all_but([])
    and voucher.scope.named().all(id => can_list(voucher.kind, id, items))
}

// Whether a voucher of this kind may have this item on its list.
pub fn can_list(kind: Kind, id: Int, items: [Item]) -> Bool {
  items.any(it => it.id == id and kind.reaches(it.shop))
}

pub fn are_ids(ids: [Int]) -> Bool {
  ids.all(id => id > new_id and ids.count(it => it == id) == 1)
}

pub proof fn ids_are_sound(basket: Basket) {
  claim basket.shops.all_distinct(it => it.id)
  claim basket.items.all_distinct(it => it.id)
  claim basket.vouchers.all_distinct(it => it.id)
  claim every item in basket.items {
    any shop in basket.shops { shop.id == item.shop }
  }

  claim every voucher in basket.vouchers {
    if voucher.kind is :shop(id) {
      any shop in basket.shops { shop.id == id }
    }
  }
}

pub fn Basket.shop(self, id: Int) -> read Shop {
  @shops.first_where(it => it.id == id) else panic("no shop has this id")
}

// The vouchers that are switched on.
pub fn Basket.wallet(self) -> List<Voucher> { @vouchers.filter(it => it.is_on) }

pub fn Basket.quantities(self) -> List<Int> { @items.map(it => Int(it.quantity)) }

pub fn Basket.piece_count(self) -> Int { @quantities().sum() }

// The id that a new item would get.
pub fn Basket.next_item_id(self) -> Int { next_id(@items.map(it => it.id)) }

pub fn next_id(ids: [Int]) -> Int { (ids.max() else new_id) + 1 }
