// Whether a new item's total can be had in a single order. The item goes straight into the parcels,
// so this works in a basket that has no room for it.
import ./basket { Basket }
import ./extras { with_extra }
import ./plans { parcels_for }
import ./rupiah { Price }
import ./stacks { Stacks }

pub fn one_order_gives(total: Int, basket: Basket, shop: Int, price: Price) -> Bool {
  position = basket.shops.find_where(it => it.id == shop) else panic("no shop has this id")
  all = parcels_for(basket, basket.quantities())
  parcels = with_extra(all, position, basket.shops[position], basket.next_item_id(), price)
  Stacks.of(basket).bills(parcels).any(it => it is some(bill) and bill.paid() == total)
}
