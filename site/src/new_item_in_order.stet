// What a new item does to an order. Its shop is given by its position among the basket's shops.
import ./basket { Shop }
import ./bill { bill_for, meets_minimums }
import ./dearer { spend_rises, total_rises }
import ./parcels { Lot, Parcels }
import ./plans { max_goods }
import ./rupiah { Price }
import ./stages { listed_under, spend_for }
import ./vouchers { Voucher }

pub fn has_parcel_for(parcels: Parcels, position: Size, shop: Shop) -> Bool {
  position < parcels.size
    and parcels[position].shop == shop.id
    and parcels[position].goods <= max_goods
}

pub fn with_new_item(
  parcels: Parcels,
  position: Size,
  shop: Shop,
  item: Int,
  price: Price,
) -> Parcels {
  proved require has_parcel_for(parcels, position, shop)
  claim never panics
  claim result
    == parcels.with_item_at(position, parcels[position].with_lot(Lot { item, price }, shop))

  var larger: Parcels = copy parcels
  larger[position] = parcels[position].with_lot(Lot { item, price }, shop)
  larger
}

// A dearer item never makes an order cheaper or loses it a minimum. The search for a top-up rests
// on this.
pub proof fn dearer_is_never_cheaper(
  parcels: Parcels,
  position: Size,
  shop: Shop,
  item: Int,
  stack: [Voucher],
  low: Price,
  high: Price,
) {
  require has_parcel_for(parcels, position, shop) and low <= high

  spec cheap = with_new_item(parcels, position, shop, item, low)
  spec dear = with_new_item(parcels, position, shop, item, high)
  spec cheap_bill = bill_for(cheap, stack)
  spec dear_bill = bill_for(dear, stack)
  claim cheap_bill.paid() <= dear_bill.paid()
  claim if meets_minimums(cheap, stack, cheap_bill) { meets_minimums(dear, stack, dear_bill) }

  total_rises(cheap, dear, stack)
  prove every voucher in stack {
    listed_under(voucher, cheap) <= listed_under(voucher, dear)
      and spend_for(voucher, cheap, stack) <= spend_for(voucher, dear, stack)
  } by {
    spend_rises(voucher, cheap, dear, stack)
  }
}
