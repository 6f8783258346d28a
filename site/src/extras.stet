// What one more item does to an order. Its shop is given by its position among the basket's shops.
import ./basket { Basket, Shop }
import ./bill { Parcel, Parcels, bill_for, goods_under, meets_minimums, spend_toward, worth_of }
import ./plans { Plan, max_goods, parcel_from, parcels_for }
import ./rupiah { Price, Total }
import ./vouchers { Kind, Reward, Voucher, can_pair, can_stack }

pub fn has_parcel_for(parcels: Parcels, position: Size, shop: Shop) -> Bool {
  position < parcels.size
    and parcels[position].shop == shop.id
    and parcels[position].goods <= max_goods
}

pub fn with_extra(parcels: Parcels, position: Size, shop: Shop, price: Price) -> Parcels {
  proved require has_parcel_for(parcels, position, shop)
  claim never panics
  claim result == parcels.with_item_at(position, Parcel {
    shop: shop.id,
    goods: parcels[position].goods + price,
    shipping: shop.shipping,
  })

  var larger: Parcels = copy parcels
  larger[position] = parcel_from(shop, parcels[position].goods + price)
  larger
}

// A dearer item never makes an order cheaper or loses it a minimum, and each rupiah brings a
// minimum at most one nearer. The search for a top-up rests on this.
pub proof fn dearer_is_never_cheaper(
  parcels: Parcels,
  position: Size,
  shop: Shop,
  stack: [Voucher],
  low: Price,
  high: Price,
) {
  require has_parcel_for(parcels, position, shop) and low <= high

  spec cheap = with_extra(parcels, position, shop, low)
  spec dear = with_extra(parcels, position, shop, high)
  spec cheap_bill = bill_for(cheap, stack)
  spec dear_bill = bill_for(dear, stack)
  claim cheap_bill.paid() <= dear_bill.paid()
  claim every voucher in stack {
    0
      <= spend_toward(voucher, dear, dear_bill) - spend_toward(voucher, cheap, cheap_bill)
      <= high - low
  }

  claim if meets_minimums(cheap, stack, cheap_bill) { meets_minimums(dear, stack, dear_bill) }

  prove dear_bill.goods - cheap_bill.goods == high - low
  worth_grows_slower(stack, :shop(shop.id), cheap[position].goods, dear[position].goods)

  // The shop's voucher takes at most the whole of the rise, and so does the discount after it.
  prove 0 <= dear_bill.shop_off - cheap_bill.shop_off <= high - low
  worth_grows_slower(stack, :discount, cheap_bill.after_shop(), dear_bill.after_shop())
  prove every voucher in stack {
    0 <= goods_under(voucher, dear) - goods_under(voucher, cheap) <= high - low
  }
}

pub proof fn worth_grows_slower(stack: [Voucher], kind: Kind, low: Total, high: Total) {
  require low <= high
  claim 0 <= worth_of(stack, kind, high) - worth_of(stack, kind, low) <= high - low
}
