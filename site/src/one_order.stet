// Whether a new item's total can be had in a single order. The item goes straight into the parcels,
// so this works in a basket that has no room for it.
import ./basket { Basket }
import ./new_item_in_order { with_new_item }
import ./new_item_in_basket { lacks_only_spend, paid_with, parcels_with }
import ./plans { Order, Plan, has_pieces, parcels_for, without_vouchers }
import ./rupiah { Price }
import ./stacks { Stacks, bill_if_met }
import ./vouchers { Voucher }

// Whether some plan pays this total with the item in its first order, and nothing in its second.
pub spec fn is_one_order_total(total: Int, basket: Basket, shop: Int, price: Price) -> Bool {
  opaque
  position = basket.shops.find_where(it => it.id == shop) else return false
  any plan: Plan {
    not has_pieces(plan.second.counts) and paid_with(plan, basket, position, price) == total
  }
}

pub fn one_order_gives(total: Int, basket: Basket, shop: Int, price: Price) -> Bool {
  claim result == is_one_order_total(total, basket, shop, price)

  position = basket.shops.find_where(it => it.id == shop) else panic("no shop has this id")
  all = parcels_for(basket, basket.quantities())
  parcels = with_new_item(all, position, basket.shops[position], basket.next_item_id(), price)
  stacks = Stacks.of(basket).all
  prove every stack in stacks {
    paid_with(all_in_one(basket, stack), basket, position, price)
        == bill_if_met(parcels, stack)?.paid()
      and not has_pieces(all_in_one(basket, stack).second.counts)
  } by {
    pays_the_first_bill(all_in_one(basket, stack), basket, position, price)
  }

  prove every plan: Plan {
    if not has_pieces(plan.second.counts) and paid_with(plan, basket, position, price) == total {
      stacks.has(plan.first.stack) and bill_if_met(parcels, plan.first.stack)?.paid() == total
    }
  } by {
    pays_the_first_bill(plan, basket, position, price)
  }

  stacks.any(it => bill_if_met(parcels, it)?.paid() == total)
}

spec fn all_in_one(basket: Basket, stack: List<Voucher>) -> Plan {
  Plan {
    first: Order { counts: basket.quantities(), stack },
    second: without_vouchers(basket).second,
  }
}

proof fn pays_the_first_bill(plan: Plan, basket: Basket, position: Size, price: Price) {
  require position < basket.shops.size
  claim if lacks_only_spend(plan, basket) and not has_pieces(plan.second.counts) {
    paid_with(plan, basket, position, price)
      == bill_if_met(parcels_with(basket.quantities(), basket, position, price), plan.first.stack)
        ?.paid()
  }

  if not lacks_only_spend(plan, basket) or has_pieces(plan.second.counts) { return }
  prove plan.first.counts == basket.quantities()
  prove plan.second.bill(basket).paid() == 0
}
