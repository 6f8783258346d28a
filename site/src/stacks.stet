// The ways to stack a basket's vouchers. They don't depend on what's in an order, so a search works
// them out once.
import ./basket { Basket }
import ./bill { Bill, bill_for, has_the_goods, meets_later_minimums }
import ./choices { is_sublist, sublists }
import ./parcels { Parcels }
import ./vouchers { Voucher, can_pair, can_stack }

// The stacks that one order may have, and the positions of those that two orders may have at once.
pub data Stacks { all: List<List<Voucher>>, pairs: List<(Size, Size)> }

pub spec fn Stacks.are_for(self, basket: Basket) -> Bool {
  are_pairs_of(@pairs, @all) and every stack: List<Voucher> {
    @all.has(stack) == (is_sublist(stack, basket.wallet()) and can_stack(stack))
  }
}

pub spec fn are_pairs_of(pairs: [(Size, Size)], all: [List<Voucher>]) -> Bool {
  (every (i, j) in pairs { i < all.size and j < all.size and can_pair(all[i], all[j]) })
    and every i in 0..all.size {
      every j in 0..all.size {
        if can_pair(all[i], all[j]) { pairs.has((i, j)) }
      }
    }
}

pub fn Stacks.of(basket: Basket) -> Stacks {
  claim result.are_for(basket)

  all = sublists(basket.wallet()).filter(stack => can_stack(stack))
  Stacks { all, pairs: pairs_among(all) }
}

fn pairs_among(all: [List<Voucher>]) -> List<(Size, Size)> {
  claim are_pairs_of(result, all)

  var pairs = List<(Size, Size)>()
  for i, first in all {
    for j, second in all {
      if can_pair(first, second) { pairs.push((i, j)) }
    }
  }

  pairs
}

// What these parcels cost with each stack.
pub fn Stacks.bills(self, parcels: Parcels) -> List<Bill?> {
  claim result.size == @all.size
  claim every i in 0..@all.size { result[i] == bill_if_met(parcels, @all[i]) }

  @all.map(stack => bill_if_met(parcels, stack))
}

// There's no bill if a minimum spend isn't met.
pub fn bill_if_met(parcels: Parcels, stack: [Voucher]) -> Bill? {
  if not has_the_goods(parcels, stack) { return none }
  bill = bill_for(parcels, stack)
  if meets_later_minimums(parcels, stack, bill) { bill } else { none }
}
