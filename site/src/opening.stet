// An order that a new item could join, and the prices of that item which pay.
import ./basket { Shop }
import ./bill { bill_for, meets_minimums, spend_toward }
import ./new_item_in_order { dearer_is_never_cheaper, has_parcel_for, with_new_item }
import ./parcels { Parcels }
import ./rupiah { Price, max_rupiah, max_total }
import ./vouchers { Voucher }

// The item has the id `item`, and is from the shop whose parcel is at `position`. `other_paid` is
// the other order's total.
pub data Opening {
  shop: read Shop,
  position: Size,
  item: Int,
  parcels: read Parcels,
  stack: [Voucher],
  other_paid: Int,
} where has_parcel_for(parcels, position, shop) and 0 <= other_paid <= 2 * max_total

// The total of both orders.
pub fn Opening.paid(self, price: Price) -> Int {
  claim never panics

  bill_for(@with_new_item(price), @stack).paid() + @other_paid
}

pub spec fn Opening.is_unlocked(self, price: Price) -> Bool {
  parcels = @with_new_item(price)
  meets_minimums(parcels, @stack, bill_for(parcels, @stack))
}

fn Opening.outcome(self, price: Price) -> (Int, Bool) {
  claim result == (@paid(price), @is_unlocked(price))

  parcels = @with_new_item(price)
  bill = bill_for(parcels, @stack)
  (bill.paid() + @other_paid, meets_minimums(parcels, @stack, bill))
}

fn Opening.with_new_item(self, price: Price) -> Parcels {
  with_new_item(@parcels, @position, @shop, @item, price)
}

// The least price that meets the minimums, if the total and that price then beat those given.
pub fn Opening.least_price(self, to_beat: (Int, Int)) -> Price? {
  claim if result is some(least) { @is_unlocked(least) and (@paid(least), Int(least)) < to_beat }
  claim every price: Price {
    if @is_unlocked(price) {
      if result is some(least) {
        least <= price and @paid(least) <= @paid(price)
      } else {
        to_beat <= (@paid(price), Int(price))
      }
    }
  }

  proof only_rises(self)
  parcels = @with_new_item(1)
  bill = bill_for(parcels, @stack)
  prove @paid(1) == bill.paid() + @other_paid
  if bill.paid() + @other_paid > to_beat.0 { return none }

  // The price is often just the largest shortfall, or ties with the one to beat.
  shortfall = @stack.map(it => it.minimum - spend_toward(it, parcels, @stack, bill)).max() else 0
  guesses = [max(shortfall, 1), shortfall + 1, to_beat.1 - 1, to_beat.1]
  var locked = 0, least = max_rupiah + 1
  while locked + 1 < least {
    // The least price is above `locked`, and no higher than `least`.
    invariant locked == 0 or not @is_unlocked(locked)
    invariant least > max_rupiah or @is_unlocked(least)

    price = guesses.first_where(it => locked < it < least) else (locked + least) / 2
    (paid, is_unlocked) = @outcome(price)
    if is_unlocked {
      least = price
    } else if (paid, price + 1) < to_beat {
      locked = price
    } else {
      return none
    }
  }

  found = try Price.of(least)
  if (@paid(found), Int(found)) < to_beat { found } else { none }
}

// The highest price whose total is below today's, given one that is.
pub fn Opening.most_price(self, least: Price, paid_now: Int) -> Price {
  proved require @paid(least) < paid_now
  claim every price: Price { (price <= result) == (@paid(price) < paid_now) }

  proof only_rises(self)
  too_dear = first_price_that(least, price => @paid(price) >= paid_now) else return max_rupiah
  too_dear - 1
}

proof fn only_rises(opening: Opening) {
  claim every low: Price {
    every high: Price {
      if low <= high {
        opening.paid(low) <= opening.paid(high)
          and (opening.is_unlocked(high) or not opening.is_unlocked(low))
      }
    }
  } by {
    dearer_is_never_cheaper(
      opening.parcels, opening.position, opening.shop, opening.item, opening.stack, low, high,
    )
  }
}

// Searches by halves for the first price from `start` that passes a test which every higher price
// passes too.
fn first_price_that(start: Price, passes: fn(Price) -> Bool) -> Price? {
  claim if result is some(first) {
    first >= start and passes(first) and (first == start or not passes(first - 1))
  } else {
    not passes(max_rupiah)
  }

  if passes(start) { return start }
  var low: Int = start + 1, high = max_rupiah + 1
  while low < high {
    invariant not passes(low - 1) and (high > max_rupiah or passes(high))

    middle = (low + high) / 2
    if passes(middle) { high = middle } else { low = middle + 1 }
  }

  Price.of(low)
}
