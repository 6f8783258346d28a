// A voucher's terms, and which vouchers may be used together.
import json { Json }
import ./rupiah { Price, Rupiah, Total }

// What a voucher is taken off. An order has room for one voucher of each kind, and each shop's
// vouchers are a kind of their own.
pub type Kind = shop(id: Int) | discount | shipping | cashback

// The price that a minimum spend is tested against. Shipping never counts toward one.
pub table Stage  | words: Str {
  listed         | "at listed prices"
  after_shop     | "after shop vouchers"
  after_discount | "after all discounts"
}

pub type Percent = Int where 1 <= it <= 100
pub type Reward = flat(amount: Price) | percent(rate: Percent, cap: Price?)

// How far a voucher's exclusions go.
pub type Reach = same_order | both_orders

// The items that a voucher applies to. A list has their ids.
pub type Scope = all_items | only(items: List<Int>) | all_but(items: List<Int>)

pub fn Scope.has(self, item: Int) -> Bool {
  match self {
    :all_items => true
    :only(items) => items.has(item)
    :all_but(items) => not items.has(item)
  }
}

// The ids on its list, whichever kind of list that is.
pub fn Scope.named(self) -> [Int] {
  match self {
    :all_items => []
    :only(items) | :all_but(items) => items
  }
}

pub data Voucher is Json {
  key id: Int,
  name: Text,
  kind: Kind,
  reward: Reward,
  minimum: Rupiah = 0,
  stage: Stage = :listed,
  excludes: List<Int> = [],
  reach: Reach = :same_order,
  is_on: Bool = true,
  scope: Scope = :all_items,
} where can_test_at(kind, stage)

// A minimum is tested before its own voucher comes off, so a later stage would mean nothing.
pub table can_test_at(kind: Kind, stage: Stage) -> Bool {
  :shop(_)  | :after_shop or :after_discount => false
  :discount | :after_discount                => false
  _         | _                              => true
}

// Whether a voucher of this kind can apply to this shop's goods.
pub fn Kind.reaches(self, shop: Int) -> Bool {
  if self is :shop(own) { own == shop } else { true }
}

pub fn Voucher.covers(self, item: Int, shop: Int) -> Bool {
  @kind.reaches(shop) and @scope.has(item)
}

pub fn Voucher.has_list(self) -> Bool { @scope is not :all_items }

// What the reward is worth on this price. A percentage is rounded down to a whole rupiah.
pub fn Reward.worth(self, price: Total) -> Total {
  claim never panics
  claim result <= price
  claim if self is :flat(amount) { result <= amount and (result == amount or result == price) }

  // It's the most that's within both the percentage and the cap.
  claim if self is :percent(rate, cap) {
    result * 100 <= price * rate
      and result <= (cap else result)
      and (result == cap or (result + 1) * 100 > price * rate)
  }

  match self {
    :flat(amount) => min(amount, price)
    :percent(rate, none) => price * rate / 100
    :percent(rate, some(cap)) => min(price * rate / 100, cap)
  }
}

// An exclusion holds whichever of the two vouchers it's printed on.
pub fn are_exclusive(a: Voucher, b: Voucher) -> Bool {
  a.excludes.has(b.id) or b.excludes.has(a.id)
}

pub fn fit_one_order(a: Voucher, b: Voucher) -> Bool {
  a.id != b.id and a.kind != b.kind and not are_exclusive(a, b)
}

pub fn fit_two_orders(a: Voucher, b: Voucher) -> Bool {
  a.id != b.id and not a.bars_everywhere(b) and not b.bars_everywhere(a)
}

fn Voucher.bars_everywhere(self, other: Voucher) -> Bool {
  @reach == :both_orders and @excludes.has(other.id)
}

pub fn voucher_of(stack: [Voucher], kind: Kind) -> read Voucher? {
  claim if result is some(held) {
    stack.has(held) and held.kind == kind
  } else {
    stack.all(it => it.kind != kind)
  }

  stack.first_where(it => it.kind == kind)
}

// Whether all of these may go on one order.
pub fn can_stack(stack: [Voucher]) -> Bool {
  claim result == every later in 0..stack.size {
    every earlier in 0..later { fit_one_order(stack[earlier], stack[later]) }
  }

  for later in 0..stack.size {
    if not stack[..later].all(earlier => fit_one_order(earlier, stack[later])) { return false }
  }

  true
}

// Whether one order may have the first stack while the other has the second.
pub fn can_pair(first: [Voucher], second: [Voucher]) -> Bool {
  first.all(a => second.all(b => fit_two_orders(a, b)))
}
