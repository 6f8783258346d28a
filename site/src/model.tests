// A slow, plain version of the rules, which shares no code with the real ones, and random baskets
// to compare the two on.
import random
import ./basket { Basket, Item, Quantity, Shop }
import ./rupiah { Price, Rupiah }
import ./vouchers { Kind, Percent, Reward, Scope, Stage, Voucher }

pub data Outcome { paid: Int, credit: Int, is_split: Bool, vouchers_used: Int }

// Every allowed way to check out: each piece goes on either order, and each voucher on either or
// on neither.
pub fn outcomes(basket: Basket) -> List<Outcome> {
  pieces = basket.items.flat_map(item => List.filled(item.quantity, item))
  held = basket.vouchers.filter(it => it.is_on)
  var found = List<Outcome>()
  for placing in 0..3.pow(held.size) {
    (on_first, on_second) = (placed(held, placing, 3, 1), placed(held, placing, 3, 2))
    if breaks_exclusions(on_first, on_second) or breaks_exclusions(on_second, on_first) { continue }
    for split in 0..2.pow(pieces.size) {
      (first, second) = (placed(pieces, split, 2, 0), placed(pieces, split, 2, 1))
      (paid, credit) = price(basket, first, on_first) else continue
      (more_paid, more_credit) = price(basket, second, on_second) else continue
      found.push(Outcome {
        paid: paid + more_paid,
        credit: credit + more_credit,
        is_split: first.size > 0 and second.size > 0,
        vouchers_used: on_first.size + on_second.size,
      })
    }
  }

  found
}

pub fn least_paid(basket: Basket) -> Int {
  outcomes(basket).map(it => it.paid).min() else panic("no way to pay")
}

// What the cheapest way pays and earns. A tie goes to more credit.
pub fn paid_and_earned(basket: Basket) -> (Int, Int) {
  best = outcomes(basket).min_by(it => (it.paid, -it.credit)) else panic("no way to pay")
  (best.paid, best.credit)
}

// Whether an order of these pieces can take these vouchers, while the other order has its own.
pub fn can_use(basket: Basket, pieces: [Item], here: [Voucher], elsewhere: [Voucher]) -> Bool {
  not breaks_exclusions(here, elsewhere)
    and not breaks_exclusions(elsewhere, here)
    and price(basket, pieces, here) is not none
}

// The entries whose digit of `code`, written in this base, is `place`.
fn placed<T: Copy + Owned>(entries: [T], code: Int, base: Int, place: Int) -> List<T> {
  var found = List<T>()
  for i, entry in entries {
    if code / base.pow(i) % base == place { found.push(entry) }
  }

  found
}

fn breaks_exclusions(here: [Voucher], elsewhere: [Voucher]) -> Bool {
  here.any(a => {
    here.any(b => a.id != b.id and (a.kind == b.kind or a.excludes.has(b.id)))
      or elsewhere.any(b => a.reach == :both_orders and a.excludes.has(b.id))
  })
}

// What's paid and what's earned, or none if a voucher can't be used.
fn price(basket: Basket, pieces: [Item], stack: [Voucher]) -> (Int, Int)? {
  var shipping = fees(basket, pieces), credit = 0
  for voucher in stack {
    covered = pieces.filter(it => covers(voucher, it))
    if covered.is_empty() or left(covered, pieces, stack, voucher.stage) < voucher.minimum {
      return none
    }

    if voucher.kind == :shipping { shipping -= value(voucher, fees(basket, covered)) }
    if voucher.kind == :cashback {
      credit = value(voucher, left(covered, pieces, stack, :after_discount))
    }
  }

  (left(pieces, pieces, stack, :after_discount) + shipping, credit)
}

pub fn covers(voucher: Voucher, piece: Item) -> Bool {
  if voucher.kind is :shop(id) and piece.shop != id { return false }
  if voucher.scope is :only(ids) { return ids.has(piece.id) }
  not (voucher.scope is :all_but(ids) and ids.has(piece.id))
}

fn fees(basket: Basket, pieces: [Item]) -> Int {
  basket.shops.filter(shop => pieces.any(it => it.shop == shop.id)).sum(it => Int(it.shipping))
}

fn listed(pieces: [Item]) -> Int { pieces.sum(it => Int(it.price)) }

// What's left of the price of a group of the order's pieces, by the rounding that README.md gives.
fn left(group: [Item], pieces: [Item], stack: [Voucher], stage: Stage) -> Int {
  if stage == :listed { return listed(group) }
  if stage == :after_discount and stack.first_where(it => it.kind == :discount) is some(discount) {
    covered = pieces.filter(it => covers(discount, it))
    whole = left(covered, pieces, stack, :after_shop)
    inside = min(left(group.filter(it => covered.has(it)), pieces, stack, :after_shop), whole)
    outside = left(group.filter(it => not covered.has(it)), pieces, stack, :after_shop)
    all = left(pieces, pieces, stack, :after_shop) - value(discount, whole)
    return min(outside + inside - share(discount, inside, whole), all)
  }

  listed(group) - stack.filter(it => it.kind is :shop(_)).sum(voucher => {
    covered = pieces.filter(it => covers(voucher, it))
    (ours, others) = (covered.filter(it => group.has(it)), covered.filter(it => not group.has(it)))
    if ours.last() == covered.last() {
      value(voucher, listed(covered)) - share(voucher, listed(others), listed(covered))
    } else {
      share(voucher, listed(ours), listed(covered))
    }
  })
}

fn share(voucher: Voucher, part: Int, whole: Int) -> Int {
  if whole == 0 { return 0 }
  min((value(voucher, whole) * part).ceil_div(whole), value(voucher, part))
}

fn value(voucher: Voucher, base: Int) -> Int {
  match voucher.reward {
    :flat(amount) => if amount < base { amount } else { base }
    :percent(rate, cap) => {
      share = (base * rate).floor_div(100)
      if cap is some(most) and share > most { most } else { share }
    }
  }
}

// At a scale of 1 the amounts are tiny, so that ties are common and a minimum is often met to the
// rupiah. At 10_000 they're like those of a real sale. An odd seed's vouchers may have lists.
pub fn random_basket(
  seed: u32,
  max_items: Int,
  max_vouchers: Int,
  max_shops: Int = 2,
  scale: Int = 1,
) -> Basket {
  var rng = random.new(seed), shops = List<Shop>(), items = List<Item>(), held = List<Voucher>()
  for id in 1..=1 + rng.below(max_shops) {
    shops.push(Shop { id, name: "Shop {id}", shipping: Rupiah(rng.below(9 * scale)) })
  }

  for id in 1..=1 + rng.below(max_items) {
    (price, quantity) = (Price(1 + rng.below(30 * scale)), Quantity([1, 1, 1, 2, 0][rng.below(5)]))
    items.push(Item { id, shop: 1 + rng.below(shops.size), name: "Item {id}", price, quantity })
  }

  for id in 1..=max_vouchers - rng.below(2) {
    held.push(random_voucher(edit rng, id, shops.size, scale))
  }

  if seed % 2 == 1 {
    for edit voucher in held { voucher.scope = random_scope(edit rng, voucher.kind, items) }
  }

  Basket(shops, items, held) catch _ { panic("a random basket is over the limits") }
}

// Few random baskets have a tip of a given kind, so this draws until one is as wanted.
pub fn draw_until(
  seed: u32,
  tries: Int,
  draw: fn(u32) -> Basket,
  is_wanted: fn(Basket) -> Bool,
) -> Basket {
  var rng = random.new(seed)
  for _ in 0..tries {
    basket = draw(u32(rng.below(1_000_000_000)))
    if is_wanted(basket) { return basket }
  }

  panic("no basket that was drawn is as wanted")
}

fn random_voucher(edit rng: random.Rng, id: Int, shop_count: Int, scale: Int) -> Voucher {
  kind = [Kind.shop(1 + rng.below(shop_count)), :discount, :shipping, :cashback][rng.below(4)]
  stages = Stage.all.filter(stage => vouchers.can_test_at(kind, stage))
  (amount, rate) = (Price(1 + rng.below(18 * scale)), Percent(1 + rng.below(100)))
  Voucher {
    id,
    name: "Voucher {id}",
    kind,
    reward: [Reward.flat(amount), :percent(rate, amount), :percent(rate, none)][rng.below(3)],
    minimum: Rupiah(max(0, rng.below(55 * scale) - 10 * scale)),
    stage: stages[rng.below(stages.size)],
    excludes: [1, 2, 3, 4, 5].filter(other => other != id and rng.below(6) == 0),
    reach: if rng.below(2) == 0 { :both_orders } else { :same_order },
    is_on: rng.below(10) > 0,
  }
}

fn random_scope(edit rng: random.Rng, kind: Kind, items: [Item]) -> Scope {
  own = items.filter(it => if kind is :shop(id) { it.shop == id } else { true })
  picked = own.filter(_ => rng.below(2) == 0).map(it => it.id)
  match rng.below(3) {
    0 => :only(picked)
    1 if not picked.is_empty() => :all_but(picked)
    else => :all_items
  }
}
