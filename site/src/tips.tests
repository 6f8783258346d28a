import random
import ./model { draw_until, paid_and_earned, random_basket }
import ./plans { full_price }
import ./samples { enter_new_item, largest_basket }
import ./ways { Ways }

fn total(basket: Basket) -> Int { cheapest(basket).paid(basket) }

fn has_a_tip(basket: Basket) -> Bool { not tips_for(basket).is_empty() }

fn basket_with_a_tip(seed: u32) -> Basket { draw_until(seed, 300, sale_basket, has_a_tip) }

fn sale_basket(seed: u32) -> Basket {
  random_basket(seed, max_items: 4, max_vouchers: 8, max_shops: 4, scale: 10_000)
}

test "at a real sale's amounts, a tip comes true when its item is added" (seed: u32) {
  set_time_limit(120s)
  basket = basket_with_a_tip(seed)
  now = total(basket)
  for tip in tips_for(basket) {
    offer = tip.new_item else continue
    (least, most) = (offer.top_up.least, offer.top_up.most)
    larger = enter_new_item(basket, tip.shop.id, least)
    expect total(larger) == offer.top_up.paid and offer.gain == now - total(larger)
    expect offer.costs == full_price(larger) - full_price(basket)
    for price in [Int(least), (least + most) / 2, most] {
      expect total(enter_new_item(basket, tip.shop.id, price)) < now
    }
  }
}

test "at a real sale's amounts, no price does better than its shop's tip" (seed: u32) {
  set_time_limit(120s)
  basket = sale_basket(seed)
  (now, tips) = (total(basket), tips_for(basket))
  var rng = random.new(seed)
  for shop in basket.shops {
    offer = tips.first_where(it => it.shop == shop)?.new_item
    (paid, least) = offer.map(it => (it.top_up.paid, Int(it.top_up.least))) else (now, 0)
    for price in [1, max(1, least - 1), 1 + rng.below(30_000), 1 + rng.below(300_000)] {
      expect (total(enter_new_item(basket, shop.id, price)), price) >= (paid, least)
    }
  }
}

test "a tip names just the new vouchers that its total needs" (seed: u32) {
  set_time_limit(120s)
  basket = basket_with_a_tip(seed)
  in_use = cheapest(basket).vouchers()
  for tip in tips_for(basket) {
    offer = tip.new_item else continue
    larger = enter_new_item(basket, tip.shop.id, offer.top_up.least)
    shown = cheapest(larger)
    needed = basket.vouchers.filter(voucher => {
      var plan = copy shown
      plan.first.stack.retain(it => it != voucher)
      plan.second.stack.retain(it => it != voucher)
      plan.paid(larger) > offer.top_up.paid
    })

    expect offer.unlocks.sorted_by(it => it.id) == needed.filter(it => not in_use.has(it))
  }
}

test "if one more of a listed item lowers the total, the best such item is suggested" (seed: u32) {
  set_time_limit(120s)
  tiny = random_basket(seed | 1, max_items: 4, max_vouchers: 6)
  for basket in [sale_basket(seed), basket_with_a_tip(seed), tiny] {
    (now, tips) = (total(basket), tips_for(basket))
    for shop in basket.shops {
      totals = basket.items.filter(it => it.shop == shop.id).map(item => {
        more = Item { ..item, quantity: Quantity(item.quantity + 1) }
        total(
          Basket(
            basket.shops,
            basket.items.map(it => if it == item { more } else { it }),
            basket.vouchers,
          )
        )
      })

      expect tips.first_where(it => it.shop == shop)?.suggestion?.paid
        == totals.filter(it => it < now).min()
    }
  }
}

fn news_by_the_model(basket: Basket, larger: Basket) -> CreditNews {
  ((paid, had), (then_paid, has)) = (paid_and_earned(basket), paid_and_earned(larger))
  if has < had { return :falls(had, has, then_paid - has > paid - had) }
  if has > had { :rises(had, has) } else { :same }
}

test "what a tip and its suggested item say of credit agrees with the slow model" (seed: u32) {
  set_time_limit(120s)

  // The tiny amounts make for ties on the total, which the credit then settles.
  basket = draw_until(
    seed,
    1000,
    next => random_basket(next, max_items: 2, max_vouchers: 4),
    drawn => drawn.wallet().any(it => it.kind == :cashback) and has_a_tip(drawn),
  )
  for tip in tips_for(basket) {
    if tip.new_item is some(offer) {
      expect offer.credit
        == news_by_the_model(basket, enter_new_item(basket, tip.shop.id, offer.top_up.least))
    }

    suggestion = tip.suggestion else continue
    items = basket.items.map(it => if it == suggestion.listed { suggestion.item } else { it })
    expect suggestion.credit
      == news_by_the_model(basket, Basket(basket.shops, items, basket.vouchers))
  }
}

test "the largest basket with lists is exact to the rupiah" {
  set_time_limit(5m)
  plain = largest_basket()
  held = plain.vouchers.map(it => match it.kind {
    :shop(id) => Voucher { ..it, reward: :flat(100_000_000), scope: :only([id, id + 5]) }
    :discount => Voucher { ..it, scope: :all_but([1, 2]) }
    else => Voucher { ..it, stage: :after_discount, minimum: 1, scope: :only([2, 3]) }
  })

  // The first two items go in an order of their own, and take all of their shops' vouchers off the
  // discount's items. That leaves it 7.699.999.992 to take a tenth of. The shipping is 345.000.
  basket = Basket(plain.shops, plain.items, held)
  best = Ways.of(basket).best
  expect (best.paid, best.credit) == (8_730_344_991, 89_999_999)
  expect tips_for(basket) == []
}
