import ./basket { Item, Shop }
import ./model { least_paid, random_basket }
import ./rupiah { max_rupiah }
import ./samples { enter_new_item, ongkir }
import ./search { cheapest }

fn paid_with_new_item(basket: Basket, shop: Int, price: Int) -> Int {
  larger = enter_new_item(basket, shop, price)
  cheapest(larger).paid(larger)
}

fn top_ups_found(basket: Basket, paid_now: Int) -> List<TopUp> {
  top_ups(basket, paid_now).filter_map(it => it)
}

// The search is compared with the slow model in search.tests, so it can stand in for it here.
test "a shop's top-up is the best of all the prices, tried one by one" (seed: u32) {
  set_time_limit(120s)
  basket = random_basket(seed, max_items: 2, max_vouchers: 4)
  now = least_paid(basket)
  found = top_ups_found(basket, now)
  for shop in basket.shops {
    top_up = found.first_where(it => it.shop == shop.id)
    dearest = max(100, top_up?.least else 0)
    totals = List.filled_by(dearest, i => (paid_with_new_item(basket, shop.id, i + 1), i + 1))
    expect top_up.map(it => (it.paid, it.least)) == totals.filter(((paid, _)) => paid < now).min()

    window = top_up else continue
    expect totals.all(((paid, price)) => paid < now or not (window.least <= price <= window.most))
    expect paid_with_new_item(basket, shop.id, window.most) < now
  }
}

const bakery = Shop { id: 1, name: "Kue", shipping: 20_000 }
const lapis = Item { id: 1, shop: 1, name: "Lapis", price: 100_000 }

const gratis = Voucher { ..ongkir, reward: :flat(20_000), minimum: 105_000 }

test "a top-up starts at the minimum, and ends a rupiah before it stops paying" {
  plan = Plan {
    first: Order { counts: [1], stack: [gratis] },
    second: Order { counts: [0], stack: [] },
  }

  expect top_ups_found(Basket([bakery], [lapis], [gratis]), 120_000)
    == [TopUp { shop: 1, least: 5000, most: 19_999, paid: 105_000, plan }]
}

test "a top-up that only breaks even isn't suggested" {
  expect top_ups_found(Basket([bakery], [lapis], [Voucher { ..gratis, minimum: 120_000 }]), 120_000)
    == []
}

test "a top-up allows for the discount that's taken off it before the minimum is tested" {
  tenth = Voucher { id: 2, name: "Toko", kind: :shop(1), reward: :percent(10, none) }
  late = Voucher { ..gratis, minimum: 99_000, stage: :after_shop }

  // A tenth of 109.999 is rounded down to 10.999, which leaves 99.000.
  expect top_ups_found(Basket([bakery], [lapis], [late, tenth]), 100_000)
      .map(it => (it.least, it.paid))
    == [(9999, 99_000)]
}

test "a range is just its own plan's, so a dearer item may lower the total by another" {
  sale = Voucher { id: 2, name: "Sale", kind: :discount, reward: :flat(10_000), minimum: 118_000 }
  basket = Basket([bakery], [lapis], [gratis, sale])
  expect top_ups_found(basket, 120_000).map(it => (it.least, it.most, it.plan.vouchers()))
    == [(5000, 19_999, [gratis])]
  expect paid_with_new_item(basket, 1, 29_999) == 119_999
  expect paid_with_new_item(basket, 1, 30_000) == 120_000
}

test "a cheaper item may lower the total too, but by less" {
  sale = Voucher { id: 2, name: "Sale", kind: :discount, reward: :flat(2000), minimum: 101_000 }
  basket = Basket([bakery], [lapis], [gratis, sale])
  expect top_ups_found(basket, 120_000).map(it => (it.least, it.most, it.paid))
    == [(5000, 21_999, 103_000)]
  expect paid_with_new_item(basket, 1, 1000) == 119_000
  expect paid_with_new_item(basket, 1, 4999) == 122_999
}

test "a top-up can be one rupiah, and its range can reach the highest price" {
  free = Voucher { ..gratis, kind: :discount, reward: :percent(100, none), minimum: 100_001 }
  expect top_ups_found(Basket([bakery], [lapis], [free]), 120_000)
      .map(it => (it.least, it.most, it.paid))
    == [(1, max_rupiah, 20_000)]

  far = Voucher { ..free, minimum: max_rupiah }
  expect top_ups_found(Basket([bakery], [lapis], [far]), 120_000)
      .map(it => (it.least, it.most, it.paid))
    == [(999_899_999, max_rupiah, 20_000)]
}

test "there's no top-up when there's nothing to pay" {
  expect top_ups_found(Basket.empty(), 0) == []
  expect top_ups_found(Basket([bakery], [], [gratis]), 0) == []
}
