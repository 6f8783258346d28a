import ./basket { Item, Shop }
import ./model { Outcome, outcomes, random_basket }
import ./plans { Order }
import ./vouchers { Voucher }

fn best_outcome(basket: Basket, goal: Goal) -> Outcome? {
  plan = try best_plan(basket, goal)
  Outcome {
    paid: plan.paid(basket),
    credit: plan.credit(basket),
    is_split: plan.is_split(),
    vouchers_used: plan.vouchers().size,
  }
}

test "each goal's plan is the best that the slow model finds" (seed: u32) {
  basket = random_basket(seed, max_items: 3, max_vouchers: 5)
  all = outcomes(basket).sorted_by(it => (it.paid, -it.credit, it.is_split, it.vouchers_used))
  expect best_outcome(basket, :least_now) == all.first()
  expect best_outcome(basket, :one_order) == all.first_where(it => not it.is_split)
  expect best_outcome(basket, :two_orders) == all.first_where(it => it.is_split)
  expect best_outcome(basket, :with_credit) == all.min_by(it => it.paid - it.credit)
}

const shop = Shop { id: 1, name: "Kue", shipping: 10_000 }
const jars = Item { id: 1, shop: 1, name: "Nastar", price: 50_000, quantity: 4 }

test "one item's pieces are split when that lets a second voucher in" {
  sale = Voucher { id: 1, name: "A", kind: :discount, reward: :flat(25_000), minimum: 150_000 }

  other = Voucher { ..sale, id: 2, reward: :flat(15_000), minimum: 50_000 }
  basket = Basket([shop], [jars], [sale, other])
  expect best_plan(basket, :least_now) == Plan {
    first: Order { counts: [3], stack: [sale] },
    second: Order { counts: [1], stack: [other] },
  }
}

test "a voucher is left out if it would take the order below a better one's minimum" {
  small = Voucher { id: 1, name: "Toko", kind: :shop(1), reward: :flat(5000) }
  large = Voucher { id: 2, name: "Sale", kind: :discount, reward: :flat(40_000), minimum: 200_000 }

  expect best_outcome(Basket([shop], [jars], [small, large]), :least_now)?.paid == 165_000

  later = Voucher { ..large, stage: :after_shop }
  expect best_plan(Basket([shop], [jars], [small, later]), :least_now)?.vouchers() == [later]
}

test "a rupiah saved now beats any amount of credit" {
  cash = Voucher { id: 1, name: "Now", kind: :discount, reward: :flat(1) }
  coins = Voucher { id: 2, name: "Later", kind: :cashback, reward: :flat(45_000), excludes: [1] }

  basket = Basket([shop], [jars], [cash, coins])
  expect best_plan(basket, :least_now)?.vouchers() == [cash]
  expect best_plan(basket, :with_credit)?.vouchers() == [coins]
}

test "an empty basket costs nothing, and can't be split" {
  expect best_outcome(Basket.empty(), :least_now)?.paid == 0
  expect best_plan(Basket.empty(), :two_orders) is none
}
