// What a tip has to say about store credit, which is kept apart from its figures of money.
import ./basket { Basket, Shop }
import ./new_item_in_basket { has_new_item, name_changes_nothing }
import ./plans { Plan }
import ./ranking { is_as_good, is_best }
import ./rupiah { Price }

pub type CreditNews =
  | same
  | rises(from: Int, to: Int)
  | falls(from: Int, to: Int, is_more_than_saved: Bool)
  // The basket has no room for the item, so the page couldn't go on to show a figure.
  | may_change

// Whether it's the whole truth about an item that takes her credit from `had` to `has`, and saves
// this much money now.
pub spec fn CreditNews.is_true_of(self, had: Int, has: Int, saved: Int) -> Bool {
  match self {
    :same => has == had
    :rises(from, to) => from == had and to == has and has > had
    :falls(from, to, is_more_than_saved) =>
      from == had and to == has and has < had and is_more_than_saved == (has + saved < had)
    :may_change => false
  }
}

pub fn CreditNews.between(from: Int, to: Int, saved: Int) -> CreditNews {
  claim result.is_true_of(from, to, saved)

  if to == from { return :same }
  if to > from { :rises(from, to) } else { :falls(from, to, from - to > saved) }
}

// Whether it's true of the cheapest plan with any new item of this shop and price.
pub spec fn CreditNews.is_true_of_new_item(
  self,
  basket: Basket,
  shop: Int,
  price: Price,
  had: Int,
  saved: Int,
) -> Bool {
  opaque
  every larger: Basket {
    every best: Plan {
      if has_new_item(larger, basket, shop, price) and is_best(best, larger, :least_now) {
        @is_true_of(had, best.credit(larger), saved)
      }
    }
  }
}

// The news is worked out from one such item, and holds whatever she goes on to call hers.
pub proof fn one_item_stands_for_all(
  news: CreditNews,
  basket: Basket,
  shop: Shop,
  price: Price,
  had: Int,
  saved: Int,
  tried: Basket,
  shown: Plan,
) {
  require basket.shops.has(shop) and has_new_item(tried, basket, shop.id, price)
  require is_best(shown, tried, :least_now) and news.is_true_of(had, shown.credit(tried), saved)
  claim news.is_true_of_new_item(basket, shop.id, price, had, saved)

  // Each basket's best plan is allowed in the other, so the two tie.
  position = basket.shops.find(shop) else return
  prove every larger: Basket {
    every best: Plan {
      if has_new_item(larger, basket, shop.id, price) and is_best(best, larger, :least_now) {
        news.is_true_of(had, best.credit(larger), saved)
      }
    }
  } by {
    if has_new_item(larger, basket, shop.id, price) and is_best(best, larger, :least_now) {
      name_changes_nothing(shown, basket, tried, larger, position, price)
      name_changes_nothing(best, basket, larger, tried, position, price)
      prove is_as_good(shown, best, tried, :least_now)
      prove is_as_good(best, shown, larger, :least_now)
      prove best.credit(larger) == shown.credit(tried)
    }
  }
}
