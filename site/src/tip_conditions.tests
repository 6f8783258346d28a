// What a tip says that its total depends on, read back from the page.
import random
import test_tabs { BrowserTab, css, wait }
import ./basket { Basket, Item, Shop }
import ./helpers { open_with, paid, toko }
import ./model { least_paid, random_basket }
import ./rupiah { Price, rp }
import ./tips { Tip, tips_for }
import ./vouchers { Scope, Voucher }

with test_tabs

const warung = Shop { id: 2, name: "Warung", shipping: 0 }
const shirt = Item { id: 1, shop: 1, name: "Shirt", price: 100_000 }
const socks = Item { id: 2, shop: 1, name: "Socks", price: 10_000, quantity: 0 }
const ongkir = Voucher { id: 1, name: "Ongkir", kind: :shipping, reward: :percent(100, none) }

const fashion = Voucher {
  id: 2,
  name: "Fashion",
  kind: :discount,
  reward: :percent(20, none),
  scope: :only([1, 2]),
}

fn open_tips(basket: Basket) -> BrowserTab {
  tab = open_with(basket)
  wait(1s)
  if tab.count(css(".tips summary")) > 0 { tab.click(css(".tips summary")) }
  tab
}

fn add_new_item(tab: BrowserTab) {
  tab.click("Add a new item…")
  tab.type("Name", "Cap")
  tab.click("Save")
}

test "a tip says that its figures are for an item that “Only these” doesn't cover" {
  held = [fashion, Voucher { ..ongkir, minimum: 90_000, stage: :after_discount }]
  tab = open_tips(Basket([Shop { ..toko, shipping: 20_000 }], [shirt, socks], held))
  expect paid(tab) == "Rp100.000"
  expect tab.texts(css(".tip :is(h2, p, button)")) == [
    "Add Rp10.000 at Toko, and pay Rp10.000 less",
    "That brings in Fashion. Any item from Rp10.000 to Rp19.999 lowers the total.",
    "These figures are for an item that Fashion doesn't cover.",
    "Add a new item…",
  ]

  add_new_item(tab)
  expect paid(tab) == "Rp90.000"
  tab.click("Undo the last change")
  tab.click("One more Socks")
  expect paid(tab) == "Rp108.000"
}

test "a tip names each “Only these” that's on, apart from another shop's own" {
  items = [Item { ..shirt, price: 95_000 }, Item { id: 2, shop: 2, name: "Tea", price: 30_000 }]
  held = [
    Voucher { ..ongkir, minimum: 100_000, scope: :all_but([2]) },
    Voucher { id: 2, name: "Teh", kind: :shop(2), reward: :flat(5000), scope: :only([2]) },
    Voucher {
      ..fashion,
      id: 3,
      name: "Mode",
      reward: :flat(10_000),
      scope: :only([1]),
      is_on: false,
    },
  ]
  tab = open_tips(Basket([Shop { ..toko, shipping: 20_000 }, warung], items, held))
  (at_toko, at_warung, accepts) = (
    "Add Rp5.000 at Toko, and pay Rp15.000 less",
    "Add Rp5.000 at Warung, and pay Rp15.000 less",
    "The item must be one that Ongkir accepts.",
  )
  expect paid(tab) == "Rp140.000" and not tab.has_text(css(".tips"), "two orders")
  expect tab.texts(css(".tip :is(h2, .condition)")) == [
    at_toko,
    accepts,
    at_warung,
    accepts,
    "These figures are for an item that Teh doesn't cover.",
  ]

  tab.click("Mode is available")
  wait(1s)
  expect paid(tab) == "Rp130.000" and not tab.has_text(css(".tips"), "two orders")
  expect tab.texts(css(".tip :is(h2, .condition)")) == [
    at_toko,
    accepts,
    "These figures are for an item that Mode doesn't cover.",
    at_warung,
    accepts,
    "These figures are for an item that Teh and Mode don't cover.",
  ]
}

test "it does so even if the list is empty, and the tip has just one price" {
  held = [Voucher { ..ongkir, minimum: 119_999 }, Voucher { ..fashion, scope: :only([]) }]
  tab = open_tips(Basket([Shop { ..toko, shipping: 20_000 }], [shirt], held))
  expect tab.texts(css(".tip :is(h2, p)")) == [
    "Add Rp19.999 at Toko, and pay Rp1 less",
    "That brings in Ongkir.",
    "These figures are for an item that Fashion doesn't cover.",
  ]
}

// Few random baskets have a tip of a given kind, so this draws until one does.
fn basket_with(seed: u32, is_wanted: fn(Basket, Tip) -> Bool) -> Basket {
  var rng = random.new(seed)
  for _ in 0..20_000 {
    basket = random_basket(u32(rng.below(1_000_000_000)), max_items: 3, max_vouchers: 4)
    if tips_for(basket).any(tip => is_wanted(basket, tip)) { return basket }
  }

  panic("no basket has such a tip")
}

// The texts of these parts of the shop's tip.
fn said_at(tab: BrowserTab, shop: Shop, parts: Str) -> List<Text> {
  var said = List<Text>(), is_here = false
  for text in tab.texts(css(".tip :is(h2, {parts})")) {
    if text.ends_with(" less") {
      is_here = text.contains(" at {shop.name},")
    } else if is_here {
      said.push(text)
    }
  }

  said
}

// Her real item may be on any list, so it's put on each one that the conditions allow.
fn with_item_that_fits(conditions: [Text], basket: Basket, shop: Shop, price: Price) -> Basket {
  item = Item { id: basket.items.size + 1, shop: shop.id, name: "Extra", price }
  held = basket.vouchers.map(voucher => {
    said = conditions.filter(it => it.contains(voucher.name))
    scope: Scope = match voucher.scope {
      _ if voucher.kind is :shop(id) and id != shop.id => voucher.scope
      :only(ids) if not said.any(it => it.contains("n't cover")) => :only(ids + [item.id])
      :all_but(ids) if not said.any(it => it.contains("accept")) => :all_but(ids + [item.id])
      else => voucher.scope
    }

    Voucher { ..voucher, scope }
  })

  Basket(basket.shops, basket.items + [item], held)
}

test "any item that meets a tip's stated conditions gives the total that it states" (seed: u32) {
  set_time_limit(120s)
  basket = basket_with(
    seed,
    (drawn, tip) => tip.new_item is not none and drawn.vouchers.any(it => it.has_list()),
  )
  tab = open_tips(basket)
  for tip in tips_for(basket) {
    top_up = tip.new_item?.top_up else continue
    conditions = said_at(tab, tip.shop, ".condition")
    at_least = with_item_that_fits(conditions, basket, tip.shop, top_up.least)
    at_most = with_item_that_fits(conditions, basket, tip.shop, top_up.most)
    expect said_at(tab, tip.shop, "dd.then") == [rp(least_paid(at_least))]
    expect least_paid(at_most) < least_paid(basket)
  }
}
