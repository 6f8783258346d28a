// What a tip says that its total depends on, read back from the page.
import test_tabs { BrowserTab, css, wait }
import ./basket { Basket, Item, Shop, max_items, new_id }
import ./helpers { add_new_item, open_tips, paid, undo_button }
import ./model { draw_until, least_paid, outcomes, random_basket }
import ./rupiah { Price, max_rupiah, rp }
import ./samples { cake, koin, ongkir, shirt, shoes, socks, toko, toko_with_fee, warung }
import ./search { cheapest }
import ./tips { Tip, tips_for, with_item }
import ./vouchers { Scope, Voucher }
import ./examples { Example }

with test_tabs

const cheap_socks = Item { ..socks, id: 2, price: 10_000, quantity: 0 }

const fashion = Voucher {
  id: 2,
  name: "Fashion",
  kind: :discount,
  reward: :percent(20, none),
  scope: :only([1, 2]),
}

test "a tip says that its figures are for an item that “Only these” doesn't cover" {
  held = [fashion, Voucher { ..ongkir, id: 1, minimum: 90_000, stage: :after_discount }]
  tab = open_tips(Basket([Shop { ..toko, shipping: 20_000 }], [shirt, cheap_socks], held))
  expect paid(tab) == "Rp100.000"
  expect tab.texts(css(".tip :is(h2, p, button)")) == [
    "Add Rp10.000 at Toko, and pay Rp10.000 less",
    "That brings in Fashion. Any item from Rp10.000 to Rp19.999 lowers the total.",
    "These figures are for an item that Fashion doesn't cover.",
    "Add a new item…",
  ]

  add_new_item(tab)
  expect paid(tab) == "Rp90.000"
  tab.click(undo_button)
  tab.click("One more Socks")
  expect paid(tab) == "Rp108.000"
}

test "a tip names each “Only these” that's on, apart from another shop's own" {
  items = [cake, Item { id: 2, shop: 2, name: "Tea", price: 30_000 }]
  held = [
    Voucher { ..ongkir, id: 1, minimum: 100_000, scope: :all_but([2]) },
    Voucher { id: 2, name: "Teh", kind: :shop(2), reward: :flat(5000), scope: :only([2]) },
    Voucher {
      ..fashion,
      id: 3,
      name: "Mode",
      reward: :flat(10_000),
      scope: :only([1]),
      is_on: false,
    },
  ]
  tab = open_tips(Basket([Shop { ..toko, shipping: 20_000 }, warung], items, held))
  (at_toko, at_warung, accepts) = (
    "Add Rp5.000 at Toko, and pay Rp15.000 less",
    "Add Rp5.000 at Warung, and pay Rp15.000 less",
    "The item must be one that Ongkir accepts.",
  )
  expect paid(tab) == "Rp140.000" and not tab.has_text(css(".tips"), "two orders")
  expect tab.texts(css(".tip :is(h2, .condition)")) == [
    at_toko,
    accepts,
    at_warung,
    accepts,
    "These figures are for an item that Teh doesn't cover.",
  ]

  tab.click("Mode is available")
  wait(1s)
  expect paid(tab) == "Rp130.000" and not tab.has_text(css(".tips"), "two orders")
  expect tab.texts(css(".tip :is(h2, .condition)")) == [
    at_toko,
    accepts,
    "These figures are for an item that Mode doesn't cover.",
    at_warung,
    accepts,
    "These figures are for an item that Teh and Mode don't cover.",
  ]
}

test "it does so even if the list is empty, and the tip has just one price" {
  held = [Voucher { ..ongkir, id: 1, minimum: 119_999 }, Voucher { ..fashion, scope: :only([]) }]
  tab = open_tips(Basket([Shop { ..toko, shipping: 20_000 }], [shirt], held))
  expect tab.texts(css(".tip :is(h2, p)")) == [
    "Add Rp19.999 at Toko, and pay Rp1 less",
    "That brings in Ongkir.",
    "These figures are for an item that Fashion doesn't cover.",
  ]
}

const outfit: List<Item> = [shirt, Item { ..shoes, id: 3, price: 95_000 }]
const dear_socks = Item { ..cheap_socks, price: 12_000 }

const hemat = Voucher {
  id: 1,
  name: "Hemat",
  kind: :shop(1),
  reward: :flat(30_000),
  minimum: 100_000,
}

const two_hemats: List<Voucher> = [hemat, Voucher { ..hemat, id: 2, name: "Hemat (2)" }]
const besar = Voucher { ..hemat, id: 3, name: "Besar", reward: :flat(53_000), minimum: 205_000 }
const new_item_splits = "With a new item of Rp5.000, paying Rp160.000 takes two orders."
const socks_split = "With 1 Socks, paying Rp167.000 takes two orders."

fn splits(tab: BrowserTab) -> List<Text> { tab.texts(css(".tip .split")) }

fn ways(tab: BrowserTab) -> List<Text> { tab.texts(css("[role=tab] :is(.title, .amount)")) }

test "a tip says of its new item, and of its suggested one, that the total takes two orders" {
  tab = open_tips(Basket([toko_with_fee], outfit + [dear_socks], two_hemats))
  expect paid(tab) == "Rp175.000" and tab.has_text(css(".advice"), "Check out as one order.")
  expect splits(tab) == [new_item_splits, socks_split]
  expect tab.texts(css(".suggestion .split")) == [socks_split]
  add_new_item(tab)
  expect ways(tab) == ["Two orders", "Rp160.000", "One order", "Rp180.000"]
}

test "it says so of the new item alone, if the suggested one needs just one order" {
  tab = open_tips(Basket([toko_with_fee], outfit + [dear_socks], two_hemats + [besar]))
  expect splits(tab) == [new_item_splits]
  tab.click("Add 1 Socks, and pay Rp164.000")
  expect ways(tab)[..2] == ["One order", "Rp164.000"]
}

test "a tip that has only a listed item says so too, and names no “Only these”" {
  held = two_hemats.map(it => Voucher { ..it, scope: :only([1, 2, 3]) })
  tab = open_tips(Basket([toko_with_fee], outfit + [dear_socks], held))
  expect tab.texts(css(".tip :is(h2, p)"))
    == ["Add 1 Socks at Toko, and pay Rp8.000 less", socks_split]
}

test "a full basket's tip says that it takes two orders, just when it does" {
  set_time_limit(120s)
  sweets = List.filled_by(8, i => Item { id: i + 4, shop: 2, name: "Permen {i}", price: 1000 })
  tie = Voucher { ..besar, reward: :flat(50_000), minimum: 200_000 }
  (held, said) = each<(List<Voucher>, List<Text>)>(
    (two_hemats, ["With a new item of Rp5.000, paying Rp168.000 takes two orders."]),
    (two_hemats + [tie], []),
  )
  tab = open_tips(Basket([toko_with_fee, warung], outfit + sweets, held))
  expect paid(tab) == "Rp183.000" and tab.texts(css("dd.then")) == ["Rp168.000"]
  expect splits(tab) == said
  expect tab.has_text(css(".tip"), "There's no room here for a new item.")
}

test "a tip says nothing of it if one order gives the total too, though two earn more credit" {
  small_koin = Voucher { ..koin, id: 4, reward: :flat(1000) }
  tie = Voucher { ..besar, reward: :flat(50_000), minimum: 200_000 }
  held = two_hemats + [tie, small_koin, Voucher { ..small_koin, id: 5 }]
  tab = open_tips(Basket([toko_with_fee], outfit + [Item { ..cheap_socks, price: 5000 }], held))
  expect tab.texts(css("dd.then")) == ["Rp160.000"] and splits(tab) == []
  tab.click("Add 1 Socks, and pay Rp160.000")
  expect ways(tab) == ["Two orders", "Rp160.000", "One order", "Rp160.000"]
}

test "a tip says so even if today's plan is split already" {
  tab = open_tips(Example.harbolnas.basket())
  expect ways(tab)[..2] == ["Two orders", "Rp295.000"]
  expect splits(tab) == [
    "With a new item of Rp8.000, paying Rp279.250 takes two orders.",
    "With 1 Keripik tempe, paying Rp283.075 takes two orders.",
  ]

  add_new_item(tab)
  expect ways(tab)[..4] == ["Two orders", "Rp279.250", "One order", "Rp290.000"]
}

test "a tip with no lists that takes one order has no conditions" {
  tab = open_tips(Example.payday.basket())
  expect tab.texts(css(".tip :is(h2, p, small, button)")) == [
    "Add Rp10.555 at Melati Glow, and pay Rp18.000 less",
    "That brings in Glow 10% and Gratis Ongkir. Any item from Rp10.555 to Rp35.553 lowers the total.",
    "Add 1 Sheet mask, and pay Rp78.480",
    "Add a new item…",
  ]
}

test "the longest conditions fit a phone" {
  set_time_limit(120s)
  unused = List.filled_by(6, i => Voucher {
    ..fashion,
    id: i + 3,
    name: "W".repeat(24),
    minimum: max_rupiah,
    scope: if i < 2 { :all_but([2]) } else { :only([2]) },
  })

  items = outfit + [Item { ..dear_socks, name: "W".repeat(40) }]
  tab = open_tips(Basket([toko_with_fee], items, two_hemats + unused))
  tab.resize(320, 740)
  expect tab.count(css(".tip :is(.condition, .split)")) == 4
  for part in ["html", ".tips", ".suggestion"] { expect not tab.overflows_horizontally(css(part)) }
}

fn basket_with(seed: u32, is_wanted: fn(Basket, Tip) -> Bool) -> Basket {
  draw_until(
    seed,
    20_000,
    next => random_basket(next, max_items: 3, max_vouchers: 4),
    drawn => tips_for(drawn).any(tip => is_wanted(drawn, tip)),
  )
}

// The texts of these parts of the shop's tip.
fn said_at(tab: BrowserTab, shop: Shop, parts: Str) -> List<Text> {
  var said = List<Text>(), is_here = false
  for text in tab.texts(css(".tip :is(h2, {parts})")) {
    if text.ends_with(" less") {
      is_here = text.contains(" at {shop.name},")
    } else if is_here {
      said.push(text)
    }
  }

  said
}

// Her real item may be on any list, so it's put on each one that the conditions allow.
fn with_item_that_fits(conditions: [Text], basket: Basket, shop: Shop, price: Price) -> Basket {
  item = Item { id: basket.items.size + 1, shop: shop.id, name: "Extra", price }
  held = basket.vouchers.map(voucher => {
    said = conditions.filter(it => it.contains(voucher.name))
    scope: Scope = match voucher.scope {
      _ if voucher.kind is :shop(id) and id != shop.id => voucher.scope
      :only(ids) if not said.any(it => it.contains("n't cover")) => :only(ids + [item.id])
      :all_but(ids) if not said.any(it => it.contains("accept")) => :all_but(ids + [item.id])
      else => voucher.scope
    }

    Voucher { ..voucher, scope }
  })

  Basket(basket.shops, basket.items + [item], held)
}

test "any item that meets a tip's stated conditions gives the total that it states" {
  set_time_limit(5m)
  basket = basket_with(
    u32(each(0..40)),
    (drawn, tip) => tip.new_item is not none and drawn.vouchers.any(it => it.has_list()),
  )
  tab = open_tips(basket)
  for tip in tips_for(basket) {
    top_up = tip.new_item?.top_up else continue
    conditions = said_at(tab, tip.shop, ".condition")
    at_least = with_item_that_fits(conditions, basket, tip.shop, top_up.least)
    at_most = with_item_that_fits(conditions, basket, tip.shop, top_up.most)
    expect said_at(tab, tip.shop, "dd.then") == [rp(least_paid(at_least))]
    expect least_paid(at_most) < least_paid(basket)
  }
}

// Each total that the tip offers, with what's added for it and the basket that she then has.
fn offers_of(tip: Tip, basket: Basket) -> List<(Int, Text, Basket)> {
  by_new_item = tip.new_item.map(it => {
    item = Item { id: new_id, shop: tip.shop.id, name: "Extra", price: it.top_up.least }
    larger = with_item(basket, item) else panic("the basket is full")
    (it.top_up.paid, "a new item of {rp(item.price)}", larger)
  })

  by_pick = tip.pick.map(it => {
    larger = with_item(basket, it.item, seen: it.listed) else panic("the basket is full")
    (it.paid, "1 {it.item.name}", larger)
  })

  [by_new_item, by_pick].filter_map(it => it)
}

// The spare items leave no room for a new one, and are too dear to suggest.
fn filled_up(basket: Basket) -> Basket {
  spares = List.filled_by(max_items - basket.items.size, i => {
    Item { id: basket.items.size + i + 1, shop: 1, name: "Spare", price: max_rupiah, quantity: 0 }
  })

  Basket(basket.shops, basket.items + spares, basket.vouchers)
}

test "one order gives each total that a tip offers, unless it says two" {
  set_time_limit(5m)
  (seed, is_full) = (u32(each(0..24)), each(false, true))
  basket = basket_with(
    seed,
    (drawn, tip) => offers_of(tip, drawn).any(it => seed % 4 == 0 or cheapest(it.2).is_split()),
  )
  tab = open_tips(if is_full { filled_up(basket) } else { basket })
  for tip in tips_for(basket) {
    said = said_at(tab, tip.shop, ".split")
    for (total, added, larger) in offers_of(tip, basket) {
      in_one = outcomes(larger).any(it => it.paid == total and not it.is_split)
      expect said.has("With {added}, paying {rp(total)} takes two orders.") == not in_one
    }
  }
}
