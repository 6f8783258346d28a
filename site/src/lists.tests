// The ticket's cases for vouchers that cover only some items, read back from the page.
import test_tabs { BrowserTab, css, wait }
import ./basket { Basket, Item, Shop }
import ./helpers { open_with, paid, toko }
import ./vouchers { Kind, Scope, Voucher }

with test_tabs

const shirt = Item { id: 1, shop: 1, name: "Shirt", price: 120_000 }
const socks = Item { id: 1, shop: 1, name: "Socks", price: 30_000 }
const pulsa = Item { id: 2, shop: 1, name: "Pulsa", price: 100_000 }
const diskon = Voucher { id: 1, name: "Diskon", kind: :discount, reward: :percent(30, none) }
const koin = Voucher { id: 3, name: "Koin", kind: :cashback, reward: :percent(10, none) }

fn open_toko(items: [Item], held: [Voucher]) -> BrowserTab {
  tab = open_with(Basket([toko], items, held))
  wait(1s)
  tab
}

fn reasons(tab: BrowserTab) -> List<Text> { tab.texts(css(".leftovers li span")) }

fn steps(tab: BrowserTab) -> List<Text> { tab.texts(css(".receipt .step .amount")) }

fn open_shirt_and_pulsa(scope: Scope) -> BrowserTab {
  open_toko([shirt, pulsa], [Voucher { ..diskon, minimum: 150_000, scope }])
}

test "only covered items count toward a minimum" {
  expect paid(open_shirt_and_pulsa(:all_items)) == "Rp154.000"
  tab = open_shirt_and_pulsa(each(Scope.all_but([2]), :only([1])))
  expect paid(tab) == "Rp220.000"
  expect reasons(tab) == ["The order is Rp30.000 short of its minimum at listed prices."]
}

const on_socks = Voucher { ..diskon, reward: :flat(50_000), scope: :only([1]) }

test "a fixed amount never exceeds the covered items' price" {
  tab = open_toko([socks, pulsa], [Voucher { ..on_socks, kind: each(Kind.discount, :shop(1)) }])
  expect steps(tab) == ["−Rp30.000"] and paid(tab) == "Rp100.000"
}

test "a voucher's reason says when she's buying nothing that it covers" {
  held = [Voucher { ..on_socks, kind: each(Kind.discount, :shop(1)) }]
  tab = open_toko([Item { ..socks, quantity: 0 }, pulsa], held)
  expect paid(tab) == "Rp100.000" and reasons(tab) == ["You aren't buying anything that it covers."]
}

test "a voucher's line gives the spend that counted, and its own order's items that it leaves out" {
  items = [socks, pulsa, Item { ..shirt, id: 3 }, Item { ..shirt, id: 4, name: "Hat", quantity: 0 }]
  tab = open_toko(items, [on_socks, Voucher { ..koin, minimum: 50_000, scope: :all_but([2, 4]) }])
  expect tab.texts(css(".receipt .step small"))
    == ["Any spend: met with Rp30.000. Doesn't cover Pulsa, Shirt"]
  expect tab.texts(css(".order .credit small"))
    == ["Min. Rp50.000 at listed prices: met with Rp150.000. Doesn't cover Pulsa"]
}

const shared_items = [Item { ..shirt, price: 150_000 }, Item { ..pulsa, price: 50_000 }]

const toko_40rb = Voucher {
  id: 2,
  name: "Toko 40rb",
  kind: :shop(1),
  reward: :flat(40_000),
  minimum: 200_000,
}

const on_shirt = Voucher {
  ..diskon,
  reward: :percent(10, none),
  minimum: 120_000,
  stage: :after_shop,
  scope: :only([1]),
}

test "a shop voucher, and then the discount, is shared among the items that it covers" {
  (scope, credit) =
    each((Scope.all_items, "Rp14.800"), (:only([1]), "Rp10.800"), (:only([2]), "Rp4.000"))
  tab = open_toko(shared_items, [on_shirt, toko_40rb, Voucher { ..koin, scope }])
  expect steps(tab) == ["−Rp40.000", "−Rp12.000"] and paid(tab) == "Rp148.000"
  expect tab.texts(css(".later .amount")) == [credit]
}

test "a new item can draw some of a shop voucher off a covered one" {
  tab = open_toko(shared_items, [Voucher { ..on_shirt, minimum: 121_000 }, toko_40rb])
  expect paid(tab) == "Rp160.000"
  expect reasons(tab) == ["The order is Rp1.000 short of its minimum after shop vouchers."]

  // The Shirt's share of 40.000 falls to 29.000 once the goods come to 206.897.
  expect tab.texts(css(".tip h2")) == ["Add Rp6.897 at Toko, and pay Rp5.203 less"]
  add_new_item(tab)
  expect paid(tab) == "Rp154.797"
}

fn add_new_item(tab: BrowserTab) {
  tab.click("Add a new item…")
  tab.type("Name", "Cap")
  tab.click("Save")
}

test "a shipping voucher pays only the fees of shops that have a covered item" {
  shops = [Shop { ..toko, shipping: 10_000 }, Shop { id: 2, name: "Warung", shipping: 15_000 }]
  items = [shirt, Item { id: 2, shop: 2, name: "Rice", price: 80_000 }]
  ongkir = Voucher {
    id: 1,
    name: "Ongkir",
    kind: :shipping,
    reward: :flat(25_000),
    minimum: 100_000,
    scope: :only([1]),
  }

  tab = open_with(Basket(shops, items, [ongkir]))
  expect steps(tab) == ["−Rp10.000"] and paid(tab) == "Rp215.000"
  expect tab.texts(css(".order h3")) == ["Your order"]

  short = open_with(Basket(shops, items, [Voucher { ..ongkir, minimum: 150_000 }]))
  expect paid(short) == "Rp225.000"
  expect reasons(short) == ["The order is Rp30.000 short of its minimum at listed prices."]
}

test "a basket is split so that each discount has its own items" {
  items = [Item { ..shirt, price: 100_000 }, Item { ..pulsa, name: "Rice" }]
  mode = Voucher { ..diskon, id: 2, name: "Mode", scope: :only([1]) }
  held = [mode, Voucher { ..diskon, reward: :percent(20, none) }]
  tab = open_with(Basket([Shop { ..toko, shipping: 5000 }], items, held))
  expect paid(tab) == "Rp160.000"
  expect tab.texts(css(".receipt li:is(:first-child, .step) .name"))
    == ["1 × Rice", "Diskon", "1 × Shirt", "Mode"]
  expect tab.texts(css(".receipt .step small")) == ["Any spend", "Any spend: met with Rp100.000"]

  tab.click(css(".title", text: "One order"))
  expect tab.texts(css(".receipt :is(.step .name, .total .amount)")) == ["Diskon", "Rp165.000"]
}

fn lists(tab: BrowserTab) -> List<Text> { tab.texts(css(".ticket .list")) }

fn remove(tab: BrowserTab, name: Str) {
  tab.click("Edit {name}")
  tab.click("Remove")
}

test "an emptied “Only these” covers nothing, not even a new item, until that's undone" {
  tab = open_toko([pulsa, Item { ..socks, id: 3 }], [Voucher { ..on_socks, scope: :only([3]) }])
  remove(tab, "Socks")
  expect lists(tab) == ["Covers nothing, since its items are gone"] and paid(tab) == "Rp100.000"

  tab.click("Add item from Toko")
  tab.type("Name", "Socks")
  tab.type("Price of one", "30rb")
  tab.click("Save")
  expect paid(tab) == "Rp130.000"

  for _ in 0..2 { tab.click("Undo the last change") }
  expect lists(tab) == ["Only on Socks"] and paid(tab) == "Rp100.000"
}

test "a voucher that covers nothing can still be switched off" {
  tab = open_toko([pulsa], [Voucher { ..on_socks, scope: :only([]) }])
  tab.click("Diskon is available")
  expect tab.texts(css(".where")) == ["Off"]
}

test "an emptied “All but these” is on all items" {
  tab = open_shirt_and_pulsa(:all_but([2]))
  expect lists(tab) == ["On all but Pulsa"]
  remove(tab, "Pulsa")
  tab.click("Edit Diskon")
  expect lists(tab) == [] and tab.attribute("All items", "aria-pressed") == "true"
}
