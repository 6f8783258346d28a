// Every page test of a tip: what it offers, what it says of a full basket, of lists, of two orders
// and of credit, and then the same on random baskets.
import test_tabs { BrowserTab, css, open_tab, wait }
import ./basket { Basket, Item, Quantity, Shop, max_items }
import ./examples { Example }
import ./helpers {
  add_new_item, open_example, open_tips, open_with, paid, reasons, steps, undo_button,
}
import ./model { draw_until, least_paid, outcomes, random_basket }
import ./rupiah { Price, Rupiah, max_rupiah, rp }
import ./samples {
  cake, dear_shirt, diskon, diskon_30_percent, enter_new_item, koin, ongkir, pulsa,
  shared_shop_voucher, shirt, shirt_and_pulsa, shoes, socks, tea, toko, toko_with_fee, warung,
}
import ./search { cheapest }
import ./tips { Tip, tips_for }
import ./vouchers { Scope, Voucher }

with test_tabs

// ## What a tip offers

test "a tip weighs what a top-up costs against what it unlocks" {
  tab = open_tab("/")
  wait(1s)

  // At 150.000, Dapur Hemat takes 25.000 off, and Flash Sale 15% of the 125.000 that's left.
  expect tab.texts(css(".tip h2")) == ["Add Rp8.000 at Dapur Nusa, and pay Rp15.750 less"]
  expect tab.texts(css(".tip p")) == [
    "That brings in Dapur Hemat. Any item from Rp8.000 to Rp24.999 lowers the total.",
    "With a new item of Rp8.000, paying Rp279.250 takes two orders.",
    "With 1 Keripik tempe, paying Rp283.075 takes two orders.",
  ]

  expect tab.texts(css(".scales .amount")) == ["Rp8.000", "Rp23.750", "Rp279.250"]
  expect tab.attribute(css(".costs"), "style") == "width: 33.7%;"
}

test "a suggested item gives the total that was promised, and is added only once" {
  tab = open_tab("/")
  wait(1s)
  tab.click("Add 1 Keripik tempe, and pay Rp283.075")
  expect paid(tab) == "Rp283.075"
  expect tab.attribute(css(".tips"), "inert") is not none
  wait(1s)
  expect tab.count(css(".tips")) == 0
}

test "a new item starts at the best price, which gives the total that was promised" {
  tab = open_example("Payday skincare")
  wait(1s)

  // At 105.555, Glow leaves exactly the 95.000 that Gajian Sale needs. That takes off 19.000.
  expect tab.texts(css(".scales .amount")) == ["Rp10.555", "Rp28.555", "Rp76.000"]
  add_new_item(tab)
  expect paid(tab) == "Rp76.000"
}

test "a top-up from a shop that she isn't buying from has to cover that shop's shipping" {
  shops = [toko, Shop { ..warung, shipping: 4000 }]
  tab = open_with(Basket(shops, [cake], [diskon]))
  wait(1s)
  tab.click("It also works at 1 other shop")
  expect tab.texts(css(".tip h2")) == [
    "Add Rp5.000 at Toko, and pay Rp15.000 less",
    "Add Rp5.000 at Warung, and pay Rp11.000 less",
  ]
  expect tab.texts(css("details .scales > :not(.gauge)"))
    == ["Costs, shipped", "Rp9.000", "Unlocks", "Rp20.000", "You'd pay", "Rp84.000"]
  expect tab.texts(css(".tip button")) == ["Add a new item…", "Add a new item…"]
}

test "of the items that she might add, the one with the lowest total is suggested" {
  shops = [toko, Shop { ..warung, shipping: 4000 }]
  spares = [(2, 9000), (3, 6000), (4, 4999)].map(((id, price)) => {
    Item { id, shop: 2, name: "Teh {id}", price: Price(price), quantity: 0 }
  })

  tab = open_with(Basket(shops, [cake] + spares, [diskon]))
  wait(1s)
  tab.click("It also works at 1 other shop")
  expect tab.texts(css(".tip .primary")) == ["Add 1 Teh 3, and pay Rp85.000"]

  // An item that's only listed doesn't mean that the shop's shipping is being paid already.
  expect tab.texts(css("details .scales .amount")) == ["Rp9.000", "Rp20.000", "Rp84.000"]
}

test "a top-up is one item, and the page says so" {
  // Another 5.000 in each of two orders would save 10.000.
  cakes = Item { ..cake, quantity: 2 }
  tab = open_tips(Basket([toko], [cakes], [diskon, Voucher { ..diskon, id: 2 }]))
  expect paid(tab) == "Rp170.000" and tab.count(css(".tip")) == 0
  expect tab.has_text(css("footer"), "A top-up is one item.")
}

test "a tip doesn't name a voucher that the page then leaves out" {
  ongkir_a = Voucher { ..ongkir, id: 1, name: "Ongkir A", reward: :flat(20_000) }
  held = [
    ongkir_a,
    Voucher { ..ongkir_a, id: 2, name: "Ongkir B", excludes: [3] },
    Voucher { ..koin, id: 3, reward: :flat(9000) },
    Voucher { ..diskon, id: 4 },
  ]
  tab = open_tips(Basket([toko_with_fee], [cake], held))

  // Ongkir B would give the same total as Ongkir A, but it would cost her the cashback.
  expect tab.texts(css(".where")) == ["Used", "Unused", "Used", "Unused"]
  expect tab.texts(css(".tip p"))
    == ["That brings in Diskon. Any item from Rp5.000 to Rp19.999 lowers the total."]
  add_new_item(tab)
  expect tab.texts(css(".where")) == ["Used", "Unused", "Used", "Used"]
}

test "a tip that only spares a second parcel doesn't say that the vouchers save more" {
  items = [
    cake,
    Item { id: 2, shop: 2, name: "Teapot", price: 100_000 },
    Item { id: 3, shop: 2, name: "Cup", price: 10_000 },
  ]
  tab = open_tips(Basket([toko_with_fee, Shop { ..warung, shipping: 10_000 }], items, [
    diskon,
    Voucher { ..diskon, id: 2 },
  ]))

  // Today the cup has to go with the cake, so Warung sends two parcels.
  expect tab.texts(css(".tip h2")) == ["Add Rp5.000 at Toko, and pay Rp5.000 less"]
  expect tab.has_text(css(".tip p"), "That allows a cheaper checkout with no other voucher.")
}

test "a new item can draw some of a shop voucher off a covered one" {
  tab = open_tips(shared_shop_voucher(121_000))
  expect paid(tab) == "Rp160.000"
  expect reasons(tab) == ["The order is Rp1.000 short of its minimum after shop vouchers."]

  // The Shirt's share of 40.000 falls to 29.000 once the goods come to 206.897.
  expect tab.texts(css(".tip h2")) == ["Add Rp6.897 at Toko, and pay Rp5.203 less"]
  add_new_item(tab)
  expect paid(tab) == "Rp154.797"
}

const spare_socks = Item { ..socks, id: 2, price: 15_000, quantity: 0 }

const on_clothes = Voucher { ..diskon, reward: :flat(30_000), scope: :only([1, 2]) }

test "where only a listed item helps, the tip has just that item" {
  uncovered = Item { ..spare_socks, id: 3, name: "Candle", price: 10_000 }
  items = [Item { ..shirt, price: 90_000 }, spare_socks, uncovered]
  tab = open_tips(Basket([toko], items, [on_clothes, koin]))
  expect paid(tab) == "Rp90.000"
  expect tab.texts(css(".tip :is(h2, p, button, b, dl)")) == [
    "Add 1 Socks at Toko, and pay Rp15.000 less",
    "Add 1 Socks, and pay Rp75.000",
    "Store credit for later falls from Rp9.000 to Rp7.500.",
  ]

  tab.click("Add 1 Socks, and pay Rp75.000")
  expect paid(tab) == "Rp75.000" and tab.texts(css(".later .amount")) == ["Rp7.500"]
}

test "the best tip comes first and the others follow in order, whichever shop was entered first" {
  shops = [
    Shop { id: 1, name: "Apotek", shipping: 4000 },
    Shop { ..warung, shipping: 2000 },
    Shop { ..toko, id: 3 },
  ]
  tab = open_with(Basket(shops, [Item { ..cake, shop: 3 }], [diskon]))
  wait(1s)
  expect tab.texts(css(".tips > .tip h2")) == ["Add Rp5.000 at Toko, and pay Rp15.000 less"]
  tab.click("It also works at 2 other shops")
  expect tab.texts(css(".tips details :is(h2, p)")) == [
    "Add Rp5.000 at Warung, and pay Rp13.000 less",
    "That brings in Diskon. Any item from Rp5.000 to Rp17.999 lowers the total.",
    "Add Rp5.000 at Apotek, and pay Rp11.000 less",
    "That brings in Diskon. Any item from Rp5.000 to Rp15.999 lowers the total.",
  ]
}

test "tips are ordered by the lowest total that each offers, its listed item included" {
  shops = [Shop { ..toko, shipping: 1000 }, Shop { ..warung, shipping: 500 }]
  items = [Item { ..shirt, price: 90_000 }, Item { ..spare_socks, shop: 2 }]
  small = Voucher { ..diskon, id: 2, name: "Kecil", reward: :flat(5000), minimum: 92_000 }
  tab = open_with(Basket(shops, items, [on_clothes, small]))
  wait(1s)
  tab.click("It also works at 1 other shop")
  expect tab.texts(css(".tip h2"))
    == ["Add Rp2.000 at Warung, and pay Rp2.500 less", "Add Rp2.000 at Toko, and pay Rp3.000 less"]
  expect tab.texts(css(".tip .primary")) == ["Add 1 Socks, and pay Rp76.500"]
}

test "a second voucher can bring a tip" {
  own = Voucher { ..diskon, name: "Toko 30rb", kind: :shop(1), reward: :flat(30_000) }
  tab = open_tips(Basket([toko_with_fee], [shirt, Item { ..shoes, price: 95_000 }], [own]))
  expect paid(tab) == "Rp175.000" and tab.count(css(".tip")) == 0
  tab.click("I have another Toko 30rb")
  wait(1s)
  expect paid(tab) == "Rp175.000"
  expect tab.texts(css(".tip h2")) == ["Add Rp5.000 at Toko, and pay Rp15.000 less"]
}

// ## A full basket

test "a full basket still gets its tip, and says at once that the item can't be entered" {
  items = List.filled_by(10, i => Item { id: i + 1, shop: 1, name: "Kue {i}", price: 9500 })
  tab = open_tips(Basket([toko], items, [diskon]))
  expect tab.texts(css(".tip h2")) == ["Add Rp5.000 at Toko, and pay Rp15.000 less"]
  expect tab.count(css(".tip button")) == 0
  expect tab.has_text(css(".tip"), "There's no room here for a new item.")
}

test "a full basket's tip names the vouchers that it brings in, but no cashback and none in use" {
  items = List.filled_by(10, i => Item { id: i + 1, shop: 1, name: "Kue {i}", price: 9500 })
  held = [
    diskon,
    Voucher { ..koin, reward: :flat(3000), minimum: 100_000 },
    Voucher { ..ongkir, minimum: 100_000 },
    Voucher { id: 4, name: "Hemat", kind: :shop(1), reward: :flat(5000) },
  ]
  tab = open_tips(Basket([toko_with_fee], items, held))
  expect paid(tab) == "Rp100.000"
  expect tab.texts(css(".tip :is(h2, p, b)")) == [
    "Add Rp5.000 at Toko, and pay Rp25.000 less",
    "That brings in Diskon and Ongkir. Any item from Rp5.000 to Rp29.999 lowers the total.",
    "Your store credit for later may change.",
  ]
  expect tab.has_text(css(".tip"), "There's no room here for a new item.")
  expect not tab.has_text(css(".tip"), "Hemat") and not tab.has_text(css(".tip"), "Koin")
}

test "on either side of each limit, a tip offers a new item just when it can be saved" {
  set_time_limit(120s)
  (things, quantity, spares, has_room) = each(
    (9, 1, 0, true),
    (10, 1, 0, false),
    (5, 2, 0, true),
    (6, 2, 0, false),
    (1, 1, 10, true),
    (1, 1, 11, false),
  )
  items = List.filled_by(things + spares, i => Item {
    id: i + 1,
    shop: 1,
    name: "Kue {i}",
    price: 50_000,
    quantity: if i < things { Quantity(quantity) } else { 0 },
  })

  goods = things * quantity * 50_000
  tab = open_tips(Basket([toko], items, [Voucher { ..diskon, minimum: Rupiah(goods + 5000) }]))
  expect tab.texts(css(".tip h2")) == ["Add Rp5.000 at Toko, and pay Rp15.000 less"]
  expect tab.is_visible("Add a new item…") == has_room
  if not has_room { return }

  add_new_item(tab)
  expect paid(tab) == rp(goods - 15_000)
}

// ## Conditions on lists

test "a tip's new item is covered by “All but these”, and the tip says what that takes" {
  tab = open_tips(shirt_and_pulsa(:all_but([2])))
  expect tab.texts(css(".tip h2")) == ["Add Rp30.000 at Toko, and pay Rp15.000 less"]
  expect tab.texts(css(".tip p")) == [
    "That brings in Diskon. Any item from Rp30.000 to Rp51.427 lowers the total.",
    "The item must be one that Diskon accepts.",
  ]

  add_new_item(tab)
  expect paid(tab) == "Rp205.000" and steps(tab) == ["−Rp45.000"]
  expect tab.texts(css(".receipt .step small"))
    == ["Min. Rp150.000 at listed prices: met with Rp150.000. Doesn't cover Pulsa"]
}

test "“Only these” doesn't cover a new item" {
  expect open_tips(shirt_and_pulsa(:only([1]))).count(css(".tip")) == 0
}

test "a tip names each “All but these” that's on and would cover its item, used or not" {
  shops = [toko, warung]
  rice = Item { id: 3, shop: 2, name: "Rice", price: 80_000, quantity: 0 }
  far = Voucher { ..koin, minimum: 900_000, scope: :all_but([2]) }
  tab = open_with(
    Basket(
      shops,
      [dear_shirt, pulsa, rice],
      [
        Voucher { ..diskon_30_percent, minimum: 150_000, scope: :all_but([2]) },
        Voucher { ..far, id: 2, name: "Off", is_on: false },
        Voucher { ..far, id: 3, name: "Only", scope: :only([1]) },
        Voucher { ..far, id: 4, name: "Beras", kind: :shop(2), scope: :all_but([3]) },
        Voucher { ..far, id: 5 },
      ],
    )
  )
  wait(1s)
  tab.click("It also works at 1 other shop")
  expect tab.texts(css(".condition")) == [
    "The item must be one that Diskon and Koin accept.",
    "These figures are for an item that Only doesn't cover.",
    "The item must be one that Diskon, Beras and Koin accept.",
    "These figures are for an item that Only doesn't cover.",
  ]
}

const cheap_socks = Item { ..socks, id: 2, price: 10_000, quantity: 0 }

const fashion = Voucher {
  id: 2,
  name: "Fashion",
  kind: :discount,
  reward: :percent(20, none),
  scope: :only([1, 2]),
}

test "a tip says that its figures are for an item that “Only these” doesn't cover" {
  held = [fashion, Voucher { ..ongkir, id: 1, minimum: 90_000, stage: :after_discount }]
  tab = open_tips(Basket([Shop { ..toko, shipping: 20_000 }], [shirt, cheap_socks], held))
  expect paid(tab) == "Rp100.000"
  expect tab.texts(css(".tip :is(h2, p, button)")) == [
    "Add Rp10.000 at Toko, and pay Rp10.000 less",
    "That brings in Fashion. Any item from Rp10.000 to Rp19.999 lowers the total.",
    "These figures are for an item that Fashion doesn't cover.",
    "Add a new item…",
  ]

  add_new_item(tab)
  expect paid(tab) == "Rp90.000"
  tab.click(undo_button)
  tab.click("One more Socks")
  expect paid(tab) == "Rp108.000"
}

test "a tip names each “Only these” that's on, apart from another shop's own" {
  items = [cake, Item { ..tea, shop: 2 }]
  held = [
    Voucher { ..ongkir, id: 1, minimum: 100_000, scope: :all_but([2]) },
    Voucher { id: 2, name: "Teh", kind: :shop(2), reward: :flat(5000), scope: :only([2]) },
    Voucher {
      ..fashion,
      id: 3,
      name: "Mode",
      reward: :flat(10_000),
      scope: :only([1]),
      is_on: false,
    },
  ]
  tab = open_tips(Basket([Shop { ..toko, shipping: 20_000 }, warung], items, held))
  (at_toko, at_warung, accepts) = (
    "Add Rp5.000 at Toko, and pay Rp15.000 less",
    "Add Rp5.000 at Warung, and pay Rp15.000 less",
    "The item must be one that Ongkir accepts.",
  )
  expect paid(tab) == "Rp140.000" and not tab.has_text(css(".tips"), "two orders")
  expect tab.texts(css(".tip :is(h2, .condition)")) == [
    at_toko,
    accepts,
    at_warung,
    accepts,
    "These figures are for an item that Teh doesn't cover.",
  ]

  tab.click("Mode is available")
  wait(1s)
  expect paid(tab) == "Rp130.000" and not tab.has_text(css(".tips"), "two orders")
  expect tab.texts(css(".tip :is(h2, .condition)")) == [
    at_toko,
    accepts,
    "These figures are for an item that Mode doesn't cover.",
    at_warung,
    accepts,
    "These figures are for an item that Teh and Mode don't cover.",
  ]
}

test "a tip names an “Only these” even if its list is empty, and the tip has just one price" {
  held = [Voucher { ..ongkir, id: 1, minimum: 119_999 }, Voucher { ..fashion, scope: :only([]) }]
  tab = open_tips(Basket([Shop { ..toko, shipping: 20_000 }], [shirt], held))
  expect tab.texts(css(".tip :is(h2, p)")) == [
    "Add Rp19.999 at Toko, and pay Rp1 less",
    "That brings in Ongkir.",
    "These figures are for an item that Fashion doesn't cover.",
  ]
}

test "a tip with no lists that takes one order has no conditions" {
  tab = open_tips(Example.payday.basket())
  expect tab.texts(css(".tip :is(h2, p, small, button)")) == [
    "Add Rp10.555 at Melati Glow, and pay Rp18.000 less",
    "That brings in Glow 10% and Gratis Ongkir. Any item from Rp10.555 to Rp35.553 lowers the total.",
    "Add 1 Sheet mask, and pay Rp78.480",
    "Add a new item…",
  ]
}

// ## Two orders

const outfit: List<Item> = [shirt, Item { ..shoes, id: 3, price: 95_000 }]
const dear_socks = Item { ..cheap_socks, price: 12_000 }

const hemat = Voucher {
  id: 1,
  name: "Hemat",
  kind: :shop(1),
  reward: :flat(30_000),
  minimum: 100_000,
}

const two_hemats: List<Voucher> = [hemat, Voucher { ..hemat, id: 2, name: "Hemat (2)" }]
const besar = Voucher { ..hemat, id: 3, name: "Besar", reward: :flat(53_000), minimum: 205_000 }
const new_item_splits = "With a new item of Rp5.000, paying Rp160.000 takes two orders."
const socks_split = "With 1 Socks, paying Rp167.000 takes two orders."

fn splits(tab: BrowserTab) -> List<Text> { tab.texts(css(".tip .split")) }

fn ways(tab: BrowserTab) -> List<Text> { tab.texts(css("[role=tab] :is(.title, .amount)")) }

test "a tip says of its new item, and of its suggested one, that the total takes two orders" {
  tab = open_tips(Basket([toko_with_fee], outfit + [dear_socks], two_hemats))
  expect paid(tab) == "Rp175.000" and tab.has_text(css(".advice"), "Check out as one order.")
  expect splits(tab) == [new_item_splits, socks_split]
  expect tab.texts(css(".suggestion .split")) == [socks_split]
  add_new_item(tab)
  expect ways(tab) == ["Two orders", "Rp160.000", "One order", "Rp180.000"]
}

test "a tip says “two orders” of its new item alone, if the suggested one needs just one order" {
  tab = open_tips(Basket([toko_with_fee], outfit + [dear_socks], two_hemats + [besar]))
  expect splits(tab) == [new_item_splits]
  tab.click("Add 1 Socks, and pay Rp164.000")
  expect ways(tab)[..2] == ["One order", "Rp164.000"]
}

test "a tip that has only a listed item says “two orders” too, and names no “Only these”" {
  held = two_hemats.map(it => Voucher { ..it, scope: :only([1, 2, 3]) })
  tab = open_tips(Basket([toko_with_fee], outfit + [dear_socks], held))
  expect tab.texts(css(".tip :is(h2, p)"))
    == ["Add 1 Socks at Toko, and pay Rp8.000 less", socks_split]
}

test "a full basket's tip says that it takes two orders, just when it does" {
  set_time_limit(120s)
  sweets = List.filled_by(8, i => Item { id: i + 4, shop: 2, name: "Permen {i}", price: 1000 })
  tie = Voucher { ..besar, reward: :flat(50_000), minimum: 200_000 }
  (held, said) = each<(List<Voucher>, List<Text>)>(
    (two_hemats, ["With a new item of Rp5.000, paying Rp168.000 takes two orders."]),
    (two_hemats + [tie], []),
  )
  tab = open_tips(Basket([toko_with_fee, warung], outfit + sweets, held))
  expect paid(tab) == "Rp183.000" and tab.texts(css("dd.then")) == ["Rp168.000"]
  expect splits(tab) == said
  expect tab.has_text(css(".tip"), "There's no room here for a new item.")
}

test "a tip doesn't say “two orders” if one order gives the total, though two earn more credit" {
  small_koin = Voucher { ..koin, id: 4, reward: :flat(1000) }
  tie = Voucher { ..besar, reward: :flat(50_000), minimum: 200_000 }
  held = two_hemats + [tie, small_koin, Voucher { ..small_koin, id: 5 }]
  tab = open_tips(Basket([toko_with_fee], outfit + [Item { ..cheap_socks, price: 5000 }], held))
  expect tab.texts(css("dd.then")) == ["Rp160.000"] and splits(tab) == []
  tab.click("Add 1 Socks, and pay Rp160.000")
  expect ways(tab) == ["Two orders", "Rp160.000", "One order", "Rp160.000"]
}

test "a tip says “two orders” even if today's plan is split already" {
  tab = open_tips(Example.harbolnas.basket())
  expect ways(tab)[..2] == ["Two orders", "Rp295.000"]
  expect splits(tab) == [
    "With a new item of Rp8.000, paying Rp279.250 takes two orders.",
    "With 1 Keripik tempe, paying Rp283.075 takes two orders.",
  ]

  add_new_item(tab)
  expect ways(tab)[..4] == ["Two orders", "Rp279.250", "One order", "Rp290.000"]
}

test "the longest conditions fit a phone" {
  set_time_limit(120s)
  unused = List.filled_by(6, i => Voucher {
    ..fashion,
    id: i + 3,
    name: "W".repeat(24),
    minimum: max_rupiah,
    scope: if i < 2 { :all_but([2]) } else { :only([2]) },
  })

  items = outfit + [Item { ..dear_socks, name: "W".repeat(40) }]
  tab = open_tips(Basket([toko_with_fee], items, two_hemats + unused))
  tab.resize(320, 740)
  expect tab.count(css(".tip :is(.condition, .split)")) == 4
  for part in ["html", ".tips", ".suggestion"] { expect not tab.overflows_horizontally(css(part)) }
}

// ## Store credit

const candle = Item { id: 2, shop: 1, name: "Candle", price: 8000, quantity: 0 }
const credit_warning = "That's more than you save now."

// Whatever happens to her credit, the tip's money is the same.
fn open_cake_tip(items: [Item], held: [Voucher]) -> BrowserTab {
  tab = open_tips(Basket([toko], items, held))
  expect paid(tab) == "Rp95.000"
  expect tab.texts(css(".tip h2")) == ["Add Rp5.000 at Toko, and pay Rp15.000 less"]
  expect tab.texts(css(".scales .amount")) == ["Rp5.000", "Rp20.000", "Rp80.000"]
  tab
}

fn cashback_or_diskon(amount: Price) -> List<Voucher> {
  [
    Voucher { ..diskon, excludes: [2], reach: :both_orders },
    Voucher { ..koin, reward: :flat(amount), minimum: 50_000 },
  ]
}

fn tip_line(tab: BrowserTab) -> List<Text> { tab.texts(css(".words > .credit b")) }

fn item_line(tab: BrowserTab) -> List<Text> { tab.texts(css(".suggestion .credit b")) }

fn paid_and_credit(tab: BrowserTab) -> List<Text> { [paid(tab)] + tab.texts(css(".later .amount")) }

test "a tip warns when it loses more credit than it saves" {
  tab = open_cake_tip([cake], cashback_or_diskon(40_000))
  expect tip_line(tab) == ["Store credit for later falls from Rp40.000 to Rp0. {credit_warning}"]
  add_new_item(tab)
  expect paid_and_credit(tab) == ["Rp80.000", "Rp0"]
}

test "a fall that only equals the saving has no warning, and one rupiah more has" {
  expect tip_line(open_cake_tip([cake], cashback_or_diskon(15_000)))
    == ["Store credit for later falls from Rp15.000 to Rp0."]
  expect tip_line(open_cake_tip([cake], cashback_or_diskon(15_001)))
    == ["Store credit for later falls from Rp15.001 to Rp0. {credit_warning}"]
}

test "a tip and its suggested item each have their own credit, and both come true" {
  tab = open_cake_tip([cake, candle], [diskon, koin])
  expect tip_line(tab) == ["Store credit for later falls from Rp9.500 to Rp8.000."]
  expect item_line(tab) == ["Store credit for later falls from Rp9.500 to Rp8.300."]
  expect tab.texts(css(".tip .credit small"))
    == ["If you add a new item of Rp5.000:", "If you add 1 Candle:"]

  tab.click(css(".suggestion button", text: "Add 1 Candle, and pay Rp83.000"))
  expect paid_and_credit(tab) == ["Rp83.000", "Rp8.300"]
  tab.click(undo_button)
  wait(1s)
  add_new_item(tab)
  expect paid_and_credit(tab) == ["Rp80.000", "Rp8.000"]
}

test "a suggested item's fall is weighed against its own saving" {
  // The candle saves 12.000, where the tip saves 15.000.
  tab = open_cake_tip([cake, candle], cashback_or_diskon(13_000))
  expect tip_line(tab) == ["Store credit for later falls from Rp13.000 to Rp0."]
  expect item_line(tab) == ["Store credit for later falls from Rp13.000 to Rp0. {credit_warning}"]
}

test "a tip says when credit rises, and nothing when it stays the same" {
  flat = Voucher { ..koin, reward: :flat(10_000) }
  expect tip_line(open_cake_tip([cake], [diskon, Voucher { ..flat, minimum: 100_000 }]))
    == ["Store credit for later rises from Rp0 to Rp10.000."]

  same = open_cake_tip([cake, candle], [diskon, Voucher { ..flat, minimum: 50_000 }])
  expect not same.has_text(css(".tip"), "credit")

  // Only the candle reaches this minimum.
  tab = open_cake_tip([cake, candle], [diskon, Voucher { ..flat, minimum: 103_000 }])
  expect tip_line(tab) == []
  expect item_line(tab) == ["Store credit for later rises from Rp0 to Rp10.000."]
}

test "with no room for a new item, a tip only says that credit may change, if a cashback is on" {
  spares = List.filled_by(11, i => Item { ..candle, id: i + 2, price: Price(8000 + i) })
  tab = open_cake_tip([cake] + spares, [diskon, koin])
  expect tip_line(tab) == ["Your store credit for later may change."]
  expect item_line(tab) == ["Store credit for later falls from Rp9.500 to Rp8.300."]

  tab.click("Koin is available")
  wait(1s)
  expect tab.has_text(css(".tip"), "There's no room") and not tab.has_text(css(".tip"), "credit")
}

test "a tip starts from the cheapest plan's credit, whichever way is on show" {
  tab = open_tab("/")
  tab.click(css(".title", text: "One order"))
  wait(1s)

  // Koin Kembali gives 8% of the second order's goods, after 25.000 and then 15% have come off.
  expect tip_line(tab) == ["Store credit for later falls from Rp9.760 to Rp8.500."]
  expect item_line(tab) == ["Store credit for later falls from Rp9.760 to Rp8.806."]
}

// ## Random baskets, against the slow model

fn basket_with_a_tip_that(seed: u32, is_wanted: fn(Basket, Tip) -> Bool) -> Basket {
  draw_until(
    seed,
    20_000,
    next => random_basket(next, max_items: 3, max_vouchers: 4),
    drawn => tips_for(drawn).any(tip => is_wanted(drawn, tip)),
  )
}

// The texts of these parts of the shop's tip.
fn said_at(tab: BrowserTab, shop: Shop, parts: Str) -> List<Text> {
  var said = List<Text>(), is_here = false
  for text in tab.texts(css(".tip :is(h2, {parts})")) {
    if text.ends_with(" less") {
      is_here = text.contains(" at {shop.name},")
    } else if is_here {
      said.push(text)
    }
  }

  said
}

// Her real item may be on any list, so it's put on each one that the conditions allow.
fn with_item_that_fits(conditions: [Text], basket: Basket, shop: Shop, price: Price) -> Basket {
  item = Item { id: basket.items.size + 1, shop: shop.id, name: "Lilin", price }
  held = basket.vouchers.map(voucher => {
    said = conditions.filter(it => it.contains(voucher.name))
    scope: Scope = match voucher.scope {
      _ if voucher.kind is :shop(id) and id != shop.id => voucher.scope
      :only(ids) if not said.any(it => it.contains("n't cover")) => :only(ids + [item.id])
      :all_but(ids) if not said.any(it => it.contains("accept")) => :all_but(ids + [item.id])
      else => voucher.scope
    }

    Voucher { ..voucher, scope }
  })

  Basket(basket.shops, basket.items + [item], held)
}

test "any item that meets a tip's stated conditions gives the total that it states" {
  set_time_limit(5m)
  basket = basket_with_a_tip_that(
    u32(each(0..40)),
    (drawn, tip) => tip.new_item is not none and drawn.vouchers.any(it => it.has_list()),
  )
  tab = open_tips(basket)
  for tip in tips_for(basket) {
    top_up = tip.new_item?.top_up else continue
    conditions = said_at(tab, tip.shop, ".condition")
    at_least = with_item_that_fits(conditions, basket, tip.shop, top_up.least)
    at_most = with_item_that_fits(conditions, basket, tip.shop, top_up.most)
    expect said_at(tab, tip.shop, "dd.then") == [rp(least_paid(at_least))]
    expect least_paid(at_most) < least_paid(basket)
  }
}

// Each total that the tip offers, with what's added for it and the basket that she then has.
fn offers_of(tip: Tip, basket: Basket) -> List<(Int, Text, Basket)> {
  by_new_item = tip.new_item.map(it => {
    price = it.top_up.least
    (it.top_up.paid, "a new item of {rp(price)}", enter_new_item(basket, tip.shop.id, price))
  })

  by_suggestion = tip.suggestion.map(it => {
    larger = basket.with_item(it.item, seen: it.listed) else panic("the basket is full")
    (it.paid, "1 {it.item.name}", larger)
  })

  [by_new_item, by_suggestion].filter_map(it => it)
}

// The spare items leave no room for a new one, and are too dear to suggest.
fn filled_up(basket: Basket) -> Basket {
  spares = List.filled_by(max_items - basket.items.size, i => {
    Item { id: basket.items.size + i + 1, shop: 1, name: "Spare", price: max_rupiah, quantity: 0 }
  })

  Basket(basket.shops, basket.items + spares, basket.vouchers)
}

test "one order gives each total that a tip offers, unless it says two" {
  set_time_limit(5m)
  (seed, is_full) = (u32(each(0..24)), each(false, true))
  basket = basket_with_a_tip_that(
    seed,
    (drawn, tip) => offers_of(tip, drawn).any(it => seed % 4 == 0 or cheapest(it.2).is_split()),
  )
  tab = open_tips(if is_full { filled_up(basket) } else { basket })
  for tip in tips_for(basket) {
    said = said_at(tab, tip.shop, ".split")
    for (total, added, larger) in offers_of(tip, basket) {
      in_one = outcomes(larger).any(it => it.paid == total and not it.is_split)
      expect said.has("With {added}, paying {rp(total)} takes two orders.") == not in_one
    }
  }
}
