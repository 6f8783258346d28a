// Every test of a change behind an open form, whether it comes from another tab, an example or
// Undo.
import json
import test_tabs { BrowserTab, css, open_tab, role }
import ./basket { Basket, Item, Shop, new_id }
import ./examples { Example }
import ./helpers {
  add_item, item_picker, lists, nothing_picked, open_example, open_with, paid, pick, remove, retype,
  start_voucher, terms, undo_button, undo_from_toast, voucher_picker,
}
import ./rupiah { Price }
import ./samples { diskon, koin, ongkir, shirt, socks, tea, toko, toko_with_fee, warung }
import ./vouchers { Voucher }

with test_tabs

const flat_koin = Voucher { ..koin, id: 1, reward: :flat(5000) }

const shop_is_gone = "That shop is no longer in the basket."

const changed_meanwhile =
  "That was changed or replaced while this form was open. Cancel, and open it again."

fn start_tea(tab: BrowserTab) {
  tab.click("Add item from Warung")
  tab.type("Name", "Tea")
  tab.type("Price of one", "30.000")
}

fn doubts(tab: BrowserTab) -> List<Text> { tab.texts(css(".doubt")) }

fn doubt_of(name: Str) -> List<Text> {
  ["{name} was changed or replaced while this form was open."]
}

// ## The form's own entry

test "a form doesn't save over, or remove, an item that another tab has put in its item's place" {
  (tab, other) = (open_tab("/"), open_tab("/"))
  tab.click("Edit Keripik tempe")
  remove(other, "Keripik tempe")
  add_item(other, "Batik Laras", "Sarong", "90rb")
  for button in ["Save", "Remove"] {
    tab.click(button)
    expect tab.texts(css(".item .about span"))
      == ["Batik shirt", "Selendang scarf", "Sarong", "Gayo coffee"]
    expect tab.texts(css("dialog .alert")) == [changed_meanwhile]
  }
}

test "a form doesn't save over the basket that a toast's Undo has brought back" {
  tab = open_example("Payday skincare")
  tab.click("Edit Sunscreen")
  undo_from_toast(tab)
  tab.click("Save")
  expect paid(tab) == "Rp295.000" and tab.is_visible(changed_meanwhile)
}

test "a form doesn't switch a voucher back on, or undo a shop's new fee" {
  (tab, other) = (open_tab("/"), open_tab("/"))
  tab.click("Edit Flash Sale")
  other.click("Flash Sale is available")
  tab.click("Save")
  expect paid(tab) == "Rp307.000" and tab.is_visible(changed_meanwhile)

  tab.click("Cancel")
  tab.click("Edit Dapur Nusa")
  other.click("Edit Dapur Nusa")
  other.type("Shipping", "10rb")
  other.click("Save")
  tab.click("Save")
  expect paid(tab) == "Rp308.000" and tab.is_visible(changed_meanwhile)
}

test "a form is still saved if it's something else that has changed" {
  (tab, other) = (open_tab("/"), open_tab("/"))
  tab.click("Edit Batik shirt")
  tab.type("Quantity", "2")
  other.click("One more Gayo coffee")
  tab.click("Save")
  expect other.texts(css(".stepper .amount")) == ["2", "1", "3", "0"]
}

test "a form puts back an item that another tab has removed, on no list" {
  on_both = Voucher { ..diskon, reward: :percent(10, none), minimum: 0, scope: :only([1, 2]) }
  (tab, other) = (open_with(Basket([toko_with_fee], [shirt, tea], [on_both])), open_tab("/"))
  expect paid(tab) == "Rp127.000"
  tab.click("Edit Tea")
  tab.type("Price of one", "35.000")
  remove(other, "Tea")
  tab.click("Save")
  expect tab.texts(css(".item .about > *")) == ["Shirt", "Rp100.000", "Tea", "Rp35.000"]
  expect lists(tab) == ["Only on Shirt"] and paid(tab) == "Rp135.000"
}

// ## Its shop

test "a form stays open and says why when the basket refuses it" {
  (tab, other) = (open_tab("/"), open_tab("/"))
  add_item(tab, "Dapur Nusa", "Permen", "500", quantity: "99")
  expect tab.has_text(role(:alert), "too many ways to split")

  remove(other, "Dapur Nusa")
  tab.type("Quantity", "1")
  tab.click("Save")
  expect tab.is_visible(shop_is_gone)
}

test "an item isn't saved at the shop that replaces the one that was chosen" {
  (tab, other) = (open_with(Basket([toko_with_fee, warung], [], [])), open_tab("/"))
  start_tea(tab)
  remove(other, "Warung")
  other.click("Add shop")
  other.type("Name", "Apotek")
  other.type("Shipping", "40.000")
  other.click("Save")
  tab.click("Save")
  expect tab.count(css(".item")) == 0 and tab.is_visible(shop_is_gone)
  expect (tab.value("Name"), tab.value("Price of one")) == ("Tea", "30.000")

  tab.type("Shop", "Toko")
  tab.click("Save")
  expect tab.texts(css(`[aria-label="Toko"] .item .about span`)) == ["Tea"]
  expect paid(tab) == "Rp40.000"
}

test "a shop voucher isn't saved at the shop that replaces the one that was chosen" {
  tab = open_tab("/")
  start_voucher(tab, "Baru")
  tab.click(role(:button, "Shop"))
  _ = open_example("Payday skincare")
  tab.click("Save")
  expect terms(tab, "Baru") == [] and tab.is_visible(shop_is_gone)

  tab.type("Only at", "Melati Glow")
  tab.click("Save")
  expect terms(tab, "Baru") == ["Any spend at Melati Glow"]
}

test "a shop that was removed is dropped without a doubt, whatever then takes its id" {
  (tab, other) = (open_with(Basket([toko, warung], [], [])), open_tab("/"))
  if each(true, false) {
    start_tea(tab)
  } else {
    start_voucher(tab, "Baru")
    tab.click(role(:button, "Shop"))
    tab.type("Only at", "Warung")
  }

  remove(other, "Warung")
  other.click("Add shop")
  other.type("Name", "Apotek")
  other.click("Save")
  tab.click("Save")
  expect doubts(tab) == [] and tab.is_visible(shop_is_gone)
}

test "a shop whose fee has changed has to be chosen again, and isn't said to be gone" {
  (tab, other) = (open_with(Basket([toko_with_fee, warung], [], [])), open_tab("/"))
  start_tea(tab)
  retype(other, "Warung", "Shipping", "4rb")
  tab.click("Save")
  expect doubts(tab) == doubt_of("Warung") and not tab.is_visible(shop_is_gone)
  expect tab.is_visible("Choose the shop again.") and tab.is_focused("Shop")
  tab.type("Shop", "Warung")
  tab.click("Save")
  expect paid(tab) == "Rp34.000"
}

test "an item whose shop was replaced isn't put back at the new one" {
  tab = open_with(Basket([toko_with_fee, warung], [Item { ..tea, id: 1, shop: 2 }], []))
  tab.click("Edit Tea")
  tab.store(
    :local,
    "basket",
    json.encode(Basket([toko_with_fee, Shop { ..warung, name: "Apotek" }], [], [])),
  )
  tab.click("Save")
  expect tab.count(css(".item")) == 0 and tab.is_visible(shop_is_gone)
}

// ## Its list and its exclusions

test "a new voucher doesn't exclude itself when the one that it named has gone" {
  (tab, other) = (open_tab("/"), open_tab("/"))
  start_voucher(tab, "Baru", percent: "5")
  tab.type(voucher_picker, "koin")
  tab.click(role(:option, "Koin Kembali"))
  remove(other, "Koin Kembali")
  tab.click("Save")
  expect terms(tab, "Baru") == ["Any spend"]
}

test "a pick doesn't pass to a new item when another tab removes the one that was picked" {
  (tab, other) = (open_tab("/"), open_tab("/"))
  tab.click("Edit Flash Sale")
  tab.click("Only these")
  pick(tab, item_picker, "Keripik tempe")
  remove(other, "Keripik tempe")
  add_item(other, "Dapur Nusa", "Sambal", "9rb")
  tab.click("Save")
  expect tab.is_visible(nothing_picked)
}

test "a removal is noted even while the list that it was picked for is out of sight" {
  (tab, other) = (open_with(Basket([toko], [shirt, tea], [])), open_tab("/"))
  start_voucher(tab, "Baru")
  tab.click("Only these")
  for name in ["Shirt", "Tea"] { pick(tab, item_picker, name) }
  tab.click("All items")
  remove(other, "Tea")
  add_item(other, "Toko", "Sambal", "9rb")
  tab.click("Only these")
  expect doubts(tab) == []
  tab.click("Save")
  expect terms(tab, "Baru") == ["Any spend", "Only on Shirt"]
}

test "an exclusion doesn't pass to the voucher that replaces the one that was picked" {
  (tab, other) = (open_with(Basket([toko_with_fee], [shirt], [flat_koin])), open_tab("/"))
  start_voucher(tab, "Diskon")
  pick(tab, voucher_picker, "Koin")
  remove(other, "Koin")
  start_voucher(other, "Ongkir", percent: "100")
  other.click(role(:button, "Shipping"))
  other.click("Save")
  expect not tab.has_text(css("dialog"), "Ongkir")
  tab.click("Save")
  expect terms(tab, "Diskon") == ["Any spend"] and paid(tab) == "Rp80.000"
}

test "an exclusion stays if its voucher is only switched off" {
  (tab, other) = (open_with(Basket([toko_with_fee], [shirt], [flat_koin])), open_tab("/"))
  start_voucher(tab, "Diskon")
  pick(tab, voucher_picker, "Koin")
  other.click("Koin is available")
  tab.click("Save")
  expect terms(tab, "Diskon") == ["Any spend", "Not in an order with Koin"]
}

test "a listed item doesn't pass to another when Undo or an example replaces the basket" {
  by_undo = each(true, false)
  tab = if by_undo { open_example("Payday skincare") } else { open_tab("/") }
  start_voucher(tab, "Baru")
  tab.click("Only these")
  pick(tab, item_picker, if by_undo { "Sunscreen" } else { "Batik shirt" })
  if by_undo { undo_from_toast(tab) } else { _ = open_example("Payday skincare") }

  tab.click("Save")
  expect terms(tab, "Baru") == [] and tab.is_visible(nothing_picked)
  expect (tab.value("Name"), tab.value("Percent")) == ("Baru", "20")

  name = if by_undo { "Gayo coffee" } else { "Face wash" }
  pick(tab, item_picker, name)
  tab.click("Save")
  expect terms(tab, "Baru") == ["Any spend", "Only on {name}"]
}

test "a form isn't saved until a pick that was edited is picked again, or left out" {
  (tab, other) = (open_with(Basket([toko_with_fee], [shirt], [flat_koin])), open_tab("/"))
  start_voucher(tab, "Diskon")
  pick(tab, voucher_picker, "Koin")
  retype(other, "Koin", "Amount", "6rb")
  expect doubts(tab) == doubt_of("Koin")
  for _ in 0..2 {
    tab.click("Save")
    expect tab.is_visible("Pick again, or press “Leave out”.") and tab.is_focused(voucher_picker)
  }

  wants_it = each(true, false)
  if wants_it { pick(tab, voucher_picker, "Koin") } else { tab.click("Leave out") }
  expect doubts(tab) == [] and tab.count(css("small.danger")) == 0
  expect tab.is_focused(voucher_picker)
  tab.click("Save")
  expect terms(tab, "Diskon").has("Not in an order with Koin") == wants_it
  expect paid(tab) == "Rp90.000"
}

test "leaving out an item that was edited keeps the rest of the list" {
  (tab, other) = (open_tab("/"), open_tab("/"))
  start_voucher(tab, "Baru")
  tab.click("All but these")
  for name in ["Batik shirt", "Gayo coffee"] { pick(tab, item_picker, name) }
  retype(other, "Batik shirt", "Name", "Sarong")
  other.click("One more Gayo coffee")
  tab.click("Save")
  expect doubts(tab) == doubt_of("Batik shirt") and tab.is_focused(item_picker)
  tab.click("Leave out")
  tab.click("Save")
  expect terms(tab, "Baru") == ["Any spend", "On all but Gayo coffee"]
}

test "two picks that were changed are named together, until they're left out or there's no list" {
  items = [shirt, Item { ..socks, price: 20_000 }, tea]
  (tab, other) = (open_with(Basket([toko_with_fee], items, [])), open_tab("/"))
  start_voucher(tab, "Baru", percent: "10")
  tab.click("Only these")
  for name in ["Shirt", "Socks", "Tea"] { pick(tab, item_picker, name) }
  retype(other, "Shirt", "Price of one", "90.000")
  retype(other, "Socks", "Name", "Kaus kaki")
  expect doubts(tab) == ["Shirt and Socks were changed or replaced while this form was open."]
  tab.click("Save")
  expect tab.is_visible("Pick again, or press “Leave out”.") and terms(tab, "Baru") == []

  (way_out, card, total) = each<(Text, List<Text>, Text)>(
    ("Leave out", ["Any spend", "Only on Tea"], "Rp147.000"),
    ("All items", ["Any spend"], "Rp136.000"),
  )
  tab.click(way_out)
  tab.click("Save")
  expect terms(tab, "Baru") == card and paid(tab) == total
}

test "an exclusion doesn't pass to another example's voucher of the same name" {
  tab = open_example("Payday skincare")
  start_voucher(tab, "Baru")
  pick(tab, voucher_picker, "Gratis Ongkir")
  _ = open_example("Fashion and pulsa")
  tab.click("Save")
  expect terms(tab, "Baru") == [] and doubts(tab) == doubt_of("Gratis Ongkir")
}

test "a listed item doesn't pass to another shop's item of the same name and price" {
  tab = open_with(Basket([toko_with_fee], [shirt], []))
  start_voucher(tab, "Baru")
  tab.click("Only these")
  pick(tab, item_picker, "Shirt")
  tab.store(
    :local,
    "basket",
    json.encode(Basket([Shop { ..toko_with_fee, name: "Apotek" }], [shirt], [])),
  )
  tab.click("Save")
  expect tab.is_visible(nothing_picked)
}

test "a picked voucher stays when it only loses an exclusion of one that's removed" {
  (tab, other) = (open_tab("/"), open_tab("/"))
  start_voucher(tab, "Baru")
  for name in ["Mega 12.12", "Koin Kembali"] { pick(tab, voucher_picker, name) }
  remove(other, "Koin Kembali")
  tab.click("Save")
  expect terms(tab, "Baru") == ["Any spend", "Not in an order with Mega 12.12"]
}

test "a saved exclusion isn't lost when another tab removes its voucher and undoes that" {
  (tab, other) = (open_tab("/"), open_tab("/"))
  tab.click("Edit Mega 12.12")
  remove(other, "Koin Kembali")
  other.click(undo_button)
  tab.click("Save")
  expect doubts(tab) == doubt_of("Koin Kembali")
  expect terms(other, "Mega 12.12").has("Not in an order with Koin Kembali")
}

test "the longest notes about changed picks fit a phone" {
  set_time_limit(120s)
  long = "W".repeat(40)
  (shop, item) = (Shop { ..toko_with_fee, name: long }, Item { ..shirt, name: long })
  picked = Voucher { ..flat_koin, name: long.first_bytes(24), kind: :shop(1) }
  edited = Voucher { ..picked, id: 2, name: "Baru", scope: :only([1]), excludes: [1] }
  tab = open_with(Basket([shop], [item], [picked, edited]))
  tab.resize(320, 740)
  tab.click("Edit Baru")
  tab.store(:local, "basket", json.encode(Basket([toko_with_fee], [item], [picked, edited])))
  tab.click("Save")
  expect doubts(tab).size == 3 and not tab.overflows_horizontally(css("dialog[open]"))
}

// ## Whole runs of changes, drawn at random
//
// The model knows which entries are still the ones that she picked, as the page can't, since it may
// not hear of each change by itself.

type Part = shops | items | vouchers
type Edit = rename | reprice | switch | remove | replace
type Change = last(Part, Edit) | open(Example) | undo

data Step { change: Change, is_heard: Bool }

type Steps = List<Step> where it.size <= 4

// `own` has the entries that were there when the form was opened, however they've been edited.
data World { basket: Basket, own: List<(Part, Int)> }

fn first_world() -> World {
  basket = Basket(
    [toko, Shop { ..warung, shipping: 900 }],
    [Item { ..shirt, price: 900 }, Item { ..tea, shop: 2, price: 900 }],
    [Voucher { ..ongkir, id: 1, reward: :flat(900) }, Voucher { ..koin, reward: :flat(900) }],
  )
  World { basket, own: Part.all.flat_map(part => [(part, 1), (part, 2)]) }
}

fn ids_in(basket: Basket, part: Part) -> List<Int> {
  match part {
    :shops => basket.shops.map(it => it.id)
    :items => basket.items.map(it => it.id)
    :vouchers => basket.vouchers.map(it => it.id)
  }
}

// A replacement has the old entry's name and usually its id, but another amount.
fn World.change_last(edit self, part: Part, what: Edit, amount: Price) {
  id = ids_in(@basket, part).last() else return
  match part {
    :shops => {
      seen = copy @basket.shop(id)
      if what is :remove | :replace { @basket.remove_shop(seen) }
      @basket.put_shop(
        match what {
          :rename => Shop { ..seen, name: "Name {amount}" }
          :reprice => Shop { ..seen, shipping: amount }
          :switch => seen
          :replace => Shop { ..seen, id: new_id, shipping: amount }
          :remove => return
        },
        seen: seen,
      )
    }
    :items => {
      seen = copy @basket.items[@basket.items.size - 1]
      if what is :remove | :replace { @basket.remove_item(seen) }
      @basket.put_item(
        match what {
          :rename => Item { ..seen, name: "Name {amount}" }
          :reprice => Item { ..seen, price: amount }
          :switch => Item { ..seen, quantity: if seen.quantity > 0 { 0 } else { 1 } }
          :replace => Item { ..seen, id: new_id, price: amount }
          :remove => return
        },
        seen: seen,
      )
    }
    :vouchers => {
      seen = copy @basket.vouchers[@basket.vouchers.size - 1]
      if what is :remove | :replace { @basket.remove_voucher(seen) }
      @basket.put_voucher(
        match what {
          :rename => Voucher { ..seen, name: "Name {amount}" }
          :reprice => Voucher { ..seen, reward: :flat(amount) }
          :switch => Voucher { ..seen, is_on: not seen.is_on }
          :replace => Voucher { ..seen, id: new_id, reward: :flat(amount) }
          :remove => return
        },
        seen: seen,
      )
    }
  }
}

// The world after each step.
fn worlds_after(steps: [Step]) -> List<World> {
  var worlds = List<World>(), history = List<World>(), world = first_world()
  for i, step in steps {
    if step.change != :undo { history.push(world) }
    match step.change {
      :last(part, what) => {
        last = ids_in(world.basket, part).last()
        world.change_last(part, what, Price(i + 1))
        world.own.retain(((of, id)) => {
          ids_in(world.basket, of).has(id) and not (what == :replace and of == part and id == last)
        })
      }
      :open(example) => world = World { basket: example.basket(), own: [] }
      :undo => world = history.pop() else world
    }

    worlds.push(world)
  }

  worlds
}

type Form = item | shop_voucher | list | exclusions

// Fills in a new entry called Baru, and returns what's picked.
fn fill_in(tab: BrowserTab, form: Form) -> (Part, List<Int>) {
  tab.click(if form == :item { "Add item from Warung" } else { "Add voucher" })
  tab.type("Name", "Baru")
  tab.type(if form == :item { "Price of one" } else { "Percent" }, "20")
  match form {
    :item => (:shops, [2])
    :shop_voucher => {
      tab.click(role(:button, "Shop"))
      tab.type("Only at", "Warung")
      (:shops, [2])
    }
    :list => {
      tab.click("Only these")
      for name in ["Shirt", "Tea"] { pick(tab, item_picker, name) }
      (:items, [1, 2])
    }
    :exclusions => {
      for name in ["Ongkir", "Koin"] { pick(tab, voucher_picker, name) }
      (:vouchers, [1, 2])
    }
  }
}

fn saved_picks(basket: Basket, form: Form) -> List<Int>? {
  if form == :item {
    return [(try basket.items.first_where(it => it.name == "Baru")).shop]
  }

  voucher = try basket.vouchers.first_where(it => it.name == "Baru")
  if voucher.kind is :shop(id) { [id] } else { voucher.scope.named() + voucher.excludes }
}

test "a form saves only what she picked, and drops none that stayed" (form: Form, steps: Steps) {
  set_time_limit(120s)
  tab = open_with(first_world().basket)
  (part, picked) = fill_in(tab, form)
  worlds = worlds_after(steps)
  for i, world in worlds {
    if steps[i].is_heard or i == steps.size - 1 {
      tab.store(:local, "basket", json.encode(world.basket))
    }
  }

  tab.click("Save")
  now = worlds.last() else first_world()
  stored = json.decode<Basket>(tab.stored(:local, "basket") else "")
  if saved_picks(stored, form) is some(saved) {
    expect saved.all(id => picked.has(id) and now.own.has((part, id)))
    expect picked.all(id => saved.has(id) or worlds.any(it => not it.own.has((part, id))))
  } else {
    expect stored == now.basket and tab.value("Name") == "Baru"
    expect tab.count(css("dialog :is(.alert, small.danger)")) == 1
    expect not steps.all(it => it.change is :undo | :last(_, :switch))
  }
}
