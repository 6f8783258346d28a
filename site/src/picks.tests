// Draws whole runs of changes behind an open form. The model knows which entries are still the ones
// that she picked, as the page can't, since it may not hear of each change by itself.
import json
import test_tabs { BrowserTab, css, role }
import ./basket { Basket, Item, Shop, new_id }
import ./examples { Example }
import ./helpers { item_picker, open_with, pick, voucher_picker }
import ./rupiah { Price }
import ./samples { koin, ongkir, shirt, toko, warung }
import ./vouchers { Voucher }

with test_tabs

type Part = shops | items | vouchers
type Edit = rename | reprice | switch | remove | replace
type Change = last(Part, Edit) | open(Example) | undo

data Step { change: Change, is_heard: Bool }

type Steps = List<Step> where it.size <= 4

// `own` has the entries that were there when the form was opened, however they've been edited.
data World { basket: Basket, own: List<(Part, Int)> }

fn first_world() -> World {
  basket = Basket(
    [toko, Shop { ..warung, shipping: 900 }],
    [Item { ..shirt, price: 900 }, Item { id: 2, shop: 2, name: "Tea", price: 900 }],
    [Voucher { ..ongkir, id: 1, reward: :flat(900) }, Voucher { ..koin, reward: :flat(900) }],
  )
  World { basket, own: Part.all.flat_map(part => [(part, 1), (part, 2)]) }
}

fn ids_in(basket: Basket, part: Part) -> List<Int> {
  match part {
    :shops => basket.shops.map(it => it.id)
    :items => basket.items.map(it => it.id)
    :vouchers => basket.vouchers.map(it => it.id)
  }
}

// A replacement has the old entry's name and usually its id, but another amount.
fn World.change_last(edit self, part: Part, what: Edit, amount: Price) {
  id = ids_in(@basket, part).last() else return
  match part {
    :shops => {
      seen = copy @basket.shop(id)
      if what is :remove | :replace { @basket.remove_shop(seen) }
      @basket.put_shop(
        match what {
          :rename => Shop { ..seen, name: "Name {amount}" }
          :reprice => Shop { ..seen, shipping: amount }
          :switch => seen
          :replace => Shop { ..seen, id: new_id, shipping: amount }
          :remove => return
        },
        seen: seen,
      )
    }
    :items => {
      seen = copy @basket.items[@basket.items.size - 1]
      if what is :remove | :replace { @basket.remove_item(seen) }
      @basket.put_item(
        match what {
          :rename => Item { ..seen, name: "Name {amount}" }
          :reprice => Item { ..seen, price: amount }
          :switch => Item { ..seen, quantity: if seen.quantity > 0 { 0 } else { 1 } }
          :replace => Item { ..seen, id: new_id, price: amount }
          :remove => return
        },
        seen: seen,
      )
    }
    :vouchers => {
      seen = copy @basket.vouchers[@basket.vouchers.size - 1]
      if what is :remove | :replace { @basket.remove_voucher(seen) }
      @basket.put_voucher(
        match what {
          :rename => Voucher { ..seen, name: "Name {amount}" }
          :reprice => Voucher { ..seen, reward: :flat(amount) }
          :switch => Voucher { ..seen, is_on: not seen.is_on }
          :replace => Voucher { ..seen, id: new_id, reward: :flat(amount) }
          :remove => return
        },
        seen: seen,
      )
    }
  }
}

// The world after each step.
fn worlds_after(steps: [Step]) -> List<World> {
  var worlds = List<World>(), history = List<World>(), world = first_world()
  for i, step in steps {
    if step.change != :undo { history.push(world) }
    match step.change {
      :last(part, what) => {
        last = ids_in(world.basket, part).last()
        world.change_last(part, what, Price(i + 1))
        world.own.retain(((of, id)) => {
          ids_in(world.basket, of).has(id) and not (what == :replace and of == part and id == last)
        })
      }
      :open(example) => world = World { basket: example.basket(), own: [] }
      :undo => world = history.pop() else world
    }

    worlds.push(world)
  }

  worlds
}

type Form = item | shop_voucher | list | exclusions

// Fills in a new entry called Baru, and returns what's picked.
fn fill_in(tab: BrowserTab, form: Form) -> (Part, List<Int>) {
  tab.click(if form == :item { "Add item from Warung" } else { "Add voucher" })
  tab.type("Name", "Baru")
  tab.type(if form == :item { "Price of one" } else { "Percent" }, "20")
  match form {
    :item => (:shops, [2])
    :shop_voucher => {
      tab.click(role(:button, "Shop"))
      tab.type("Only at", "Warung")
      (:shops, [2])
    }
    :list => {
      tab.click("Only these")
      for name in ["Shirt", "Tea"] { pick(tab, item_picker, name) }
      (:items, [1, 2])
    }
    :exclusions => {
      for name in ["Ongkir", "Koin"] { pick(tab, voucher_picker, name) }
      (:vouchers, [1, 2])
    }
  }
}

fn saved_picks(basket: Basket, form: Form) -> List<Int>? {
  if form == :item {
    return [(try basket.items.first_where(it => it.name == "Baru")).shop]
  }

  voucher = try basket.vouchers.first_where(it => it.name == "Baru")
  if voucher.kind is :shop(id) { [id] } else { voucher.scope.named() + voucher.excludes }
}

test "a form saves only what she picked, and drops none that stayed" (form: Form, steps: Steps) {
  set_time_limit(120s)
  tab = open_with(first_world().basket)
  (part, picked) = fill_in(tab, form)
  worlds = worlds_after(steps)
  for i, world in worlds {
    if steps[i].is_heard or i == steps.size - 1 {
      tab.store(:local, "basket", json.encode(world.basket))
    }
  }

  tab.click("Save")
  now = worlds.last() else first_world()
  stored = json.decode<Basket>(tab.stored(:local, "basket") else "")
  if saved_picks(stored, form) is some(saved) {
    expect saved.all(id => picked.has(id) and now.own.has((part, id)))
    expect picked.all(id => saved.has(id) or worlds.any(it => not it.own.has((part, id))))
  } else {
    expect stored == now.basket and tab.value("Name") == "Baru"
    expect tab.count(css("dialog :is(.alert, small.danger)")) == 1
    expect not steps.all(it => it.change is :undo | :last(_, :switch))
  }
}
