// The shop, items or vouchers that are picked in an open form. The basket may change meanwhile, and
// an id can be given out again, so each is kept as she saw it.
import ./basket { Basket, Item, Shop, ids_are_sound }
import ./rupiah { Price, Rupiah }
import ./vouchers { Kind, Reward, Stage, Voucher }

// What tells an entry from another that's given its id. That leaves out a quantity and a switch,
// and a voucher's list and exclusions, which change whenever the entries that they name do.
data Entry { id: Int, name: Text, shop_name: Text? = none, terms: Terms }

type Terms =
  | shop(shipping: Rupiah)
  | item(shop: Int, price: Price)
  | voucher(kind: Kind, reward: Reward, minimum: Rupiah, stage: Stage)

fn shop_entry(shop: Shop) -> Entry {
  Entry { id: shop.id, name: shop.name, terms: :shop(shop.shipping) }
}

fn item_entry(item: Item, basket: Basket) -> Entry {
  Entry {
    id: item.id,
    name: item.name,
    shop_name: basket.shop(item.shop).name,
    terms: :item(item.shop, item.price),
  }
}

fn voucher_entry(voucher: Voucher, basket: Basket) -> Entry {
  Entry {
    id: voucher.id,
    name: voucher.name,
    shop_name: if voucher.kind is :shop(id) { basket.shop(id).name } else { none },
    terms: :voucher(voucher.kind, voucher.reward, voucher.minimum, voucher.stage),
  }
}

// Whatever has this entry's id now.
fn Entry.successor(self, basket: Basket) -> Entry? {
  match @terms {
    :shop(_) => shop_entry(try basket.shops.first_where(it => it.id == @id))
    :item(_, _) => item_entry(try basket.items.first_where(it => it.id == @id), basket)
    :voucher(_, _, _, _) =>
      voucher_entry(try basket.vouchers.first_where(it => it.id == @id), basket)
  }
}

// A pick is in doubt if the page can't tell whether its entry is still the one that she picked.
type Standing = stands | in_doubt | gone

// An entry that differs may have been edited or replaced, since a tab needn't hear of each change
// by itself. One that's back after it was removed may have come from Undo, or be new.
table standing(was_removed: Bool, is_alike: Bool?) -> Standing {
  false | some(true)  => :stands
  false | some(false) => :in_doubt
  true  | some(true)  => :in_doubt
  _     | _           => :gone
}

// `removed` has the ids that have been seen to be missing since.
pub type Picks { seen: List<Entry>, removed: List<Int> = [] }

pub fn Picks.empty() -> Picks { Picks { seen: [] } }

pub fn Picks.of_shop(shop: Shop) -> Picks { Picks { seen: [shop_entry(shop)] } }

pub fn Picks.of_items(ids: [Int], basket: Basket) -> Picks {
  Picks {
    seen: ids.filter_map(id => item_entry(try basket.items.first_where(it => it.id == id), basket)),
  }
}

pub fn Picks.of_vouchers(ids: [Int], basket: Basket) -> Picks {
  Picks {
    seen: ids.filter_map(id => {
      voucher_entry(try basket.vouchers.first_where(it => it.id == id), basket)
    }),
  }
}

// The ids of the picks that are still in the basket as she saw them.
pub fn Picks.ids(self, basket: Basket) -> List<Int> {
  claim every id: Int {
    result.has(id)
      == any entry in @seen { entry.id == id and @standing_of(entry, basket) == :stands }
  }

  @seen.filter(it => @standing_of(it, basket) == :stands).map(it => it.id)
}

pub fn Picks.names_in_doubt(self, basket: Basket) -> List<Text> {
  claim every name: Text {
    result.has(name) == any entry in @seen {
      entry.name == name and @standing_of(entry, basket) == :in_doubt
    }
  }

  @seen.filter(it => @standing_of(it, basket) == :in_doubt).map(it => it.name)
}

fn Picks.standing_of(self, entry: Entry, basket: Basket) -> Standing {
  standing(@removed.has(entry.id), entry.successor(basket).map(it => it == entry))
}

// This only spares her a question about whatever takes a removed entry's id. No pick passes to
// another entry if it isn't called.
pub fn Picks.note_removals(edit self, basket: Basket) {
  claim @seen == old @seen
  claim every id in @removed {
    (old @removed).has(id)
      or any entry in @seen { entry.id == id and entry.successor(basket) is none }
  }

  missing = @seen.filter(it => it.successor(basket) is none).map(it => it.id)
  @removed += missing.filter(id => not @removed.has(id))
}

pub fn Picks.drop_doubts(edit self, basket: Basket) {
  claim @removed == old @removed
  claim every entry: Entry {
    @seen.has(entry) == ((old @seen).has(entry) and @standing_of(entry, basket) == :stands)
  }

  @seen = @seen.filter(it => @standing_of(it, basket) == :stands)
}

// These say what becomes of picks that were made in the basket `then`, however it has turned into
// `now`. Each that stands names an entry like the one that she saw. And each whose id was never
// seen to be missing either stands or is in doubt.
pub proof fn a_shop_is_the_one_chosen(picks: Picks, was: Shop, now: Basket) {
  require picks.seen == Picks.of_shop(was).seen
  claim every id in picks.ids(now) { id == was.id and now.shops.has(was) }
  claim if now.shops.any(it => it.id == was.id) { picks.accounts_for(was.id, was.name, now) }
}

pub proof fn an_item_is_the_one_picked(picks: Picks, ids: [Int], then: Basket, now: Basket) {
  require picks.seen == Picks.of_items(ids, then).seen
  claim every id in picks.ids(now) {
    ids.has(id) and any was in then.items {
      was.id == id and any item in now.items {
        Item { ..item, quantity: was.quantity } == was
          and now.shop(was.shop).name == then.shop(was.shop).name
      }
    }
  }

  claim every was in then.items {
    if ids.has(was.id) and now.items.any(it => it.id == was.id) {
      picks.accounts_for(was.id, was.name, now)
    }
  }

  ids_are_sound(then)
  ids_are_sound(now)
}

pub proof fn a_voucher_is_the_one_picked(picks: Picks, ids: [Int], then: Basket, now: Basket) {
  require picks.seen == Picks.of_vouchers(ids, then).seen
  claim every id in picks.ids(now) {
    ids.has(id) and any was in then.vouchers {
      was.id == id and any held in now.vouchers {
        Voucher {
          ..held,
          is_on: was.is_on,
          scope: was.scope,
          excludes: was.excludes,
          reach: was.reach,
        } == was
      }
    }
  }

  claim every was in then.vouchers {
    if ids.has(was.id) and now.vouchers.any(it => it.id == was.id) {
      picks.accounts_for(was.id, was.name, now)
    }
  }

  ids_are_sound(then)
  ids_are_sound(now)
}

spec fn Picks.accounts_for(self, id: Int, name: Str, now: Basket) -> Bool {
  @removed.has(id) or any entry in @seen {
    entry.id == id and entry.name == name and @standing_of(entry, now) != :gone
  }
}
