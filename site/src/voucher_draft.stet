// What's typed in the voucher form, and how it becomes a voucher.
import unicode
import ./basket { Basket, Refusal, can_list, new_id, refuse_if_changed }
import ./drafts { Field, Problem, is_blank, read_amount, read_name, read_price, read_shop }
import ./picks { Picks }
import ./rupiah { digits }
import ./vouchers { Kind, Percent, Reach, Reward, Scope, Stage, Voucher, can_test_at }

pub table AppliesTo | label: Str {
  all_items         | "All items"
  only              | "Only these"
  all_but           | "All but these"
}

// A voucher's kind, without the shop that a shop voucher is for.
pub type KindName = shop | discount | shipping | cashback

fn KindName.at(self, shop: Int) -> Kind {
  match self {
    :shop => :shop(shop)
    :discount => :discount
    :shipping => :shipping
    :cashback => :cashback
  }
}

table name_of(kind: Kind) -> KindName {
  :shop(_)  => :shop
  :discount => :discount
  :shipping => :shipping
  :cashback => :cashback
}

// A field in which several items or vouchers are picked. `search` is what's been typed to find one,
// until that's chosen.
pub data Picker { picked: Picks = Picks.empty(), search: Text = "" }

// Those of the offered entries, each an id and a name, that she has picked.
pub fn Picker.chosen(self, offered: [(Int, Text)], basket: Basket) -> List<(Int, Text)> {
  ids = @picked.ids(basket)
  offered.filter(((id, _)) => ids.has(id))
}

// A fixed amount and a percentage have their own fields, so switching between them loses nothing.
pub data VoucherDraft {
  seen: Voucher? = none,
  name: Text = "",
  kind: KindName = :discount,
  shop: Picks = Picks.empty(),
  is_percent: Bool = true,
  amount: Text = "",
  rate: Text = "",
  cap: Text = "",
  minimum: Text = "",
  stage: Stage = :listed,
  applies_to: AppliesTo = :all_items,
  // A change of kind may leave other shops' items here, which are neither shown nor saved.
  items: Picker = Picker {},
  excludes: Picker = Picker {},
  reach: Reach = :same_order,
  is_on: Bool = true,
}

// This covers every field that has picks, since one that's out of sight keeps them.
pub fn VoucherDraft.note_removals(edit self, basket: Basket) {
  @shop.note_removals(basket)
  @items.picked.note_removals(basket)
  @excludes.picked.note_removals(basket)
}

pub fn VoucherDraft.of(voucher: Voucher, basket: Basket) -> VoucherDraft {
  terms = VoucherDraft {
    seen: voucher,
    name: voucher.name,
    kind: name_of(voucher.kind),
    shop: if voucher.kind is :shop(id) { Picks.of_shop(basket.shop(id)) } else { Picks.empty() },
    minimum: if voucher.minimum > 0 { digits(voucher.minimum) } else { "" },
    stage: voucher.stage,
    applies_to: match voucher.scope {
      :all_items => :all_items
      :only(_) => :only
      :all_but(_) => :all_but
    },
    items: Picker { picked: Picks.of_items(voucher.scope.named(), basket) },
    excludes: Picker { picked: Picks.of_vouchers(voucher.excludes, basket) },
    reach: voucher.reach,
    is_on: voucher.is_on,
  }

  match voucher.reward {
    :flat(amount) => VoucherDraft { ..terms, is_percent: false, amount: digits(amount) }
    :percent(rate, cap) => VoucherDraft {
      ..terms,
      rate: "{rate}",
      cap: cap.map(it => digits(it)) else "",
    }
  }
}

// The stages that this kind of voucher can be tested at, from the earliest.
pub fn VoucherDraft.stages(self) -> List<Stage> {
  Stage.all.filter(it => can_test_at(@kind.at(new_id), it))
}

// The stage that was chosen, or the nearest one if it's too late for this kind of voucher.
pub fn VoucherDraft.usable_stage(self) -> Stage {
  @stages().last_where(it => Int(it) <= Int(@stage)) else :listed
}

// Whether its list may have this shop's items.
pub fn VoucherDraft.reaches(self, shop: Int, basket: Basket) -> Bool {
  @kind != :shop or @shop.ids(basket).has(shop)
}

pub fn VoucherDraft.finish(self, basket: Basket) -> Voucher fails Problem | Refusal {
  claim fails or if result.kind is :shop(id) { @shop.ids(basket).has(id) }
  claim fails or result.excludes == @excludes.picked.ids(basket)
  claim fails or every id: Int {
    result.scope.named().has(id)
      == (@applies_to != :all_items
        and @items.picked.ids(basket).has(id)
        and can_list(result.kind, id, basket.items))
  }

  // Nothing is saved while a pick that it would have used is in doubt.
  claim fails or @excludes.picked.names_in_doubt(basket).is_empty()
  claim fails or @applies_to == :all_items or @items.picked.names_in_doubt(basket).is_empty()

  (name, reward, minimum) = (read_name(@name), @read_reward(), read_amount(@minimum, :minimum))

  // It's no use picking again if the voucher itself has changed.
  id = @seen?.id else new_id
  refuse_if_changed(basket.vouchers.first_where(it => it.id == id), @seen)
  kind = @kind.at(if @kind == :shop { read_shop(@shop, basket) } else { new_id })
  Voucher {
    id,
    name,
    kind,
    reward,
    minimum,
    stage: @usable_stage(),
    scope: @read_scope(kind, basket),
    excludes: @read_exclusions(basket),
    reach: @reach,
    is_on: @is_on,
  }
}

fn VoucherDraft.read_reward(self) -> Reward fails Problem {
  if not @is_percent { return :flat(read_price(@amount, :amount)) }
  number = unicode.trim(unicode.trim(@rate).strip_suffix("%") else @rate).to_int()
  rate = Percent.of(number else 0)
    else fail Problem { field: :rate, message: "Enter a whole number from 1 to 100." }

  :percent(rate, if is_blank(@cap) { none } else { read_price(@cap, :cap) })
}

fn VoucherDraft.read_scope(self, kind: Kind, basket: Basket) -> Scope fails Problem {
  if @applies_to == :all_items { return :all_items }
  @items.refuse_if_unchosen(:items)
  picked = @items.picked.ids(basket).filter(id => can_list(kind, id, basket.items))
  if picked.is_empty() {
    fail Problem { field: :items, message: "Pick at least one item, or choose “All items”." }
  }

  @items.refuse_if_in_doubt(basket, :items)
  if @applies_to == :only { :only(picked) } else { :all_but(picked) }
}

fn VoucherDraft.read_exclusions(self, basket: Basket) -> List<Int> fails Problem {
  @excludes.refuse_if_unchosen(:excludes)
  @excludes.refuse_if_in_doubt(basket, :excludes)
  @excludes.picked.ids(basket)
}

fn Picker.refuse_if_in_doubt(self, basket: Basket, field: Field) fails Problem {
  if not @picked.names_in_doubt(basket).is_empty() {
    fail Problem { field, message: "Pick again, or press “Leave out”." }
  }
}

fn Picker.refuse_if_unchosen(self, field: Field) fails Problem {
  if not is_blank(@search) {
    fail Problem { field, message: "Choose it from the list, or clear this." }
  }
}
