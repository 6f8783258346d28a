// What's typed in the voucher form, and how it becomes a voucher.
import unicode
import ./basket { Item, can_list, new_id }
import ./drafts { Field, Problem, is_blank, read_amount, read_name, read_price }
import ./rupiah { digits }
import ./vouchers { Kind, Percent, Reach, Reward, Scope, Stage, Voucher, can_test_at }

pub table AppliesTo | label: Str {
  all_items         | "All items"
  only              | "Only these"
  all_but           | "All but these"
}

// A fixed amount and a percentage have their own fields, so switching between them loses nothing.
pub data VoucherDraft {
  seen: Voucher? = none,
  name: Text = "",
  kind: Kind = :discount,
  is_percent: Bool = true,
  amount: Text = "",
  rate: Text = "",
  cap: Text = "",
  minimum: Text = "",
  stage: Stage = :listed,
  applies_to: AppliesTo = :all_items,
  // A change of kind may leave other shops' items here, which are neither shown nor saved.
  picked: List<Int> = [],
  // What's been typed to find an item, until one is chosen.
  item_search: Text = "",
  excludes: List<Int> = [],
  // What's been typed to find another voucher to exclude, until one is chosen.
  search: Text = "",
  reach: Reach = :same_order,
  is_on: Bool = true,
}

pub fn VoucherDraft.of(voucher: Voucher) -> VoucherDraft {
  terms = VoucherDraft {
    seen: voucher,
    name: voucher.name,
    kind: voucher.kind,
    minimum: if voucher.minimum > 0 { digits(voucher.minimum) } else { "" },
    stage: voucher.stage,
    applies_to: match voucher.scope {
      :all_items => :all_items
      :only(_) => :only
      :all_but(_) => :all_but
    },
    picked: voucher.scope.named(),
    excludes: voucher.excludes,
    reach: voucher.reach,
    is_on: voucher.is_on,
  }

  match voucher.reward {
    :flat(amount) => VoucherDraft { ..terms, is_percent: false, amount: digits(amount) }
    :percent(rate, cap) => VoucherDraft {
      ..terms,
      rate: "{rate}",
      cap: cap.map(it => digits(it)) else "",
    }
  }
}

// The stages that this kind of voucher can be tested at, from the earliest.
pub fn VoucherDraft.stages(self) -> List<Stage> { Stage.all.filter(it => can_test_at(@kind, it)) }

// The stage that was chosen, or the nearest one if it's too late for this kind of voucher.
pub fn VoucherDraft.usable_stage(self) -> Stage {
  @stages().last_where(it => Int(it) <= Int(@stage)) else :listed
}

pub fn VoucherDraft.finish(self, items: [Item]) -> Voucher fails Problem {
  Voucher {
    id: @seen?.id else new_id,
    name: read_name(@name),
    kind: @kind,
    reward: @read_reward(),
    minimum: read_amount(@minimum, :minimum),
    stage: @usable_stage(),
    scope: @read_scope(items),
    excludes: @read_exclusions(),
    reach: @reach,
    is_on: @is_on,
  }
}

fn VoucherDraft.read_reward(self) -> Reward fails Problem {
  if not @is_percent { return :flat(read_price(@amount, :amount)) }
  number = unicode.trim(unicode.trim(@rate).strip_suffix("%") else @rate).to_int()
  rate = Percent.of(number else 0)
    else fail Problem { field: :rate, message: "Enter a whole number from 1 to 100." }

  :percent(rate, if is_blank(@cap) { none } else { read_price(@cap, :cap) })
}

fn VoucherDraft.read_scope(self, items: [Item]) -> Scope fails Problem {
  if @applies_to == :all_items { return :all_items }
  refuse_if_unchosen(@item_search, :items)
  picked = @picked.filter(id => can_list(@kind, id, items))
  if picked.is_empty() {
    fail Problem { field: :items, message: "Pick at least one item, or choose “All items”." }
  }

  if @applies_to == :only { :only(picked) } else { :all_but(picked) }
}

fn VoucherDraft.read_exclusions(self) -> List<Int> fails Problem {
  refuse_if_unchosen(@search, :excludes)
  @excludes
}

fn refuse_if_unchosen(typed: Str, field: Field) fails Problem {
  if not is_blank(typed) {
    fail Problem { field, message: "Choose it from the list, or clear this." }
  }
}
