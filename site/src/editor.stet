// The form that's open, if there is one, and what was wrong when it was last sent.
import widgets/toasts
import ./basket { Basket, Refusal, max_items, max_shops, max_vouchers }
import ./drafts { Field, ItemDraft, Problem, ShopDraft }
import ./session
import ./voucher_draft { VoucherDraft }
import ./wording

pub type Form = shop(ShopDraft) | item(ItemDraft) | voucher(VoucherDraft)

pub var form: Form? = none
var problem: Problem? = none
pub var refusal: Refusal? = none

pub fn open(take next: Form) {
  if lack_of_room(next, session.basket) is some(reason) {
    return toasts.show(wording.refusal_of(reason), kind: :warning)
  }

  @form = next
  forget_mistakes()
}

// She's told that a list is full before she fills in a form, and not after.
fn lack_of_room(next: Form, basket: Basket) -> Refusal? {
  match next {
    :shop(draft) if draft.seen is none and basket.shops.size == max_shops => :too_many_shops
    :item(draft) if draft.seen is none and basket.items.size == max_items => :too_many_items
    :voucher(draft) if draft.seen is none and basket.vouchers.size == max_vouchers =>
      :too_many_vouchers
    else => none
  }
}

pub fn close() { @form = none }

// What was wrong with this field, if anything.
pub fn mistake_in(field: Field) -> Text? {
  if @problem is some(found) and found.field == field { found.message } else { none }
}

pub fn forget_mistakes() { (@problem, @refusal) = (none, none) }

// Puts what's been typed in the basket and closes the form, or else says what's wrong.
pub fn save(typed: Form) {
  forget_mistakes()
  put(typed) catch error {
    match error {
      Problem(found) => {
        Window.focus("field-{found.field.name}")
        @problem = found
      }
      Refusal(reason) => @refusal = reason
    }

    return
  }

  close()
}

// Picks are read against the basket that's being changed, which may be newer than the one on show.
fn put(typed: Form) {
  match typed {
    :shop(draft) => {
      shop = draft.finish()
      session.change(it => it.put_shop(shop, seen: draft.seen))
    }
    :item(draft) => session.change(it => it.put_item(draft.finish(it), seen: draft.seen))
    :voucher(draft) => session.change(it => it.put_voucher(draft.finish(it), seen: draft.seen))
  }
}

// Removes what the form was opened on and closes it, or else says why not.
pub fn remove() {
  forget_mistakes()
  discard(copy (@form else return)) catch reason {
    @refusal = reason
    return
  }

  close()
}

fn discard(opened: Form) {
  match opened {
    :shop(ShopDraft { seen: some(shop), .. }) => session.discard(
      "Removed {shop.name}, with its items and vouchers.",
      it => it.remove_shop(shop),
    )
    :item(ItemDraft { seen: some(item), .. }) =>
      session.discard("Removed {item.name}.", it => it.remove_item(item))
    :voucher(VoucherDraft { seen: some(voucher), .. }) =>
      session.discard("Removed {voucher.name}.", it => it.remove_voucher(voucher))
    else => panic("a new entry's form has nothing to remove")
  }
}
