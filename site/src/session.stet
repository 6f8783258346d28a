// The page's state: the basket, which is saved in the browser, and what's worked out from it.
import storage
import extra/undo
import widgets/dialog
import widgets/toasts
import ./another
import ./basket { Basket, Refusal }
import ./examples { Example }
import ./ranking { Goal }
import ./vouchers { Voucher }
import ./ways { Ways }
import ./wording

// What's shown while there's no saved basket to show.
const stand_in = Example.harbolnas.basket()

live saved = storage.slot("basket", stand_in, on.outside_change: forget_history())
var history = undo.History<Basket>.new()
var goal = Goal.least_now

pub live basket = @saved.value
pub live ways = Ways.of(@basket)
pub live can_undo = @history.can_undo()

// Whether an example is standing in for saved text that can't be read. A change ends that, even if
// there's no room to save it.
pub live is_unreadable = @saved.is_unreadable and @basket == stand_in

// The way whose orders are drawn.
pub live shown = @ways.get(@goal)

pub fn show(chosen: Goal) { @goal = chosen }

// Saves a change to the basket, as one step that can be undone.
pub fn change<E>(make: pure fn(edit Basket) fails E) fails E {
  before = @saved.change(it => {
    was = copy it
    make(edit it)
    was
  })

  if before == @basket { return }
  @history.record(before)
  offer_undo.stop()
}

// The same for a control that has nowhere of its own to say why it was refused.
pub fn try_change(make: pure fn(edit Basket) fails Refusal) {
  change(make) catch refusal { warn_of(refusal) }
}

fn warn_of(refusal: Refusal) { toasts.show(wording.refusal_of(refusal), kind: :warning) }

// The new card may be out of sight, so a toast names it.
pub fn add_another(voucher: Voucher) {
  change(it => another.add_another(edit it, voucher)) catch refusal { return warn_of(refusal) }
  added = @basket.vouchers.last() else panic("no voucher was added")
  offer_undo("Added {added.name}.")
}

// The same as `change` for one that takes something away, so a toast offers to undo it.
pub fn discard(notice: Str, make: pure fn(edit Basket) fails Refusal) fails Refusal {
  before = copy @basket
  change(make)
  if before != @basket { offer_undo(notice) }
}

pub fn start_empty() {
  ask_to_start_from(Basket.empty(), "An empty basket", "Cleared the basket and the vouchers.")
}

pub fn open_example(example: Example) {
  ask_to_start_from(example.basket(), "“{example.title}”", "Opened “{example.title}”.")
}

// Undo doesn't outlast a reload, so she's asked before anything takes the place of her own work.
action ask_to_start_from(fresh: Basket, name: Text, notice: Text) {
  skip if running

  if is_her_own() {
    agrees = await dialog.confirm(
      "Replace your basket and vouchers?",
      detail: "{name} will take their place.",
      accept: "Replace",
      decline: "Keep mine",
      is_destructive: true,
    )
    if not agrees { return }
  }

  start_from(fresh, notice)
}

fn is_her_own() -> Bool {
  @basket != Basket.empty() and Example.all.all(it => it.basket() != @basket)
}

fn start_from(fresh: Basket, notice: Str) {
  discard(notice, it => it = copy fresh) catch _ { panic("a whole basket was refused") }

  // She may have chosen the very example that's standing in. A slot won't save the value that it's
  // already showing, so it's given another first.
  if @is_unreadable {
    @saved.set(Basket.empty())
    @saved.set(fresh)
  }

  @goal = :least_now
}

pub fn undo_last() {
  step_back()
  offer_undo.stop()
}

fn step_back() {
  var earlier = copy @basket
  if @history.undo(edit earlier) { @saved.set(earlier) }
}

// Any other change stops this, so the toast's button never undoes something that it doesn't name.
action offer_undo(notice: Text) {
  restart if running

  if await toasts.show_with_button(notice, "Undo", duration: 6s) { step_back() }
}

// Undoing would erase what was done in the other tab.
fn forget_history() {
  @history.clear()
  offer_undo.stop()
}
