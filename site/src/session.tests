import json
import test_tabs { BrowserTab, css, open_tab }
import ./helpers { open_with, paid, undo_button, undo_from_toast }
import ./model { random_basket }
import ./samples { cake, diskon, koin, toko }
import ./vouchers { Voucher }

with test_tabs

test "the basket is still there after a reload" {
  tab = helpers.open_example("Payday skincare")
  tab.reload()
  expect paid(tab) == "Rp94.000"
}

test "changes are undone one at a time" {
  tab = open_tab("/")
  expect tab.is_disabled(undo_button)
  tab.click("One more Keripik tempe")
  tab.click("Start empty")
  tab.click("Replace")
  expect tab.is_visible("Nothing to pay yet") and tab.is_disabled("Start empty")
  undo_from_toast(tab)
  expect paid(tab) == "Rp283.075"
  tab.click(undo_button)
  expect paid(tab) == "Rp295.000" and tab.is_disabled(undo_button)
}

test "a toast's Undo goes once there's a later change" {
  tab = helpers.open_example("Payday skincare")
  expect tab.has_text(css(".toast"), "Opened “Payday skincare”.")
  tab.click("One more Sunscreen")
  expect tab.count(css(".toast")) == 0
}

test "two tabs share the basket, and neither can undo the other's work" {
  (first, second) = (open_tab("/"), open_tab("/"))
  first.click("One more Batik shirt")
  second.click("One more Gayo coffee")
  expect first.texts(css(".stepper .amount")) == ["2", "1", "3", "0"]
  expect paid(first) == paid(second)
  expect first.is_disabled(undo_button) and not second.is_disabled(undo_button)
}

const unreadable = "Your saved basket couldn't be read, so this is an example."

fn open_with_text(text: Str) -> BrowserTab {
  tab = open_tab("/")
  tab.store(:local, "basket", text)
  tab.reload()
  tab
}

test "saved text that can't be read gives way to the example" {
  expect paid(open_with_text(`{"shops": 3}`)) == "Rp295.000"
}

test "she's told that her basket couldn't be read, until she changes the example" {
  tab = open_with_text(`{broken`)
  expect paid(tab) == "Rp295.000" and tab.is_visible(unreadable)
  tab.reload()
  expect paid(tab) == "Rp295.000" and tab.is_visible(unreadable)

  tab.click("One more Keripik tempe")
  expect not tab.is_visible(unreadable)
  tab.reload()
  expect paid(tab) == "Rp283.075" and not tab.is_visible(unreadable)
  expect tab.stored(:local, "basket.unread") == `{broken`
}

test "there's a notice just when something was saved and the page isn't showing it" {
  own = own_basket(0)
  whole = json.encode(own)
  text = each(
    whole,
    json.encode(Example.harbolnas.basket()),
    json.encode(Basket.empty()),
    "",
    "null",
    whole.first_bytes(whole.size / 2),
    whole.first_bytes(whole.size - 1),
    whole.replace(`"items"`, `"things"`),
    whole.replace(`"price":`, `"price":-`),
    whole.replace(`"id":1`, `"id":0`),
  )
  tab = open_tab("/")
  expect not tab.is_visible(unreadable)

  // It may be damaged while the page is open, or between visits.
  is_damaged = json.try_decode<Basket>(text) is none
  tab.store(:local, "basket", text)
  expect tab.is_visible(unreadable) == is_damaged
  tab.reload()
  expect tab.is_visible(unreadable) == is_damaged and tab.stored(:local, "basket") == text
}

test "the notice outlasts whatever changes nothing" {
  tab = open_with_text(`{broken`)
  tab.click(css(".title", text: "One order"))
  tab.click("Edit Batik shirt")
  tab.click("Save")
  tab.click("Add item from Batik Laras")
  tab.type("Name", "Button")
  tab.type("Price of one", "500")
  tab.type("Quantity", "99")
  tab.click("Save")
  expect tab.has_text(css("dialog"), "too many ways to split")
  tab.click("Cancel")
  expect tab.is_visible(unreadable) and tab.stored(:local, "basket") == `{broken`
}

test "any change or replacement ends the notice in every tab, and keeps the unread text" {
  edits: List<List<Text>> = [
    ["Flash Sale is available"],
    ["Edit Gayo coffee", "Remove"],
    ["Start empty"],
  ]
  routes = edits + Example.all.map(it => ["Examples", it.title])
  route = routes[each(0..routes.size)]
  (tab, other) = (open_with_text(`{broken`), open_tab("/"))
  expect tab.is_visible(unreadable) and other.is_visible(unreadable)
  for label in route { tab.click(label) }
  expect not tab.is_visible(unreadable) and not other.is_visible(unreadable)
  tab.reload()
  expect not tab.is_visible(unreadable) and tab.stored(:local, "basket.unread") == `{broken`
}

test "choosing the example that's standing in saves it as it is" {
  tab = open_with_text(`{broken`)
  tab.click("Examples")
  tab.click("Harbolnas 12.12")
  expect stored(tab) == Example.harbolnas.basket() and tab.is_disabled(undo_button)
}

test "a change ends the notice even if it can't be saved" {
  tab = open_with_text(`{broken`)
  tab.set_storage_full(true)
  tab.click("One more Keripik tempe")
  expect paid(tab) == "Rp283.075" and not tab.is_visible(unreadable)
  tab.reload()
  expect tab.is_visible(unreadable) and tab.stored(:local, "basket") == `{broken`
}

test "a look at an example doesn't lose her own basket unless she agrees" {
  tab = open_tab("/")
  tab.click("One more Keripik tempe")
  tab.click("Examples")
  tab.click("Payday skincare")
  tab.reload()
  expect paid(tab) == "Rp283.075"
}

test "Start empty doesn't lose her own basket unless she agrees" {
  big_koin = Voucher { ..koin, reward: :flat(40_000), minimum: 50_000 }
  own = Basket([toko], [cake], [Voucher { ..diskon, excludes: [2], reach: :both_orders }, big_koin])
  tab = open_with(own)
  tab.click("Start empty")
  tab.reload()
  expect paid(tab) == "Rp95.000"

  tab.click("Start empty")
  tab.click("Keep mine")
  expect tab.is_disabled(undo_button) and tab.count(css(".toast")) == 0
  tab.reload()
  expect stored(tab) == own

  tab.click("Start empty")
  tab.click("Replace")
  expect stored(tab) == Basket.empty()
  tab.click(undo_button)
  expect stored(tab) == own
}

// Some of these have only shops, or only vouchers.
fn own_basket(seed: Int) -> Basket {
  drawn = random_basket(u32(seed), max_items: 2, max_vouchers: 2)
  [drawn, Basket(drawn.shops, [], []), Basket([], [], Example.payday.basket().vouchers[1..])][seed
    % 3]
}

// The buttons are found on the page, so one that's added later is tried too.
test "no one press at the top of the page changes what she has entered" {
  own = own_basket(each(0..9))
  tab = open_with(own)
  buttons = ".actions button:enabled"
  labels = tab.texts(css(buttons))
  expect labels.has("Start empty")
  for label in labels {
    tab.click(css(buttons, text: label))
    tab.reload()
    expect stored(tab) == own
  }
}

test "an example replaces anything that she has entered only once she agrees" {
  seed = each(0..9)
  own = own_basket(seed)
  example = Example.all[seed / 3 % Example.all.size]
  tab = open_with(own)
  for (answer, kept) in [("Keep mine", own), ("Replace", example.basket())] {
    tab.click("Examples")
    tab.click(example.title)
    expect stored(tab) == own
    tab.click(answer)
    expect stored(tab) == kept
  }
}

test "an example opens at once over another, or over nothing" {
  before = each(Basket.empty(), Example.lebaran.basket(), Example.harbolnas.basket())
  tab = open_with(before)
  tab.click("Examples")
  tab.click("Payday skincare")
  expect stored(tab) == Example.payday.basket()
}

test "Start empty doesn't ask over an unchanged example" {
  tab = open_with(Example.all[each(0..Example.all.size)].basket())
  tab.click("Start empty")
  expect stored(tab) == Basket.empty()
}

fn stored(tab: BrowserTab) -> Basket? { json.try_decode<Basket>(try tab.stored(:local, "basket")) }
