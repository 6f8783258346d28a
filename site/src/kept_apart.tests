import test_tabs { BrowserTab, css, open_tab }
import ./basket { Basket, Item, Shop }
import ./helpers { open_with, paid }
import ./samples { cake, diskon, ongkir, toko }

with test_tabs

const toko_15 = Voucher {
  ..diskon,
  id: 2,
  name: "Toko 15rb",
  kind: :shop(1),
  reward: :flat(15_000),
}

fn two_cakes(held: [Voucher]) -> BrowserTab {
  cakes = Item { ..cake, price: 100_000, quantity: 2 }
  open_with(Basket([Shop { ..toko, shipping: 5000 }], [cakes], held))
}

fn notes(tab: BrowserTab) -> List<Text> { tab.texts(css(".orders .kept-apart")) }

fn note(voucher: Str, excluded: Str) -> Text {
  "{voucher} and {excluded} can't share an order. If the terms forbid using both at all, "
    + "edit the voucher {voucher} and choose “even in separate orders”."
}

test "a split that leans on an exclusion says so, and which voucher to edit" {
  tab = two_cakes([Voucher { ..diskon, excludes: [2] }, toko_15])
  expect paid(tab) == "Rp175.000" and notes(tab) == [note("Diskon", "Toko 15rb")]
  tab.click(css(".title", text: "One order"))
  expect tab.texts(css(".total .amount")) == ["Rp185.000"] and notes(tab) == []

  other = two_cakes([diskon, Voucher { ..toko_15, excludes: [1] }])
  expect notes(other) == [note("Toko 15rb", "Diskon")]
}

test "two vouchers that exclude each other have one note" {
  tab = two_cakes([Voucher { ..diskon, excludes: [2] }, Voucher { ..toko_15, excludes: [1] }])
  expect notes(tab) == [note("Toko 15rb", "Diskon")]
}

test "once she does as the note says, no way uses both and none has a note" {
  tab = two_cakes([Voucher { ..diskon, excludes: [2] }, toko_15])
  tab.click("Edit Diskon")
  tab.type("How far that goes", "even in separate orders")
  tab.click("Save")
  expect tab.texts(css("[role=tab] b")) == ["Rp185.000", "Rp190.000"]
  expect tab.texts(css(".order h3")) == ["Your order"] and notes(tab) == []
  tab.click(css(".title", text: "Two orders"))
  expect tab.count(css(".order")) == 2 and notes(tab) == []
}

test "each pair has its own note, on a way that isn't the cheapest too" {
  small = Voucher { ..diskon, reward: :flat(3000), excludes: [2, 3] }
  tab = two_cakes([small, toko_15, Voucher { ..ongkir, reward: :flat(1000) }])
  expect tab.texts(css("[role=tab] b")) == ["Rp189.000", "Rp191.000"] and notes(tab) == []
  tab.click(css(".title", text: "Two orders"))
  expect notes(tab) == [note("Diskon", "Toko 15rb"), note("Diskon", "Ongkir")]
}

test "the first example has a note for just the pair that excludes" {
  expect notes(open_tab("/")) == [note("Mega 12.12", "Koin Kembali")]
}
