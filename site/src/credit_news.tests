import test_tabs { BrowserTab, css, open_tab, wait }
import ./basket { Basket, Item }
import ./helpers { add_new_item, open_with, paid, undo_button }
import ./rupiah { Price }
import ./samples { cake, diskon, koin, toko }
import ./vouchers { Voucher }

with test_tabs

const candle = Item { id: 2, shop: 1, name: "Candle", price: 8000, quantity: 0 }
const warning = "That's more than you save now."

// Whatever happens to her credit, the tip's money is the same.
fn open_tip(items: [Item], held: [Voucher]) -> BrowserTab {
  tab = open_with(Basket([toko], items, held))
  wait(1s)
  expect paid(tab) == "Rp95.000"
  expect tab.texts(css(".tip h2")) == ["Add Rp5.000 at Toko, and pay Rp15.000 less"]
  expect tab.texts(css(".scales .amount")) == ["Rp5.000", "Rp20.000", "Rp80.000"]
  tab
}

fn cashback_or_diskon(amount: Price) -> List<Voucher> {
  [
    Voucher { ..diskon, excludes: [2], reach: :both_orders },
    Voucher { ..koin, reward: :flat(amount), minimum: 50_000 },
  ]
}

fn tip_line(tab: BrowserTab) -> List<Text> { tab.texts(css(".words > .credit b")) }

fn item_line(tab: BrowserTab) -> List<Text> { tab.texts(css(".suggestion .credit b")) }

fn paid_and_credit(tab: BrowserTab) -> List<Text> { [paid(tab)] + tab.texts(css(".later .amount")) }

test "a tip warns when it loses more credit than it saves" {
  tab = open_tip([cake], cashback_or_diskon(40_000))
  expect tip_line(tab) == ["Store credit for later falls from Rp40.000 to Rp0. {warning}"]
  add_new_item(tab)
  expect paid_and_credit(tab) == ["Rp80.000", "Rp0"]
}

test "a fall that only equals the saving has no warning, and one rupiah more has" {
  expect tip_line(open_tip([cake], cashback_or_diskon(15_000)))
    == ["Store credit for later falls from Rp15.000 to Rp0."]
  expect tip_line(open_tip([cake], cashback_or_diskon(15_001)))
    == ["Store credit for later falls from Rp15.001 to Rp0. {warning}"]
}

test "a tip and its suggested item each have their own credit, and both come true" {
  tab = open_tip([cake, candle], [diskon, koin])
  expect tip_line(tab) == ["Store credit for later falls from Rp9.500 to Rp8.000."]
  expect item_line(tab) == ["Store credit for later falls from Rp9.500 to Rp8.300."]
  expect tab.texts(css(".tip .credit small"))
    == ["If you add a new item of Rp5.000:", "If you add 1 Candle:"]

  tab.click(css(".suggestion button", text: "Add 1 Candle, and pay Rp83.000"))
  expect paid_and_credit(tab) == ["Rp83.000", "Rp8.300"]
  tab.click(undo_button)
  wait(1s)
  add_new_item(tab)
  expect paid_and_credit(tab) == ["Rp80.000", "Rp8.000"]
}

test "a suggested item's fall is weighed against its own saving" {
  // The candle saves 12.000, where the tip saves 15.000.
  tab = open_tip([cake, candle], cashback_or_diskon(13_000))
  expect tip_line(tab) == ["Store credit for later falls from Rp13.000 to Rp0."]
  expect item_line(tab) == ["Store credit for later falls from Rp13.000 to Rp0. {warning}"]
}

test "a tip says when credit rises, and nothing when it stays the same" {
  flat = Voucher { ..koin, reward: :flat(10_000) }
  expect tip_line(open_tip([cake], [diskon, Voucher { ..flat, minimum: 100_000 }]))
    == ["Store credit for later rises from Rp0 to Rp10.000."]

  same = open_tip([cake, candle], [diskon, Voucher { ..flat, minimum: 50_000 }])
  expect not same.has_text(css(".tip"), "credit")

  // Only the candle reaches this minimum.
  tab = open_tip([cake, candle], [diskon, Voucher { ..flat, minimum: 103_000 }])
  expect tip_line(tab) == []
  expect item_line(tab) == ["Store credit for later rises from Rp0 to Rp10.000."]
}

test "with no room for a new item, a tip only says that credit may change, if a cashback is on" {
  spares = List.filled_by(11, i => Item { ..candle, id: i + 2, price: Price(8000 + i) })
  tab = open_tip([cake] + spares, [diskon, koin])
  expect tip_line(tab) == ["Your store credit for later may change."]
  expect item_line(tab) == ["Store credit for later falls from Rp9.500 to Rp8.300."]

  tab.click("Koin is available")
  wait(1s)
  expect tab.has_text(css(".tip"), "There's no room") and not tab.has_text(css(".tip"), "credit")
}

test "a tip starts from the cheapest plan's credit, whichever way is on show" {
  tab = open_tab("/")
  tab.click(css(".title", text: "One order"))
  wait(1s)

  // Koin Kembali gives 8% of the second order's goods, after 25.000 and then 15% have come off.
  expect tip_line(tab) == ["Store credit for later falls from Rp9.760 to Rp8.500."]
  expect item_line(tab) == ["Store credit for later falls from Rp9.760 to Rp8.806."]
}
