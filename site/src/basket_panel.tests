import test_tabs { css, open_tab }
import ./basket { Basket }
import ./helpers { open_with, paid, undo_button }

with test_tabs

test "each shop lists its shipping and its own items" {
  tab = open_tab("/")
  expect tab.texts(css(".shop .heading small"))
    == ["Shipping Rp12.000 an order", "Shipping Rp9.000 an order"]
  expect tab.texts(css(`[aria-label="Dapur Nusa"] .item small`))
    == ["Rp71.000", "Rp12.500 · only as a top-up"]
  expect tab.texts(css(".stepper .amount")) == ["1", "1", "2", "0"]
  expect tab.texts(css("#basket-title small")) == ["4 pieces"]
}

test "the answer follows the quantities" {
  tab = open_tab("/")
  expect tab.is_disabled("One less Keripik tempe")
  for _ in 0..2 { tab.click("One less Gayo coffee") }
  expect paid(tab) == "Rp164.000"
  tab.click("One more Keripik tempe")

  // The chips cost 12.500, and all but 1.000 of the two shops' shipping is covered.
  expect paid(tab) == "Rp177.500"
}

test "a quantity that would make too many splits is refused, and the page says why" {
  chips = Item { id: 1, shop: 1, name: "Chips", price: 1000, quantity: 31 }
  tab = open_with(
    Basket(
      [Shop { id: 1, name: "Warung", shipping: 0 }],
      [chips, Item { ..chips, id: 2, name: "Nuts" }],
      [],
    )
  )
  tab.click("One more Nuts")
  expect tab.has_text(css(".toast"), "too many ways to split")
  expect paid(tab) == "Rp62.000" and tab.is_disabled(undo_button)
}

test "two quick presses both count, and neither is taken for an edit that's out of date" {
  tab = open_tab("/")
  tab.double_click("One more Gayo coffee")
  expect tab.texts(css(".stepper .amount")) == ["1", "1", "4", "0"]
  expect tab.count(css(".toast")) == 0
}
