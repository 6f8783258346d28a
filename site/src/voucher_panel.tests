import test_tabs { css, open_tab }
import ./helpers { open_example, paid }

with test_tabs

test "a ticket gives its voucher's terms" {
  tab = open_example("Lebaran hampers")
  expect tab.texts(css(".ticket .reward")) == [
    "Rp15.000 off",
    "20% off, up to Rp90.000",
    "Rp20.000 off shipping",
    "10% back as credit, up to Rp35.000",
  ]
  expect tab.texts(css(".ticket .terms small")) == [
    "Min. Rp200.000 at Kue Bu Ratna",
    "Min. Rp500.000 after shop vouchers",
    "Min. Rp100.000 at listed prices",
    "Min. Rp200.000 at listed prices",
    "Not with Ongkir Mudik, even in separate orders",
  ]
}

test "a ticket says which of the orders on show it goes on" {
  tab = open_tab("/")
  expect tab.texts(css(".where"))
    == ["Order 1", "Unused", "Order 1", "Order 2", "Order 1", "Order 2"]
  tab.click(css(".title", text: "One order"))
  expect tab.texts(css(".where")) == ["Used", "Unused", "Used", "Unused", "Used", "Unused"]
}

test "a voucher that has run out is switched off, and the plan does without it" {
  tab = open_tab("/")
  tab.click("Flash Sale is available")
  expect paid(tab) == "Rp307.000" and tab.texts(css(".where"))[3] == "Off"
  tab.click("Flash Sale is available")
  expect paid(tab) == "Rp295.000"
}
