import ./examples { Example }
import ./search { cheapest }

test "a receipt steps down from the full price, and keeps the cashback apart" {
  basket = Example.harbolnas.basket()
  [batik, coffee] = receipts_for(cheapest(basket), basket) else panic("expected two orders")
  expect batik.lines.map(it => (it.item.name, it.count))
    == [("Batik shirt", 1), ("Selendang scarf", 1)]
  expect batik.steps.map(it => (it.voucher.name, it.worth, it.spend)) == [
    ("Laras 40rb", 40_000, 254_000), ("Mega 12.12", 50_000, 214_000),
    ("Gratis Ongkir", 12_000, 164_000),
  ]
  expect List.filled_by(4, i => batik.price_after(i)) == [266_000, 226_000, 176_000, 164_000]
  expect coffee.steps.map(it => it.voucher.name) == ["Flash Sale"]
  expect (coffee.bill.paid(), coffee.cashback?.worth) == (131_000, 9760)
  expect coffee.order.stack.map(it => it.id) == [4, 6]
}

test "a single order has one receipt, and an empty basket has none" {
  basket = Example.payday.basket()
  expect receipts_for(cheapest(basket), basket).size == 1
  expect receipts_for(cheapest(Basket.empty()), Basket.empty()) == []
}
