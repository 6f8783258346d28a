import ./examples { Example }
import ./order_card { OrderCard }
import ./receipt { receipts_for }
import ./search { cheapest }

view Page() {
  basket = Example.harbolnas.basket()

  <main class="flow">
    <h1>"Tumpuk"</h1>
    for i, receipt in receipts_for(cheapest(basket), basket) key i {
      <OrderCard title="Order {i + 1}" receipt={receipt}/>
    }
  </main>
}
