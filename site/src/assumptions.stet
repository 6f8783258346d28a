// Marketplaces differ, so the page says which rules it works by.

pub view Assumptions() {
  <footer>
    <h2>"How it's worked out"</h2>
    <ul class="bare">
      <li>
        <b>"One of each kind. "</b>
        "An order takes one voucher for each shop, then one discount, one shipping voucher and one "
        "cashback. No voucher goes on both orders."
      </li>
      <li>
        <b>"Every split is tried. "</b>
        "Each piece can go in either order, and a shop's shipping is paid on each order that it's in."
      </li>
      <li>
        <b>"A top-up is one item. "</b>
        "A tip never adds two or more, even where that would lower the total."
      </li>
      <li>
        <b>"Savings are shared. "</b>
        "Each shop voucher, and then the discount, is shared among the items that it covers, in "
        "proportion to their prices. A later voucher counts what's left of its own items. A share is "
        "rounded to a rupiah, and your marketplace may round it differently."
      </li>
      <li>
        <b>"Whole rupiah. "</b>
        "Percentages are rounded down, and shipping never counts toward a minimum spend."
      </li>
      <li>
        <b>"Check before you pay. "</b>
        "Your marketplace's rules may differ. What you enter here stays in this browser."
      </li>
    </ul>
  </footer>
}
