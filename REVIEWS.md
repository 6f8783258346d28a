# Reviews

## 2027-01-09, at 608d90b

I found two small bugs, both of which need a second tab, and no wrong sum.

### What I tried

All of it was on a release build in Chromium.

- About 1,270 random baskets, with lists, exclusions and prices up to Rp999.999.999, against a model
  written apart from the program. I compared the totals, savings, credit and some 270 tips, then pressed
  **I have another**, compared the totals again, and pressed Undo. They all agreed.
- The ticket's cases, odd names and amounts, double presses, the pickers by mouse and keyboard, and a
  phone's width.
- Two tabs with a form open, a basket saved before there were lists, damaged text and full storage.
- The largest baskets, with lists. Each answer took half a second or less, and tips about two more.
- Tips for about 780 full baskets. Three named other vouchers than they do when there's room. The two
  that I followed up were ties between equally cheap plans.

### Bugs

**1. An exclusion that's picked in an open form passes to a voucher that she never picked.**

- Input: Toko has shipping of Rp10.000 and one Shirt at Rp100.000. The only voucher is the cashback Koin,
  of Rp5.000. In one tab, start a new discount Diskon of 20%, and pick Koin under "Can't be used with".
  In a second tab, remove Koin, and add the shipping voucher Ongkir, of 100%. Save in the first tab.
- Right answer: Diskon excludes nothing and she pays Rp80.000, or else the form refuses to save. Koin is
  gone, and she never picked Ongkir. The page does give Rp80.000 if Diskon is saved first.
- What it did: the form's pick turned into Ongkir, and it saved with no warning. Diskon's card says "Not
  in an order with Ongkir", and the least that she can pay is given as Rp90.000. The same happens if the
  second tab's new voucher comes from **I have another**.

**2. An item that's picked in an open form passes to another item when the basket is replaced.**

- Input: on the Harbolnas example, start a new voucher Baru of 20%, choose "Only these", and pick Batik
  shirt. In a second tab, open the example Payday skincare. Save in the first tab.
- Right answer: the pick is dropped and the form asks for an item, as it does when the second tab removes
  the picked item. README.md says that an item leaves every list when it's removed, and that a new item
  is on no list.
- What it did: it saved Baru as "Only on Sunscreen", with no warning.

### For the owner to decide

The page does each of these as README.md describes, but they could cost a shopper something.

- **Should a third copy keep to "one per customer"?** In the ticket's case 1, make Diskon exclude
  Diskon (2) even in separate orders, and she pays Rp235.000. Press Diskon's **I have another**, and the
  page promises Rp225.000, with Diskon on one order and Diskon (3) on the other, and no note. A
  marketplace that allows just one of them would refuse that.
- **Should a full basket still get a tip for a listed item?** Take a Shirt at Rp90.000, Socks at Rp15.000
  with quantity 0, and Rp30.000 off from Rp100.000 on only those two. With eight other things in the
  basket, a tip says that the Socks save Rp15.000. With nine there's no tip, and nothing says that the
  limit hid one.
- **Should a top-up still be just one item, now that pairs of vouchers are easy to enter?** With two Cakes
  at Rp95.000 and two vouchers for Rp20.000 off from Rp100.000, she pays Rp170.000 and has no tip. Two
  items at Rp5.000 make it Rp160.000.
- **Should removing a shop ask first?** One press takes its items and vouchers too, and after a reload
  Undo can't bring them back.
- **Should a tip show the shipping that a split adds?** In the ticket's case 5, it says "Costs Rp5.000"
  and "Unlocks Rp20.000" of a Rp30.000 voucher. The total is right, but the tip doesn't mention the
  second order, or its Rp10.000 of shipping.

## 2027-01-09, a second look, at b54253c

I found two more bugs, and no wrong sum. One is a tip that promises too much, and the other is like the
two above. The code hasn't changed since that review, so its bugs and questions are still open.

### What I tried

All of it was on a release build in Chromium, and on what the first review doesn't mention.

- 1,000 random baskets, on each of the answer's tabs, against a model written from README.md. I compared
  the receipts' lines and spends, the bars' figures and heights, the number of notes, the cards' "Order 1"
  labels and about 2,500 reasons. They all agreed. None had the reason "would earn less store credit".
- About 500 random edits through the forms and buttons, in eight runs, each undone step by step to its start.
- A toast's Undo while a form is open, and a shop that's replaced while a form names it.
- Coming back by Back, or to a frozen tab, after another tab's change. Also storage that's denied or
  cleared, and a tips worker that won't load.
- Double taps on Edit, Save and a tip's button, Enter held down, and Escape, Tab and Enter in the pickers.
- Thirty presses in a row on a large basket, which left no backlog of tips. With the processor slowed six
  times, its answer took under a second.
- Long unbroken names from 320 pixels wide, a phone on its side, dark mode and high contrast. At 320, a
  shop's name of 39 unbroken characters is clipped on a receipt, which I don't count.

### Bugs

**3. A tip says that "any item" in its range lowers the total, but her own top-up in that range raises it.**

- Input: Toko has shipping of Rp20.000, one Shirt at Rp100.000, and Socks at Rp10.000 with quantity 0. The
  discount Fashion is 20%, on only Shirt and Socks. The shipping voucher Ongkir is 100%, from Rp90.000
  after all discounts. She pays Rp100.000. Read the tip, and press the Socks' **+**.
- Right answer: the tip says that it's only for an item that Fashion doesn't cover, or in some other way
  leaves the Socks out. README.md takes a tip's new item to be on no list, but the page never says so
  here. It does give such a condition for an "All but these" voucher.
- What it did: the tip was "Add Rp10.000 at Toko, and pay Rp10.000 less. That brings in Fashion. Any item
  from Rp10.000 to Rp19.999 lowers the total", with no condition. The Socks are from Toko, at just that
  price, and with them she pays Rp108.000, which is Rp8.000 more. A new item at Rp10.000 does give the
  promised Rp90.000, so the figures are right and the words aren't.

**4. The shop that's chosen in an open form passes to a shop that she never chose.**

- Input: there are two shops, Toko and then Warung. In one tab, press Warung's **Add item**, and type Tea
  at Rp30.000. In a second tab, remove Warung, and add the shop Apotek with shipping of Rp40.000. Save in
  the first tab.
- Right answer: the form refuses with "That shop is no longer in the basket", as it does if she saves
  before Apotek is added.
- What it did: the form's shop turned into Apotek, and it saved with no warning. The total then has
  Apotek's shipping. A shop voucher's form does the same: one that was started for Batik Laras is saved
  for Melati Glow, if the second tab opens Payday skincare.

**Bugs 2 and 4 don't need a second tab.** A toast's Undo can be pressed while a form is open. From the
Harbolnas example, open Payday skincare, and start a voucher with "Only these" and Sunscreen. Press the
toast's Undo before it goes, and then Save. The card says "Only on Batik shirt". In the same way, an item
that was started for Melati Glow is saved at Batik Laras.

### For the owner to decide

- **Should two items of one name in one shop be told apart?** With a Shirt at Rp100.000 and another at
  Rp70.000, a voucher's picker offers "Shirt" and "Shirt", with no price. She could list the wrong one,
  and the card would read the same.
- **Should the bars show in high contrast mode?** With forced colors, the bars of each order and of the
  tip are blank. Their figures can still be read.
