# Reviews

## 2027-01-09, at 608d90b

I found two small bugs, both of which need a second tab, and no wrong sum.

### What I tried

All of it was on a release build in Chromium.

- About 1,270 random baskets, with lists, exclusions and prices up to Rp999.999.999, against a model
  written apart from the program. I compared the totals, savings, credit and some 270 tips, then pressed
  **I have another**, compared the totals again, and pressed Undo. They all agreed.
- The ticket's cases, odd names and amounts, double presses, the pickers by mouse and keyboard, and a
  phone's width.
- Two tabs with a form open, a basket saved before there were lists, damaged text and full storage.
- The largest baskets, with lists. Each answer took half a second or less, and tips about two more.
- Tips for about 780 full baskets. Three named other vouchers than they do when there's room. The two
  that I followed up were ties between equally cheap plans.

### Bugs

**1. An exclusion that's picked in an open form passes to a voucher that she never picked.**

- Input: Toko has shipping of Rp10.000 and one Shirt at Rp100.000. The only voucher is the cashback Koin,
  of Rp5.000. In one tab, start a new discount Diskon of 20%, and pick Koin under "Can't be used with".
  In a second tab, remove Koin, and add the shipping voucher Ongkir, of 100%. Save in the first tab.
- Right answer: Diskon excludes nothing and she pays Rp80.000, or else the form refuses to save. Koin is
  gone, and she never picked Ongkir. The page does give Rp80.000 if Diskon is saved first.
- What it did: the form's pick turned into Ongkir, and it saved with no warning. Diskon's card says "Not
  in an order with Ongkir", and the least that she can pay is given as Rp90.000. The same happens if the
  second tab's new voucher comes from **I have another**.

**2. An item that's picked in an open form passes to another item when the basket is replaced.**

- Input: on the Harbolnas example, start a new voucher Baru of 20%, choose "Only these", and pick Batik
  shirt. In a second tab, open the example Payday skincare. Save in the first tab.
- Right answer: the pick is dropped and the form asks for an item, as it does when the second tab removes
  the picked item. README.md says that an item leaves every list when it's removed, and that a new item
  is on no list.
- What it did: it saved Baru as "Only on Sunscreen", with no warning.

### For the owner to decide

The page does each of these as README.md describes, but they could cost a shopper something.

- **Should a third copy keep to "one per customer"?** In the ticket's case 1, make Diskon exclude
  Diskon (2) even in separate orders, and she pays Rp235.000. Press Diskon's **I have another**, and the
  page promises Rp225.000, with Diskon on one order and Diskon (3) on the other, and no note. A
  marketplace that allows just one of them would refuse that.
- **Should a full basket still get a tip for a listed item?** Take a Shirt at Rp90.000, Socks at Rp15.000
  with quantity 0, and Rp30.000 off from Rp100.000 on only those two. With eight other things in the
  basket, a tip says that the Socks save Rp15.000. With nine there's no tip, and nothing says that the
  limit hid one.
- **Should a top-up still be just one item, now that pairs of vouchers are easy to enter?** With two Cakes
  at Rp95.000 and two vouchers for Rp20.000 off from Rp100.000, she pays Rp170.000 and has no tip. Two
  items at Rp5.000 make it Rp160.000.
- **Should removing a shop ask first?** One press takes its items and vouchers too, and after a reload
  Undo can't bring them back.
- **Should a tip show the shipping that a split adds?** In the ticket's case 5, it says "Costs Rp5.000"
  and "Unlocks Rp20.000" of a Rp30.000 voucher. The total is right, but the tip doesn't mention the
  second order, or its Rp10.000 of shipping.
