# Tumpuk

Tumpuk is a checkout calculator for holiday sales, and its name is Indonesian for "stack". You enter a
small basket and the vouchers that you hold. The page tries every allowed combination, as one order or
two, and draws each order's price stepping down to what you pay. It also tells you when buying a little
more would cost less, and why each unused voucher was left out.

It's a web page with no server, written in Stet. Stet's pages are experimental, and this one has been
tried only in Chromium.

## Try it

You need Stet, and Node 22.15 or later. Run this in the project's folder, and open
http://127.0.0.1:8080.

    stet run --watch

The page opens on an example, and **Examples** has three more. To enter a basket of your own:

1. Press **Start empty**.
2. Press **Add shop**. Type `Toko` for its name and `10.000` for its shipping, and press **Save**.
3. Press Toko's **Add item**, and save a `Shirt` at `100.000`. Add `Shoes` at `150.000` in the same way.
4. Press **Add voucher**. Type `Diskon` for its name, `20` for **Percent**, `25.000` for **Up to** and
   `100.000` for **Minimum spend**, and save it.
5. Add a second voucher, `Hemat`. Press **A fixed amount**, type `20.000` for **Amount** and `100.000`
   for **Minimum spend**, and save it.

The page says that the least you can pay is **Rp225.000**, and goes on "Split it into two orders. That's
Rp10.000 less than the best single order." An order takes just one discount, so it's worth paying the
shipping twice to use both:

| Order | Goods | Shipping | Voucher | Pay now |
|-|-|-|-|-|
| Shoes, with Diskon | Rp150.000 | Rp10.000 | −Rp25.000 | Rp135.000 |
| Shirt, with Hemat | Rp100.000 | Rp10.000 | −Rp20.000 | Rp90.000 |

Now click the Shirt's name, and change its price to `95.000`. That's too little for either voucher, so
you pay Rp230.000, and a tip says "Add Rp5.000 at Toko, and pay Rp5.000 less".

## What's proved, and what's only tested

Stet's prover has shown, for every basket, that each plan on offer keeps the vouchers' terms, that none
is cheaper than the one that's called cheapest, and that its total is exact. It has also shown that the
receipts, the reasons and the tips are true, and that an edit loses nothing but what it was made on.
Below, each rule that's proved says so and names its files. Take the others as only tested.

The proofs have four gaps in common, and these are only tested:

- Reading what's typed, saving, and all that the page draws. That includes showing credit apart from the
  saving, showing the answer for today's basket, and that the search always finishes without a panic.
- Which of a list's items share a discount that comes before its voucher. A cashback's credit can depend
  on that, and so can a minimum "after all discounts". The proofs take those two figures as they're found.
- Whether the basket has room for a top-up.
- Which edits are accepted, except where a proved rule says when one is refused.

The tests also check that the claims mean what the rules say. On random baskets, half of them with lists,
they compare the search, the reasons and a tip's credit and sentences with a slow model that shares no
logic with the page. They compare the top-ups with trying prices one by one at tiny amounts, and with
chosen prices at a real sale's. Page tests read back answers that were worked out by hand, and try the
forms, Undo, two tabs, random runs of changes behind an open form, a phone's width and the largest basket.

## The rules

### Rules that always hold

These are the brief's. All four are proved, in `promises`, `plans`, `bill`, `stages`, `vouchers` and `ways`.

- **No voucher is used twice, or with one that it excludes.** A plan buys exactly the basket, and uses
  only vouchers that are switched on.
- **Each minimum spend is met at the stage that its terms give.**
- **A total is exact, in whole rupiah.** It's the goods and the shipping, less the vouchers. Each voucher
  gives the most whole rupiah that its terms allow, no price goes below zero, and the sums don't overflow.
- **Store credit is never counted as money.** An order costs the same with or without its cashback, and
  the saving is what one order with no vouchers would cost, less what's paid. The page always shows the
  credit apart from the saving, which is only tested.

The brief leaves a marketplace's details open, so the other rules are the page's own choices.

### Prices

- A shop's shipping is a fixed fee, which is paid on each order that has something from it.
- An order takes one voucher for each shop, one discount, one shipping voucher and one cashback, which
  apply in that order. A percentage is whole, and its result is rounded down to a rupiah.
- A minimum is tested at listed prices, after shop vouchers, or after all discounts, but never after its
  own voucher. Only the items that the voucher covers count, which for a shop voucher are that shop's at
  most. Shipping never counts.
- Even with no minimum, a voucher needs a covered item in its order. It's worked out on what's left of
  those items' price, which with no list is the whole price at its stage. It never counts, takes off or
  earns more than their listed price. A shipping voucher instead pays only the fees of shops that have a
  covered item, and never pays for goods. This is proved, in `promises` and `stages`.
- To find what's left, each shop voucher, and then the discount, is shared among the items that it covers
  in its order, in proportion to their prices just before it came off. A share is rounded up, but never to
  more than the voucher would take off those items alone. It's proved, in `shares` and `parcels`, that a
  share is less than a rupiah from exact, and that items which a shop voucher doesn't cover get none. How
  far the rounding adds up over several vouchers is only tested.
- A share is rounded once for a group of items, and not piece by piece.
  - A later voucher's list divides a shop voucher's items into two groups, and the group with the item
    that was entered last gets what the other leaves. So with Rp100 off three items of one price, a list
    of just the first has Rp34 of it, and a list of just the last has Rp33.
  - For the discount, a list's items that it covers are one group, and the list's others are another.
    Rounding never leaves the first more than all the discount's items have, or the list more than the
    whole order has.
- Rounding can make an unused voucher cost a rupiah or so of credit, and its reason then says so. It costs
  the tips nothing, since a dearer top-up never lowers a total or a spend by even a rupiah.

### Plans and receipts

- The best plan pays the least now. Ties go to more store credit, then to one order, then to fewer
  vouchers. No checkout of one or two orders that keeps the terms pays less, and it never costs more than
  using no vouchers. This is proved, in `terms`, `ranking` and `ways`.
- The tabs have the best single order and the best split, whenever both are possible. A third appears
  just when paying more now would earn more than the difference in credit. This is proved, in `ways`.
- Each order has a receipt, and they add up to the plan's total and credit. It lists its items and
  vouchers once, with their counts and amounts, and the vouchers take the full price down to what's paid
  in the order that they apply. A voucher with a list names all the order's items that it doesn't cover,
  including other shops'. This is proved, in `receipt` and `ways`. The prices in between, which receipt
  comes first, and the shipping that a split adds are only tested.
- On a receipt, a voucher with a list gives the spend that counted, even with no minimum.
- Every unused voucher that's switched on has a true reason for each order, as that order stands. If
  several are true, only one is given. "Would gain nothing" means that it could be used, and would change
  neither the total nor the credit. This is proved, in `leftovers`.

### Lists and exclusions

- A voucher applies to **All items**, **Only these** or **All but these**. A list is picked from your
  items, or from its own shop's for a shop voucher, and can't be saved with nothing picked.
- A saved list follows an item through a change of name, price or quantity. An item leaves every list when
  it's removed, and its old shop's vouchers' lists when it moves. The voucher goes on covering the same
  ones among the rest, so an emptied "All but these" becomes "All items", and an emptied "Only these"
  covers nothing. A new item is on no list. This is proved, in `edits` and `upkeep`.
- An exclusion names other vouchers, and holds whichever of the two it's printed on. It covers one order,
  or both if its terms say so, and that choice is one for all of a voucher's exclusions.
- If the way on show has two vouchers in separate orders and either excludes the other, a note names the
  pair once. It starts with a voucher that has the exclusion, which is the one to edit if the terms forbid
  using both at all. That just those pairs are named, and in that way, is proved in `kept_apart`.

### A second of the same voucher

- **I have another** adds a voucher at the end, switched on, with the first's terms and list, and a name
  that no other has. It excludes, and is excluded by, the same vouchers as the first, but the two can
  always go on separate orders. The other vouchers keep their terms. It's refused just when there are 8
  already, or the first has changed since you saw it. This is proved, in `another`.
- Adding another never raises the least that you can pay. Removing it straight away gives back the same
  basket, unless the saved text had an exclusion of a voucher that's gone. Both are proved, in `another`.
  That Undo gives it back is only tested, and so is that the page says why it's refused.
- The new one is edited, switched off and removed by itself. If only one of the two is needed, the plan
  may use either.
- A third copy isn't kept apart from the one that it was copied from, even if the first two exclude each
  other. For "one per customer", add that exclusion yourself, with "even in separate orders".
- The new name ends in " (2)", or in the lowest higher number that gives a name which no voucher has,
  letter for letter. That replaces an ending of a space and digits in round brackets. The part before it
  is shortened to fit the form's 24 characters, where most emoji count as two. The cut never splits a
  letter or an emoji, or leaves a space at its end.

### Tips

A tip is for one shop. It offers a *new item* that you haven't listed, one more of a listed item, or both.
It's only given if it lowers the money that's paid now, and top-ups of two or more items aren't looked for.
These rules are proved, in `tips`, `tip_truth`, `tip_promises` and `top_up`:

- **A tip comes true.** Add either item, and you pay exactly the total that it gives, which is below
  today's by the amount that it says.
- **No new item is missed.** If one would lower the total at any price, its shop has a tip. That names the
  least price which gives the lowest total.
- **It suggests its shop's best listed item,** of those that there's room for one more of. If a voucher
  with a list is on, every shop where such an item helps has a tip, even if no new item does. Tips are
  ordered by the lowest total that each offers.
- **Every price in its range lowers the total.** The range has just the prices that pay with the tip's own
  split and vouchers, so another price may lower the total too, but never below the tip's. Take Rp100.000
  of goods with Rp20.000 of shipping, free shipping from Rp105.000, and Rp10.000 off from Rp118.000. The
  range is Rp5.000 to Rp19.999, though an item of Rp29.999 still saves Rp1.
- **It "brings in" just the vouchers that the cheapest plan newly uses,** apart from cashback, if the
  basket has room for the new item.
- **It names the lists that its figures depend on.** A new item is on no list, so "All but these" covers
  it and "Only these" doesn't. The tip names each such voucher that's on, even if its list is empty, apart
  from another shop's own.
- **It says "two orders" just when no single order gives its total,** for the new item at its price and
  for the listed item, each by itself. Another price in its range may need more or fewer orders.
- **It says when store credit falls or rises,** for each of the two items, and warns just when the fall is
  more than that item saves. Its figures are the cheapest plan's before and after, even if that's a split
  which ties with one order.
- **A full basket still gets its tips,** with the prices and the number of orders that they'd have if there
  were room for a new item. They give no credit figure for that item, and say that credit may change just
  when a cashback voucher is on.

The rest of a tip is only tested:

- A full basket's tip says that there's no room for a new item. Where plans tie, it may "bring in"
  other vouchers than it would with room.
- A tip that has only a listed item names no lists.
- Credit has no say in which tips and items are offered.
- Its cost includes the shop's shipping if you aren't buying there yet. Any shipping that a split adds
  isn't shown, but comes out of what it "unlocks".
- Without lists, no listed item helps at a shop that has no tip.
- Its sentences say all that its total depends on.

### Entering and changing the basket

- Click a name to edit or remove it. Set an item's quantity to 0 if you'd only buy it as a top-up, and
  switch off a voucher that has run out.
- An amount can be typed as `150000`, `150.000`, `150rb` or `1,5jt`. The first two may end in `,-`, or
  from 1.000 up in `,00`. `150,00` is refused, since it may be a slip for `150,000`.
- An edit loses nothing but the entry that it was made on, and that only if it hasn't changed since you
  saw it. A shop does take its items and vouchers with it, and a voucher the exclusions that name it. An
  edit that's refused changes nothing. After one that's accepted, a saved entry is there as its form sent
  it, and a removed one is gone. This is proved, in `edits`. That a changed entry keeps its place, and that
  each form and button passes on the entry that you saw, are only tested.
- **Start empty** and the examples ask before they replace anything that you've entered, and wait for a
  yes. This is proved, in `app`, on Stet's experimental model of a page. Telling your own basket from an
  example is only tested.
- Everything is kept in your browser. **Undo** takes back changes, until you reload or change the basket
  in another tab. Removing a shop doesn't ask first, so after a reload it's gone for good.
- If the saved basket can't be read, the page says so and shows an example, until you change or replace
  that. The unread text is then kept in the browser's storage, under `basket.unread`.

### Changes behind an open form

Another tab, an example or Undo can change the basket while a form is open. What you've typed is kept.

- If the form's own entry is changed or replaced, the form won't save over it or remove it. If it's only
  removed, saving puts it back as a new entry.
- The shop, items and vouchers that you've picked never pass to other entries. Each that a form sends has
  the name and the figures that it had when you picked it. A voucher isn't sent while a pick that it uses
  has changed, and leaves out only picks that were removed or that its shop doesn't sell. This is proved,
  in `picks`, `drafts` and `voucher_draft`. That the pickers record what you chose or left out is only
  tested. That a form is read against the newest saved basket, even before its tab has heard of it, is
  neither proved nor tested.
- A pick whose entry is removed is dropped. A list with nothing left isn't saved, and a shop that's gone
  is refused.
- A pick stays through a change of quantity, of a voucher's switch, or of its list or exclusions.
- After any other change, the page can't tell an edit from a replacement. That's a change of name, price,
  fee, shop or terms, or of its shop's name. The form drops the pick and names it, and won't save until
  you've picked again there, or pressed **Leave out** under a list. It does the same if a removed entry
  comes back. An entry that's replaced in one step by its exact double counts as the same one.

### Limits

- There's room for 5 shops, 12 items and 8 vouchers, and for 1,024 ways to split the basket. That's ten
  different things, or more pieces of fewer things. These limits, and the basket's ids and lists, are
  checked on every change and when it's read from storage.
- At those limits an answer took under half a second on a desktop machine, and the top-ups up to a second
  more. With a list on every voucher, that was up to a second, and three or four more.
- A listed item isn't suggested if there's no room for one more of it, and nothing says that a tip was
  hidden.
- Two items of one name in one shop look the same in a voucher's picker and on its card.
- In high contrast mode the bars of each order and of a tip are blank, though their figures can be read.
- On a screen 320 pixels wide, a receipt clips a shop's name of 39 unbroken characters.

## The code

    stet test           # runs the tests, which takes a few minutes
    stet prove          # proves the claims
    stet release        # writes the site to site/dist

Everything is in site/src. These files have the rules, and no vars or views.

| Files | What they hold |
|-|-|
| rupiah, vouchers, basket, examples | What the shopper enters, and baskets to start from |
| edits, upkeep | The parts of `basket` that change it, and keep its lists and exclusions in step |
| another, numbering | "I have another", with what it promises and the new voucher's name |
| shares, parcels, bill, stages, restacking | What an order costs, and how its vouchers are shared |
| plans, promises, terms | Which plans are allowed |
| choices, stacks, stacking, ranking, search | The search for the best plan |
| new_item_in_order, dearer, opening, top_up | The search for a top-up |
| tips, one_order, credit_news | Building a tip |
| tip_truth, new_item_in_basket, tip_promises | What a true tip is, and what that promises the shopper |
| ways, receipt, leftovers, kept_apart, wording | The answer, ready to draw |
| picks, drafts, voucher_draft | Reading the forms |

`session` and `editor` hold the state, and the views start at `app`.

A test goes beside the module that it tests, and a page test beside the view that it reads. So a tip's page
tests are all in tip_cards.tests, and those of a voucher's card are in voucher_panel.tests. Four files have
no module of their own.

| File | What it holds |
|-|-|
| open_forms.tests | Every test of a change behind an open form |
| samples.tests | The shops, items, vouchers and baskets that several tests share |
| helpers.tests | The steps that several page tests take, and what they read back |
| model.tests | The slow model, and random baskets |

The page uses Stet's look, icons, dialog, menus, tabs, toasts, MultiSelect and undo. It leaves out
extra/data_table, since its lists are receipts and tickets, with no columns to sort or filter. It has no
tooltips either, since every figure is written out where a phone can show it.
