# Tumpuk

A checkout calculator for holiday sales. (*Tumpuk* is Indonesian for "stack".) Enter a small basket
and the vouchers that you hold. It tries every allowed combination, as one order or two, and draws
each order's price stepping down to what you pay. It also tells you when buying a little more would
cost less, and why each unused voucher was left out.

It's a web page with no server, written in Stet. Stet's pages are experimental, and this one has been
tried only in Chromium.

    stet run --watch    # serves it at http://127.0.0.1:8080 (needs Node 22.15 or later)
    stet test
    stet prove
    stet release        # writes the site to site/dist

## Using it

- It opens on an example. Change that, pick another from **Examples**, or **Start empty**. Both ask
  before they replace anything that you've entered.
- Add a shop with its shipping fee, then its items, then your vouchers. Click a name to edit or remove
  it. An amount can be typed as `150000`, `150.000`, `150rb` or `1,5jt`. The first two may end in
  `,-`, or from 1.000 up in `,00`. `150,00` is refused, since it may be a slip for `150,000`.
- A voucher applies to **All items**, **Only these** or **All but these**. A list is picked from your
  items, or from its own shop's for a shop voucher, and can't be saved with nothing picked.
- If you hold two of a voucher, press **I have another** on its card. The new one goes at the end,
  switched on, and from then on is edited, switched off and removed by itself.
- Set an item's quantity to 0 if you'd only buy it as a top-up. Switch off a voucher that has run out.
- The tabs compare the best single order with the best split. A third appears if paying more now would
  earn more than the difference in store credit.
- Everything is kept in your browser. **Undo** takes back changes, until you reload or change the
  basket in another tab.
- If the saved basket can't be read, the page says so and shows an example, until you change or replace
  that. The unread text is then kept in the browser's storage, under `basket.unread`.
- If an entry is changed or replaced while its form is open, the form won't save over it or remove it.
- The shop, items and vouchers that are picked in an open form never pass to other entries, whether
  another tab, an example or Undo changes the basket. What you've typed is kept.
  - A pick whose entry is removed is dropped. A list with nothing left isn't saved, and a shop that's
    gone is refused.
  - A pick stays through a change of quantity, of a voucher's switch, or of its list or exclusions.
  - **After any other change, the page can't tell an edit from a replacement.** That's a change of name,
    price, fee, shop or terms, or of its shop's name. The form drops the pick and names it, and won't save
    until you've picked again there, or pressed **Leave out** under a list. It does the same if a removed
    entry comes back. An entry that's replaced in one step by its exact double counts as the same one.

## The rules

The brief leaves a marketplace's details open, so these are the page's own choices.

- An order takes one voucher for each shop, one discount, one shipping voucher and one cashback, which
  apply in that order. A percentage is whole, and its result is rounded down to a rupiah.
- A minimum is tested at listed prices, after shop vouchers, or after all discounts, but never after its
  own voucher. Only the items that the voucher covers count, which for a shop voucher are that shop's
  at most. Shipping never counts. Even with no minimum, a voucher needs a covered item in its order.
- A voucher is worked out on what's left of its covered items' price, and never comes to more. A
  shipping voucher pays only the fees of shops that have a covered item in the order.
- To find what's left, each shop voucher, and then the discount, is shared among the items that it
  covers in its order, in proportion to their prices just before it came off.
- **A share is rounded up to a rupiah, but never to more than the voucher would take off those items
  alone.** So one that comes out whole is exact. It's rounded once for a group of items, and not piece by
  piece:
  - A later voucher's list divides a shop voucher's items into two groups, and the group with the item
    that was entered last gets what the other leaves. So with Rp100 off three items of one price, a list
    of just the first has Rp34 of it, and a list of just the last has Rp33.
  - For the discount, a list's items that it covers are one group, and the list's others are another.
    Rounding never leaves the first more than all the discount's items have, or the list more than the
    whole order has.
- That rounding costs the tips nothing. A dearer top-up never lowers a total or a spend by even a rupiah,
  so no tip is missed and no range stops short. It can make an unused voucher cost a rupiah or so of
  credit, and its reason then says that the order would earn less with it.
- A list follows an item through a change of name, price or quantity. An item leaves every list when
  it's removed, and its old shop's vouchers' lists when it moves. An emptied "All but these" becomes "All
  items", and an emptied "Only these" covers nothing. A new item is on no list.
- On a receipt, a voucher with a list gives the spend that counted, even with no minimum. It names all
  the order's items that it doesn't cover, including other shops' for a shop voucher.
- An exclusion names other vouchers, and holds whichever of the two it's printed on. It covers one
  order, or both if its terms say so, and that choice is one for all of a voucher's exclusions.
- **Another of a voucher has all the first's terms,** with its list and its exclusions. Any voucher that
  excludes the first comes to exclude the new one too, or the new one would get around that exclusion.
  The two don't exclude each other, so each can go on an order of its own. If only one of them is
  needed, the plan may use either.
- **A third copy isn't kept apart from the one that it was copied from,** even if the first two exclude
  each other. For "one per customer", add that exclusion yourself, with "even in separate orders".
- Adding another never raises the least that you can pay. Removing it straight away, or Undo, leaves the
  basket just as it was. With 8 vouchers nothing is added, and the page says why.
- The new one's name ends in " (2)", or in the lowest higher number that gives a name which no voucher
  has, letter for letter. That replaces an ending of a space and digits in round brackets. The part
  before it is shortened to fit the form's 24 characters, which are counted as the form counts them, so
  most emoji are two. The cut never splits a letter or an emoji, or leaves a space at its end.
- If the way on show uses two vouchers in separate orders and either excludes the other, a note by the
  orders names the pair, once. It says which voucher to edit if the terms forbid using both at all.
- A shop's shipping is a fixed fee, paid on each order that has something from it.
- The best plan pays the least now. Ties go to more store credit, then to one order, then to fewer
  vouchers. The saving is measured from one order with no vouchers.
- A top-up is one more item, and is suggested only if it lowers the money that's paid now. A shop's tip
  names the least price that gives the lowest total.
- A tip's new item is on no list, so "All but these" covers it and "Only these" doesn't. The tip names
  each such voucher that's on, apart from another shop's own, since its figures hold only if the real
  item is treated the same way. It does so even if a list is empty. A tip that has only a listed item
  names none.
- Where no new item helps but one more of a listed item does, the shop's tip has just that item, if the
  basket has room for it. Tips are ordered by the lowest total that each offers.
- A tip says that a total takes two orders just when no single order gives it, even in a full basket. It
  says so of a new item at the tip's price and of a suggested item, each by itself. Another price in its
  range may need more or fewer orders. If one order ties with two, the tip's credit is still that of the
  cheapest plan, which may be the split.
- A tip says if store credit falls or rises, from today's cheapest plan to the cheapest with an item at
  the tip's price. It warns if the fall is more than the tip saves. A listed item that it suggests has
  its own such line, under its button. Credit has no say in which tips and items are offered.
- **A tip's range promises that every price in it lowers the total, and not that no other price does.**
  It has just the prices that pay with the tip's own split and vouchers. A cheaper or a dearer item may
  bring in other vouchers and lower the total too, but never below the tip's. Take Rp100.000 of goods
  with Rp20.000 of shipping, free shipping from Rp105.000, and Rp10.000 off from Rp118.000. The range is
  Rp5.000 to Rp19.999, though an item of Rp29.999 still saves Rp1.
- A basket that's full still gets its tips, which say that there's no room to enter a new item. They
  give no credit figure for that item, but say that credit may change if any cashback voucher is on.
- There's room for 5 shops, 12 items and 8 vouchers, and for 1,024 ways to split the basket. That's ten
  different things, or more pieces of fewer things. At those limits an answer took under half a second
  on a desktop machine, and the top-ups up to a second more. With a list on every voucher, that was up
  to a second, and three or four more.

## What's proved

The rules below are proved for every basket, with four gaps that they share.

- The proofs are about the answers that are worked out. Reading what's typed, saving and drawing are only
  tested, and so is that the search always finishes.
- When a voucher with a list comes after a discount, finding which of its items share that discount is
  only tested. A cashback's credit can depend on that, and so can a minimum "after all discounts". The
  rules take those two figures as they're found.
- Whether the basket has room for a top-up is only tested.
- Which edits are accepted is only tested, except where a rule says when one is refused.

### Plans and prices

- **Every plan that's offered keeps the terms** (`promises.stet`, `ways.stet`). It buys exactly the
  basket, and uses only vouchers that are switched on. No voucher is used twice, or with one that it
  excludes. Each has a covered item in its order, and its minimum is met at its own stage.
- **No checkout of one or two orders that keeps the terms pays less than the one that's called
  cheapest** (`terms.stet`, `ways.stet`), and that one never costs more than using no vouchers.
- **Each tab has the best plan of its kind,** with ties settled as above (`ways.stet`, `ranking.stet`). A
  single order and a split are both offered whenever both are possible. A third plan is offered just when
  paying more would earn more than the difference in credit.
- **An order's total is exact** (`plans.stet`, `bill.stet`, `stages.stet`, `vouchers.stet`). It's the goods
  and the shipping, less the vouchers. Each voucher comes off the price at its stage, and gives the most
  whole rupiah that its terms allow. No price goes below zero, a shipping voucher never pays for goods,
  and the sums don't overflow.
- **A voucher never counts, takes off or earns more than the listed price of the items that it covers**
  (`promises.stet`, `stages.stet`). A shipping voucher instead comes off the fees of just those shops that
  have a covered item. A voucher with no list is worked out on the whole price at its stage.
- **A group of items' share of a voucher is less than a rupiah from its exact proportion** (`shares.stet`,
  `parcels.stet`). Items that a shop voucher doesn't cover get none of it. How far the rounding adds up
  over several vouchers is only tested.
- **Store credit is never money** (`promises.stet`, `ways.stet`). An order costs the same with or without
  its cashback voucher, and the saving is the full price less what's paid.

### Receipts and reasons

- **The receipts match the plan** (`receipt.stet`, `ways.stet`). There's one for each order, and they add
  up to the plan's total and credit. Each lists its order's items and vouchers once, with the right counts
  and amounts, and names just the items that a voucher doesn't cover. The vouchers come in the order that
  they apply, and take the full price down to the amount paid. The prices in between are only tested.
- **The notes name just the pairs that a plan keeps apart** (`kept_apart.stet`): two vouchers in separate
  orders, where either excludes the other. Each pair is named once, starting with a voucher that has the
  exclusion.
- **Each reason for leaving a voucher out is true** (`leftovers.stet`), and every unused voucher that's
  switched on has one for each order. "Would gain nothing" means that it could be used, and would change
  neither the total nor the credit. A reason is about the order as it stands, and if several are true,
  only one is given.

### Tips

- **A tip comes true** (`tip_promises.stet`, `tips.stet`, `top_up.stet`). Add one new item at its price, or
  the listed item that it suggests, and you pay exactly the total that it gives, which is below today's by
  the amount that it says. Every price in its range lowers the total.
- **A tip names the right vouchers** (`tips.stet`). Those that it "brings in" are just the ones that the
  cheapest plan newly uses, apart from cashback. Those that must accept the item are just the "All but
  these" vouchers that are on and apply at its shop, and those that mustn't cover it are just the "Only
  these" ones.
- **A tip says "two orders" just when no single order gives its total** (`one_order.stet`, `tips.stet`,
  `tip_promises.stet`), for a new item at its price and for the listed item that it suggests.
- **What a tip says of credit comes true** (`credit_news.stet`, `tips.stet`, `tip_promises.stet`). Its
  figures are the cheapest plan's credit before and after you add the item. It's silent just when they're
  equal, and warns just when the fall is more than the item saves.
- **If one new item at any price would lower the total, its shop has a tip that does at least as well**
  (`tip_promises.stet`). Top-ups of two or more items aren't looked for.
- **A tip suggests its shop's best listed item** (`tips.stet`), of those that there's room for one more of.
  If a voucher with a list is on, every shop where such an item lowers the total has a tip. The tips are
  in order of the lowest total that each offers.
- **In a full basket, a tip's prices are what they'd be if there were room for a new item** (`top_up.stet`,
  `new_item_in_basket.stet`), and so is whether it takes two orders. It gives no credit figure for that item, and
  says that credit may change just when a cashback voucher is on. Which vouchers it "brings in" is then
  neither proved nor tested.

### Changing the basket

- **An edit loses nothing but the entry that it was made on** (`basket.stet`), and that only if it hasn't
  changed since you saw it. A shop does take its items and vouchers with it, and a voucher the exclusions
  that name it. An edit that's refused changes nothing. After one that's accepted, a saved entry is there
  as its form sent it, and a removed one is gone.
- **A saved list follows its items** (`basket.stet`). It loses just those that are gone, or have left its
  voucher's shop, and the voucher goes on covering the same ones among the rest. A new item is on no saved
  list.
- **A form sends only what you picked** (`picks.stet`, `drafts.stet`, `voucher_draft.stet`). Each shop, item
  or voucher that it names is in the basket with the name and the figures that it had when you picked it.
  A voucher isn't sent while a pick that it uses has changed, and leaves out only picks that were removed
  or that its shop doesn't sell. That the pickers record what you chose or left out is only tested. That a
  form is read against the newest saved basket, even before its tab has heard of it, is neither proved nor
  tested.
- **Another of a voucher is treated like the first** (`basket.stet`, `another.stet`). It's added at the
  end, switched on, with the same terms and a name that no other voucher has. It excludes, and is excluded
  by, the same vouchers as the first, but the two can always go on separate orders. The other vouchers
  keep their terms. It's refused just when there are 8 already, or the first has changed since you saw it.
  Its name's number and length are only tested.
- **Adding another never raises the least that you can pay, and removing it straight away gives back the
  same basket** (`another.stet`), unless the saved text had an exclusion of a voucher that's gone. That
  Undo gives it back is only tested.
- **Start empty and the examples ask before they replace your own basket** (`app.stet`), and wait for a
  yes. Telling your own from an example is only tested. This proof rests on Stet's experimental model of
  a page.

## What's only tested

- That the searches end without a panic, on random baskets and on the largest one.
- That the claims mean what the rules say. The search and the reasons are compared on random baskets
  with a slow model that shares no logic with them (`model.tests`). The top-ups are compared with trying
  prices one by one at tiny amounts, and with chosen prices at a real sale's amounts. A tip's credit is
  compared with the slow model too. Half of the random baskets have lists.
- That a tip's sentences say all that its total depends on. They're read from the page on random baskets,
  and the slow model prices an item that's on every list they allow, in one order and in two.
- That no run of edits, replacements, examples and Undo behind an open form passes a pick to another entry,
  even if the tab hears of only some of them (`picks.tests`).
- The rest of a tip: what it costs with shipping, and that without lists no listed item helps at a shop
  that has no tip. Also the shipping that a split adds, and which receipt comes first.
- Reading typed amounts and forms, saving, and the notice about a basket that can't be read. Also which
  edits are accepted, that a changed entry takes the old one's place, and that each form and button
  passes on the entry that the shopper saw.
- All that the page draws, including that credit is shown apart from the saving, and that the answer on
  show is for today's basket. Page tests read back the totals, receipts, bars, notes and tips against
  answers worked out by hand, and try the forms, Undo, two tabs, a phone's width and the largest basket.

A basket's limits, ids and lists are checked at run time, on every change and when it's read from storage.

## The code

Everything is in site/src. These files have the rules, and no vars or views.

| Files | What they hold |
|-|-|
| rupiah, vouchers, basket | What the shopper enters |
| numbering, another | The name for a second of a voucher, and what adding one promises |
| shares, parcels, bill, stages, restacking | What an order costs, and how its vouchers are shared |
| plans, promises, terms | Which plans are allowed |
| choices, stacks, stacking, ranking, search | The search for the best plan |
| new_item_in_order, dearer, opening, top_up, tips | The search for a top-up |
| new_item_in_basket, one_order, credit_news, tip_promises | What a tip promises |
| ways, receipt, leftovers, kept_apart | The answer, ready to draw |
| picks, drafts, voucher_draft | Reading the forms |

`session` and `editor` hold the state, and the views start at `app`.

The page uses Stet's look, icons, dialog, menus, tabs, toasts, MultiSelect and undo. It leaves out
extra/data_table, since its lists are receipts and tickets, with no columns to sort or filter. It has no
tooltips either, since every figure is written out where a phone can show it.
