# Tumpuk

A checkout calculator for holiday sales. (*Tumpuk* is Indonesian for "stack".) Enter a small basket
and the vouchers that you hold. It tries every allowed combination, as one order or two, and draws
each order's price stepping down to what you pay. It also tells you when buying a little more would
cost less, and why each unused voucher was left out.

It's a web page with no server, written in Stet. Stet's pages are experimental, and this one has been
tried only in Chromium.

    stet run --watch    # serves it at http://127.0.0.1:8080 (needs Node 22.15 or later)
    stet test
    stet prove
    stet release        # writes the site to site/dist

## Using it

- It opens on an example. Change that, pick another from **Examples**, or **Start empty**.
- Add a shop with its shipping fee, then its items, then your vouchers. Click a name to edit or remove
  it. An amount can be typed as `150000`, `150.000`, `150rb` or `1,5jt`.
- Set an item's quantity to 0 if you'd only buy it as a top-up. Switch off a voucher that has run out.
- The tabs compare the best single order with the best split. A third appears if paying more now would
  earn more than the difference in store credit.
- Everything is kept in your browser. **Undo** takes back changes, until you reload or change the
  basket in another tab.

## The rules

The brief leaves a marketplace's details open, so these are the page's own choices.

- An order takes one voucher for each shop, one discount, one shipping voucher and one cashback, which
  apply in that order. A percentage is whole, and its result is rounded down to a rupiah.
- A minimum is tested at listed prices, after shop vouchers, or after all discounts, but never after its
  own voucher. A shop voucher counts only that shop's goods. Shipping never counts.
- An exclusion names other vouchers, and holds whichever of the two it's printed on. It covers one
  order, or both if its terms say so. Vouchers can't exclude particular items.
- A shop's shipping is a fixed fee, paid on each order that has something from it.
- The best plan pays the least now. Ties go to more store credit, then to one order, then to fewer
  vouchers. The saving is measured from one order with no vouchers.
- A top-up is one more item, and is suggested only if it lowers the money that's paid now.
- There's room for 5 shops, 12 items and 8 vouchers, and for 1,024 ways to split the basket. That's ten
  different things, or more pieces of fewer things. At those limits an answer took about half a second
  on a desktop machine, and the top-ups about a second more.

## What's proved

These hold for every basket, for calls that return.

- **Every plan that's offered keeps the terms** (`promises.stet`, `ways.stet`). It buys exactly the
  basket, and uses only vouchers that are switched on. No voucher is used twice, or with one that it
  excludes, and each minimum is met at its own stage.
- **No allowed plan pays less than the one that's called cheapest** (`search.stet`), and that one never
  costs more than using no vouchers. The best single order and the best split are each the best of
  their kind. That the code's idea of "allowed" doesn't rule out too much is only tested.
- **An order's total is exact** (`plans.stet`, `bill.stet`, `vouchers.stet`). Each voucher is taken off
  the right price, and gives the most whole rupiah that its terms allow. No price goes below zero, a
  shipping voucher never pays for goods, and the sums don't overflow.
- **Store credit is never money.** An order costs the same with or without its cashback voucher, and
  the saving is the full price less what's paid.
- **A receipt's steps add up** from its full price to the amount paid (`receipt.stet`).

## What's only tested

- The whole search is compared on random baskets with a slow model that shares no logic with it
  (`model.tests`).
- The top-ups are compared with trying prices one by one. They aren't proved.
- Reading typed amounts, editing the basket, and the reasons for leaving a voucher out.
- All that the page draws, including that credit is shown apart from the saving. Page tests read back
  the totals, receipts, bars and tips against answers worked out by hand, and try the forms, Undo, two
  tabs, a phone's width and the largest basket.

## The code

Everything is in site/src. These files have the rules, and no vars or views.

| Files | What they hold |
|-|-|
| rupiah, vouchers, basket | What the shopper enters |
| bill, plans, promises | What an order costs, and which plans are allowed |
| choices, stacks, stacking, ranking, search | The search for the best plan |
| top_up, tips | The search for a top-up |
| ways, receipt, leftovers | The answer, ready to draw |
| drafts, voucher_draft | Reading the forms |

`session` and `editor` hold the state, and the views start at `app`.

The page uses Stet's look, icons, dialog, menus, tabs, toasts, MultiSelect and undo. It leaves out
extra/data_table, since its lists are receipts and tickets, with no columns to sort or filter. It has no
tooltips either, since every figure is written out where a phone can show it.
