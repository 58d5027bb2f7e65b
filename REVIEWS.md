# Reviews

## 2027-01-09, after transfers (41acb15)
**No bug found.** All of this was tried on the running server, with Postgres:
- 60 generated districts of 150 steps, with four processors, transfers, returns, changed agreements,
  invoices, claims, payments and deletions, crowded onto six days. They went through two copies,
  half of them from eight callers at once. Balances, moved weights, weight on order, closing
  balances and missing discounts all matched a separate case-by-case model.
- The edges of a transfer's fields, odd text in numbers and tickets, pages of one item, and the
  largest amounts.
- Strangers, kitchens and a revoked token. Repeats with an `Idempotency-Key`. Killing the server
  during a transfer, and sending it again: it counted once.
- 180,000 receipt lines, with eight processors tied by 60 transfers, and 90 claims. The slowest
  view was `/missing-discounts`, at 6 s. A transfer on the first day took 2 s, and deleting the
  first receipt took 9 s.

### For the owner to decide
Each of these follows a rule in NOTES.md or README.md, but could cost a user something. In them, a
case of Acme's pizza has 5 lb of cheese and earns $10.

1. **A transfer can move less than its notice says, or nothing, and still gets a plain 201.** Only
   `moved_pounds` in `GET /transfers` says that it fell short. This is NOTES.md's open question.
   - Acme has 100 lb on record, and the state moves 300 lb to Birch. Then 75 of Birch's melts, of
     4 lb and $10 each, are billed with no discount. $250 shows as missing, where the notice would
     make it $750.
   - Acme has 300 lb. On one day it goes from Acme to Birch, and on to a third processor. If the
     second notice is typed first, it moves nothing, and Birch keeps the 300 lb.
2. **When a balance runs out, the order of typing within a day decides what's owed.** Acme has 50 lb.
   - T-1 and T-2 each bring 10 pizzas on one day. T-1 is billed with $100 off and T-2 with none, and
     nothing is missing. Delete T-1's receipt and enter it again unchanged, as for a correction.
     Now T-2 is missing $100 and T-1 has an excess of $100. A claim for that $100 is accepted,
     though the district has had all that it earned.
   - 10 pizzas arrive. The next day they go back, and 10 replacements come and are billed with no
     discount. $100 is missing if the return is typed first, and $0 if the receipt is.
3. **An old write-off can cover a new shortfall.** 20 pizzas arrive, and 10 are billed with no
   discount. That $100 is claimed and written off, and then an ordinary invoice gives it after all.
   Later the other 10 are billed with no discount. The new $100 shows as `written_off`, and a claim
   gets 422 `nothing_to_claim`.
4. **A claim for a substitute can name no invoice.** 10 pizzas come in place of a plain product, and
   are billed under its code with no discount. The claim's line is for $100, with `invoices: []`, so
   it doesn't tell the distributor which invoice was short.
5. **`used_up_by` is null when a balance is already empty,** just as when it's ample. With 0 lb and
   an open order for 100 pizzas, the warning is `pounds_short` of 500, and no order is named.

A ticket with substitutes can still be misread as README.md says, which the owner has accepted.

## 2027-01-09, a second look at the same code (723aff9)
**No bug found.** This looked where the review above didn't, on the running server:
- Upgrades with generated paperwork, from the first build (faad3d5) to the one with claims (7cdfce1),
  and on to this one. No balance or statement changed, nor any match or claim in the second. An old
  copy that was left running couldn't overwrite a transfer. A dump and a restore also worked.
- 2,000 generated steps from five callers, with retries, while the database's connections were cut
  459 times. No donation or transfer was lost or doubled, and a replay from the first day changed
  nothing. Totals that were read during those writes always matched their own lines.
- Reports' cases and weights, each open order's share, and each claim's lines, against a separate
  model of that district. A return in the month after its delivery.
- Misspelled fields, odd numbers, dates and months, another list's `after`, and text such as `NULL`,
  `{a,b}` and a zero byte in claims and write-offs. One `Idempotency-Key` from two accounts.
- 180,000 receipt lines again, but with 60 products of up to three ingredients, substitutes, 3,500
  returns and 18,000 claimed lines. No request failed. `/missing-discounts` took 5 s, and a receipt
  for the first day 11 s. Thirty kitchens behind three such receipts waited 20 s, of the 30 s that a
  request may take.

### For the owner to decide
These are new, and the five above still stand. As there, a pizza has 5 lb of cheese and earns $10.

6. **A paid discount can be claimed again after its receipt's product is corrected.** The kitchen
   records 10 pizzas as a substitute with the same terms, and they're billed as pizzas with no
   discount. The $100 is claimed and paid. Then the receipt is entered again as pizzas. The payment
   stays on the substitute as an excess, the pizzas show $100 `unclaimed`, and a second claim takes
   it with nothing `held_back`. One product's excess doesn't make up for another's shortfall, by
   NOTES.md, but its rule 11 could be read as ruling this out.
7. **Replacement cases fill the order a second time, so the forecast runs low.** Acme has 480 lb, and
   100 pizzas are ordered. 40 arrive, and the balance is `used_up_by` that order, 20 lb short. Then
   10 go back, and their replacements are received on that order. 60 are still to come, but the
   forecast waits for 50, and the warning is gone.
8. **Correcting a receipt drops its returns, with a plain 204.** 10 pizzas arrive and 2 go back, and
   the invoice gives $80. Delete the receipt and enter it again, as README.md says to. Unless someone
   knows to enter the return again too, the balance is 10 lb low, and $20 can be claimed.
9. **A product whose agreement was never entered looks like one with nothing donated.** Acme has
   1,000 lb, and 10 pizzas with no agreement are billed with no discount. Nothing is missing, no
   finding lists them, and a report that leaves them out `agrees`.
10. **If a ticket has a product on two lines, the line that a return names decides what's owed.** Acme
    has 50 lb. One ticket brings 10 pizzas for each of two orders, billed with no discount, and 10 go
    back with a credit memo. $100 is missing if the return names the second line, and $0 if it names
    the first. A kitchen can't tell those cases apart.
11. **An invisible character makes a number new.** Invoice `I-1` is accepted again with a zero-width
    space (U+200B) at its end, as pasted text may have. If it gave $50 of $100, nothing is missing any
    more, and the sign is `overbilled_cases`. `Acme` can be added twice in the same way.
