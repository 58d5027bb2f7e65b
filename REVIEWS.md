# Reviews

## 2027-01-09, after transfers (41acb15)
**No bug found.** All of this was tried on the running server, with Postgres:
- 60 generated districts of 150 steps, with four processors, transfers, returns, changed agreements,
  invoices, claims, payments and deletions, crowded onto six days. They went through two copies,
  half of them from eight callers at once. Balances, moved weights, weight on order, closing
  balances and missing discounts all matched a separate case-by-case model.
- The edges of a transfer's fields, odd text in numbers and tickets, pages of one item, and the
  largest amounts.
- Strangers, kitchens and a revoked token. Repeats with an `Idempotency-Key`. Killing the server
  during a transfer, and sending it again: it counted once.
- 180,000 receipt lines, with eight processors tied by 60 transfers, and 90 claims. The slowest
  view was `/missing-discounts`, at 6 s. A transfer on the first day took 2 s, and deleting the
  first receipt took 9 s.

### For the owner to decide
Each of these follows a rule in NOTES.md or README.md, but could cost a user something. In them, a
case of Acme's pizza has 5 lb of cheese and earns $10.

1. **A transfer can move less than its notice says, or nothing, and still gets a plain 201.** Only
   `moved_pounds` in `GET /transfers` says that it fell short. This is NOTES.md's open question.
   - Acme has 100 lb on record, and the state moves 300 lb to Birch. Then 75 of Birch's melts, of
     4 lb and $10 each, are billed with no discount. $250 shows as missing, where the notice would
     make it $750.
   - Acme has 300 lb. On one day it goes from Acme to Birch, and on to a third processor. If the
     second notice is typed first, it moves nothing, and Birch keeps the 300 lb.
2. **When a balance runs out, the order of typing within a day decides what's owed.** Acme has 50 lb.
   - T-1 and T-2 each bring 10 pizzas on one day. T-1 is billed with $100 off and T-2 with none, and
     nothing is missing. Delete T-1's receipt and enter it again unchanged, as for a correction.
     Now T-2 is missing $100 and T-1 has an excess of $100. A claim for that $100 is accepted,
     though the district has had all that it earned.
   - 10 pizzas arrive. The next day they go back, and 10 replacements come and are billed with no
     discount. $100 is missing if the return is typed first, and $0 if the receipt is.
3. **An old write-off can cover a new shortfall.** 20 pizzas arrive, and 10 are billed with no
   discount. That $100 is claimed and written off, and then an ordinary invoice gives it after all.
   Later the other 10 are billed with no discount. The new $100 shows as `written_off`, and a claim
   gets 422 `nothing_to_claim`.
4. **A claim for a substitute can name no invoice.** 10 pizzas come in place of a plain product, and
   are billed under its code with no discount. The claim's line is for $100, with `invoices: []`, so
   it doesn't tell the distributor which invoice was short.
5. **`used_up_by` is null when a balance is already empty,** just as when it's ample. With 0 lb and
   an open order for 100 pizzas, the warning is `pounds_short` of 500, and no order is named.

A ticket with substitutes can still be misread as README.md says, which the owner has accepted.
