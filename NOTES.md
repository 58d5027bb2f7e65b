# Notes

## Open questions
SPEC.md doesn't settle these. Each has the answer that the program gives today.

1. **What does a case earn when the balance covers only part of it?** It takes the weight that's
   left, and earns that weight's value. If processors credit whole cases only, the last case of
   each balance will show a missing discount that isn't owed.
2. **Which cases go back when a delivery was only partly credited?** The ones credited last, so
   cases that carried nothing go first.
3. **Does weight that arrives later credit an earlier delivery?** No. A delivery draws on the
   balance as it stood on its own day. But a donation or an agreement that's *entered* late, with
   its true date, does credit the deliveries since that date.
4. **Do balances expire, or move between processors?** No. They carry over from year to year, and
   only donations, deliveries and returns move them.

## Rules that must always hold
1. A case earns a discount only if a kitchen received it, and the product that arrived contains
   that donated ingredient.
2. We're never credited more weight than we have with that processor, on any day.
3. Returning a case restores exactly the weight, and reverses exactly the discount, that it
   carried. No case goes back twice.
4. Every discount that we've earned and an invoice leaves out is shown to the director.
5. No donation, delivery or invoice counts twice, and it doesn't matter on which day it's typed in.
6. The forecast never promises the same pound to two orders.
7. Only the office changes donations, agreements, invoices and reports.

## Other rules
- One server and its database hold one district.
