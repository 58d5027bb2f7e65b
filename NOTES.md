# Notes

## Rules that must always hold
1. A case earns a discount only if a kitchen received it, and the product that arrived contains
   that donated ingredient.
2. We're never credited more weight than we have with that processor, on any day.
3. Returning a case restores exactly the weight, and reverses exactly the discount, that it
   carried. No case goes back twice.
4. Every discount that we've earned and an invoice leaves out is shown to the director.
5. No donation, transfer, delivery or invoice counts twice, and each counts on its own day, however
   late it's typed in.
6. The forecast never promises the same pound to two orders.
7. Only the office changes donations, transfers, agreements, invoices and reports.
8. A token that's been revoked or replaced changes nothing, even by a request that it had begun.
9. No new processor, distributor or ingredient differs from another in its list only by the case of
   A to Z, or by spaces at its ends.
10. An upgrade loses nothing, and changes no amount.
11. No cent is claimed twice. Every missing cent is in exactly one place: unclaimed, open on one
    claim, or written off. That survives corrections, and requests at the same time.
12. A claim's line's `paid`, `open`, `written_off` and `cleared` add up to its `amount`, and none is
    negative.
13. Making, writing off or deleting a claim changes no balance, no report and no `missing`.
14. Only the director writes off a claim, or undoes that. Kitchens neither see nor change claims.
15. A transfer neither makes nor loses weight. What leaves one balance is exactly what reaches the
    other.
16. A balance's `remaining_pounds` is its `donated_pounds`, plus `transferred_pounds`, less
    `credited_pounds`.
17. Correcting a receipt's product never makes us claim again, on that ticket, what a claim has
    already got us, unless we name the ticket. That holds while what was paid stays under the
    product that was claimed. A payment that has been moved to another product holds nothing back.
18. A return is removed only by a request to delete that return.
19. No new number, ticket or code, and no new name of a processor, distributor or ingredient, has an
    invisible character.
20. Marking cases as replacements changes no weight credited, discount, match or report.

## Other rules
- One server and its database hold one district.
- A case's discount is its weight times the agreed price, for each ingredient, to the nearest cent.
  Half a cent rounds up. An invoice has to match to the cent.
- A case that the balance covers only in part takes the weight that's left, and earns that weight's
  value.
- When a delivery was only partly credited, the cases that were credited last go back first,
  beginning with any that carried nothing.
- A delivery draws on the balance as it stood on its own day, so weight that arrives later doesn't
  credit it. A donation, a transfer or an agreement that's *entered* late, with its true date, does
  credit the deliveries since that date.
- Balances never expire. They carry over from year to year, and only donations, transfers,
  deliveries and returns move them.
- A transfer draws on the balance as it stood on its own day, ahead of later deliveries. One that's
  for more than that is accepted, and moves all that's left. Weight that arrives later doesn't make
  it up, and a return after it restores weight to the processor that made the cases.
- A balance is listed once a donation, an agreement or either side of a transfer names it.
- A delivery gets the agreement that's in force on the day it arrives. A substitute gets its own
  agreement, and draws on its own processor's balance.
- Within a day, donations count first, then transfers, and then receipts and returns, each in the
  order they were entered.
- Adding or deleting an earlier donation, transfer, agreement, receipt or return works out the later
  credits and transfers again. So a discount that has been shown can change, even another
  processor's.
- Deleting is permanent. A receipt can't be deleted while it has returns, and an order with
  deliveries can only be closed. Names and products can't be changed or deleted.
- Invoices match receipts by distributor, delivery ticket and product. Numbers, tickets and codes
  ignore the case of A to Z, and spaces at their ends. Those are any of Unicode's, such as a
  no-break space.
- The names of processors, distributors and ingredients are compared in the same way, each within
  its own list, and are shown as they were typed. Products' and accounts' names may repeat.
- The invisible characters are Unicode's control, format and default-ignorable ones, apart from
  spaces at the ends. So a tab is ignored at an end, and refused in the middle. Products' and
  accounts' names, and a write-off's reason, may have them.
- A record that already has an invisible character keeps it. Searches and a claim's `ticket` find it
  by that exact text, and a claim's lines and payments copy its ticket. A new receipt or invoice
  can't name that ticket. To bill or correct it, the office enters all of its papers again without
  the character, including any payment, or a claim would ask for that money again.
- If a database already has a name in several spellings, each keeps its id and its records, and can
  still be used. They aren't merged, so a donation under one credits only that one's deliveries.
- All that's billed on a ticket belongs to the day of its receipt, in searches and in reports, even a
  product that never came. Until there's a receipt, a product has the day of its first invoice.
- A ticket and the number of an invoice, an order or a claim are each used once for a distributor, a
  donation's once for a balance, a transfer's once for the balance that it leaves, and a pickup
  slip's once for a receipt line. A payment's number is an invoice's. A transfer may have a
  donation's number.
- A discount isn't missing until its cases are billed. Too much on one product or ticket doesn't
  make up for too little on another.
- A credit memo may be entered before its invoice. What it takes back is then `not_yet_billed`, up
  to its cases' whole discount, and `owed` is negative. Anything more is missing, as is a discount
  that's taken back with no cases, or on a product that never came.
- If a ticket's invoices bill more of an ordered product than arrived, its substitutes count as
  billed under that code (`misbilled_cases`), and their own discount is owed. Any discount that was
  given under the wrong code shows as an excess on that product.
- In that count, a returned case stops counting as arrived once a credit memo takes it back. Each
  spare billed case counts for one substitute: first those that replaced the fewest products on the
  ticket, and then in the order of its lines.
- An invoice's line doesn't say which delivered line it bills, since distributors' papers don't. So
  that count can misread some tickets, and the owner has chosen not to refine it. README.md says
  which, and how the office settles one.
- A receipt is accepted even if it's more than was ordered, or the order is closed. Each line has to
  be a product on that order, or a substitute for one.
- A return doesn't reopen an order. Cases that are sent to replace it go on a new receipt, as its
  `replacement_cases`. They may be substitutes, and aren't checked against any return. An order that
  has had only replacements still has deliveries, so it can't be deleted.
- The forecast takes open orders by due day, and then in the order they were entered. An overdue
  order stays in it, on today's terms, until it's filled or closed.
- A processor's report never changes a balance. It needn't list a product that used none of the
  district's weight, or state a closing balance. Its products are the ones that it lists, and the ones
  that used that weight. It only `agrees` once the month's deliveries of its products have been
  billed correctly: every kept case once, under its own code, with neither too little discount nor
  too much.
- A report can agree while a product that it leaves out is overbilled, if that product used none of
  the district's weight in the month. The overbilling is the distributor's, and `/matches` shows it.
- A claim takes all that's unclaimed on the matches that it chooses. Its lines keep their ticket, day,
  product, amount and invoices' numbers as they were then, with the invoices in the order entered.
- Unless a claim names its ticket, it holds back a match that has misbilled cases while that ticket
  shows an excess. It also holds back any match while another product on that ticket both shows an
  excess and has a line there on a claim that was entered earlier, even one that's written off. The
  excess may be on any processor's product, and outside the claim's days. No amount moves between
  products. If everything is held back, there's nothing to claim.
- What a match is missing is shared among its claims' lines in the order the claims were entered,
  whatever their days, each up to its unpaid amount. The rest of that amount is `cleared`, and comes
  back if the shortfall does. A written-off claim keeps its place, and can still be paid.
- A payment goes to its claim's lines in order, up to each one's share, and then again up to each
  one's unpaid amount. Its invoice has one line for each that got something, and deleting that invoice
  undoes it. An ordinary invoice never counts as `paid`.
- A claim or a payment whose number has been used gets 409, even if there's also nothing to claim or
  too little unpaid.
- Writing off a claim again replaces the day and the reason, which can't be blank. A claim with
  nothing open can be written off too, which covers whatever comes back.
- A claim with a payment or a write-off can't be deleted, and neither can be for a day before it.
- `/claim-ages` lists the distributors that have something open now. `on` only changes the day that's
  counted to, which is otherwise today in UTC. A claim that's after that day is in `up_to_30`.
- A donation, a transfer, a receipt, a return, a report, a claim, a payment or a write-off can't be
  for a day or month that hasn't begun anywhere on Earth. Dates are in the years 2000 to 2999.
- A line of an order, a receipt or a return has at most 100,000 cases. A case has at most 1,000 lb
  of an ingredient, at up to $1,000 a pound, and a donation or a transfer is at most 100,000,000 lb.
  A payment has the limit of an invoice's line, which is $100,000,000,000.
- `ADMIN_TOKEN` can't be revoked by a route. Change the setting and restart.
