# Notes

## Rules that must always hold
1. A case earns a discount only if a kitchen received it, and the product that arrived contains
   that donated ingredient.
2. We're never credited more weight than we have with that processor, on any day.
3. Returning a case restores exactly the weight, and reverses exactly the discount, that it
   carried. No case goes back twice.
4. Every discount that we've earned and an invoice leaves out is shown to the director.
5. No donation, transfer, delivery or invoice counts twice, and each counts on its own day, however
   late it's typed in.
6. The forecast never promises the same pound to two orders.
7. Only the office changes donations, transfers, agreements, invoices and reports.
8. A token that's been revoked or replaced changes nothing, even by a request that it had begun.
9. No new processor, distributor or ingredient differs from another in its list only by the case of
   A to Z, or by spaces at its ends. No such name, and no new number, ticket or code, has an
   invisible character.
10. An upgrade loses nothing, and changes no amount.
11. No cent is claimed twice. Every missing cent is in exactly one place: unclaimed, open on one
    claim, or written off. That survives corrections, and requests at the same time.
12. A claim's line's `paid`, `open`, `written_off` and `cleared` add up to its `amount`, and none is
    negative.
13. Making, writing off or deleting a claim changes no balance, no report and no `missing`.
14. Only the director writes off a claim, or undoes that. Kitchens neither see nor change claims.
15. A transfer neither makes nor loses weight. What leaves one balance is exactly what reaches the
    other.
16. A balance's `remaining_pounds` is its `donated_pounds`, plus `transferred_pounds`, less
    `credited_pounds`.
17. Correcting a receipt's product never makes us claim again, on that ticket, what a claim has
    already got us, unless we name the ticket. That holds while what was paid stays under the
    product that was claimed. A payment that has been moved to another product holds nothing back.
18. A return is removed only by a request to delete that return.
19. Marking cases as replacements changes no weight credited, discount, match or report.

## Other rules
These are the ones that neither SPEC.md nor README.md gives.

### Weight and discounts
- A case's discount is its weight times the agreed price, for each ingredient, to the nearest cent.
  Half a cent rounds up. An invoice has to match to the cent.
- A delivery gets the agreement that's in force on the day it arrives. A substitute gets its own
  agreement, and draws on its own processor's balance.
- A delivery or a transfer draws on the balance as it stood on its own day, so weight that arrives
  later doesn't make it up. Within a day, donations count in the order they were entered. So do
  transfers, and so do receipts and returns, taken together.
- Adding or deleting an earlier donation, transfer, agreement, receipt or return works out the later
  credits and transfers again. So a discount that has been shown can change, even another
  processor's.
- A case that the balance covers only in part earns the value of the weight that it took. Such a
  delivery's last cases go back first, beginning with any that carried nothing.
- A return restores weight to the processor that made the cases, even after a transfer.
- A balance is listed once a donation, an agreement or either side of a transfer names it. It never
  expires, and carries over from year to year.

### Names and numbers
- Numbers, tickets and codes are compared without the case of A to Z, or any of Unicode's spaces at
  their ends. So are the names of processors, distributors and ingredients, which are shown as they
  were typed. A tab is thus ignored at an end, and is an invisible character in the middle.
  Products' and accounts' names may repeat. They and a write-off's reason may have invisible
  characters.
- A ticket and the number of an invoice, an order or a claim are each used once for a distributor, a
  donation's once for a balance, a transfer's once for the balance that it leaves, and a pickup
  slip's once for a receipt line. A payment's number is an invoice's. A transfer may have a
  donation's number. A claim or a payment whose number has been used gets 409, even if there's also
  nothing to claim or too little unpaid.
- Older records keep their spelling. If a list already has a name in several spellings, each keeps
  its id and its records, and can still be used, so a donation under one credits only that one's
  deliveries. A record that has an invisible character is found by that exact text, and a claim's
  lines and payments copy its ticket. A new receipt or invoice can't name that ticket. To bill or
  correct it, the office enters all of its papers again without the character, including any
  payment, or a claim would ask for that money again.

### Orders and receipts
- A receipt is accepted even if it's more than was ordered, or the order is closed. Each line has to
  be a product on that order, or a substitute for one.
- Replacements go on a new receipt. They may be substitutes, and aren't checked against any return.
- The forecast takes open orders by due day, and then in the order they were entered. An overdue
  order stays in it until it's filled or closed.
- Deleting is permanent. An order with deliveries can only be closed, even if all of them were
  replacements. Names and products can't be changed or deleted.

### Matching
- Invoices match receipts by distributor, ticket and product. A discount isn't missing until its
  cases are billed, and too much on one match doesn't make up for too little on another.
- All that's billed on a ticket belongs to the day of its receipt, in searches and in reports, even a
  product that never came. Until there's a receipt, a product has the day of its first invoice.
- A credit memo may be entered before its invoice. What it takes back is then `not_yet_billed`, up
  to its cases' whole discount, and `owed` is negative. Anything more is missing, as is a discount
  that's taken back with no cases, or on a product that never came.
- Substitutes that count as billed under the ordered product's code are `misbilled_cases`. Their own
  discount is owed, and any that was given under the wrong code is an excess on that product. In
  that count, a returned case stops counting as arrived once a credit memo takes it back. The spare
  billed cases go first to the substitutes that replaced the fewest products on the ticket, and then
  in the order of its lines. The owner has chosen not to refine that count.

### Reports
- A processor's report never changes a balance. It needn't state a closing balance, or list a product
  that used none of the district's weight in the month.
- The products that are compared are those that it lists, and those that used that weight. It only
  `agrees` once the month's deliveries of them have been billed correctly: every kept case once,
  under its own code, with neither too little discount nor too much. So it can agree while another
  product is overbilled, which `/matches` shows.

### Claims
- A line lists its invoices in the order they were entered. An ordinary invoice never counts as
  `paid`, and a payment's invoice has one line for each of the claim's that got something.
- The excess that holds a match back may be on any processor's product, and outside the claim's days.
  The earlier claim may be written off. If everything is held back, there's nothing to claim.
- A claim keeps its place in the sharing of what's missing, whatever its day, and even once it's
  written off.
- Writing off a claim again replaces the day and the reason, which can't be blank. A claim with
  nothing open can be written off too.
- `/claim-ages` lists the distributors that have something open now. `on` only changes the day that's
  counted to, which is otherwise today in UTC. A claim that's after that day is in `up_to_30`.

### Days and sizes
- A donation, a transfer, a receipt, a return, a report, a claim, a payment or a write-off can't be
  for a day or month that hasn't begun anywhere on Earth, and the last two can't be for a day before
  their claim. Dates are in the years 2000 to 2999.
- A line of an order, a receipt or a return has at most 100,000 cases. A case has at most 1,000 lb
  of an ingredient, at up to $1,000 a pound, and a donation or a transfer is at most 100,000,000 lb.
  A payment has the limit of an invoice's line, which is $100,000,000,000.
