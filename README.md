# Donated Ingredient Credits

A school district has donated cheese and poultry sent to processors, who make it into pizzas and
patties. In return, the district is owed a discount on every case that it buys. The cases come
through distributors, whose invoices sometimes leave that discount out.

This HTTP service finds those missing discounts. Kitchens record what arrives and what goes back,
and the office records the rest of the paperwork. The food director then sees which discounts are
missing, where a processor's monthly report disagrees, and which open orders will use up the donated
weight. The office can claim what's missing, and follow each claim until it's paid or written off.

The service and this page use these words:
- A **balance** is the weight of one donated ingredient that the district has with one processor.
- A **statement** lists each donation, transfer, delivery and return that changed a balance, with
  the weight that was left after it.
- An **agreement** says how much of each donated ingredient is in a case of a product, and what a
  pound is worth. That gives the discount that a case earns.
- A **ticket** is the numbered slip that a distributor leaves with a delivery. A kitchen records it
  as a **receipt**, and each line of an invoice names the ticket that it bills.
- A **substitute** is a product that came in place of the one that was ordered.
- A **match** is one product on one ticket. It sets the cases that came, and the discount that they
  earned, beside what the invoices billed and gave. Too little discount is **missing**, and too much
  is an **excess**.
- A **claim** asks one distributor for the discounts that are missing from its invoices.

## Finding a missing discount
You need Stet, Postgres 14 or later, and curl 7.82 or later. Start the server from this folder:

```sh
ADMIN_TOKEN=[REDACTED] stet run
```

That builds the program, starts a development database, and listens on port 8080. The example needs
that database to be empty, as it is the first time. Once the server is listening, run this in another
terminal:

```sh
api() {
  curl -s -X "$1" "127.0.0.1:8080$2" -H "Authorization: Bearer [REDACTED]" \
    ${3:+--json} ${3:+"$3"}
  echo
}

api POST /processors '{"name":"Acme Foods"}'
api POST /distributors '{"name":"Metro Supply"}'
api POST /ingredients '{"name":"Mozzarella"}'
api POST /products '{"processor_id":1,"code":"PZ-16","name":"Cheese pizza"}'
api PUT /products/1/agreements/2026-07-01 \
  '{"contents":[{"ingredient_id":1,"pounds_per_case":5,"price_per_pound":2}]}'
api POST /donations \
  '{"processor_id":1,"ingredient_id":1,"number":"D-1","donated_on":"2026-08-03","pounds":400}'
api POST /orders \
  '{"distributor_id":1,"number":"PO-1","due_on":"2026-09-08","lines":[{"product_id":1,"cases":100}]}'
api POST /receipts \
  '{"distributor_id":1,"ticket":"T-1","received_on":"2026-09-08","lines":[{"order_id":1,"product_id":1,"cases":40}]}'
api POST /invoices \
  '{"distributor_id":1,"number":"I-1","invoiced_on":"2026-09-10","lines":[{"ticket":"T-1","product_id":1,"cases":40,"discount":300}]}'
api GET /missing-discounts
```

The district has 400 lb of cheese with Acme. A case of pizza has 5 lb of it at $2 a pound, so it
earns $10. Ticket T-1 brought 40 cases, which earned $400, but the invoice gave only $300. Each
`POST` replies `{"id":1}`, and the last request shows that $100 is missing. Its answer comes on one
line, and is laid out here for reading:

```json
{
  "total": 100.00, "unclaimed": 100.00, "claimed": 0.00, "written_off": 0.00, "not_yet_billed": 0.00,
  "by_distributor": [{
    "distributor_id": 1, "distributor": "Metro Supply", "missing": 100.00,
    "unclaimed": 100.00, "claimed": 0.00, "written_off": 0.00, "not_yet_billed": 0.00
  }],
  "items": [{
    "day": "2026-09-08", "distributor_id": 1, "distributor": "Metro Supply", "ticket": "T-1",
    "receipt_id": 1, "processor_id": 1, "product_id": 1, "product": "Cheese pizza",
    "received_cases": 40, "returned_cases": 0, "billed_cases": 40, "misbilled_cases": 0,
    "unbilled_cases": 0, "overbilled_cases": 0,
    "earned": 400.00, "owed": 400.00, "given": 300.00, "missing": 100.00, "excess": 0.00,
    "unclaimed": 100.00, "claimed": 0.00, "written_off": 0.00
  }]
}
```

`api GET /balances` now shows that 200 lb remain, and that the rest of PO-1 will use them up.

## Running it for a district
Build it with `stet release`, which writes the program to out/. The program creates its own tables.
One database holds one district, and any number of copies can share it.

| Setting | Meaning |
|-|-|
| `DATABASE_URL` | It names a Postgres database, of version 14 or later. |
| `ADMIN_TOKEN` | This is the first director's token, of at least 16 bytes, and its account is number 1. No route can revoke it, so change the setting and restart instead. A token that was handed out for that account still works after that, until it's replaced, or revoked by `DELETE /accounts/1/token`. |
| `HOST`, `PORT` | These say where it listens, which by default is 127.0.0.1 and 8080. |
| `HOSTS` | This lists the names that it answers to, if it's called by name. |

## Routes
The roles are `kitchen`, `office` and `director`, and each may do all that the ones before it may. A
request carries its account's token, as in the example.

| Route | Least role | What it does |
|-|-|-|
| `GET /missing-discounts` | office | It lists the matches that are short, with totals for each distributor. What's missing is split into `unclaimed`, `claimed` (what's open) and `written_off`, here and on each match. `not_yet_billed` is what's earned on cases that no invoice has billed. |
| `GET /matches` | office | It lists every match, with its cases received, returned and billed, and the discount `earned`, `owed` on the billed cases, and `given`. It takes `finding=missing`, `unclaimed`, `excess`, `unbilled` or `overbilled`. |
| `POST /claims` | office | It claims all that's unclaimed from a distributor, or gets 422 `nothing_to_claim`. The reply has its `id`, and the matches that were `held_back`. |
| `GET /claims`, `/claims/:id` | office | These show each claim's `status` and totals. One claim also has all of its `lines`, its `payments` and its `write_off`. The list takes `distributor_id`, `number` and `status`. |
| `GET /claim-ages` | office | It shows each distributor's open dollars, by days since they were claimed: `up_to_30`, `up_to_60`, `up_to_90` and `over_90`. It counts to today, or to `on`. |
| `POST /claims/:id/payments` | office | It records an invoice with lines of 0 cases, and replies with its `id`. Deleting that invoice undoes the payment. More than is unpaid gets 422 `more_than_claimed`. |
| `PUT`, `DELETE /claims/:id/write-off` | director | These write a claim off, and undo that. What's written off is still missing, and can still be paid. |
| `DELETE /claims/:id` | office | It deletes a claim that was a mistake. One with a payment or a write-off gets 409 `claim_in_use`. |
| `GET /balances` | office | It lists each balance, and the order that it's `used_up_by`. `transferred_pounds` is what came in by transfers, less what went out. |
| `GET /balances/:processor_id/:ingredient_id` | office | It shows one balance, with each open order's share. Add `/entries` for its statement. |
| `GET /reports`; `PUT`, `GET`, `DELETE /reports/:processor_id/:month` | office | These keep a processor's monthly report, which is net of returns. `GET` compares one with the receipts and the invoices. A month is written as `2026-09`. |
| `GET`, `POST /receipts`; `GET /receipts/:id` | kitchen | A line's `product_id` is what arrived. For a substitute, add `substitute_for` with the product that was ordered. `replacement_cases` says how many of its `cases` replace ones that went back, and is 0 if it's left out. More than `cases` gets 422 `too_many_replacements`. |
| `POST /returns` | kitchen | It records cases that went back. `line_id` is a line's id in `GET /receipts/:id`, and `number` is the pickup slip's. |
| `GET`, `POST /invoices`; `GET /invoices/:id` | office | A line's `discount` is for all of its cases. A credit memo has negative `cases` and `discount`, and a discount that's paid late has 0 cases. |
| `GET`, `POST /donations` | office | A donation adds weight to a balance, from `donated_on`. |
| `GET`, `POST /transfers` | office | A transfer moves weight to another processor, from `moved_on`. Both statements get a line with its `transfer_id`. **If the balance had less than `pounds` on that day, only that much moves,** and the reply gives it as `moved_pounds`, beside the `id`. Earlier paperwork that's entered or deleted later can change that, and the list shows it as it stands now. Naming one processor twice gets 422 `same_processor`. |
| `GET /orders`, `/orders/:id`; `POST /orders`; `PATCH /orders/:id` | kitchen reads, office writes | These keep what has been ordered. `PATCH` takes `due_on` or `is_closed`. |
| `DELETE /receipts/:id`, `/returns/:id`, `/invoices/:id`, `/donations/:id`, `/transfers/:id`, `/orders/:id` | office | To correct a mistake, delete the record and enter it again. A receipt that has returns gets 409 `has_returns`, so delete those first, and enter them again afterwards. |
| `GET`, `POST /processors`, `/distributors`, `/ingredients`, `/products` | kitchen reads, office writes | A processor, a distributor or an ingredient gets 409 `name_taken` if its list has that name, ignoring the case of A to Z and spaces at its ends. |
| `GET /products/:id/agreements`; `PUT`, `DELETE /products/:id/agreements/:starts_on` | kitchen reads, office writes | An agreement holds until the product's next one starts. |
| `GET`, `POST /accounts`; `POST`, `DELETE /accounts/:id/token` | director | These add an account, and hand out or revoke its token. |
| `GET /healthz` | anyone | It says whether the server is up. |

These are the bodies that the example doesn't show:

| Request | Body |
|-|-|
| `POST /returns` | `{"line_id":1,"number":"R-1","returned_on":"2026-09-11","cases":2}` |
| `PUT /reports/1/2026-09` | `{"lines":[{"product_id":1,"cases":38,"drawn":[{"ingredient_id":1,"pounds":190}]}],"closing_balances":[{"ingredient_id":1,"pounds":210}]}` |
| `POST /claims` | `{"distributor_id":1,"number":"C-1","claimed_on":"2026-10-01"}` |
| `POST /claims/1/payments` | `{"number":"CM-1","paid_on":"2026-10-20","amount":50}` |
| `PUT /claims/1/write-off` | `{"written_off_on":"2026-12-01","reason":"Not worth another letter"}` |
| `POST /transfers` | `{"from_processor_id":1,"to_processor_id":2,"ingredient_id":1,"number":"X-1","moved_on":"2026-10-01","pounds":100}` |
| `POST /accounts` | `{"name":"Ann","role":"kitchen"}` |

- `/matches` and `/missing-discounts` take `distributor_id`, `processor_id`, `ticket`, `from` and
  `to`, and so does the body of `POST /claims`. `/orders` and `/invoices` take `number`, and
  `/receipts` takes `ticket`.
- A new number, ticket or code, or a new name of a processor, distributor or ingredient, gets 422
  `invisible_character` if it has one of Unicode's control, format or default-ignorable characters,
  as pasted text may. Spaces at its ends are ignored, and a zero byte gets 400. Older records that
  have one can still be searched for and claimed.
- Replacements don't count in an order's `delivered_cases`, or reduce the weight that's on order.
  In all else they're cases like any other.
- A long list comes in pages of up to 500. Pass its `next` as `after`.
- Pounds and prices per pound have up to four places, and dollars have two. A body may be 1 MiB, and
  a longer one gets 413.
- A write that's repeated with the same `Idempotency-Key` header gets its first reply, except that
  each request for a token makes a new one.

## Claims
A claim has a line for each match that had something unclaimed. The line keeps its ticket, day,
product, `amount` and `invoices` as they were then, and its amount is split by how things stand now:

| Part | Meaning |
|-|-|
| `paid` | This is what the claim's payments have put on it. They go to the lines in order, up to each one's share, and then again up to each one's unpaid amount. |
| `open` | This is its share of what the match is missing. Claims are served in the order they were entered, each up to its unpaid amount. |
| `written_off` | That share is here instead, if the claim is written off. |
| `cleared` | This is the rest, as after a return or a correction. It comes back if the shortfall does. |

A claim is `open` if anything is open, else `written_off` if anything is, and otherwise `settled`.

A claim holds back a match whose discount may have come under another product's code. That's so if:
- the match has misbilled cases, and its ticket shows an excess, or
- another product on its ticket both shows an excess and has a line there on an earlier claim, as
  when a receipt's product is corrected after the claim was paid.

To claim it anyway, make a claim that names its `ticket`.

No amount moves between products by itself. **To settle a ticket that was corrected after it was
paid,** delete the payment's invoice, and enter it again as an ordinary invoice on that ticket, under
the product that arrived, with 0 cases and the same discount. It can keep its number. If it paid
other lines too, give each of those a line of 0 cases as well. The ticket then has nothing missing
and no excess, and the claim shows the amount as `cleared`. If that receipt's product is corrected
once more, move the invoice again before the next claim, since its excess no longer holds one back.

## Limits
- On the day that a balance runs out, the order of typing decides which cases get the last pounds,
  and so does the line that a return names. So deleting a receipt and entering it again can make one
  ticket show a missing discount, and another an excess.
- A write-off covers any later shortfall on the same ticket and product, up to its line's unpaid
  amount.
- A claim's line for a substitute that was billed under the ordered product's code names its ticket,
  but no invoice.
- A product with no agreement earns nothing, and only a report that lists its weight shows that up.
- A payment that has been moved to another product holds nothing back, so a claim can ask for that
  money again if the receipt is corrected once more.
- A return doesn't reopen an order. So the forecast of what open orders will use doesn't wait for
  replacements that are still to come, and is low by their weight until they arrive.
- In names, numbers, tickets and codes, letters that only look alike still differ, such as a Latin A
  and a Cyrillic А, or an é that's one character and one that's two.

### Tickets that can be misread
Distributors may bill a substitute under the code of the product that was ordered, and their papers
don't say which delivered line they're billing. So the service goes by the counts: if more of the
ordered product was billed than arrived, it takes the extra cases for the substitutes. That can
misread a ticket that has substitutes, in either direction.

**Too little can show as missing.** A substitute was billed under the ordered product's code, but its
discount stays in `not_yet_billed`. That can happen when:
- the invoice left out returned cases of the ordered product, with no credit memo
- the ordered product also arrived as a substitute for another, or
- two substitutes each replaced several products, and were billed partly under their own codes.

**Too much can show as missing.** A substitute hasn't been billed yet, but its discount shows as
missing. That can happen when some of the ordered product went back, and its invoice was canceled by
a credit memo and issued again, since the memo looks like a credit for the returned cases. It can
also happen when the ordered product was simply billed for more cases than came.

In all of those, a product on the ticket shows in `/matches?finding=overbilled`. **A ticket that's
only partly billed can be off either way** with no such sign, if a substitute was billed under the
ordered product's code. Those cases may be taken for the ordered product's own, or for another
substitute's.

The office can settle a misread ticket in two ways:
- **Delete the invoice, and enter it again with each line under the product that arrived.** It can
  keep its number. Do the same for a credit memo that's under the wrong product.
- **Delete a canceled invoice together with the memo that canceled it.** Keep the one that replaced
  it.

If the distributor really billed cases that never came, neither helps, and it has to correct its
invoice.

## What's proved, and what's tested
The arithmetic of balances, returns, the forecast and payments is proved, and so is the rule for when
a report agrees. **The missing discounts that the server shows are only tested,** against a second
version of the rule that is proved.

A proof can't see into SQL. So each proof covers a calculation, for whatever records it's given.
Finding the right records, saving the answers and adding them up aren't proved. The database checks
some of that, and the rest is only tested.

That includes where a statement starts. After a change, the server works it out again only from that
change's day. It reads the balance before that day from the database, along with what earlier
deliveries' cases still carry. So most returns depend on that reading as well as on the proof.

### Proved
These hold whenever the calculation gives an answer. If it's given a receipt's line twice, or more
returns than cases, the request fails and saves nothing.

**Balances**
- Every donation gets one line of a statement. So does every delivery of a product that contains the
  ingredient on that day, and every return from such a delivery. A transfer gets one line for each
  of its two processors. Nothing else gets a line.
- The lines go by day. Within a day, donations come first, then transfers, and then deliveries and
  returns.
- No balance is below zero, and each is the one before plus that line's weight.
- Only such a delivery earns a discount or uses up weight. It takes its agreed weight, or all that's
  left if that's less. Its discount is the sum of its cases', each to the nearest cent.
- A transfer takes its stated weight, or all that's left if that's less. Exactly that weight reaches
  the other balance, on the same day, and neither line has a discount.
- A return restores exactly the weight, and reverses exactly the discount, that its cases were
  credited with. It takes the line's last cases that haven't gone back, so none goes twice, and a
  delivery that's all returned nets to nothing.

**The forecast**
- Each open order that uses the ingredient appears once. It needs the agreed weight of the cases
  that it's waiting for, on its due day's terms, or today's if it's overdue.
- The orders are served in turn, and together get the balance or their total need, whichever is
  less. Putting them in order of due day is only tested.
- `used_up_by` is the order that takes the last pound. It's null if some is left over, and also if
  the balance is already empty.

**Reports**
- A report `agrees` just when its stated balances match the district's, and each product that's
  compared has matching cases and weights, and nothing to correct on its invoices. Choosing those
  products, and working out the district's figures, are only tested.

**Payments**
- A payment goes to its claim's lines in order, up to their shares, and then again up to their unpaid
  amounts. It's too large just when it's more than they have unpaid.
- The parts add up to the payment. No line gets more than it has unpaid, and none gets more than its
  share while another gets less than its own.

### Proved of a rule, but only tested in the server
**The amounts that the server shows as missing, and claims' shares of them, aren't proved,** because
it works them out in SQL. Each rule is written a second time without SQL. That version is proved, and
tests compare the server's answers with it.

What's missing, in src/plain_matching.stet:
- A billed case counts for at most one substitute.
- Every cent that's earned was given, is shown as missing, or is on a case that's shown as unbilled.
- Paying what's missing never gives more than was earned.
- Nothing is missing if every case that counts as billed or taken back had its whole discount.

Claims' shares, in src/plain_shares.stet:
- Every missing cent of a match is unclaimed, or is open or written off on one claim's line.
- A cent is unclaimed only if it's beyond what the match's claims have unpaid.
- A line's `paid`, `open`, `written_off` and `cleared` add up to its amount, and none is negative.

### Checked by the database, at every write
- No balance is below zero. Each new line of a statement has the balance before it plus its own
  weight, and isn't for an earlier day. Lines are only added and removed at the end.
- A new line has its record's day, and its donation's weight or its cases. The weight of a delivery
  or a return follows from the line's terms. Nothing is on a statement twice.
- A transfer has one line on each of its two statements, and their weights cancel. What leaves is its
  stated weight, or all that's left if that's less.
- A discount belongs to a receipt, no more cases go back than came, and no document's number is used
  twice.
- A receipt that has returns can't be deleted, and no line has more replacements than cases.
- No new processor, distributor or ingredient matches another in its list, ignoring the case of A to
  Z and spaces at its ends.
- A claim's lines never change, and it has at most one for a match. What a line has been paid is
  between nothing and its amount. A claim with a payment or a write-off can't be deleted.

It doesn't check that a line's terms are the agreement's, that its discount is right, or that no
donation, delivery or return is left off. The upgrade that adds these checks adds up the stored
balances once, and the server doesn't start if one is wrong.

### Only tested
The tests send the server generated paperwork, and compare its answers with a model that follows one
case at a time. The paperwork has three processors, two distributors, several orders, tickets of
several lines, substitutes, returns, replacements, transfers, credit memos, wrong codes, late
entries, corrections and deletions. They check that the server:
- loads the right records for each processor, finds the processors that transfers tie together,
  starts again from a stored line, and saves after each change
- adds up a balance's donated, transferred, credited and remaining pounds
- matches invoices, and finds the cases that orders await and a report's figures
- chooses and holds back a claim's lines, shares what's missing, loads and saves a payment, and
  gives each claim its totals and status.

The model's weights, discounts, matches and reports take no notice of which cases are replacements,
and its balances, reports and `missing` take none of a claim or a write-off. So that's tested too.

Other tests check these:
- Claims' ages, and the invoices that a line names, are right in examples.
- As a receipt's products are corrected, a claim that doesn't name its ticket never asks for more
  than its cases earned, less what earlier claims got. That's so long as what's paid stays under the
  product that was claimed.
- No route leaves a record off its statement, or a delivery on terms that aren't its agreement's.
  This search finds the routes by itself, so it covers new ones too.
- With ample balances, a distributor that bills correctly is never shown as owing anything, and each
  discount that's kept back is shown. The tickets that can be misread are exceptions, and so both
  ways of settling one are tested.
- Names ignore the same spaces and letter cases as numbers do, and the upgrade keeps names that were
  already doubled, with their ids and balances.
- Each new number, ticket, code and name is refused just when it has an invisible character, and
  older records with one can still be found, claimed and paid.
- Each role is kept to its own routes, a token is shown only once, a revoked one can't finish a
  write, and a body that's too long is refused.
- Writes that come at the same time, from one copy or two, leave the right totals. One that's sent
  again with its key, after a crash or a lost reply, counts once.

NOTES.md has the rules that must always hold, and the smaller ones that this page leaves out.
