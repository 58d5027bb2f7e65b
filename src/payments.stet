// Money that a distributor pays on a claim. A payment is an invoice whose lines name the claim's,
// so matching counts it like any late discount, and deleting the invoice undoes it.
import error
import json { Json }
import sql { Row }
import time { Date }
import server/db { Tx }
import server/http { Created }
import server/verbs { Verbs }
import ./access { Office, OfficeReading }
import ./amounts { SignedUsd, Usd }
import ./claims
import ./invoices
import ./planner
import ./shares
import ./wire { Added, Day, Reference }

pub fn add_routes(edit router: access.Router) {
  router.change("POST /claims/:id/payments", add_payment)
}

// A line of a claim, with its share of what's missing now.
data Due is Row { id: Int, ticket: Text, product_id: Int, share: Usd, unpaid: Usd }
  where 0 <= share <= unpaid

spec fn total_share(dues: [Due]) -> Int { dues.sum(due => due.share.units) }
spec fn total_cleared(dues: [Due]) -> Int { dues.sum(due => due.unpaid.units - due.share.units) }

// Returns what each line gets, or none if that's more than they have unpaid.
fn spread(amount: Usd, dues: [Due]) -> List<Usd>? {
  require amount > 0
  claim (result is none) == (amount.units > dues.sum(due => due.unpaid.units))
  claim if result is some(parts) {
    // The money goes to the lines in order, up to their shares, and what's left goes round again.
    parts.size == dues.size and every at, part in parts {
      part.units
        == min(dues[at].share.units, max(amount.units - total_share(dues[..at]), 0)) + min(
          dues[at].unpaid.units - dues[at].share.units,
          max(amount.units - total_share(dues) - total_cleared(dues[..at]), 0),
        )
    }
  }

  // No cent is lost or made up, and no line is overpaid.
  claim if result is some(parts) {
    parts.sum(part => part.units) == amount.units
      and every at, part in parts { 0 <= part <= dues[at].unpaid }
  }

  // Nothing goes where it isn't missing, while a line is still short.
  claim if result is some(parts) and any at, part in parts { part > dues[at].share } {
    every at, part in parts { part >= dues[at].share }
  }

  if amount > dues.sum(due => due.unpaid) { return none }
  var for_shares = min(amount, dues.sum(due => due.share))
  var for_the_rest = amount - for_shares, parts = List<Usd>()
  spec (to_shares, to_the_rest) = (for_shares.units, for_the_rest.units)
  for at, due in dues {
    invariant for_shares.units == max(to_shares - total_share(dues[..at]), 0)
    invariant for_the_rest.units == max(to_the_rest - total_cleared(dues[..at]), 0)
    invariant parts.sum(part => part.units) == amount.units - for_shares.units - for_the_rest.units

    (first, second) = (min(for_shares, due.share), min(for_the_rest, due.unpaid - due.share))
    for_shares -= first
    for_the_rest -= second
    parts.push(first + second)
  }

  parts
}

fn load_dues(edit tx: Tx, reader: OfficeReading, claim_id: Int) -> List<Due> {
  for_lists = planner.tune_for_lists(edit tx)
  lines = shares.lines(edit tx, reader, for_lists, [claim_id])
  tx.all<Due>("""
    select line.id, ticket, product_id, open + written_off as share,
      line.amount - paid as unpaid
    from {lines} line join {access.claim_lines(reader)} on claim_line.id = line.id
    order by line.id
    """)
}

type Amount = SignedUsd where it > 0
data NewPayment is Json { number: Reference, paid_on: Day, amount: Amount }
data LineRow is Row { line: invoices.LineRow, claim_line_id: Int }

fn add_payment(office: Office, edit tx: Tx, id: Int, new: NewPayment) -> Created<Added> {
  found = claims.find(edit tx, office.reader(), id)
  found.check_day(new.paid_on)
  added = invoices.add_heading(office, edit tx, found.distributor_id, new.number, new.paid_on)
  dues = load_dues(edit tx, office.reader(), id)
  parts = spread(new.amount, dues)
    else fail error.new(422, "That's more than the claim has unpaid.", "more_than_claimed")

  var rows = List<LineRow>()
  for at, due in dues {
    if parts[at] == 0 { continue }
    line = invoices.LineRow {
      invoice_id: added.id,
      ticket: due.ticket,
      product_id: due.product_id,
      cases: 0,
      discount: parts[at],
    }

    rows.push(LineRow { line, claim_line_id: due.id })
  }

  _ = tx.insert_all(office.invoice_lines(), rows)
  Created(added)
}

// `id` is the invoice's.
pub data Payment is Json, Row { id: Int, number: Text, paid_on: Date, amount: Usd }

pub fn of_claim(edit tx: Tx, reader: OfficeReading, claim_id: Int) -> List<Payment> {
  tx.all<Payment>("""
    select invoice.id, number, invoiced_on as paid_on, sum(discount) as amount
    from {access.claim_lines(reader)}
    join {access.invoice_lines(reader)} on claim_line_id = claim_line.id
    join {access.invoices(reader)} on invoice.id = invoice_id
    where claim_id = {claim_id} group by invoice.id, number, invoiced_on order by invoice.id
    """)
}
