// What the office has asked distributors to make good.
import error
import json { Json }
import sql { Row, Rows }
import time { Date }
import server/db { Tx }
import server/http { Created }
import server/row_ids
import server/verbs { Verbs }
import ./access { Office, OfficeReading }
import ./catalog
import ./matching { Scope }
import ./payments
import ./shares { ClaimedMatch }
import ./wire { Added, Day, Reference }
import ./write_offs

pub fn add_routes(edit router: access.Router) {
  router.change("POST /claims", add_claim)
  router.change("DELETE /claims/:id", delete_claim)
}

pub data Claim is Row { id: Int, distributor_id: Int, claimed_on: Date }

pub fn find(edit tx: Tx, reader: OfficeReading, id: Int) -> Claim {
  error.found(tx.find<Claim>(access.claims(reader), id))
}

// Checks the day of a payment or a write-off.
pub fn Claim.check_day(self, day: Date) {
  wire.check_has_begun(day)
  wire.check(day >= @claimed_on, "That day is before the claim.", "before_claim")
}

data NewClaim is Json {
  distributor_id: Int,
  number: Reference,
  claimed_on: Day,
  processor_id: Int? = none,
  ticket: Reference? = none,
  from: Day? = none,
  to: Day? = none,
}

fn NewClaim.scope(self) -> Scope {
  Scope {
    distributor_id: @distributor_id,
    processor_id: @processor_id,
    ticket: @ticket,
    from: @from,
    to: @to,
  }
}

// The matches that a claim takes. If a ticket shows an excess, a discount for its misbilled cases
// may have come under the wrong code, so they wait for a claim that names the ticket. That code may
// be another processor's.
fn claimable(reader: OfficeReading, scope: Scope) -> Rows<ClaimedMatch> {
  whole_tickets = matching.matches_in(reader, Scope { ..scope, processor_id: none })
  var rows: Rows<ClaimedMatch> = """
    select * from (
      select *, bool_or(excess > 0) over (partition by distributor_id, ticket) as shows_excess
      from {whole_tickets} matched
    ) judged
    where unclaimed > 0 and ({scope.ticket is not none} or not (misbilled_cases > 0 and shows_excess))
    """
  if scope.processor_id is some(id) { rows = rows.where("processor_id = {id}") }
  rows
}

// Returns false if there's nothing to claim.
fn add_lines(office: Office, edit tx: Tx, id: Int, scope: Scope) -> Bool {
  reader = office.reader()
  tx.execute("""
    insert into {office.claim_lines()}
      (claim_id, distributor_id, ticket, day, product_id, amount, invoices)
    select {id}, distributor_id, ticket, day, product_id, unclaimed, array(
      select number from (
        select distinct invoice_id from {access.invoice_lines(reader)}
        where invoice_line.ticket = chosen.ticket and invoice_line.product_id = chosen.product_id
      ) naming
      join {access.invoices(reader)} on invoice.id = invoice_id
      where invoice.distributor_id = chosen.distributor_id order by invoice.id)
    from {claimable(reader, scope)} chosen order by day, ticket, product_id
    """)
  tx.one<Int>("select id from {access.claim_lines(reader)} where claim_id = {id} limit 1")
    is not none
}

data Made is Json { id: Int, held_back: List<ClaimedMatch> }

// A repeat gets the first reply as it was, like any other write's.
Made is row_ids.Searchable { skip held_back }

fn add_claim(office: Office, edit tx: Tx, new: NewClaim) -> Created<Made> {
  wire.check_has_begun(new.claimed_on)
  catalog.check_distributor(edit tx, new.distributor_id)
  added = tx.execute_one<Added>("""
    insert into {office.claims()} (distributor_id, number, claimed_on)
    values ({new.distributor_id}, {wire.canonical(new.number)}, {new.claimed_on})
    on conflict do nothing returning id
    """)
    else fail wire.already_recorded()

  matching.skip_compiling(edit tx)
  has_lines = add_lines(office, edit tx, added.id, new.scope())
  wire.check(has_lines, "There's nothing to claim.", "nothing_to_claim")

  // Whatever is still unclaimed was held back. Asking for misbilled cases only saves time.
  held_back = tx.all<ClaimedMatch>("""
    select * from {matching.matches_in(office.reader(), new.scope())} matched
    where misbilled_cases > 0 and unclaimed > 0 order by day, ticket, product_id
    """)
  Created(Made { id: added.id, held_back })
}

// This is for a claim that was entered by mistake.
fn delete_claim(office: Office, edit tx: Tx, id: Int) {
  if not payments.of_claim(edit tx, office.reader(), id).is_empty()
      or write_offs.of_claim(edit tx, office.reader(), id) is not none {
    fail error.conflict("That claim has a payment or a write-off.", code: "claim_in_use")
  }

  tx.must_change("delete from {office.claims()} where id = {id}")
}
