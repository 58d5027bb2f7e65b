// What the office has asked distributors to make good.
import error
import json { Json }
import sql { Row }
import time { Date }
import server/db { Tx }
import server/http { Created }
import server/row_ids
import server/verbs { Verbs }
import ./access { Office, OfficeReading }
import ./catalog
import ./claim_draft { Unclaimed }
import ./match_scope { Scope }
import ./payments
import ./refusals
import ./shares { ClaimedMatch }
import ./spelling
import ./wire { Added, Day, Reference }
import ./write_offs

pub fn add_routes(edit router: access.Router) {
  router.change("POST /claims", add_claim)
  router.change("DELETE /claims/:id", delete_claim)
}

pub data Claim is Row { id: Int, distributor_id: Int, claimed_on: Date }

pub fn find(edit tx: Tx, reader: OfficeReading, id: Int) -> Claim {
  error.found(tx.find<Claim>(access.claims(reader), id))
}

// Checks the day of a payment or a write-off.
pub fn Claim.check_day(self, day: Date) {
  refusals.check_has_begun(day)
  refusals.check(day >= @claimed_on, "That day is before the claim.", "before_claim")
}

data NewClaim is Json {
  distributor_id: Int,
  number: Reference,
  claimed_on: Day,
  processor_id: Int? = none,
  ticket: Reference? = none,
  from: Day? = none,
  to: Day? = none,
}

fn NewClaim.scope(self) -> Scope {
  Scope {
    distributor_id: @distributor_id,
    processor_id: @processor_id,
    ticket: @ticket,
    from: @from,
    to: @to,
  }
}

fn add_lines(office: Office, edit tx: Tx, id: Int, distributor_id: Int, lines: [Unclaimed]) {
  reader = office.reader()
  tx.execute("""
    insert into {office.claim_lines()}
      (claim_id, distributor_id, ticket, day, product_id, amount, invoices)
    select {id}, {distributor_id}, ticket, day, product_id, amount, array(
      select number from (
        select distinct invoice_id from {access.invoice_lines(reader)}
        where invoice_line.ticket = chosen.ticket and invoice_line.product_id = chosen.product_id
      ) naming
      join {access.invoices(reader)} on invoice.id = invoice_id
      where invoice.distributor_id = {distributor_id} order by invoice.id)
    from unnest(
      {lines.map(line => line.ticket)}::text[], {lines.map(line => line.day)}::date[],
      {lines.map(line => line.product_id)}::bigint[], {lines.map(line => line.amount)}::numeric[]
    ) chosen (ticket, day, product_id, amount)
    order by day, ticket, product_id
    """)
}

data Made is Json { id: Int, held_back: List<ClaimedMatch> }

// A repeat gets the first reply as it was, like any other write's.
Made is row_ids.Searchable { skip held_back }

fn add_claim(office: Office, edit tx: Tx, new: NewClaim) -> Created<Made> {
  refusals.check_has_begun(new.claimed_on)
  catalog.check_distributor(edit tx, new.distributor_id)
  added = tx.execute_one<Added>("""
    insert into {office.claims()} (distributor_id, number, claimed_on)
    values ({new.distributor_id}, {spelling.to_record(new.number)}, {new.claimed_on})
    on conflict do nothing returning id
    """)
    else fail refusals.already_recorded()

  draft = claim_draft.draft(edit tx, office.reader(), new.scope())
  refusals.check(not draft.lines.is_empty(), "There's nothing to claim.", "nothing_to_claim")
  add_lines(office, edit tx, added.id, new.distributor_id, draft.lines)
  Created(Made { id: added.id, held_back: draft.held_back })
}

// This is for a claim that was entered by mistake.
fn delete_claim(office: Office, edit tx: Tx, id: Int) {
  if not payments.of_claim(edit tx, office.reader(), id).is_empty()
      or write_offs.of_claim(edit tx, office.reader(), id) is not none {
    fail error.conflict("That claim has a payment or a write-off.", code: "claim_in_use")
  }

  tx.must_change("delete from {office.claims()} where id = {id}")
}
