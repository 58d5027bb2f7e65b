// What the office has asked distributors to make good.
import error
import json { Json }
import sql { Row, Rows }
import time { Date }
import server/db { Tx }
import server/http { Created }
import server/row_ids
import server/verbs { Verbs }
import ./access { Office, OfficeReading }
import ./amounts { Usd }
import ./catalog
import ./match_scope { Scope, matches_in }
import ./payments
import ./planner
import ./refusals
import ./shares { ClaimedMatch }
import ./spelling
import ./wire { Added, Day, Reference }
import ./write_offs

pub fn add_routes(edit router: access.Router) {
  router.change("POST /claims", add_claim)
  router.change("DELETE /claims/:id", delete_claim)
}

pub data Claim is Row { id: Int, distributor_id: Int, claimed_on: Date }

pub fn find(edit tx: Tx, reader: OfficeReading, id: Int) -> Claim {
  error.found(tx.find<Claim>(access.claims(reader), id))
}

// Checks the day of a payment or a write-off.
pub fn Claim.check_day(self, day: Date) {
  refusals.check_has_begun(day)
  refusals.check(day >= @claimed_on, "That day is before the claim.", "before_claim")
}

data NewClaim is Json {
  distributor_id: Int,
  number: Reference,
  claimed_on: Day,
  processor_id: Int? = none,
  ticket: Reference? = none,
  from: Day? = none,
  to: Day? = none,
}

fn NewClaim.scope(self) -> Scope {
  Scope {
    distributor_id: @distributor_id,
    processor_id: @processor_id,
    ticket: @ticket,
    from: @from,
    to: @to,
  }
}

data Unclaimed is Row { ticket: Text, day: Date, product_id: Int, amount: Usd, is_in_doubt: Bool }

// An excess on a ticket may be another product's discount: that of misbilled cases, or one that a
// claim got before the receipt was corrected. A match that it may belong to is in doubt.
//
// The excess may be outside the scope, since a ticket's products may be any processor's, and until
// it has a receipt they may be on different days.
fn find_unclaimed(edit tx: Tx, reader: OfficeReading, scope: Scope) -> List<Unclaimed> {
  whole_tickets = matches_in(reader, planner.tune(edit tx), Scope {
    distributor_id: scope.distributor_id,
    ticket: scope.ticket,
  })

  is_in_days: sql.Fragment<ClaimedMatch> =
    "day between coalesce({scope.from}, day) and coalesce({scope.to}, day)"
  tx.all<Unclaimed>("""
    select ticket, day, product_id, unclaimed as amount, is_in_doubt from (
      select *, (misbilled_cases > 0 and bool_or(excess > 0) over whole_ticket)
        or bool_or(excess > 0 and exists (
          select 1 from {access.claim_lines(reader)}
          where claim_line.distributor_id = matched.distributor_id
            and claim_line.ticket = matched.ticket and claim_line.product_id = matched.product_id
        )) over whole_ticket as is_in_doubt
      from {whole_tickets} matched where (receipt_id is null or {is_in_days})
      window whole_ticket as (partition by distributor_id, ticket)
    ) judged
    where unclaimed > 0 and {is_in_days}
      and processor_id = coalesce({scope.processor_id}, processor_id)
    """)
}

fn add_lines(office: Office, edit tx: Tx, id: Int, distributor_id: Int, lines: [Unclaimed]) {
  reader = office.reader()
  tx.execute("""
    insert into {office.claim_lines()}
      (claim_id, distributor_id, ticket, day, product_id, amount, invoices)
    select {id}, {distributor_id}, ticket, day, product_id, amount, array(
      select number from (
        select distinct invoice_id from {access.invoice_lines(reader)}
        where invoice_line.ticket = chosen.ticket and invoice_line.product_id = chosen.product_id
      ) naming
      join {access.invoices(reader)} on invoice.id = invoice_id
      where invoice.distributor_id = {distributor_id} order by invoice.id)
    from unnest(
      {lines.map(line => line.ticket)}::text[], {lines.map(line => line.day)}::date[],
      {lines.map(line => line.product_id)}::bigint[], {lines.map(line => line.amount)}::numeric[]
    ) chosen (ticket, day, product_id, amount)
    order by day, ticket, product_id
    """)
}

data Made is Json { id: Int, held_back: List<ClaimedMatch> }

// A repeat gets the first reply as it was, like any other write's.
Made is row_ids.Searchable { skip held_back }

fn add_claim(office: Office, edit tx: Tx, new: NewClaim) -> Created<Made> {
  refusals.check_has_begun(new.claimed_on)
  catalog.check_distributor(edit tx, new.distributor_id)
  added = tx.execute_one<Added>("""
    insert into {office.claims()} (distributor_id, number, claimed_on)
    values ({new.distributor_id}, {spelling.to_record(new.number)}, {new.claimed_on})
    on conflict do nothing returning id
    """)
    else fail refusals.already_recorded()

  unclaimed = find_unclaimed(edit tx, office.reader(), new.scope())
  taken = unclaimed.filter(each => new.ticket is not none or not each.is_in_doubt)
  refusals.check(not taken.is_empty(), "There's nothing to claim.", "nothing_to_claim")
  add_lines(office, edit tx, added.id, new.distributor_id, taken)

  // Whatever is still unclaimed was held back. Naming the tickets only saves time.
  tickets = unclaimed.filter(each => each.is_in_doubt).map(each => each.ticket)
  for_lists = planner.tune_for_lists(edit tx)
  held_back = tx.all<ClaimedMatch>("""
    select * from {matches_in(office.reader(), for_lists.tuned, new.scope())} matched
    where ticket = any({tickets}) and unclaimed > 0 order by day, ticket, product_id
    """)
  Created(Made { id: added.id, held_back })
}

// This is for a claim that was entered by mistake.
fn delete_claim(office: Office, edit tx: Tx, id: Int) {
  if not payments.of_claim(edit tx, office.reader(), id).is_empty()
      or write_offs.of_claim(edit tx, office.reader(), id) is not none {
    fail error.conflict("That claim has a payment or a write-off.", code: "claim_in_use")
  }

  tx.must_change("delete from {office.claims()} where id = {id}")
}
