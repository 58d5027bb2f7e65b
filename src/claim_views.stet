// How each claim stands today.
import error
import format
import json { Json }
import sql { Row, Rows }
import time { Date }
import server/db { Page, Tx }
import server/http
import server/verbs { Verbs }
import ./access { OfficeReading }
import ./amounts { Usd }
import ./matching
import ./payments { Payment }
import ./shares { Split }
import ./wire { Day, Items, Paging, Reference }
import ./write_offs { WriteOff }

pub fn add_routes(edit router: access.Router) {
  router.query("GET /claims", list_claims)
  router.query("GET /claims/:id", show_claim)
  router.query("GET /claim-ages", show_ages)
}

type Status = open | written_off | settled
Status is Json
Status is Row

data Summary is Json, Row {
  id: Int,
  distributor_id: Int,
  number: Text,
  claimed_on: Date,
  status: Status,
  split: format.Flat<Split>,
}

fn summaries(reader: OfficeReading) -> Rows<Summary> {
  """
    select claim.*, total.*, case
      when open > 0 then 'open' when written_off > 0 then 'written_off' else 'settled'
    end as status
    from {access.claims(reader)}
    cross join lateral (
      select coalesce(sum(amount), 0) as amount, coalesce(sum(paid), 0) as paid,
        coalesce(sum(open), 0) as open, coalesce(sum(written_off), 0) as written_off,
        coalesce(sum(cleared), 0) as cleared
      from {shares.lines(reader)} line where line.claim_id = claim.id
    ) total
    """
}

data Filter is http.Query {
  distributor_id: Int? = none,
  number: Reference? = none,
  status: Status? = none,
}

fn list_claims(
  reader: OfficeReading,
  edit tx: Tx,
  filter: Filter,
  paging: Paging,
) -> Page<Summary> {
  matching.skip_compiling(edit tx)
  var rows = summaries(reader)
  if filter.distributor_id is some(id) { rows = rows.where("distributor_id = {id}") }
  if filter.number is some(number) { rows = rows.where("number = {wire.canonical(number)}") }
  if filter.status is some(status) { rows = rows.where("status = {status}") }
  tx.page<Summary>(rows, "id", paging.page())
}

data Line is Json, Row {
  ticket: Text,
  day: Date,
  product_id: Int,
  product: Text,
  invoices: List<Text>,
  split: format.Flat<Split>,
}

data ClaimView {
  summary: format.Flat<Summary>,
  lines: List<Line>,
  payments: List<Payment>,
  write_off: WriteOff?,
}

ClaimView is Json { writes_null = true }

fn show_claim(reader: OfficeReading, edit tx: Tx, id: Int) -> ClaimView {
  matching.skip_compiling(edit tx)
  summary = error.found(tx.find<Summary>(summaries(reader), id))
  lines = tx.all<Line>("""
    select ticket, day, product_id, product.name as product, invoices, line.*
    from {shares.lines(reader)} line
    join {access.claim_lines(reader)} on claim_line.id = line.id
    join {access.products()} on product.id = product_id
    where line.claim_id = {id} order by line.id
    """)
  ClaimView {
    summary: format.Flat(summary),
    lines,
    payments: payments.of_claim(edit tx, reader, id),
    write_off: write_offs.of_claim(edit tx, reader, id),
  }
}

// What's open, by the days since it was claimed.
data Ages is Json, Row {
  distributor_id: Int,
  distributor: Text,
  up_to_30: Usd,
  up_to_60: Usd,
  up_to_90: Usd,
  over_90: Usd,
}

data AsOf is http.Query { on: Day? = none }

// A claim that's after the day counts as new, so that every open dollar is somewhere.
fn show_ages(reader: OfficeReading, edit tx: Tx, as_of: AsOf) -> Items<Ages> {
  matching.skip_compiling(edit tx)
  day: Date = as_of.on else time.date(Clock.now())
  items = tx.all<Ages>("""
    select distributor_id, name as distributor,
      coalesce(sum(open) filter (where age <= 30), 0) as up_to_30,
      coalesce(sum(open) filter (where age between 31 and 60), 0) as up_to_60,
      coalesce(sum(open) filter (where age between 61 and 90), 0) as up_to_90,
      coalesce(sum(open) filter (where age > 90), 0) as over_90
    from (
      select distributor_id, open, {day}::date - claimed_on as age
      from {summaries(reader)} summary where open > 0
    ) aged
    join {access.distributors()} on distributor.id = distributor_id
    group by distributor_id, name order by distributor_id
    """)
  Items { items }
}
