// How each claim stands today.
import error
import format
import json { Json }
import sql { Row, Rows }
import time { Date }
import server/db { Page, Tx }
import server/http
import server/verbs { Verbs }
import ./access { Claims, OfficeReading }
import ./amounts { Usd }
import ./payments { Payment }
import ./planner
import ./shares { LineSplit, Split }
import ./spelling
import ./wire { Day, Items, Paging, Reference }
import ./write_offs { WriteOff }

pub fn add_routes(edit router: access.Router) {
  router.query("GET /claims", list_claims)
  router.query("GET /claims/:id", show_claim)
  router.query("GET /claim-ages", show_ages)
}

type Status = open | written_off | settled
Status is Json
Status is Row

data Summary is Json, Row {
  id: Int,
  distributor_id: Int,
  number: Text,
  claimed_on: Date,
  status: Status,
  split: format.Flat<Split>,
}

// `offset 0` has each claim looked up from its totals. In a plain join, Postgres might work out all
// the totals again for each claim.
fn summaries(reader: OfficeReading, lines: Rows<LineSplit>) -> Rows<Summary> {
  """
    select named.*, total.*, case
      when open > 0 then 'open' when written_off > 0 then 'written_off' else 'settled'
    end as status
    from (
      select claim_id, sum(amount) as amount, sum(paid) as paid, sum(open) as open,
        sum(written_off) as written_off, sum(cleared) as cleared
      from {lines} line group by claim_id
    ) total
    cross join lateral (
      select * from {access.claims(reader)} where claim.id = total.claim_id offset 0
    ) named
    """
}

fn summaries_of(edit tx: Tx, reader: OfficeReading, chosen: Rows<Claims>) -> Rows<Summary> {
  ids = tx.all<Int>("select id from {chosen}")
  for_lists = planner.tune_for_lists(edit tx)
  summaries(reader, shares.lines(edit tx, reader, for_lists, ids))
}

data Filter is http.Query {
  distributor_id: Int? = none,
  number: Reference? = none,
  status: Status? = none,
}

fn list_claims(
  reader: OfficeReading,
  edit tx: Tx,
  filter: Filter,
  paging: Paging,
) -> Page<Summary> {
  var chosen = access.claims(reader)
  if filter.distributor_id is some(id) { chosen = chosen.where("distributor_id = {id}") }
  if filter.number is some(number) {
    chosen = chosen.where("number = {spelling.canonical(number)}")
  }

  var rows = summaries_of(edit tx, reader, chosen)
  if filter.status is some(status) { rows = rows.where("status = {status}") }
  tx.page<Summary>(rows, "id", paging.page())
}

data Line is Json, Row {
  ticket: Text,
  day: Date,
  product_id: Int,
  product: Text,
  invoices: List<Text>,
  split: format.Flat<Split>,
}

data ClaimView {
  summary: format.Flat<Summary>,
  lines: List<Line>,
  payments: List<Payment>,
  write_off: WriteOff?,
}

ClaimView is Json { writes_null = true }

fn show_claim(reader: OfficeReading, edit tx: Tx, id: Int) -> ClaimView {
  for_lists = planner.tune_for_lists(edit tx)
  splits = shares.lines(edit tx, reader, for_lists, [id])
  summary = error.found(tx.find<Summary>(summaries(reader, splits), id))
  lines = tx.all<Line>("""
    select ticket, day, product_id, product.name as product, invoices, line.*
    from {splits} line
    join {access.claim_lines(reader)} on claim_line.id = line.id
    join {access.products()} on product.id = product_id
    order by line.id
    """)
  ClaimView {
    summary: format.Flat(summary),
    lines,
    payments: payments.of_claim(edit tx, reader, id),
    write_off: write_offs.of_claim(edit tx, reader, id),
  }
}

// What's open, by the days since it was claimed.
data Ages is Json, Row {
  distributor_id: Int,
  distributor: Text,
  up_to_30: Usd,
  up_to_60: Usd,
  up_to_90: Usd,
  over_90: Usd,
}

data AsOf is http.Query { on: Day? = none }

// A claim that's after the day counts as new, so that every open dollar is somewhere.
fn show_ages(reader: OfficeReading, edit tx: Tx, as_of: AsOf) -> Items<Ages> {
  day: Date = as_of.on else time.date(Clock.now())
  all = summaries_of(edit tx, reader, access.claims(reader))
  items = tx.all<Ages>("""
    select distributor_id,
      (select name from {access.distributors()} where id = aged.distributor_id) as distributor,
      coalesce(sum(open) filter (where age <= 30), 0) as up_to_30,
      coalesce(sum(open) filter (where age between 31 and 60), 0) as up_to_60,
      coalesce(sum(open) filter (where age between 61 and 90), 0) as up_to_90,
      coalesce(sum(open) filter (where age > 90), 0) as over_90
    from (
      select distributor_id, open, {day}::date - claimed_on as age
      from {all} summary where open > 0
    ) aged
    group by distributor_id order by distributor_id
    """)
  Items { items }
}
