// The matches, and the discounts that are missing from them.
import json { Json }
import sql { Row, Rows }
import server/db { Page, Tx }
import server/http
import server/verbs { Verbs }
import ./access { OfficeReading }
import ./amounts { Usd }
import ./match_scope { Scope, matches_in }
import ./planner
import ./shares { ClaimedMatch }
import ./wire { Paging }

pub fn add_routes(edit router: access.Router) {
  router.query("GET /matches", list_matches)
  router.query("GET /missing-discounts", show_missing_discounts)
}

type Finding = missing | unclaimed | excess | unbilled | overbilled
data Having is http.Query { finding: Finding? = none }

fn with_finding(rows: Rows<ClaimedMatch>, finding: Finding) -> Rows<ClaimedMatch> {
  rows.where(match finding {
    :missing => "missing > 0"
    :unclaimed => "unclaimed > 0"
    :excess => "excess > 0"
    :unbilled => "unbilled_cases > 0"
    :overbilled => "overbilled_cases > 0"
  })
}

fn list_matches(
  reader: OfficeReading,
  edit tx: Tx,
  scope: Scope,
  having: Having,
  paging: Paging,
) -> Page<ClaimedMatch> {
  var rows = matches_in(reader, planner.tune(edit tx), scope)
  if having.finding is some(finding) { rows = with_finding(rows, finding) }
  tx.page<ClaimedMatch>(rows, "day, distributor_id, ticket, product_id", paging.page())
}

data Debt is Json, Row {
  distributor_id: Int,
  distributor: Text,
  missing: Usd,
  unclaimed: Usd,
  claimed: Usd,
  written_off: Usd,
  not_yet_billed: Usd,
}

// The totals cover every page. Too much discount on one line doesn't hide too little on another.
data MissingDiscounts is Json {
  total: Usd,
  unclaimed: Usd,
  claimed: Usd,
  written_off: Usd,
  // Earned on cases that no invoice has billed. If it lingers, a ticket may have been mistyped.
  not_yet_billed: Usd,
  by_distributor: List<Debt>,
  items: List<ClaimedMatch>,
  next: Text?,
}

fn show_missing_discounts(
  reader: OfficeReading,
  edit tx: Tx,
  scope: Scope,
  paging: Paging,
) -> MissingDiscounts {
  rows = matches_in(reader, planner.tune(edit tx), scope)
  by_distributor = tx.all<Debt>("""
    select distributor_id, distributor, sum(missing) as missing, sum(unclaimed) as unclaimed,
      sum(claimed) as claimed, sum(written_off) as written_off,
      sum(earned - owed) as not_yet_billed
    from {rows} matched
    group by distributor_id, distributor having sum(missing + earned - owed) > 0
    order by distributor_id
    """)
  short = with_finding(rows, :missing)
  page = tx.page<ClaimedMatch>(short, "day, distributor_id, ticket, product_id", paging.page())
  MissingDiscounts {
    total: by_distributor.sum(debt => debt.missing),
    unclaimed: by_distributor.sum(debt => debt.unclaimed),
    claimed: by_distributor.sum(debt => debt.claimed),
    written_off: by_distributor.sum(debt => debt.written_off),
    not_yet_billed: by_distributor.sum(debt => debt.not_yet_billed),
    by_distributor,
    items: page.items,
    next: page.next,
  }
}
