// Compares a processor's monthly report with the kitchens' receipts and the distributors' invoices.
import error
import format
import json { Json }
import sql { Row }
import time { Date }
import server/db { Tx }
import server/verbs { Verbs }
import ./access { OfficeReading }
import ./amounts { Pounds, Usd }
import ./ledger
import ./matching
import ./planner
import ./reports { Month }

pub fn add_routes(edit router: access.Router) {
  router.query("GET /reports/:processor_id/:month", show_comparison)
}

// `received_cases` is net of the month's returns. The fields after it are about the invoices so
// far for the month's deliveries, so that one which is dated next month still matches.
data Counts is Json, Row {
  product_id: Int,
  product: Text,
  reported_cases: Int,
  received_cases: Int,
  unbilled_cases: Int,
  overbilled_cases: Int,
  misbilled_cases: Int,
  missing_discount: Usd,
  excess_discount: Usd,
}

data Weights is Row { product_id: Int, drawn: Drawn }
data Drawn is Json, Row { ingredient_id: Int, reported_pounds: Pounds, credited_pounds: Pounds }

// `reported_pounds` is none if the report doesn't state this balance.
data Closing is Json, Row { ingredient_id: Int, reported_pounds: Pounds?, district_pounds: Pounds }

type Finding =
  | cases_differ
  | weight_differs
  | unbilled
  | overbilled
  | misbilled
  | missing_discount
  | excess_discount

Finding is Json

fn findings(counts: Counts, drawn: [Drawn]) -> List<Finding> {
  claim result.is_empty()
    == (counts.is_settled()
      and every each in drawn { each.reported_pounds == each.credited_pounds })

  Finding.all.filter(finding => match finding {
    :cases_differ => counts.reported_cases != counts.received_cases
    :weight_differs => drawn.any(each => each.reported_pounds != each.credited_pounds)
    :unbilled => counts.unbilled_cases > 0
    :overbilled => counts.overbilled_cases > 0
    :misbilled => counts.misbilled_cases > 0
    :missing_discount => counts.missing_discount > 0
    :excess_discount => counts.excess_discount > 0
  })
}

fn Closing.agrees(self) -> Bool {
  @reported_pounds is none or @reported_pounds == @district_pounds
}

data Line is Json { counts: format.Flat<Counts>, drawn: List<Drawn>, findings: List<Finding> }
data Comparison is Json { agrees: Bool, lines: List<Line>, closing_balances: List<Closing> }

spec fn Counts.is_settled(self) -> Bool {
  @reported_cases == @received_cases
    and max(max(@unbilled_cases, @overbilled_cases), @misbilled_cases) <= 0
    and max(@missing_discount.units, @excess_discount.units) <= 0
}

// `products` has each product that's in `weights`.
fn Comparison.of(
  products: [Counts],
  weights: [Weights],
  take closings: List<Closing>,
) -> Comparison {
  // It agrees just when nothing that's compared differs.
  spec products_agree = every counts in products {
    counts.is_settled() and every each in weights {
      each.product_id != counts.product_id
        or each.drawn.reported_pounds == each.drawn.credited_pounds
    }
  }

  spec closings_agree = every closing in old closings {
    closing.reported_pounds is none or closing.reported_pounds == closing.district_pounds
  }

  claim result.agrees == (products_agree and closings_agree)

  by_product = weights.group_by(each => each.product_id)
  lines = products.map(counts => {
    drawn = (by_product.get(counts.product_id) else []).map(each => each.drawn)
    Line { counts: format.Flat(counts), drawn, findings: findings(counts, drawn) }
  })

  agrees = lines.all(line => line.findings.is_empty()) and closings.all(closing => closing.agrees())
  Comparison { agrees, lines, closing_balances: closings }
}

data Period { report_id: Int, processor_id: Int, first: Date, last: Date }

fn show_comparison(
  reader: OfficeReading,
  edit tx: Tx,
  processor_id: Int,
  month: Month,
) -> Comparison {
  report_id = error.found(
    tx.one<Int>(
      "select id from {access.reports(reader)} where processor_id = {processor_id} and month = {month}"
    )
  )
  period = Period { report_id, processor_id, first: month.first_day(), last: month.last_day() }
  weights = load_weights(edit tx, reader, period)
  products = load_counts(edit tx, reader, period, weights.map(each => each.product_id))
  Comparison.of(products, weights, load_closings(edit tx, reader, period))
}

fn load_weights(edit tx: Tx, reader: OfficeReading, period: Period) -> List<Weights> {
  tx.all<Weights>("""
    select product_id, ingredient_id, sum(reported) as reported_pounds,
      sum(credited) as credited_pounds
    from (
      select product_id, ingredient_id, pounds as reported, 0 as credited
      from {access.report_draws(reader)} where report_id = {period.report_id}
      union all
      select product_id, ingredient_id, 0, -pounds
      from {access.entries()} join {access.receipt_lines()} on receipt_line.id = line_id
      where processor_id = {period.processor_id} and day between {period.first} and {period.last}
        and pounds <> 0
    ) weight
    group by product_id, ingredient_id order by product_id, ingredient_id
    """)
}

// A processor needn't report a product that used none of the district's weight.
fn load_counts(edit tx: Tx, reader: OfficeReading, period: Period, drawing: [Int]) -> List<Counts> {
  tuned = planner.tune(edit tx)
  tx.all<Counts>("""
    select product_id, product.name as product, sum(reported)::bigint as reported_cases,
      sum(received)::bigint as received_cases, sum(unbilled)::bigint as unbilled_cases,
      sum(overbilled)::bigint as overbilled_cases, sum(misbilled)::bigint as misbilled_cases,
      sum(missing) as missing_discount, sum(excess) as excess_discount
    from (
      select product_id, true as is_listed, cases as reported, 0 as received, 0 as unbilled,
        0 as overbilled, 0 as misbilled, 0 as missing, 0 as excess
      from {access.report_lines(reader)} where report_id = {period.report_id}
      union all
      select product_id, false, 0, received_cases, unbilled_cases, overbilled_cases,
        misbilled_cases, missing, excess
      from {matching.matches(reader, tuned)} matched
      where processor_id = {period.processor_id} and day between {period.first} and {period.last}
      union all
      select product_id, false, 0, -case_return.cases, 0, 0, 0, 0, 0
      from {access.returns()} join {access.receipt_lines()} on receipt_line.id = line_id
      where returned_on between {period.first} and {period.last}
    ) counted
    join {access.products()} on product.id = product_id
    group by product_id, product.name having bool_or(is_listed) or product_id = any({drawing})
    order by product_id
    """)
}

fn load_closings(edit tx: Tx, reader: OfficeReading, period: Period) -> List<Closing> {
  tx.all<Closing>("""
    select ingredient.id as ingredient_id, report_balance.pounds as reported_pounds,
      coalesce((
        select balance from {access.entries()}
        where processor_id = {period.processor_id} and entry.ingredient_id = ingredient.id
          and day <= {period.last}
        order by day desc, position desc limit 1), 0) as district_pounds
    from {access.ingredients()}
    left join {access.report_balances(reader)}
      on report_id = {period.report_id} and ingredient_id = ingredient.id
    where report_id is not null or ingredient.id in (
      select known.ingredient_id from {ledger.balance_keys()} known
      where processor_id = {period.processor_id})
    order by ingredient.id
    """)
}
