// Processors' monthly reports. They're compared with the district's records, and never change them.
import json { Json }
import sql { Row }
import time { Date, YearMonth }
import server/db { Page, Tx }
import server/row
import server/verbs { Verbs }
import ./access { Office, OfficeReading }
import ./amounts { Pounds, SignedCases, SignedPounds }
import ./catalog
import ./refusals
import ./wire { Paging }

pub fn add_routes(edit router: access.Router) {
  router.read("GET /reports", list_reports)
  router.change("PUT /reports/:processor_id/:month", put_report)
  router.change("DELETE /reports/:processor_id/:month", delete_report)
}

pub type Month = YearMonth where 2000 <= it.year <= 2999

data Report is Json, Row { processor_id: Int, month: YearMonth }

fn list_reports(reader: OfficeReading, paging: Paging) -> Page<Report> {
  db.page<Report>(access.reports(reader), "month, processor_id", paging.page())
}

data Amount is Json, Row { ingredient_id: Int, pounds: SignedPounds }

// The month's cases and the weight drawn for them, both net of returns.
data NewLine is Json { product_id: Int, cases: SignedCases, drawn: List<Amount> }

data NewReport is Json { lines: List<NewLine>, closing_balances: List<Amount> = [] }

data LineRow is Row { report_id: Int, product_id: Int, cases: Int }
data DrawRow is Row { report_id: Int, product_id: Int, amount: Amount }
data BalanceRow is Row { report_id: Int, amount: Amount }

// Replaces any earlier report for that month.
fn put_report(office: Office, edit tx: Tx, processor_id: Int, month: Month, new: NewReport) {
  refusals.check_has_begun(month.first_day())
  catalog.check_processor(edit tx, processor_id)
  check_report(edit tx, processor_id, new)

  tx.execute(
    "delete from {office.reports()} where processor_id = {processor_id} and month = {month}"
  )
  report_id = row.required(tx.execute_one<Int>("""
    insert into {office.reports()} (processor_id, month) values ({processor_id}, {month})
    returning id
    """))
  lines =
    new.lines.map(line => LineRow { report_id, product_id: line.product_id, cases: line.cases })
  draws = new.lines.flat_map(line => {
    line.drawn.map(amount => DrawRow { report_id, product_id: line.product_id, amount })
  })

  balances = new.closing_balances.map(amount => BalanceRow { report_id, amount })
  _ = tx.insert_all(office.report_lines(), lines)
  _ = tx.insert_all(office.report_draws(), draws)
  _ = tx.insert_all(office.report_balances(), balances)
}

fn check_report(edit tx: Tx, processor_id: Int, new: NewReport) {
  product_ids = new.lines.map(line => line.product_id)
  refusals.check_distinct(product_ids)
  refusals.check(
    catalog.check_products(edit tx, product_ids)
      .all(product => product.processor_id == processor_id),
    "A product is another processor's.",
    "wrong_processor",
  )

  var ingredient_ids = new.closing_balances.map(amount => amount.ingredient_id)
  refusals.check_distinct(ingredient_ids)
  for line in new.lines {
    drawn_ids = line.drawn.map(amount => amount.ingredient_id)
    refusals.check_distinct(drawn_ids)
    ingredient_ids += drawn_ids
  }

  catalog.check_ingredients(edit tx, ingredient_ids)
}

fn delete_report(office: Office, edit tx: Tx, processor_id: Int, month: Month) {
  tx.must_change(
    "delete from {office.reports()} where processor_id = {processor_id} and month = {month}"
  )
}
