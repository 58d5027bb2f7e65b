// What distributors have billed. A credit memo is an invoice too.
import error
import format
import json { Json }
import sql { Row }
import time { Date }
import server/db { Page, Tx }
import server/http { Created }
import server/verbs { Verbs }
import ./access { Office, OfficeReading }
import ./amounts { SignedCases, SignedUsd, Usd }
import ./catalog
import ./refusals
import ./spelling
import ./wire { Added, Day, Paging, Reference }

pub fn add_routes(edit router: access.Router) {
  router.read("GET /invoices", list_invoices)
  router.query("GET /invoices/:id", show_invoice)
  router.change("POST /invoices", add_invoice)
  router.change("DELETE /invoices/:id", delete_invoice)
}

data Invoice is Json, Row { id: Int, distributor_id: Int, number: Text, invoiced_on: Date }

// `discount` is the whole line's. A credit for returned cases has negative cases, and takes back
// their discount with a negative one. A discount that's paid late has no cases.
data Line is Json, Row {
  ticket: Reference,
  product_id: Int,
  cases: SignedCases,
  discount: SignedUsd,
}

data Filter is http.Query { number: Reference? = none }

fn list_invoices(reader: OfficeReading, filter: Filter, paging: Paging) -> Page<Invoice> {
  var rows = access.invoices(reader)
  if filter.number is some(number) { rows = rows.where("number = {spelling.canonical(number)}") }
  db.page<Invoice>(rows, "id", paging.page())
}

data InvoiceView is Json { invoice: format.Flat<Invoice>, lines: List<Line> }

fn show_invoice(reader: OfficeReading, edit tx: Tx, id: Int) -> InvoiceView {
  invoice = error.found(tx.find<Invoice>(access.invoices(reader), id))
  lines =
    tx.all<Line>("select * from {access.invoice_lines(reader)} where invoice_id = {id} order by id")
  InvoiceView { invoice: format.Flat(invoice), lines }
}

data NewInvoice is Json {
  distributor_id: Int,
  number: Reference,
  invoiced_on: Day,
  lines: List<Line>,
}

pub data LineRow is Row {
  invoice_id: Int,
  ticket: Text,
  product_id: Int,
  cases: Int,
  discount: Usd,
}

// Adds an invoice that has no lines yet.
pub fn add_heading(
  office: Office,
  edit tx: Tx,
  distributor_id: Int,
  number: Str,
  day: Date,
) -> Added {
  tx.execute_one<Added>("""
    insert into {office.invoices()} (distributor_id, number, invoiced_on)
    values ({distributor_id}, {spelling.to_record(number)}, {day})
    on conflict do nothing returning id
    """)
    else fail refusals.already_recorded()
}

// An invoice may come before its receipt, or bill for cases that never came, so its tickets aren't
// looked up.
fn add_invoice(office: Office, edit tx: Tx, new: NewInvoice) -> Created<Added> {
  refusals.check_has_lines(new.lines.size)
  refusals.check(
    new.lines.all(line => line.cases.sign() * line.discount.units.sign() >= 0),
    "A line's cases and its discount can't have opposite signs.",
    "opposite_signs",
  )
  catalog.check_distributor(edit tx, new.distributor_id)
  _ = catalog.check_products(edit tx, new.lines.map(line => line.product_id))

  added = add_heading(office, edit tx, new.distributor_id, new.number, new.invoiced_on)
  rows = new.lines.map(line => LineRow {
    invoice_id: added.id,
    ticket: spelling.to_record(line.ticket),
    product_id: line.product_id,
    cases: line.cases,
    discount: line.discount,
  })

  _ = tx.insert_all(office.invoice_lines(), rows)
  Created(added)
}

// This is for an invoice that was entered by mistake. If it's a payment on a claim, that's undone.
fn delete_invoice(office: Office, edit tx: Tx, id: Int) {
  tx.must_change("delete from {office.invoices()} where id = {id}")
}
