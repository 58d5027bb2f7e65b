// What the kitchens have received. A receipt is one delivery ticket.
import error
import format
import json { Json }
import sql { Row }
import time { Date }
import server/db { Page, Tx }
import server/http { Created }
import server/verbs { Verbs }
import ./access { Kitchen, KitchenReading, Office }
import ./amounts { Cases }
import ./catalog
import ./ledger
import ./refusals
import ./returns { Return }
import ./spelling
import ./wire { Added, Day, Paging, Reference }

pub fn add_routes(edit router: access.Router) {
  router.read("GET /receipts", list_receipts)
  router.query("GET /receipts/:id", show_receipt)
  router.change("POST /receipts", add_receipt)
  router.change("DELETE /receipts/:id", delete_receipt)
}

data Receipt is Json, Row {
  id: Int,
  distributor_id: Int,
  ticket: Text,
  received_on: Date,
  recorded_by: Int,
}

data Filter is http.Query { ticket: Reference? = none }

fn list_receipts(_: KitchenReading, filter: Filter, paging: Paging) -> Page<Receipt> {
  var rows = access.receipts()
  if filter.ticket is some(ticket) { rows = rows.where("ticket = {spelling.canonical(ticket)}") }
  db.page<Receipt>(rows, "id", paging.page())
}

data Line is Json, Row {
  id: Int,
  order_id: Int,
  product_id: Int,
  substitute_for: Int?,
  cases: Int,
  replacement_cases: Int,
}

data ReceiptView is Json { receipt: format.Flat<Receipt>, lines: List<Line>, returns: List<Return> }

fn show_receipt(_: KitchenReading, edit tx: Tx, id: Int) -> ReceiptView {
  receipt = error.found(tx.find<Receipt>(access.receipts(), id))
  lines = tx.all<Line>("""
    select id, order_id, product_id, nullif(ordered_product_id, product_id) as substitute_for, cases,
      replacement_cases
    from {access.receipt_lines()} where receipt_id = {id} order by id
    """)
  returned = returns.of_lines(edit tx, lines.map(line => line.id))
  ReceiptView { receipt: format.Flat(receipt), lines, returns: returned }
}

// More than the line's cases has a refusal of its own.
type Replacements = Int where it >= 0

// `product_id` is what arrived. If that's a substitute, `substitute_for` is what was ordered.
// `replacement_cases` are those of its `cases` that were sent for ones that went back.
data NewLine is Json {
  order_id: Int,
  product_id: Int,
  substitute_for: Int? = none,
  cases: Cases,
  replacement_cases: Replacements = 0,
}

fn NewLine.ordered_product_id(self) -> Int { @substitute_for else @product_id }

data NewReceipt is Json {
  distributor_id: Int,
  ticket: Reference,
  received_on: Day,
  lines: List<NewLine>,
}

data LineRow is Row {
  receipt_id: Int,
  order_id: Int,
  ordered_product_id: Int,
  product_id: Int,
  cases: Int,
  replacement_cases: Int,
}

// The cases are already in the kitchen, so they're recorded even if that's more than was ordered,
// or the order has been closed. Replacements aren't checked against returns, which may be typed
// later.
fn add_receipt(kitchen: Kitchen, edit tx: Tx, new: NewReceipt) -> Created<Added> {
  refusals.check_has_begun(new.received_on)
  refusals.check_lines(
    new.lines.map(line => (line.order_id, line.ordered_product_id(), line.product_id))
  )
  refusals.check(
    new.lines.all(line => line.replacement_cases <= line.cases),
    "A line has more replacements than cases.",
    "too_many_replacements",
  )
  catalog.check_distributor(edit tx, new.distributor_id)
  _ = catalog.check_products(edit tx, new.lines.map(line => line.product_id))
  check_ordered(edit tx, new)

  added = tx.execute_one<Added>("""
    insert into {kitchen.receipts()} (distributor_id, ticket, received_on, recorded_by)
    values ({new.distributor_id}, {spelling.to_record(new.ticket)}, {new.received_on},
      {kitchen.account_id})
    on conflict do nothing returning id
    """)
    else fail refusals.already_recorded()
  _ = tx.insert_all(
    kitchen.receipt_lines(),
    new.lines.map(line => LineRow {
      receipt_id: added.id,
      order_id: line.order_id,
      ordered_product_id: line.ordered_product_id(),
      product_id: line.product_id,
      cases: line.cases,
      replacement_cases: line.replacement_cases,
    }),
  )
  processor_ids = processors_of(edit tx, added.id)
  ledger.settle(edit tx, kitchen.turn, processor_ids, new.received_on)
  Created(added)
}

data OrderedProduct is Row { order_id: Int, product_id: Int }

fn check_ordered(edit tx: Tx, new: NewReceipt) {
  ordered = Set.of(tx.all<OrderedProduct>("""
    select order_id, product_id from {access.order_lines()}
    join {access.orders()} on purchase_order.id = order_id
    where distributor_id = {new.distributor_id}
      and order_id = any({new.lines.map(line => line.order_id)})
    """))

  for line in new.lines {
    refusals.check(
      ordered.has(OrderedProduct {
        order_id: line.order_id,
        product_id: line.ordered_product_id(),
      }),
      "A product isn't on that order from this distributor. If it's a substitute, say what for.",
      "not_ordered",
    )
  }
}

// This is for a receipt that was entered by mistake.
fn delete_receipt(office: Office, edit tx: Tx, id: Int) {
  receipt = error.found(tx.find<Receipt>(access.receipts(), id))
  line_ids = tx.all<Int>("select id from {access.receipt_lines()} where receipt_id = {id}")
  if not returns.of_lines(edit tx, line_ids).is_empty() {
    fail error.conflict("That receipt has returns. Delete them first.", code: "has_returns")
  }

  processor_ids = processors_of(edit tx, id)
  tx.delete(office.receipts(), receipt)
  ledger.settle(edit tx, office.turn, processor_ids, receipt.received_on)
}

fn processors_of(edit tx: Tx, receipt_id: Int) -> List<Int> {
  tx.all<Int>("""
    select distinct processor_id from {access.receipt_lines()}
    join {access.products()} on product.id = product_id
    where receipt_id = {receipt_id} order by 1
    """)
}
