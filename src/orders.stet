// What the district has asked its distributors for.
import error
import format
import json { Json }
import sql { Row }
import time { Date }
import server/db { Page, Tx }
import server/http { Created }
import server/verbs { Verbs }
import ./access { KitchenReading, Office }
import ./amounts { Cases }
import ./catalog
import ./refusals
import ./spelling
import ./wire { Added, Day, Paging, Reference }

pub fn add_routes(edit router: access.Router) {
  router.read("GET /orders", list_orders)
  router.query("GET /orders/:id", show_order)
  router.change("POST /orders", add_order)
  router.change("PATCH /orders/:id", change_order)
  router.change("DELETE /orders/:id", delete_order)
}

data Order is Json, Row {
  id: Int,
  distributor_id: Int,
  number: Text,
  due_on: Date,
  is_closed: Bool,
}

data Filter is http.Query { number: Reference? = none }

fn list_orders(_: KitchenReading, filter: Filter, paging: Paging) -> Page<Order> {
  var rows = access.orders()
  if filter.number is some(number) { rows = rows.where("number = {spelling.canonical(number)}") }
  db.page<Order>(rows, "id", paging.page())
}

// `delivered_cases` includes substitutes, and cases that have since been returned. It leaves out
// their replacements, which would fill the order a second time.
pub data Line is Json, Row { order_id: Int, product_id: Int, cases: Int, delivered_cases: Int }

pub fn lines_with_deliveries() -> sql.Rows<Line> {
  """
    select order_id, product_id, cases, (
      select coalesce(sum(receipt_line.cases - replacement_cases), 0)::bigint
      from {access.receipt_lines()}
      where receipt_line.order_id = order_line.order_id
        and receipt_line.ordered_product_id = order_line.product_id) as delivered_cases
    from {access.order_lines()}
    """
}

data OrderView is Json { order: format.Flat<Order>, lines: List<Line> }

fn show_order(_: KitchenReading, edit tx: Tx, id: Int) -> OrderView {
  order = error.found(tx.find<Order>(access.orders(), id))
  lines = tx.all<Line>(
    "select * from {lines_with_deliveries()} line where order_id = {id} order by product_id"
  )
  OrderView { order: format.Flat(order), lines }
}

data NewLine is Json, Row { product_id: Int, cases: Cases }
data NewOrder is Json { distributor_id: Int, number: Reference, due_on: Day, lines: List<NewLine> }
data LineRow is Row { order_id: Int, line: NewLine }

fn add_order(office: Office, edit tx: Tx, new: NewOrder) -> Created<Added> {
  product_ids = new.lines.map(line => line.product_id)
  refusals.check_lines(product_ids)
  catalog.check_distributor(edit tx, new.distributor_id)
  _ = catalog.check_products(edit tx, product_ids)

  added = tx.execute_one<Added>("""
    insert into {office.orders()} (distributor_id, number, due_on)
    values ({new.distributor_id}, {spelling.to_record(new.number)}, {new.due_on})
    on conflict do nothing returning id
    """)
    else fail refusals.already_recorded()
  _ = tx.insert_all(
    office.order_lines(),
    new.lines.map(line => LineRow { order_id: added.id, line }),
  )
  Created(added)
}

data Changes { due_on: Day? = none, is_closed: Bool? = none }
Changes is Json { null_is_none = false }

// Closing an order says that the rest of it isn't coming.
fn change_order(office: Office, edit tx: Tx, id: Int, changes: Changes) {
  tx.must_change("""
    update {office.orders()}
    set due_on = coalesce({changes.due_on}, due_on),
      is_closed = coalesce({changes.is_closed}, is_closed)
    where id = {id}
    """)
}

fn delete_order(office: Office, edit tx: Tx, id: Int) {
  if tx.one<Int>("select id from {access.receipt_lines()} where order_id = {id} limit 1")
      is not none {
    fail error.conflict("That order has deliveries. Close it instead.", code: "has_deliveries")
  }

  tx.must_change("delete from {office.orders()} where id = {id}")
}
