// Shows each balance, how it got there, and which open orders will use it up.
import error
import format
import json { Json }
import sql { Row, Rows }
import time { Date }
import server/db { Page, Tx }
import server/verbs { Verbs }
import ./access { OfficeReading }
import ./agreement_store
import ./amounts { Pounds, Usd }
import ./forecast { Awaited, Forecast, Need, Outlook, Weight }
import ./ledger { BalanceKey, StoredEntry }
import ./orders
import ./wire { Items, Paging }

pub fn add_routes(edit router: access.Router) {
  router.query("GET /balances", list_balances)
  router.query("GET /balances/:processor_id/:ingredient_id", show_balance)
  router.query("GET /balances/:processor_id/:ingredient_id/entries", list_entries)
}

data Totals is Json, Row {
  processor_id: Int,
  processor: Text,
  ingredient_id: Int,
  ingredient: Text,
  donated_pounds: Pounds,
  transferred_pounds: Pounds,
  credited_pounds: Pounds,
  remaining_pounds: Weight,
  discounts_earned: Usd,
}

fn totals() -> Rows<Totals> {
  """
    select processor_id, processor.name as processor, ingredient_id, ingredient.name as ingredient,
      sums.*
    from {ledger.balance_keys()} balance
    join {access.processors()} on processor.id = processor_id
    join {access.ingredients()} on ingredient.id = ingredient_id
    cross join lateral (
      select coalesce(sum(pounds) filter (where donation_id is not null), 0) as donated_pounds,
        coalesce(sum(pounds) filter (where transfer_id is not null), 0) as transferred_pounds,
        coalesce(-sum(pounds) filter (where line_id is not null), 0) as credited_pounds,
        coalesce(sum(pounds), 0) as remaining_pounds, coalesce(sum(discount), 0) as discounts_earned
      from {access.entries()}
      where entry.processor_id = balance.processor_id
        and entry.ingredient_id = balance.ingredient_id
    ) sums
    """
}

fn find_totals(edit tx: Tx, processor_id: Int, ingredient_id: Int) -> Totals {
  error.found(tx.one<Totals>("""
    select * from {totals()} totals
    where processor_id = {processor_id} and ingredient_id = {ingredient_id}
    """))
}

// ## The forecast

fn load_outlook(edit tx: Tx, processor_id: Int) -> Outlook {
  lines = tx.all<Awaited>("""
    select order_id, number, due_on, product_id, cases - delivered_cases as cases
    from {orders.lines_with_deliveries()} line
    join {access.orders()} on purchase_order.id = order_id
    join {access.products()} on product.id = product_id
    where processor_id = {processor_id} and not is_closed and delivered_cases < cases
    order by due_on, order_id
    """)
  agreements = agreement_store.load(edit tx, [processor_id])
  Outlook { lines, agreements, today: time.date(Clock.now()) }
}

data OrderRef is Json { order_id: Int, number: Text, due_on: Date }

fn OrderRef.of(need: Need) -> OrderRef {
  OrderRef { order_id: need.order_id, number: need.number, due_on: need.due_on }
}

data Summary {
  totals: format.Flat<Totals>,
  pounds_on_order: Pounds,
  pounds_left_after_orders: Pounds,
  pounds_short: Pounds,
  used_up_by: OrderRef?,
}

Summary is Json { writes_null = true }

fn summarize(sums: Totals, coming: Forecast) -> Summary {
  Summary {
    totals: format.Flat(sums),
    pounds_on_order: coming.on_order,
    pounds_left_after_orders: coming.left,
    pounds_short: coming.short,
    used_up_by: coming.used_up_by.map(need => OrderRef.of(need)),
  }
}

fn Totals.forecast(self, outlook: Outlook) -> Forecast {
  Forecast.of(@remaining_pounds, outlook.needs(@ingredient_id))
}

fn list_balances(_: OfficeReading, edit tx: Tx) -> Items<Summary> {
  all = tx.all<Totals>("select * from {totals()} totals order by processor_id, ingredient_id")
  var items = List<Summary>()
  for processor_id, balances in all.group_by(sums => sums.processor_id) {
    outlook = load_outlook(edit tx, processor_id)
    for sums in balances { items.push(summarize(sums, sums.forecast(outlook))) }
  }

  Items { items }
}

data OrderDraw is Json {
  order: format.Flat<OrderRef>,
  needed_pounds: Pounds,
  covered_pounds: Pounds,
  pounds_left: Pounds,
}

data Detail is Json { summary: format.Flat<Summary>, open_orders: List<OrderDraw> }

fn show_balance(_: OfficeReading, edit tx: Tx, processor_id: Int, ingredient_id: Int) -> Detail {
  sums = find_totals(edit tx, processor_id, ingredient_id)
  coming = sums.forecast(load_outlook(edit tx, processor_id))
  open_orders = coming.draws.map(draw => OrderDraw {
    order: format.Flat(OrderRef.of(draw.need)),
    needed_pounds: draw.need.pounds,
    covered_pounds: draw.covered,
    pounds_left: draw.left,
  })

  Detail { summary: format.Flat(summarize(sums, coming)), open_orders }
}

// ## The statement

fn list_entries(
  _: OfficeReading,
  edit tx: Tx,
  processor_id: Int,
  ingredient_id: Int,
  paging: Paging,
) -> Page<StoredEntry> {
  _ = find_totals(edit tx, processor_id, ingredient_id)
  rows = ledger.entries_of(BalanceKey { processor_id, ingredient_id })
  tx.page<StoredEntry>(rows, "position", paging.page())
}
