// Compares what the server shows with what the model works out from the same paperwork.
import server/scenarios { Reply }
import ./claim_book { Item }
import ./driver { Driver, claim_row, date, dollars, in_pounds }
import ./paperwork { Report, pantry_after }
import ./plain_shares { Split }
import ./scene { admin, cheese, chicken, each_of, invoice_day, products }

const weight_members: Str = "donated_pounds transferred_pounds credited_pounds remaining_pounds"

pub fn compare_balances(driver: Driver) {
  pantry = pantry_after(driver.papers)
  shown = admin().get("/balances")
  var unseen = copy pantry.balances
  for at in 0..shown.int_at("items.size") {
    key = (shown.int_at("items.{at}.processor_id"), shown.int_at("items.{at}.ingredient_id"))
    left = unseen.swap_remove(key) else 0
    parts = pantry.cases
      .filter(case => paperwork.maker_of(case.product) == key.0)
      .flat_map(case => case.carried.filter(part => part.ingredient == key.1))
    (credited, cents) = (parts.sum(part => part.pounds), parts.sum(part => part.cents))
    transferred = pantry.transferred.get(key) else 0
    expect each_of(shown, "items", weight_members)[at]
      == in_pounds([credited + left - transferred, transferred, credited, left])
    expect shown.json_at("items.{at}.discounts_earned") == dollars(cents)
    compare_forecast(driver, key.0, key.1, left, shown, "items.{at}.")
  }

  expect unseen.is_empty()
  expect each_of(admin().get("/transfers?limit=500"), "items", "moved_pounds")
    == driver.papers.filter_map(paper => pantry.moved.get(paper.path)
      .map(went => in_pounds([went])))
}

// `listed` is the reply to GET /balances, and `place` is where this balance is in it.
fn compare_forecast(
  driver: Driver,
  processor: Int,
  ingredient: Int,
  balance: Int,
  listed: Reply,
  place: Str,
) {
  shares = paperwork.shares(driver.papers, driver.orders, processor, ingredient)
  detail = admin().get("/balances/{processor}/{ingredient}")
  expect each_of(detail, "open_orders", "order_id due_on needed_pounds covered_pounds pounds_left")
    == shares.map(share => {
      "{share.order.id} \"{date(share.order.due)}\" {in_pounds([share.needed, share.covered, share.left])}"
    })

  (needed, covered) = (shares.sum(share => share.needed), shares.sum(share => share.covered))
  last_served = shares.last_where(share => share.covered > 0)
  for (reply, prefix) in [(listed, place), (detail, "")] {
    totals = ["pounds_on_order", "pounds_left_after_orders", "pounds_short"]
    expect totals.map(name => reply.json_at("{prefix}{name}")).join(" ")
      == in_pounds([needed, balance - covered, needed - covered])
    if covered == balance and last_served is some(share) {
      expect reply.int_at("{prefix}used_up_by.order_id") == share.order.id
    } else {
      expect reply.json_at("{prefix}used_up_by") == "null"
    }
  }
}

pub fn compare_orders(driver: Driver) {
  for order in driver.orders {
    expect each_of(admin().get("/orders/{order.id}"), "lines", "delivered_cases")
      == products.map(product => "{paperwork.delivered(driver.papers, order.id, product)}")
  }
}

const match_members: Str = """
  day distributor_id ticket product_id received_cases returned_cases billed_cases misbilled_cases
  unbilled_cases overbilled_cases earned owed given missing excess unclaimed claimed written_off
  """

pub fn compare_matches(driver: Driver) {
  var all = List<Text>(), short = List<Text>(), missing = 0, not_yet_billed = 0
  var unclaimed = 0, splits = List<Split>()
  for id, ticket in paperwork.tickets_of(driver.papers) {
    day = paperwork.receipt_for(driver.papers, id).map(paper => date(paper.day)) else invoice_day
    for product, tally in ticket.tallies {
      found = ticket.verdict(product) else panic("it has a tally")
      cases = [
        tally.received,
        tally.received - tally.kept.size,
        tally.billed,
        found.misbilled,
        found.unbilled,
        found.overbilled,
      ]
      shares = claim_book.standing(driver.papers, driver.claims, Item { ticket: id, product })
      taken = shares.splits.values()
      money = [
        found.earned,
        found.owed,
        tally.given,
        found.missing,
        found.excess,
        shares.unclaimed,
        taken.sum(split => split.open),
        taken.sum(split => split.written_off),
      ]
      numbers = cases.map(count => "{count}") + money.map(cents => dollars(cents))
      row = "\"{day}\" {id.distributor} \"T-{id.number}\" {product} {numbers.join(" ")}"
      all.push(row)
      if found.missing > 0 { short.push(row) }
      missing += found.missing
      unclaimed += shares.unclaimed
      splits.extend(taken)
      not_yet_billed += found.earned - found.owed
    }
  }

  expect each_of(admin().get("/matches?limit=500"), "items", match_members).sorted() == all.sorted()
  shown = admin().get("/missing-discounts?limit=500")
  expect each_of(shown, "items", match_members).sorted() == short.sorted()
  expect shown.json_at("total") == dollars(missing)
  expect shown.json_at("not_yet_billed") == dollars(not_yet_billed)
  expect shown.json_at("unclaimed") == dollars(unclaimed)
  expect shown.json_at("claimed") == dollars(splits.sum(split => split.open))
  expect shown.json_at("written_off") == dollars(splits.sum(split => split.written_off))
}

const split_members: Str = "paid open written_off cleared"

fn split_row(splits: [Split]) -> Text {
  [
    splits.sum(split => split.paid),
    splits.sum(split => split.open),
    splits.sum(split => split.written_off),
    splits.sum(split => split.cleared),
  ]
    .map(cents => dollars(cents))
    .join(" ")
}

pub fn compare_claims(driver: Driver) {
  var listed = List<Text>(), open_by_distributor = Map<Int, Int>()
  for each in driver.claims {
    splits = each.splits(driver.papers, driver.claims)
    expect each_of(
      admin().get("/claims/{each.id}"),
      "lines",
      "day ticket product_id amount {split_members}",
    ) == List.filled_by(splits.size, at => "{claim_row(each.lines[at])} {split_row([splits[at]])}")

    open = splits.sum(split => split.open)
    status = if open > 0 {
      "open"
    } else if splits.any(split => split.written_off > 0) {
      "written_off"
    } else {
      "settled"
    }

    amount = dollars(each.lines.sum(line => line.cents))
    listed.push("{each.id} \"{status}\" {amount} {split_row(splits)}")
    if open > 0 {
      open_by_distributor.get_or_insert(each.distributor, 0) += open
    }
  }

  expect each_of(admin().get("/claims"), "items", "id status amount {split_members}") == listed
  expect each_of(admin().get("/claim-ages"), "items", "distributor_id up_to_30")
    == open_by_distributor.map((id, cents) => "{id} {dollars(cents)}").sorted()
}

// Checks one line of a report's comparison, and returns whether it has no findings.
fn compare_product(
  driver: Driver,
  shown: Reply,
  at: Int,
  product: Int,
  month: Int,
  stated: Report,
) -> Bool {
  truth = paperwork.true_report(driver.papers, paperwork.maker_of(product), month)
  weights = [cheese, chicken].filter_map(ingredient => {
    (said, credited) =
      (stated.drawn.get((product, ingredient)), truth.drawn.get((product, ingredient)))
    if said is none and credited is none {
      none
    } else {
      (ingredient, said else 0, credited else 0)
    }
  })

  expect each_of(shown, "lines.{at}.drawn", "ingredient_id reported_pounds credited_pounds")
    == weights.map(each => "{each.0} {in_pounds([each.1, each.2])}")

  (said, came) = (stated.cases.get(product) else 0, truth.cases.get(product) else 0)
  verdicts = paperwork.verdicts_in(driver.papers, product, month)
  (unbilled, overbilled, misbilled, missing, excess) = (
    verdicts.sum(each => each.unbilled),
    verdicts.sum(each => each.overbilled),
    verdicts.sum(each => each.misbilled),
    verdicts.sum(each => each.missing),
    verdicts.sum(each => each.excess),
  )
  findings = [
    ("cases_differ", said != came),
    ("weight_differs", weights.any(each => each.1 != each.2)),
    ("unbilled", unbilled > 0),
    ("overbilled", overbilled > 0),
    ("misbilled", misbilled > 0),
    ("missing_discount", missing > 0),
    ("excess_discount", excess > 0),
  ]
    .filter(each => each.1)
    .map(each => "\"{each.0}\"")
  expect each_of(shown, "lines", report_members)[at]
    == [
      "{product} {said} {came} {unbilled} {overbilled} {misbilled}",
      "{dollars(missing)} {dollars(excess)} [{findings.join(",")}]",
    ].join(" ")
  findings.is_empty()
}

const report_members: Str = """
  product_id reported_cases received_cases unbilled_cases overbilled_cases misbilled_cases
  missing_discount excess_discount findings
  """

// Returns how many of the reports agree.
pub fn compare_reports(driver: Driver) -> Int {
  var agreeing = 0
  for paper in driver.papers {
    :report(processor, month, stated) = paper.fact else continue
    (shown, truth) =
      (admin().get(paper.path), paperwork.true_report(driver.papers, processor, month))
    compared = products.filter(product => {
      stated.cases.has(product) or truth.drawn.any((key, _) => key.0 == product)
    })

    expect shown.int_at("lines.size") == compared.size
    var agrees = stated.closing.all((ingredient, pounds) => truth.closing[ingredient] == pounds)
    for at, product in compared {
      if not compare_product(driver, shown, at, product, month, stated) { agrees = false }
    }

    balances = [cheese, chicken].filter(ingredient => {
      stated.closing.has(ingredient) or paperwork.has_balance(driver.papers, processor, ingredient)
    })

    expect each_of(shown, "closing_balances", "ingredient_id district_pounds")
      == balances.map(ingredient => "{ingredient} {in_pounds([truth.closing[ingredient]])}")
    expect shown.json_at("agrees") == "{agrees}"
    if agrees { agreeing += 1 }
  }

  agreeing
}
