// Sends the server generated paperwork, in any order of days and with deletions, and compares what
// it shows with the model in paperwork.tests and claim_book.tests.
import random { Rng }
import server/scenarios { Reply }
import ./claim_book { Choice, Claim, ClaimLine, Item }
import ./paperwork {
  Charge, Fact, Line, Order, Paper, Recipe, Report, TicketId, dates, last_day, pantry_after,
}
import ./plain_shares { Split }
import ./scene {
  Only, acme, added, admin, agree, arrived, billed, birch, body, cheese, chicken, content, each_of,
  invoice_day, melt, metro, patty, pizza, post_claim, post_donation, post_invoice, post_order,
  post_payment, post_receipt, post_return, post_transfer, products, receive, reported, send_report,
  valley, with_catalog, write_off,
}

with scenarios

// A third processor, which makes nothing. Transfers can pass weight through it.
const cedar = 3

type Day = Int where 1 <= it <= last_day
type AnyDay = Int where 1 <= it <= 7
type Few = Int where 1 <= it <= 4
type Weight = Int where 1 <= it <= 30
type Product = Int where pizza <= it <= patty
type Processor = Int where acme <= it <= birch
type Holder = Int where acme <= it <= cedar
type Distributor = Int where metro <= it <= valley
type Ingredient = Int where cheese <= it <= chicken
type Month = Int where 1 <= it <= 2
type Pick = Int where 0 <= it <= 5

// A `Pick` counts back from the latest of its kind, so that actions tend to meet on one ticket. If
// there are more `replacements` than cases, all of them are.
data Arrival {
  order: Pick,
  ordered: Product,
  product: Product,
  cases: Few,
  replacements: Few? = none,
}

type MoreArrivals = List<Arrival> where it.size <= 3

// Which code an invoice uses for a receipt's line.
type Code = own | ordered | other(Product)

// How a processor's report differs from the truth on the day that it's entered.
type Slip =
  | honest
  | no_closing
  | omitted(Product)
  | extra_case(Product)
  | extra_pound(Product, Ingredient)
  | short_closing(Ingredient)

// Which matches a claim asks for. A ticket is the picked line's.
type Asking = for_all | for_ticket | for_processor(Processor) | for_days(Day, Day)

// A payment is this many quarters of what its claim has unpaid, so five is too much.
type Quarters = Int where 1 <= it <= 5

type Action =
  | donate(Day, Processor, Ingredient, Weight)
  | transfer(Day, Holder, Holder, Ingredient, Weight)
  | order(Distributor, AnyDay, Few)
  | reschedule(Pick, AnyDay)
  | close_or_reopen(Pick)
  | cancel(Pick)
  | change_terms(AnyDay, Product, Few?, Few?)
  | receive(Day, Arrival, MoreArrivals)
  | correct(Pick, Product)
  | send_back(Day, Pick, Few)
  | bill(Pick, Code, Few, Weight)
  | credit(Pick, Code, Few, Weight)
  | bill_as_ordered(Pick)
  | put_invoices_right
  | report(Processor, Month, Slip)
  | delete(Pick)
  | make_claim(Pick, Asking)
  | pay(Pick, Quarters)
  | write_off_or_undo(Pick)
  | withdraw(Pick)

type Actions = List<Action> where it.size <= 14

// ## Driving the server

data Sent { ticket: TicketId, line: Line }

// `sent` keeps the lines of deleted receipts too, so that invoices can still name them.
data Office {
  orders: List<Order> = [],
  papers: List<Paper> = [],
  sent: List<Sent> = [],
  tickets: List<TicketId> = [],
  claims: List<Claim> = [],
  count: Int = 0,
}

fn date(day: Int) -> Text { dates[day - 1] }

fn dollars(cents: Int) -> Text {
  "{if cents < 0 { "-" } else { "" }}{cents.abs() / 100}.{(cents.abs() % 100).zero_pad(2)}"
}

fn in_pounds(weights: [Int]) -> Text { weights.map(pounds => "{pounds}.0000").join(" ") }

fn picked<T: Copy>(items: [T], pick: Int) -> T? {
  if items.is_empty() { none } else { items[items.size - 1 - pick % items.size] }
}

fn Office.order(edit self, distributor: Int, due: Int, size: Int) {
  lines = products.map(product => (product, 1 + (size + product) % 4))
  id = added(post_order("N-{@count}", date(due), lines, distributor))
  @orders.push(Order { id, distributor, due, lines: Map.of_pairs(lines) })
}

fn Office.cancel(edit self, pick: Int) {
  id = (picked(@orders, pick) else return).id
  has_deliveries = paperwork.received_lines(@papers).any(line => line.order == id)
  expect admin().delete("/orders/{id}").status() == if has_deliveries { 409 } else { 204 }
  if not has_deliveries { @orders.retain(order => order.id != id) }
}

// The first line's order says whose ticket it is.
fn Office.receive(edit self, day: Int, arrivals: [Arrival]) {
  distributor = (picked(@orders, arrivals[0].order) else return).distributor
  theirs = @orders.filter(order => order.distributor == distributor)
  var lines = List<Line>()
  for each in arrivals {
    order = (picked(theirs, each.order) else return).id
    if not lines.any(line => {
      (line.order, line.ordered, line.product) == (order, each.ordered, each.product)
    }) {
      lines.push(Line {
        id: 0,
        order,
        ordered: each.ordered,
        product: each.product,
        cases: each.cases,
        replacements: min(each.replacements else 0, each.cases),
      })
    }
  }

  ticket = TicketId {
    distributor,
    number: @tickets.count(other => other.distributor == distributor),
  }

  @tickets.push(ticket)
  @enter_receipt(day, ticket, lines)
}

fn Office.enter_receipt(edit self, day: Int, ticket: TicketId, take lines: List<Line>) {
  listed = lines.map(line => {
    arrived(line.order, line.product, line.cases, line.ordered, line.replacements)
  })

  path =
    "/receipts/{added(post_receipt("T-{ticket.number}", date(day), listed, ticket.distributor))}"
  shown = admin().get(path)
  for at in 0..lines.size {
    lines[at].id = shown.int_at("lines.{at}.id")
    @sent.push(Sent { ticket, line: lines[at] })
  }

  @papers.push(Paper { day, path, fact: :receipt(ticket, lines) })
}

// Deletes a receipt, and enters it again with another product on one line.
fn Office.correct(edit self, pick: Int, product: Int) {
  sent = picked(@sent, pick) else return
  paper = paperwork.receipt_for(@papers, sent.ticket) else return
  :receipt(_, lines) = paper.fact else panic("it's a receipt")
  corrected =
    lines.map(line => if line.id == sent.line.id { Line { ..line, product } } else { line })
  if Set.of(corrected.map(line => (line.order, line.ordered, line.product))).size < lines.size {
    return
  }

  if @delete(paper) { @enter_receipt(paper.day, sent.ticket, corrected) }
}

// Returns false if it's refused. No other paper goes with it.
fn Office.delete(edit self, gone: Paper) -> Bool {
  reply = admin().delete(gone.path)
  if gone.fact is :receipt(_, lines)
      and @papers.any(paper => paper.fact is :pickup(id, _) and lines.any(line => line.id == id)) {
    expect reply.status() == 409 and reply.text_at("code") == "has_returns"
    return false
  }

  expect reply.status() == 204
  @papers.retain(paper => paper.path != gone.path)
  true
}

fn Office.can_return(self, wanted: Int, day: Int, count: Int) -> Bool {
  left = @papers.sum(paper => match paper.fact {
    :receipt(_, lines) if paper.day <= day =>
      lines.sum(line => if line.id == wanted { line.cases } else { 0 })
    :pickup(line, cases) if line == wanted => -cases
    else => 0
  })

  count <= left
}

fn Office.invoice(edit self, take charges: List<Charge>) {
  lines = charges.map(each => {
    billed("t-{each.ticket.number}", each.product, each.cases, dollars(each.cents))
  })

  id = added(post_invoice("N-{@count}", lines, charges[0].ticket.distributor))
  @papers.push(Paper { day: last_day, path: "/invoices/{id}", fact: :invoice(charges) })
}

fn Office.charge(edit self, pick: Int, code: Code, cases: Int, whole_dollars: Int) {
  sent = picked(@sent, pick) else return
  product = match code {
    :own => sent.line.product
    :ordered => sent.line.ordered
    :other(other) => other
  }

  @invoice([Charge { ticket: sent.ticket, product, cases, cents: whole_dollars * 100 }])
}

fn Office.put_invoices_right(edit self) {
  var charges = List<Charge>()
  for ticket, papers in paperwork.tickets_of(@papers) {
    for product, tally in papers.tallies {
      charges.push(Charge { ticket, product, cases: tally.kept.size - tally.billed, cents: 0 })
      charges.push(Charge { ticket, product, cases: 0, cents: tally.kept.sum() - tally.given })
    }
  }

  for _, theirs in charges.group_by(charge => charge.ticket.distributor) { @invoice(theirs) }
}

fn Office.report(edit self, processor: Int, month: Int, slip: Slip) {
  var stated = paperwork.true_report(@papers, processor, month)
  match slip {
    :honest => {}
    :no_closing => stated.closing = Map()
    :omitted(product) => _ = stated.cases.swap_remove(product)
    :extra_case(product) => stated.cases.get_or_insert(product, 0) += 1
    :extra_pound(product, ingredient) => stated.drawn.get_or_insert((product, ingredient), 0) += 1
    :short_closing(ingredient) => stated.closing[ingredient] -= 1
  }

  stated.cases.retain((product, _) => paperwork.maker_of(product) == processor)
  listed = stated.cases.keys()
  stated.drawn.retain((key, _) => listed.has(key.0))
  lines = stated.cases.map((product, cases) => {
    drawn = stated.drawn.filter_map((key, pounds) => if key.0 == product {
      (key.1, pounds)
    } else {
      none
    })

    reported(product, cases, drawn)
  })

  closing = stated.closing.map((ingredient, pounds) => (ingredient, pounds))
  expect send_report("2027-0{month}", lines, closing, processor).status() == 204
  path = "/reports/{processor}/2027-0{month}"
  @papers.retain(paper => paper.path != path)
  @papers.push(Paper { day: last_day, path, fact: :report(processor, month, stated) })
}

fn ClaimLine.row(self) -> Text {
  "\"{@day}\" \"T-{@item.ticket.number}\" {@item.product} {dollars(@cents)}"
}

fn Office.make_claim(edit self, pick: Int, asking: Asking) {
  ticket = (picked(@sent, pick) else return).ticket
  (choice, only): (Choice, Only) = match asking {
    :for_all => (:everything, Only {})
    :for_ticket => (:ticket(ticket.number), Only { ticket: "t-{ticket.number}" })
    :for_processor(id) => (:processor(id), Only { processor_id: id })
    :for_days(from, to) => (:days(date(from), date(to)), Only { from: date(from), to: date(to) })
  }

  (lines, held) = claim_book.draft(@papers, @claims, ticket.distributor, choice)
  reply = post_claim("N-{@count}", invoice_day, only, ticket.distributor)
  if lines.is_empty() {
    expect reply.text_at("code") == "nothing_to_claim"
  } else {
    @claims.push(Claim { id: added(reply), distributor: ticket.distributor, lines })
    expect each_of(reply, "held_back", "day ticket product_id unclaimed")
      == held.map(line => line.row())
  }
}

fn Office.pay(edit self, pick: Int, quarters: Int) {
  if @claims.is_empty() { return }
  at = pick % @claims.size
  unpaid = @claims[at].splits(@papers, @claims)
    .sum(split => split.open + split.written_off + split.cleared)
  cents = max(unpaid * quarters / 4, 1)
  reply = post_payment(@claims[at].id, "N-{@count}", invoice_day, dollars(cents))
  if @claims[at].pay(@papers, @claims, cents) is some(charges) {
    path = "/invoices/{added(reply)}"
    @claims[at].payments.push(path)
    @papers.push(Paper { day: last_day, path, fact: :invoice(charges) })
  } else {
    expect reply.text_at("code") == "more_than_claimed"
  }
}

fn Office.withdraw(edit self, pick: Int) {
  chosen = picked(@claims, pick) else return
  is_in_use = chosen.is_written_off or not chosen.paid_charges(@papers).is_empty()
  expect admin().delete("/claims/{chosen.id}").status() == if is_in_use { 409 } else { 204 }
  if not is_in_use { @claims.retain(each => each.id != chosen.id) }
}

fn Office.act(edit self, action: Action) {
  @count += 1
  number = "N-{@count}"
  match action {
    :donate(day, to, ingredient, pounds) => {
      path = "/donations/{added(post_donation(number, date(day), ingredient, "{pounds}", to))}"
      @papers.push(Paper { day, path, fact: :gift(to, ingredient, pounds) })
    }
    :transfer(day, from, to, ingredient, pounds) => {
      reply = post_transfer(number, date(day), "{pounds}", from, to, ingredient)
      if from == to {
        expect reply.text_at("code") == "same_processor"
      } else {
        path = "/transfers/{added(reply)}"
        @papers.push(Paper { day, path, fact: :transfer(from, to, ingredient, pounds) })
        expect reply.json_at("moved_pounds") == in_pounds([pantry_after(@papers).moved[path]])
      }
    }
    :order(distributor, due, size) => @order(distributor, due, size)
    :reschedule(pick, due) => if not @orders.is_empty() {
      edit order = @orders[pick % @orders.size]
      order.due = due
      expect admin().patch("/orders/{order.id}", body("<'due_on':'{date(due)}'>")).status() == 204
    }
    :close_or_reopen(pick) => if not @orders.is_empty() {
      edit order = @orders[pick % @orders.size]
      order.is_closed = not order.is_closed
      expect admin().patch("/orders/{order.id}", body("<'is_closed':{order.is_closed}>")).status()
        == 204
    }
    :cancel(pick) => @cancel(pick)
    :change_terms(day, product, of_cheese, of_chicken) => {
      var recipes = List<Recipe>()
      for (ingredient, weight) in [(cheese, of_cheese), (chicken, of_chicken)] {
        if weight is some(pounds) { recipes.push(Recipe { ingredient, pounds, mills: 1_005 }) }
      }

      contents = recipes.map(recipe => content(recipe.ingredient, "{recipe.pounds}", "1.005"))
      expect agree(product, date(day), contents).status() == 204
      path = "/products/{product}/agreements/{date(day)}"
      @papers.retain(paper => paper.path != path)
      @papers.push(Paper { day, path, fact: :terms(product, recipes) })
    }
    :receive(day, first, more) => @receive(day, [first] + more)
    :correct(pick, product) => @correct(pick, product)
    :send_back(day, pick, cases) => {
      line = (picked(@sent, pick) else return).line.id
      reply = post_return(number, date(day), line, cases)
      if @can_return(line, day, cases) {
        @papers.push(Paper { day, path: "/returns/{added(reply)}", fact: :pickup(line, cases) })
      } else {
        expect reply.text_at("code") is "unknown_line" | "before_receipt" | "too_many_cases"
      }
    }
    :bill(pick, code, cases, discount) => @charge(pick, code, cases, discount - 1)
    :credit(pick, code, cases, discount) => @charge(pick, code, 1 - cases, -discount)
    :bill_as_ordered(pick) => {
      ticket = (picked(@sent, pick) else return).ticket
      @invoice(@sent.filter(sent => sent.ticket == ticket).map(sent => {
        Charge { ticket, product: sent.line.ordered, cases: sent.line.cases, cents: 0 }
      }))
    }
    :put_invoices_right => @put_invoices_right()
    :report(processor, month, slip) => @report(processor, month, slip)
    :make_claim(pick, asking) => @make_claim(pick, asking)
    :pay(pick, quarters) => @pay(pick, quarters)
    :write_off_or_undo(pick) => if not @claims.is_empty() {
      edit chosen = @claims[pick % @claims.size]
      chosen.is_written_off = not chosen.is_written_off
      reply = if chosen.is_written_off {
        write_off(chosen.id, invoice_day)
      } else {
        admin().delete("/claims/{chosen.id}/write-off")
      }

      expect reply.status() == 204
    }
    :withdraw(pick) => @withdraw(pick)
    :delete(pick) => _ = @delete(picked(@papers, pick) else return)
  }
}

// ## Comparing

const weight_members: Str = "donated_pounds transferred_pounds credited_pounds remaining_pounds"

fn Office.compare_balances(self) {
  pantry = pantry_after(@papers)
  shown = admin().get("/balances")
  var unseen = copy pantry.balances
  for at in 0..shown.int_at("items.size") {
    key = (shown.int_at("items.{at}.processor_id"), shown.int_at("items.{at}.ingredient_id"))
    left = unseen.swap_remove(key) else 0
    parts = pantry.cases
      .filter(case => paperwork.maker_of(case.product) == key.0)
      .flat_map(case => case.carried.filter(part => part.ingredient == key.1))
    (credited, cents) = (parts.sum(part => part.pounds), parts.sum(part => part.cents))
    transferred = pantry.transferred.get(key) else 0
    expect each_of(shown, "items", weight_members)[at]
      == in_pounds([credited + left - transferred, transferred, credited, left])
    expect shown.json_at("items.{at}.discounts_earned") == dollars(cents)
    @compare_forecast(key.0, key.1, left, shown, "items.{at}.")
  }

  expect unseen.is_empty()
  expect each_of(admin().get("/transfers?limit=500"), "items", "moved_pounds")
    == @papers.filter_map(paper => pantry.moved.get(paper.path).map(went => in_pounds([went])))
}

// `listed` is the reply to GET /balances, and `place` is where this balance is in it.
fn Office.compare_forecast(
  self,
  processor: Int,
  ingredient: Int,
  balance: Int,
  listed: Reply,
  place: Str,
) {
  shares = paperwork.shares(@papers, @orders, processor, ingredient)
  detail = admin().get("/balances/{processor}/{ingredient}")
  expect each_of(detail, "open_orders", "order_id due_on needed_pounds covered_pounds pounds_left")
    == shares.map(share => {
      "{share.order.id} \"{date(share.order.due)}\" {in_pounds([share.needed, share.covered, share.left])}"
    })

  (needed, covered) = (shares.sum(share => share.needed), shares.sum(share => share.covered))
  last_served = shares.last_where(share => share.covered > 0)
  for (reply, prefix) in [(listed, place), (detail, "")] {
    totals = ["pounds_on_order", "pounds_left_after_orders", "pounds_short"]
    expect totals.map(name => reply.json_at("{prefix}{name}")).join(" ")
      == in_pounds([needed, balance - covered, needed - covered])
    if covered == balance and last_served is some(share) {
      expect reply.int_at("{prefix}used_up_by.order_id") == share.order.id
    } else {
      expect reply.json_at("{prefix}used_up_by") == "null"
    }
  }
}

fn Office.compare_orders(self) {
  for order in @orders {
    expect each_of(admin().get("/orders/{order.id}"), "lines", "delivered_cases")
      == products.map(product => "{paperwork.delivered(@papers, order.id, product)}")
  }
}

const match_members: Str = """
  day distributor_id ticket product_id received_cases returned_cases billed_cases misbilled_cases
  unbilled_cases overbilled_cases earned owed given missing excess unclaimed claimed written_off
  """

fn Office.compare_matches(self) {
  var all = List<Text>(), short = List<Text>(), missing = 0, not_yet_billed = 0
  var unclaimed = 0, splits = List<Split>()
  for id, ticket in paperwork.tickets_of(@papers) {
    day = paperwork.receipt_for(@papers, id).map(paper => date(paper.day)) else invoice_day
    for product, tally in ticket.tallies {
      found = ticket.verdict(product) else panic("it has a tally")
      cases = [
        tally.received,
        tally.received - tally.kept.size,
        tally.billed,
        found.misbilled,
        found.unbilled,
        found.overbilled,
      ]
      shares = claim_book.standing(@papers, @claims, Item { ticket: id, product })
      taken = shares.splits.values()
      money = [
        found.earned,
        found.owed,
        tally.given,
        found.missing,
        found.excess,
        shares.unclaimed,
        taken.sum(split => split.open),
        taken.sum(split => split.written_off),
      ]
      numbers = cases.map(count => "{count}") + money.map(cents => dollars(cents))
      row = "\"{day}\" {id.distributor} \"T-{id.number}\" {product} {numbers.join(" ")}"
      all.push(row)
      if found.missing > 0 { short.push(row) }
      missing += found.missing
      unclaimed += shares.unclaimed
      splits.extend(taken)
      not_yet_billed += found.earned - found.owed
    }
  }

  expect each_of(admin().get("/matches?limit=500"), "items", match_members).sorted() == all.sorted()
  shown = admin().get("/missing-discounts?limit=500")
  expect each_of(shown, "items", match_members).sorted() == short.sorted()
  expect shown.json_at("total") == dollars(missing)
  expect shown.json_at("not_yet_billed") == dollars(not_yet_billed)
  expect shown.json_at("unclaimed") == dollars(unclaimed)
  expect shown.json_at("claimed") == dollars(splits.sum(split => split.open))
  expect shown.json_at("written_off") == dollars(splits.sum(split => split.written_off))
}

const split_members: Str = "paid open written_off cleared"

fn split_row(splits: [Split]) -> Text {
  [
    splits.sum(split => split.paid),
    splits.sum(split => split.open),
    splits.sum(split => split.written_off),
    splits.sum(split => split.cleared),
  ]
    .map(cents => dollars(cents))
    .join(" ")
}

fn Office.compare_claims(self) {
  var listed = List<Text>(), open_by_distributor = Map<Int, Int>()
  for each in @claims {
    splits = each.splits(@papers, @claims)
    expect each_of(
      admin().get("/claims/{each.id}"),
      "lines",
      "day ticket product_id amount {split_members}",
    ) == List.filled_by(splits.size, at => "{each.lines[at].row()} {split_row([splits[at]])}")

    open = splits.sum(split => split.open)
    status = if open > 0 {
      "open"
    } else if splits.any(split => split.written_off > 0) {
      "written_off"
    } else {
      "settled"
    }

    amount = dollars(each.lines.sum(line => line.cents))
    listed.push("{each.id} \"{status}\" {amount} {split_row(splits)}")
    if open > 0 {
      open_by_distributor.get_or_insert(each.distributor, 0) += open
    }
  }

  expect each_of(admin().get("/claims"), "items", "id status amount {split_members}") == listed
  expect each_of(admin().get("/claim-ages"), "items", "distributor_id up_to_30")
    == open_by_distributor.map((id, cents) => "{id} {dollars(cents)}").sorted()
}

// Checks one line of a report's comparison, and returns whether it has no findings.
fn Office.compare_product(
  self,
  shown: Reply,
  at: Int,
  product: Int,
  month: Int,
  stated: Report,
) -> Bool {
  truth = paperwork.true_report(@papers, paperwork.maker_of(product), month)
  weights = [cheese, chicken].filter_map(ingredient => {
    (said, credited) =
      (stated.drawn.get((product, ingredient)), truth.drawn.get((product, ingredient)))
    if said is none and credited is none {
      none
    } else {
      (ingredient, said else 0, credited else 0)
    }
  })

  expect each_of(shown, "lines.{at}.drawn", "ingredient_id reported_pounds credited_pounds")
    == weights.map(each => "{each.0} {in_pounds([each.1, each.2])}")

  (said, came) = (stated.cases.get(product) else 0, truth.cases.get(product) else 0)
  verdicts = paperwork.verdicts_in(@papers, product, month)
  (unbilled, overbilled, misbilled, missing, excess) = (
    verdicts.sum(each => each.unbilled),
    verdicts.sum(each => each.overbilled),
    verdicts.sum(each => each.misbilled),
    verdicts.sum(each => each.missing),
    verdicts.sum(each => each.excess),
  )
  findings = [
    ("cases_differ", said != came),
    ("weight_differs", weights.any(each => each.1 != each.2)),
    ("unbilled", unbilled > 0),
    ("overbilled", overbilled > 0),
    ("misbilled", misbilled > 0),
    ("missing_discount", missing > 0),
    ("excess_discount", excess > 0),
  ]
    .filter(each => each.1)
    .map(each => "\"{each.0}\"")
  expect each_of(shown, "lines", report_members)[at]
    == [
      "{product} {said} {came} {unbilled} {overbilled} {misbilled}",
      "{dollars(missing)} {dollars(excess)} [{findings.join(",")}]",
    ].join(" ")
  findings.is_empty()
}

const report_members: Str = """
  product_id reported_cases received_cases unbilled_cases overbilled_cases misbilled_cases
  missing_discount excess_discount findings
  """

// Returns how many of the reports agree.
fn Office.compare_reports(self) -> Int {
  var agreeing = 0
  for paper in @papers {
    :report(processor, month, stated) = paper.fact else continue
    (shown, truth) = (admin().get(paper.path), paperwork.true_report(@papers, processor, month))
    compared = products.filter(product => {
      stated.cases.has(product) or truth.drawn.any((key, _) => key.0 == product)
    })

    expect shown.int_at("lines.size") == compared.size
    var agrees = stated.closing.all((ingredient, pounds) => truth.closing[ingredient] == pounds)
    for at, product in compared {
      if not @compare_product(shown, at, product, month, stated) { agrees = false }
    }

    balances = [cheese, chicken].filter(ingredient => {
      stated.closing.has(ingredient) or paperwork.has_balance(@papers, processor, ingredient)
    })

    expect each_of(shown, "closing_balances", "ingredient_id district_pounds")
      == balances.map(ingredient => "{ingredient} {in_pounds([truth.closing[ingredient]])}")
    expect shown.json_at("agrees") == "{agrees}"
    if agrees { agreeing += 1 }
  }

  agreeing
}

// Each run begins with balances that are nearly used up, so that a few actions reach their ends.
const opening: List<Action> = [
  :order(metro, 6, 1),
  :order(metro, 2, 2),
  :order(valley, 6, 3),
  :donate(1, acme, cheese, 17),
  :donate(2, acme, chicken, 9),
  :donate(1, birch, chicken, 25),
  :receive(2, Arrival { order: 0, ordered: pizza, product: melt, cases: 3 }, []),
  :receive(3, Arrival { order: 1, ordered: pizza, product: pizza, cases: 3 }, [
    Arrival { order: 1, ordered: pizza, product: patty, cases: 2 },
  ]),
  :bill(2, :own, 2, 1),
]

// Returns how many times a report was seen to agree.
fn run(actions: [Action]) -> Int {
  var agreeing = 0
  with_catalog(() => {
    expect added(scene.add_named("/processors", "Cedar")) == cedar
    var office = Office {}
    for action in opening { office.act(action) }
    for action in actions {
      office.act(action)
      office.compare_balances()
      office.compare_matches()
      office.compare_claims()
      agreeing += office.compare_reports()
    }

    office.compare_orders()
  })

  agreeing
}

test "the server agrees with following each case by hand" (actions: Actions) {
  set_time_limit(5m)
  _ = run(actions)
}

// ## Busy paperwork
// Generated lists are short, and lean toward the ends of their ranges. These runs crowd each ticket
// with substitutes, returns, invoices and credit memos.

fn any_of(edit rng: Rng, low: Int, high: Int) -> Int { low + rng.below(high - low + 1) }

fn any_receipt(edit rng: Rng) -> Action {
  usual = any_of(edit rng, pizza, patty)
  var arrivals = List<Arrival>()
  for _ in 0..any_of(edit rng, 2, 4) {
    ordered = if rng.chance(0.7) { usual } else { any_of(edit rng, pizza, patty) }
    product = if rng.chance(0.3) { ordered } else { any_of(edit rng, pizza, patty) }
    (cases, replacements) = (any_of(edit rng, 1, 4), Few.of(rng.below(9)))
    arrivals.push(Arrival { order: rng.below(6), ordered, product, cases, replacements })
  }

  :receive(any_of(edit rng, 1, last_day), arrivals[0], copy arrivals[1..])
}

fn any_action(edit rng: Rng) -> Action {
  (day, pick) = (any_of(edit rng, 1, last_day), rng.below(4))
  (few, weight) = (any_of(edit rng, 1, 4), any_of(edit rng, 1, 30))
  product = any_of(edit rng, pizza, patty)
  code: Code = match rng.below(6) {
    0 => :other(product)
    1 | 2 => :own
    else => :ordered
  }

  match rng.below(14) {
    0 | 1 | 2 =>
      :donate(day, paperwork.maker_of(product), any_of(edit rng, cheese, chicken), weight)
    3 => :change_terms(day, product, Few.of(rng.below(5)), Few.of(rng.below(5)))
    4 | 5 | 6 => :send_back(any_of(edit rng, day, last_day), pick, any_of(edit rng, 1, few))
    7 | 8 | 9 => :bill(pick, code, few, any_of(edit rng, 1, weight))
    10 | 11 => :credit(pick, code, few, weight)
    12 => :bill_as_ordered(pick)
    else => :delete(rng.below(6))
  }
}

test "the server agrees with the model on crowded tickets" {
  set_time_limit(5m)
  var rng = random.new(each(0..32)), actions = List<Action>()
  for _ in 0..6 {
    actions.push(any_receipt(edit rng))
    for _ in 0..9 { actions.push(any_action(edit rng)) }
  }

  _ = run(actions)
}

fn any_order_action(edit rng: Rng) -> Action {
  (due, pick) = (any_of(edit rng, 1, 7), rng.below(6))
  product = any_of(edit rng, pizza, patty)
  match rng.below(12) {
    0 | 1 => :order(any_of(edit rng, metro, valley), due, any_of(edit rng, 1, 4))
    2 | 3 => :reschedule(pick, due)
    4 => :close_or_reopen(pick)
    5 => :cancel(pick)
    6 => :change_terms(due, product, Few.of(rng.below(5)), Few.of(rng.below(5)))
    7 | 8 => :donate(last_day, paperwork.maker_of(product), any_of(edit rng, cheese, chicken), 30)
    9 => any_receipt(edit rng)
    else => any_action(edit rng)
  }
}

test "the server agrees with the model as orders are placed, moved, filled and closed" {
  set_time_limit(5m)
  var rng = random.new(each(0..8)), actions = List<Action>()
  for _ in 0..40 { actions.push(any_order_action(edit rng)) }
  _ = run(actions)
}

fn any_report(edit rng: Rng) -> Action {
  (product, ingredient) = (any_of(edit rng, pizza, patty), any_of(edit rng, cheese, chicken))
  slip: Slip = match rng.below(7) {
    0 => :no_closing
    1 => :omitted(product)
    2 => :extra_case(product)
    3 => :extra_pound(product, ingredient)
    4 => :short_closing(ingredient)
    else => :honest
  }

  :report(paperwork.maker_of(product), any_of(edit rng, 1, 2), slip)
}

test "the server agrees with the model on reports, as the paperwork behind them changes" {
  set_time_limit(5m)
  var rng = random.new(each(0..8)), actions = List<Action>()
  for _ in 0..4 {
    actions.push(any_receipt(edit rng))
    for _ in 0..6 { actions.push(any_action(edit rng)) }
    actions.push(:put_invoices_right)
    for _ in 0..3 { actions.push(any_report(edit rng)) }
  }

  actions.push(:report(acme, 1, :honest))
  expect run(actions) > 0
}

fn any_claim_action(edit rng: Rng) -> Action {
  (pick, day) = (rng.below(6), any_of(edit rng, 1, last_day))
  match rng.below(12) {
    0 | 1 | 2 => :make_claim(pick, :for_all)
    3 => :make_claim(pick, :for_ticket)
    4 => :make_claim(pick, :for_processor(any_of(edit rng, acme, birch)))
    5 => :make_claim(pick, :for_days(day, any_of(edit rng, day, last_day)))
    6 | 7 | 8 => :pay(pick, any_of(edit rng, 1, 5))
    9 | 10 => :write_off_or_undo(pick)
    else => :withdraw(pick)
  }
}

// The model's balances, reports and missing discounts take no notice of a claim or a write-off.
test "the server agrees with the model on claims, as the paperwork behind them changes" {
  set_time_limit(5m)
  var rng = random.new(each(0..16)), actions = List<Action>()
  for (processor, ingredient) in [(acme, cheese), (acme, chicken), (birch, chicken)] {
    for _ in 0..2 { actions.push(:donate(1, processor, ingredient, 30)) }
  }

  actions.push(:report(acme, 2, :honest))
  for _ in 0..3 {
    actions.push(any_receipt(edit rng))
    actions.push(:bill_as_ordered(0))
    for _ in 0..10 {
      actions.push(any_action(edit rng))
      actions.push(any_claim_action(edit rng))
    }
  }

  _ = run(actions)
}

test "the server agrees with the model on claims, as paid tickets' products are corrected" {
  set_time_limit(5m)
  var rng = random.new(each(0..8)), actions = List<Action>()
  for (processor, ingredient) in [(acme, cheese), (acme, chicken), (birch, chicken)] {
    for _ in 0..2 { actions.push(:donate(1, processor, ingredient, 30)) }
  }

  actions.push(any_receipt(edit rng))
  actions.push(:bill_as_ordered(0))
  for round in 0..6 {
    actions.push(:make_claim(0, :for_all))
    actions.push(:pay(round, any_of(edit rng, 1, 4)))
    actions.push(:correct(rng.below(2), any_of(edit rng, pizza, patty)))
    actions.push(any_claim_action(edit rng))
    actions.push(any_action(edit rng))
  }

  _ = run(actions)
}

fn any_transfer(edit rng: Rng) -> Action {
  from = any_of(edit rng, acme, cedar)
  to = (from + rng.below(2)) % 3 + 1
  (day, ingredient) = (any_of(edit rng, 1, last_day), any_of(edit rng, cheese, chicken))
  :transfer(day, from, to, ingredient, any_of(edit rng, 1, 20))
}

// The balances are small, so many transfers fall short, and pass a correction on to another.
test "the server agrees with the model on transfers, as the paperwork around them changes" {
  set_time_limit(5m)
  var rng = random.new(each(0..12)), actions: List<Action> = [:report(birch, 1, :honest)]
  for _ in 0..3 {
    actions.push(any_receipt(edit rng))
    for _ in 0..6 {
      actions.push(any_transfer(edit rng))
      actions.push(any_action(edit rng))
    }

    actions.push(any_report(edit rng))
    actions.push(any_claim_action(edit rng))
  }

  _ = run(actions)
}
