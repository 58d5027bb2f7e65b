// Carries out each of model.tests's actions on the server, checks its reply, and keeps the model's
// copy of the paperwork.
import ./action { Action, Arrival, Asking, Code, Few, Nth, Pick, Slip }
import ./claim_book { Choice, Claim, ClaimLine }
import ./paperwork { Charge, Line, Order, Paper, Recipe, TicketId, dates, last_day, pantry_after }
import ./scene {
  Only, added, admin, agree, arrived, billed, body, cheese, chicken, content, each_of, invoice_day,
  post_claim, post_donation, post_invoice, post_order, post_payment, post_receipt, post_return,
  post_transfer, products, reported, send_report, write_off,
}

data Sent { ticket: TicketId, line: Line }

// All that the server has accepted, as the model keeps it. `sent` keeps the lines of deleted
// receipts too, so that invoices can still name them.
pub data Driver {
  orders: List<Order> = [],
  papers: List<Paper> = [],
  sent: List<Sent> = [],
  tickets: List<TicketId> = [],
  claims: List<Claim> = [],
  count: Int = 0,
}

pub fn Driver.act(edit self, action: Action) {
  @count += 1
  match action {
    :donate(day, to, ingredient, pounds) => @donate(day, to, ingredient, pounds)
    :transfer(day, from, to, ingredient, pounds) => @transfer(day, from, to, ingredient, pounds)
    :change_terms(day, product, of_cheese, of_chicken) =>
      @change_terms(day, product, of_cheese, of_chicken)
    :order(distributor, due, size) => @order(distributor, due, size)
    :reschedule(nth, due) => @reschedule(nth, due)
    :close_or_reopen(nth) => @close_or_reopen(nth)
    :cancel(pick) => @cancel(pick)
    :receive(day, first, more) => @receive(day, [first] + more)
    :correct(pick, product) => @correct(pick, product)
    :send_back(day, pick, cases) => @send_back(day, pick, cases)
    :delete(pick) => @delete(pick)
    :bill(pick, code, cases, discount) => @charge(pick, code, cases, discount)
    :credit(pick, code, cases, discount) => @charge(pick, code, -cases, -discount)
    :bill_as_ordered(pick) => @bill_as_ordered(pick)
    :put_invoices_right => @put_invoices_right()
    :report(processor, month, slip) => @report(processor, month, slip)
    :make_claim(pick, asking) => @make_claim(pick, asking)
    :pay(nth, quarters) => @pay(nth, quarters)
    :write_off_or_undo(nth) => @write_off_or_undo(nth)
    :withdraw(pick) => @withdraw(pick)
  }
}

// Each action has its own number for the paper that it sends.
fn Driver.number(self) -> Text { "N-{@count}" }

fn picked<T: Copy>(items: [T], pick: Pick) -> T? {
  if items.is_empty() { none } else { items[items.size - 1 - pick % items.size] }
}

fn position_of<T>(items: [T], nth: Nth) -> Int? {
  if items.is_empty() { none } else { nth % items.size }
}

// ## As the server writes them

pub fn date(day: Int) -> Text { dates[day - 1] }

pub fn dollars(cents: Int) -> Text {
  "{if cents < 0 { "-" } else { "" }}{cents.abs() / 100}.{(cents.abs() % 100).zero_pad(2)}"
}

pub fn in_pounds(weights: [Int]) -> Text { weights.map(pounds => "{pounds}.0000").join(" ") }

pub fn claim_row(line: ClaimLine) -> Text {
  "\"{line.day}\" \"T-{line.item.ticket.number}\" {line.item.product} {dollars(line.cents)}"
}

// ## Weight and terms

fn Driver.donate(edit self, day: Int, to: Int, ingredient: Int, pounds: Int) {
  path = "/donations/{added(post_donation(@number(), date(day), ingredient, "{pounds}", to))}"
  @papers.push(Paper { day, path, fact: :gift(to, ingredient, pounds) })
}

fn Driver.transfer(edit self, day: Int, from: Int, to: Int, ingredient: Int, pounds: Int) {
  reply = post_transfer(@number(), date(day), "{pounds}", from, to, ingredient)
  if from == to {
    expect reply.text_at("code") == "same_processor"
  } else {
    path = "/transfers/{added(reply)}"
    @papers.push(Paper { day, path, fact: :transfer(from, to, ingredient, pounds) })
    expect reply.json_at("moved_pounds") == in_pounds([pantry_after(@papers).moved[path]])
  }
}

fn Driver.change_terms(edit self, day: Int, product: Int, of_cheese: Few?, of_chicken: Few?) {
  var recipes = List<Recipe>()
  for (ingredient, weight) in [(cheese, of_cheese), (chicken, of_chicken)] {
    if weight is some(pounds) { recipes.push(Recipe { ingredient, pounds, mills: 1_005 }) }
  }

  contents = recipes.map(recipe => content(recipe.ingredient, "{recipe.pounds}", "1.005"))
  expect agree(product, date(day), contents).status() == 204
  path = "/products/{product}/agreements/{date(day)}"
  @papers.retain(paper => paper.path != path)
  @papers.push(Paper { day, path, fact: :terms(product, recipes) })
}

// ## Orders

fn Driver.order(edit self, distributor: Int, due: Int, size: Int) {
  lines = products.map(product => (product, 1 + (size + product) % 4))
  id = added(post_order(@number(), date(due), lines, distributor))
  @orders.push(Order { id, distributor, due, lines: Map.of_pairs(lines) })
}

fn Driver.reschedule(edit self, nth: Nth, due: Int) {
  at = position_of(@orders, nth) else return
  edit order = @orders[at]
  order.due = due
  expect admin().patch("/orders/{order.id}", body("<'due_on':'{date(due)}'>")).status() == 204
}

fn Driver.close_or_reopen(edit self, nth: Nth) {
  at = position_of(@orders, nth) else return
  edit order = @orders[at]
  order.is_closed = not order.is_closed
  expect admin().patch("/orders/{order.id}", body("<'is_closed':{order.is_closed}>")).status()
    == 204
}

fn Driver.cancel(edit self, pick: Pick) {
  id = (picked(@orders, pick) else return).id
  has_deliveries = paperwork.received_lines(@papers).any(line => line.order == id)
  expect admin().delete("/orders/{id}").status() == if has_deliveries { 409 } else { 204 }
  if not has_deliveries { @orders.retain(order => order.id != id) }
}

// ## Receipts, returns and corrections

// The first line's order says whose ticket it is.
fn Driver.receive(edit self, day: Int, arrivals: [Arrival]) {
  distributor = (picked(@orders, arrivals[0].order) else return).distributor
  theirs = @orders.filter(order => order.distributor == distributor)
  var lines = List<Line>()
  for each in arrivals {
    order = (picked(theirs, each.order) else return).id
    if not lines.any(line => {
      (line.order, line.ordered, line.product) == (order, each.ordered, each.product)
    }) {
      lines.push(Line {
        id: 0,
        order,
        ordered: each.ordered,
        product: each.product,
        cases: each.cases,
        replacements: min(each.replacements else 0, each.cases),
      })
    }
  }

  ticket = TicketId {
    distributor,
    number: @tickets.count(other => other.distributor == distributor),
  }

  @tickets.push(ticket)
  @enter_receipt(day, ticket, lines)
}

fn Driver.enter_receipt(edit self, day: Int, ticket: TicketId, take lines: List<Line>) {
  listed = lines.map(line => {
    arrived(line.order, line.product, line.cases, line.ordered, line.replacements)
  })

  path =
    "/receipts/{added(post_receipt("T-{ticket.number}", date(day), listed, ticket.distributor))}"
  shown = admin().get(path)
  for at in 0..lines.size {
    lines[at].id = shown.int_at("lines.{at}.id")
    @sent.push(Sent { ticket, line: lines[at] })
  }

  @papers.push(Paper { day, path, fact: :receipt(ticket, lines) })
}

// Deletes a receipt, and enters it again with another product on one line.
fn Driver.correct(edit self, pick: Pick, product: Int) {
  sent = picked(@sent, pick) else return
  paper = paperwork.receipt_for(@papers, sent.ticket) else return
  :receipt(_, lines) = paper.fact else panic("it's a receipt")
  corrected =
    lines.map(line => if line.id == sent.line.id { Line { ..line, product } } else { line })
  if Set.of(corrected.map(line => (line.order, line.ordered, line.product))).size < lines.size {
    return
  }

  if @try_to_delete(paper) { @enter_receipt(paper.day, sent.ticket, corrected) }
}

fn Driver.send_back(edit self, day: Int, pick: Pick, cases: Int) {
  line = (picked(@sent, pick) else return).line.id
  reply = post_return(@number(), date(day), line, cases)
  if @can_return(line, day, cases) {
    @papers.push(Paper { day, path: "/returns/{added(reply)}", fact: :pickup(line, cases) })
  } else {
    expect reply.text_at("code") is "unknown_line" | "before_receipt" | "too_many_cases"
  }
}

fn Driver.can_return(self, wanted: Int, day: Int, count: Int) -> Bool {
  left = @papers.sum(paper => match paper.fact {
    :receipt(_, lines) if paper.day <= day =>
      lines.sum(line => if line.id == wanted { line.cases } else { 0 })
    :pickup(line, cases) if line == wanted => -cases
    else => 0
  })

  count <= left
}

fn Driver.delete(edit self, pick: Pick) { _ = @try_to_delete(picked(@papers, pick) else return) }

// Returns false if it's refused. No other paper goes with it.
fn Driver.try_to_delete(edit self, gone: Paper) -> Bool {
  reply = admin().delete(gone.path)
  if gone.fact is :receipt(_, lines)
      and @papers.any(paper => paper.fact is :pickup(id, _) and lines.any(line => line.id == id)) {
    expect reply.status() == 409 and reply.text_at("code") == "has_returns"
    return false
  }

  expect reply.status() == 204
  @papers.retain(paper => paper.path != gone.path)
  true
}

// ## Invoices and reports

fn Driver.invoice(edit self, take charges: List<Charge>) {
  lines = charges.map(each => {
    billed("t-{each.ticket.number}", each.product, each.cases, dollars(each.cents))
  })

  id = added(post_invoice(@number(), lines, charges[0].ticket.distributor))
  @papers.push(Paper { day: last_day, path: "/invoices/{id}", fact: :invoice(charges) })
}

fn Driver.charge(edit self, pick: Pick, code: Code, cases: Int, whole_dollars: Int) {
  sent = picked(@sent, pick) else return
  product = match code {
    :own => sent.line.product
    :ordered => sent.line.ordered
    :other(other) => other
  }

  @invoice([Charge { ticket: sent.ticket, product, cases, cents: whole_dollars * 100 }])
}

fn Driver.bill_as_ordered(edit self, pick: Pick) {
  ticket = (picked(@sent, pick) else return).ticket
  @invoice(@sent.filter(sent => sent.ticket == ticket).map(sent => {
    Charge { ticket, product: sent.line.ordered, cases: sent.line.cases, cents: 0 }
  }))
}

fn Driver.put_invoices_right(edit self) {
  var charges = List<Charge>()
  for ticket, papers in paperwork.tickets_of(@papers) {
    for product, tally in papers.tallies {
      charges.push(Charge { ticket, product, cases: tally.kept.size - tally.billed, cents: 0 })
      charges.push(Charge { ticket, product, cases: 0, cents: tally.kept.sum() - tally.given })
    }
  }

  for _, theirs in charges.group_by(charge => charge.ticket.distributor) { @invoice(theirs) }
}

fn Driver.report(edit self, processor: Int, month: Int, slip: Slip) {
  var stated = paperwork.true_report(@papers, processor, month)
  match slip {
    :honest => {}
    :no_closing => stated.closing = Map()
    :omitted(product) => _ = stated.cases.swap_remove(product)
    :extra_case(product) => stated.cases.get_or_insert(product, 0) += 1
    :extra_pound(product, ingredient) => stated.drawn.get_or_insert((product, ingredient), 0) += 1
    :short_closing(ingredient) => stated.closing[ingredient] -= 1
  }

  stated.cases.retain((product, _) => paperwork.maker_of(product) == processor)
  listed = stated.cases.keys()
  stated.drawn.retain((key, _) => listed.has(key.0))
  lines = stated.cases.map((product, cases) => {
    drawn = stated.drawn.filter_map((key, pounds) => if key.0 == product {
      (key.1, pounds)
    } else {
      none
    })

    reported(product, cases, drawn)
  })

  closing = stated.closing.map((ingredient, pounds) => (ingredient, pounds))
  expect send_report("2027-0{month}", lines, closing, processor).status() == 204
  path = "/reports/{processor}/2027-0{month}"
  @papers.retain(paper => paper.path != path)
  @papers.push(Paper { day: last_day, path, fact: :report(processor, month, stated) })
}

// ## Claims

fn Driver.make_claim(edit self, pick: Pick, asking: Asking) {
  ticket = (picked(@sent, pick) else return).ticket
  (choice, only): (Choice, Only) = match asking {
    :for_all => (:everything, Only {})
    :for_ticket => (:ticket(ticket.number), Only { ticket: "t-{ticket.number}" })
    :for_processor(id) => (:processor(id), Only { processor_id: id })
    :for_days(from, to) => (:days(date(from), date(to)), Only { from: date(from), to: date(to) })
  }

  (lines, held) = claim_book.draft(@papers, @claims, ticket.distributor, choice)
  reply = post_claim(@number(), invoice_day, only, ticket.distributor)
  if lines.is_empty() {
    expect reply.text_at("code") == "nothing_to_claim"
  } else {
    @claims.push(Claim { id: added(reply), distributor: ticket.distributor, lines })
    expect each_of(reply, "held_back", "day ticket product_id unclaimed") == held.map(claim_row)
  }
}

fn Driver.pay(edit self, nth: Nth, quarters: Int) {
  at = position_of(@claims, nth) else return
  unpaid = @claims[at].splits(@papers, @claims)
    .sum(split => split.open + split.written_off + split.cleared)
  cents = max(unpaid * quarters / 4, 1)
  reply = post_payment(@claims[at].id, @number(), invoice_day, dollars(cents))
  if @claims[at].pay(@papers, @claims, cents) is some(charges) {
    path = "/invoices/{added(reply)}"
    @claims[at].payments.push(path)
    @papers.push(Paper { day: last_day, path, fact: :invoice(charges) })
  } else {
    expect reply.text_at("code") == "more_than_claimed"
  }
}

fn Driver.write_off_or_undo(edit self, nth: Nth) {
  at = position_of(@claims, nth) else return
  edit chosen = @claims[at]
  chosen.is_written_off = not chosen.is_written_off
  reply = if chosen.is_written_off {
    write_off(chosen.id, invoice_day)
  } else {
    admin().delete("/claims/{chosen.id}/write-off")
  }

  expect reply.status() == 204
}

fn Driver.withdraw(edit self, pick: Pick) {
  chosen = picked(@claims, pick) else return
  is_in_use = chosen.is_written_off or not chosen.paid_charges(@papers).is_empty()
  expect admin().delete("/claims/{chosen.id}").status() == if is_in_use { 409 } else { 204 }
  if not is_in_use { @claims.retain(each => each.id != chosen.id) }
}
