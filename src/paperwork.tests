// A district's paperwork, and what follows from it when each case is followed by hand from the
// first day. This uses none of the server's code. model.tests compares the server with it.
import ./plain_matching { Swap, Tally, Ticket, Verdict }
import ./scene { acme, birch, cheese, chicken, melt, patty, pizza }

// Days count from 1. The first two end January 2027, and the next two begin February. Only orders
// and agreements are for today or later.
pub const dates: List<Text> = [
  "2027-01-30", "2027-01-31", "2027-02-01", "2027-02-02", "2027-03-01", "2027-03-02", "2027-03-03",
]

pub const last_day = 4
const today = 5

// Weights are in whole pounds, and prices in tenths of a cent.
pub data Recipe { ingredient: Int, pounds: Int, mills: Int }

fn Recipe.cents_for(self, pounds: Int) -> Int { (pounds * @mills + 5) / 10 }

// The two distributors use the same ticket numbers.
pub data TicketId { distributor: Int, number: Int }
pub data Line { id: Int, order: Int, ordered: Int, product: Int, cases: Int, replacements: Int }
pub data Charge { ticket: TicketId, product: Int, cases: Int, cents: Int }

// `cases` is by product, `drawn` by product and ingredient, and `closing` by ingredient.
pub data Report {
  cases: Map<Int, Int> = Map(),
  drawn: Map<(Int, Int), Int> = Map(),
  closing: Map<Int, Int> = Map(),
}

pub type Fact =
  | gift(processor: Int, ingredient: Int, pounds: Int)
  | transfer(from: Int, to: Int, ingredient: Int, pounds: Int)
  | terms(product: Int, recipes: List<Recipe>)
  | receipt(ticket: TicketId, lines: List<Line>)
  | pickup(line: Int, cases: Int)
  | invoice(charges: List<Charge>)
  | report(processor: Int, month: Int, stated: Report)

// Deleting `path` removes it. Papers are kept in the order they were entered.
pub data Paper { day: Int, path: Text, fact: Fact }

pub fn maker_of(product: Int) -> Int {
  if product == patty { birch } else { acme }
}

pub fn recipes_on(papers: [Paper], wanted: Int, day: Int) -> List<Recipe> {
  var found = List<Recipe>()
  for (product, ingredient, pounds, mills) in [
    (pizza, cheese, 5, 2_000),
    (melt, cheese, 2, 2_000),
    (melt, chicken, 4, 1_500),
    (patty, chicken, 10, 1_500),
  ] {
    if product == wanted { found.push(Recipe { ingredient, pounds, mills }) }
  }

  for paper in papers.sorted_by(each => each.day) {
    if paper.day <= day and paper.fact is :terms(product, recipes) and product == wanted {
      found = recipes
    }
  }

  found
}

// ## Following each case

pub data Carried { ingredient: Int, pounds: Int, cents: Int }
pub data Case { ticket: TicketId, line: Int, product: Int, carried: List<Carried> }

// `balances` is by processor and ingredient. `cases` are the ones that haven't gone back. `moves`
// has each case that came, with 1, and each that went back, with -1. `transferred` is what came
// in less what went out, and `moved` is what each transfer moved, by its path.
pub data Pantry {
  balances: Map<(Int, Int), Int> = Map(),
  cases: List<Case> = [],
  moves: List<(Case, Int)> = [],
  transferred: Map<(Int, Int), Int> = Map(),
  moved: Map<Text, Int> = Map(),
}

pub fn Pantry.balance(self, processor: Int, ingredient: Int) -> Int {
  @balances.get((processor, ingredient)) else 0
}

fn Pantry.add(edit self, processor: Int, ingredient: Int, pounds: Int) {
  @balances.get_or_insert((processor, ingredient), 0) += pounds
}

// Carries a pound at a time, while there's one to carry. Returns how many went.
fn Pantry.carry(edit self, from: Int, to: Int, ingredient: Int, pounds: Int) -> Int {
  var went = 0
  while went < pounds and @balance(from, ingredient) > 0 {
    for (processor, change) in [(from, -1), (to, 1)] {
      @add(processor, ingredient, change)
      @transferred.get_or_insert((processor, ingredient), 0) += change
    }

    went += 1
  }

  went
}

fn Pantry.take_in(edit self, ticket: TicketId, line: Line, recipes: [Recipe]) {
  var carried = List<Carried>()
  for recipe in recipes {
    pounds = min(recipe.pounds, @balance(maker_of(line.product), recipe.ingredient))
    @add(maker_of(line.product), recipe.ingredient, -pounds)
    cents = recipe.cents_for(pounds)
    carried.push(Carried { ingredient: recipe.ingredient, pounds, cents })
  }

  case = Case { ticket, line: line.id, product: line.product, carried }
  @cases.push(case)
  @moves.push((case, 1))
}

fn Pantry.send_out(edit self, line: Int) {
  at = @cases.find_last_where(case => case.line == line) else panic("the server took this return")
  gone = @cases.remove(at)
  for part in gone.carried { @add(maker_of(gone.product), part.ingredient, part.pounds) }
  @moves.push((gone, -1))
}

pub fn pantry_after(papers: [Paper], end: Int = last_day) -> Pantry {
  var pantry = Pantry {}
  for day in 1..=end {
    todays = papers.filter(paper => paper.day == day)
    for paper in todays {
      if paper.fact is :gift(to, ingredient, pounds) { pantry.add(to, ingredient, pounds) }
    }

    for paper in todays {
      if paper.fact is :transfer(from, to, ingredient, pounds) {
        went = pantry.carry(from, to, ingredient, pounds)
        pantry.moved[paper.path] = went
      }
    }

    for paper in todays {
      match paper.fact {
        :receipt(ticket, lines) => for line in lines {
          recipes = recipes_on(papers, line.product, day)
          for _ in 0..line.cases { pantry.take_in(ticket, line, recipes) }
        }
        :pickup(line, cases) => for _ in 0..cases { pantry.send_out(line) }
        else => {}
      }
    }
  }

  pantry
}

// ## Matching

// Every ticket that a receipt or an invoice names.
pub fn tickets_of(papers: [Paper]) -> Map<TicketId, Ticket> {
  var tickets = Map<TicketId, Ticket>()
  for paper in papers {
    match paper.fact {
      :receipt(id, lines) => {
        edit ticket = tickets.get_or_insert(id, Ticket {})
        ticket.swaps = swaps_of(lines)
        for line in lines {
          edit tally = ticket.tallies.get_or_insert(line.product, Tally {})
          tally.received += line.cases
          tally.case_discount = recipes_on(papers, line.product, paper.day)
            .sum(recipe => recipe.cents_for(recipe.pounds))
        }
      }
      :invoice(charges) => for charge in charges {
        edit ticket = tickets.get_or_insert(charge.ticket, Ticket {})
        edit tally = ticket.tallies.get_or_insert(charge.product, Tally {})
        tally.billed += charge.cases
        tally.taken_back += max(-charge.cases, 0)
        tally.given += charge.cents
      }
      else => {}
    }
  }

  for case in pantry_after(papers).cases {
    tickets[case.ticket].tallies[case.product].kept.push(case.carried.sum(part => part.cents))
  }

  tickets
}

pub fn receipt_for(papers: [Paper], ticket: TicketId) -> Paper? {
  papers.first_where(paper => paper.fact is :receipt(id, _) and id == ticket)
}

fn swaps_of(lines: [Line]) -> List<Swap> {
  var totals = Map<(Int, Int), Int>()
  for line in lines {
    if line.product != line.ordered {
      totals.get_or_insert((line.product, line.ordered), 0) += line.cases
    }
  }

  swaps = totals.map(((product, ordered), cases) => Swap { product, ordered, cases })
  swaps.sorted_by(swap => swaps.count(other => other.product == swap.product))
}

// ## Open orders

// `lines` has the cases that were ordered of each product.
pub data Order {
  id: Int,
  distributor: Int,
  due: Int,
  is_closed: Bool = false,
  lines: Map<Int, Int>,
}

pub data Share { order: Order, needed: Int, covered: Int, left: Int }

pub fn received_lines(papers: [Paper]) -> List<Line> {
  papers.flat_map(paper => if paper.fact is :receipt(_, lines) { copy lines } else { List<Line>() })
}

// Counts the cases that came for one of an order's products, and not in place of ones that went
// back.
pub fn delivered(papers: [Paper], order: Int, product: Int) -> Int {
  received_lines(papers)
    .filter(line => line.order == order and line.ordered == product)
    .sum(line => line.cases - line.replacements)
}

// Hands out a balance a pound at a time. The orders are given as they were entered.
pub fn shares(papers: [Paper], orders: [Order], processor: Int, ingredient: Int) -> List<Share> {
  var left = pantry_after(papers).balance(processor, ingredient), found = List<Share>()
  for order in orders.sorted_by(each => each.due) {
    var needed = 0, covered = 0
    for product, cases in order.lines {
      if order.is_closed or maker_of(product) != processor { continue }
      per_case = recipes_on(papers, product, max(order.due, today))
        .sum(recipe => if recipe.ingredient == ingredient { recipe.pounds } else { 0 })
      for _ in 0..(cases - delivered(papers, order.id, product)) * per_case {
        needed += 1
        if left > 0 {
          left -= 1
          covered += 1
        }
      }
    }

    if needed > 0 { found.push(Share { order, needed, covered, left }) }
  }

  found
}

// ## Monthly reports
// The months are 1 and 2, and each has two days.

// What a processor should say. It lists every product that came or went in the month.
pub fn true_report(papers: [Paper], processor: Int, month: Int) -> Report {
  (before, after) = (pantry_after(papers, month * 2 - 2), pantry_after(papers, month * 2))
  var report = Report {}
  for (case, sign) in after.moves[before.moves.size..] {
    if maker_of(case.product) != processor { continue }
    report.cases.get_or_insert(case.product, 0) += sign
    for part in case.carried {
      if part.pounds > 0 {
        report.drawn.get_or_insert((case.product, part.ingredient), 0) += sign * part.pounds
      }
    }
  }

  for ingredient in [cheese, chicken] {
    report.closing[ingredient] = after.balance(processor, ingredient)
  }

  report
}

// A ticket belongs to the month that it arrived in. If it didn't, it belongs to its invoices'
// month, and every invoice is dated February.
pub fn verdicts_in(papers: [Paper], product: Int, month: Int) -> List<Verdict> {
  tickets_of(papers).filter_map((id, ticket) => {
    day = receipt_for(papers, id)?.day else last_day
    if day.ceil_div(2) == month { ticket.verdict(product) } else { none }
  })
}

// Whether a donation, a transfer or an agreement names this processor and this ingredient.
pub fn has_balance(papers: [Paper], processor: Int, ingredient: Int) -> Bool {
  (processor, ingredient) != (birch, cheese) or papers.any(paper => match paper.fact {
    :gift(to, given, _) => to == birch and given == cheese
    :transfer(from, to, moved, _) => (from == birch or to == birch) and moved == cheese
    :terms(product, recipes) => product == patty and recipes.any(each => each.ingredient == cheese)
    else => false
  })
}
