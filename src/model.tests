// Sends the server generated paperwork, in any order of days and with deletions, and compares it
// with a model that starts from nothing and follows one case at a time. The model uses none of the
// server's code.
import server/scenarios
import ./scene {
  acme, added, admin, agree, arrived, billed, bread, cheese, chicken, content, melt, members,
  order_everything, pizza, post_donation, post_invoice, post_receipt, post_return, with_catalog,
}

with scenarios

type Day = Int where 1 <= it <= 4
type Few = Int where 1 <= it <= 4
type Weight = Int where 1 <= it <= 30
type Product = Int where pizza <= it <= bread
type Ingredient = Int where cheese <= it <= chicken
type Pick = Int where 0 <= it <= 5

type Action =
  | donate(Day, Ingredient, Weight)
  | change_terms(Day, Product, Few?, Few?)
  | receive(Day, Product, Few)
  | send_back(Day, Pick, Few)
  | bill(Pick, Few, Weight)
  | credit(Pick, Few, Weight)
  | delete(Pick)

type Actions = List<Action> where it.size <= 14

// Weights are in whole pounds, and prices in tenths of a cent.
data Recipe { ingredient: Int, pounds: Int, mills: Int }

type Fact =
  | gift(ingredient: Int, pounds: Int)
  | terms(product: Int, recipes: List<Recipe>)
  | delivery(line: Int, product: Int, cases: Int)
  | pickup(line: Int, cases: Int)
  | invoice(line: Int, cases: Int, cents: Int)

// Deleting `path` removes it.
data Paper { day: Int, path: Text, fact: Fact }
data Sent { line: Int, ticket: Text, product: Int }
data Office { order: Int, papers: List<Paper> = [], sent: List<Sent> = [], count: Int = 0 }

// ## The model

data Carried { ingredient: Int, pounds: Int, cents: Int }
data Case { line: Int, carried: List<Carried> }
data Pantry { balances: Map<Int, Int>, cases: List<Case> = [] }

fn recipes_on(papers: [Paper], wanted: Int, day: Int) -> List<Recipe> {
  var found: List<Recipe> = []
  if wanted == pizza {
    found = [Recipe { ingredient: cheese, pounds: 5, mills: 2_000 }]
  }

  if wanted == melt {
    found = [
      Recipe { ingredient: cheese, pounds: 2, mills: 2_000 },
      Recipe { ingredient: chicken, pounds: 4, mills: 1_500 },
    ]
  }

  for paper in papers.sorted_by(each => each.day) {
    if paper.day <= day and paper.fact is :terms(product, recipes) and product == wanted {
      found = recipes
    }
  }

  found
}

fn Pantry.take_in(edit self, line: Int, recipes: [Recipe]) {
  var carried = List<Carried>()
  for recipe in recipes {
    pounds = min(recipe.pounds, @balances[recipe.ingredient])
    @balances[recipe.ingredient] -= pounds
    cents = (pounds * recipe.mills + 5) / 10
    carried.push(Carried { ingredient: recipe.ingredient, pounds, cents })
  }

  @cases.push(Case { line, carried })
}

fn Pantry.send_out(edit self, line: Int) {
  at = @cases.find_last_where(case => case.line == line) else panic("the server took this return")
  for part in @cases.remove(at).carried { @balances[part.ingredient] += part.pounds }
}

fn pantry_after(papers: [Paper]) -> Pantry {
  var pantry = Pantry { balances: Map.of_pairs([(cheese, 0), (chicken, 0)]) }
  for day in 1..=4 {
    todays = papers.filter(paper => paper.day == day)
    for paper in todays {
      if paper.fact is :gift(ingredient, pounds) { pantry.balances[ingredient] += pounds }
    }

    for paper in todays {
      match paper.fact {
        :delivery(line, product, cases) => for _ in 0..cases {
          pantry.take_in(line, recipes_on(papers, product, day))
        }
        :pickup(line, cases) => for _ in 0..cases { pantry.send_out(line) }
        else => {}
      }
    }
  }

  pantry
}

// ## Driving the server

fn date(day: Int) -> Text { "2027-02-0{day}" }
fn dollars(cents: Int) -> Text { "{cents / 100}.{(cents % 100).zero_pad(2)}" }

fn Office.pick(self, pick: Int) -> Sent? {
  if @sent.is_empty() { none } else { @sent[pick % @sent.size] }
}

fn Office.can_return(self, wanted: Int, day: Int, count: Int) -> Bool {
  left = @papers.sum(paper => match paper.fact {
    :delivery(line, _, cases) if line == wanted and paper.day <= day => cases
    :pickup(line, cases) if line == wanted => -cases
    else => 0
  })

  count <= left
}

fn Office.invoice(edit self, pick: Int, cases: Int, whole_dollars: Int) {
  sent = @pick(pick) else return
  line = billed(sent.ticket, sent.product, cases, "{whole_dollars}")
  path = "/invoices/{added(post_invoice("N-{@count}", [line]))}"
  @papers.push(Paper { day: 1, path, fact: :invoice(sent.line, cases, whole_dollars * 100) })
}

fn Office.act(edit self, action: Action) {
  @count += 1
  number = "N-{@count}"
  match action {
    :donate(day, ingredient, pounds) => {
      path = "/donations/{added(post_donation(number, date(day), ingredient, "{pounds}"))}"
      @papers.push(Paper { day, path, fact: :gift(ingredient, pounds) })
    }
    :change_terms(day, product, of_cheese, of_chicken) => {
      var recipes = List<Recipe>()
      for (ingredient, weight) in [(cheese, of_cheese), (chicken, of_chicken)] {
        if weight is some(pounds) { recipes.push(Recipe { ingredient, pounds, mills: 1_005 }) }
      }

      contents = recipes.map(recipe => content(recipe.ingredient, "{recipe.pounds}", "1.005"))
      expect agree(product, date(day), contents).status() == 204
      path = "/products/{product}/agreements/{date(day)}"
      @papers.retain(paper => paper.path != path)
      @papers.push(Paper { day, path, fact: :terms(product, recipes) })
    }
    :receive(day, product, cases) => {
      id = added(post_receipt(number, date(day), [arrived(@order, product, cases, pizza)]))
      path = "/receipts/{id}"
      line = admin().get(path).int_at("lines.0.id")
      @sent.push(Sent { line, ticket: number, product })
      @papers.push(Paper { day, path, fact: :delivery(line, product, cases) })
    }
    :send_back(day, pick, cases) => {
      line = (@pick(pick) else return).line
      reply = post_return(number, date(day), line, cases)
      if @can_return(line, day, cases) {
        @papers.push(Paper { day, path: "/returns/{added(reply)}", fact: :pickup(line, cases) })
      } else {
        expect reply.text_at("code") is "unknown_line" | "before_receipt" | "too_many_cases"
      }
    }
    :bill(pick, cases, discount) => @invoice(pick, cases, discount - 1)
    :credit(pick, cases, discount) => @invoice(pick, 1 - cases, -discount)
    :delete(pick) => if not @papers.is_empty() {
      gone = @papers.remove(@papers.size - 1 - pick % @papers.size)
      expect admin().delete(gone.path).status() == 204
      if gone.fact is :delivery(line, _, _) {
        @papers.retain(paper => not (paper.fact is :pickup(other, _) and other == line))
      }
    }
  }
}

fn cents_of(cases: [Case]) -> Int { cases.sum(case => case.carried.sum(part => part.cents)) }

fn Office.compare(self) {
  pantry = pantry_after(@papers)
  balances = admin().get("/balances")
  for ingredient, pounds in pantry.balances {
    expect members(balances, "items.{ingredient - 1}", "processor_id remaining_pounds")
      == "processor_id={acme} remaining_pounds={pounds}.0000"
  }

  var total = 0
  for sent in @sent {
    kept = pantry.cases.filter(case => case.line == sent.line)
    bills = @papers.filter_map(paper => match paper.fact {
      :invoice(line, cases, cents) if line == sent.line => some((cases, cents))
      else => none
    })

    billed_cases = bills.sum(bill => bill.0)
    owed = cents_of(kept.first_items(max(billed_cases, 0)))
    missing = max(owed - bills.sum(bill => bill.1), 0)
    total += missing

    if kept.is_empty() and bills.is_empty() { continue }
    shown = admin().get("/matches?ticket={sent.ticket}")
    expect members(shown, "items.0", "earned owed missing")
      == "earned={dollars(cents_of(kept))} owed={dollars(owed)} missing={dollars(missing)}"
    expect shown.int_at("items.0.unbilled_cases") - shown.int_at("items.0.overbilled_cases")
      == kept.size - billed_cases
  }

  expect admin().get("/missing-discounts").json_at("total") == dollars(total)
}

// Each run begins with balances that are nearly used up, so that a few actions reach their ends.
const opening: List<Action> = [
  :donate(1, cheese, 17),
  :donate(2, chicken, 9),
  :receive(2, melt, 3),
  :receive(3, pizza, 3),
  :bill(0, 2, 1),
]

test "the server agrees with following each case by hand" (actions: Actions) {
  set_time_limit(5m)
  with_catalog(() => {
    var office = Office { order: order_everything() }
    for action in opening { office.act(action) }
    for action in actions {
      office.act(action)
      office.compare()
    }
  })
}
