import ./agreement { Agreement, Content }
import ./amounts { Price }

const acme = 1
const birch = 2
const cheese = 7
const pizza = 1
const bread = 2

fn march(day: Int) -> Date { Date.of(2027, 3, day) else panic("that's a date") }

fn priced_from(day: Int, price_per_pound: Price) -> Agreement {
  content = Content { ingredient_id: cheese, pounds_per_case: 4, price_per_pound }
  Agreement { starts_on: march(day), contents: [content] }
}

fn donate(day: Int, pounds: DonatedWeight, ingredient_id: Int = cheese) -> Event {
  Event {
    processor_id: acme,
    day: march(day),
    what: :donated(Donation { id: day, ingredient_id, pounds }),
  }
}

// A line's id is the day it arrived.
fn receive(day: Int, product_id: Int, cases: Cases) -> Event {
  Event {
    processor_id: acme,
    day: march(day),
    what: :received(Delivery { line_id: day, product_id, cases }),
  }
}

fn send_back(day: Int, line_id: Int, cases: Cases) -> Event {
  Event { processor_id: acme, day: march(day), what: :returned(Return { id: day, line_id, cases }) }
}

// A pizza has 4 lb of cheese, at $2 until the 9th and at $3 from the 10th.
fn statement(events: [Event]) -> List<Text> {
  var agreements = Agreements {}
  agreements.by_product[pizza] = [priced_from(1, 2), priced_from(10, 3)]
  replay(Balances.new(cheese, Map(), Map()), events, agreements).map(entry => {
    (pounds, left) = (entry.pounds.to_int(:down), entry.balance.to_int(:down))
    "{pounds} lb, ${entry.discount}, {left} left"
  })
}

test "credit stops at the balance" {
  expect statement([donate(1, 10), receive(2, pizza, 3), receive(3, pizza, 1)])
    == ["10 lb, $0.00, 10 left", "-10 lb, $20.00, 0 left", "0 lb, $0.00, 0 left"]
}

test "other ingredients, and products without this one, leave no entry" {
  expect statement([donate(1, 10, cheese + 1), receive(2, bread, 3), send_back(3, 2, 1)]).is_empty()
}

test "a return reverses the old price, and its weight earns the new one" {
  expect statement([donate(1, 8), receive(2, pizza, 2), send_back(11, 2, 1), receive(12, pizza, 5)])
    == [
      "8 lb, $0.00, 8 left",
      "-8 lb, $16.00, 0 left",
      "4 lb, $-8.00, 4 left",
      "-4 lb, $12.00, 0 left",
    ]
}

fn at_birch(event: Event) -> Event { Event { ..event, processor_id: birch } }

test "each processor draws on its own balance" {
  expect statement([
    donate(1, 10),
    at_birch(donate(2, 3)),
    at_birch(receive(3, pizza, 1)),
    receive(4, pizza, 1),
  ])
    == [
      "10 lb, $0.00, 10 left",
      "3 lb, $0.00, 3 left",
      "-3 lb, $6.00, 0 left",
      "-4 lb, $8.00, 6 left",
    ]
}
