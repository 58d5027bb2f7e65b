// Sends the server generated paperwork, in any order of days and with deletions, and compares what
// it shows with the model in paperwork.tests and claim_book.tests.
//
// action.tests lists what can be done, random_actions.tests draws from that, driver.tests does it,
// and comparison.tests checks the result.
import random
import server/scenarios
import ./action { Action, Arrival, cedar }
import ./comparison
import ./driver { Driver }
import ./random_actions {
  any_action, any_claim_action, any_of, any_order_action, any_receipt, any_report, any_transfer,
}
import ./scene {
  acme, added, birch, cheese, chicken, melt, metro, patty, pizza, valley, with_catalog,
}

with scenarios

// Each run begins with balances that are nearly used up, so that a few actions reach their ends.
const opening: List<Action> = [
  :order(metro, 6, 1),
  :order(metro, 2, 2),
  :order(valley, 6, 3),
  :donate(1, acme, cheese, 17),
  :donate(2, acme, chicken, 9),
  :donate(1, birch, chicken, 25),
  :receive(2, Arrival { order: 0, ordered: pizza, product: melt, cases: 3 }, []),
  :receive(3, Arrival { order: 1, ordered: pizza, product: pizza, cases: 3 }, [
    Arrival { order: 1, ordered: pizza, product: patty, cases: 2 },
  ]),
  :bill(2, :own, 2, 0),
]

// Returns how many times a report was seen to agree.
fn run(actions: [Action]) -> Int {
  var agreeing = 0
  with_catalog(() => {
    expect added(scene.add_named("/processors", "Cedar")) == cedar
    var driver = Driver {}
    for action in opening { driver.act(action) }
    for action in actions {
      driver.act(action)
      comparison.compare_balances(driver)
      comparison.compare_matches(driver)
      comparison.compare_claims(driver)
      agreeing += comparison.compare_reports(driver)
    }

    comparison.compare_orders(driver)
  })

  agreeing
}

type Actions = List<Action> where it.size <= 14

test "the server agrees with following each case by hand" (actions: Actions) {
  set_time_limit(5m)
  _ = run(actions)
}

// ## Busy paperwork
// Generated lists are short, and lean toward the ends of their ranges. These runs crowd each ticket
// with substitutes, returns, invoices and credit memos.

test "the server agrees with the model on crowded tickets" {
  set_time_limit(5m)
  var rng = random.new(each(0..32)), actions = List<Action>()
  for _ in 0..6 {
    actions.push(any_receipt(edit rng))
    for _ in 0..9 { actions.push(any_action(edit rng)) }
  }

  _ = run(actions)
}

test "the server agrees with the model as orders are placed, moved, filled and closed" {
  set_time_limit(5m)
  var rng = random.new(each(0..8)), actions = List<Action>()
  for _ in 0..40 { actions.push(any_order_action(edit rng)) }
  _ = run(actions)
}

test "the server agrees with the model on reports, as the paperwork behind them changes" {
  set_time_limit(5m)
  var rng = random.new(each(0..8)), actions = List<Action>()
  for _ in 0..4 {
    actions.push(any_receipt(edit rng))
    for _ in 0..6 { actions.push(any_action(edit rng)) }
    actions.push(:put_invoices_right)
    for _ in 0..3 { actions.push(any_report(edit rng)) }
  }

  actions.push(:report(acme, 1, :honest))
  expect run(actions) > 0
}

// The model's balances, reports and missing discounts take no notice of a claim or a write-off.
test "the server agrees with the model on claims, as the paperwork behind them changes" {
  set_time_limit(5m)
  var rng = random.new(each(0..16)), actions = List<Action>()
  for (processor, ingredient) in [(acme, cheese), (acme, chicken), (birch, chicken)] {
    for _ in 0..2 { actions.push(:donate(1, processor, ingredient, 30)) }
  }

  actions.push(:report(acme, 2, :honest))
  for _ in 0..3 {
    actions.push(any_receipt(edit rng))
    actions.push(:bill_as_ordered(0))
    for _ in 0..10 {
      actions.push(any_action(edit rng))
      actions.push(any_claim_action(edit rng))
    }
  }

  _ = run(actions)
}

test "the server agrees with the model on claims, as paid tickets' products are corrected" {
  set_time_limit(5m)
  var rng = random.new(each(0..8)), actions = List<Action>()
  for (processor, ingredient) in [(acme, cheese), (acme, chicken), (birch, chicken)] {
    for _ in 0..2 { actions.push(:donate(1, processor, ingredient, 30)) }
  }

  actions.push(any_receipt(edit rng))
  actions.push(:bill_as_ordered(0))
  for round in 0..6 {
    actions.push(:make_claim(0, :for_all))
    actions.push(:pay(round, any_of(edit rng, 1, 4)))
    actions.push(:correct(rng.below(2), any_of(edit rng, pizza, patty)))
    actions.push(any_claim_action(edit rng))
    actions.push(any_action(edit rng))
  }

  _ = run(actions)
}

// The balances are small, so many transfers fall short, and pass a correction on to another.
test "the server agrees with the model on transfers, as the paperwork around them changes" {
  set_time_limit(5m)
  var rng = random.new(each(0..12)), actions: List<Action> = [:report(birch, 1, :honest)]
  for _ in 0..3 {
    actions.push(any_receipt(edit rng))
    for _ in 0..6 {
      actions.push(any_transfer(edit rng))
      actions.push(any_action(edit rng))
    }

    actions.push(any_report(edit rng))
    actions.push(any_claim_action(edit rng))
  }

  _ = run(actions)
}
