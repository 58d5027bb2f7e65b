// Draws actions for model.tests's busy runs.
import random { Rng }
import ./action { Action, Arrival, Code, Few, Slip, cedar }
import ./paperwork { last_day }
import ./scene { acme, birch, cheese, chicken, metro, patty, pizza, valley }

pub fn any_of(edit rng: Rng, low: Int, high: Int) -> Int { low + rng.below(high - low + 1) }

pub fn any_receipt(edit rng: Rng) -> Action {
  usual = any_of(edit rng, pizza, patty)
  var arrivals = List<Arrival>()
  for _ in 0..any_of(edit rng, 2, 4) {
    ordered = if rng.chance(0.7) { usual } else { any_of(edit rng, pizza, patty) }
    product = if rng.chance(0.3) { ordered } else { any_of(edit rng, pizza, patty) }
    (cases, replacements) = (any_of(edit rng, 1, 4), Few.of(rng.below(9)))
    arrivals.push(Arrival { order: rng.below(6), ordered, product, cases, replacements })
  }

  :receive(any_of(edit rng, 1, last_day), arrivals[0], copy arrivals[1..])
}

pub fn any_action(edit rng: Rng) -> Action {
  (day, pick) = (any_of(edit rng, 1, last_day), rng.below(4))
  (up_to_three, amount) = (rng.below(4), any_of(edit rng, 1, 30))
  few = 1 + up_to_three
  product = any_of(edit rng, pizza, patty)
  code: Code = match rng.below(6) {
    0 => :other(product)
    1 | 2 => :own
    else => :ordered
  }

  match rng.below(14) {
    0 | 1 | 2 =>
      :donate(day, paperwork.maker_of(product), any_of(edit rng, cheese, chicken), amount)
    3 => :change_terms(day, product, Few.of(rng.below(5)), Few.of(rng.below(5)))
    4 | 5 | 6 => :send_back(any_of(edit rng, day, last_day), pick, any_of(edit rng, 1, few))
    7 | 8 | 9 => :bill(pick, code, few, rng.below(amount))
    10 | 11 => :credit(pick, code, up_to_three, amount)
    12 => :bill_as_ordered(pick)
    else => :delete(rng.below(6))
  }
}

pub fn any_order_action(edit rng: Rng) -> Action {
  (due, pick) = (any_of(edit rng, 1, 7), rng.below(6))
  product = any_of(edit rng, pizza, patty)
  match rng.below(12) {
    0 | 1 => :order(any_of(edit rng, metro, valley), due, any_of(edit rng, 1, 4))
    2 | 3 => :reschedule(pick, due)
    4 => :close_or_reopen(pick)
    5 => :cancel(pick)
    6 => :change_terms(due, product, Few.of(rng.below(5)), Few.of(rng.below(5)))
    7 | 8 => :donate(last_day, paperwork.maker_of(product), any_of(edit rng, cheese, chicken), 30)
    9 => any_receipt(edit rng)
    else => any_action(edit rng)
  }
}

pub fn any_report(edit rng: Rng) -> Action {
  (product, ingredient) = (any_of(edit rng, pizza, patty), any_of(edit rng, cheese, chicken))
  slip: Slip = match rng.below(7) {
    0 => :no_closing
    1 => :omitted(product)
    2 => :extra_case(product)
    3 => :extra_pound(product, ingredient)
    4 => :short_closing(ingredient)
    else => :honest
  }

  :report(paperwork.maker_of(product), any_of(edit rng, 1, 2), slip)
}

pub fn any_claim_action(edit rng: Rng) -> Action {
  (pick, day) = (rng.below(6), any_of(edit rng, 1, last_day))
  match rng.below(12) {
    0 | 1 | 2 => :make_claim(pick, :for_all)
    3 => :make_claim(pick, :for_ticket)
    4 => :make_claim(pick, :for_processor(any_of(edit rng, acme, birch)))
    5 => :make_claim(pick, :for_days(day, any_of(edit rng, day, last_day)))
    6 | 7 | 8 => :pay(pick, any_of(edit rng, 1, 5))
    9 | 10 => :write_off_or_undo(pick)
    else => :withdraw(pick)
  }
}

pub fn any_transfer(edit rng: Rng) -> Action {
  from = any_of(edit rng, acme, cedar)
  to = (from + rng.below(2)) % 3 + 1
  (day, ingredient) = (any_of(edit rng, 1, last_day), any_of(edit rng, cheese, chicken))
  :transfer(day, from, to, ingredient, any_of(edit rng, 1, 20))
}
