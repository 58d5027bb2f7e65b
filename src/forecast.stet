// How open orders will use up a balance.
import sql { Row }
import time { Date }
import ./agreement { Agreements }
import ./amounts { Cases, Pounds }

pub type Weight = Pounds where it >= 0

// The donated weight in the cases that an order is still waiting for.
pub data Need { order_id: Int, number: Text, due_on: Date, pounds: Weight }

// The cases of one product that an open order is still waiting for.
pub data Awaited is Row { order_id: Int, number: Text, due_on: Date, product_id: Int, cases: Cases }

// What one processor still has to make. `lines` are in the order that they'll be served.
pub data Outlook { lines: List<Awaited>, agreements: Agreements, today: Date }

// An overdue order can't arrive before today, so it gets today's terms.
spec fn Outlook.weight_of(self, line: Awaited, ingredient_id: Int) -> Int {
  day = if line.due_on < @today { @today } else { line.due_on }
  terms = @agreements.terms(line.product_id, ingredient_id, day) else return 0
  terms.pounds_per_case.units * line.cases
}

spec fn Outlook.weight_in(self, lines: [Awaited], order_id: Int, ingredient_id: Int) -> Int {
  lines.sum(line => if line.order_id == order_id { @weight_of(line, ingredient_id) } else { 0 })
}

// Returns one need for each order that uses the ingredient.
pub fn Outlook.needs(self, ingredient_id: Int) -> List<Need> {
  claim every need in result {
    need.pounds > 0 and need.pounds.units == @weight_in(@lines, need.order_id, ingredient_id)
  }

  // No order is left out or listed twice.
  claim every line in @lines {
    if @weight_of(line, ingredient_id) > 0 {
      any need in result { need.order_id == line.order_id }
    }
  }

  claim every at, need in result {
    every earlier in result[..at] { earlier.order_id != need.order_id }
  }

  // Each has its own order's number and day, and they stay in turn.
  claim every need in result {
    any line in @lines {
      line.order_id == need.order_id and line.number == need.number and line.due_on == need.due_on
    }
  }

  claim if @lines.sorted((a, b) => (a.due_on, a.order_id) < (b.due_on, b.order_id)) {
    result.sorted((a, b) => (a.due_on, a.order_id) < (b.due_on, b.order_id))
  }

  var needs = Map<Int, Need>()
  for done, line in @lines {
    invariant every id: Int {
      if needs.get(id) is some(need) {
        need.order_id == id
          and need.pounds > 0
          and need.pounds.units == @weight_in(@lines[..done], id, ingredient_id)
      } else {
        @weight_in(@lines[..done], id, ingredient_id) == 0
      }
    }

    invariant every seen in @lines[..done] {
      @weight_of(seen, ingredient_id) == 0 or needs.has(seen.order_id)
    }

    invariant every _, need in needs {
      any seen in @lines[..done] {
        seen.order_id == need.order_id and seen.number == need.number and seen.due_on == need.due_on
      }
    }

    invariant if @lines.sorted((a, b) => (a.due_on, a.order_id) < (b.due_on, b.order_id)) {
      needs.values().sorted((a, b) => (a.due_on, a.order_id) < (b.due_on, b.order_id))
    }

    day = max(line.due_on, @today)
    terms = @agreements.terms(line.product_id, ingredient_id, day) else continue
    nothing = Need { order_id: line.order_id, number: line.number, due_on: line.due_on, pounds: 0 }
    needs.get_or_insert(line.order_id, nothing).pounds += terms.pounds_per_case * line.cases
  }

  needs.values()
}

// `covered` is the part of the need that the balance can credit, and `left` is the balance after
// it.
pub data Draw { need: Need, covered: Pounds, left: Pounds }

// Serves the needs in the order given.
fn share_out(balance: Weight, needs: [Need]) -> List<Draw> {
  claim result.size == needs.size
  claim every at, draw in result {
    draw.need == needs[at]
      and draw.left.units == max(0, balance.units - total_need(needs[..at + 1]))
      and draw.covered.units == max(0, balance.units - total_need(needs[..at])) - draw.left.units
  }

  // No pound is promised twice, and none is held back from an order that needs it.
  claim result.sum(draw => draw.covered.units) == min(balance.units, total_need(needs))
  claim every draw in result { 0 <= draw.covered <= draw.need.pounds }
  claim if 0 < balance.units <= total_need(needs) {
    any draw in result { draw.covered > 0 and draw.left == 0 }
  }

  var left: Pounds = balance, draws = List<Draw>()
  for at, need in needs {
    invariant left.units == max(0, balance.units - total_need(needs[..at]))
    invariant draws.sum(draw => draw.covered.units) == balance.units - left.units

    covered = min(left, need.pounds)
    left -= covered
    draws.push(Draw { need, covered, left })
  }

  draws
}

spec fn total_need(needs: [Need]) -> Int { needs.sum(need => need.pounds.units) }

// `short` is the weight on order that the balance can't credit.
pub data Forecast {
  draws: List<Draw>,
  on_order: Pounds,
  left: Pounds,
  short: Pounds,
  used_up_by: Need?,
}

pub fn Forecast.of(balance: Weight, needs: [Need]) -> Forecast {
  spec total = total_need(needs)
  claim result.draws == share_out(balance, needs)
  claim result.on_order.units == total
  claim result.left.units == max(0, balance.units - total)
  claim result.short.units == max(0, total - balance.units)

  // It names the order that takes the last pound. There's none if some is left over, or if there
  // was none to begin with.
  claim (result.used_up_by is none) == (balance == 0 or total < balance.units)
  claim if result.used_up_by is some(named) {
    any at, need in needs {
      need == named and total_need(needs[..at]) < balance.units <= total_need(needs[..at + 1])
    }
  }

  draws = share_out(balance, needs)
  (on_order, covered) = (needs.sum(need => need.pounds), draws.sum(draw => draw.covered))
  used_up_by = draws.first_where(draw => draw.covered > 0 and draw.left == 0)?.need
  Forecast { draws, on_order, left: balance - covered, short: on_order - covered, used_up_by }
}
