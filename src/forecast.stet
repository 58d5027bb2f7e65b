// How open orders will use up a balance.
import time { Date }
import ./amounts { Pounds }

pub type Weight = Pounds where it >= 0

// The donated weight in the cases that an order is still waiting for.
pub data Need { order_id: Int, number: Text, due_on: Date, pounds: Weight }

// `covered` is the part of the need that the balance can credit, and `left` is the balance after
// it.
pub data Draw { need: Need, covered: Pounds, left: Pounds }

// Serves the needs in the order given.
pub fn share_out(balance: Weight, needs: [Need]) -> List<Draw> {
  claim result.size == needs.size
  claim every at, draw in result {
    draw.need == needs[at]
      and draw.left.units == max(0, balance.units - total_need(needs[..at + 1]))
      and draw.covered.units == max(0, balance.units - total_need(needs[..at])) - draw.left.units
  }

  // No pound is promised twice, and none is held back from an order that needs it.
  claim result.sum(draw => draw.covered.units) == min(balance.units, total_need(needs))
  claim every draw in result { 0 <= draw.covered <= draw.need.pounds }

  var left: Pounds = balance, draws = List<Draw>()
  for at, need in needs {
    invariant left.units == max(0, balance.units - total_need(needs[..at]))
    invariant draws.sum(draw => draw.covered.units) == balance.units - left.units

    covered = min(left, need.pounds)
    left -= covered
    draws.push(Draw { need, covered, left })
  }

  draws
}

spec fn total_need(needs: [Need]) -> Int { needs.sum(need => need.pounds.units) }

// Returns the order that takes the last pound. There's none if some is left over, or if there was
// none to begin with.
pub fn used_up_by(draws: [Draw]) -> Need? {
  draws.first_where(draw => draw.covered > 0 and draw.left == 0)?.need
}
