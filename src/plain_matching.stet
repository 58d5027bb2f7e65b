// The rule that matching.stet applies in SQL, written plainly for one delivery ticket. A proof
// can't see into SQL, so the rule is proved here, and the tests hold the server to the same
// answers. The server mustn't use this file, or one slip would change both.
import ./amounts { SignedCases }

// What a ticket's papers say about one product. Money is in cents.
pub data Tally {
  received: Size = 0,
  kept: List<Size> = [],  // The discount on each case that wasn't returned, as they were credited.
  case_discount: Size = 0,  // What a fully credited case earns. It's 0 if none arrived.
  billed: SignedCases = 0,  // This is net of the cases that were taken back.
  taken_back: Size = 0,
  given: Int = 0,
}

// Cases of one product that came in place of another.
pub data Swap { product: Int, ordered: Int, cases: Size }

// `swaps` are in the order that they're served.
pub data Ticket { tallies: Map<Int, Tally> = Map(), swaps: List<Swap> = [] }

fn Ticket.not_billed(self, product: Int) -> Int {
  tally = @tallies.get(product) else return 0
  max(tally.kept.size - tally.billed, 0)
}

// The cases billed under this code that its own deliveries don't explain.
fn Ticket.spare(self, ordered: Int) -> Int {
  // A case that pays for one of the product's own is never spare, and one beyond all that arrived
  // always is.
  claim if @tallies.get(ordered) is some(own) and own.kept.size <= own.received {
    max(own.billed - own.received, 0) <= result <= max(own.billed - own.kept.size, 0)
  }

  claim @tallies.has(ordered) or result == 0

  tally = @tallies.get(ordered) else return 0
  credited_returns = min(tally.received - tally.kept.size, tally.taken_back)
  max(tally.billed + credited_returns - tally.received, 0)
}

spec fn billed_as(swaps: [Swap], ordered: Int) -> Int {
  swaps.sum(swap => if swap.ordered == ordered { swap.cases } else { 0 })
}

// Returns the part of each swap that counts as billed under the ordered product's code.
fn Ticket.stand_ins(self) -> List<Swap> {
  claim result.size == @swaps.size
  claim every at, part in result {
    part.product == @swaps[at].product
      and part.ordered == @swaps[at].ordered
      and part.cases <= min(@swaps[at].cases, @not_billed(part.product))
  }

  // No billed case counts twice.
  claim every ordered: Int { billed_as(result, ordered) <= @spare(ordered) }

  // None is left over while a substitute for it hasn't been billed.
  claim every at, part in result {
    part.cases == min(@swaps[at].cases, @not_billed(part.product))
      or billed_as(result, part.ordered) == @spare(part.ordered)
  }

  var parts = List<Swap>()
  for swap in @swaps {
    used = parts.sum(part => if part.ordered == swap.ordered { part.cases } else { 0 })
    cases = min(min(swap.cases, @not_billed(swap.product)), @spare(swap.ordered) - used)
    parts.push(Swap { ..swap, cases })
  }

  parts
}

pub data Verdict {
  misbilled: Int,
  unbilled: Int,
  overbilled: Int,
  earned: Int,
  owed: Int,
  missing: Int,
  excess: Int,
}

// `stand_ins` is how many of the product's cases other codes may have billed.
fn Tally.verdict(self, stand_ins: Size) -> Verdict {
  spec waiting = @kept[max(@kept.size - result.unbilled, 0)..]
  claim result.earned == @kept.sum()
  claim @billed + result.misbilled + result.unbilled - result.overbilled == @kept.size
  claim 0 <= result.misbilled <= stand_ins and min(result.unbilled, result.overbilled) == 0
  claim result.unbilled == 0 or result.misbilled == stand_ins
  claim min(result.missing, result.excess) == 0

  // Every cent that's earned was given, is shown as missing, or is on a case that isn't billed yet.
  // That includes cases that a credit memo took back first, for no more than their whole discount.
  spec taken_early = max(-result.owed, 0)
  claim result.earned == @given - result.excess + result.missing + waiting.sum() + taken_early
  claim result.earned - result.owed == waiting.sum() + taken_early
  claim taken_early <= min(max(result.unbilled - @kept.size, 0) * @case_discount, max(-@given, 0))

  // The district is never left short once it's billed, and never asks for more than it earned.
  claim if result.unbilled == 0 { @given + result.missing >= @kept.sum() }
  claim if result.missing > 0 { @given + result.missing <= @kept.sum() }

  // Papers that give or take back the whole discount on each of their cases are never called short,
  // whichever of them have been entered.
  claim if @given >= (@billed + result.misbilled) * @case_discount
      and every cents in @kept { cents <= @case_discount } {
    result.missing == 0
  }

  misbilled = min(stand_ins, max(@kept.size - @billed, 0))
  counted = @billed + misbilled
  owed = if counted >= 0 {
    @kept.first_items(counted).sum()
  } else {
    max(counted * @case_discount, min(@given, 0))
  }

  Verdict {
    misbilled,
    unbilled: max(@kept.size - @billed - misbilled, 0),
    overbilled: max(@billed - @kept.size, 0),
    earned: @kept.sum(),
    owed,
    missing: max(owed - @given, 0),
    excess: max(@given - owed, 0),
  }
}

// Returns none if no paper names the product.
pub fn Ticket.verdict(self, product: Int) -> Verdict? {
  claim (result is none) == not @tallies.has(product)
  claim if result is some(found) and @tallies.get(product) is some(tally) {
    found == tally.verdict(@stood_in(product))
  }

  tally = try @tallies.get(product)
  tally.verdict(@stood_in(product))
}

fn Ticket.stood_in(self, product: Int) -> Size {
  claim result == @stand_ins().filter(part => part.product == product).sum(part => part.cases)

  @stand_ins().sum(part => if part.product == product { part.cases } else { 0 })
}
