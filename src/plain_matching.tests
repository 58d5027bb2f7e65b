const pizza = 1
const melt = 2
const bread = 3

// Two melts and then two pizzas came in place of bread, and three cases were billed as bread.
fn two_substitutes() -> Ticket {
  Ticket {
    tallies: Map.of_pairs([
      (pizza, Tally { received: 2, kept: [1_000, 600], case_discount: 1_000 }),
      (melt, Tally { received: 2, kept: [400, 400], case_discount: 400, given: 100 }),
      (bread, Tally { billed: 3, given: 50 }),
    ]),
    swaps: [melt, pizza].map(product => Swap { product, ordered: bread, cases: 2 }),
  }
}

test "spare billed cases go to the substitutes in turn" {
  shown = [pizza, melt, bread].filter_map(product => two_substitutes().verdict(product))
  expect shown.map(each => (each.misbilled, each.unbilled, each.overbilled))
    == [(1, 1, 0), (2, 0, 0), (0, 0, 3)]
  expect shown.map(each => (each.missing, each.excess)) == [(1_000, 0), (700, 0), (0, 50)]
}

test "a returned case is spare only once it's been credited" {
  var ticket = two_substitutes()
  ticket.tallies[bread] = Tally { received: 3, kept: [0], billed: 3 }
  expect ticket.spare(bread) == 0
  ticket.tallies[bread] = Tally { received: 3, kept: [0], billed: 3, taken_back: 2 }
  expect ticket.spare(bread) == 2
}
