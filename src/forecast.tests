// The orders' ids count from 1.
fn draws_for(balance: Weight, weights: [Weight]) -> List<Draw> {
  due_on = Date.of(2027, 3, 1) else panic("that's a date")
  needs = List.filled_by(weights.size, at => Need {
    order_id: at + 1,
    number: "",
    due_on,
    pounds: weights[at],
  })

  share_out(balance, needs)
}

test "the order that takes the last pound uses the balance up" {
  draws = draws_for(25, [10, 20, 5])
  expect draws.map(draw => draw.covered) == [10, 15, 0]
  expect used_up_by(draws)?.order_id == 2
  expect used_up_by(draws_for(30, [10, 20, 5]))?.order_id == 2
}

test "no order uses up a balance that's ample, or already empty" {
  expect used_up_by(draws_for(36, [10, 20, 5])) is none
  expect used_up_by(draws_for(0, [10])) is none
  expect used_up_by(draws_for(10, [])) is none
}
