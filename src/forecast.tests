// The orders' ids count from 1.
fn forecast_for(balance: Weight, weights: [Weight]) -> Forecast {
  due_on = Date.of(2027, 3, 1) else panic("that's a date")
  needs = List.filled_by(weights.size, at => Need {
    order_id: at + 1,
    number: "",
    due_on,
    pounds: weights[at],
  })

  Forecast.of(balance, needs)
}

test "the order that takes the last pound uses the balance up" {
  coming = forecast_for(25, [10, 20, 5])
  expect coming.draws.map(draw => draw.covered) == [10, 15, 0]
  expect coming.used_up_by?.order_id == 2
  expect forecast_for(30, [10, 20, 5]).used_up_by?.order_id == 2
}

test "no order uses up a balance that's ample, or already empty" {
  expect forecast_for(36, [10, 20, 5]).used_up_by is none
  expect forecast_for(0, [10]).used_up_by is none
  expect forecast_for(10, []).used_up_by is none
}
