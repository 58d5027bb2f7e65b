const partly_paid = Asked { amount: 60, paid: 30, is_written_off: false }
const given_up = Asked { amount: 140, paid: 0, is_written_off: true }

test "a shortfall that shrinks is cleared from the latest claim first" {
  expect share_out(120, [partly_paid, given_up]) == Shares {
    lines: [
      Split { paid: 30, open: 30, written_off: 0, cleared: 0 },
      Split { paid: 0, open: 0, written_off: 90, cleared: 50 },
    ],
    unclaimed: 0,
  }
}

test "what no line takes is unclaimed" {
  expect share_out(200, [partly_paid, given_up]).unclaimed == 30
  expect share_out(200, []).unclaimed == 200
}
