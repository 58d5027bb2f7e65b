// Two short invoices from September 2026, which the tests of claims start from.
import ./scene {
  added, arrived, billed, cheese, order_everything, pizza, post_claim, post_donation, post_invoice,
  receive, with_catalog,
}

// These are the ids that `with_short_invoices` gives.
pub const order = 1
pub const first_invoice = 1
pub const second_line = 2  // T-2's

// T-1 brought 40 pizzas, and I-1 bills them with $300 off. T-2 brought 20, and I-2 bills 6 of them
// with no discount. So they're missing $100 and $60.
pub fn with_short_invoices(steps: fn()) {
  with_catalog(() => {
    _ = added(post_donation("D-1", "2026-08-03", cheese, "100000"))
    _ = order_everything()
    _ = receive("T-1", "2026-09-08", arrived(order, pizza, 40))
    _ = receive("T-2", "2026-09-15", arrived(order, pizza, 20))
    _ = added(post_invoice("I-1", [billed("T-1", pizza, 40, "300")]))
    _ = added(post_invoice("I-2", [billed("T-2", pizza, 6, "0")]))
    steps()
  })
}

// The same, once C-1 has claimed both. The steps are given its id.
pub fn with_claim(steps: fn(Int)) {
  with_short_invoices(() => steps(added(post_claim("C-1", "2026-10-01"))))
}
