// Two short invoices from September 2026, which the tests of claims start from.
import server/scenarios { Reply }
import ./scene {
  added, admin, arrived, billed, cheese, each_of, order_everything, pizza, post_claim,
  post_donation, post_invoice, receive, with_catalog,
}

// These are the ids that `with_short_invoices` gives.
pub const order = 1
pub const first_invoice = 1
pub const second_line = 2  // T-2's

// T-1 brought 40 pizzas, and I-1 bills them with $300 off. T-2 brought 20, and I-2 bills 6 of them
// with no discount. So they're missing $100 and $60.
pub fn with_short_invoices(steps: fn()) {
  with_catalog(() => {
    _ = added(post_donation("D-1", "2026-08-03", cheese, "100000"))
    _ = order_everything()
    _ = receive("T-1", "2026-09-08", arrived(order, pizza, 40))
    _ = receive("T-2", "2026-09-15", arrived(order, pizza, 20))
    _ = added(post_invoice("I-1", [billed("T-1", pizza, 40, "300")]))
    _ = added(post_invoice("I-2", [billed("T-2", pizza, 6, "0")]))
    steps()
  })
}

// The same, once C-1 has claimed both. The steps are given its id.
pub fn with_claim(steps: fn(Int)) {
  with_short_invoices(() => steps(added(post_claim("C-1", "2026-10-01"))))
}

// Shows some of a reply's own members, as in "total=160.00 claimed=0.00".
pub fn totals(reply: Reply, names: Str) -> Text {
  names.words().map(name => "{name}={reply.json_at(name)}").join(" ")
}

pub fn missing(names: Str) -> Text { totals(admin().get("/missing-discounts"), names) }

// Shows some members of each of a claim's lines.
pub fn lines_of(id: Int, names: Str) -> List<Text> {
  each_of(admin().get("/claims/{id}"), "lines", names)
}

pub fn standing(id: Int, names: Str) -> Text { totals(admin().get("/claims/{id}"), names) }

pub fn refusal(reply: Reply) -> Text { "{reply.status()} {reply.text_at("code")}" }
