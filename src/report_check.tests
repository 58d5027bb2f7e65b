import server/scenarios { Reply }
import ./scene {
  acme, added, admin, arrived, billed, bread, cheese, chicken, melt, members, order_everything,
  pizza, post_donation, post_invoice, post_return, receive, reported, send_report, with_catalog,
}

with scenarios

fn compared(month: Str) -> Reply { admin().get("/reports/{acme}/{month}") }

// Ten cases of pizza arrive on January's last day, and two go back on February's first.
fn with_deliveries(steps: fn()) {
  with_catalog(() => {
    order = order_everything()
    _ = added(post_donation("D-1", "2027-01-01", cheese, "100"))
    line = receive("T-1", "2027-01-31", arrived(order, pizza, 10))
    _ = receive("T-2", "2027-01-31", arrived(order, bread, 10))
    _ = added(post_return("R-1", "2027-02-01", line, 2))
    steps()
  })
}

test "honest papers agree, with a return in its own month" {
  with_deliveries(() => {
    _ = added(post_invoice("I-1", [
      billed("T-1", pizza, 10, "100"),
      billed("T-1", pizza, -2, "-20"),
    ]))
    expect compared("2027-01").status() == 404
    _ = send_report("2027-01", [reported(pizza, 10, [(cheese, 50)])], [(cheese, 50)])
    _ = send_report("2027-02", [reported(pizza, -2, [(cheese, -10)])], [(cheese, 60)])
    for month in ["2027-01", "2027-02"] {
      expect compared(month).json_at("agrees") == "true"
      expect compared(month).int_at("lines.size") == 1
    }

    _ = send_report("2027-02", [reported(pizza, -2, [(cheese, -10)])], [(cheese, 50)])
    expect compared("2027-02").json_at("agrees") == "false"
    expect members(compared("2027-02"), "closing_balances.0", "reported_pounds district_pounds")
      == "reported_pounds=50.0000 district_pounds=60.0000"
  })
}

test "a processor that draws too much, or for cases that never came, is found" {
  with_deliveries(() => {
    _ = added(post_invoice("I-1", [billed("T-1", pizza, 8, "80")]))
    lines = [
      reported(pizza, 10, [(cheese, 55)]),
      reported(melt, 1, [(cheese, 2)]),
      reported(bread, 10, [(chicken, 1)]),
    ]
    _ = send_report("2027-01", lines)
    shown = compared("2027-01")
    expect shown.json_at("agrees") == "false"
    expect shown.json_at("lines.0.findings") == `["weight_differs"]`
    expect members(shown, "lines.0.drawn.0", "reported_pounds credited_pounds")
      == "reported_pounds=55.0000 credited_pounds=50.0000"
    expect shown.json_at("lines.1.findings") == `["cases_differ","weight_differs"]`
    expect shown.json_at("lines.2.findings") == `["weight_differs","unbilled"]`
  })
}

test "weight that was drawn but never discounted is found, and so is a product that's left out" {
  with_deliveries(() => {
    _ = added(post_invoice("I-1", [billed("T-1", pizza, 10, "0")]))
    _ = send_report("2027-01", [reported(pizza, 10, [(cheese, 50)])])
    expect members(compared("2027-01"), "lines.0", "missing_discount findings")
      == `missing_discount=80.00 findings=["overbilled","missing_discount"]`

    _ = send_report("2027-02", [])
    expect members(compared("2027-02"), "lines.0", "received_cases findings")
      == `received_cases=-2 findings=["cases_differ","weight_differs"]`
  })
}

test "a report doesn't agree while an invoice gives too much discount" {
  with_deliveries(() => {
    _ = added(post_invoice("I-1", [billed("T-1", pizza, 8, "80.01")]))
    _ = send_report("2027-01", [reported(pizza, 10, [(cheese, 50)])])
    expect compared("2027-01").json_at("agrees") == "false"
    expect members(compared("2027-01"), "lines.0", "excess_discount findings")
      == `excess_discount=0.01 findings=["excess_discount"]`
  })
}

test "a report doesn't agree while a substitute is billed as the product that was ordered" {
  with_catalog(() => {
    _ = added(post_donation("D-1", "2027-01-01", cheese, "100"))
    _ = receive("T-1", "2027-01-31", arrived(order_everything(), bread, 3, pizza))
    _ = added(post_invoice("I-1", [billed("T-1", pizza, 3, "30")]))
    _ = send_report("2027-01", [reported(bread, 3, [])])
    expect compared("2027-01").json_at("agrees") == "false"
    expect members(compared("2027-01"), "lines.0", "misbilled_cases findings")
      == `misbilled_cases=3 findings=["misbilled"]`
  })
}

test "a ticket that's billed for a product which never came counts against its own month" {
  with_catalog(() => {
    order = order_everything()
    _ = added(post_donation("D-1", "2027-01-01", cheese, "100"))
    _ = receive("T-1", "2027-01-31", arrived(order, melt, 3, pizza))
    _ = receive("T-2", "2027-01-31", arrived(order, pizza, 1))
    _ = receive("T-3", "2027-02-01", arrived(order, pizza, 1))

    // This is dated February, and bills January's melts twice: as melts, and as pizzas.
    _ = added(post_invoice("I-1", [
      billed("T-1", melt, 3, "12"),
      billed("T-1", pizza, 3, "30"),
      billed("T-2", pizza, 1, "10"),
      billed("T-3", pizza, 1, "10"),
    ]))
    one_pizza = reported(pizza, 1, [(cheese, 5)])
    _ = send_report("2027-01", [one_pizza, reported(melt, 3, [(cheese, 6)])])
    _ = send_report("2027-02", [one_pizza])
    expect compared("2027-01").json_at("agrees") == "false"
    expect compared("2027-01").json_at("lines.0.findings") == `["overbilled","excess_discount"]`
    expect compared("2027-02").json_at("agrees") == "true"
  })
}

test "a report agrees while a product that it leaves out, which drew no weight, is overbilled" {
  with_deliveries(() => {
    _ = added(post_invoice("I-1", [billed("T-1", pizza, 8, "80"), billed("T-2", bread, 11, "0")]))
    _ = send_report("2027-01", [reported(pizza, 10, [(cheese, 50)])])
    expect compared("2027-01").json_at("agrees") == "true"
    expect admin().get("/matches?finding=overbilled").text_at("items.0.product") == "Bread"
  })
}
