import server/scenarios
import ./scene {
  acme, added, admin, arrived, billed, birch, bread, cheese, chicken, each_of, melt, members, metro,
  missing, order_everything, patty, pizza, post_donation, post_invoice, post_order, post_receipt,
  post_return, receive, valley, with_catalog,
}

with scenarios

fn with_cheese(pounds: Str, steps: fn(Int)) {
  with_catalog(() => {
    _ = added(post_donation("D-1", "2027-02-01", cheese, pounds))
    steps(order_everything())
  })
}

fn first_match(names: Str) -> Text { members(admin().get("/matches"), "items.0", names) }

test "a short discount shows until the distributor makes it good" {
  with_cheese("100", order => {
    _ = receive("T-1", "2027-02-02", arrived(order, pizza, 10))
    _ = added(post_invoice("I-1", [billed("t-1", pizza, 10, "70")]))
    expect first_match("owed given missing") == "owed=100.00 given=70.00 missing=30.00"
    expect missing("total") == "total=30.00"

    _ = added(post_invoice("C-1", [billed("T-1", pizza, 0, "30")]))
    expect missing("total") == "total=0.00"
  })
}

test "only cases that have been billed can be missing a discount" {
  with_cheese("100", order => {
    // The chicken covers two and a half cases, and the cheese covers all ten.
    _ = added(post_donation("D-2", "2027-02-01", chicken, "10"))
    _ = receive("T-1", "2027-02-02", arrived(order, melt, 10))
    expect first_match("unbilled_cases earned missing")
      == "unbilled_cases=10 earned=55.00 missing=0.00"

    _ = added(post_invoice("I-1", [billed("T-1", melt, 2, "0")]))
    expect missing("total") == "total=20.00"
    _ = added(post_invoice("I-2", [billed("T-1", melt, 2, "0")]))
    expect missing("total") == "total=31.00"
    expect missing("not_yet_billed") == "not_yet_billed=24.00"
  })
}

test "nothing is owed for a product that was billed but replaced" {
  with_cheese("100", order => {
    _ = receive("T-1", "2027-02-02", arrived(order, bread, 3, pizza))
    _ = added(post_invoice("I-1", [billed("T-1", pizza, 3, "30")]))
    found = admin().get("/matches?finding=overbilled")
    expect members(found, "items.0", "product overbilled_cases owed excess")
      == `product="Pizza" overbilled_cases=3 owed=0.00 excess=30.00`
    expect found.int_at("items.0.receipt_id") == 1
    expect members(admin().get("/matches"), "items.1", "product misbilled_cases unbilled_cases")
      == `product="Bread" misbilled_cases=3 unbilled_cases=0`
    expect missing("total") == "total=0.00"
  })
}

test "a substitute that's billed as the product that was ordered is missing its discount" {
  with_cheese("100", order => {
    lines = [arrived(order, bread, 2), arrived(order, pizza, 3, bread)]
    _ = added(post_receipt("T-1", "2027-02-02", lines))
    _ = added(post_invoice("I-1", [billed("T-1", bread, 2, "0")]))
    expect admin().get("/matches?finding=unbilled").text_at("items.0.product") == "Pizza"
    expect missing("total") == "total=0.00"

    _ = added(post_invoice("I-2", [billed("T-1", bread, 2, "0")]))
    expect first_match("misbilled_cases unbilled_cases missing")
      == "misbilled_cases=2 unbilled_cases=1 missing=20.00"

    _ = added(post_invoice("C-1", [billed("T-1", bread, -2, "0"), billed("T-1", pizza, 3, "30")]))
    expect first_match("misbilled_cases unbilled_cases missing")
      == "misbilled_cases=0 unbilled_cases=0 missing=0.00"
  })
}

// Each product's cases that count as billed under another's code, and its missing discount.
fn misbilled() -> List<Text> {
  shown = admin().get("/matches")
  List.filled_by(shown.int_at("items.size"), at => {
    (name, cases) =
      (shown.text_at("items.{at}.product"), shown.int_at("items.{at}.misbilled_cases"))
    "{name} {cases} ${shown.json_at("items.{at}.missing")}"
  })
}

test "a billed case counts for only one of a product's substitutes" {
  with_cheese("100", order => {
    lines = [arrived(order, melt, 2, bread), arrived(order, pizza, 2, bread)]
    _ = added(post_receipt("T-1", "2027-02-02", lines))
    _ = added(post_invoice("I-1", [billed("T-1", bread, 3, "0")]))
    expect misbilled() == ["Pizza 1 $10.00", "Melt 2 $8.00", "Bread 0 $0.00"]

    // A substitute that's billed under its own code leaves those cases for the other.
    _ = added(post_invoice("I-2", [billed("T-1", melt, 2, "8")]))
    expect misbilled() == ["Pizza 2 $20.00", "Melt 0 $0.00", "Bread 0 $0.00"]
  })
}

test "a substitute that no other code could have billed goes first" {
  with_cheese("100", order => {
    _ = added(post_receipt("T-1", "2027-02-02", [
      arrived(order, pizza, 2, bread),
      arrived(order, pizza, 2, patty),
      arrived(order, melt, 2, patty),
    ]))
    _ = added(post_invoice("I-1", [bread, pizza, patty].map(code => billed("T-1", code, 2, "0"))))
    expect misbilled()[..2] == ["Pizza 2 $40.00", "Melt 2 $8.00"]
  })
}

test "a credit memo for the ordered product's own cases doesn't hide a substitute's discount" {
  with_cheese("100", order => {
    lines = [arrived(order, bread, 2), arrived(order, pizza, 3, bread)]
    receipt = admin().get("/receipts/{added(post_receipt("T-1", "2027-02-02", lines))}")
    _ = added(post_invoice("I-1", [billed("T-1", bread, 2, "0")]))
    _ = added(post_return("R-1", "2027-02-03", receipt.int_at("lines.0.id"), 2))
    expect missing("total") == "total=0.00"

    _ = added(post_invoice("I-2", [billed("T-1", bread, 3, "0")]))
    expect missing("total") == "total=30.00"
    _ = added(post_invoice("C-1", [billed("T-1", bread, -2, "0")]))
    expect missing("total") == "total=30.00"
  })
}

test "a return waits for its credit memo, which mustn't take back more than the cases carried" {
  with_cheese("40", order => {
    line = receive("T-1", "2027-02-02", arrived(order, pizza, 10))
    _ = added(post_invoice("I-1", [billed("T-1", pizza, 10, "80")]))
    _ = added(post_return("R-1", "2027-02-03", line, 3))
    expect first_match("overbilled_cases excess") == "overbilled_cases=3 excess=10.00"

    _ = added(post_invoice("C-1", [billed("T-1", pizza, -3, "-30")]))
    expect first_match("overbilled_cases missing") == "overbilled_cases=0 missing=20.00"
  })
}

test "a credit memo that's entered before its invoice doesn't show as a missing discount" {
  with_cheese("100", order => {
    line = receive("T-1", "2027-02-02", arrived(order, pizza, 10))
    _ = added(post_return("R-1", "2027-02-03", line, 2))
    _ = added(post_invoice("C-1", [billed("T-1", pizza, -2, "-20")]))
    expect first_match("unbilled_cases missing excess")
      == "unbilled_cases=10 missing=0.00 excess=0.00"
    expect missing("not_yet_billed") == "not_yet_billed=100.00"

    _ = added(post_invoice("I-1", [billed("T-1", pizza, 10, "70")]))
    expect missing("total") == "total=30.00"
  })
}

test "the totals cover every page and filter, and an excess doesn't lower them" {
  with_cheese("100", order => {
    _ = added(post_donation("D-2", "2027-02-01", chicken, "100", birch))
    _ = receive("T-1", "2027-02-02", arrived(order, pizza, 1))
    _ = receive("T-2", "2027-02-03", arrived(order, pizza, 1))
    _ = receive("T-1", "2027-02-04", arrived(order_everything(valley), patty, 1), valley)
    _ = added(post_invoice("I-1", [billed("T-1", pizza, 1, "0"), billed("T-2", pizza, 1, "99")]))
    _ = added(post_invoice("I-1", [billed("T-1", patty, 1, "0")], valley))

    first = admin().get("/missing-discounts?limit=1")
    expect first.json_at("total") == "25.00" and first.int_at("items.size") == 1
    expect members(first, "by_distributor.1", "distributor missing")
      == `distributor="Valley" missing=15.00`
    second = admin().get("/missing-discounts?limit=1&after={first.text_at("next")}")
    expect second.text_at("items.0.product") == "Patty"

    for (filter, total) in [
      ("distributor_id={metro}", "10.00"),
      ("processor_id={birch}", "15.00"),
      ("from=2027-02-04", "15.00"),
      ("to=2027-02-02", "10.00"),
      ("ticket=t-2", "0.00"),
    ] {
      expect admin().get("/missing-discounts?{filter}").json_at("total") == total
    }

    expect admin().get("/matches?finding=excess").text_at("items.0.ticket") == "T-2"
  })
}

// ## On the day that a balance runs out

test "the receipt that's typed first gets the last pounds" {
  with_cheese("50", order => {
    lines = [arrived(order, pizza, 10)]
    first = added(post_receipt("T-1", "2027-02-02", lines))
    _ = added(post_receipt("T-2", "2027-02-02", lines))
    _ = added(post_invoice("I-1", [billed("T-1", pizza, 10, "100"), billed("T-2", pizza, 10, "0")]))
    expect missing("total") == "total=0.00"

    expect admin().delete("/receipts/{first}").status() == 204
    _ = added(post_receipt("T-1", "2027-02-02", lines))
    expect each_of(admin().get("/matches"), "items", "ticket missing excess")
      == [`"T-1" 0.00 100.00`, `"T-2" 100.00 0.00`]
  })
}

test "the line that a return names decides whether its cases had the last pounds" {
  (named, total, remaining) = each((0, "0.00", "50.0000"), (1, "100.00", "0.0000"))
  with_cheese("50", first_order => {
    second_order = added(post_order("PO-2", "2027-02-02", [(pizza, 10)]))
    lines = [first_order, second_order].map(order => arrived(order, pizza, 10))
    receipt = admin().get("/receipts/{added(post_receipt("T-1", "2027-02-02", lines))}")
    _ = added(post_invoice("I-1", [billed("T-1", pizza, 20, "0")]))
    _ = added(post_return("R-1", "2027-02-03", receipt.int_at("lines.{named}.id"), 10))
    _ = added(post_invoice("M-1", [billed("T-1", pizza, -10, "0")]))
    expect missing("total") == "total={total}"
    expect admin().get("/balances/{acme}/{cheese}").json_at("remaining_pounds") == remaining
  })
}

// ## Tickets that the counts misread, and how the office settles them

// Ten cases of bread are ordered. Five come, with five of pizza for the rest, and two of the bread
// go back.
fn with_mixed_ticket(steps: fn()) {
  with_catalog(() => {
    _ = added(post_donation("D-1", "2027-02-01", cheese, "100"))
    order = added(post_order("PO-1", "2027-02-02", [(bread, 10)]))
    lines = [arrived(order, bread, 5), arrived(order, pizza, 5, bread)]
    receipt = admin().get("/receipts/{added(post_receipt("T-1", "2027-02-02", lines))}")
    _ = added(post_return("R-1", "2027-02-03", receipt.int_at("lines.0.id"), 2))
    steps()
  })
}

test "too little is missing until an invoice is entered again under the products that arrived" {
  with_mixed_ticket(() => {
    invoice = added(post_invoice("I-1", [billed("T-1", bread, 8, "0")]))
    expect missing("total not_yet_billed") == "total=30.00 not_yet_billed=20.00"
    expect admin().get("/matches?finding=overbilled").text_at("items.0.product") == "Bread"

    expect admin().delete("/invoices/{invoice}").status() == 204
    _ = added(post_invoice("I-1", [billed("T-1", bread, 3, "0"), billed("T-1", pizza, 5, "0")]))
    expect missing("total not_yet_billed") == "total=50.00 not_yet_billed=0.00"
  })
}

test "too much is missing until a canceled invoice is deleted with its memo" {
  with_mixed_ticket(() => {
    canceled = added(post_invoice("I-1", [billed("T-1", bread, 5, "0")]))
    memo = added(post_invoice("C-1", [billed("T-1", bread, -5, "0")]))
    _ = added(post_invoice("I-2", [billed("T-1", bread, 5, "0")]))
    expect missing("total not_yet_billed") == "total=20.00 not_yet_billed=30.00"
    expect admin().get("/matches?finding=overbilled").text_at("items.0.product") == "Bread"

    for id in [canceled, memo] { expect admin().delete("/invoices/{id}").status() == 204 }
    expect missing("total not_yet_billed") == "total=0.00 not_yet_billed=50.00"
  })
}
