import sim
import tasks
import server/scenarios
import ./scene {
  acme, add_birch_melt, add_named, added, admin, arrived, billed, birch, cheese, chicken, each_of,
  hire, members, missing, pizza, post_donation, post_invoice, post_order, post_receipt, post_return,
  post_transfer, receive, refusal, reported, send_report, with_catalog,
}

with scenarios

// These are the ids that `with_cheese_at_acme` gives.
const birch_melt = 5
const order = 1

// Acme got 1,000 lb of cheese, and 40 pizzas have used 200 lb. Birch has had no donation.
fn with_cheese_at_acme(steps: fn()) {
  with_catalog(() => {
    expect add_birch_melt() == birch_melt
    _ = added(post_donation("D-1", "2026-08-03", cheese, "1000"))
    _ = added(post_order("PO-1", "2027-03-05", [(pizza, 100), (birch_melt, 100)]))
    _ = receive("T-1", "2026-09-08", arrived(order, pizza, 40))
    _ = added(post_invoice("I-1", [billed("T-1", pizza, 40, "400")]))
    steps()
  })
}

fn post_x1() -> Int { added(post_transfer("X-1", "2026-10-01", "300")) }

// A processor's cheese: what's donated, transferred, credited and remaining.
fn cheese_at(processor: Int) -> Text {
  shown = admin().get("/balances/{processor}/{cheese}")
  ["donated", "transferred", "credited", "remaining"]
    .map(name => shown.json_at("{name}_pounds").replace(".0000", ""))
    .join(" ")
}

fn statement(processor: Int) -> List<Text> {
  each_of(admin().get("/balances/{processor}/{cheese}/entries"), "items", "pounds balance")
    .map(line => line.replace(".0000", ""))
}

test "a transfer moves weight from one balance to the other, until it's deleted" {
  with_cheese_at_acme(() => {
    id = post_x1()
    expect cheese_at(acme) == "1000 -300 200 500" and cheese_at(birch) == "0 300 0 300"
    expect statement(acme) == ["1000 1000", "-200 800", "-300 500"]
    expect statement(birch) == ["300 300"]
    for (processor, last) in [(acme, 2), (birch, 0)] {
      entries = admin().get("/balances/{processor}/{cheese}/entries")
      expect members(entries, "items.{last}", "transfer_id day cases discount")
        == "transfer_id={id} day=\"2026-10-01\" cases=0 discount=0.00"
    }

    expect admin().delete("/transfers/{id}").status() == 204
    expect cheese_at(acme) == "1000 0 200 800" and cheese_at(birch) == "0 0 0 0"
    expect admin().delete("/transfers/{id}").status() == 404
  })
}

test "weight can go back on the same day, under the same number" {
  with_cheese_at_acme(() => {
    _ = post_x1()
    _ = added(post_transfer("X-1", "2026-10-01", "50.1234", birch, acme))
    expect cheese_at(acme) == "1000 -249.8766 200 550.1234"
    expect cheese_at(birch) == "0 249.8766 0 249.8766"

    names = "id from_processor_id to_processor_id ingredient_id number moved_on pounds moved_pounds"
    listed: List<Text> = [
      `1 1 2 1 "X-1" "2026-10-01" 300.0000 300.0000`,
      `2 2 1 1 "X-1" "2026-10-01" 50.1234 50.1234`,
    ]
    expect each_of(admin().get("/transfers"), "items", names) == listed
    first = admin().get("/transfers?limit=1")
    second = admin().get("/transfers?limit=1&after={first.text_at("next")}")
    expect each_of(first, "items", names) + each_of(second, "items", names) == listed
  })
}

test "a transfer that makes no sense is refused, and so is a kitchen's" {
  with_cheese_at_acme(() => {
    (id, day) = (post_x1(), "2026-10-01")
    expect refusal(post_transfer(" x-1 ", day, "1")) == "409 already_recorded"
    expect refusal(post_transfer("X-2", day, "1", acme, acme)) == "422 same_processor"
    expect refusal(post_transfer("X-2", "2099-10-01", "1")) == "422 future_day"
    expect refusal(post_transfer("X-2", day, "1", 99, birch)) == "422 unknown_processor"
    expect refusal(post_transfer("X-2", day, "1", acme, 99)) == "422 unknown_processor"
    expect refusal(post_transfer("X-2", day, "1", ingredient_id: 99)) == "422 unknown_ingredient"
    expect post_transfer("X-2", "0026-10-01", "1").status() == 400
    for pounds in ["0", "-1", "0.00001", "100000000.0001"] {
      expect post_transfer("X-2", day, pounds).status() == 400
    }

    cook = hire("cook", "kitchen")
    expect post_transfer("X-2", day, "1", client: cook).status() == 403
    expect cook.get("/transfers").status() == 403 and cook.delete("/transfers/{id}").status() == 403
    expect cheese_at(acme) == "1000 -300 200 500"

    // The number is still free for another balance, and a donation's was never taken.
    clerk = hire("clerk", "office")
    _ = added(post_transfer("X-1", day, "1", ingredient_id: chicken, client: clerk))
    _ = added(post_transfer("D-1", day, "1", client: clerk))
  })
}

test "the second processor needn't have a balance yet" {
  with_catalog(() => {
    _ = added(post_donation("D-1", "2026-08-03", cheese, "1000"))
    expect admin().get("/balances/{birch}/{cheese}").status() == 404
    id = post_x1()
    expect cheese_at(birch) == "0 300 0 300"
    expect admin().delete("/transfers/{id}").status() == 204
    expect admin().get("/balances/{birch}/{cheese}").status() == 404
  })
}

// ## What follows from a transfer

test "a transfer that's entered late credits the deliveries from its own day on" {
  with_cheese_at_acme(() => {
    for (ticket, day, cases) in [("T-2", "2026-09-30", 10), ("T-3", "2026-10-01", 20)] {
      _ = receive(ticket, day, arrived(order, birch_melt, cases))
      _ = added(post_invoice("I-{ticket}", [billed(ticket, birch_melt, cases, "0")]))
    }

    expect missing("total") == "total=0.00"
    _ = post_x1()
    expect missing("total") == "total=200.00"
    expect each_of(admin().get("/missing-discounts"), "items", "ticket missing") == [`"T-3" 200.00`]
    expect cheese_at(birch) == "0 300 80 220"
  })
}

test "the forecast follows a transfer" {
  with_cheese_at_acme(() => {
    _ = admin().patch("/orders/{order}", `{"is_closed":true}`)
    open = added(post_order("PO-2", "2026-11-02", [(pizza, 120)]))
    expect members(admin().get("/balances"), "items.0", "pounds_left_after_orders used_up_by")
      == "pounds_left_after_orders=200.0000 used_up_by=null"

    _ = post_x1()
    expect members(admin().get("/balances"), "items.0", "pounds_short used_up_by.order_id")
      == "pounds_short=100.0000 used_up_by.order_id={open}"
  })
}

test "reports' closing balances follow a transfer, from its own month on" {
  with_cheese_at_acme(() => {
    _ = post_x1()
    _ = send_report("2026-09", [reported(pizza, 40, [(cheese, 200)])], [(cheese, 800)])
    _ = send_report("2026-10", [], [(cheese, 500)])
    _ = send_report("2026-10", [], [(cheese, 300)], birch)
    for report in ["{acme}/2026-09", "{acme}/2026-10", "{birch}/2026-10"] {
      expect admin().get("/reports/{report}").json_at("agrees") == "true"
    }
  })
}

test "within a day, transfers count after donations and before receipts and returns" {
  with_cheese_at_acme(() => {
    day = "2026-10-01"
    _ = added(post_return("R-1", day, 1, 2))
    _ = receive("T-2", day, arrived(order, pizza, 4))
    _ = added(post_transfer("X-2", day, "850"))
    _ = added(post_transfer("X-1", day, "5", birch, acme))
    _ = added(post_donation("D-2", day, cheese, "50"))
    expect statement(acme)[2..] == ["50 850", "-850 0", "5 5", "10 15", "-15 0"]
  })
}

// ## Transfers that the balance can't cover

fn moved() -> Text {
  each_of(admin().get("/transfers"), "items", "moved_pounds").join(" ").replace(".0000", "")
}

test "a transfer moves no more than its balance had on its day" {
  with_cheese_at_acme(() => {
    _ = added(post_transfer("X-1", "2026-10-01", "900"))
    _ = added(post_transfer("X-0", "2026-08-02", "1"))
    expect moved() == "800 0"
    expect cheese_at(acme) == "1000 -800 200 0" and cheese_at(birch) == "0 800 0 800"

    // Weight that comes later doesn't make it up, and weight that's only typed in later does.
    _ = added(post_return("R-1", "2026-10-02", 1, 2))
    expect moved() == "800 0" and cheese_at(acme) == "1000 -800 190 10"
    _ = added(post_donation("D-2", "2026-09-20", cheese, "150"))
    expect moved() == "900 0" and cheese_at(birch) == "0 900 0 900"
  })
}

test "a transfer's reply says how much it moved, and a repeat says the same" {
  with_catalog(() => {
    _ = added(post_donation("D-1", "2026-08-03", cheese, "1000"))
    (day, client) = ("2026-10-01", admin().with_header("idempotency-key", "k"))
    replies = [
      post_transfer("X-1", day, "700"),
      post_transfer("X-2", day, "700", client: client),
      post_transfer("X-3", day, "50"),
    ]
    expect replies.map(reply => "{added(reply)} {reply.json_at("moved_pounds")}")
      == ["1 700.0000", "2 300.0000", "3 0.0000"]

    _ = added(post_donation("D-2", "2026-08-04", cheese, "1000"))
    expect moved() == "700 700 50"
    expect post_transfer("X-2", day, "700", client: client).body == replies[1].body
  })
}

test "a correction reaches every balance that transfers have passed its weight to" {
  with_cheese_at_acme(() => {
    cedar = added(add_named("/processors", "Cedar"))
    _ = added(post_transfer("X-1", "2026-10-01", "800"))
    _ = receive("T-2", "2026-10-02", arrived(order, birch_melt, 25))
    _ = added(post_transfer("X-2", "2026-10-03", "700", birch, cedar))
    _ = added(post_transfer("X-3", "2026-10-04", "650", cedar, acme))
    expect moved() == "800 700 650"

    // A kitchen's late receipt uses 100 lb before any of them.
    _ = receive("T-0", "2026-09-30", arrived(order, pizza, 20))
    expect moved() == "700 600 600"
    expect [acme, birch, cedar].map(id => cheese_at(id))
      == ["1000 -100 300 600", "0 100 100 0", "0 0 0 0"]

    expect admin().delete("/donations/1").status() == 204
    for id in [acme, birch, cedar] { expect cheese_at(id) == "0 0 0 0" }
  })
}

// ## At the same time, and with faults

test "transfers, a correction and both processors' receipts can overlap in any order" {
  set_time_limit(3m)
  with_cheese_at_acme(() => {
    mistake = added(post_transfer("X-0", "2026-09-01", "900"))
    statuses = simulate(only: [], () => tasks.map_index(6, at => {
      reply = match at {
        0 => admin().delete("/transfers/{mistake}")
        1 => post_receipt("T-2", "2026-09-30", [arrived(order, pizza, 20)])
        2 => post_receipt("T-3", "2026-10-02", [arrived(order, birch_melt, 25)])
        3 => post_transfer("X-2", "2026-10-03", "650", birch, acme)
        else => post_transfer("X-1", "2026-10-01", "750")
      }

      reply.status()
    }))

    expect statuses[..4] == [204, 201, 201, 201] and statuses[4..].sorted() == [201, 409]
    expect statement(acme) == ["1000 1000", "-200 800", "-100 700", "-700 0", "600 600"]
    expect statement(birch) == ["700 700", "-100 600", "-600 0"]
  })
}

test "whatever fails, a transfer that's sent again moves its weight once" {
  set_time_limit(10m)
  with_cheese_at_acme(() => {
    client = admin().with_header("idempotency-key", "k")
    _ = simulate(() => post_transfer("X-1", "2026-10-01", "300", client: client))
    _ = added(post_transfer("X-1", "2026-10-01", "300", client: client))
    expect cheese_at(acme) == "1000 -300 200 500" and cheese_at(birch) == "0 300 0 300"
  })
}
