import server/scenarios { Reply }
import ./scene {
  acme, added, admin, agree, arrived, birch, bread, cheese, content, each_of, melt, members,
  order_everything, pizza, post_donation, post_order, post_return, receive, with_catalog,
}

with scenarios

fn cheese_balance() -> Reply { admin().get("/balances/{acme}/{cheese}") }

fn open_orders() -> List<Text> {
  shown = cheese_balance()
  List.filled_by(shown.int_at("open_orders.size"), at => {
    members(shown, "open_orders.{at}", "number needed_pounds covered_pounds").replace(".0000", "")
  })
}

test "open orders use up a balance in the order they're due" {
  with_catalog(() => {
    _ = added(post_donation("D-1", "2027-02-01", cheese, "100"))
    _ = added(post_order("LATE", "2027-04-01", [(pizza, 4)]))
    _ = added(post_order("NEXT", "2027-03-10", [(pizza, 10), (melt, 10)]))
    _ = added(post_order("ROLLS", "2027-03-02", [(bread, 10)]))
    first = added(post_order("FIRST", "2027-02-10", [(pizza, 10)]))
    _ = receive("T-1", "2027-02-10", arrived(first, pizza, 2))
    expect open_orders() == [
      `number="FIRST" needed_pounds=40 covered_pounds=40`,
      `number="NEXT" needed_pounds=70 covered_pounds=50`,
      `number="LATE" needed_pounds=20 covered_pounds=0`,
    ]

    listed = admin().get("/balances")
    expect listed.int_at("items.size") == 3
      and listed.text_at("items.0.used_up_by.number") == "NEXT"
    expect members(listed, "items.0", "credited_pounds remaining_pounds pounds_short")
      == "credited_pounds=10.0000 remaining_pounds=90.0000 pounds_short=40.0000"

    _ = admin().patch("/orders/{first}", `{"is_closed":true}`)
    expect cheese_balance().text_at("used_up_by.number") == "LATE"
  })
}

test "a substitute fills an order, and a return doesn't open it again" {
  with_catalog(() => {
    _ = added(post_donation("D-1", "2027-02-01", cheese, "100"))
    order = added(post_order("PO-1", "2027-02-10", [(pizza, 10)]))
    line = receive("T-1", "2027-02-10", arrived(order, melt, 12, pizza))
    _ = added(post_return("R-1", "2027-02-11", line, 5))
    expect open_orders().is_empty() and cheese_balance().json_at("used_up_by") == "null"
    expect cheese_balance().json_at("pounds_left_after_orders") == "86.0000"

    entries = admin().get("/balances/{acme}/{cheese}/entries")
    expect members(entries, "items.2", "line_id cases pounds discount balance")
      == "line_id={line} cases=-5 pounds=10.0000 discount=-20.00 balance=86.0000"
    expect admin().get("/balances/{birch}/{cheese}/entries").status() == 404
  })
}

test "an order is forecast on the terms for its due day, or today's if it's overdue" {
  with_catalog(() => {
    _ = agree(pizza, "2027-02-20", [content(cheese, "6", "2")])
    _ = agree(pizza, "2027-04-01", [content(cheese, "7", "2")])
    _ = added(post_order("OVERDUE", "2027-02-10", [(pizza, 1)]))
    _ = added(post_order("APRIL", "2027-04-01", [(pizza, 1)]))
    expect open_orders() == [
      `number="OVERDUE" needed_pounds=6 covered_pounds=0`,
      `number="APRIL" needed_pounds=7 covered_pounds=0`,
    ]
  })
}

test "a statement comes in pages" {
  with_catalog(() => {
    _ = added(post_donation("D-1", "2027-02-01", cheese, "1000"))
    line = receive("T-1", "2027-02-10", arrived(order_everything(), pizza, 10))
    _ = added(post_return("R-1", "2027-02-11", line, 2))
    path = "/balances/{acme}/{cheese}/entries?limit=2"
    first = admin().get(path)
    expect each_of(first, "items", "balance") == ["1000.0000", "950.0000"]
    second = admin().get("{path}&after={first.text_at("next")}")
    expect each_of(second, "items", "balance") == ["960.0000"]
    expect not second.body.contains(`"next"`)
  })
}
