import tasks
import server/scenarios
import ./scene {
  added, admin, agree, arrived, bread, cheese, content, database_accepts, melt, order_everything,
  patty, pizza, post_donation, post_receipt, post_return, receive, with_catalog,
}

with scenarios

// Acme's statement for cheese.
fn statement() -> List<Text> {
  scene.select("""
    select pounds::int || ' lb, $' || discount::int || ', ' || balance::int || ' left' from entry
    where processor_id = 1 and ingredient_id = 1 order by position
    """)
    .map(cells => cells[0] else panic("none of those is null"))
}

test "a substitute earns by what arrived, and not by what was ordered" {
  with_catalog(() => {
    order = order_everything()
    _ = added(post_donation("D-1", "2027-02-01", cheese, "100"))
    lines = [bread, melt, patty].map(product => arrived(order, product, 3, pizza))
    _ = added(post_receipt("T-1", "2027-02-02", lines + [arrived(order, pizza, 1, bread)]))
    expect statement() == ["100 lb, $0, 100 left", "-6 lb, $12, 94 left", "-5 lb, $10, 89 left"]
  })
}

test "paperwork that's entered late counts on its own day" {
  with_catalog(() => {
    order = order_everything()
    _ = receive("T-3", "2027-02-20", arrived(order, pizza, 2))
    _ = receive("T-2", "2027-02-10", arrived(order, bread, 2))
    _ = receive("T-1", "2027-02-01", arrived(order, pizza, 2))
    donation = added(post_donation("D-1", "2027-02-10", cheese, "12"))
    expect statement() == ["0 lb, $0, 0 left", "12 lb, $0, 12 left", "-10 lb, $20, 2 left"]

    _ = agree(bread, "2027-02-05", [content(cheese, "3", "1")])
    expect statement()[2..] == ["-6 lb, $6, 6 left", "-6 lb, $12, 0 left"]

    expect admin().delete("/donations/{donation}").status() == 204
    expect statement() == ["0 lb, $0, 0 left", "0 lb, $0, 0 left", "0 lb, $0, 0 left"]
  })
}

test "a return reverses what its cases carried, after the terms have changed" {
  with_catalog(() => {
    _ = added(post_donation("D-1", "2027-02-01", cheese, "12"))
    line = receive("T-1", "2027-02-02", arrived(order_everything(), pizza, 4))
    _ = agree(pizza, "2027-02-03", [content(cheese, "9", "9")])
    for day in 4..8 { _ = added(post_return("R-{day}", "2027-02-0{day}", line, 1)) }
    expect statement()[1..] == [
      "-12 lb, $24, 0 left",
      "0 lb, $0, 0 left",
      "2 lb, $-4, 2 left",
      "5 lb, $-10, 7 left",
      "5 lb, $-10, 12 left",
    ]

    expect admin().delete("/receipts/1").status() == 204
    expect statement() == ["12 lb, $0, 12 left"]
  })
}

test "kitchens that receive at the same time share the balance, and don't overdraw it" {
  with_catalog(() => {
    lines = [arrived(order_everything(), pizza, 2)]
    _ = added(post_donation("D-1", "2027-02-01", cheese, "25"))
    _ = tasks.map_index(4, i => added(post_receipt("T-{i}", "2027-02-02", lines)))
    expect statement()[1..]
      == ["-10 lb, $20, 15 left", "-10 lb, $20, 5 left", "-5 lb, $10, 0 left", "0 lb, $0, 0 left"]
  })
}

test "the database refuses an overdrawn balance, and a discount with no receipt" {
  with_catalog(() => {
    _ = added(post_donation("D-1", "2027-02-01", cheese, "25"))
    _ = receive("T-1", "2027-02-02", arrived(order_everything(), pizza, 1))
    expect database_accepts("update entry set balance = balance")
    expect not database_accepts("update entry set balance = -1")
    expect not database_accepts("update entry set line_id = null")
    expect not database_accepts("delete from receipt")
  })
}
