import server/scenarios
import ./scene {
  acme, add_twin, added, admin, after_upgrade, arrived, cheese, database_accepts, each_of, hire,
  melt, members, pizza, post_donation, post_order, post_receipt, post_return, receive, refusal,
  valley, with_catalog,
}

with scenarios

test "partial deliveries and substitutes count toward what was ordered" {
  with_catalog(() => {
    cook = hire("cook", "kitchen")
    order = added(post_order("PO-1", "2027-02-01", [(pizza, 10)]))
    first = added(post_receipt("T-1", "2027-02-01", [arrived(order, pizza, 4)], client: cook))
    _ = added(post_receipt("T-2", "2027-02-03", [arrived(order, melt, 3, pizza)], client: cook))
    expect cook.get("/orders/{order}").int_at("lines.0.delivered_cases") == 7

    second = cook.get("/receipts/{cook.get("/receipts?ticket=t-2").int_at("items.0.id")}")
    expect second.int_at("lines.0.product_id") == melt
    expect second.int_at("lines.0.substitute_for") == pizza and second.int_at("recorded_by") == 2

    expect admin().delete("/orders/{order}").text_at("code") == "has_deliveries"
    expect cook.delete("/receipts/{first}").status() == 403
    expect admin().delete("/receipts/{first}").status() == 204
    expect cook.get("/orders/{order}").int_at("lines.0.delivered_cases") == 3
  })
}

test "a receipt that's a repeat or makes no sense is refused" {
  with_catalog(() => {
    day = "2027-02-01"
    order = added(post_order("PO-1", day, [(pizza, 10)]))
    line = arrived(order, pizza, 4)
    _ = added(post_receipt("T-1", day, [line]))
    expect post_receipt("t-1", day, [line]).text_at("code") == "already_recorded"
    expect post_receipt("T-2", "2027-03-02", [line]).text_at("code") == "future_day"
    expect post_receipt("T-2", day, []).text_at("code") == "no_lines"
    expect post_receipt("T-2", day, [line, line]).text_at("code") == "listed_twice"
    expect post_receipt("T-2", day, [line], valley).text_at("code") == "not_ordered"
    expect post_receipt("T-2", day, [arrived(order, melt, 1)]).text_at("code") == "not_ordered"
    expect post_receipt("T-2", day, [arrived(order, 99, 1, pizza)]).text_at("code")
      == "unknown_product"
  })
}

// ## Replacements

// Acme has 480 lb. 40 of 100 pizzas have come, and 10 went back. The steps are given the order's
// id.
fn with_returned_pizzas(steps: fn(Int)) {
  with_catalog(() => {
    _ = added(post_donation("D-1", "2027-02-01", cheese, "480"))
    order = added(post_order("PO-1", "2027-02-10", [(pizza, 100)]))
    _ = added(
      post_return("R-1", "2027-02-11", receive("T-1", "2027-02-10", arrived(order, pizza, 40)), 10)
    )
    steps(order)
  })
}

test "replacements don't fill an order a second time, and earn like any other cases" {
  (replacements, delivered, forecast) = each(
    (some(10), 55, "pounds_on_order=225.0000 pounds_short=20.0000"),
    (none, 65, "pounds_on_order=175.0000 pounds_short=0.0000"),
  )
  with_returned_pizzas(order => {
    line = arrived(order, pizza, 25, replacements: replacements)
    id = added(post_receipt("T-2", "2027-02-12", [line]))
    expect admin().get("/orders/{order}").int_at("lines.0.delivered_cases") == delivered
    expect each_of(admin().get("/receipts/{id}"), "lines", "cases replacement_cases")
      == ["25 {replacements else 0}"]
    expect each_of(admin().get("/matches?ticket=T-2"), "items", "earned") == ["250.00"]

    balance = admin().get("/balances/{acme}/{cheese}")
    expect balance.json_at("remaining_pounds") == "205.0000"
    expect members(balance, "", "pounds_on_order pounds_short") == forecast
    if replacements is not none {
      expect balance.int_at("used_up_by.order_id") == order
    } else {
      expect balance.json_at("used_up_by") == "null"
    }
  })
}

test "a line's replacements are from none to all of its cases, whatever has gone back" {
  with_returned_pizzas(order => {
    day = "2027-02-12"
    for too_many in [26, 100_001, Int.max_value()] {
      lines = [arrived(order, melt, 30, pizza), arrived(order, pizza, 25, replacements: too_many)]
      expect refusal(post_receipt("T-2", day, lines)) == "422 too_many_replacements"
    }

    expect post_receipt("T-2", day, [arrived(order, pizza, 25, replacements: -1)]).status() == 400
    _ = added(post_receipt("T-2", day, [arrived(order, pizza, 25, replacements: 25)]))
    expect admin().get("/orders/{order}").int_at("lines.0.delivered_cases") == 40
  })
}

test "an order that has had only replacements waits for all of its cases, and can't be deleted" {
  with_catalog(() => {
    _ = added(post_donation("D-1", "2027-02-01", cheese, "1000"))
    order = added(post_order("PO-1", "2027-02-10", [(pizza, 10)]))
    _ = receive("T-1", "2027-02-10", arrived(order, add_twin(), 4, pizza, replacements: 4))
    expect admin().get("/orders/{order}").int_at("lines.0.delivered_cases") == 0
    expect members(admin().get("/balances/{acme}/{cheese}"), "", "remaining_pounds pounds_on_order")
      == "remaining_pounds=980.0000 pounds_on_order=50.0000"
    expect refusal(admin().delete("/orders/{order}")) == "409 has_deliveries"
  })
}

const before_replacements = 35  // migrations

const old_receipt: Sql = """
  insert into processor (name) values ('Acme');
  insert into distributor (name) values ('Metro');
  insert into product (processor_id, code, name) values (1, 'PZ', 'Pizza');
  insert into purchase_order (distributor_id, number, due_on) values (1, 'PO-1', '2027-02-10');
  insert into order_line values (1, 1, 100);
  insert into receipt (distributor_id, ticket, received_on, recorded_by)
  values (1, 'T-1', '2027-02-10', 1);
  insert into receipt_line (receipt_id, order_id, ordered_product_id, product_id, cases)
  values (1, 1, 1, 1, 40);
  insert into case_return (line_id, number, returned_on, cases, recorded_by)
  values (1, 'R-1', '2027-02-11', 10, 1)
  """

test "an older receipt has no replacements, and keeps its return" {
  after_upgrade(before_replacements, old_receipt, () => {
    expect refusal(admin().delete("/receipts/1")) == "409 has_returns"
    expect each_of(admin().get("/receipts/1"), "lines", "cases replacement_cases") == ["40 0"]
    expect admin().get("/orders/1").int_at("lines.0.delivered_cases") == 40
    expect database_accepts("update receipt_line set replacement_cases = 40")
    expect not database_accepts("update receipt_line set replacement_cases = 41")
  })
}
