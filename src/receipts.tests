import server/scenarios
import ./scene {
  added, admin, arrived, hire, melt, pizza, post_order, post_receipt, valley, with_catalog,
}

with scenarios

test "partial deliveries and substitutes count toward what was ordered" {
  with_catalog(() => {
    cook = hire("cook", "kitchen")
    order = added(post_order("PO-1", "2027-02-01", [(pizza, 10)]))
    first = added(post_receipt("T-1", "2027-02-01", [arrived(order, pizza, 4)], client: cook))
    _ = added(post_receipt("T-2", "2027-02-03", [arrived(order, melt, 3, pizza)], client: cook))
    expect cook.get("/orders/{order}").int_at("lines.0.delivered_cases") == 7

    second = cook.get("/receipts/{cook.get("/receipts?ticket=t-2").int_at("items.0.id")}")
    expect second.int_at("lines.0.product_id") == melt
    expect second.int_at("lines.0.substitute_for") == pizza and second.int_at("recorded_by") == 2

    expect admin().delete("/orders/{order}").text_at("code") == "has_deliveries"
    expect cook.delete("/receipts/{first}").status() == 403
    expect admin().delete("/receipts/{first}").status() == 204
    expect cook.get("/orders/{order}").int_at("lines.0.delivered_cases") == 3
  })
}

test "a receipt that's a repeat or makes no sense is refused" {
  with_catalog(() => {
    day = "2027-02-01"
    order = added(post_order("PO-1", day, [(pizza, 10)]))
    line = arrived(order, pizza, 4)
    _ = added(post_receipt("T-1", day, [line]))
    expect post_receipt("t-1", day, [line]).text_at("code") == "already_recorded"
    expect post_receipt("T-2", "2027-03-02", [line]).text_at("code") == "future_day"
    expect post_receipt("T-2", day, []).text_at("code") == "no_lines"
    expect post_receipt("T-2", day, [line, line]).text_at("code") == "listed_twice"
    expect post_receipt("T-2", day, [line], valley).text_at("code") == "not_ordered"
    expect post_receipt("T-2", day, [arrived(order, melt, 1)]).text_at("code") == "not_ordered"
    expect post_receipt("T-2", day, [arrived(order, 99, 1, pizza)]).text_at("code")
      == "unknown_product"
  })
}
