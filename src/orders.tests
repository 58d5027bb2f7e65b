import server/scenarios
import ./scene { added, admin, melt, pizza, post_order, valley, with_catalog }

with scenarios

test "an order is added, found by its number, changed and deleted" {
  with_catalog(() => {
    _ = added(post_order("PO-1", "2027-03-05", [(pizza, 1)]))
    id = added(post_order("PO-2", "2027-03-05", [(pizza, 10), (melt, 4)]))
    found = admin().get("/orders?number=po-2")
    expect found.int_at("items.size") == 1 and found.int_at("items.0.id") == id

    expect admin().patch("/orders/{id}", `{"is_closed":true}`).status() == 204
    expect admin().patch("/orders/{id}", `{"due_on":"2027-03-09"}`).status() == 204
    shown = admin().get("/orders/{id}")
    expect shown.json_at("is_closed") == "true" and shown.text_at("due_on") == "2027-03-09"
    expect shown.int_at("lines.1.cases") == 4

    expect admin().delete("/orders/{id}").status() == 204
    expect admin().get("/orders/{id}").status() == 404
  })
}

test "a change to an order may be empty, but can't be null or for one that doesn't exist" {
  with_catalog(() => {
    id = added(post_order("PO-1", "2027-03-05", [(pizza, 1)]))
    expect admin().patch("/orders/{id}", `{}`).status() == 204
    expect admin().patch("/orders/{id}", `{"due_on":null}`).status() == 400
    expect admin().get("/orders/{id}").text_at("due_on") == "2027-03-05"
    expect admin().patch("/orders/{id + 1}", `{"is_closed":true}`).status() == 404
  })
}

test "an order that's a repeat or makes no sense is refused" {
  with_catalog(() => {
    day = "2027-03-05"
    _ = added(post_order("PO-1", day, [(pizza, 1)]))
    _ = added(post_order("PO-1", day, [(pizza, 1)], valley))
    expect post_order("po-1", day, [(pizza, 1)]).text_at("code") == "already_recorded"
    expect post_order("PO-2", day, []).text_at("code") == "no_lines"
    expect post_order("PO-2", day, [(pizza, 1), (pizza, 2)]).text_at("code") == "listed_twice"
    expect post_order("PO-2", day, [(99, 1)]).text_at("code") == "unknown_product"
    expect post_order("PO-2", day, [(pizza, 1)], 99).text_at("code") == "unknown_distributor"
    expect post_order("PO-2", day, [(pizza, 0)]).status() == 400
  })
}
