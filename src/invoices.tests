import server/scenarios
import ./scene { added, admin, billed, pizza, post_invoice, valley, with_catalog }

with scenarios

test "an invoice is recorded once for its distributor, and can be deleted" {
  with_catalog(() => {
    lines = [billed("t-1", pizza, 4, "40"), billed("T-0", pizza, -1, "-10")]
    id = added(post_invoice("I-1", lines))
    expect post_invoice("i-1", lines).text_at("code") == "already_recorded"
    _ = added(post_invoice("I-1", lines, valley))
    expect admin().get("/invoices?number=i-1").int_at("items.size") == 2
    expect admin().get("/invoices/{id}").json_at("lines.0") == billed("T-1", pizza, 4, "40.00")
    expect admin().delete("/invoices/{id}").status() == 204
    expect admin().get("/invoices/{id}").status() == 404
  })
}

test "an invoice that makes no sense is refused" {
  with_catalog(() => {
    expect post_invoice("I-1", []).text_at("code") == "no_lines"
    expect post_invoice("I-1", [billed("T", pizza, -1, "10")]).text_at("code") == "opposite_signs"
    expect post_invoice("I-1", [billed("T", pizza, 1, "-10")]).text_at("code") == "opposite_signs"
    expect post_invoice("I-1", [billed("T", 99, 1, "10")]).text_at("code") == "unknown_product"
    expect post_invoice("I-1", [billed("T", pizza, 1, "0.001")]).status() == 400
  })
}
