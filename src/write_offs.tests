import server/scenarios
import ./autumn { first_invoice, second_line, with_claim }
import ./scene {
  added, admin, arrived, billed, body, cheese, each_of, hire, lines_of, missing, order_everything,
  pizza, post_claim, post_donation, post_invoice, post_payment, post_return, receive, refusal,
  standing, with_catalog, write_off,
}

with scenarios

test "a return clears the later claim, and its write-off outlasts the deletion of a payment" {
  with_claim(first => {
    payment = added(post_payment(first, "CM-1", "2026-10-20", "130"))
    _ = added(post_invoice("I-3", [billed("T-2", pizza, 14, "0")]))
    second = added(post_claim("C-2", "2026-11-01"))
    _ = added(post_return("R-1", "2026-11-02", second_line, 5))
    _ = added(post_invoice("M-1", [billed("T-2", pizza, -5, "0")]))
    expect standing(first, "open") == "open=30.00"
    expect standing(second, "open cleared") == "open=90.00 cleared=50.00"

    expect write_off(second, "2026-12-01", client: hire("clerk", "office")).status() == 403
    expect write_off(second, "2026-12-01", client: hire("boss", "director")).status() == 204
    expect missing("total claimed written_off") == "total=120.00 claimed=30.00 written_off=90.00"
    shown = admin().get("/missing-discounts")
    for list in ["items", "by_distributor"] {
      expect each_of(shown, list, "unclaimed claimed written_off") == ["0.00 30.00 90.00"]
    }

    expect admin().delete("/invoices/{payment}").status() == 204
    expect standing(first, "open") == "open=160.00"
    expect standing(second, "status open written_off cleared")
      == `status="written_off" open=0.00 written_off=90.00 cleared=50.00`
    expect missing("total") == "total=250.00"
    expect each_of(admin().get("/claims?status=written_off"), "items", "number") == [`"C-2"`]
  })
}

test "a write-off is shown, can be replaced, and is undone only by the director" {
  with_claim(id => {
    expect standing(id, "write_off") == "write_off=null"
    expect write_off(id, "2026-12-01").status() == 204
    expect write_off(id, "2026-12-02", "Bankrupt").status() == 204
    expect admin().get("/claims/{id}").json_at("write_off")
      == body("<'written_off_on':'2026-12-02','reason':'Bankrupt'>")
    expect refusal(post_claim("C-2", "2026-12-03")) == "422 nothing_to_claim"
    expect refusal(admin().delete("/claims/{id}")) == "409 claim_in_use"

    path = "/claims/{id}/write-off"
    expect hire("clerk", "office").delete(path).status() == 403
    expect admin().delete(path).status() == 204
    expect admin().delete(path).status() == 404
    expect standing(id, "status open write_off") == `status="open" open=160.00 write_off=null`
  })
}

test "a claim that's written off can still be paid, by its shares first" {
  with_claim(id => {
    expect write_off(id, "2026-12-01").status() == 204
    expect admin().delete("/invoices/{first_invoice}").status() == 204
    _ = added(post_payment(id, "CM-1", "2026-12-02", "50"))
    expect lines_of(id, "paid written_off cleared") == ["0.00 0.00 100.00", "50.00 10.00 0.00"]
    _ = added(post_payment(id, "CM-2", "2026-12-03", "10"))
    expect standing(id, "status") == `status="settled"`
  })
}

test "a write-off needs a reason, and a day from its claim's to today" {
  with_claim(id => {
    expect refusal(write_off(id, "2026-09-30")) == "422 before_claim"
    expect refusal(write_off(id, "2027-03-02")) == "422 future_day"
    expect write_off(id, "2026-10-01", " ").status() == 400
    expect write_off(id + 1, "2026-10-01").status() == 404
    expect write_off(id, "2026-10-01").status() == 204
  })
}

test "a write-off covers a later shortfall on the same ticket and product" {
  with_catalog(() => {
    _ = added(post_donation("D-1", "2026-08-03", cheese, "1000"))
    _ = receive("T-1", "2026-09-08", arrived(order_everything(), pizza, 20))
    _ = added(post_invoice("I-1", [billed("T-1", pizza, 10, "0")]))
    id = added(post_claim("C-1", "2026-10-01"))
    _ = added(post_invoice("CM-1", [billed("T-1", pizza, 0, "100")]))
    expect write_off(id, "2026-12-01").status() == 204
    expect standing(id, "amount status") == `amount=100.00 status="settled"`

    _ = added(post_invoice("I-2", [billed("T-1", pizza, 10, "0")]))
    expect standing(id, "status") == `status="written_off"`
    expect missing("total written_off unclaimed")
      == "total=100.00 written_off=100.00 unclaimed=0.00"
    expect refusal(post_claim("C-2", "2026-12-02")) == "422 nothing_to_claim"
  })
}
