import tasks
import server/scenarios
import ./autumn { with_claim }
import ./scene {
  added, admin, billed, database_accepts, each_of, lines_of, missing, pizza, post_claim,
  post_invoice, post_payment, refusal, standing, write_off,
}

with scenarios

fn invoice_lines(id: Int) -> List<Text> {
  each_of(admin().get("/invoices/{id}"), "lines", "ticket cases discount")
}

test "a payment goes to a claim's lines in order, and is recorded as an invoice" {
  with_claim(id => {
    payment = added(post_payment(id, "cm-1", "2026-10-20", "130"))
    expect lines_of(id, "paid open") == ["100.00 0.00", "30.00 30.00"]
    expect standing(id, "status paid open") == `status="open" paid=130.00 open=30.00`
    expect missing("total claimed") == "total=30.00 claimed=30.00"
    expect each_of(admin().get("/claims/{id}"), "payments", "id number paid_on amount")
      == ["{payment} \"CM-1\" \"2026-10-20\" 130.00"]
    expect each_of(admin().get("/invoices?number=CM-1"), "items", "id distributor_id invoiced_on")
      == ["{payment} 1 \"2026-10-20\""]
    expect invoice_lines(payment) == [`"T-1" 0 100.00`, `"T-2" 0 30.00`]

    expect refusal(post_payment(id, "CM-2", "2026-10-21", "30.01")) == "422 more_than_claimed"
    expect refusal(post_payment(id, "i-1", "2026-10-21", "5")) == "409 already_recorded"
    expect refusal(post_payment(id, "CM-1", "2026-10-20", "130")) == "409 already_recorded"
    expect invoice_lines(added(post_payment(id, "CM-2", "2026-10-21", "30"))) == [`"T-2" 0 30.00`]
    expect standing(id, "status paid") == `status="settled" paid=160.00`
  })
}

test "a claim can't be deleted until its payment's invoice has been" {
  with_claim(id => {
    payment = added(post_payment(id, "CM-1", "2026-10-20", "130"))
    expect refusal(admin().delete("/claims/{id}")) == "409 claim_in_use"
    expect admin().delete("/invoices/{payment}").status() == 204
    expect standing(id, "paid open payments") == "paid=0.00 open=160.00 payments=[]"
    expect admin().delete("/claims/{id}").status() == 204
  })
}

test "a payment fills every share before it goes to what's been cleared" {
  with_claim(id => {
    _ = added(post_invoice("I-3", [billed("T-1", pizza, 0, "70")]))
    expect lines_of(id, "paid open cleared")[0] == "0.00 30.00 70.00"
    expect invoice_lines(added(post_payment(id, "CM-1", "2026-10-20", "100")))
      == [`"T-1" 0 40.00`, `"T-2" 0 60.00`]
    expect standing(id, "status paid cleared") == `status="settled" paid=100.00 cleared=60.00`
    expect each_of(admin().get("/matches?finding=excess"), "items", "ticket excess")
      == [`"T-1" 10.00`]
  })
}

test "a match that falls short again is claimed only for the new shortfall" {
  with_claim(first => {
    _ = added(post_payment(first, "CM-1", "2026-10-20", "130"))
    _ = added(post_invoice("I-3", [billed("T-2", pizza, 14, "0")]))
    expect each_of(admin().get("/matches?ticket=T-2"), "items", "missing claimed unclaimed")
      == ["170.00 30.00 140.00"]
    second = added(post_claim("C-2", "2026-11-01"))
    expect lines_of(second, "amount invoices") == [`140.00 ["I-2","CM-1","I-3"]`]

    // Paying the later claim leaves the earlier one as it was.
    _ = added(post_payment(second, "CM-2", "2026-11-02", "100"))
    expect [first, second].map(id => standing(id, "paid open"))
      == ["paid=130.00 open=30.00", "paid=100.00 open=40.00"]
  })
}

test "a payment is above zero, and for a day from its claim's to today" {
  with_claim(id => {
    expect refusal(post_payment(id, "CM-1", "2026-09-30", "1")) == "422 before_claim"
    expect refusal(post_payment(id, "CM-1", "2027-03-02", "1")) == "422 future_day"
    for amount in ["0", "-1", "0.001"] {
      expect post_payment(id, "CM-1", "2026-10-01", amount).status() == 400
    }

    expect post_payment(id + 1, "CM-1", "2026-10-01", "1").status() == 404
    _ = added(post_payment(id, "CM-1", "2026-10-01", "0.01"))
  })
}

test "payments that are sent at once can't come to more than the claim" {
  set_time_limit(3m)
  with_claim(id => {
    statuses = simulate(only: [], () => {
      tasks.map_index(3, at => post_payment(id, "CM-{at}", "2026-10-20", "70").status())
    })

    expect statuses.sorted() == [201, 201, 422]
    expect lines_of(id, "paid open") == ["100.00 0.00", "40.00 20.00"]
  })
}

test "a claim that's being paid, written off and deleted at once is either kept or gone" {
  set_time_limit(3m)
  with_claim(id => {
    statuses = simulate(only: [], () => tasks.map_index(4, at => {
      reply = match at {
        0 => admin().delete("/claims/{id}")
        1 => post_payment(id, "CM-1", "2026-10-20", "130")
        2 => write_off(id, "2026-10-20")
        else => post_claim("C-2", "2026-10-20")
      }

      reply.status()
    }))

    expect (statuses, missing("total unclaimed claimed written_off")) is (
      [409, 201, 204, 422],
      "total=30.00 unclaimed=0.00 claimed=0.00 written_off=30.00",
    )
      | ([204, 404, 404, 422], "total=160.00 unclaimed=160.00 claimed=0.00 written_off=0.00")
      | ([204, 404, 404, 201], "total=160.00 unclaimed=0.00 claimed=160.00 written_off=0.00")
  })
}

test "whatever fails, a payment that's sent again is counted once" {
  set_time_limit(10m)
  with_claim(id => {
    client = admin().with_header("idempotency-key", "k")
    _ = simulate(() => post_payment(id, "CM-1", "2026-10-20", "70", client))
    _ = added(post_payment(id, "CM-1", "2026-10-20", "70", client))
    expect standing(id, "paid open") == "paid=70.00 open=90.00"
  })
}

fn accepts_payment_on_first_line(cases: Int, cents: Int) -> Bool {
  database_accepts("""
    insert into invoice_line (invoice_id, ticket, product_id, cases, discount, claim_line_id)
    values (1, 'T-1', 1, {cases}, {cents} / 100.0, 1)
    """)
}

test "the database itself keeps what a line has been paid between nothing and its amount" {
  with_claim(_ => {
    for (cases, cents) in [(0, 10_001), (0, -1), (1, 1)] {
      expect not accepts_payment_on_first_line(cases, cents)
    }

    expect accepts_payment_on_first_line(0, 10_000)
    expect not accepts_payment_on_first_line(0, 1)
    expect not database_accepts("update claim_line set amount = 200")
    expect not database_accepts("delete from claim")
  })
}
