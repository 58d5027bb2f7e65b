import server/scenarios
import ./autumn { first_invoice, order, with_claim, with_short_invoices }
import ./scene {
  added, admin, arrived, billed, each_of, lines_of, metro, missing, order_everything, pizza,
  post_claim, post_invoice, post_payment, receive, refusal, standing, valley, write_off,
}

with scenarios

test "a claim has a line for each short match, which names its invoices" {
  with_short_invoices(() => {
    _ = added(post_invoice("A-1", [billed("T-2", pizza, 0, "0"), billed("T-2", pizza, 0, "0")]))
    _ = added(post_invoice("V-1", [billed("T-1", pizza, 1, "0")], valley))
    id = added(post_claim("c-1", "2026-10-01"))
    expect standing(id, "number claimed_on status amount open cleared")
      == `number="C-1" claimed_on="2026-10-01" status="open" amount=160.00 open=160.00 cleared=0.00`
    expect lines_of(id, "ticket day product amount open invoices") == [
      `"T-1" "2026-09-08" "Pizza" 100.00 100.00 ["I-1"]`,
      `"T-2" "2026-09-15" "Pizza" 60.00 60.00 ["I-2","A-1"]`,
    ]
  })
}

test "a line is cleared while its invoice is deleted, and comes back with it" {
  with_claim(id => {
    expect admin().delete("/invoices/{first_invoice}").status() == 204
    expect standing(id, "open cleared") == "open=60.00 cleared=100.00"
    expect lines_of(id, "invoices") == [`["I-1"]`, `["I-2"]`]

    _ = added(post_invoice("I-1", [billed("T-1", pizza, 40, "300")]))
    expect standing(id, "open cleared") == "open=160.00 cleared=0.00"
    expect refusal(post_claim("C-2", "2026-11-01")) == "422 nothing_to_claim"
  })
}

test "a line is kept when nothing else names its ticket" {
  with_claim(id => {
    for path in ["/invoices/{first_invoice}", "/receipts/1"] {
      expect admin().delete(path).status() == 204
    }

    expect lines_of(id, "ticket day amount cleared")[0] == `"T-1" "2026-09-08" 100.00 100.00`
  })
}

test "claims share a shortfall in the order they were entered, whatever their days" {
  with_claim(first => {
    _ = added(post_invoice("I-3", [billed("T-2", pizza, 14, "0")]))
    second = added(post_claim("C-0", "2026-09-20"))
    _ = added(post_invoice("I-4", [billed("T-2", pizza, 0, "150")]))
    expect lines_of(first, "open cleared")[1] == "50.00 10.00"
    expect standing(second, "status open cleared") == `status="settled" open=0.00 cleared=140.00`

    expect admin().delete("/claims/{first}").status() == 204
    expect standing(second, "status open cleared") == `status="open" open=50.00 cleared=90.00`
    expect missing("claimed unclaimed") == "claimed=50.00 unclaimed=100.00"
  })
}

test "claims are listed with their totals, in pages and by filter" {
  with_claim(_ => {
    _ = receive("T-1", "2026-09-08", arrived(order_everything(valley), pizza, 1), valley)
    _ = added(post_invoice("V-1", [billed("T-1", pizza, 1, "0")], valley))
    _ = added(post_claim("C-1", "2026-10-02", from: valley))
    _ = receive("T-3", "2026-09-22", arrived(order, pizza, 2))
    mistake = added(post_invoice("I-3", [billed("T-3", pizza, 2, "0")]))
    _ = added(post_claim("C-2", "2026-10-03"))
    expect admin().delete("/invoices/{mistake}").status() == 204

    first = admin().get("/claims?limit=2")
    expect each_of(first, "items", "id amount open") == ["1 160.00 160.00", "2 10.00 10.00"]
    second = admin().get("/claims?limit=2&after={first.text_at("next")}")
    expect each_of(second, "items", "id amount cleared") == ["3 20.00 20.00"]

    for (filter, ids) in [
      ("distributor_id={metro}", "1 3"),
      ("number=c-1", "1 2"),
      ("status=open", "1 2"),
      ("status=settled", "3"),
      ("status=open&distributor_id={valley}", "2"),
    ] {
      expect each_of(admin().get("/claims?{filter}"), "items", "id").join(" ") == ids
    }
  })
}

fn ages(query: Str) -> List<Text> {
  each_of(
    admin().get("/claim-ages{query}"),
    "items",
    "distributor up_to_30 up_to_60 up_to_90 over_90",
  )
}

test "each distributor's open dollars are aged, without what's paid or written off" {
  with_claim(first => {
    _ = added(post_payment(first, "CM-1", "2026-10-20", "130"))
    _ = added(post_invoice("I-3", [billed("T-2", pizza, 14, "0")]))
    _ = added(post_claim("C-2", "2026-11-01"))
    _ = added(post_invoice("V-1", [billed("T-1", pizza, 0, "-7")], valley))
    other = added(post_claim("C-1", "2026-10-15", from: valley))
    expect ages("?on=2026-12-01")
      == [`"Metro" 140.00 0.00 30.00 0.00`, `"Valley" 0.00 7.00 0.00 0.00`]

    expect write_off(other, "2026-12-01").status() == 204
    expect ages("") == [`"Metro" 0.00 0.00 0.00 170.00`]
  })
}

test "a claim gets older on its 31st, 61st and 91st days" {
  with_claim(_ => {
    for (days, row) in [
      (["2026-09-30", "2026-10-31"], "160.00 0.00 0.00 0.00"),
      (["2026-11-01", "2026-11-30"], "0.00 160.00 0.00 0.00"),
      (["2026-12-01", "2026-12-30"], "0.00 0.00 160.00 0.00"),
      (["2026-12-31", "2999-12-31"], "0.00 0.00 0.00 160.00"),
    ] {
      for day in days { expect ages("?on={day}") == ["\"Metro\" {row}"] }
    }
  })
}

test "ages are counted to today, unless a day is given" {
  with_short_invoices(() => {
    _ = added(post_claim("C-1", "2027-01-30"))
    expect ages("") == [`"Metro" 160.00 0.00 0.00 0.00`]
    scenarios.wait(15h)
    expect ages("") == [`"Metro" 0.00 160.00 0.00 0.00`]
  })
}
