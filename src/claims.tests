import random { Rng }
import tasks
import server/scenarios { Reply }
import ./autumn { order, with_claim, with_short_invoices }
import ./scene {
  Only, acme, add_birch_melt, add_twin, added, admin, arrived, billed, birch, bread, cheese,
  chicken, each_of, lines_of, melt, missing, order_everything, patty, pizza, post_claim,
  post_donation, post_invoice, post_order, post_payment, post_receipt, receive, refusal, standing,
  valley, whole_dollars, with_catalog, write_off,
}

with scenarios

fn unclaimed_tickets() -> List<Text> {
  each_of(admin().get("/matches?finding=unclaimed"), "items", "ticket unclaimed")
}

test "a claim takes all that's unclaimed, which leaves nothing for the next" {
  with_short_invoices(() => {
    expect missing("total claimed unclaimed") == "total=160.00 claimed=0.00 unclaimed=160.00"
    _ = added(post_claim("C-1", "2026-10-01"))
    expect missing("total claimed unclaimed") == "total=160.00 claimed=160.00 unclaimed=0.00"
    expect each_of(admin().get("/missing-discounts"), "items", "missing claimed unclaimed")
      == ["100.00 100.00 0.00", "60.00 60.00 0.00"]
    expect unclaimed_tickets() == []
    expect refusal(post_claim("C-2", "2026-10-01")) == "422 nothing_to_claim"

    // The number that was refused is still free.
    _ = added(post_invoice("I-3", [billed("T-2", pizza, 14, "0")]))
    expect unclaimed_tickets() == [`"T-2" 140.00`]
    _ = added(post_claim("C-2", "2026-11-01"))
    expect missing("total claimed unclaimed") == "total=300.00 claimed=300.00 unclaimed=0.00"
  })
}

test "of claims that are sent at once, just one is made" {
  set_time_limit(3m)
  with_short_invoices(() => {
    statuses = simulate(only: [], () => {
      tasks.map_index(3, at => post_claim("C-{at}", "2026-10-01").status())
    })

    expect statuses.sorted() == [201, 422, 422]
    expect scene.select("select sum(amount) from claim_line") == [["160.00"]]
  })
}

test "a claim that's made during a correction asks for what was missing before it or after" {
  set_time_limit(3m)
  with_short_invoices(() => {
    ids = simulate(
      only: [],
      () => tasks.map_index(
        2,
        at => added(
          if at == 0 {
            post_claim("C-1", "2026-10-01")
          } else {
            post_invoice("I-3", [billed("T-1", pizza, 0, "70"), billed("T-2", pizza, 14, "0")])
          }
        ),
      ),
    )

    expect (standing(ids[0], "amount open cleared"), missing("total unclaimed")) is (
      "amount=160.00 open=90.00 cleared=70.00",
      "total=230.00 unclaimed=140.00",
    ) | ("amount=230.00 open=230.00 cleared=0.00", "total=230.00 unclaimed=0.00")
  })
}

// Adds a patty from Birch on Metro's T-3, and a pizza on Valley's own T-1.
fn add_other_shortfalls() {
  _ = added(post_donation("D-2", "2026-08-03", chicken, "1000", birch))
  _ = receive("T-3", "2026-09-22", arrived(order, patty, 1))
  _ = added(post_invoice("I-3", [billed("T-3", patty, 1, "0")]))
  _ = receive("T-1", "2026-09-08", arrived(order_everything(valley), pizza, 1), valley)
  _ = added(post_invoice("V-1", [billed("T-1", pizza, 1, "0")], valley))
}

test "a claim chooses matches as the list does, and only its own distributor's" {
  (choice, split) = each(
    (Only {}, "175.00 0.00"),
    (Only { processor_id: birch }, "15.00 160.00"),
    (Only { ticket: " t-1" }, "100.00 75.00"),
    (Only { from: "2026-09-15" }, "75.00 100.00"),
    (Only { to: "2026-09-15" }, "160.00 15.00"),
  )
  with_short_invoices(() => {
    add_other_shortfalls()
    _ = added(post_claim("C-1", "2026-10-01", choice))
    expect each_of(admin().get("/missing-discounts"), "by_distributor", "claimed unclaimed")
      == [split, "0.00 10.00"]
  })
}

test "a claim's number is used once for a distributor, however it's typed" {
  with_claim(_ => {
    expect refusal(post_claim(" c-1", "2026-10-02")) == "409 already_recorded"
    add_other_shortfalls()
    expect refusal(post_claim("c-1 ", "2026-10-02")) == "409 already_recorded"
    _ = added(post_claim("C-1", "2026-10-02", from: valley))
  })
}

test "a claim needs a distributor, and a day that has begun" {
  with_short_invoices(() => {
    expect refusal(post_claim("C-1", "2026-10-01", from: 99)) == "422 unknown_distributor"
    expect refusal(post_claim("C-1", "2027-03-02")) == "422 future_day"
    _ = added(post_claim("C-1", "2027-03-01"))
  })
}

test "deleting a claim frees its number, and what it had claimed" {
  with_claim(id => {
    expect admin().delete("/claims/{id}").status() == 204
    expect admin().get("/claims/{id}").status() == 404
    expect admin().delete("/claims/{id}").status() == 404
    expect missing("total claimed unclaimed") == "total=160.00 claimed=0.00 unclaimed=160.00"
    _ = added(post_claim("C-1", "2026-10-01"))
  })
}

// ## Holding back

// T-3 brings 10 pizzas in place of another product, and they're billed as that product.
fn with_substitutes(ordered: Int, discount: Str, steps: fn()) {
  with_short_invoices(() => {
    _ = receive("T-3", "2026-09-22", arrived(order, pizza, 10, ordered))
    _ = added(post_invoice("I-3", [billed("T-3", ordered, 10, discount)]))
    steps()
  })
}

fn held_back(reply: Reply) -> List<Text> { each_of(reply, "held_back", "ticket product unclaimed") }

test "a discount that may have come under the wrong code waits for a claim that names its ticket" {
  with_substitutes(bread, "100", () => {
    first = post_claim("C-1", "2026-10-01")
    expect standing(added(first), "amount") == "amount=160.00"
    expect held_back(first) == [`"T-3" "Pizza" 100.00`]
    expect unclaimed_tickets() == [`"T-3" 100.00`]
    expect refusal(post_claim("C-2", "2026-10-02")) == "422 nothing_to_claim"

    second = post_claim("C-2", "2026-10-02", Only { ticket: "t-3" })
    expect lines_of(added(second), "ticket amount invoices") == [`"T-3" 100.00 []`]
    expect held_back(second) == []

    // It has nothing unclaimed now, so it isn't listed.
    _ = added(post_invoice("I-4", [billed("T-2", pizza, 1, "0")]))
    expect held_back(post_claim("C-3", "2026-10-03")) == []
  })
}

test "misbilled cases are claimed if their own ticket shows no excess" {
  with_substitutes(bread, "0", () => {
    _ = added(post_invoice("I-4", [billed("T-4", bread, 0, "5")]))
    _ = added(post_invoice("V-1", [billed("T-3", bread, 0, "5")], valley))
    reply = post_claim("C-1", "2026-10-01")
    expect standing(added(reply), "amount") == "amount=260.00"
    expect held_back(reply) == []
  })
}

test "an excess holds back a match even from a claim that leaves out its processor" {
  with_substitutes(patty, "100", () => {
    reply = post_claim("C-1", "2026-10-01", Only { processor_id: acme })
    expect standing(added(reply), "amount") == "amount=160.00"
    expect held_back(reply) == [`"T-3" "Pizza" 100.00`]
  })
}

test "an excess doesn't hold back a match with no misbilled cases, or list one that wasn't chosen" {
  with_substitutes(bread, "100", () => {
    _ = added(post_invoice("I-4", [billed("T-1", bread, 0, "5")]))
    reply = post_claim("C-1", "2026-10-01", Only { to: "2026-09-21" })
    expect standing(added(reply), "amount") == "amount=160.00"
    expect held_back(reply) == []
  })
}

test "a match that's taken isn't listed with one that's held back on the same ticket" {
  with_substitutes(bread, "100", () => {
    _ = added(post_invoice("I-4", [billed("T-3", melt, 0, "-5")]))
    reply = post_claim("C-1", "2026-10-01", Only { from: "2026-09-22" })
    expect lines_of(added(reply), "ticket product amount") == [`"T-3" "Melt" 5.00`]
    expect held_back(reply) == [`"T-3" "Pizza" 100.00`]
  })
}

test "a claim that's sent again with its key gets its first reply" {
  with_substitutes(bread, "100", () => {
    client = admin().with_header("idempotency-key", "k")
    first = post_claim("C-1", "2026-10-01", client: client)
    again = post_claim("C-1", "2026-10-01", client: client)
    expect added(again) == added(first) and again.body == first.body
  })
}

// ## After a receipt's product is corrected

const twin = 5  // the id that `with_twin` gives

fn with_twin(steps: fn()) {
  with_catalog(() => {
    expect add_twin() == twin
    _ = added(post_donation("D-1", "2026-08-03", cheese, "1000"))
    lines = [pizza, melt, twin].map(id => (id, 100))
    expect added(post_order("PO-1", "2026-09-08", lines)) == order
    steps()
  })
}

// T-1's 10 pizzas are recorded as twins, and billed with no discount. C-1 claims the $100.
fn claim_for_twins() -> Int {
  _ = receive("T-1", "2026-09-08", arrived(order, twin, 10, pizza))
  _ = added(post_invoice("I-1", [billed("T-1", pizza, 10, "0")]))
  added(post_claim("C-1", "2026-10-01"))
}

// T-1 is corrected to pizzas. T-2 brings 6 more, which are billed with no discount.
fn correct_to_pizzas() {
  expect admin().delete("/receipts/1").status() == 204
  _ = receive("T-1", "2026-09-08", arrived(order, pizza, 10))
  _ = receive("T-2", "2026-09-15", arrived(order, pizza, 6))
  _ = added(post_invoice("I-2", [billed("T-2", pizza, 6, "0")]))
}

test "what a claim has got under another product waits for a claim that names its ticket" {
  is_payment = each(true, false)
  with_twin(() => {
    first = claim_for_twins()
    _ = added(
      if is_payment {
        post_payment(first, "CM-1", "2026-10-20", "100")
      } else {
        post_invoice("CM-1", [billed("T-1", twin, 0, "100")])
      }
    )

    correct_to_pizzas()
    second = post_claim("C-2", "2026-11-01")
    expect lines_of(added(second), "ticket amount") == [`"T-2" 60.00`]
    expect held_back(second) == [`"T-1" "Pizza" 100.00`]
    expect missing("total claimed unclaimed") == "total=160.00 claimed=60.00 unclaimed=100.00"
    expect refusal(post_claim("C-3", "2026-11-02")) == "422 nothing_to_claim"

    named = post_claim("C-3", "2026-11-02", Only { ticket: "T-1" })
    expect lines_of(added(named), "ticket product amount") == [`"T-1" "Pizza" 100.00`]
    expect held_back(named) == []
  })
}

test "entering the payment again under the right product settles a corrected ticket" {
  with_twin(() => {
    first = claim_for_twins()
    payment = added(post_payment(first, "CM-1", "2026-10-20", "100"))
    correct_to_pizzas()
    _ = added(post_claim("C-2", "2026-11-01"))

    expect admin().delete("/invoices/{payment}").status() == 204
    _ = added(post_invoice("CM-1", [billed("T-1", pizza, 0, "100")]))
    expect each_of(admin().get("/matches?ticket=T-1"), "items", "missing excess") == ["0.00 0.00"]
    expect standing(first, "status cleared") == `status="settled" cleared=100.00`
  })
}

test "a line holds a match back while its claim is written off, and not once that's deleted" {
  with_twin(() => {
    first = claim_for_twins()
    expect standing(first, "amount") == "amount=100.00"
    _ = added(post_invoice("CM-1", [billed("T-1", twin, 0, "100")]))
    correct_to_pizzas()
    expect write_off(first, "2026-10-21").status() == 204
    second = post_claim("C-2", "2026-11-01")
    expect lines_of(added(second), "ticket amount") == [`"T-2" 60.00`]
    expect held_back(second) == [`"T-1" "Pizza" 100.00`]

    for path in ["/claims/{first}/write-off", "/claims/{first}"] {
      expect admin().delete(path).status() == 204
    }

    third = post_claim("C-3", "2026-11-02")
    expect lines_of(added(third), "ticket amount") == [`"T-1" 100.00`]
    expect held_back(third) == []
  })
}

// This is the limit of rule 17 in NOTES.md.
test "a payment that has been moved to another product holds nothing back" {
  with_twin(() => {
    birch_melt = add_birch_melt()
    _ = added(post_donation("D-2", "2026-08-03", cheese, "1000", birch))
    payment = added(post_payment(claim_for_twins(), "CM-1", "2026-10-20", "100"))
    expect admin().delete("/receipts/1").status() == 204
    melts = added(post_receipt("T-1", "2026-09-08", [arrived(order, birch_melt, 10, pizza)]))
    expect admin().delete("/invoices/{payment}").status() == 204
    moved = added(post_invoice("CM-1", [billed("T-1", birch_melt, 0, "100")]))

    expect admin().delete("/receipts/{melts}").status() == 204
    _ = receive("T-1", "2026-09-08", arrived(order, pizza, 10))
    second = post_claim("C-2", "2026-11-01")
    expect standing(added(second), "amount") == "amount=100.00"
    expect held_back(second) == []

    expect admin().delete("/invoices/{moved}").status() == 204
    _ = added(post_invoice("CM-1", [billed("T-1", pizza, 0, "100")]))
    expect standing(added(second), "status cleared") == `status="settled" cleared=100.00`
  })
}

test "an excess on a product that no claim has asked for holds nothing back" {
  with_twin(() => {
    lines = [arrived(order, pizza, 10), arrived(order, twin, 10)]
    _ = added(post_receipt("T-1", "2026-09-08", lines))
    _ = added(post_invoice("I-1", [billed("T-1", pizza, 10, "0"), billed("T-1", twin, 10, "200")]))
    first = post_claim("C-1", "2026-10-01")
    expect lines_of(added(first), "product amount") == [`"Pizza" 100.00`]
    expect held_back(first) == []

    // Nor does it once the ticket has a line for some other product.
    _ = added(post_invoice("I-2", [billed("T-1", melt, 0, "-5")]))
    second = post_claim("C-2", "2026-10-02")
    expect lines_of(added(second), "product amount") == [`"Melt" 5.00`]
    expect held_back(second) == []
  })
}

test "a claimed product's excess holds back a match, whichever processor and days are chosen" {
  choice = each(Only {}, Only { processor_id: acme }, Only { from: "2027-01-01" })
  with_twin(() => {
    _ = added(post_donation("D-2", "2026-08-03", chicken, "1000", birch))
    _ = receive("T-1", "2026-09-08", arrived(order, patty, 2, pizza))
    _ = added(post_invoice("I-1", [billed("T-1", pizza, 2, "0"), billed("T-1", pizza, 0, "-7")]))
    first = added(post_claim("C-1", "2026-12-01", Only { processor_id: birch }))
    _ = added(post_payment(first, "CM-1", "2026-12-02", "30"))

    // With no receipt, each product has its own invoice's day: December for the patty, and February
    // for the pizza.
    expect admin().delete("/receipts/1").status() == 204
    _ = added(post_invoice("I-2", [billed("T-2", pizza, 0, "-1")]))
    second = post_claim("C-2", "2026-10-01", choice)
    expect lines_of(added(second), "ticket amount") == [`"T-2" 1.00`]
    expect held_back(second) == [`"T-1" "Pizza" 7.00`]
  })
}

// Has the distributor pay all or half of a claim, by a payment or by an ordinary invoice under the
// claim's products. Returns how many dollars that was.
fn make_good(id: Int, is_payment: Bool, divisor: Int) -> Int {
  shown = admin().get("/claims/{id}")
  parts = List.filled_by(shown.int_at("lines.size"), at => {
    (shown.int_at("lines.{at}.product_id"), whole_dollars(shown, "lines.{at}.amount") / divisor)
  })

  total = parts.sum(part => part.1)
  if total == 0 { return 0 }
  _ = added(
    if is_payment {
      post_payment(id, "CM-{id}", "2026-10-20", "{total}")
    } else {
      post_invoice(
        "CM-{id}",
        parts.map(((product, dollars)) => billed("T-1", product, 0, "{dollars}")),
      )
    }
  )

  total
}

fn any_earning_product(edit rng: Rng) -> Int { [pizza, melt, twin, patty][rng.below(4)] }

// This takes no notice of the rule for holding back. It only adds up the money.
test "however a receipt's products are corrected, claims never get more than its cases earned" {
  var rng = random.new(each(0..24))
  (ordered, cases) = ([pizza, melt], [1 + rng.below(4), 1 + rng.below(4)])
  with_twin(() => {
    _ = added(post_donation("D-2", "2026-08-03", chicken, "1000"))
    _ = added(post_donation("D-3", "2026-08-03", chicken, "1000", birch))
    _ = added(post_invoice("I-1", [0, 1].map(at => billed("T-1", ordered[at], cases[at], "0"))))
    var products = [any_earning_product(edit rng), any_earning_product(edit rng)], got = 0
    for round in 0..5 {
      lines = [0, 1].map(at => arrived(order, products[at], cases[at], ordered[at]))
      receipt = added(post_receipt("T-1", "2026-09-08", lines))
      earned = [0, 1].sum(at => cases[at] * if products[at] == patty { 15 } else { 10 })
      processor_id = [none, none, some(acme), some(birch)][rng.below(4)]
      reply = post_claim("C-{round}", "2026-10-01", Only { processor_id })
      if got == 0 and processor_id is none { expect missing("unclaimed") == "unclaimed=0.00" }
      if reply.status() == 201 {
        expect got + whole_dollars(admin().get("/claims/{added(reply)}"), "amount") <= earned
        got += make_good(added(reply), rng.chance(0.5), 1 + rng.below(2))
      } else {
        expect refusal(reply) == "422 nothing_to_claim"
      }

      expect admin().delete("/receipts/{receipt}").status() == 204
      products[rng.below(2)] = any_earning_product(edit rng)
    }
  })
}
