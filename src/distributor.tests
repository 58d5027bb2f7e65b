// A pretend distributor knows which cases it billed, and which discounts it kept back. These tests
// ask whether the director is told the truth, without using the matching rule.
import random { Rng }
import server/scenarios { Reply }
import ./scene {
  added, admin, arrived, billed, birch, bread, cheese, chicken, order_everything, patty,
  post_donation, post_invoice, post_receipt, post_return, products, whole_dollars, with_catalog,
}

with scenarios

// The balances are ample, so every case earns its whole discount.
fn dollars_per_case(product: Int) -> Int {
  if product == bread { 0 } else if product == patty { 15 } else { 10 }
}

data Line { ordered: Int, product: Int, cases: Int, returned: Int }

fn any_product(edit rng: Rng) -> Int { products[rng.below(products.size)] }

// Records a ticket of up to four lines, and a return from some of them.
fn deliver(edit rng: Rng, order: Int, ticket: Str) -> List<Line> {
  usual = any_product(edit rng)
  var lines = List<Line>()
  for _ in 0..4 {
    ordered = if rng.chance(0.6) { usual } else { any_product(edit rng) }
    (product, cases) = (any_product(edit rng), 1 + rng.below(4))
    returned = if rng.chance(0.4) { 1 + rng.below(cases) } else { 0 }
    if not lines.any(line => line.ordered == ordered and line.product == product) {
      lines.push(Line { ordered, product, cases, returned })
    }
  }

  listed = lines.map(line => arrived(order, line.product, line.cases, line.ordered))
  receipt = admin().get("/receipts/{added(post_receipt(ticket, "2027-02-02", listed))}")
  for at, line in lines {
    if line.returned > 0 {
      _ = added(post_return("R", "2027-02-03", receipt.int_at("lines.{at}.id"), line.returned))
    }
  }

  lines
}

fn with_ample_balances(steps: fn(Int)) {
  with_catalog(() => {
    _ = added(post_donation("D", "2027-02-01", cheese, "100000"))
    _ = added(post_donation("D", "2027-02-01", chicken, "100000"))
    _ = added(post_donation("D", "2027-02-01", chicken, "100000", birch))
    steps(order_everything())
  })
}

test "an honest distributor is never accused, however far its paperwork has got" {
  set_time_limit(2m)
  var rng = random.new(1)
  with_ample_balances(order => {
    for number in 0..150 {
      ticket = "T-{number}"
      var charges = List<Text>()
      for line in deliver(edit rng, order, ticket) {
        sold = rng.below(line.cases + 1)
        credited = rng.below(line.returned + 1)  // A credit memo may be entered first.
        for cases in [sold, -credited] {
          charges.push(
            billed(ticket, line.product, cases, "{cases * dollars_per_case(line.product)}")
          )
        }
      }

      _ = added(post_invoice(ticket, charges))
      expect admin().get("/missing-discounts?ticket={ticket}").json_at("total") == "0.00"
    }
  })
}

// README.md lists these among the tickets that can be misread.
fn can_be_read_two_ways(lines: [Line]) -> Bool {
  swaps = lines.filter(line => line.product != line.ordered)
  swaps.any(swap => swaps.any(other => other.product == swap.ordered))
    or products.count(product => swaps.count(swap => swap.product == product) > 1) > 1
}

test "every discount that's kept back is shown, whichever code a case is billed or credited under" {
  set_time_limit(2m)
  var rng = random.new(2), plain_tickets = 0
  with_ample_balances(order => {
    for number in 0..300 {
      ticket = "T-{number}"
      lines = deliver(edit rng, order, ticket)
      var charges = List<Text>()
      for line in lines {
        sold_as = if rng.chance(0.7) { line.ordered } else { line.product }
        credited_as = if rng.chance(0.7) { sold_as } else { line.product }
        charges.push(billed(ticket, sold_as, line.cases, "0"))
        charges.push(billed(ticket, credited_as, -line.returned, "0"))
      }

      _ = added(post_invoice(ticket, charges))
      shown = admin().get("/missing-discounts?ticket={ticket}")
      (missing, waiting) = (whole_dollars(shown, "total"), whole_dollars(shown, "not_yet_billed"))
      expect missing + waiting
        == lines.sum(line => (line.cases - line.returned) * dollars_per_case(line.product))

      if not can_be_read_two_ways(lines) {
        plain_tickets += 1
        expect waiting == 0
      } else if waiting > 0 {
        expect admin().get("/matches?ticket={ticket}&finding=overbilled").int_at("items.size") > 0
      }
    }
  })

  expect plain_tickets > 100
}

test "the office can settle any misread ticket, in the two ways that README.md gives" {
  set_time_limit(2m)
  var rng = random.new(3), too_little = 0, too_much = 0
  with_ample_balances(order => {
    for number in 0..200 {
      ticket = "T-{number}"
      var as_printed = List<Text>(), as_arrived = List<Text>(), canceled = List<Text>()
      var kept_back = 0
      for line in deliver(edit rng, order, ticket) {
        // A line may be billed in part, or not yet. Its returned cases are left out.
        kept = line.cases - line.returned
        sold = if rng.chance(0.7) { kept } else { rng.below(kept + 1) }
        code = if rng.chance(0.7) { line.ordered } else { line.product }
        as_printed.push(billed(ticket, code, sold, "0"))
        canceled.push(billed(ticket, code, -sold, "0"))
        as_arrived.push(billed(ticket, line.product, sold, "0"))
        kept_back += sold * dollars_per_case(line.product)
      }

      var papers = List<Int>()
      if rng.chance(0.5) {
        papers.push(added(post_invoice("OLD-{number}", as_printed)))
        papers.push(added(post_invoice("MEMO-{number}", canceled)))
      }

      papers.push(added(post_invoice(ticket, as_printed)))
      path = "/missing-discounts?ticket={ticket}"
      misread = whole_dollars(admin().get(path), "total") - kept_back
      if misread < 0 { too_little += 1 }
      if misread > 0 { too_much += 1 }

      for id in papers { expect admin().delete("/invoices/{id}").status() == 204 }
      _ = added(post_invoice(ticket, as_arrived))
      expect whole_dollars(admin().get(path), "total") == kept_back
    }
  })

  expect too_little > 10 and too_much > 10
}
