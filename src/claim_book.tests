// The office's claims, followed by hand beside the papers in paperwork.tests. This uses none of the
// server's code. model.tests compares the server with it.
import ./paperwork { Charge, Paper, TicketId, dates }
import ./plain_shares { Asked, Split }
import ./scene { invoice_day }

pub data Item { ticket: TicketId, product: Int }
pub data ClaimLine { item: Item, day: Text, cents: Int }

// `payments` are the paths of its payments' invoices. One counts while it's among the papers.
pub data Claim {
  id: Int,
  distributor: Int,
  lines: List<ClaimLine>,
  payments: List<Text> = [],
  is_written_off: Bool = false,
}

pub fn Claim.paid_charges(self, papers: [Paper]) -> List<Charge> {
  papers.flat_map(paper => match paper.fact {
    :invoice(charges) if @payments.has(paper.path) => copy charges
    else => List<Charge>()
  })
}

// How a match stands. `splits` is by claim.
pub data Standing { unclaimed: Int, splits: Map<Int, Split> }

// `claims` are in the order they were entered.
pub fn standing(papers: [Paper], claims: [Claim], item: Item) -> Standing {
  missing = paperwork.tickets_of(papers).get(item.ticket)?.verdict(item.product)?.missing else 0
  var ids = List<Int>(), asked = List<Asked>()
  for each in claims {
    line = each.lines.first_where(line => line.item == item) else continue
    paid = each.paid_charges(papers).sum(charge => {
      if (charge.ticket, charge.product) == (item.ticket, item.product) { charge.cents } else { 0 }
    })

    ids.push(each.id)
    asked.push(Asked { amount: line.cents, paid, is_written_off: each.is_written_off })
  }

  shares = plain_shares.share_out(missing, asked)
  splits = Map.of_pairs(List.filled_by(ids.size, at => (ids[at], shares.lines[at])))
  Standing { unclaimed: shares.unclaimed, splits }
}

pub fn Claim.splits(self, papers: [Paper], claims: [Claim]) -> List<Split> {
  @lines.map(line => standing(papers, claims, line.item).splits[@id])
}

pub type Choice = everything | ticket(Int) | processor(Int) | days(from: Text, to: Text)

// Returns the lines of a new claim, and the ones that are held back.
pub fn draft(
  papers: [Paper],
  claims: [Claim],
  distributor: Int,
  choice: Choice,
) -> (List<ClaimLine>, List<ClaimLine>) {
  var taken = List<ClaimLine>(), held = List<ClaimLine>()
  for id, ticket in paperwork.tickets_of(papers) {
    day = paperwork.receipt_for(papers, id).map(paper => dates[paper.day - 1]) else invoice_day
    in_excess =
      ticket.tallies.keys().filter(product => (ticket.verdict(product)?.excess else 0) > 0)
    for product, _ in ticket.tallies {
      is_chosen = match choice {
        :everything => true
        :ticket(number) => id.number == number
        :processor(maker) => paperwork.maker_of(product) == maker
        :days(from, to) => from <= day <= to
      }

      item = Item { ticket: id, product }
      line = ClaimLine { item, day, cents: standing(papers, claims, item).unclaimed }
      if id.distributor != distributor or not is_chosen or line.cents == 0 { continue }
      is_misbilled = (ticket.verdict(product)?.misbilled else 0) > 0
      may_have_come = in_excess.any(other => {
        is_misbilled
          or (other != product and was_claimed(claims, Item { ticket: id, product: other }))
      })

      if may_have_come and choice is not :ticket(_) { held.push(line) } else { taken.push(line) }
    }
  }

  (in_order(taken), in_order(held))
}

fn was_claimed(claims: [Claim], item: Item) -> Bool {
  claims.any(each => each.lines.any(line => line.item == item))
}

fn in_order(lines: [ClaimLine]) -> List<ClaimLine> {
  lines.sorted_by(line => (line.day, "T-{line.item.ticket.number}", line.item.product))
}

// Hands out a payment a cent at a time. Returns none if a cent has nowhere to go.
pub fn Claim.pay(self, papers: [Paper], claims: [Claim], cents: Int) -> List<Charge>? {
  var splits = @splits(papers, claims)
  var charges = @lines.map(line => {
    Charge { ticket: line.item.ticket, product: line.item.product, cases: 0, cents: 0 }
  })

  for _ in 0..cents {
    if splits.find_where(split => split.open + split.written_off > 0) is some(at) {
      if splits[at].open > 0 { splits[at].open -= 1 } else { splits[at].written_off -= 1 }
      charges[at].cents += 1
    } else {
      at = try splits.find_where(split => split.cleared > 0)
      splits[at].cleared -= 1
      charges[at].cents += 1
    }
  }

  charges.filter(charge => charge.cents > 0)
}
