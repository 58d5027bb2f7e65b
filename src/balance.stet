// The district's balances of one ingredient, and how each event moves them.
import time { Date }
import ./agreement { Agreements }
import ./amounts { Cases, DonatedWeight, Pounds, Usd }
import ./lot { Lot, Terms }

part proofs/balance

pub data Donation { id: Int, ingredient_id: Int, pounds: DonatedWeight }
pub data Transfer { id: Int, ingredient_id: Int, to_processor_id: Int, pounds: DonatedWeight }
pub data Delivery { line_id: Int, product_id: Int, cases: Cases }
pub data Return { id: Int, line_id: Int, cases: Cases }

pub type Happening =
  | donated(Donation)
  | transferred(Transfer)
  | received(Delivery)
  | returned(Return)

// A transfer belongs to the processor that its weight leaves.
pub data Event { processor_id: Int, day: Date, what: Happening }
  where not (@what is :transferred(transfer) and transfer.to_processor_id == @processor_id)

// One line of a balance's statement. `pounds` is what it adds to the balance, and `discount` is
// what it adds to the discounts that the district has earned.
pub data Entry {
  processor_id: Int,
  event: Event,
  terms: Terms?,
  pounds: Pounds,
  discount: Usd,
  balance: Pounds,
}

// `pounds` is by the processor's id. `lots` has what each receipt line's cases still carry, by the
// line's id.
pub type Balances {
  pub readonly ingredient_id: Int,
  pub readonly pounds: Map<Int, Pounds>,
  pub readonly lots: Map<Int, Lot>,
}
  claim every _, left in @pounds { left >= 0 }

// `lots` only needs the earlier lines that the events to come will return cases from.
pub fn Balances.new(
  ingredient_id: Int,
  take pounds: Map<Int, Pounds>,
  take lots: Map<Int, Lot>,
) -> Balances {
  require pounds.all((_, left) => left >= 0)

  Balances { ingredient_id, pounds, lots }
}

// A processor that isn't listed has had none of the ingredient.
fn Balances.held_by(self, processor_id: Int) -> Pounds { @pounds.get(processor_id) else 0 }

// The weight that's still with the processors, plus the weight that's been credited.
spec fn Balances.accounted_for(self) -> Int {
  @pounds.values().sum(left => left.units) + @lots.values().sum(each => each.pounds.units)
}

// Returns the entry for the event's own processor, or none if it has nothing to do with this
// ingredient.
fn Balances.post(edit self, event: Event, agreements: Agreements) -> Entry? {
  claim @ingredient_id == old @ingredient_id
  claim if result is some(entry) {
    entry.event == event
      and entry.processor_id == event.processor_id
      and entry.balance == @held_by(event.processor_id)
      and entry.balance == (old self).held_by(event.processor_id) + entry.pounds
  } else {
    identical(self, old self)
  }

  // Other processors keep what they have, and one gains what a transfer took.
  claim every id: Int {
    id == event.processor_id
      or @held_by(id).units - (old self).held_by(id).units
        == (if result is some(entry) and is_transfer_to(event, id) {
          -entry.pounds.units
        } else {
          0
        })
  }

  // Only a donation makes weight, and nothing loses any.
  claim @accounted_for() - (old self).accounted_for() == match event.what {
    :donated(donation) if donation.ingredient_id == @ingredient_id => donation.pounds.units
    else => 0
  }

  // A delivery is credited if its product contains the ingredient, and as fully as can be.
  claim if event.what is :received(delivery) {
    if agreements.terms(delivery.product_id, @ingredient_id, event.day) is some(terms) {
      result is some(entry)
        and @lots.get(delivery.line_id) is some(drawn)
        and drawn == Lot.drawn(terms, delivery.cases, (old self).held_by(event.processor_id))
        and entry.pounds == -drawn.pounds
        and entry.discount == drawn.discount()
    } else {
      result is none
    }
  }

  // A return gives back what the line's last cases carried, whatever has been agreed since.
  claim if event.what is :returned(back) and (old @lots).get(back.line_id) is some(before) {
    result is some(entry)
      and @lots.get(back.line_id) == some(before.without(back.cases))
      and entry.pounds.units == before.weight_of_cases(before.cases - back.cases, before.cases)
      and -entry.discount.units == before.cents_of_cases(before.cases - back.cases, before.cases)
  }

  // This is what `replay`'s proof needs of all that.
  claim if result is some(entry) { is_step(old self, self, entry, agreements) }

  // Other lines keep what they carry.
  claim every id: Int {
    is_about_line(event, id) or @lots.get(id) == (old @lots).get(id)
  }

  claim if result is some(entry) and (entry.discount > 0 or uses_weight(entry)) {
    is_earning(event, @ingredient_id, agreements)
  }

  held = @held_by(event.processor_id)
  match event.what {
    :donated(donation) => {
      if donation.ingredient_id != @ingredient_id { return none }
      @record(event, none, donation.pounds, 0)
    }
    :transferred(transfer) => {
      if transfer.ingredient_id != @ingredient_id { return none }
      moved = min(transfer.pounds, held)
      @pounds[transfer.to_processor_id] = @held_by(transfer.to_processor_id) + moved
      @record(event, none, -moved, 0)
    }
    :received(delivery) => {
      terms = try agreements.terms(delivery.product_id, @ingredient_id, event.day)
      if @lots.has(delivery.line_id) { panic("a line is received once") }
      drawn = Lot.drawn(terms, delivery.cases, held)
      @lots[delivery.line_id] = drawn
      @record(event, terms, -drawn.pounds, drawn.discount())
    }
    :returned(back) => {
      before = try @lots.get(back.line_id)
      after = before.without(back.cases)
      @lots[back.line_id] = after
      @record(
        event,
        after.terms,
        before.pounds - after.pounds,
        after.discount() - before.discount(),
      )
    }
  }
}

// Adds this weight to the balance that the event belongs to.
fn Balances.record(edit self, event: Event, terms: Terms?, pounds: Pounds, discount: Usd) -> Entry {
  proved require @held_by(event.processor_id).units + pounds.units >= 0

  balance = @held_by(event.processor_id) + pounds
  @pounds[event.processor_id] = balance
  Entry { processor_id: event.processor_id, event, terms, pounds, discount, balance }
}

// Returns the second entry of a transfer that has just been posted.
fn Balances.arrival(self, sent: Entry, to: Int) -> Entry {
  Entry { ..sent, processor_id: to, pounds: -sent.pounds, balance: @held_by(to) }
}

// Returns the entries that follow from these events, taken in the order given. A processor's
// statement is the ones that are its own.
pub fn replay(opening: Balances, events: [Event], agreements: Agreements) -> List<Entry> {
  // No balance is overdrawn, and each is always the sum of what came before.
  claim every entry in result { entry.balance >= 0 }
  claim every at, entry in result {
    entry.balance == entry.pounds + balance_after(opening, result[..at], entry.processor_id)
  }

  // Nothing earns a discount or uses weight but a case that arrived and contains the ingredient.
  claim every entry in result { events.has(entry.event) }
  claim every entry in result {
    if entry.discount > 0 or uses_weight(entry) {
      is_earning(entry.event, opening.ingredient_id, agreements)
    }
  }

  // Nothing is skipped, posted twice or taken out of order.
  claim result.map(entry => entry.event) == postable(opening, events, agreements)

  // Each entry is for exactly the right amounts, and no case goes back twice.
  claim every at, entry in result { follows(entry, result[..at], opening, agreements) }

  // Returns never give back more than their delivery took, and returning it all leaves no trace.
  claim every line_id: Int {
    if not opening.lots.has(line_id) {
      net_cases(result, line_id) >= 0
        and net_weight(result, line_id) >= 0
        and net_cents(result, line_id) >= 0
        and if net_cases(result, line_id) == 0 {
          net_weight(result, line_id) == 0 and net_cents(result, line_id) == 0
        }
    }
  }

  // What a transfer takes from one balance reaches the other at once.
  claim every at, entry in result {
    if entry.processor_id == entry.event.processor_id and entry.event.what is :transferred(_) {
      result.get(at + 1) is some(next) and are_both_sides(entry, next)
    }
  }

  // No transfer makes or loses weight, and no other event touches another processor's balance.
  claim every transfer_id: Int { net_transferred(result, transfer_id) == 0 }
  claim every entry in result {
    entry.processor_id == entry.event.processor_id
      or is_transfer_to(entry.event, entry.processor_id)
  }

  // No delivery that earns is left out.
  claim every event in events {
    if is_earning(event, opening.ingredient_id, agreements) {
      any entry in result { entry.event == event }
    }
  }

  var balances = copy opening, entries = List<Entry>()
  for done, event in events {
    invariant entries.map(entry => entry.event) == postable(opening, events[..done], agreements)
    invariant every id: Int {
      balances.lots.has(id)
        == (opening.lots.has(id) or any entry in entries { is_about_line(entry.event, id) })
    }

    invariant balances.ingredient_id == opening.ingredient_id
    invariant every id: Int { balances.held_by(id) == balance_after(opening, entries, id) }
    invariant every id: Int { tracks(balances.lots, opening, entries, id) }
    invariant every at, entry in entries { follows(entry, entries[..at], opening, agreements) }
    invariant every id: Int {
      opening.lots.has(id) or adds_up_to(entries, id, balances.lots.get(id))
    }

    spec was = balances
    if balances.post(event, agreements) is some(entry) {
      prove follows(entry, entries, opening, agreements)
          and every id: Int { tracks(balances.lots, opening, entries + [entry], id) } by {
        one_more_entry(was, balances, entry, entries, opening, agreements)
      }

      prove every id: Int {
        if not opening.lots.has(id) { adds_up_to(entries + [entry], id, balances.lots.get(id)) }
      } by {
        still_adds_up(was, balances, entry, entries, agreements, id)
      }

      entries.push(entry)
      if event.what is :transferred(transfer) {
        entries.push(balances.arrival(entry, transfer.to_processor_id))
      }
    }
  }

  entries
}

// ## The terms that those claims use

spec fn is_about_line(event: Event, line_id: Int) -> Bool {
  match event.what {
    :donated(_) | :transferred(_) => false
    :received(delivery) => delivery.line_id == line_id
    :returned(back) => back.line_id == line_id
  }
}

spec fn is_transfer_to(event: Event, processor_id: Int) -> Bool {
  event.what is :transferred(transfer) and transfer.to_processor_id == processor_id
}

// Whether the district has less weight after this entry. A transfer only moves some.
spec fn uses_weight(entry: Entry) -> Bool {
  entry.pounds < 0 and entry.event.what is not :transferred(_)
}

// Whether this is the receipt of a product that contains the ingredient.
spec fn is_earning(event: Event, ingredient_id: Int, agreements: Agreements) -> Bool {
  event.what is :received(delivery)
    and agreements.terms(delivery.product_id, ingredient_id, event.day) is not none
}

// The events that belong on the statements, in the order given. Each is there once, but a transfer
// is there for both of its sides.
spec fn postable(opening: Balances, events: [Event], agreements: Agreements) -> [Event] {
  last = events.last() else return []
  before = postable(opening, events[..events.size - 1], agreements)
  belongs = match last.what {
    :donated(donation) => donation.ingredient_id == opening.ingredient_id
    :transferred(transfer) => transfer.ingredient_id == opening.ingredient_id
    :received(_) => is_earning(last, opening.ingredient_id, agreements)
    :returned(back) => opening.lots.has(back.line_id)
      or any other in before { is_about_line(other, back.line_id) }
  }

  if not belongs { return before }
  if last.what is :transferred(_) { before + [last] + [last] } else { before + [last] }
}

// What a line's cases carried when they were credited, or in the opening balance.
spec fn as_credited(opening: Balances, entries: [Entry], line_id: Int) -> Lot? {
  last = entries.last() else return opening.lots.get(line_id)
  before = entries[..entries.size - 1]
  available = balance_after(opening, before, last.processor_id)
  if last.event.what is :received(delivery)
      and delivery.line_id == line_id
      and last.terms is some(terms)
      and available >= 0 {
    return Lot.drawn(terms, delivery.cases, available)
  }

  as_credited(opening, before, line_id)
}

spec fn balance_after(opening: Balances, entries: [Entry], processor_id: Int) -> Pounds {
  last = entries.last() else return opening.pounds.get(processor_id) else 0
  if last.processor_id == processor_id { return last.balance }
  balance_after(opening, entries[..entries.size - 1], processor_id)
}

spec fn cases_returned(entries: [Entry], line_id: Int) -> Int {
  entries.sum(entry => match entry.event.what {
    :returned(back) if back.line_id == line_id => back.cases
    else => 0
  })
}

// What one line's entries add up to, which is how the ledger and the invoice matching read them.
spec fn net_cases(entries: [Entry], line_id: Int) -> Int {
  entries.sum(entry => match entry.event.what {
    :received(delivery) if delivery.line_id == line_id => delivery.cases
    :returned(back) if back.line_id == line_id => -back.cases
    else => 0
  })
}

spec fn net_weight(entries: [Entry], line_id: Int) -> Int {
  entries.sum(entry => if is_about_line(entry.event, line_id) { -entry.pounds.units } else { 0 })
}

spec fn net_cents(entries: [Entry], line_id: Int) -> Int {
  entries.sum(entry => if is_about_line(entry.event, line_id) { entry.discount.units } else { 0 })
}

spec fn net_transferred(entries: [Entry], transfer_id: Int) -> Int {
  entries.sum(entry => match entry.event.what {
    :transferred(transfer) if transfer.id == transfer_id => entry.pounds.units
    else => 0
  })
}

// Whether one entry takes a transfer's weight from its first processor, and the other gives that
// same weight to its second.
spec fn are_both_sides(sent: Entry, arrived: Entry) -> Bool {
  sent.event == arrived.event
    and sent.processor_id == sent.event.processor_id
    and is_transfer_to(sent.event, arrived.processor_id)
    and arrived.pounds.units == -sent.pounds.units
}

// Whether an entry has the right terms, weight and discount, given the entries before it.
spec fn follows(entry: Entry, before: [Entry], opening: Balances, agreements: Agreements) -> Bool {
  match entry.event.what {
    :donated(donation) => entry.pounds == donation.pounds and entry.discount == 0
    // Its stated weight leaves, or all that's left if that's less, and the next entry brings that.
    :transferred(transfer) => entry.discount == 0
      and if entry.processor_id == transfer.to_processor_id {
        before.last() is some(sent) and are_both_sides(sent, entry)
      } else {
        -entry.pounds.units
          == min(transfer.pounds.units, balance_after(opening, before, entry.processor_id).units)
      }
    :received(delivery) => {
      terms = agreements.terms(delivery.product_id, opening.ingredient_id, entry.event.day)
        else return false
      available = balance_after(opening, before, entry.processor_id)
      if available < 0 { return false }
      drawn = Lot.drawn(terms, delivery.cases, available)
      entry.terms == terms
        and -entry.pounds.units == drawn.pounds.units
        and entry.discount.units == drawn.cents_of_cases(0, delivery.cases)
    }
    // It takes the last cases that haven't gone back yet, with what they were first credited.
    :returned(back) => {
      credited = as_credited(opening, before, back.line_id) else return false
      had = credited.cases - cases_returned(before, back.line_id)
      back.cases <= had
        and entry.terms == credited.terms
        and entry.pounds.units == credited.weight_of_cases(had - back.cases, had)
        and -entry.discount.units == credited.cents_of_cases(had - back.cases, had)
    }
  }
}

// How one entry takes the lots from what they were to what they are now.
spec fn is_step(was: Balances, now: Balances, entry: Entry, agreements: Agreements) -> Bool {
  (every id: Int {
    is_about_line(entry.event, id) or now.lots.get(id) == was.lots.get(id)
  })
    and match entry.event.what {
      :donated(donation) => entry.pounds == donation.pounds and entry.discount == 0
      :transferred(transfer) => entry.discount == 0
        and -entry.pounds.units == min(transfer.pounds.units, was.held_by(entry.processor_id).units)
      :received(delivery) => agreements.terms(
        delivery.product_id, was.ingredient_id, entry.event.day,
      ) is some(terms)
        and not was.lots.has(delivery.line_id)
        and now.lots.get(delivery.line_id) is some(drawn)
        and drawn == Lot.drawn(terms, delivery.cases, was.held_by(entry.processor_id))
        and entry.terms == terms
        and entry.pounds.units == -drawn.pounds.units
        and entry.discount.units == drawn.cents_of_cases(0, delivery.cases)
      :returned(back) => was.lots.get(back.line_id) is some(had)
        and now.lots.get(back.line_id) is some(left)
        and left.cases == had.cases - back.cases
        and left.is_start_of(had)
        and entry.terms == had.terms
        and entry.pounds.units == had.weight_of_cases(left.cases, had.cases)
        and -entry.discount.units == had.cents_of_cases(left.cases, had.cases)
    }
}
