// Carries what `Balances.post` does for one event up to a whole statement.
part of balance

// Whether `lots` has what's left of a line after these entries.
spec fn tracks(lots: Map<Int, Lot>, opening: Balances, entries: [Entry], line_id: Int) -> Bool {
  credited = as_credited(opening, entries, line_id)
    else return not lots.has(line_id) and cases_returned(entries, line_id) == 0
  lots.get(line_id) is some(left)
    and left.cases == credited.cases - cases_returned(entries, line_id)
    and left.is_start_of(credited)
}

proof fn one_more_entry(
  was: Balances,
  now: Balances,
  entry: Entry,
  before: [Entry],
  opening: Balances,
  agreements: Agreements,
) {
  require is_step(was, now, entry, agreements)
  require was.ingredient_id == opening.ingredient_id, entry.processor_id == entry.event.processor_id
  require every id: Int { was.held_by(id) == balance_after(opening, before, id) }
  require every id: Int { tracks(was.lots, opening, before, id) }

  claim follows(entry, before, opening, agreements)
  claim every id: Int { tracks(now.lots, opening, before + [entry], id) }

  if entry.event.what is :returned(back)
      and was.lots.get(back.line_id) is some(had)
      and now.lots.get(back.line_id) is some(left)
      and as_credited(opening, before, back.line_id) is some(credited) {
    lot.start_carries_the_same(had, credited, left.cases, had.cases)
  }
}

// Whether a line's entries add up to what its cases still carry.
spec fn adds_up_to(entries: [Entry], line_id: Int, left: Lot?) -> Bool {
  (cases, weight, cents) =
    (net_cases(entries, line_id), net_weight(entries, line_id), net_cents(entries, line_id))
  if left is some(held) {
    cases == held.cases and weight == held.pounds.units and cents == held.cents_of_cases(0, cases)
  } else {
    cases == 0 and weight == 0 and cents == 0
  }
}

proof fn still_adds_up(
  was: Balances,
  now: Balances,
  entry: Entry,
  before: [Entry],
  agreements: Agreements,
  line_id: Int,
) {
  require is_step(was, now, entry, agreements), adds_up_to(before, line_id, was.lots.get(line_id))

  claim adds_up_to(before + [entry], line_id, now.lots.get(line_id))

  if was.lots.get(line_id) is some(had)
      and now.lots.get(line_id) is some(left)
      and left.is_start_of(had) {
    lot.start_and_rest(left, had)
  }
}
