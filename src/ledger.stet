// Keeps each balance's stored statement equal to a replay of its donations, transfers, receipts and
// returns. Paperwork is often typed in late, so credit goes by each record's own day.
import json { Json }
import sql { Row }
import time { Date }
import server/db { Tx }
import ./access { Turn }
import ./agreement_store
import ./amounts { CaseWeight, Cases, CasesOrZero, DonatedWeight, Pounds, Price, Usd }
import ./balance { Balances, Delivery, Donation, Entry, Event, Return, Transfer }
import ./lot { Lot, Terms }

pub data BalanceKey is Row { processor_id: Int, ingredient_id: Int }

// A balance exists once a donation, a transfer or an agreement names its processor and its
// ingredient.
pub fn balance_keys() -> sql.Rows<BalanceKey> {
  """
    select processor_id, ingredient_id from {access.donations()}
    union
    select from_processor_id, ingredient_id from {access.transfers()}
    union
    select to_processor_id, ingredient_id from {access.transfers()}
    union
    select processor_id, ingredient_id from {access.contents()}
    join {access.agreements()} on agreement.id = agreement_id
    join {access.products()} on product.id = product_id
    """
}

// Works out again everything that these processors' balances have credited, from this day on. Call
// it after any change to a donation, a transfer, an agreement, a receipt or a return, with that
// record's day.
pub fn settle(edit tx: Tx, turn: Turn, processor_ids: [Int], from: Date) {
  var settled = Set<Int>()
  for processor_id in processor_ids {
    if settled.has(processor_id) { continue }
    linked = linked_to(edit tx, processor_id, from)
    settle_together(edit tx, turn, linked, from)
    settled.extend(linked)
  }
}

// Returns this processor, and all that a chain of transfers ties it to from this day on. What a
// transfer moves depends on the balance that it leaves, so a change can reach any of them.
fn linked_to(edit tx: Tx, processor_id: Int, from: Date) -> List<Int> {
  tx.all<Int>("""
    with recursive linked (id) as (
      select {processor_id}::bigint
      union
      select case when from_processor_id = linked.id then to_processor_id else from_processor_id end
      from linked join {access.transfers()} on linked.id in (from_processor_id, to_processor_id)
      where moved_on >= {from})
    select id from linked
    """)
}

fn settle_together(edit tx: Tx, turn: Turn, processor_ids: [Int], from: Date) {
  agreements = agreement_store.load(edit tx, processor_ids)
  events = load_events(edit tx, processor_ids, from)

  // The second part finds an ingredient whose only record has just been deleted.
  keys = tx.all<BalanceKey>("""
    select processor_id, ingredient_id from {balance_keys()} balance
    where processor_id = any({processor_ids})
    union
    select processor_id, ingredient_id from {access.entries()}
    where processor_id = any({processor_ids}) and day >= {from}
    order by ingredient_id, processor_id
    """)
  for ingredient_id, holders in keys.group_by(key => key.ingredient_id) {
    starts = holders.map(key => load_start(edit tx, key, from))
    pounds = Map.of(starts, start => (start.key.processor_id, start.pounds))
    lots = load_lots(edit tx, ingredient_id, from, events)
    entries = balance.replay(Balances.new(ingredient_id, pounds, lots), events, agreements)
    for start in starts { save_statement(edit tx, turn, start, entries) }
  }
}

// ## Events

data DonationRow is Row {
  processor_id: Int,
  day: Date,
  id: Int,
  ingredient_id: Int,
  pounds: DonatedWeight,
}

data TransferRow is Row {
  id: Int,
  from_processor_id: Int,
  to_processor_id: Int,
  ingredient_id: Int,
  moved_on: Date,
  pounds: DonatedWeight,
}

data MoveRow is Row {
  processor_id: Int,
  day: Date,
  line_id: Int,
  return_id: Int?,
  product_id: Int,
  cases: Cases,
}

fn load_events(edit tx: Tx, processor_ids: [Int], from: Date) -> List<Event> {
  donations = tx.all<DonationRow>("""
    select processor_id, donated_on as day, id, ingredient_id, pounds from {access.donations()}
    where processor_id = any({processor_ids}) and donated_on >= {from} order by id
    """)
  transfers = tx.all<TransferRow>("""
    select * from {access.transfers()}
    where from_processor_id = any({processor_ids}) and moved_on >= {from} order by id
    """)
  moves = tx.all<MoveRow>("""
    select processor_id, day, line_id, return_id, product_id, cases from (
      select received_on as day, receipt_line.id as line_id, null::bigint as return_id,
        product_id, cases
      from {access.receipts()} join {access.receipt_lines()} on receipt_id = receipt.id
      union all
      select returned_on, line_id, case_return.id, product_id, case_return.cases
      from {access.returns()} join {access.receipt_lines()} on receipt_line.id = line_id
    ) move
    join {access.products()} on product.id = product_id
    where processor_id = any({processor_ids}) and day >= {from}
    order by coalesce(return_id, line_id)
    """)

  by_day(
    donations.map(each => each.event()),
    transfers.map(each => each.event()),
    moves.map(each => each.event()),
  )
}

// Each list is in the order it was entered. A day's donations come first, then its transfers, and
// then its receipts and returns.
fn by_day(
  take donations: List<Event>,
  take transfers: List<Event>,
  take moves: List<Event>,
) -> List<Event> {
  spec given = old donations + old transfers + old moves
  claim is_permutation(result, given)
  claim every at in 1..result.size { result[at - 1].day <= result[at].day }
  claim every later in 0..result.size {
    every at in 0..later {
      if result[at].day == result[later].day { appears_before(given, result[at], result[later]) }
    }
  }

  var events = donations + transfers + moves
  events.sort_by_int(event => event.day.day_number())
  events
}

fn DonationRow.event(self) -> Event {
  donation = Donation { id: @id, ingredient_id: @ingredient_id, pounds: @pounds }
  Event { processor_id: @processor_id, day: @day, what: :donated(donation) }
}

fn TransferRow.event(self) -> Event {
  transfer = Transfer {
    id: @id,
    ingredient_id: @ingredient_id,
    to_processor_id: @to_processor_id,
    pounds: @pounds,
  }

  Event { processor_id: @from_processor_id, day: @moved_on, what: :transferred(transfer) }
}

fn MoveRow.event(self) -> Event {
  if @return_id is some(id) {
    return Event {
      processor_id: @processor_id,
      day: @day,
      what: :returned(Return { id, line_id: @line_id, cases: @cases }),
    }
  }

  delivery = Delivery { line_id: @line_id, product_id: @product_id, cases: @cases }
  Event { processor_id: @processor_id, day: @day, what: :received(delivery) }
}

// ## Stored entries

// A return has both a `line_id` and a `return_id`, and its `cases` are negative.
pub data StoredEntry is Json, Row {
  position: Int,
  day: Date,
  donation_id: Int? = none,
  transfer_id: Int? = none,
  line_id: Int? = none,
  return_id: Int? = none,
  cases: Int = 0,
  pounds_per_case: CaseWeight?,
  price_per_pound: Price?,
  case_discount: Usd?,
  pounds: Pounds,
  discount: Usd,
  balance: Pounds,
}

data EntryRow is Row { key: BalanceKey, entry: StoredEntry }

fn to_stored(entry: Entry, position: Int) -> StoredEntry {
  claim result.position == position and result.day == entry.event.day
  claim (result.pounds, result.discount, result.balance)
    == (entry.pounds, entry.discount, entry.balance)

  // `load_lots` starts again from these, and matching relies on `case_discount`.
  claim if entry.terms is some(terms) {
    result.pounds_per_case == terms.pounds_per_case
      and result.price_per_pound == terms.price_per_pound
      and result.case_discount == terms.case_discount()
  }

  claim match entry.event.what {
    :donated(_) | :transferred(_) => result.line_id is none and result.cases == 0
    :received(delivery) => result.line_id == delivery.line_id and result.cases == delivery.cases
    :returned(back) => result.line_id == back.line_id and result.cases == -back.cases
  }

  // A balance's totals go by these, so each entry is donated, transferred or credited weight.
  claim (result.donation_id is not none) == (entry.event.what is :donated(_))
  claim result.transfer_id
    == if entry.event.what is :transferred(transfer) { some(transfer.id) } else { none }

  common = StoredEntry {
    position,
    day: entry.event.day,
    pounds_per_case: entry.terms?.pounds_per_case,
    price_per_pound: entry.terms?.price_per_pound,
    case_discount: entry.terms.map(terms => terms.case_discount()),
    pounds: entry.pounds,
    discount: entry.discount,
    balance: entry.balance,
  }

  match entry.event.what {
    :donated(donation) => StoredEntry { ..common, donation_id: donation.id }
    :transferred(transfer) => StoredEntry { ..common, transfer_id: transfer.id }
    :received(delivery) => StoredEntry {
      ..common,
      line_id: delivery.line_id,
      cases: delivery.cases,
    }
    :returned(back) => StoredEntry {
      ..common,
      line_id: back.line_id,
      return_id: back.id,
      cases: -back.cases,
    }
  }
}

pub fn entries_of(key: BalanceKey) -> sql.Rows<access.Entries> {
  access.entries()
    .where("processor_id = {key.processor_id} and ingredient_id = {key.ingredient_id}")
}

// Where a statement starts again: the position of its next entry, and the balance before that.
data Start { key: BalanceKey, position: Int, pounds: Pounds }

fn load_start(edit tx: Tx, key: BalanceKey, from: Date) -> Start {
  last = tx.one<StoredEntry>("""
    select * from {entries_of(key)} where day < {from} order by day desc, position desc limit 1
    """)
  Start { key, position: (last?.position else 0) + 1, pounds: last?.balance else 0 }
}

// Ends a statement with those of the entries that are its own.
fn save_statement(edit tx: Tx, turn: Turn, start: Start, entries: [Entry]) {
  (key, first_position) = (start.key, start.position)
  var wanted = List<StoredEntry>()
  for entry in entries {
    if entry.processor_id == key.processor_id {
      wanted.push(to_stored(entry, first_position + wanted.size))
    }
  }

  // Most changes only add to the end, so the entries that are already right stay.
  stored = tx.all<StoredEntry>(
    "select * from {entries_of(key)} where position >= {first_position} order by position"
  )
  var kept = 0
  while kept < min(stored.size, wanted.size) and stored[kept] == wanted[kept] { kept += 1 }

  tx.execute("""
    delete from {turn.entries()}
    where processor_id = {key.processor_id} and ingredient_id = {key.ingredient_id}
      and position >= {first_position + kept}
    """)
  _ = tx.insert_all(turn.entries(), wanted[kept..].map(entry => EntryRow { key, entry }))
}

data LotRow is Row {
  line_id: Int,
  pounds_per_case: CaseWeight?,
  price_per_pound: Price?,
  cases: CasesOrZero,
  pounds: Pounds,
}

// Returns what the lines that these events return cases from carried, just before this day.
fn load_lots(edit tx: Tx, ingredient_id: Int, from: Date, events: [Event]) -> Map<Int, Lot> {
  line_ids =
    events.filter_map(event => if event.what is :returned(back) { back.line_id } else { none })
  rows = tx.all<LotRow>("""
    select line_id, pounds_per_case, price_per_pound, sum(cases)::bigint as cases,
      -sum(pounds) as pounds
    from {access.entries()}
    where ingredient_id = {ingredient_id} and day < {from} and line_id = any({line_ids})
    group by line_id, pounds_per_case, price_per_pound
    """)
  Map.of(rows, found => {
    terms = Terms {
      pounds_per_case: found.pounds_per_case else panic("a line's entries have its terms"),
      price_per_pound: found.price_per_pound else panic("a line's entries have its terms"),
    }

    (found.line_id, Lot { terms, cases: found.cases, pounds: found.pounds })
  })
}
