// The district's balance of one ingredient with one processor, and how each event moves it.
import time { Date }
import ./agreement { Agreements }
import ./amounts { Cases, DonatedWeight, Pounds, Usd }
import ./lot { Lot, Terms }

pub data Donation { id: Int, ingredient_id: Int, pounds: DonatedWeight }
pub data Delivery { line_id: Int, product_id: Int, cases: Cases }
pub data Return { id: Int, line_id: Int, cases: Cases }

pub type Happening = donated(Donation) | received(Delivery) | returned(Return)
pub data Event { day: Date, what: Happening }

// One line of a balance's statement. `pounds` is what it adds to the balance, and `discount` is
// what it adds to the discounts that the district has earned.
pub data Entry { event: Event, terms: Terms?, pounds: Pounds, discount: Usd, balance: Pounds }

// `lots` has what each receipt line's cases still carry, by the line's id.
pub type Balance {
  pub readonly ingredient_id: Int,
  pub readonly pounds: Pounds,
  pub readonly lots: Map<Int, Lot>,
}
  claim @pounds >= 0

// `lots` only needs the earlier lines that the events to come will return cases from.
pub fn Balance.new(ingredient_id: Int, pounds: Pounds, take lots: Map<Int, Lot>) -> Balance {
  require pounds >= 0

  Balance { ingredient_id, pounds, lots }
}

// The weight that's still with the processor, plus the weight that's been credited.
spec fn Balance.accounted_for(self) -> Int {
  @pounds.units + @lots.values().sum(each => each.pounds.units)
}

// Returns none if the event has nothing to do with this ingredient.
fn Balance.post(edit self, event: Event, agreements: Agreements) -> Entry? {
  claim @ingredient_id == old @ingredient_id
  claim if result is some(entry) {
    entry.event == event and entry.balance == @pounds and @pounds == old @pounds + entry.pounds
  } else {
    identical(self, old self)
  }

  // Only a donation makes weight, and nothing loses any.
  claim @accounted_for() - (old self).accounted_for() == match event.what {
    :donated(donation) if donation.ingredient_id == @ingredient_id => donation.pounds.units
    else => 0
  }

  // A delivery is credited if its product contains the ingredient, and as fully as can be.
  claim if event.what is :received(delivery) {
    if agreements.terms(delivery.product_id, @ingredient_id, event.day) is some(terms) {
      result is some(entry)
        and @lots.get(delivery.line_id) is some(drawn)
        and drawn == Lot.drawn(terms, delivery.cases, old @pounds)
        and entry.pounds == -drawn.pounds
        and entry.discount == drawn.discount()
    } else {
      result is none
    }
  }

  // A return gives back what the line's last cases carried, whatever has been agreed since.
  claim if event.what is :returned(back) and (old @lots).get(back.line_id) is some(before) {
    result is some(entry)
      and @lots.get(back.line_id) == some(before.without(back.cases))
      and entry.pounds.units == before.weight_of_cases(before.cases - back.cases, before.cases)
      and -entry.discount.units == before.cents_of_cases(before.cases - back.cases, before.cases)
  }

  // Other lines keep what they carry.
  claim every id: Int {
    is_about_line(event, id) or @lots.get(id) == (old @lots).get(id)
  }

  claim if result is some(entry) and (entry.discount > 0 or entry.pounds < 0) {
    is_earning(event, @ingredient_id, agreements)
  }

  match event.what {
    :donated(donation) => {
      if donation.ingredient_id != @ingredient_id { return none }
      @pounds += donation.pounds
      Entry { event, terms: none, pounds: donation.pounds, discount: 0, balance: @pounds }
    }
    :received(delivery) => {
      terms = try agreements.terms(delivery.product_id, @ingredient_id, event.day)
      if @lots.has(delivery.line_id) { panic("a line is received once") }
      drawn = Lot.drawn(terms, delivery.cases, @pounds)
      @lots[delivery.line_id] = drawn
      @pounds -= drawn.pounds
      Entry { event, terms, pounds: -drawn.pounds, discount: drawn.discount(), balance: @pounds }
    }
    :returned(back) => {
      before = try @lots.get(back.line_id)
      after = before.without(back.cases)
      pounds = before.pounds - after.pounds
      discount = after.discount() - before.discount()
      @lots[back.line_id] = after
      @pounds += pounds
      Entry { event, terms: after.terms, pounds, discount, balance: @pounds }
    }
  }
}

spec fn is_about_line(event: Event, line_id: Int) -> Bool {
  match event.what {
    :donated(_) => false
    :received(delivery) => delivery.line_id == line_id
    :returned(back) => back.line_id == line_id
  }
}

// Whether this is the receipt of a product that contains the ingredient.
spec fn is_earning(event: Event, ingredient_id: Int, agreements: Agreements) -> Bool {
  event.what is :received(delivery)
    and agreements.terms(delivery.product_id, ingredient_id, event.day) is not none
}

// Returns the statement that follows from these events, taken in the order given.
pub fn replay(opening: Balance, events: [Event], agreements: Agreements) -> List<Entry> {
  // The balance is never overdrawn, and is always the sum of what came before.
  claim every entry in result { entry.balance >= 0 }
  claim every at, entry in result {
    entry.balance == entry.pounds + if at == 0 { opening.pounds } else { result[at - 1].balance }
  }

  // Nothing earns a discount or uses weight but a case that arrived and contains the ingredient.
  claim every entry in result { events.has(entry.event) }
  claim every entry in result {
    if entry.discount > 0 or entry.pounds < 0 {
      is_earning(entry.event, opening.ingredient_id, agreements)
    }
  }

  // No such delivery is left out.
  claim every event in events {
    if is_earning(event, opening.ingredient_id, agreements) {
      any entry in result { entry.event == event }
    }
  }

  var balance = copy opening, entries = List<Entry>()
  for event in events {
    if balance.post(event, agreements) is some(entry) { entries.push(entry) }
  }

  entries
}
