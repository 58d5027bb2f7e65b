// What the cases on one line of a receipt carry, of one donated ingredient.
import ./amounts { CaseWeight, Cases, CasesOrZero, Pounds, Price, Usd }

// What a processor has agreed to, for one ingredient of one product.
pub data Terms { pounds_per_case: CaseWeight, price_per_pound: Price }

type WeightInCase = Pounds where 0 <= it <= 1_000

// A weight times a price has eight places, and a cent has two.
const units_per_cent = 1_000_000

// The discount on one case that's credited with this weight, to the nearest cent.
fn Terms.value_of(self, pounds: WeightInCase) -> Usd {
  spec exact = pounds.units * @price_per_pound.units
  claim -500_000 < result.units * 1_000_000 - exact <= 500_000

  Usd.units((pounds.units * @price_per_pound.units + units_per_cent / 2) / units_per_cent)
}

pub fn Terms.case_discount(self) -> Usd { @value_of(@pounds_per_case) }

// The cases are credited in order. So the first ones carry the agreed weight, one may carry what
// was left of the balance, and any after that carry nothing.
pub data Lot { terms: Terms, cases: CasesOrZero, pounds: Pounds }
  where 0 <= @pounds.units <= @cases * @terms.pounds_per_case.units

// Credits as much of the cases' agreed weight as is available.
pub fn Lot.drawn(terms: Terms, cases: CasesOrZero, available: Pounds) -> Lot {
  require available >= 0
  claim result.terms == terms and result.cases == cases
  claim result.pounds.units == min(cases * terms.pounds_per_case.units, available.units)

  Lot { terms, cases, pounds: min(terms.pounds_per_case * cases, available) }
}

// The weight that one case carries. The first case's number is 0.
pub spec fn Lot.weight_of_case(self, number: Int) -> Int {
  per_case = @terms.pounds_per_case.units
  max(0, min(per_case, @pounds.units - number * per_case))
}

// The discount that one case carries, in cents.
pub spec fn Lot.cents_of_case(self, number: Int) -> Int {
  (@weight_of_case(number) * @terms.price_per_pound.units + 500_000) / 1_000_000
}

// The weight and the discount of the cases from number `first` up to `end`, one case at a time.
pub spec fn Lot.weight_of_cases(self, first: Int, end: Int) -> Int {
  if end <= first { 0 } else { @weight_of_case(first) + @weight_of_cases(first + 1, end) }
}

pub spec fn Lot.cents_of_cases(self, first: Int, end: Int) -> Int {
  claim result >= 0

  if end <= first { 0 } else { @cents_of_case(first) + @cents_of_cases(first + 1, end) }
}

// The discount on cases that share this weight, filled in order, in cents.
spec fn Terms.cents_for(self, weight: Int) -> Int {
  (per_case, price) = (@pounds_per_case.units, @price_per_pound.units)
  (weight / per_case) * ((per_case * price + 500_000) / 1_000_000)
    + ((weight % per_case) * price + 500_000) / 1_000_000
}

spec fn Lot.weight_of_first(self, count: Int) -> Int {
  min(count * @terms.pounds_per_case.units, @pounds.units)
}

proof fn one_more_case(lot: Lot, number: Int) {
  require number >= 0

  spec (before, after) = (lot.weight_of_first(number), lot.weight_of_first(number + 1))
  claim after - before == lot.weight_of_case(number)
  claim lot.terms.cents_for(after) - lot.terms.cents_for(before) == lot.cents_of_case(number)
}

// The code works on a whole lot at once. This shows that it agrees with adding up the cases.
proof fn cases_add_up(lot: Lot, first: Int, end: Int) {
  require 0 <= first <= end

  spec (before, after) = (lot.weight_of_first(first), lot.weight_of_first(end))
  claim lot.weight_of_cases(first, end) == after - before
  claim lot.cents_of_cases(first, end) == lot.terms.cents_for(after) - lot.terms.cents_for(before)

  if first < end {
    one_more_case(lot, first)
    cases_add_up(lot, first + 1, end)
  }
}

pub fn Lot.discount(self) -> Usd {
  claim result.units == @cents_of_cases(0, @cases)
  claim result.units == @terms.cents_for(@pounds.units)
  claim result >= 0
  claim if @pounds == 0 { result == 0 }

  proof cases_add_up(self, 0, @cases)
  per_case = @terms.pounds_per_case.units
  full_cases = @pounds.units / per_case
  @terms.case_discount() * full_cases + @terms.value_of(Pounds.units(@pounds.units % per_case))
}

// Returns the lot without its last `returned` cases.
pub fn Lot.without(self, returned: Cases) -> Lot {
  require returned <= @cases
  spec kept = @cases - returned
  claim result.terms == @terms and result.cases == kept

  // What leaves is exactly what those cases carried.
  claim @pounds.units - result.pounds.units == @weight_of_cases(kept, @cases)
  claim @discount().units - result.discount().units == @cents_of_cases(kept, @cases)

  // The cases that stay keep what they had.
  claim every number in 0..kept { result.weight_of_case(number) == @weight_of_case(number) }

  proof cases_add_up(self, kept, @cases)
  Lot.drawn(@terms, @cases - returned, @pounds)
}

// Whether these are the first cases of another lot, and still carry what they did in it.
pub spec fn Lot.is_start_of(self, whole: Lot) -> Bool {
  @terms == whole.terms and @cases <= whole.cases and @pounds.units == whole.weight_of_first(@cases)
}

// Earlier returns make no difference to what the remaining cases carry.
pub proof fn start_carries_the_same(start: Lot, whole: Lot, first: Int, end: Int) {
  require start.is_start_of(whole), 0 <= first <= end <= start.cases

  claim start.weight_of_cases(first, end) == whole.weight_of_cases(first, end)
  claim start.cents_of_cases(first, end) == whole.cents_of_cases(first, end)
}

// The first cases and the rest make up the whole lot.
pub proof fn start_and_rest(start: Lot, whole: Lot) {
  require start.is_start_of(whole)

  claim start.pounds.units + whole.weight_of_cases(start.cases, whole.cases) == whole.pounds.units
  claim start.cents_of_cases(0, start.cases) + whole.cents_of_cases(start.cases, whole.cases)
    == whole.cents_of_cases(0, whole.cases)

  cases_add_up(start, 0, start.cases)
  cases_add_up(whole, 0, whole.cases)
  cases_add_up(whole, start.cases, whole.cases)
}

// Matching relies on this to find what's owed on a line's first cases, without listing them.
pub proof fn first_cases_carry(lot: Lot, count: Int) {
  require 0 <= count <= lot.cases

  claim lot.cents_of_cases(0, count)
    == min(lot.discount().units, count * lot.terms.case_discount().units)

  cases_add_up(lot, 0, count)
  cases_add_up(lot, count, lot.cases)
}
