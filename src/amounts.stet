// Weights, money and counts. All are exact. The limits are far above any real delivery, and keep
// the arithmetic in range.

pub type Pounds = Decimal(4)
pub type Usd = Decimal(2)
pub type UsdPerPound = Decimal(4)

pub type CaseWeight = Pounds where 0 < it <= 1_000
pub type Price = UsdPerPound where 0 <= it <= 1_000
pub type DonatedWeight = Pounds where 0 < it <= 100_000_000

pub const max_cases = 100_000
pub type Cases = Int where 1 <= it <= max_cases
pub type CasesOrZero = Int where 0 <= it <= max_cases

// Invoices and reports can take back what an earlier one said.
pub type SignedCases = Int where -1_000_000_000 <= it <= 1_000_000_000
pub type SignedUsd = Usd where -100_000_000_000 <= it <= 100_000_000_000
pub type SignedPounds = Pounds where -1_000_000_000 <= it <= 1_000_000_000
