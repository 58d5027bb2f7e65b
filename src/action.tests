// What the office and the kitchens can do in model.tests. The ranges are small, so that actions
// often meet on one day, ticket or balance.
import ./paperwork { last_day }
import ./scene { acme, birch, cheese, chicken, metro, patty, pizza, valley }

// A third processor, which makes nothing. Transfers can pass weight through it.
pub const cedar = 3

pub type Day = Int where 1 <= it <= last_day
pub type AnyDay = Int where 1 <= it <= 7
pub type Few = Int where 1 <= it <= 4
pub type Weight = Int where 1 <= it <= 30
pub type Product = Int where pizza <= it <= patty
pub type Processor = Int where acme <= it <= birch
pub type Holder = Int where acme <= it <= cedar
pub type Distributor = Int where metro <= it <= valley
pub type Ingredient = Int where cheese <= it <= chicken
pub type Month = Int where 1 <= it <= 2

// Both of these choose among the records of one kind, and go round again if there are fewer. A
// `Pick` counts back from the latest, so that actions tend to meet on one ticket. An `Nth` counts
// on from the first, so that old orders and claims are changed too.
pub type Pick = Int where 0 <= it <= 5
pub type Nth = Int where 0 <= it <= 5

// An invoice may give no discount, and a credit memo may take back dollars with no cases.
pub type DollarsGiven = Int where 0 <= it <= 29
pub type DollarsTakenBack = Int where 1 <= it <= 30
pub type CasesTakenBack = Int where 0 <= it <= 3

// If there are more `replacements` than cases, all of them are.
pub data Arrival {
  order: Pick,
  ordered: Product,
  product: Product,
  cases: Few,
  replacements: Few? = none,
}

pub type MoreArrivals = List<Arrival> where it.size <= 3

// Which code an invoice uses for a receipt's line.
pub type Code = own | ordered | other(Product)

// How a processor's report differs from the truth on the day that it's entered.
pub type Slip =
  | honest
  | no_closing
  | omitted(Product)
  | extra_case(Product)
  | extra_pound(Product, Ingredient)
  | short_closing(Ingredient)

// Which matches a claim asks for. A ticket is the picked line's.
pub type Asking = for_all | for_ticket | for_processor(Processor) | for_days(Day, Day)

// A payment is this many quarters of what its claim has unpaid, so five is too much.
pub type Quarters = Int where 1 <= it <= 5

pub type Action =
  | donate(Day, Processor, Ingredient, Weight)
  | transfer(Day, Holder, Holder, Ingredient, Weight)
  | order(Distributor, AnyDay, Few)
  | reschedule(Nth, AnyDay)
  | close_or_reopen(Nth)
  | cancel(Pick)
  | change_terms(AnyDay, Product, Few?, Few?)
  | receive(Day, Arrival, MoreArrivals)
  | correct(Pick, Product)
  | send_back(Day, Pick, Few)
  | bill(Pick, Code, Few, DollarsGiven)
  | credit(Pick, Code, CasesTakenBack, DollarsTakenBack)
  | bill_as_ordered(Pick)
  | put_invoices_right
  | report(Processor, Month, Slip)
  | delete(Pick)
  | make_claim(Pick, Asking)
  | pay(Nth, Quarters)
  | write_off_or_undo(Nth)
  | withdraw(Pick)
