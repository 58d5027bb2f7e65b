// The filters that choose matches, for a search or for a claim.
import sql { Rows }
import server/http
import ./access { OfficeReading }
import ./planner { Tuned }
import ./shares { ClaimedMatch }
import ./spelling
import ./wire { Day, Reference }

pub data Scope is http.Query {
  distributor_id: Int? = none,
  processor_id: Int? = none,
  ticket: Reference? = none,
  from: Day? = none,
  to: Day? = none,
}

// The condition for a match to be in this scope.
pub fn Scope.condition(self) -> sql.Fragment<Scope> {
  var wanted: sql.Fragment<Scope> = "true"
  if @distributor_id is some(id) { wanted = "{wanted} and distributor_id = {id}" }
  if @processor_id is some(id) { wanted = "{wanted} and processor_id = {id}" }
  if @ticket is some(ticket) {
    wanted = "{wanted} and ticket = {spelling.canonical(ticket)}"
  }

  if @from is some(day) { wanted = "{wanted} and day >= {day}" }
  if @to is some(day) { wanted = "{wanted} and day <= {day}" }
  wanted
}

pub fn matches_in(reader: OfficeReading, tuned: Tuned, scope: Scope) -> Rows<ClaimedMatch> {
  shares.claimed_matches(reader, tuned).where("{scope.condition()}")
}

// Has every match on each ticket that has one in the scope, and may have other tickets' too.
pub fn whole_tickets_in(reader: OfficeReading, tuned: Tuned, scope: Scope) -> Rows<ClaimedMatch> {
  tickets = Scope { distributor_id: scope.distributor_id, ticket: scope.ticket }
  days = Scope { from: scope.from, to: scope.to }

  // Leaving out other days saves time. But until a ticket has a receipt, each of its products has
  // its own invoice's day, so no day of such a ticket can be left out.
  matches_in(reader, tuned, tickets).where("receipt_id is null or ({days.condition()})")
}
