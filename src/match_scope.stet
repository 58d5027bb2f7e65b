// The filters that choose matches, for a search or for a claim.
import sql { Rows }
import server/http
import ./access { OfficeReading }
import ./planner { Tuned }
import ./shares { ClaimedMatch }
import ./spelling
import ./wire { Day, Reference }

pub data Scope is http.Query {
  distributor_id: Int? = none,
  processor_id: Int? = none,
  ticket: Reference? = none,
  from: Day? = none,
  to: Day? = none,
}

pub fn matches_in(reader: OfficeReading, tuned: Tuned, scope: Scope) -> Rows<ClaimedMatch> {
  var rows = shares.claimed_matches(reader, tuned)
  if scope.distributor_id is some(id) { rows = rows.where("distributor_id = {id}") }
  if scope.processor_id is some(id) { rows = rows.where("processor_id = {id}") }
  if scope.ticket is some(ticket) { rows = rows.where("ticket = {spelling.canonical(ticket)}") }
  if scope.from is some(day) { rows = rows.where("day >= {day}") }
  if scope.to is some(day) { rows = rows.where("day <= {day}") }
  rows
}
