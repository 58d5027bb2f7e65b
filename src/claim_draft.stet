// Which matches a new claim takes, and which it holds back.
import sql { Row }
import time { Date }
import server/db { Tx }
import ./access { OfficeReading }
import ./amounts { Usd }
import ./match_scope { Scope }
import ./planner
import ./shares { ClaimedMatch }

// A match that has something unclaimed. It has no excess itself, so its ticket's is on some other
// product. That excess is `claimed` if the product has a line there on an earlier claim.
pub data Unclaimed is Row {
  ticket: Text,
  day: Date,
  product_id: Int,
  amount: Usd,
  has_misbilled_cases: Bool,
  ticket_has_excess: Bool,
  ticket_has_claimed_excess: Bool,
}

// An excess on the ticket may be this match's discount, under another product's code: that of its
// misbilled cases, or one that a claim got before the receipt was corrected. By naming the ticket,
// the office says to claim it anyway.
fn Unclaimed.is_held_back(self, scope: Scope) -> Bool {
  may_have_come = (@has_misbilled_cases and @ticket_has_excess) or @ticket_has_claimed_excess
  may_have_come and scope.ticket is none
}

pub data Draft { lines: List<Unclaimed>, held_back: List<ClaimedMatch> }

// The scope has to name one distributor.
pub fn draft(edit tx: Tx, reader: OfficeReading, scope: Scope) -> Draft {
  require scope.distributor_id is not none

  unclaimed = find_unclaimed(edit tx, reader, scope)
  held = unclaimed.filter(each => each.is_held_back(scope))
  Draft {
    lines: unclaimed.filter(each => not each.is_held_back(scope)),
    held_back: load_in_full(edit tx, reader, scope, held),
  }
}

// An excess may be outside the scope, so whole tickets are looked at before the scope is applied.
fn find_unclaimed(edit tx: Tx, reader: OfficeReading, scope: Scope) -> List<Unclaimed> {
  whole_tickets = match_scope.whole_tickets_in(reader, planner.tune(edit tx), scope)
  tx.all<Unclaimed>("""
    select ticket, day, product_id, unclaimed as amount, misbilled_cases > 0 as has_misbilled_cases,
      ticket_has_excess, ticket_has_claimed_excess
    from (
      select *, bool_or(excess > 0) over whole_ticket as ticket_has_excess,
        bool_or(excess > 0 and exists (
          select 1 from {access.claim_lines(reader)}
          where claim_line.distributor_id = matched.distributor_id
            and claim_line.ticket = matched.ticket and claim_line.product_id = matched.product_id
        )) over whole_ticket as ticket_has_claimed_excess
      from {whole_tickets} matched
      window whole_ticket as (partition by distributor_id, ticket)
    ) marked
    where unclaimed > 0 and {scope.condition()}
    """)
}

// A claim may have years of lines, so only the matches that its reply shows are loaded in full.
fn load_in_full(
  edit tx: Tx,
  reader: OfficeReading,
  scope: Scope,
  wanted: [Unclaimed],
) -> List<ClaimedMatch> {
  if wanted.is_empty() { return [] }
  rows = match_scope.matches_in(reader, planner.tune_for_lists(edit tx).tuned, scope)
  on_their_tickets = tx.all<ClaimedMatch>("""
    select * from {rows} matched
    where ticket = any({wanted.map(each => each.ticket)}) and unclaimed > 0
    order by day, ticket, product_id
    """)
  keys = Set.of(wanted.map(each => (each.ticket, each.product_id)))
  on_their_tickets.filter(each => keys.has((each.found.value.ticket, each.found.value.product_id)))
}
