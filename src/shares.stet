// Shares what each match is missing now among the claims that have asked for it. No share is
// stored, so none can be out of date after a correction.
import format
import json { Json }
import sql { Row, Rows }
import server/db { Tx }
import ./access { OfficeReading }
import ./amounts { Usd }
import ./matching { Match }
import ./planner { Tuned, TunedForLists }

data Asked is Row {
  id: Int,
  claim_id: Int,
  distributor_id: Int,
  ticket: Text,
  product_id: Int,
  amount: Usd,
  unpaid: Usd,
  is_written_off: Bool,
}

fn asked(reader: OfficeReading) -> Rows<Asked> {
  """
    select claim_line.*, amount - paid as unpaid, write_off.claim_id is not null as is_written_off
    from {access.claim_lines(reader)}
    left join {access.write_offs(reader)} on write_off.claim_id = claim_line.claim_id
    cross join lateral (
      select coalesce(sum(discount), 0) as paid from {access.invoice_lines(reader)}
      where claim_line_id = claim_line.id
    ) payments
    """
}

// A line's share, given what its match is `missing`, and what's `unpaid` on that match's lines.
// Claims take turns to be entered, so their ids are in that order.
const share: Sql = """
  greatest(0, least(unpaid, missing + unpaid - sum(unpaid) over (
    partition by distributor_id, ticket, product_id order by claim_id
  )))
  """

// The amounts add up to what the match is missing. `claimed` is what's open.
pub data ClaimedMatch is Json, Row {
  found: format.Flat<Match>,
  unclaimed: Usd,
  claimed: Usd,
  written_off: Usd,
}

// Most matches are missing nothing, so their claims aren't looked up.
pub fn claimed_matches(reader: OfficeReading, tuned: Tuned) -> Rows<ClaimedMatch> {
  """
    select matched.*, missing - claimed - written_off as unclaimed, claimed, written_off
    from {matching.matches(reader, tuned)} matched
    cross join lateral (
      select coalesce(sum(share) filter (where not is_written_off), 0) as claimed,
        coalesce(sum(share) filter (where is_written_off), 0) as written_off
      from (
        select is_written_off, {share} as share
        from (
          select line.*, matched.missing from {asked(reader)} line
          where matched.missing > 0 and line.distributor_id = matched.distributor_id
            and line.ticket = matched.ticket and line.product_id = matched.product_id
        ) asking
      ) shared
    ) taken
    """
}

// What has become of an amount that was claimed. The other parts add up to it.
pub data Split is Json, Row { amount: Usd, paid: Usd, open: Usd, written_off: Usd, cleared: Usd }

pub data LineSplit is Row { id: Int, claim_id: Int, split: Split }

// The lines of these claims. It reads their tickets first, and matches only those, so a claim costs
// no more to read as the history grows. A line's match may be gone.
//
// As in matching.stet, rows are brought together by sorting. Matching the tickets one by one took
// twenty times as long whenever Postgres's statistics were out of date.
pub fn lines(
  edit tx: Tx,
  reader: OfficeReading,
  for_lists: TunedForLists,
  claim_ids: [Int],
) -> Rows<LineSplit> {
  tickets = tx.all<Text>(
    "select distinct ticket from {access.claim_lines(reader)} where claim_id = any({claim_ids})"
  )
  """
    select id, claim_id, amount, amount - unpaid as paid, unpaid - share as cleared,
      case when is_written_off then 0 else share end as open,
      case when is_written_off then share else 0 end as written_off
    from (
      select *, {share} as share
      from (
        select *, sum(shortfall) over (partition by distributor_id, ticket, product_id) as missing
        from (
          select id, claim_id, distributor_id, ticket, product_id, amount, unpaid, is_written_off,
            0 as shortfall
          from {asked(reader)} line
          union all
          select null, null, distributor_id, ticket, product_id, 0, 0, false, missing
          from {matching.matches(reader, for_lists.tuned)} matched
        ) listed
        where ticket = any({tickets})
      ) asking
    ) shared
    where claim_id = any({claim_ids})
    """
}
