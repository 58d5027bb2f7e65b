// Shares what each match is missing now among the claims that have asked for it. No share is
// stored, so none can be out of date after a correction.
import format
import json { Json }
import sql { Row, Rows }
import ./access { OfficeReading }
import ./amounts { Usd }
import ./matching { Match }

data Asked is Row {
  id: Int,
  claim_id: Int,
  distributor_id: Int,
  ticket: Text,
  product_id: Int,
  unpaid: Usd,
}

fn asked(reader: OfficeReading) -> Rows<Asked> {
  "select *, amount as unpaid from {access.claim_lines(reader)}"
}

// A line's share, given what its match is `missing`, and what's `unpaid` on that match's lines.
// Claims take turns to be entered, so their ids are in that order.
const share: Sql = """
  greatest(0, least(unpaid, missing + unpaid - sum(unpaid) over (
    partition by distributor_id, ticket, product_id order by claim_id
  )))
  """

// The amounts add up to what the match is missing. `claimed` is what's open.
pub data ClaimedMatch is Json, Row { found: format.Flat<Match>, unclaimed: Usd, claimed: Usd }

// Most matches are missing nothing, so their claims aren't looked up.
pub fn claimed_matches(reader: OfficeReading) -> Rows<ClaimedMatch> {
  """
    select matched.*, missing - claimed as unclaimed, claimed
    from {matching.matches(reader)} matched
    cross join lateral (
      select coalesce(sum(share), 0) as claimed
      from (
        select {share} as share
        from (
          select line.*, matched.missing from {asked(reader)} line
          where matched.missing > 0 and line.distributor_id = matched.distributor_id
            and line.ticket = matched.ticket and line.product_id = matched.product_id
        ) asking
      ) shared
    ) taken
    """
}
