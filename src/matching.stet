// The matching rule: sets what the kitchens received beside what the distributors billed.
import json { Json }
import sql { Row, Rows }
import time { Date }
import ./access { OfficeReading }
import ./amounts { Usd }
import ./planner { Tuned }

// One product on one delivery ticket, by every receipt, return and invoice that names it.
pub data Match is Json, Row {
  day: Date,  // That of the ticket's receipt, or if it has none, the first invoice's.
  distributor_id: Int,
  distributor: Text,
  ticket: Text,
  receipt_id: Int?,
  processor_id: Int,
  product_id: Int,
  product: Text,
  received_cases: Int,
  returned_cases: Int,
  billed_cases: Int,
  // Substitutes that were billed under the code of the product that they replaced.
  misbilled_cases: Int,
  unbilled_cases: Int,
  overbilled_cases: Int,
  earned: Usd,  // The discount that the kept cases carry.
  owed: Usd,    // The part of that which the billed cases carry.
  given: Usd,
  missing: Usd,
  excess: Usd,
}

// What one line of a receipt, a return or an invoice says about a product on a ticket.
data Paper is Row {
  distributor_id: Int,
  ticket: Text,
  product_id: Int,
  receipt_id: Int?,
  received_on: Date?,
  invoiced_on: Date?,
  received: Int,
  returned: Int,
  billed: Int,
  given: Usd,
}

fn papers(reader: OfficeReading) -> Rows<Paper> {
  """
    select distributor_id, ticket, product_id, receipt_id, received_on, null::date as invoiced_on,
      cases as received, 0 as returned, 0 as billed, 0 as given
    from {access.receipts()} join {access.receipt_lines()} on receipt_id = receipt.id
    union all
    select distributor_id, ticket, product_id, receipt_id, received_on, null,
      0, case_return.cases, 0, 0
    from {access.receipts()} join {access.receipt_lines()} on receipt_id = receipt.id
    join {access.returns()} on line_id = receipt_line.id
    union all
    select distributor_id, ticket, product_id, receipt.id, received_on, invoiced_on,
      0, 0, cases, discount
    from {access.invoices(reader)} join {access.invoice_lines(reader)} on invoice_id = invoice.id
    left join {access.receipts()} using (distributor_id, ticket)
    """
}

// The cases of a product that came in place of another.
data Swap is Row {
  distributor_id: Int,
  ticket: Text,
  product_id: Int,
  ordered_product_id: Int,
  first_line: Int,
  cases: Int,
}

fn swaps() -> Rows<Swap> {
  """
    select distributor_id, ticket, product_id, ordered_product_id,
      min(receipt_line.id) as first_line, sum(cases)::bigint as cases
    from {access.receipts()} join {access.receipt_lines()} on receipt_id = receipt.id
    where product_id <> ordered_product_id
    group by distributor_id, ticket, product_id, ordered_product_id
    """
}

// A product whose kept cases and billed cases differ.
data Difference is Row {
  distributor_id: Int,
  ticket: Text,
  product_id: Int,
  not_billed: Int,
  // How many more were billed than arrived, leaving out returns that a credit memo has taken back.
  spare: Int,
}

fn differences(reader: OfficeReading) -> Rows<Difference> {
  """
    select distributor_id, ticket, product_id,
      greatest(sum(received - returned - billed), 0)::bigint as not_billed,
      greatest(sum(billed - received) + least(sum(returned), sum(greatest(-billed, 0))), 0)::bigint
        as spare
    from {papers(reader)} paper
    group by distributor_id, ticket, product_id having sum(received - returned - billed) <> 0
    """
}

data StandIn is Row { distributor_id: Int, ticket: Text, product_id: Int, cases: Int }

// For each substitute, how many of its cases the ticket's invoices may have billed as the product
// that was ordered. Each of that product's spare cases counts for one substitute. They go first to
// a product that replaced fewer others, since fewer codes could have billed it, and then in the
// order of the lines.
//
// This and `tallies` bring a ticket's rows together by sorting, and never by a join. Postgres
// expects a ticket to be small, so it would work out one side again for each row of the other. So
// the differences are listed beside the swaps, and the windows give each swap the `not_billed` of
// the product that arrived, and the `spare` of the one that was ordered.
fn stand_ins(reader: OfficeReading) -> Rows<StandIn> {
  """
    select distributor_id, ticket, product_id,
      greatest(0, least(wanted, spare + wanted - sum(wanted) over (
        partition by distributor_id, ticket, ordered_product_id order by codes, first_line
      )))::bigint as cases
    from (
      select distributor_id, ticket, product_id, ordered_product_id, first_line,
        count(first_line) over arrived as codes,
        least(cases, max(not_billed) over arrived) as wanted, max(spare) over ordered as spare
      from (
        select *, 0::bigint as not_billed, 0::bigint as spare from {swaps()} swap
        union all
        select distributor_id, ticket, product_id, product_id, null, 0, not_billed, spare
        from {differences(reader)} difference
      ) listed
      window arrived as (partition by distributor_id, ticket, product_id),
        ordered as (partition by distributor_id, ticket, ordered_product_id)
    ) swap
    where wanted > 0 and spare > 0
    """
}

data Tally is Row {
  day: Date,
  distributor_id: Int,
  ticket: Text,
  product_id: Int,
  receipt_id: Int?,
  received_cases: Int,
  returned_cases: Int,
  billed_cases: Int,
  misbilled_cases: Int,
  given: Usd,
}

fn tallies(reader: OfficeReading) -> Rows<Tally> {
  """
    select coalesce(min(received_on), min(invoiced_on)) as day, distributor_id, ticket, product_id,
      min(receipt_id) as receipt_id, sum(received)::bigint as received_cases,
      sum(returned)::bigint as returned_cases, sum(billed)::bigint as billed_cases,
      least(sum(stand_in), greatest(sum(received - returned - billed), 0))::bigint as misbilled_cases,
      sum(given) as given
    from (
      select *, 0 as stand_in from {papers(reader)} paper
      union all
      select distributor_id, ticket, product_id, null, null, null, 0, 0, 0, 0, cases
      from {stand_ins(reader)} stand_in
    ) counted
    group by distributor_id, ticket, product_id
    """
}

// A case that hasn't been billed yet isn't missing its discount. The first cases of a line are the
// fully credited ones, so for each ingredient the billed cases carry their full discount, up to
// what was earned.
//
// If a credit memo is entered before its invoice, the billed cases are negative. So is `owed`, by
// what the memo took back, up to those cases' full discount.
pub fn matches(reader: OfficeReading, _: Tuned) -> Rows<Match> {
  """
    select tally.*, distributor.name as distributor, processor_id, product.name as product,
      greatest(received_cases - returned_cases - billed_cases - misbilled_cases, 0) as unbilled_cases,
      greatest(billed_cases - received_cases + returned_cases, 0) as overbilled_cases,
      earned, owed, greatest(owed - given, 0) as missing, greatest(given - owed, 0) as excess
    from {tallies(reader)} tally
    join {access.distributors()} on distributor.id = distributor_id
    join {access.products()} on product.id = product_id
    cross join lateral (
      select coalesce(sum(earned), 0) as earned, greatest(least(tally.given, 0), coalesce(sum(
        least(earned, (tally.billed_cases + tally.misbilled_cases) * case_discount)), 0)) as owed
      from (
        select sum(discount) as earned, max(case_discount) as case_discount
        from {access.receipt_lines()} join {access.entries()} on line_id = receipt_line.id
        where receipt_line.receipt_id = tally.receipt_id
          and receipt_line.product_id = tally.product_id
        group by ingredient_id
      ) by_ingredient
    ) credit
    """
}
