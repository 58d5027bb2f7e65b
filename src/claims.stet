// What the office has asked distributors to make good.
import json { Json }
import server/db { Tx }
import server/http { Created }
import server/verbs { Verbs }
import ./access { Office }
import ./catalog
import ./matching { Scope }
import ./wire { Added, Day, Reference }

pub fn add_routes(edit router: access.Router) {
  router.change("POST /claims", add_claim)
  router.change("DELETE /claims/:id", delete_claim)
}

data NewClaim is Json {
  distributor_id: Int,
  number: Reference,
  claimed_on: Day,
  processor_id: Int? = none,
  ticket: Reference? = none,
  from: Day? = none,
  to: Day? = none,
}

fn NewClaim.scope(self) -> Scope {
  Scope {
    distributor_id: @distributor_id,
    processor_id: @processor_id,
    ticket: @ticket,
    from: @from,
    to: @to,
  }
}

fn add_claim(office: Office, edit tx: Tx, new: NewClaim) -> Created<Added> {
  wire.check_has_begun(new.claimed_on)
  catalog.check_distributor(edit tx, new.distributor_id)
  added = tx.execute_one<Added>("""
    insert into {office.claims()} (distributor_id, number, claimed_on)
    values ({new.distributor_id}, {wire.canonical(new.number)}, {new.claimed_on})
    on conflict do nothing returning id
    """)
    else fail wire.already_recorded()

  reader = office.reader()
  matching.skip_compiling(edit tx)
  tx.execute("""
    insert into {office.claim_lines()}
      (claim_id, distributor_id, ticket, day, product_id, amount, invoices)
    select {added.id}, distributor_id, ticket, day, product_id, unclaimed, array(
      select number from {access.invoices(reader)}
      where invoice.distributor_id = chosen.distributor_id and invoice.id in (
        select invoice_id from {access.invoice_lines(reader)}
        where invoice_line.ticket = chosen.ticket and invoice_line.product_id = chosen.product_id)
      order by invoice.id)
    from {matching.matches_in(reader, new.scope())} chosen
    where unclaimed > 0 order by day, ticket, product_id
    """)
  line =
    tx.one<Int>("select id from {access.claim_lines(reader)} where claim_id = {added.id} limit 1")
  wire.check(line is not none, "There's nothing to claim.", "nothing_to_claim")
  Created(added)
}

// This is for a claim that was entered by mistake.
fn delete_claim(office: Office, edit tx: Tx, id: Int) {
  tx.must_change("delete from {office.claims()} where id = {id}")
}
