// The donated ingredients that have been sent to processors for the district.
import error
import json { Json }
import sql { Row }
import time { Date }
import server/db { Page, Tx }
import server/http { Created }
import server/verbs { Verbs }
import ./access { Office, OfficeReading }
import ./amounts { DonatedWeight, Pounds }
import ./catalog
import ./ledger
import ./refusals
import ./spelling
import ./wire { Added, Day, Paging, Reference }

pub fn add_routes(edit router: access.Router) {
  router.read("GET /donations", list_donations)
  router.change("POST /donations", add_donation)
  router.change("DELETE /donations/:id", delete_donation)
}

data Donation is Json, Row {
  id: Int,
  processor_id: Int,
  ingredient_id: Int,
  number: Text,
  donated_on: Date,
  pounds: Pounds,
}

fn list_donations(_: OfficeReading, paging: Paging) -> Page<Donation> {
  db.page<Donation>(access.donations(), "id", paging.page())
}

data NewDonation is Json {
  processor_id: Int,
  ingredient_id: Int,
  number: Reference,
  donated_on: Day,
  pounds: DonatedWeight,
}

fn add_donation(office: Office, edit tx: Tx, new: NewDonation) -> Created<Added> {
  refusals.check_has_begun(new.donated_on)
  catalog.check_processor(edit tx, new.processor_id)
  catalog.check_ingredients(edit tx, [new.ingredient_id])

  added = tx.execute_one<Added>("""
    insert into {office.donations()} (processor_id, ingredient_id, number, donated_on, pounds)
    values ({new.processor_id}, {new.ingredient_id}, {spelling.to_record(new.number)},
      {new.donated_on}, {new.pounds})
    on conflict do nothing returning id
    """)
    else fail refusals.already_recorded()
  ledger.settle(edit tx, office.turn, [new.processor_id], new.donated_on)
  Created(added)
}

fn delete_donation(office: Office, edit tx: Tx, id: Int) {
  donation = error.found(tx.find<Donation>(access.donations(), id))
  tx.delete(office.donations(), donation)
  ledger.settle(edit tx, office.turn, [donation.processor_id], donation.donated_on)
}
