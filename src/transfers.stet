// Donated weight that the state has moved from one processor to another.
import error
import json { Json }
import sql { Row, Rows }
import time { Date }
import server/db { Page, Tx }
import server/http { Created }
import server/row
import server/verbs { Verbs }
import ./access { Office, OfficeReading }
import ./amounts { DonatedWeight, Pounds }
import ./catalog
import ./ledger
import ./refusals
import ./spelling
import ./wire { Added, Day, Paging, Reference }

pub fn add_routes(edit router: access.Router) {
  router.read("GET /transfers", list_transfers)
  router.change("POST /transfers", add_transfer)
  router.change("DELETE /transfers/:id", delete_transfer)
}

// `pounds` is what the notice says. `moved_pounds` is less if the balance had less on that day.
data Transfer is Json, Row {
  id: Int,
  from_processor_id: Int,
  to_processor_id: Int,
  ingredient_id: Int,
  number: Text,
  moved_on: Date,
  pounds: Pounds,
  moved_pounds: Pounds,
}

fn with_moved_pounds() -> Rows<Transfer> {
  """
    select transfer.*, entry.pounds as moved_pounds from {access.transfers()}
    join {access.entries()} on transfer_id = transfer.id and processor_id = to_processor_id
    """
}

fn list_transfers(_: OfficeReading, paging: Paging) -> Page<Transfer> {
  db.page<Transfer>(with_moved_pounds(), "id", paging.page())
}

data NewTransfer is Json {
  from_processor_id: Int,
  to_processor_id: Int,
  ingredient_id: Int,
  number: Reference,
  moved_on: Day,
  pounds: DonatedWeight,
}

data Moved is Json, Row { id: Int, moved_pounds: Pounds }

// It's recorded even if the balance is too small, since a donation may not have been typed in yet.
fn add_transfer(office: Office, edit tx: Tx, new: NewTransfer) -> Created<Moved> {
  processor_ids = [new.from_processor_id, new.to_processor_id]
  refusals.check_has_begun(new.moved_on)
  refusals.check(
    new.from_processor_id != new.to_processor_id,
    "A transfer needs two different processors.",
    "same_processor",
  )
  for id in processor_ids { catalog.check_processor(edit tx, id) }
  catalog.check_ingredients(edit tx, [new.ingredient_id])

  added = tx.execute_one<Added>("""
    insert into {office.transfers()}
      (from_processor_id, to_processor_id, ingredient_id, number, moved_on, pounds)
    values ({new.from_processor_id}, {new.to_processor_id}, {new.ingredient_id},
      {spelling.to_record(new.number)}, {new.moved_on}, {new.pounds})
    on conflict do nothing returning id
    """)
    else fail refusals.already_recorded()
  ledger.settle(edit tx, office.turn, processor_ids, new.moved_on)
  Created(row.required(tx.find<Moved>(with_moved_pounds(), added.id)))
}

fn delete_transfer(office: Office, edit tx: Tx, id: Int) {
  gone = error.found(tx.find<Transfer>(with_moved_pounds(), id))
  tx.must_change("delete from {office.transfers()} where id = {id}")
  ledger.settle(edit tx, office.turn, [gone.from_processor_id, gone.to_processor_id], gone.moved_on)
}
