// Cases that went back to the distributor.
import error
import json { Json }
import sql { Row }
import time { Date }
import server/db { Tx }
import server/http { Created }
import server/row
import server/verbs { Verbs }
import ./access { Kitchen, Office }
import ./amounts { Cases }
import ./ledger
import ./refusals
import ./spelling
import ./wire { Added, Day, Reference }

pub fn add_routes(edit router: access.Router) {
  router.change("POST /returns", add_return)
  router.change("DELETE /returns/:id", delete_return)
}

pub data Return is Json, Row {
  id: Int,
  line_id: Int,
  number: Text,
  returned_on: Date,
  cases: Int,
  recorded_by: Int,
}

pub fn of_lines(edit tx: Tx, line_ids: [Int]) -> List<Return> {
  tx.all<Return>("select * from {access.returns()} where line_id = any({line_ids}) order by id")
}

data ReceivedLine is Row { received_on: Date, cases: Int, processor_id: Int }

fn find_line(edit tx: Tx, line_id: Int) -> ReceivedLine? {
  tx.one<ReceivedLine>("""
    select received_on, cases, processor_id from {access.receipt_lines()}
    join {access.receipts()} on receipt.id = receipt_id
    join {access.products()} on product.id = product_id
    where receipt_line.id = {line_id}
    """)
}

// `number` is the pickup slip's.
data NewReturn is Json { line_id: Int, number: Reference, returned_on: Day, cases: Cases }

fn add_return(kitchen: Kitchen, edit tx: Tx, new: NewReturn) -> Created<Added> {
  refusals.check_has_begun(new.returned_on)
  line = find_line(edit tx, new.line_id)
    else fail error.new(422, "There's no such receipt line.", "unknown_line")
  refusals.check(
    new.returned_on >= line.received_on,
    "The cases hadn't arrived by that day.",
    "before_receipt",
  )

  number = spelling.to_record(new.number)
  earlier = of_lines(edit tx, [new.line_id])
  if earlier.any(other => other.number == number) { fail refusals.already_recorded() }
  if earlier.sum(other => other.cases) + new.cases > line.cases {
    fail error.conflict("That's more cases than the kitchen has left.", code: "too_many_cases")
  }

  added = row.required(tx.execute_one<Added>("""
    insert into {kitchen.returns()} (line_id, number, returned_on, cases, recorded_by)
    values ({new.line_id}, {number}, {new.returned_on}, {new.cases}, {kitchen.account_id})
    returning id
    """))
  ledger.settle(edit tx, kitchen.turn, [line.processor_id], new.returned_on)
  Created(added)
}

// This is for a return that was entered by mistake.
fn delete_return(office: Office, edit tx: Tx, id: Int) {
  found = error.found(tx.find<Return>(access.returns(), id))
  line = row.required(find_line(edit tx, found.line_id))
  tx.delete(office.returns(), found)
  ledger.settle(edit tx, office.turn, [line.processor_id], found.returned_on)
}
