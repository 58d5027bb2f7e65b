// The processors, distributors, ingredients and products that everything else refers to.
import error
import json { Json }
import sql { Row }
import server/db { Page, Tx }
import server/http { Created }
import server/verbs { Verbs }
import ./access { KitchenReading, Office }
import ./refusals
import ./spelling
import ./wire { Added, Name, Paging, Reference }

pub fn add_routes(edit router: access.Router) {
  router.read("GET /processors", list_processors)
  router.change("POST /processors", add_processor)
  router.read("GET /distributors", list_distributors)
  router.change("POST /distributors", add_distributor)
  router.read("GET /ingredients", list_ingredients)
  router.change("POST /ingredients", add_ingredient)
  router.read("GET /products", list_products)
  router.change("POST /products", add_product)
}

data Named is Json, Row { id: Int, name: Text }
data NewName is Json { name: Name }

fn list_processors(_: KitchenReading, paging: Paging) -> Page<Named> {
  db.page<Named>(access.processors(), "id", paging.page())
}

fn add_processor(office: Office, edit tx: Tx, new: NewName) -> Created<Added> {
  add_or_refuse(edit tx, office.processors(), new.name)
}

fn list_distributors(_: KitchenReading, paging: Paging) -> Page<Named> {
  db.page<Named>(access.distributors(), "id", paging.page())
}

fn add_distributor(office: Office, edit tx: Tx, new: NewName) -> Created<Added> {
  add_or_refuse(edit tx, office.distributors(), new.name)
}

fn list_ingredients(_: KitchenReading, paging: Paging) -> Page<Named> {
  db.page<Named>(access.ingredients(), "id", paging.page())
}

fn add_ingredient(office: Office, edit tx: Tx, new: NewName) -> Created<Added> {
  add_or_refuse(edit tx, office.ingredients(), new.name)
}

// Refuses a name that has an invisible character, or that the list has in any spelling. The list's
// index in database.stet finds those spellings.
fn add_or_refuse<T: sql.Named>(edit tx: Tx, list: access.Writable<T>, name: Str) -> Created<Added> {
  spelling.check_visible(name)
  added = tx.execute_one<Added>(
    "insert into {list} (name) values ({name}) on conflict do nothing returning id"
  )
  Created(added else fail error.conflict("That name is taken.", code: "name_taken"))
}

pub data Product is Json, Row { id: Int, processor_id: Int, code: Text, name: Text }

fn list_products(_: KitchenReading, paging: Paging) -> Page<Product> {
  db.page<Product>(access.products(), "id", paging.page())
}

data NewProduct is Json { processor_id: Int, code: Reference, name: Name }

fn add_product(office: Office, edit tx: Tx, new: NewProduct) -> Created<Added> {
  check_processor(edit tx, new.processor_id)
  added = tx.execute_one<Added>("""
    insert into {office.products()} (processor_id, code, name)
    values ({new.processor_id}, {spelling.to_record(new.code)}, {new.name})
    on conflict do nothing returning id
    """)
  Created(added else fail error.conflict("That processor has that code.", code: "code_taken"))
}

// ## Checks of the ids in a request's body

pub fn check_processor(edit tx: Tx, id: Int) {
  found = tx.find<Named>(access.processors(), id)
  refusals.check(found is not none, "There's no such processor.", "unknown_processor")
}

pub fn check_distributor(edit tx: Tx, id: Int) {
  found = tx.find<Named>(access.distributors(), id)
  refusals.check(found is not none, "There's no such distributor.", "unknown_distributor")
}

pub fn check_ingredients(edit tx: Tx, ids: [Int]) {
  found = tx.all<Int>("select id from {access.ingredients()} where id = any({ids})")
  refusals.check(
    found.size == Set.of(ids).size,
    "There's no such ingredient.",
    "unknown_ingredient",
  )
}

// Returns each of these products once.
pub fn check_products(edit tx: Tx, ids: [Int]) -> List<Product> {
  found = tx.all<Product>("select * from {access.products()} where id = any({ids})")
  refusals.check(found.size == Set.of(ids).size, "There's no such product.", "unknown_product")
  found
}
