// Saves and loads the agreed weights and prices.
import error
import json { Json }
import sql { Row }
import time { Date }
import server/db { Tx }
import server/row
import server/verbs { Verbs }
import ./access { KitchenReading, Office }
import ./agreement { Agreement, Agreements, Content }
import ./catalog { Product }
import ./ledger
import ./refusals
import ./wire { Items }

pub fn add_routes(edit router: access.Router) {
  router.query("GET /products/:id/agreements", list_agreements)
  router.change("PUT /products/:id/agreements/:starts_on", put_agreement)
  router.change("DELETE /products/:id/agreements/:starts_on", delete_agreement)
}

data AgreementRow is Row { id: Int, product_id: Int, starts_on: Date }
data ContentRow is Row { agreement_id: Int, content: Content }

// Returns the agreements for all of these processors' products, oldest first.
pub fn load(edit tx: Tx, processor_ids: [Int]) -> Agreements {
  rows = tx.all<AgreementRow>("""
    select agreement.* from {access.agreements()}
    join {access.products()} on product.id = agreement.product_id
    where product.processor_id = any({processor_ids}) order by starts_on
    """)

  var contents = Map<Int, List<Content>>()
  for found in tx.all<ContentRow>("""
    select * from {access.contents()}
    where agreement_id = any({rows.map(each => each.id)}) order by ingredient_id
    """) {
    contents.get_or_insert(found.agreement_id, []).push(found.content)
  }

  var loaded = Agreements {}
  for found in rows {
    agreed = Agreement { starts_on: found.starts_on, contents: contents.get(found.id) else [] }
    loaded.by_product.get_or_insert(found.product_id, []).push(agreed)
  }

  loaded
}

fn list_agreements(_: KitchenReading, edit tx: Tx, id: Int) -> Items<Agreement> {
  product = error.found(tx.find<Product>(access.products(), id))
  Items { items: load(edit tx, [product.processor_id]).by_product.get(id) else [] }
}

data NewAgreement is Json { contents: List<Content> }

// Replaces any agreement that starts on the same day.
fn put_agreement(office: Office, edit tx: Tx, id: Int, starts_on: wire.Day, new: NewAgreement) {
  product = error.found(tx.find<Product>(access.products(), id))
  ingredient_ids = new.contents.map(content => content.ingredient_id)
  refusals.check_distinct(ingredient_ids)
  catalog.check_ingredients(edit tx, ingredient_ids)

  tx.execute(
    "delete from {office.agreements()} where product_id = {id} and starts_on = {starts_on}"
  )
  agreement_id = row.required(tx.execute_one<Int>("""
    insert into {office.agreements()} (product_id, starts_on) values ({id}, {starts_on})
    returning id
    """))
  _ = tx.insert_all(
    office.contents(),
    new.contents.map(content => ContentRow { agreement_id, content }),
  )
  ledger.settle(edit tx, office.turn, [product.processor_id], starts_on)
}

fn delete_agreement(office: Office, edit tx: Tx, id: Int, starts_on: wire.Day) {
  product = error.found(tx.find<Product>(access.products(), id))
  tx.must_change(
    "delete from {office.agreements()} where product_id = {id} and starts_on = {starts_on}"
  )
  ledger.settle(edit tx, office.turn, [product.processor_id], starts_on)
}
