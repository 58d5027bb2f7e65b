// Helpers for the tests that run the real server beside an empty database, on a simulated network
// and clock. The clock starts on 2027-03-01.
import format
import json { Json }
import keys { FakeKeys }
import sql
import server/db { Schema }
import server/scenarios { Reply, TestClient, as_user }
import server/test_db
import ./database
import ./main

const admin_token: Str = "the admin's token for tests"

// The test database accepts any client, so its password is empty.
fn fake_keys() -> FakeKeys {
  FakeKeys.with_keys([("DATABASE_URL", "".bytes), ("ADMIN_TOKEN", admin_token.bytes)])
}

pub fn with_server(scene: fn()) {
  with Keys, KeyChecks = fake_keys() { test_db.run(main.main, database.Migrations.steps, scene) }
}

// Begins with rows that were left by an older build, which had this many migrations. The scene
// starts the server.
pub fn with_old_database(count: Int, inserts: [Sql], scene: fn()) {
  steps = database.Migrations.steps
  with Keys, KeyChecks = fake_keys() {
    test_db.run(main.main, steps[..count], autostart: false, inserts: inserts, scene)
  }
}

// The same, once the server has started and upgraded them.
pub fn after_upgrade(count: Int, records: Sql, scene: fn()) {
  with_old_database(count, [records], () => {
    scenarios.start([])
    scenarios.wait(10s)  // for the migrations
    scene()
  })
}

pub fn with_token(name: Str, token: Str) -> TestClient {
  as_user(name).with_header("authorization", "Bearer {token}")
}

pub fn admin() -> TestClient { with_token("admin", admin_token) }

pub fn add_named(path: Str, name: Str) -> Reply {
  admin().post(path, json.object().put("name", name).finish())
}

pub fn hire(name: Str, role: Str) -> TestClient {
  id = added(admin().post("/accounts", json.object().put("name", name).put("role", role).finish()))
  with_token(name, admin().post("/accounts/{id}/token", "").text_at("token"))
}

// Request bodies are easier to read with ' in place of ", and < > in place of braces.
pub fn body(text: Str) -> Text { text.replace("'", `"`).replace("<", "\{").replace(">", "}") }

// ## A small district
// These are the ids that `with_catalog` gives.
pub const acme = 1    // A processor, which makes the pizza, the melt and the bread.
pub const birch = 2   // A processor, which makes the patty.
pub const metro = 1   // A distributor.
pub const valley = 2  // Another.
pub const cheese = 1
pub const chicken = 2
pub const pizza = 1  // A case has 5 lb of cheese at $2, so it earns $10.

// A case has 2 lb of cheese at $2 and 4 lb of chicken at $1.50, so it earns $10.
pub const melt = 2
pub const bread = 3  // It has no agreement.
pub const patty = 4  // A case has 10 lb of chicken at $1.50, so it earns $15.
pub const products = [pizza, melt, bread, patty]

pub fn content(ingredient_id: Int, pounds: Str, price: Str) -> Text {
  body("<'ingredient_id':{ingredient_id},'pounds_per_case':{pounds},'price_per_pound':{price}>")
}

pub fn agree(product_id: Int, starts_on: Str, contents: [Text]) -> Reply {
  path = "/products/{product_id}/agreements/{starts_on}"
  admin().put(path, body("<'contents':[{contents.join(",")}]>"))
}

pub fn post_product(code: Str, name: Str = "Pizza", maker: Int = acme) -> Reply {
  sent = json.object().put("processor_id", maker).put("code", code).put("name", name)
  admin().post("/products", sent.finish())
}

pub fn with_catalog(scene: fn()) {
  with_server(() => {
    for name in ["Acme", "Birch"] { _ = added(add_named("/processors", name)) }
    for name in ["Metro", "Valley"] { _ = added(add_named("/distributors", name)) }
    for name in ["Cheese", "Chicken"] { _ = added(add_named("/ingredients", name)) }
    for (maker, name) in [(acme, "Pizza"), (acme, "Melt"), (acme, "Bread"), (birch, "Patty")] {
      _ = added(post_product(name, name, maker))
    }

    _ = agree(pizza, "2026-07-01", [content(cheese, "5", "2")])
    _ = agree(melt, "2026-07-01", [content(cheese, "2", "2"), content(chicken, "4", "1.5")])
    _ = agree(patty, "2026-07-01", [content(chicken, "10", "1.5")])
    scene()
  })
}

// These two add a product that only some tests need, and return its id. Acme's twin has the pizza's
// terms. A case of Birch's melt has 4 lb of cheese at $2.50, so it earns $10 too.
pub fn add_twin() -> Int { add_with_cheese("Twin", acme, "5", "2") }
pub fn add_birch_melt() -> Int { add_with_cheese("Birch melt", birch, "4", "2.5") }

fn add_with_cheese(name: Str, maker: Int, pounds: Str, price: Str) -> Int {
  id = added(post_product(name, name, maker))
  expect agree(id, "2026-07-01", [content(cheese, pounds, price)]).status() == 204
  id
}

// ## Sending paperwork

// Each line is a product and its cases.
pub fn post_order(number: Str, due_on: Str, lines: [(Int, Int)], from: Int = metro) -> Reply {
  listed = lines.map(((product_id, cases)) => "<'product_id':{product_id},'cases':{cases}>")
  head = "'distributor_id':{from},'number':'{number}','due_on':'{due_on}'"
  admin().post("/orders", body("<{head},'lines':[{listed.join(",")}]>"))
}

pub fn post_donation(
  number: Str,
  day: Str,
  ingredient_id: Int,
  pounds: Str,
  to: Int = acme,
) -> Reply {
  whose = "'processor_id':{to},'ingredient_id':{ingredient_id}"
  admin().post(
    "/donations",
    body("<{whose},'number':'{number}','donated_on':'{day}','pounds':{pounds}>"),
  )
}

pub fn post_transfer(
  number: Str,
  day: Str,
  pounds: Str,
  from: Int = acme,
  to: Int = birch,
  ingredient_id: Int = cheese,
  client: TestClient = admin(),
) -> Reply {
  whose = "'from_processor_id':{from},'to_processor_id':{to},'ingredient_id':{ingredient_id}"
  client.post(
    "/transfers",
    body("<{whose},'number':'{number}','moved_on':'{day}','pounds':{pounds}>"),
  )
}

// Orders 100 cases of each product.
pub fn order_everything(from: Int = metro) -> Int {
  added(post_order("ALL", "2027-03-05", products.map(id => (id, 100)), from))
}

// A receipt's line. What isn't given is left to the server's default.
pub fn arrived(
  order_id: Int,
  product_id: Int,
  cases: Int,
  substitute_for: Int? = none,
  replacements: Int? = none,
) -> Text {
  var line = json.object()
    .put("order_id", order_id)
    .put("product_id", product_id)
    .put("cases", cases)
    .put("substitute_for", substitute_for)
  if replacements is some(count) { line = line.put("replacement_cases", count) }
  line.finish()
}

pub fn post_receipt(
  ticket: Str,
  day: Str,
  lines: [Text],
  from: Int = metro,
  client: TestClient = admin(),
) -> Reply {
  head = "'distributor_id':{from},'ticket':'{ticket}','received_on':'{day}'"
  client.post("/receipts", body("<{head},'lines':[{lines.join(",")}]>"))
}

// Records a receipt of one line, and returns that line's id.
pub fn receive(ticket: Str, day: Str, line: Text, from: Int = metro) -> Int {
  id = added(post_receipt(ticket, day, [line], from))
  admin().get("/receipts/{id}").int_at("lines.0.id")
}

pub fn post_return(
  number: Str,
  day: Str,
  line_id: Int,
  cases: Int,
  client: TestClient = admin(),
) -> Reply {
  text = "<'line_id':{line_id},'number':'{number}','returned_on':'{day}','cases':{cases}>"
  client.post("/returns", body(text))
}

pub fn billed(ticket: Str, product_id: Int, cases: Int, discount: Str) -> Text {
  body("<'ticket':'{ticket}','product_id':{product_id},'cases':{cases},'discount':{discount}>")
}

pub const invoice_day: Str = "2027-02-28"

pub fn post_invoice(number: Str, lines: [Text], from: Int = metro) -> Reply {
  head = "'distributor_id':{from},'number':'{number}','invoiced_on':'{invoice_day}'"
  admin().post("/invoices", body("<{head},'lines':[{lines.join(",")}]>"))
}

// Narrows the matches that a claim asks for.
pub data Only is Json {
  processor_id: Int? = none,
  ticket: Text? = none,
  from: Text? = none,
  to: Text? = none,
}

data ClaimBody is Json {
  distributor_id: Int,
  number: Text,
  claimed_on: Text,
  only: format.Flat<Only>,
}

pub fn post_claim(
  number: Str,
  day: Str,
  only: Only = Only {},
  from: Int = metro,
  client: TestClient = admin(),
) -> Reply {
  sent = ClaimBody { distributor_id: from, number, claimed_on: day, only: format.Flat(only) }
  client.post("/claims", json.encode(sent))
}

pub fn post_payment(
  claim_id: Int,
  number: Str,
  day: Str,
  amount: Str,
  client: TestClient = admin(),
) -> Reply {
  text = "<'number':'{number}','paid_on':'{day}','amount':{amount}>"
  client.post("/claims/{claim_id}/payments", body(text))
}

pub fn write_off(
  claim_id: Int,
  day: Str,
  reason: Str = "Too old",
  client: TestClient = admin(),
) -> Reply {
  client.put("/claims/{claim_id}/write-off", body("<'written_off_on':'{day}','reason':'{reason}'>"))
}

// Each item is an ingredient and its pounds.
fn amounts(items: [(Int, Int)]) -> Text {
  items.map(((id, pounds)) => body("<'ingredient_id':{id},'pounds':{pounds}>")).join(",")
}

pub fn reported(product_id: Int, cases: Int, drawn: [(Int, Int)]) -> Text {
  body("<'product_id':{product_id},'cases':{cases},'drawn':[{amounts(drawn)}]>")
}

pub fn send_report(
  month: Str,
  lines: [Text],
  closing: [(Int, Int)] = [],
  from: Int = acme,
) -> Reply {
  text = "<'lines':[{lines.join(",")}],'closing_balances':[{amounts(closing)}]>"
  admin().put("/reports/{from}/{month}", body(text))
}

// ## Reading replies

// Returns the id of the row that a request added, and fails the test if it was refused.
pub fn added(reply: Reply) -> Int {
  expect reply.status() == 201
  reply.int_at("id")
}

// Shows a refusal's status and code, as in "409 name_taken".
pub fn refusal(reply: Reply) -> Text { "{reply.status()} {reply.text_at("code")}" }

pub fn whole_dollars(reply: Reply, path: Str) -> Int {
  reply.json_at(path).strip_suffix(".00")?.to_int() else panic("that amount has cents")
}

// Shows some members of the object at this path, as in "cases=2 given=20.00". The empty path is the
// reply's own.
pub fn members(reply: Reply, path: Str, names: Str) -> Text {
  prefix = if path == "" { "" } else { "{path}." }
  names.words().map(name => "{name}={reply.json_at("{prefix}{name}")}").join(" ")
}

// Shows some members of each object in the list at this path.
pub fn each_of(reply: Reply, path: Str, names: Str) -> List<Text> {
  List.filled_by(reply.int_at("{path}.size"), at => {
    names.words().map(name => reply.json_at("{path}.{at}.{name}")).join(" ")
  })
}

// Shows some of the totals of all missing discounts.
pub fn missing(names: Str) -> Text { members(admin().get("/missing-discounts"), "", names) }

// Shows some of a claim's own members.
pub fn standing(claim_id: Int, names: Str) -> Text {
  members(admin().get("/claims/{claim_id}"), "", names)
}

// Shows some members of each of a claim's lines.
pub fn lines_of(claim_id: Int, names: Str) -> List<Text> {
  each_of(admin().get("/claims/{claim_id}"), "lines", names)
}

// ## The database itself

pub fn select(query: Sql) -> List<List<Text?>> {
  with Keys, KeyChecks = fake_keys() { test_db.rows(query) }
}

// Whether the database itself accepts a write that no route would send.
pub fn database_accepts(statement: sql.Statement) -> Bool { database_accepts_all([statement]) }

pub fn database_accepts_all(statements: [sql.Statement]) -> Bool {
  with Keys, KeyChecks = fake_keys(), db.Pool = db.new_pool(), db.Db = test_db.of_scene() {
    db.transaction(tx => {
      for statement in statements { tx.execute(statement) }
    }) catch _ {
      return false
    }
  }

  true
}
