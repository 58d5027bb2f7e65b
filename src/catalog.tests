import tasks
import server/scenarios { Reply, anonymous }
import ./scene {
  add_named, added, admin, body, hire, post_donation, with_old_database, with_server,
}

with scenarios

const lists: List<Text> = ["/processors", "/distributors", "/ingredients"]

fn names_in(path: Str) -> List<Text> {
  shown = admin().get(path)
  List.filled_by(shown.int_at("items.size"), at => shown.text_at("items.{at}.name"))
}

fn is_taken(reply: Reply) -> Bool {
  reply.status() == 409 and reply.text_at("code") == "name_taken"
}

test "a name is added once, by the office, and anyone who is signed in can list it" {
  with_server(() => {
    cook = hire("cook", "kitchen")
    for path in lists {
      expect anonymous().post(path, `{"name":"Acme"}`).status() == 401
      expect cook.post(path, `{"name":"Acme"}`).status() == 403
      expect add_named(path, "Acme").status() == 201
      expect add_named(path, "Acme").text_at("code") == "name_taken"
      expect add_named(path, " ").status() == 400
      expect cook.get(path).json_at("items") == `[{"id":1,"name":"Acme"}]`
    }
  })
}

test "a list has each name once, whatever its case and the spaces at its ends" {
  with_server(() => {
    for path in lists {
      _ = added(add_named(path, "Acme Foods"))
      for again in ["acme foods", " ACME FOODS ", "Acme Foods\u{a0}"] {
        expect is_taken(add_named(path, again))
      }

      expect names_in(path) == ["Acme Foods"]

      // Inner spaces count, and so does the case of a letter that isn't one of A to Z.
      for name in ["AcmeFoods", "Café", "CAFÉ"] { _ = added(add_named(path, name)) }
      expect is_taken(add_named(path, "cAFé"))
    }
  })
}

test "of several spellings that are sent at once, just one is added" {
  with_server(() => {
    spellings = ["Metro", "metro", "METRO", " Metro"]
    replies = simulate(only: [], () => {
      tasks.map_index(spellings.size, at => add_named("/distributors", spellings[at]))
    })

    winner = replies.find_where(reply => reply.status() == 201) else panic("none was added")
    expect replies.count(is_taken) == 3
    expect names_in("/distributors") == [spellings[winner]]
  })
}

fn post_product(processor_id: Int, code: Str) -> Reply {
  body = json.object().put("processor_id", processor_id).put("code", code).put("name", "Pizza")
  admin().post("/products", body.finish())
}

test "a processor has each code once, however it's typed" {
  with_server(() => {
    for name in ["Acme", "Birch"] { _ = add_named("/processors", name) }
    expect post_product(1, "pz-1").status() == 201
    expect post_product(1, " PZ-1").text_at("code") == "code_taken"
    expect post_product(2, "PZ-1").status() == 201
    expect post_product(3, "PZ-1").text_at("code") == "unknown_processor"
    expect admin().get("/products").text_at("items.0.code") == "PZ-1"
  })
}

test "products' and accounts' names may repeat" {
  with_server(() => {
    _ = added(add_named("/processors", "Acme"))
    for code in ["PZ-1", "PZ-2"] { _ = added(post_product(1, code)) }
    for name in ["Ann", "Ann", "ann "] { _ = hire(name, "kitchen") }
    expect names_in("/products") == ["Pizza", "Pizza"]
    expect names_in("/accounts") == ["admin", "Ann", "Ann", "ann "]
  })
}

// ## A database from when a name could be doubled

const while_doubles_were_accepted = 22  // migrations

const two_acmes: Sql = """
  insert into processor (name) values ('Acme'), ('acme ');
  insert into ingredient (name) values ('Cheese');
  insert into donation (processor_id, ingredient_id, number, donated_on, pounds)
  values (1, 1, 'D-1', '2027-02-01', 1000), (2, 1, 'D-1', '2027-02-01', 1000);
  insert into entry
    (processor_id, ingredient_id, position, day, donation_id, cases, pounds, discount, balance)
  values (1, 1, 1, '2027-02-01', 1, 0, 1000, 0, 1000), (2, 1, 1, '2027-02-01', 2, 0, 1000, 0, 1000)
  """

fn after_upgrade(records: Sql, steps: fn()) {
  with_old_database(while_doubles_were_accepted, [records], () => {
    scenarios.start([])
    scenarios.wait(10s)  // for the migrations
    steps()
  })
}

// What the last build showed for each of those.
fn untouched_balance(processor_id: Int, processor: Str) -> Text {
  "<'processor_id':{processor_id},'processor':'{processor}','ingredient_id':1,"
    + "'ingredient':'Cheese','donated_pounds':1000.0000,'credited_pounds':0.0000,"
    + "'remaining_pounds':1000.0000,'discounts_earned':0.00,'pounds_on_order':0.0000,"
    + "'pounds_left_after_orders':1000.0000,'pounds_short':0.0000,'used_up_by':null>"
}

test "an upgrade keeps two processors of one name, each with its own balance" {
  after_upgrade(two_acmes, () => {
    expect admin().get("/balances").body
      == body("<'items':[{untouched_balance(1, "Acme")},{untouched_balance(2, "acme ")}]>")

    for id in [1, 2] {
      _ = added(post_donation("D-2", "2027-02-02", 1, "5", to: id))
    }

    expect is_taken(add_named("/processors", "ACME"))
    _ = added(add_named("/processors", "Birch"))
    expect names_in("/processors") == ["Acme", "acme ", "Birch"]
  })
}
