import random { Rng }
import sql
import tasks
import server/scenarios { Reply, anonymous }
import ./scene {
  add_named, added, admin, after_upgrade, body, database_accepts, hire, post_donation, post_product,
  with_server,
}
import ./spelling

with scenarios

const lists: List<Text> = ["/processors", "/distributors", "/ingredients"]

fn names_in(path: Str) -> List<Text> {
  shown = admin().get(path)
  List.filled_by(shown.int_at("items.size"), at => shown.text_at("items.{at}.name"))
}

fn is_taken(reply: Reply) -> Bool {
  reply.status() == 409 and reply.text_at("code") == "name_taken"
}

test "a name is added once, by the office, and anyone who is signed in can list it" {
  with_server(() => {
    cook = hire("cook", "kitchen")
    for path in lists {
      expect anonymous().post(path, `{"name":"Acme"}`).status() == 401
      expect cook.post(path, `{"name":"Acme"}`).status() == 403
      expect add_named(path, "Acme").status() == 201
      expect add_named(path, "Acme").text_at("code") == "name_taken"
      expect add_named(path, " ").status() == 400
      expect cook.get(path).json_at("items") == `[{"id":1,"name":"Acme"}]`
    }
  })
}

test "a list has each name once, whatever its case and the spaces at its ends" {
  with_server(() => {
    for path in lists {
      _ = added(add_named(path, "Acme Foods"))
      for again in ["acme foods", " ACME FOODS ", "Acme Foods\u{a0}"] {
        expect is_taken(add_named(path, again))
      }

      expect names_in(path) == ["Acme Foods"]

      // Inner spaces count, and so does the case of a letter that isn't one of A to Z.
      for name in ["AcmeFoods", "Café", "CAFÉ"] { _ = added(add_named(path, name)) }
      expect is_taken(add_named(path, "cAFé"))
    }
  })
}

test "of several spellings that are sent at once, just one is added" {
  with_server(() => {
    spellings = ["Metro", "metro", "METRO", " Metro"]
    replies = simulate(only: [], () => {
      tasks.map_index(spellings.size, at => add_named("/distributors", spellings[at]))
    })

    winner = replies.find_where(reply => reply.status() == 201) else panic("none was added")
    expect replies.count(is_taken) == 3
    expect names_in("/distributors") == [spellings[winner]]
  })
}

test "a processor has each code once, however it's typed" {
  with_server(() => {
    for name in ["Acme", "Birch"] { _ = add_named("/processors", name) }
    expect post_product("pz-1").status() == 201
    expect post_product(" PZ-1").text_at("code") == "code_taken"
    expect post_product("PZ-1", maker: 2).status() == 201
    expect post_product("PZ-1", maker: 3).text_at("code") == "unknown_processor"
    expect admin().get("/products").text_at("items.0.code") == "PZ-1"
  })
}

test "products' and accounts' names may repeat" {
  with_server(() => {
    _ = added(add_named("/processors", "Acme"))
    for code in ["PZ-1", "PZ-2"] { _ = added(post_product(code)) }
    for name in ["Ann", "Ann", "ann "] { _ = hire(name, "kitchen") }
    expect names_in("/products") == ["Pizza", "Pizza"]
    expect names_in("/accounts") == ["admin", "Ann", "Ann", "ann "]
  })
}

// ## A database from when a name could be doubled

const while_doubles_were_accepted = 22  // migrations

const two_acmes: Sql = """
  insert into processor (name) values ('Acme'), ('acme ');
  insert into ingredient (name) values ('Cheese');
  insert into donation (processor_id, ingredient_id, number, donated_on, pounds)
  values (1, 1, 'D-1', '2027-02-01', 1000), (2, 1, 'D-1', '2027-02-01', 1000);
  insert into entry
    (processor_id, ingredient_id, position, day, donation_id, cases, pounds, discount, balance)
  values (1, 1, 1, '2027-02-01', 1, 0, 1000, 0, 1000), (2, 1, 1, '2027-02-01', 2, 0, 1000, 0, 1000)
  """

// What the last build showed for each of those, along with the newer `transferred_pounds`.
fn untouched_balance(processor_id: Int, processor: Str) -> Text {
  "<'processor_id':{processor_id},'processor':'{processor}','ingredient_id':1,"
    + "'ingredient':'Cheese','donated_pounds':1000.0000,'transferred_pounds':0.0000,'credited_pounds':0.0000,"
    + "'remaining_pounds':1000.0000,'discounts_earned':0.00,'pounds_on_order':0.0000,"
    + "'pounds_left_after_orders':1000.0000,'pounds_short':0.0000,'used_up_by':null>"
}

test "an upgrade keeps two processors of one name, each with its own balance" {
  after_upgrade(while_doubles_were_accepted, two_acmes, () => {
    expect admin().get("/balances").body
      == body("<'items':[{untouched_balance(1, "Acme")},{untouched_balance(2, "acme ")}]>")

    for id in [1, 2] {
      _ = added(post_donation("D-2", "2027-02-02", 1, "5", to: id))
    }

    expect is_taken(add_named("/processors", "ACME"))
    _ = added(add_named("/processors", "Birch"))
    expect names_in("/processors") == ["Acme", "acme ", "Birch"]
  })
}

// ## Every spelling
// Two names are the same just when two numbers would be, which is what `spelling.canonical` says.

// These make only four different names, so the spellings often meet.
fn any_spelling(edit rng: Rng) -> Text {
  edges = ["", " ", "\t ", "\u{a0}", "\u{3000}\n"]
  words = ["az", "AZ", "aZ", "a z", "A Z", "azé", "AZé", "AZÉ"]
  (before, after) = (edges[rng.below(edges.size)], edges[rng.below(edges.size)])
  "{before}{words[rng.below(words.size)]}{after}"
}

test "an upgrade keeps every name, and a new one is refused just when its list has a match" (
  seed: u8,
) {
  set_time_limit(2m)
  var rng = random.new(seed)
  old_names = Set.of(List.filled_by(rng.below(7), _ => any_spelling(edit rng))).keys()
  records: Sql = """
    with names as (select name from unnest({old_names}::text[]) name),
      processors as (insert into processor (name) select name from names),
      distributors as (insert into distributor (name) select name from names)
    insert into ingredient (name) select name from names
    """
  after_upgrade(while_doubles_were_accepted, records, () => {
    for path in lists {
      var names = copy old_names
      for _ in 0..6 {
        name = any_spelling(edit rng)
        if names.any(other => spelling.canonical(other) == spelling.canonical(name)) {
          expect is_taken(add_named(path, name))
        } else {
          _ = added(add_named(path, name))
          names.push(name)
        }
      }

      expect names_in(path) == names
      shown = admin().get(path)
      for at in 0..old_names.size { expect shown.int_at("items.{at}.id") == at + 1 }
    }
  })
}

type NameTable {}

test "the database refuses a second spelling, whichever route adds or renames it" {
  tables: List<sql.Fragment<NameTable>> = ["processor", "distributor", "ingredient"]
  with_server(() => {
    for list in tables {
      expect database_accepts("insert into {list} (name) values ('Acme'), ('Birch')")
      expect not database_accepts("insert into {list} (name) values ('acme ')")
      expect not database_accepts("insert into {list} (name) values ('Cedar'), ('CEDAR')")
      expect not database_accepts("update {list} set name = ' ACME' where name = 'Birch'")
    }
  })
}

// Unicode's first 65,536 characters have all of its spaces.
test "the database ignores the same spaces and letter cases in a name as a number does" {
  var names: List<Text> = ["x"], seen = Set.of([spelling.canonical("x")]), refused = List<Text>()
  for code in 1..=0xffff {
    char = Char.of(u32(code)) else continue
    name = "{char}x{char}"
    if seen.has(spelling.canonical(name)) { refused.push(name) }
    seen.add(spelling.canonical(name))
    names.push(name)
  }

  expect refused.size == 25 + 26  // the spaces, and a to z
  with_server(() => {
    expect database_accepts(
      "insert into processor (name) select unnest({names}::text[]) on conflict do nothing"
    )
    left_out = scene.select("""
      select name from unnest({names}::text[]) with ordinality sent (name, position)
      where not exists (select 1 from processor where name = sent.name) order by position
      """)
    expect left_out.map(cells => cells[0] else panic("no name is null")) == refused
  })
}
