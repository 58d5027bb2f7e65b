import sim
import tasks
import server/scenarios
import ./scene {
  acme, added, admin, after_upgrade, agree, arrived, birch, body, bread, cheese, chicken, content,
  database_accepts, database_accepts_all, melt, order_everything, patty, pizza, post_donation,
  post_receipt, post_return, post_transfer, receive, with_catalog, with_old_database,
}

with scenarios

// Acme's statement for cheese.
fn statement() -> List<Text> {
  scene.select("""
    select pounds::int || ' lb, $' || discount::int || ', ' || balance::int || ' left' from entry
    where processor_id = 1 and ingredient_id = 1 order by position
    """)
    .map(cells => cells[0] else panic("none of those is null"))
}

test "a substitute earns by what arrived, and not by what was ordered" {
  with_catalog(() => {
    order = order_everything()
    _ = added(post_donation("D-1", "2027-02-01", cheese, "100"))
    lines = [bread, melt, patty].map(product => arrived(order, product, 3, pizza))
    _ = added(post_receipt("T-1", "2027-02-02", lines + [arrived(order, pizza, 1, bread)]))
    expect statement() == ["100 lb, $0, 100 left", "-6 lb, $12, 94 left", "-5 lb, $10, 89 left"]
  })
}

test "paperwork that's entered late counts on its own day" {
  with_catalog(() => {
    order = order_everything()
    _ = receive("T-3", "2027-02-20", arrived(order, pizza, 2))
    _ = receive("T-2", "2027-02-10", arrived(order, bread, 2))
    _ = receive("T-1", "2027-02-01", arrived(order, pizza, 2))
    donation = added(post_donation("D-1", "2027-02-10", cheese, "12"))
    expect statement() == ["0 lb, $0, 0 left", "12 lb, $0, 12 left", "-10 lb, $20, 2 left"]

    _ = agree(bread, "2027-02-05", [content(cheese, "3", "1")])
    expect statement()[2..] == ["-6 lb, $6, 6 left", "-6 lb, $12, 0 left"]

    expect admin().delete("/donations/{donation}").status() == 204
    expect statement() == ["0 lb, $0, 0 left", "0 lb, $0, 0 left", "0 lb, $0, 0 left"]
  })
}

test "a return reverses what its cases carried, after the terms have changed" {
  with_catalog(() => {
    _ = added(post_donation("D-1", "2027-02-01", cheese, "12"))
    line = receive("T-1", "2027-02-02", arrived(order_everything(), pizza, 4))
    _ = agree(pizza, "2027-02-03", [content(cheese, "9", "9")])
    ids = [4, 5, 6, 7].map(day => added(post_return("R-{day}", "2027-02-0{day}", line, 1)))
    expect statement()[1..] == [
      "-12 lb, $24, 0 left",
      "0 lb, $0, 0 left",
      "2 lb, $-4, 2 left",
      "5 lb, $-10, 7 left",
      "5 lb, $-10, 12 left",
    ]

    for id in ids { expect admin().delete("/returns/{id}").status() == 204 }
    expect admin().delete("/receipts/1").status() == 204
    expect statement() == ["12 lb, $0, 12 left"]
  })
}

test "kitchens that receive at the same time share the balance, and don't overdraw it" {
  with_catalog(() => {
    lines = [arrived(order_everything(), pizza, 2)]
    _ = added(post_donation("D-1", "2027-02-01", cheese, "25"))
    _ = tasks.map_index(4, i => added(post_receipt("T-{i}", "2027-02-02", lines)))
    expect statement()[1..]
      == ["-10 lb, $20, 15 left", "-10 lb, $20, 5 left", "-5 lb, $10, 0 left", "0 lb, $0, 0 left"]
  })
}

test "the office's corrections and the kitchens' paperwork can overlap in any order" {
  set_time_limit(3m)
  with_catalog(() => {
    order = order_everything()
    _ = added(post_donation("D-1", "2027-02-01", cheese, "12"))
    mistake = added(post_donation("D-2", "2027-02-01", cheese, "100"))
    line = receive("T-1", "2027-02-02", arrived(order, pizza, 4))
    statuses = simulate(only: [], () => tasks.map_index(5, i => {
      reply = match i {
        0 => admin().delete("/donations/{mistake}")
        1 => post_return("R-1", "2027-02-03", line, 2)
        2 => post_donation("D-3", "2027-02-04", cheese, "7")
        3 => agree(pizza, "2027-02-04", [content(cheese, "4", "3")])
        else => post_receipt("T-2", "2027-02-05", [arrived(order, pizza, 2)])
      }

      reply.status()
    }))

    expect statuses == [204, 201, 201, 204, 201]
    expect statement() == [
      "12 lb, $0, 12 left",
      "-12 lb, $24, 0 left",
      "2 lb, $-4, 2 left",
      "7 lb, $0, 9 left",
      "-8 lb, $24, 1 left",
    ]
  })
}

// ## What the database checks by itself

// The statement is 25 lb in, 10 lb out, 5 lb back, and the last 20 lb out.
fn with_four_entries(steps: fn()) {
  with_catalog(() => {
    order = order_everything()
    _ = added(post_donation("D-1", "2027-02-01", cheese, "25"))
    line = receive("T-1", "2027-02-02", arrived(order, pizza, 2))
    _ = added(post_return("R-1", "2027-02-03", line, 1))
    _ = receive("T-2", "2027-02-04", arrived(order, pizza, 5))
    steps()
  })
}

// Writes the entries from `first` to `last` again, with changes to the last, as a faulty ledger
// might.
fn accepts_rewritten(first: Int, last: Int, changes: Str) -> Bool {
  rows = scene.select("select jsonb_agg(entry)::text from entry")[0][0] else panic("there are some")
  changed = body("<{changes}>")
  database_accepts_all([
    "delete from entry where position between {first} and {last}",
    """
      insert into entry
      select again.* from jsonb_populate_recordset(null::entry, {rows}::jsonb) saved,
        jsonb_populate_record(saved, case when position = {last} then {changed}::jsonb
          else jsonb_build_object() end) again
      where saved.position between {first} and {last}
      """,
  ])
}

// Ends the statement at this entry, and changes it, first by itself and then in a larger write.
fn accepts_as_last(position: Int, changes: Str) -> Bool {
  expect database_accepts("delete from entry where position > {position}")
  expect accepts_rewritten(position, position, "") and accepts_rewritten(1, position, "")
  accepts_rewritten(position, position, changes) or accepts_rewritten(1, position, changes)
}

test "the database refuses an overdrawn balance, and a discount with no receipt" {
  with_four_entries(() => {
    expect not database_accepts("delete from receipt")
    expect not accepts_as_last(4, "'pounds':-25,'balance':-5")
    expect not accepts_as_last(4, "'line_id':null")
    expect not accepts_as_last(1, "'discount':1")
  })
}

test "the constraints refuse those by themselves, with the triggers off" {
  with_four_entries(() => {
    expect database_accepts("alter table entry disable trigger user")
    expect database_accepts("update entry set balance = balance")
    expect not database_accepts("update entry set balance = -1")
    expect not database_accepts("update entry set line_id = null")
  })
}

test "the database refuses a return's entry that's on another line" {
  with_four_entries(() => {
    expect database_accepts("update case_return set line_id = (select max(id) from receipt_line)")
    expect not accepts_rewritten(1, 4, "")
  })
}

test "the database refuses a balance that isn't the one before plus its weight" {
  with_four_entries(() => {
    expect not database_accepts("update entry set balance = balance + 1")
    expect not database_accepts("delete from entry where position = 3")
    expect not database_accepts("delete from entry where position = 1")

    // This entry would be right by itself, on other terms, but those after it wouldn't.
    expect not accepts_rewritten(2, 2, "'pounds_per_case':4,'pounds':-8,'balance':17")

    expect not accepts_as_last(4, "'position':5")
    expect not accepts_as_last(2, "'balance':16")
    expect accepts_as_last(2, "'pounds_per_case':4,'pounds':-8,'balance':17")
    expect not accepts_as_last(1, "'balance':26")
  })
}

test "the database refuses an entry that's out of its day's order" {
  with_four_entries(() => {
    expect database_accepts("update receipt set received_on = '2027-02-02'")
    for first in [1, 4] { expect not accepts_rewritten(first, 4, "'day':'2027-02-02'") }
    expect database_accepts("update receipt set received_on = '2027-02-03' where ticket = 'T-2'")
    expect accepts_rewritten(1, 4, "'day':'2027-02-03'")
  })
}

test "the database refuses an entry whose day, cases or weight aren't its record's" {
  with_four_entries(() => {
    for (position, changes) in [
      (4, "'day':'2027-02-05'"),
      (4, "'cases':6"),
      (4, "'pounds':-15,'balance':5"),
      (4, "'pounds_per_case':null"),
      (3, "'day':'2027-02-04'"),
      (3, "'cases':-2,'pounds':10,'balance':25"),
      (3, "'pounds':6,'balance':21"),
      (3, "'pounds':0,'balance':15"),
      (3, "'price_per_pound':3"),
      (3, "'pounds_per_case':4,'pounds':6,'balance':21"),
      (2, "'pounds':-11,'balance':14"),
      (1, "'day':'2027-01-31'"),
      (1, "'pounds':26,'balance':26"),
      (1, "'ingredient_id':{chicken}"),
      (1, "'processor_id':{birch}"),
      (1, "'donation_id':null"),
    ] {
      expect not accepts_as_last(position, changes)
    }
  })
}

test "the database refuses a second entry for a donation, a delivery or a return" {
  with_four_entries(() => {
    for position in reverse 1..=3 {
      expect database_accepts("delete from entry where position > {position}")
      expect not database_accepts("""
        insert into entry select again.* from entry, jsonb_populate_record(null::entry, to_jsonb(entry)
          || jsonb_build_object('position', entry.position + 1, 'balance', entry.balance + entry.pounds)) again
        where entry.position = {position}
        """)
    }
  })
}

// Acme got 25 lb, and then a transfer moved 10 lb to Birch.
fn with_transfer(steps: fn()) {
  with_catalog(() => {
    _ = added(post_donation("D-1", "2027-02-01", cheese, "25"))
    _ = added(post_transfer("X-1", "2027-02-02", "10"))
    steps()
  })
}

// Writes the transfer's entries again, with changes to Acme's and to Birch's.
fn accepts_sides(sent: Str, arrival: Str) -> Bool {
  rows = scene.select("select jsonb_agg(entry)::text from entry")[0][0] else panic("there are some")
  (at_acme, at_birch) = (body("<{sent}>"), body("<{arrival}>"))
  database_accepts_all([
    "delete from entry where transfer_id = 1",
    """
      insert into entry
      select again.* from jsonb_populate_recordset(null::entry, {rows}::jsonb) saved,
        jsonb_populate_record(saved, case when processor_id = 1 then {at_acme}::jsonb
          else {at_birch}::jsonb end) again
      where saved.transfer_id = 1
      """,
  ])
}

test "the database refuses a transfer that makes or loses weight" {
  with_transfer(() => {
    expect accepts_sides("", "")
    expect not accepts_sides("", "'pounds':9,'balance':9")
    expect not accepts_sides("", "'pounds':11,'balance':11")
    for side in [acme, birch] {
      expect not database_accepts(
        "delete from entry where transfer_id = 1 and processor_id = {side}"
      )
    }

    expect not database_accepts("delete from entry where transfer_id = 1")
    expect not database_accepts("delete from transfer")
    expect not database_accepts("""
      insert into transfer
        (from_processor_id, to_processor_id, ingredient_id, number, moved_on, pounds)
      values (1, 2, 1, 'X-2', '2027-02-03', 1)
      """)
  })
}

test "the database refuses a transfer's entries that aren't its record's" {
  with_transfer(() => {
    cedar = added(scene.add_named("/processors", "Cedar"))
    for (sent, arrival) in [
      ("'pounds':-9,'balance':16", "'pounds':9,'balance':9"),
      ("'pounds':-11,'balance':14", "'pounds':11,'balance':11"),
      ("'day':'2027-02-03'", ""),
      ("", "'day':'2027-02-03'"),
      ("", "'processor_id':{cedar}"),
      ("", "'ingredient_id':{chicken}"),
      ("", "'discount':1"),
    ] {
      expect not accepts_sides(sent, arrival)
    }
  })
}

const first_release = 15  // migrations

const old_records: Sql = """
  insert into processor (name) values ('Acme');
  insert into ingredient (name) values ('Cheese');
  insert into donation (processor_id, ingredient_id, number, donated_on, pounds)
  values (1, 1, 'D-1', '2027-02-01', 10), (1, 1, 'D-2', '2027-02-02', 5);
  insert into entry
    (processor_id, ingredient_id, position, day, donation_id, cases, pounds, discount, balance)
  values (1, 1, 1, '2027-02-01', 1, 0, 10, 0, 10), (1, 1, 2, '2027-02-02', 2, 0, 5, 0, 15)
  """

test "an upgrade carries on from a statement that adds up" {
  after_upgrade(first_release, old_records, () => {
    _ = added(post_donation("D-3", "2027-02-03", cheese, "1"))
    expect statement() == ["10 lb, $0, 10 left", "5 lb, $0, 15 left", "1 lb, $0, 16 left"]
  })
}

test "an upgrade stops at a stored balance that's wrong" {
  damage: Sql = "update entry set balance = 16 where position = 2"
  with_old_database(first_release, [old_records, damage], () => {
    run = scenarios.run_command("")
    expect run.exit_code == 2 and run.stderr.contains("check_stored_balances")
  })
}
