import tasks
import server/scenarios
import ./scene {
  acme, added, admin, arrived, billed, bread, cheese, database_accepts, hire, missing,
  order_everything, pizza, post_donation, post_invoice, post_return, receive, with_catalog,
}

with scenarios

test "a kitchen returns cases that it has, once each" {
  with_catalog(() => {
    cook = hire("cook", "kitchen")
    line = receive("T-1", "2027-02-10", arrived(order_everything(), pizza, 5))
    id = added(post_return("R-1", "2027-02-10", line, 3, cook))
    expect cook.get("/receipts/1").int_at("returns.0.cases") == 3

    expect post_return("r-1", "2027-02-11", line, 1).text_at("code") == "already_recorded"
    expect post_return("R-2", "2027-02-11", line, 3).text_at("code") == "too_many_cases"
    expect post_return("R-2", "2027-02-09", line, 1).text_at("code") == "before_receipt"
    expect post_return("R-2", "2027-03-02", line, 1).text_at("code") == "future_day"
    expect post_return("R-2", "2027-02-11", 99, 1).text_at("code") == "unknown_line"

    expect cook.delete("/returns/{id}").status() == 403
    expect admin().delete("/returns/{id}").status() == 204
    expect post_return("R-2", "2027-02-11", line, 5).status() == 201
  })
}

test "when several people return the same cases at once, only what's there goes back" {
  with_catalog(() => {
    line = receive("T-1", "2027-02-10", arrived(order_everything(), pizza, 5))
    statuses = tasks.map_index(4, i => post_return("R-{i}", "2027-02-11", line, 2).status())
    expect statuses.sorted() == [201, 201, 409, 409]
  })
}

test "the database refuses more returns than cases" {
  with_catalog(() => {
    line = receive("T-1", "2027-02-10", arrived(order_everything(), pizza, 5))
    _ = added(post_return("R-1", "2027-02-10", line, 3))
    expect database_accepts("update case_return set cases = 5")
    expect not database_accepts("update case_return set cases = 6")
  })
}

// ## Only a request to delete a return removes it

fn remaining() -> Text {
  admin().get("/balances/{acme}/{cheese}").json_at("remaining_pounds")
}

test "a receipt can't be deleted until its returns have been" {
  with_catalog(() => {
    _ = added(post_donation("D-1", "2027-02-01", cheese, "1000"))
    line = receive("T-1", "2027-02-10", arrived(order_everything(), pizza, 10))
    id = added(post_return("R-1", "2027-02-11", line, 2))
    _ = added(post_invoice("I-1", [billed("T-1", pizza, 10, "80")]))
    before = admin().get("/receipts/1").body

    refused = admin().delete("/receipts/1")
    expect refused.status() == 409 and refused.text_at("code") == "has_returns"
    expect admin().get("/receipts/1").body == before
    expect remaining() == "960.0000" and missing("total") == "total=0.00"

    expect admin().delete("/returns/{id}").status() == 204
    expect admin().delete("/receipts/1").status() == 204
    expect remaining() == "1000.0000"
  })
}

test "a return that's accepted while its receipt is being deleted is kept" {
  set_time_limit(3m)
  with_catalog(() => {
    line = receive("T-1", "2027-02-10", arrived(order_everything(), pizza, 10))
    statuses = simulate(only: [], () => tasks.map_index(2, at => {
      reply = if at == 0 {
        post_return("R-1", "2027-02-11", line, 2)
      } else {
        admin().delete("/receipts/1")
      }

      reply.status()
    }))

    expect (statuses, scene.select("select id from case_return").size) is ([201, 409], 1)
      | ([422, 204], 0)
  })
}

// This finds each table by itself. Bread is on no statement, so no entry protects its return.
test "the database keeps a return, whichever other table's rows are deleted" {
  with_catalog(() => {
    line = receive("T-1", "2027-02-10", arrived(order_everything(), bread, 5))
    _ = added(post_return("R-1", "2027-02-11", line, 2))
    expect database_accepts("""
      do $$ declare name text; begin
        for name in
          select tablename from pg_tables
          where schemaname = current_schema and tablename <> 'case_return' and tablename !~ '^st_'
        loop
          begin execute format('delete from %I', name);
          exception when foreign_key_violation then null;
          end;
        end loop;
      end $$
      """)
    expect scene.select("select number from case_return") == [["R-1"]]
  })
}
