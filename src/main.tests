// Tests of every route at once, and of failures.
import sim
import sql
import server/access_test { Customer }
import server/request_search
import server/scenarios { Reply }
import ./scene {
  Only, acme, added, admin, agree, arrived, billed, body, cheese, content, database_accepts, hire,
  melt, members, order_everything, pizza, post_claim, post_donation, post_invoice, post_order,
  post_payment, post_receipt, post_return, post_transfer, receive, reported, send_report,
  with_catalog, write_off,
}

with scenarios

const kitchen_paths: List<Text> = [
  "/receipts/*", "/returns/*", "/orders/*", "/products/*", "/processors", "/distributors",
  "/ingredients", "/healthz",
]

// Leaves a claim that's paid in part and written off, one that can be deleted, and more to claim.
fn set_up_claims(name: Str) {
  tickets = ["A", "B", "C"].map(letter => "{letter}-{name}")
  _ = added(post_invoice("M-{name}", tickets.map(ticket => billed(ticket, pizza, 0, "-9"))))
  ids = tickets.map(ticket => {
    only = Only { processor_id: acme, ticket, from: "2027-02-01", to: "2027-02-28" }
    added(post_claim(ticket, "2027-02-28", only))
  })

  _ = added(post_payment(ids[0], "CM-{name}", "2027-02-28", "1"))
  expect write_off(ids[0], "2027-02-28").status() == 204
  expect admin().delete("/claims/{ids[2]}").status() == 204
}

// Gives every route something to work on.
fn set_up_staff(name: Str) -> Customer {
  (cook, clerk) = (hire("cook {name}", "kitchen"), hire("clerk {name}", "office"))
  order = added(post_order("PO-{name}", "2027-03-05", [(pizza, 5), (melt, 2)]))
  _ = added(post_donation("D-{name}", "2027-02-01", cheese, "12"))
  _ = agree(pizza, "2027-02-01", [content(cheese, "4", "2")])
  _ = added(post_transfer("X-{name}", "2027-02-03", "1"))
  line = receive("T-{name}", "2027-02-02", arrived(order, pizza, 4))
  _ = added(post_return("R-{name}", "2027-02-03", line, 1))
  _ = receive("U-{name}", "2027-02-04", arrived(order, melt, 1))  // It can be deleted.
  _ = added(post_invoice("I-{name}", [billed("T-{name}", pizza, 4, "1")]))
  _ = send_report("2027-02", [reported(pizza, 4, [(cheese, 12)])], [(cheese, 0)])
  set_up_claims(name)
  for path in ["/reports/{acme}/2027-02", "/balances/{acme}/{cheese}"] { _ = admin().get(path) }

  Customer {
    people: [admin(), clerk, cook],
    refused: [
      (clerk, "/accounts/*"),
      (clerk, "/claims/:id/write-off"),
      (cook, "PUT PATCH DELETE /*"),
      (cook, "POST /* except /receipts /returns"),
      (cook, "/* except {kitchen_paths.join(" ")}"),
    ],
  }
}

// This finds each route by itself, so one that's added later is refused to a kitchen until it's
// listed above.
test "each role is refused the routes that aren't its own" {
  set_time_limit(10m)
  access_test.run(with_catalog, set_up_staff, [:shared("/*")])
}

// A search takes most of a minute, so all 128 seeds would take too long.
type FewSeeds = u8 where it < 4

// Fails a commit, with a 500, if it leaves a record off a statement or a delivery on the wrong
// terms. It reads everything, so it's only for tests.
const settled_check: Sql = """
  do $do$ declare name text; begin
    create function check_settled() returns trigger language plpgsql as $$ begin
      if exists (
        with credited as (
          select receipt_line.id, ingredient_id, pounds_per_case, price_per_pound
          from receipt join receipt_line on receipt_id = receipt.id
          join content on agreement_id = (
            select id from agreement
            where product_id = receipt_line.product_id and starts_on <= received_on
            order by starts_on desc limit 1))
        select 1 from (
          select id, null::bigint, null::bigint, ingredient_id, null::numeric, null::numeric,
            null::bigint, null::bigint
          from donation
          union all
          select null, null, null, ingredient_id, null, null, id, side
          from transfer, unnest(array[from_processor_id, to_processor_id]) side
          union all
          select null, id, null, ingredient_id, pounds_per_case, price_per_pound, null, null
          from credited
          union all
          select null, line_id, case_return.id, ingredient_id, pounds_per_case, price_per_pound,
            null, null
          from case_return join credited on credited.id = line_id
          union all
          select donation_id, line_id, return_id, ingredient_id, pounds_per_case, price_per_pound,
            transfer_id, case when transfer_id is not null then processor_id end
          from entry
        ) listed group by listed.* having count(*) <> 2
      ) then raise 'A route did not settle the ledger.';
      end if;
      return null;
    end $$;
    foreach name in array array[
      'donation', 'transfer', 'agreement', 'content', 'receipt_line', 'case_return']
    loop
      execute format('create constraint trigger settled after insert or update or delete on %I
        deferrable initially deferred for each row execute function check_settled()', name);
    end loop;
  end $do$
  """

fn with_settled_check(scene: fn()) {
  with_catalog(() => {
    expect database_accepts("{settled_check}")
    scene()
  })
}

// This finds each route by itself too, so it catches a new one that forgets `ledger.settle`.
test "no request panics, gets a 500 or leaves the ledger unsettled" (seed: FewSeeds) {
  set_time_limit(10m)
  request_search.run(with_settled_check, seed, set_up_staff, requests: 400)
}

test "whatever fails, a receipt that's sent again is credited once" {
  set_time_limit(10m)
  with_catalog(() => {
    lines = [arrived(order_everything(), pizza, 2)]
    _ = added(post_donation("D-1", "2027-02-01", cheese, "100"))
    cook = hire("cook", "kitchen").with_header("idempotency-key", "k")
    _ = simulate(() => post_receipt("T-1", "2027-02-02", lines, client: cook))
    expect post_receipt("T-1", "2027-02-02", lines, client: cook).status() == 201
    expect admin().get("/receipts").int_at("items.size") == 1
    expect members(admin().get("/balances"), "items.0", "remaining_pounds discounts_earned")
      == "remaining_pounds=90.0000 discounts_earned=20.00"
  })
}

// Pads a JSON body with spaces, to this many bytes.
fn padded(text: Str, size: Int) -> Text { text + " ".repeat(size - text.size) }

test "a body may be 1 MiB, and one that's a byte longer is refused and saves nothing" {
  with_catalog(() => {
    line = billed("T-1", pizza, 1, "0")
    invoice =
      body("<'distributor_id':1,'number':'I-1','invoiced_on':'2027-02-28','lines':[{line}]>")
    expect admin().post("/invoices", padded(invoice, 1_048_577)).status() == 413
    expect admin().get("/invoices").int_at("items.size") == 0
    expect admin().post("/invoices", padded(invoice, 1_048_576)).status() == 201
  })
}

test "a body that's too long is refused for each kind of writer, once their role is checked" {
  with_catalog(() => {
    (cook, too_long) = (hire("cook", "kitchen"), padded(body("<>"), 1_048_577))
    for path in ["/receipts", "/donations", "/accounts"] {
      expect admin().post(path, too_long).status() == 413
      expect cook.post(path, too_long).status() == if path == "/receipts" { 413 } else { 403 }
      expect scenarios.anonymous().post(path, too_long).status() == 401
    }
  })
}

test "a day can be used from the moment that it begins in the earliest time zone" {
  with_catalog(() => {
    // The clock starts just after 09:00 UTC, and that zone's midnight is at 10:00.
    scenarios.wait(58m)
    expect post_donation("D-1", "2027-03-02", cheese, "1").text_at("code") == "future_day"
    scenarios.wait(2m)
    expect post_donation("D-1", "2027-03-02", cheese, "1").status() == 201
  })
}
