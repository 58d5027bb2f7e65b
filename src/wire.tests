// Characters that can't be seen, in numbers, tickets, codes and names.
import server/scenarios { Reply }
import ./autumn { lines_of, missing, refusal }
import ./scene {
  acme, add_named, added, admin, arrived, billed, body, cheese, each_of, order_everything, pizza,
  post_claim, post_donation, post_invoice, post_payment, post_return, receive, with_catalog,
  with_old_database,
}

with scenarios

fn post_product(code: Str, name: Str = "Pizza") -> Reply {
  admin().post("/products", body("<'processor_id':{acme},'code':'{code}','name':'{name}'>"))
}

test "an invisible character doesn't make an invoice, a ticket or a name new" {
  with_catalog(() => {
    _ = added(post_donation("D-1", "2027-02-01", cheese, "1000"))
    _ = receive("T-1", "2027-02-10", arrived(order_everything(), pizza, 10))
    lines = [billed("T-1", pizza, 10, "50")]
    _ = added(post_invoice("I-1", lines))
    for reply in [
      post_invoice("I-1\u{200b}", lines),
      post_invoice("I-2", [billed("\u{feff}T-1", pizza, 10, "50")]),
      post_donation("D-\u{ad}1", "2027-02-01", cheese, "1000"),
      post_product("PZ\\u0001"),
      add_named("/processors", "Acme\u{fe0f}"),
    ] {
      expect refusal(reply) == "422 invisible_character"
    }

    expect missing("total") == "total=50.00"
    expect each_of(admin().get("/invoices"), "items", "number") == [`"I-1"`]
    expect refusal(post_invoice("I-1\\t", lines)) == "409 already_recorded"
    _ = added(add_named("/processors", "Café"))
  })
}

test "text that's blank, too long or has a zero byte gets 400, whatever else is invisible" {
  with_catalog(() => {
    for reply in [
      add_named("/processors", "\u{200b}"),
      add_named("/processors", "A\u{0}"),
      post_product("\\t"),
      post_product("P".repeat(64) + "\u{200b}"),
      post_product("P\\u0000"),
      post_product("P\u{200b}", "\\u0000"),
      post_invoice("I\u{200b}", [billed("T\\u0000", pizza, 1, "0")]),
      admin().get("/receipts?ticket=T%00"),
    ] {
      expect reply.status() == 400
    }
  })
}

test "products' and accounts' names may have an invisible character" {
  with_catalog(() => {
    _ = added(post_product("PZ", "Pizza \u{2764}\u{fe0f}"))
    _ = scene.hire("Ann\u{200c}", "kitchen")
  })
}

// ## A database from when they were accepted

const while_they_were_accepted = 35  // migrations

// 10 pizzas arrived, and were billed with no discount.
const pasted_ticket: Sql = """
  insert into processor (name) values ('Acme'), ('Acme' || chr(8203));
  insert into distributor (name) values ('Metro');
  insert into ingredient (name) values ('Cheese');
  insert into product (processor_id, code, name) values (1, 'PZ', 'Pizza');
  insert into agreement (product_id, starts_on) values (1, '2026-07-01');
  insert into content values (1, 1, 5, 2);
  insert into donation (processor_id, ingredient_id, number, donated_on, pounds)
  values (1, 1, 'D-1', '2027-02-01', 1000);
  insert into purchase_order (distributor_id, number, due_on)
  values (1, 'PO-1' || chr(8203), '2027-02-10');
  insert into order_line values (1, 1, 10);
  insert into receipt (distributor_id, ticket, received_on, recorded_by)
  values (1, 'T-1' || chr(8203), '2027-02-10', 1);
  insert into receipt_line (receipt_id, order_id, ordered_product_id, product_id, cases)
  values (1, 1, 1, 1, 10);
  insert into entry
    (processor_id, ingredient_id, position, day, donation_id, line_id, cases, pounds_per_case,
      price_per_pound, case_discount, pounds, discount, balance)
  values (1, 1, 1, '2027-02-01', 1, null, 0, null, null, null, 1000, 0, 1000),
    (1, 1, 2, '2027-02-10', null, 1, 10, 5, 2, 10, -50, 100, 950);
  insert into invoice (distributor_id, number, invoiced_on)
  values (1, 'I-1' || chr(8203), '2027-02-11');
  insert into invoice_line (invoice_id, ticket, product_id, cases, discount)
  values (1, 'T-1' || chr(8203), 1, 10, 0)
  """

test "records that already have an invisible character can still be found, claimed and paid" {
  with_old_database(while_they_were_accepted, [pasted_ticket], () => {
    scenarios.start([])
    scenarios.wait(10s)  // for the migrations
    expect missing("total") == "total=100.00"
    expect admin().get("/processors").text_at("items.1.name") == "Acme\u{200b}"
    for search in [
      "/receipts?ticket=t-1", "/matches?ticket=t-1", "/missing-discounts?ticket=t-1",
      "/orders?number=po-1", "/invoices?number=i-1",
    ] {
      expect admin().get("{search}%E2%80%8B").int_at("items.size") == 1
      expect admin().get(search).int_at("items.size") == 0
    }

    id = added(post_claim("C-1", "2027-02-20", ",'ticket':'T-1\u{200b}'"))
    expect lines_of(id, "amount") == ["100.00"]
    payment = added(post_payment(id, "CM-1", "2027-02-21", "100"))
    expect admin().get("/invoices/{payment}").text_at("lines.0.ticket") == "T-1\u{200b}"
    expect missing("total") == "total=0.00"
    _ = added(post_return("R-1", "2027-02-22", 1, 1))
  })
}
