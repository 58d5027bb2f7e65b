// Characters that can't be seen, in numbers, tickets, codes and names.
import json
import random
import sql
import server/scenarios { Reply }
import ./scene {
  Only, add_named, added, admin, after_upgrade, arrived, billed, cheese, each_of, lines_of, missing,
  order_everything, pizza, post_claim, post_donation, post_invoice, post_order, post_payment,
  post_product, post_receipt, post_return, post_transfer, receive, refusal, with_catalog,
}

with scenarios

test "an invisible character doesn't make an invoice, a ticket or a name new" {
  with_catalog(() => {
    _ = added(post_donation("D-1", "2027-02-01", cheese, "1000"))
    _ = receive("T-1", "2027-02-10", arrived(order_everything(), pizza, 10))
    lines = [billed("T-1", pizza, 10, "50")]
    _ = added(post_invoice("I-1", lines))
    for reply in [
      post_invoice("I-1\u{200b}", lines),
      post_invoice("I-2", [billed("\u{feff}T-1", pizza, 10, "50")]),
      post_donation("D-\u{ad}1", "2027-02-01", cheese, "1000"),
      post_product("PZ\u{1}"),
      add_named("/processors", "Acme\u{fe0f}"),
    ] {
      expect refusal(reply) == "422 invisible_character"
    }

    expect missing("total") == "total=50.00"
    expect each_of(admin().get("/invoices"), "items", "number") == [`"I-1"`]
    expect refusal(post_invoice("I-1\\t", lines)) == "409 already_recorded"
    _ = added(add_named("/processors", "Café"))
  })
}

test "text that's blank, too long or has a zero byte gets 400, whatever else is invisible" {
  with_catalog(() => {
    for reply in [
      add_named("/processors", "\u{200b}"),
      add_named("/processors", "A\u{0}"),
      post_product("\t"),
      post_product("P".repeat(64) + "\u{200b}"),
      post_product("P\u{0}"),
      post_product("P\u{200b}", "\u{0}"),
      post_invoice("I\u{200b}", [billed("T\\u0000", pizza, 1, "0")]),
      admin().get("/receipts?ticket=T%00"),
    ] {
      expect reply.status() == 400
    }
  })
}

test "products' and accounts' names may have an invisible character" {
  with_catalog(() => {
    _ = added(post_product("PZ", "Pizza \u{2764}\u{fe0f}"))
    _ = scene.hire("Ann\u{200c}", "kitchen")
  })
}

// ## Every place that takes one

// Unicode 17's control, format and default-ignorable characters, as the first and last of each run.
// The zero byte is left out, since it gets 400.
const invisible_runs = [
  (0x1, 0x1f),
  (0x7f, 0x9f),
  (0xad, 0xad),
  (0x34f, 0x34f),
  (0x600, 0x605),
  (0x61c, 0x61c),
  (0x6dd, 0x6dd),
  (0x70f, 0x70f),
  (0x890, 0x891),
  (0x8e2, 0x8e2),
  (0x115f, 0x1160),
  (0x17b4, 0x17b5),
  (0x180b, 0x180f),
  (0x200b, 0x200f),
  (0x202a, 0x202e),
  (0x2060, 0x206f),
  (0x3164, 0x3164),
  (0xfe00, 0xfe0f),
  (0xfeff, 0xfeff),
  (0xffa0, 0xffa0),
  (0xfff0, 0xfffb),
  (0x110bd, 0x110bd),
  (0x110cd, 0x110cd),
  (0x13430, 0x1343f),
  (0x1bca0, 0x1bca3),
  (0x1d173, 0x1d17a),
  (0xe0000, 0xe0fff),
]

// The controls that are also spaces.
const ignored_at_ends = [0x9, 0xa, 0xb, 0xc, 0xd, 0x85]

fn should_refuse(code: Int, is_at_an_end: Bool) -> Bool {
  invisible_runs.any(((first, last)) => first <= code <= last)
    and not (is_at_an_end and ignored_at_ends.has(code))
}

test "all of Unicode is sorted into visible and invisible, in the middle and at the ends" {
  for code in 1..=0x10ffff {
    char = Char.of(u32(code)) else continue
    expect is_invisible(char) == should_refuse(code, false)
    if code <= 0xffff {
      expect is_refused("{char}X{char}") == should_refuse(code, true)
    }
  }
}

fn is_refused(text: Str) -> Bool {
  check_visible(text) catch _ { return true }
  false
}

table Place      | column: Str {
  processor      | "processor.name"
  distributor    | "distributor.name"
  ingredient     | "ingredient.name"
  product        | "product.code"
  order          | "purchase_order.number"
  donation       | "donation.number"
  transfer       | "transfer.number"
  receipt        | "receipt.ticket"
  pickup_slip    | "case_return.number"
  invoice        | "invoice.number"
  invoice_ticket | "invoice_line.ticket"
  claim_number   | "claim.number"
  payment        | "invoice.number"
}

// Sends a request that's fine apart from this text. `count` is different each time.
fn Place.send(self, text: Str, count: Int) -> Reply {
  (quoted, day) = (json.quote(text), "2027-02-20")
  typed = quoted[1..quoted.size - 1]
  match self {
    :processor | :distributor | :ingredient => add_named("/{@name}s", text)
    :product => post_product(text)
    :order => post_order(typed, day, [(pizza, 1)])
    :donation => post_donation(typed, day, cheese, "1")
    :transfer => post_transfer(typed, day, "1")
    :receipt => post_receipt(typed, day, [arrived(1, pizza, 1)])
    :pickup_slip => post_return(typed, day, 1, 1)
    :invoice => post_invoice(typed, [billed("T-1", pizza, 0, "1")])
    :invoice_ticket =>
      post_invoice("N-{count}", [billed("T-1", pizza, 0, "1"), billed(typed, pizza, 0, "1")])
    :claim_number => {
      _ = post_invoice("N-{count}", [billed("T-1", pizza, 0, "-1")])
      post_claim(text, day)
    }
    :payment => post_payment(1, typed, day, "1")
  }
}

test "each number, ticket, code and name is refused just when it has an invisible character" {
  set_time_limit(2m)
  place = each(Place.all)
  var rng = random.new(Int(place))
  edges = invisible_runs.flat_map(((first, last)) => [max(first - 1, 1), first, last, last + 1])
  with_catalog(() => {
    _ = receive("T-1", "2027-02-10", arrived(order_everything(), pizza, 1000))
    _ = added(post_invoice("I-1", [billed("T-1", pizza, 0, "-1000")]))
    _ = added(post_claim("C-1", "2027-02-20"))
    for count, code in edges + ignored_at_ends + ignored_at_ends {
      (char, at) = (Char.of(u32(code)) else panic("it's a character"), rng.below(3))
      text = ["{char}X{count}", "X{char}{count}", "X{count}{char} "][at]
      reply = place.send(text, count)
      if should_refuse(code, at != 1) {
        expect reply.status() == 422 and reply.text_at("code") == "invisible_character"

        // Nothing was recorded, so the same request is still new once its text has been retyped.
        expect place.send("X{count}", count).status() == 201
      } else {
        expect reply.status() == 201
      }
    }
  })
}

// A table that's added later fails this until it has a `Place`. A claim's lines only copy tickets.
test "every column of numbers, tickets or codes is one of those places" {
  with_catalog(() => {
    others = scene.select("""
      select table_name || '.' || column_name from information_schema.columns
      where table_schema = current_schema and table_name !~ '^st_'
        and column_name in ('number', 'ticket', 'code', 'name')
        and table_name || '.' || column_name <> all({Place.all.map(place => place.column)}::text[])
      order by 1
      """)
    expect others == [["account.name"], ["claim_line.ticket"], ["product.name"]]
  })
}

// ## A database from when they were accepted

const while_they_were_accepted = 35  // migrations

// 10 pizzas arrived, and were billed with no discount.
const pasted_ticket: Sql = """
  insert into processor (name) values ('Acme'), ('Acme' || chr(8203));
  insert into distributor (name) values ('Metro');
  insert into ingredient (name) values ('Cheese');
  insert into product (processor_id, code, name) values (1, 'PZ', 'Pizza');
  insert into agreement (product_id, starts_on) values (1, '2026-07-01');
  insert into content values (1, 1, 5, 2);
  insert into donation (processor_id, ingredient_id, number, donated_on, pounds)
  values (1, 1, 'D-1', '2027-02-01', 1000);
  insert into purchase_order (distributor_id, number, due_on)
  values (1, 'PO-1' || chr(8203), '2027-02-10');
  insert into order_line values (1, 1, 10);
  insert into receipt (distributor_id, ticket, received_on, recorded_by)
  values (1, 'T-1' || chr(8203), '2027-02-10', 1);
  insert into receipt_line (receipt_id, order_id, ordered_product_id, product_id, cases)
  values (1, 1, 1, 1, 10);
  insert into entry
    (processor_id, ingredient_id, position, day, donation_id, line_id, cases, pounds_per_case,
      price_per_pound, case_discount, pounds, discount, balance)
  values (1, 1, 1, '2027-02-01', 1, null, 0, null, null, null, 1000, 0, 1000),
    (1, 1, 2, '2027-02-10', null, 1, 10, 5, 2, 10, -50, 100, 950);
  insert into invoice (distributor_id, number, invoiced_on)
  values (1, 'I-1' || chr(8203), '2027-02-11');
  insert into invoice_line (invoice_id, ticket, product_id, cases, discount)
  values (1, 'T-1' || chr(8203), 1, 10, 0)
  """

test "records that already have an invisible character can still be found, claimed and paid" {
  after_upgrade(while_they_were_accepted, pasted_ticket, () => {
    expect missing("total") == "total=100.00"
    expect admin().get("/processors").text_at("items.1.name") == "Acme\u{200b}"
    for search in [
      "/receipts?ticket=t-1", "/matches?ticket=t-1", "/missing-discounts?ticket=t-1",
      "/orders?number=po-1", "/invoices?number=i-1",
    ] {
      expect admin().get("{search}%E2%80%8B").int_at("items.size") == 1
      expect admin().get(search).int_at("items.size") == 0
    }

    id = added(post_claim("C-1", "2027-02-20", Only { ticket: "T-1\u{200b}" }))
    expect lines_of(id, "amount") == ["100.00"]
    payment = added(post_payment(id, "CM-1", "2027-02-21", "100"))
    expect admin().get("/invoices/{payment}").text_at("lines.0.ticket") == "T-1\u{200b}"
    expect missing("total") == "total=0.00"
    _ = added(post_return("R-1", "2027-02-22", 1, 1))
  })
}
