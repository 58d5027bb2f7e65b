// The tables.
import server/db
import server/db_rules
import server/idempotency_sql

pub type Migrations {}

// At startup the server runs any of these that it hasn't run before. To change a table, add a step
// at the end, and never edit one that has run.
pub Migrations is db.Schema {
  steps = [
    // Another app has another id, so neither starts on the other's database.
    db.app_id("199827735a7d5e0c"),
    idempotency_sql.create_table,
    // Every write locks this table's one row.
    db.step(
      "create_district",
      """
        create table district (id bigint primary key check (id = 1));
        insert into district values (1)
        """,
    ),
    db.step(
      "create_account",
      """
        create table account (
          id bigserial primary key,
          name text not null,
          role text not null,
          token_hash bytea unique);
        insert into account (name, role) values ('admin', 'director')
        """,
    ),
    db.step(
      "create_processor",
      "create table processor (id bigserial primary key, name text not null unique)",
    ),
    db.step(
      "create_catalog",
      """
        create table distributor (id bigserial primary key, name text not null unique);
        create table ingredient (id bigserial primary key, name text not null unique);
        create table product (
          id bigserial primary key,
          processor_id bigint not null references processor,
          code text not null,
          name text not null,
          unique (processor_id, code))
        """,
    ),
    db.step(
      "create_agreement",
      """
        create table agreement (
          id bigserial primary key,
          product_id bigint not null references product,
          starts_on date not null,
          unique (product_id, starts_on));
        create table content (
          agreement_id bigint not null references agreement on delete cascade,
          ingredient_id bigint not null references ingredient,
          pounds_per_case numeric(18, 4) not null check (pounds_per_case > 0),
          price_per_pound numeric(18, 4) not null check (price_per_pound >= 0),
          primary key (agreement_id, ingredient_id))
        """,
    ),
    db.step(
      "create_order",
      """
        create table purchase_order (
          id bigserial primary key,
          distributor_id bigint not null references distributor,
          number text not null,
          due_on date not null,
          is_closed boolean not null default false,
          unique (number, distributor_id));
        create table order_line (
          order_id bigint not null references purchase_order on delete cascade,
          product_id bigint not null references product,
          cases bigint not null check (cases > 0),
          primary key (order_id, product_id))
        """,
    ),
    db.step(
      "create_donation",
      """
        create table donation (
          id bigserial primary key,
          processor_id bigint not null references processor,
          ingredient_id bigint not null references ingredient,
          number text not null,
          donated_on date not null,
          pounds numeric(18, 4) not null check (pounds > 0),
          unique (processor_id, ingredient_id, number))
        """,
    ),
    db.step(
      "create_receipt",
      """
        create table receipt (
          id bigserial primary key,
          distributor_id bigint not null references distributor,
          ticket text not null,
          received_on date not null,
          recorded_by bigint not null references account,
          unique (ticket, distributor_id));
        create index receipt_by_day on receipt (received_on);
        create table receipt_line (
          id bigserial primary key,
          receipt_id bigint not null references receipt on delete cascade,
          order_id bigint not null,
          ordered_product_id bigint not null,
          product_id bigint not null references product,
          cases bigint not null check (cases > 0),
          foreign key (order_id, ordered_product_id) references order_line);
        create index receipt_line_by_receipt on receipt_line (receipt_id);
        create index receipt_line_by_order on receipt_line (order_id, ordered_product_id)
        """,
    ),
    // Returns and receipt lines share one sequence of ids, which orders the events of one day.
    db.step(
      "create_return",
      """
        create table case_return (
          id bigint primary key default nextval('receipt_line_id_seq'),
          line_id bigint not null references receipt_line on delete cascade,
          number text not null,
          returned_on date not null,
          cases bigint not null check (cases > 0),
          recorded_by bigint not null references account,
          unique (line_id, number));
        create index return_by_day on case_return (returned_on)
        """,
    ),
    db_rules.always(
      "no_case_is_returned_twice",
      "receipt_line",
      "cases >= (select coalesce(sum(cases), 0) from case_return where line_id = receipt_line.id)",
    ),
    // Each balance's statement, which ledger.stet derives from the other tables. The foreign keys
    // are checked at the commit, so deleting a record without settling fails.
    db.step(
      "create_entry",
      """
        create table entry (
          processor_id bigint not null references processor,
          ingredient_id bigint not null references ingredient,
          position bigint not null,
          day date not null,
          donation_id bigint references donation deferrable initially deferred,
          line_id bigint references receipt_line deferrable initially deferred,
          return_id bigint references case_return deferrable initially deferred,
          cases bigint not null,
          pounds_per_case numeric(18, 4),
          price_per_pound numeric(18, 4),
          case_discount numeric(18, 2),
          pounds numeric(18, 4) not null,
          discount numeric(18, 2) not null,
          balance numeric(18, 4) not null,
          primary key (processor_id, ingredient_id, position),
          constraint never_overdrawn check (balance >= 0),
          constraint only_received_cases_earn check (line_id is not null or discount = 0));
        create index entry_by_day on entry (processor_id, ingredient_id, day, position);
        create index entry_by_donation on entry (donation_id) where donation_id is not null;
        create index entry_by_line on entry (line_id);
        create index entry_by_return on entry (return_id) where return_id is not null
        """,
    ),
    db.step(
      "create_invoice",
      """
        create table invoice (
          id bigserial primary key,
          distributor_id bigint not null references distributor,
          number text not null,
          invoiced_on date not null,
          unique (number, distributor_id));
        create table invoice_line (
          id bigserial primary key,
          invoice_id bigint not null references invoice on delete cascade,
          ticket text not null,
          product_id bigint not null references product,
          cases bigint not null,
          discount numeric(18, 2) not null);
        create index invoice_line_by_invoice on invoice_line (invoice_id);
        create index invoice_line_by_ticket on invoice_line (ticket, product_id)
        """,
    ),
    db.step(
      "create_report",
      """
        create table report (
          id bigserial primary key,
          processor_id bigint not null references processor,
          month text not null,
          unique (month, processor_id));
        create table report_line (
          report_id bigint not null references report on delete cascade,
          product_id bigint not null references product,
          cases bigint not null,
          primary key (report_id, product_id));
        create table report_draw (
          report_id bigint not null,
          product_id bigint not null,
          ingredient_id bigint not null references ingredient,
          pounds numeric(18, 4) not null,
          primary key (report_id, product_id, ingredient_id),
          foreign key (report_id, product_id) references report_line on delete cascade);
        create table report_balance (
          report_id bigint not null references report on delete cascade,
          ingredient_id bigint not null references ingredient,
          pounds numeric(18, 4) not null,
          primary key (report_id, ingredient_id))
        """,
    ),
  ]
}
