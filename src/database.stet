// The tables.
import server/db
import server/db_rules
import server/idempotency_sql

pub type Migrations {}

// At startup the server runs any of these that it hasn't run before. To change a table, add a step
// at the end, and never edit one that has run.
pub Migrations is db.Schema {
  steps = [
    // Another app has another id, so neither starts on the other's database.
    db.app_id("199827735a7d5e0c"),
    idempotency_sql.create_table,
    // Every write locks this table's one row.
    db.step(
      "create_district",
      """
        create table district (id bigint primary key check (id = 1));
        insert into district values (1)
        """,
    ),
    db.step(
      "create_account",
      """
        create table account (
          id bigserial primary key,
          name text not null,
          role text not null,
          token_hash bytea unique);
        insert into account (name, role) values ('admin', 'director')
        """,
    ),
    db.step(
      "create_processor",
      "create table processor (id bigserial primary key, name text not null unique)",
    ),
    db.step(
      "create_catalog",
      """
        create table distributor (id bigserial primary key, name text not null unique);
        create table ingredient (id bigserial primary key, name text not null unique);
        create table product (
          id bigserial primary key,
          processor_id bigint not null references processor,
          code text not null,
          name text not null,
          unique (processor_id, code))
        """,
    ),
    db.step(
      "create_agreement",
      """
        create table agreement (
          id bigserial primary key,
          product_id bigint not null references product,
          starts_on date not null,
          unique (product_id, starts_on));
        create table content (
          agreement_id bigint not null references agreement on delete cascade,
          ingredient_id bigint not null references ingredient,
          pounds_per_case numeric(18, 4) not null check (pounds_per_case > 0),
          price_per_pound numeric(18, 4) not null check (price_per_pound >= 0),
          primary key (agreement_id, ingredient_id))
        """,
    ),
    db.step(
      "create_order",
      """
        create table purchase_order (
          id bigserial primary key,
          distributor_id bigint not null references distributor,
          number text not null,
          due_on date not null,
          is_closed boolean not null default false,
          unique (number, distributor_id));
        create table order_line (
          order_id bigint not null references purchase_order on delete cascade,
          product_id bigint not null references product,
          cases bigint not null check (cases > 0),
          primary key (order_id, product_id))
        """,
    ),
    db.step(
      "create_donation",
      """
        create table donation (
          id bigserial primary key,
          processor_id bigint not null references processor,
          ingredient_id bigint not null references ingredient,
          number text not null,
          donated_on date not null,
          pounds numeric(18, 4) not null check (pounds > 0),
          unique (processor_id, ingredient_id, number))
        """,
    ),
    db.step(
      "create_receipt",
      """
        create table receipt (
          id bigserial primary key,
          distributor_id bigint not null references distributor,
          ticket text not null,
          received_on date not null,
          recorded_by bigint not null references account,
          unique (ticket, distributor_id));
        create index receipt_by_day on receipt (received_on);
        create table receipt_line (
          id bigserial primary key,
          receipt_id bigint not null references receipt on delete cascade,
          order_id bigint not null,
          ordered_product_id bigint not null,
          product_id bigint not null references product,
          cases bigint not null check (cases > 0),
          foreign key (order_id, ordered_product_id) references order_line);
        create index receipt_line_by_receipt on receipt_line (receipt_id);
        create index receipt_line_by_order on receipt_line (order_id, ordered_product_id)
        """,
    ),
    // Returns and receipt lines share one sequence of ids, which orders the events of one day.
    db.step(
      "create_return",
      """
        create table case_return (
          id bigint primary key default nextval('receipt_line_id_seq'),
          line_id bigint not null references receipt_line on delete cascade,
          number text not null,
          returned_on date not null,
          cases bigint not null check (cases > 0),
          recorded_by bigint not null references account,
          unique (line_id, number));
        create index return_by_day on case_return (returned_on)
        """,
    ),
    db_rules.always(
      "no_case_is_returned_twice",
      "receipt_line",
      "cases >= (select coalesce(sum(cases), 0) from case_return where line_id = receipt_line.id)",
    ),
    // Each balance's statement, which ledger.stet derives from the other tables. The foreign keys
    // are checked at the commit, so deleting a record without settling fails.
    db.step(
      "create_entry",
      """
        create table entry (
          processor_id bigint not null references processor,
          ingredient_id bigint not null references ingredient,
          position bigint not null,
          day date not null,
          donation_id bigint references donation deferrable initially deferred,
          line_id bigint references receipt_line deferrable initially deferred,
          return_id bigint references case_return deferrable initially deferred,
          cases bigint not null,
          pounds_per_case numeric(18, 4),
          price_per_pound numeric(18, 4),
          case_discount numeric(18, 2),
          pounds numeric(18, 4) not null,
          discount numeric(18, 2) not null,
          balance numeric(18, 4) not null,
          primary key (processor_id, ingredient_id, position),
          constraint never_overdrawn check (balance >= 0),
          constraint only_received_cases_earn check (line_id is not null or discount = 0));
        create index entry_by_day on entry (processor_id, ingredient_id, day, position);
        create index entry_by_donation on entry (donation_id) where donation_id is not null;
        create index entry_by_line on entry (line_id);
        create index entry_by_return on entry (return_id) where return_id is not null
        """,
    ),
    db.step(
      "create_invoice",
      """
        create table invoice (
          id bigserial primary key,
          distributor_id bigint not null references distributor,
          number text not null,
          invoiced_on date not null,
          unique (number, distributor_id));
        create table invoice_line (
          id bigserial primary key,
          invoice_id bigint not null references invoice on delete cascade,
          ticket text not null,
          product_id bigint not null references product,
          cases bigint not null,
          discount numeric(18, 2) not null);
        create index invoice_line_by_invoice on invoice_line (invoice_id);
        create index invoice_line_by_ticket on invoice_line (ticket, product_id)
        """,
    ),
    db.step(
      "create_report",
      """
        create table report (
          id bigserial primary key,
          processor_id bigint not null references processor,
          month text not null,
          unique (month, processor_id));
        create table report_line (
          report_id bigint not null references report on delete cascade,
          product_id bigint not null references product,
          cases bigint not null,
          primary key (report_id, product_id));
        create table report_draw (
          report_id bigint not null,
          product_id bigint not null,
          ingredient_id bigint not null references ingredient,
          pounds numeric(18, 4) not null,
          primary key (report_id, product_id, ingredient_id),
          foreign key (report_id, product_id) references report_line on delete cascade);
        create table report_balance (
          report_id bigint not null references report on delete cascade,
          ingredient_id bigint not null references ingredient,
          pounds numeric(18, 4) not null,
          primary key (report_id, ingredient_id))
        """,
    ),
    // The ledger starts again from stored entries, so a wrong one would carry on into every later
    // credit. A statement only grows or shrinks at its end, and each new entry is checked against
    // the one before it and against its record.
    //
    // These triggers run once for all of a write's rows. As db_rules, which run for each row, they
    // made a correction to an early day six times as slow.
    db_rules.on_update("entries_are_only_replaced", "entry", "false").ignorable(),
    db.step(
      "delete_entries_from_the_end",
      """
        create function check_deleted_entries() returns trigger language plpgsql as $$ begin
          if exists (
            select 1 from (
              select processor_id, ingredient_id, min(position) as first from deleted group by 1, 2
            ) gap
            where first < (
              select max(position) from entry
              where processor_id = gap.processor_id and ingredient_id = gap.ingredient_id)
          ) then raise check_violation using message = 'A deleted entry has others after it.';
          end if;
          return null;
        end $$;
        create trigger deleted_from_the_end after delete on entry referencing old table as deleted
          for each statement execute function check_deleted_entries()
        """,
    ).ignorable(),
    db.step(
      "balances_add_up",
      """
        create function check_added_balances() returns trigger language plpgsql as $$ begin
          if exists (
            select 1 from (
              select *, lag(position) over statement as last_position,
                lag(day) over statement as last_day, lag(balance) over statement as last_balance
              from added
              window statement as (partition by processor_id, ingredient_id order by position)
            ) this
            where case
              when position = 1 then balance = pounds
              when last_position = position - 1 then
                balance = last_balance + pounds and day >= last_day
              else (
                select this.balance = balance + this.pounds and this.day >= day from entry
                where processor_id = this.processor_id and ingredient_id = this.ingredient_id
                  and position = this.position - 1)
            end is not true
          ) then raise check_violation using message = 'An entry does not follow from the last.';
          end if;
          return null;
        end $$;
        create trigger balances_add_up after insert on entry referencing new table as added
          for each statement execute function check_added_balances()
        """,
    ).ignorable(),
    // The triggers only see new writes, so this checks what's stored already.
    db.step(
      "check_stored_balances",
      """
        do $$ begin
          if exists (
            select 1 from (
              select position, balance, row_number() over statement as expected_position,
                sum(pounds) over statement as expected_balance
              from entry
              window statement as (partition by processor_id, ingredient_id order by day, position)
            ) stored where position <> expected_position or balance <> expected_balance
          ) then raise check_violation using message = 'A stored balance does not add up.';
          end if;
        end $$
        """,
    ).ignorable(),
    // After a return, the line's remaining cases keep as much of its weight as they can hold. A
    // plan that's made while the tables are small is kept, so it mustn't be one that scans them.
    db.step(
      "entries_match_their_records",
      """
        create function check_added_weights() returns trigger language plpgsql
        set enable_seqscan = off as $$ begin
          if exists (
            select 1 from added where case
              when return_id is not null then (
                select line_id = added.line_id and returned_on = added.day and cases = -added.cases
                from case_return where id = added.return_id
              ) and (
                select -sum(pounds) - added.pounds
                  = least(-sum(pounds), (sum(cases) + added.cases) * added.pounds_per_case)
                from entry
                where line_id = added.line_id and ingredient_id = added.ingredient_id
                  and position < added.position and pounds_per_case = added.pounds_per_case
                  and price_per_pound = added.price_per_pound)
              when line_id is not null then (
                select received_on = added.day and cases = added.cases
                from receipt_line join receipt on receipt.id = receipt_id
                where receipt_line.id = added.line_id
              ) and pounds_per_case is not null
                and -pounds = least(cases * pounds_per_case, balance - pounds)
              else (
                select processor_id = added.processor_id and ingredient_id = added.ingredient_id
                  and donated_on = added.day and pounds = added.pounds
                from donation where id = added.donation_id)
            end is not true
          ) then raise check_violation using message = 'An entry does not match its record.';
          end if;
          return null;
        end $$;
        create trigger entries_match_their_records after insert on entry
          referencing new table as added for each statement execute function check_added_weights()
        """,
    ).ignorable(),
    db.step(
      "post_each_record_once",
      """
        create unique index one_entry_for_a_donation on entry (donation_id)
          where donation_id is not null;
        create unique index one_entry_for_a_move
          on entry (line_id, ingredient_id, coalesce(return_id, 0));
        drop index entry_by_donation, entry_by_line
        """,
    ).ignorable(),
    // Matching looks up each product's lines on a receipt.
    db.step(
      "index_receipt_lines_by_product",
      """
        create index receipt_line_by_product on receipt_line (receipt_id, product_id);
        drop index receipt_line_by_receipt
        """,
    ).ignorable(),
    // This is `spelling.canonical`, for names, which are stored as they were typed. It lists
    // Unicode's spaces and the letters, since `upper` and patterns depend on the database's locale.
    db.step(
      "create_canonical",
      """
        create function canonical(name text) returns text language sql immutable return translate(
          btrim(name, U&'\\0009\\000A\\000B\\000C\\000D\\0020\\0085\\00A0\\1680'
            || U&'\\2000\\2001\\2002\\2003\\2004\\2005\\2006\\2007\\2008\\2009\\200A'
            || U&'\\2028\\2029\\202F\\205F\\3000'),
          'abcdefghijklmnopqrstuvwxyz', 'ABCDEFGHIJKLMNOPQRSTUVWXYZ')
        """,
    ).ignorable(),
    // A list may already have a name in several spellings. The index leaves out all but the first,
    // which is enough to refuse any more, since no name is ever changed or deleted.
    db.step(
      "one_processor_for_a_name",
      """
        alter table processor add column is_old_double boolean not null default false;
        update processor set is_old_double = true where id in (
          select id from processor except select min(id) from processor group by canonical(name));
        create unique index one_processor_for_a_name on processor (canonical(name))
          where not is_old_double
        """,
    ).ignorable(),
    db.step(
      "one_distributor_for_a_name",
      """
        alter table distributor add column is_old_double boolean not null default false;
        update distributor set is_old_double = true where id in (
          select id from distributor except select min(id) from distributor group by canonical(name));
        create unique index one_distributor_for_a_name on distributor (canonical(name))
          where not is_old_double
        """,
    ).ignorable(),
    db.step(
      "one_ingredient_for_a_name",
      """
        alter table ingredient add column is_old_double boolean not null default false;
        update ingredient set is_old_double = true where id in (
          select id from ingredient except select min(id) from ingredient group by canonical(name));
        create unique index one_ingredient_for_a_name on ingredient (canonical(name))
          where not is_old_double
        """,
    ).ignorable(),
    // A claim's lines are kept as they were made, in the order of their ids. What has become of
    // each is worked out when it's read, so no correction has to remember the claims.
    db.step(
      "create_claim",
      """
        create table claim (
          id bigserial primary key,
          distributor_id bigint not null references distributor,
          number text not null,
          claimed_on date not null,
          unique (number, distributor_id),
          unique (id, distributor_id));
        create table claim_line (
          id bigserial primary key,
          claim_id bigint not null,
          distributor_id bigint not null,
          ticket text not null,
          day date not null,
          product_id bigint not null references product,
          amount numeric(19, 2) not null check (amount > 0),
          invoices text[] not null,
          foreign key (claim_id, distributor_id) references claim (id, distributor_id)
            on delete cascade,
          unique (ticket, distributor_id, product_id, claim_id));
        create index claim_line_by_claim on claim_line (claim_id)
        """,
    ).ignorable(),
    db_rules.on_update("claim_lines_never_change", "claim_line", "false").ignorable(),
    // A payment is an invoice whose lines name a claim's.
    db.step(
      "pay_claim_lines",
      """
        alter table invoice_line add column claim_line_id bigint references claim_line,
          add constraint a_payment_only_gives
            check (claim_line_id is null or (cases = 0 and discount > 0));
        create index invoice_line_by_claim_line on invoice_line (claim_line_id)
          where claim_line_id is not null
        """,
    ).ignorable(),
    db_rules.always(
      "no_claim_line_is_overpaid",
      "claim_line",
      "amount >= (select coalesce(sum(discount), 0) from invoice_line where claim_line_id = claim_line.id)",
    ).ignorable(),
    db.step(
      "create_write_off",
      """
        create table write_off (
          claim_id bigint primary key references claim,
          written_off_on date not null,
          reason text not null)
        """,
    ).ignorable(),
    db.step(
      "create_transfer",
      """
        create table transfer (
          id bigserial primary key,
          from_processor_id bigint not null references processor,
          to_processor_id bigint not null references processor,
          ingredient_id bigint not null references ingredient,
          number text not null,
          moved_on date not null,
          pounds numeric(18, 4) not null check (pounds > 0),
          check (from_processor_id <> to_processor_id),
          unique (from_processor_id, ingredient_id, number));
        create index transfer_by_day on transfer (moved_on)
        """,
    ).ignorable(),
    // A transfer has an entry on each of two statements. An older build would show those as
    // donations, so this step isn't ignorable.
    db.step(
      "post_transfers",
      """
        alter table entry
          add column transfer_id bigint references transfer deferrable initially deferred;
        create unique index one_entry_for_each_side on entry (transfer_id, processor_id)
          where transfer_id is not null
        """,
    ),
    // This is the check from "entries_match_their_records", with a first case for transfers.
    db.step(
      "entries_match_their_transfers",
      """
        create or replace function check_added_weights() returns trigger language plpgsql
        set enable_seqscan = off as $$ begin
          if exists (
            select 1 from added where case
              when transfer_id is not null then (
                select ingredient_id = added.ingredient_id and moved_on = added.day
                  and case added.processor_id
                    when from_processor_id then
                      -added.pounds = least(pounds, added.balance - added.pounds)
                    when to_processor_id then added.pounds >= 0
                  end
                from transfer where id = added.transfer_id
              ) and num_nonnulls(donation_id, line_id, return_id) = 0
              when return_id is not null then (
                select line_id = added.line_id and returned_on = added.day and cases = -added.cases
                from case_return where id = added.return_id
              ) and (
                select -sum(pounds) - added.pounds
                  = least(-sum(pounds), (sum(cases) + added.cases) * added.pounds_per_case)
                from entry
                where line_id = added.line_id and ingredient_id = added.ingredient_id
                  and position < added.position and pounds_per_case = added.pounds_per_case
                  and price_per_pound = added.price_per_pound)
              when line_id is not null then (
                select received_on = added.day and cases = added.cases
                from receipt_line join receipt on receipt.id = receipt_id
                where receipt_line.id = added.line_id
              ) and pounds_per_case is not null
                and -pounds = least(cases * pounds_per_case, balance - pounds)
              else (
                select processor_id = added.processor_id and ingredient_id = added.ingredient_id
                  and donated_on = added.day and pounds = added.pounds
                from donation where id = added.donation_id)
            end is not true
          ) then raise check_violation using message = 'An entry does not match its record.';
          end if;
          return null;
        end $$
        """,
    ).ignorable(),
    // A transfer's two entries are written one statement at a time, so this waits for the commit.
    // Unlike one of db_rules, it doesn't run for other entries.
    db.step(
      "transfers_add_up",
      """
        create function check_both_sides() returns trigger language plpgsql
        set enable_seqscan = off as $$ declare checked bigint; begin
          if tg_table_name = 'transfer' then checked = new.id;
          else checked = coalesce(new.transfer_id, old.transfer_id);
          end if;
          if exists (select 1 from transfer where id = checked)
            and (select count(*) <> 2 or sum(pounds) <> 0 from entry where transfer_id = checked)
          then raise check_violation using message = 'A transfer makes or loses weight.';
          end if;
          return null;
        end $$;
        create constraint trigger added_side_adds_up after insert on entry
          deferrable initially deferred for each row when (new.transfer_id is not null)
          execute function check_both_sides();
        create constraint trigger deleted_side_adds_up after delete on entry
          deferrable initially deferred for each row when (old.transfer_id is not null)
          execute function check_both_sides();
        create constraint trigger transfer_adds_up after insert on transfer
          deferrable initially deferred for each row execute function check_both_sides()
        """,
    ).ignorable(),
    // A line that has returns can't be deleted.
    db.step(
      "keep_returns",
      """
        alter table case_return drop constraint case_return_line_id_fkey,
          add constraint case_return_line_id_fkey foreign key (line_id) references receipt_line
        """,
    ).ignorable(),
    // An older build would count replacements toward their orders, so this step isn't ignorable.
    db.step(
      "mark_replacements",
      """
        alter table receipt_line add column replacement_cases bigint not null default 0,
          add constraint replacements_are_cases check (replacement_cases between 0 and cases)
        """,
    ),
  ]
}
