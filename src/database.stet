// The tables, and the rules that the database itself keeps.
import server/db
import server/db_rules
import server/idempotency_sql

pub type Migrations {}

// At startup the server runs any of these that it hasn't run before. To change a table, add a step
// at the end, and never edit one that has run.
pub Migrations is db.Schema {
  steps = [
    db.app_id("35d154e3ea24aad6"),
    idempotency_sql.create_table,
    db.step(
      "create_account",
      """
        create table account (
          id bigserial primary key,
          name text not null,
          role text not null,
          token_hash bytea unique);
        insert into account (name, role) values ('admin', 'office')
        """,
    ),
    db.step(
      "create_part",
      """
        create table part (
          id bigserial primary key,
          name text not null unique,
          daily numeric(8, 2) not null,
          weekly numeric(8, 2) not null,
          monthly numeric(8, 2) not null,
          replacement numeric(8, 2) not null)
        """,
    ),
    db.step(
      "create_site",
      """
        create table site (
          id bigserial primary key,
          name text not null,
          contractor_id bigint not null references account);
        create index site_by_contractor on site (contractor_id, id)
        """,
    ),
    db.step(
      "create_ticket",
      """
        create table ticket (
          id bigserial primary key,
          site_id bigint not null references site,
          kind text not null,
          date date not null,
          recorded_by bigint not null references account,
          recorded_at timestamptz not null default now(),
          unique (site_id, id));
        create table ticket_line (
          id bigserial primary key,
          site_id bigint not null,
          ticket_id bigint not null,
          part_id bigint not null references part,
          pieces bigint not null check (pieces > 0),
          foreign key (site_id, ticket_id) references ticket (site_id, id),
          unique (site_id, ticket_id, part_id));
        create table batch (
          id bigint primary key references ticket_line,
          site_id bigint not null references site,
          daily numeric(8, 2) not null,
          weekly numeric(8, 2) not null,
          monthly numeric(8, 2) not null,
          replacement numeric(8, 2) not null,
          unique (site_id, id))
        """,
    ),
    db.step(
      "add_pickups",
      """
        alter table ticket
          add column clears_site boolean not null default false,
          add column pickup_id bigint,
          add foreign key (site_id, pickup_id) references ticket (site_id, id),
          add check ((kind = 'count') = (pickup_id is not null));
        create unique index counted_once on ticket (pickup_id)
        """,
    ),
    db.step(
      "create_invoice",
      """
        create table invoice (
          site_id bigint not null references site,
          number bigint not null,
          through date not null,
          total numeric(19, 2) not null,
          issued_by bigint not null references account,
          issued_at timestamptz not null default now(),
          primary key (site_id, number));
        create table invoice_line (
          id bigserial primary key,
          site_id bigint not null,
          invoice_number bigint not null,
          batch_id bigint not null,
          charge text not null,
          unit_price numeric(8, 2) not null,
          quantity bigint not null check (quantity <> 0),
          foreign key (site_id, invoice_number) references invoice,
          foreign key (site_id, batch_id) references batch (site_id, id),
          unique (site_id, invoice_number, batch_id, charge))
        """,
    ),
    db.step(
      "add_voiding",
      """
        alter table ticket
          add column voided_by bigint references account,
          add column voided_at timestamptz;
        drop index counted_once;
        create unique index counted_once on ticket (pickup_id) where voided_at is null
        """,
    ),
    db_rules.always(
      "invoice_adds_up",
      "invoice",
      """
        total = (
          select coalesce(sum(unit_price * quantity), 0) from invoice_line
          where site_id = invoice.site_id and invoice_number = invoice.number)
        """,
    ),
    db_rules.on_update("invoice_is_final", "invoice", "false"),
    db_rules.on_delete("invoice_is_kept", "invoice", "false"),
    db_rules.on_update("invoice_line_is_final", "invoice_line", "false"),
    db_rules.on_delete("invoice_line_is_kept", "invoice_line", "false"),
    db_rules.on_update("batch_keeps_its_prices", "batch", "false"),

    // Every bill is worked out from the tickets, so all that can happen to one is to be voided,
    // once.
    db_rules.on_update(
      "ticket_is_only_voided",
      "ticket",
      """
        old.voided_at is null and new.voided_at is not null and new.voided_by is not null
        and new.id = old.id and new.site_id = old.site_id and new.kind = old.kind
        and new.date = old.date and new.clears_site = old.clears_site
        and new.pickup_id is not distinct from old.pickup_id
        and new.recorded_by = old.recorded_by and new.recorded_at = old.recorded_at
        """,
    ),
    db_rules.on_delete("ticket_is_kept", "ticket", "false"),
    db_rules.on_update("ticket_line_is_final", "ticket_line", "false"),
    db_rules.on_delete("ticket_line_is_kept", "ticket_line", "false"),
    db_rules.on_delete("batch_is_kept", "batch", "false"),

    // `now()` is when the transaction began, so a line can't be added by a later one.
    db_rules.on_insert(
      "ticket_line_comes_with_its_ticket",
      "ticket_line",
      "exists (select 1 from ticket where id = new.ticket_id and recorded_at = now())",
    ),
    db_rules.on_insert(
      "invoice_line_comes_with_its_invoice",
      "invoice_line",
      """
        exists (
          select 1 from invoice
          where site_id = new.site_id and number = new.invoice_number and issued_at = now())
        """,
    ),
    db_rules.on_insert(
      "delivered_line_is_a_batch",
      "ticket_line",
      """
        exists (select 1 from ticket where id = new.ticket_id and kind = 'delivery')
        = exists (select 1 from batch where id = new.id and site_id = new.site_id)
        """,
    ),
    db_rules.on_update(
      "site_keeps_its_contractor",
      "site",
      "new.contractor_id = old.contractor_id",
    ),

    // The admin signs in with a setting, so no route could revoke a token that was stored for it.
    db.step("clear_admin_token", "update account set token_hash = null where id = 1"),

    // What each invoice called its parts. An older build would show their present names instead.
    db.step(
      "create_invoice_part",
      """
        create table invoice_part (
          site_id bigint not null,
          invoice_number bigint not null,
          part_id bigint not null references part,
          name text not null,
          foreign key (site_id, invoice_number) references invoice,
          primary key (site_id, invoice_number, part_id))
        """,
    ).block_rollback(),

    // An older build that's still serving can't issue an invoice from here on, so the next step
    // misses none. Checking each line's part would add seconds to the largest invoice.
    db_rules.on_insert(
      "invoice_comes_with_names",
      "invoice",
      "exists (select 1 from invoice_part where site_id = new.site_id and invoice_number = new.number)",
    ),

    // No part could be renamed until now, so each invoice was issued with these names.
    db.step(
      "fill_invoice_part",
      """
        insert into invoice_part (site_id, invoice_number, part_id, name)
        select distinct invoice_line.site_id, invoice_line.invoice_number, part.id, part.name
        from invoice_line
        join ticket_line on ticket_line.id = invoice_line.batch_id
        join part on part.id = ticket_line.part_id
        """,
    ),
    db_rules.on_update("invoice_part_is_final", "invoice_part", "false"),
    db_rules.on_delete("invoice_part_is_kept", "invoice_part", "false"),
  ]
}
