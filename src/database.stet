// The tables, and the rules that the database itself keeps.
import server/db
import server/db_rules
import server/idempotency_sql

pub type Migrations {}

// At startup the server runs any of these that it hasn't run before. To change a table, add a step
// at the end, and never edit one that has run.
pub Migrations is db.Schema {
  steps = [
    db.app_id("35d154e3ea24aad6"),
    idempotency_sql.create_table,
    db.step(
      "create_account",
      """
        create table account (
          id bigserial primary key,
          name text not null,
          role text not null,
          token_hash bytea unique);
        insert into account (name, role) values ('admin', 'office')
        """,
    ),
    db.step(
      "create_part",
      """
        create table part (
          id bigserial primary key,
          name text not null unique,
          daily numeric(8, 2) not null,
          weekly numeric(8, 2) not null,
          monthly numeric(8, 2) not null,
          replacement numeric(8, 2) not null)
        """,
    ),
    db.step(
      "create_site",
      """
        create table site (
          id bigserial primary key,
          name text not null,
          contractor_id bigint not null references account);
        create index site_by_contractor on site (contractor_id, id)
        """,
    ),
    db.step(
      "create_ticket",
      """
        create table ticket (
          id bigserial primary key,
          site_id bigint not null references site,
          kind text not null,
          date date not null,
          recorded_by bigint not null references account,
          recorded_at timestamptz not null default now(),
          unique (site_id, id));
        create table ticket_line (
          id bigserial primary key,
          site_id bigint not null,
          ticket_id bigint not null,
          part_id bigint not null references part,
          pieces bigint not null check (pieces > 0),
          foreign key (site_id, ticket_id) references ticket (site_id, id),
          unique (site_id, ticket_id, part_id));
        create table batch (
          id bigint primary key references ticket_line,
          site_id bigint not null references site,
          daily numeric(8, 2) not null,
          weekly numeric(8, 2) not null,
          monthly numeric(8, 2) not null,
          replacement numeric(8, 2) not null,
          unique (site_id, id))
        """,
    ),
    db.step(
      "add_pickups",
      """
        alter table ticket
          add column clears_site boolean not null default false,
          add column pickup_id bigint,
          add foreign key (site_id, pickup_id) references ticket (site_id, id),
          add check ((kind = 'count') = (pickup_id is not null));
        create unique index counted_once on ticket (pickup_id)
        """,
    ),
    db.step(
      "create_invoice",
      """
        create table invoice (
          site_id bigint not null references site,
          number bigint not null,
          through date not null,
          total numeric(19, 2) not null,
          issued_by bigint not null references account,
          issued_at timestamptz not null default now(),
          primary key (site_id, number));
        create table invoice_line (
          id bigserial primary key,
          site_id bigint not null,
          invoice_number bigint not null,
          batch_id bigint not null,
          charge text not null,
          unit_price numeric(8, 2) not null,
          quantity bigint not null check (quantity <> 0),
          foreign key (site_id, invoice_number) references invoice,
          foreign key (site_id, batch_id) references batch (site_id, id),
          unique (site_id, invoice_number, batch_id, charge))
        """,
    ),
    db.step(
      "add_voiding",
      """
        alter table ticket
          add column voided_by bigint references account,
          add column voided_at timestamptz;
        drop index counted_once;
        create unique index counted_once on ticket (pickup_id) where voided_at is null
        """,
    ),
    db_rules.always(
      "invoice_adds_up",
      "invoice",
      """
        total = (
          select coalesce(sum(unit_price * quantity), 0) from invoice_line
          where site_id = invoice.site_id and invoice_number = invoice.number)
        """,
    ),
    db_rules.on_update("invoice_is_final", "invoice", "false"),
    db_rules.on_delete("invoice_is_kept", "invoice", "false"),
    db_rules.on_update("invoice_line_is_final", "invoice_line", "false"),
    db_rules.on_delete("invoice_line_is_kept", "invoice_line", "false"),
    db_rules.on_update("batch_keeps_its_prices", "batch", "false"),
  ]
}
