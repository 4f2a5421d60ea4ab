// The tables, and the rules that the database itself keeps.
import server/db
import server/idempotency_sql

pub type Migrations {}

// At startup the server runs any of these that it hasn't run before. To change a table, add a step
// at the end, and never edit one that has run.
pub Migrations is db.Schema {
  steps = [
    db.app_id("35d154e3ea24aad6"),
    idempotency_sql.create_table,
    db.step(
      "create_account",
      """
        create table account (
          id bigserial primary key,
          name text not null,
          role text not null,
          token_hash bytea unique);
        insert into account (name, role) values ('admin', 'office')
        """,
    ),
    db.step(
      "create_part",
      """
        create table part (
          id bigserial primary key,
          name text not null unique,
          daily numeric(8, 2) not null,
          weekly numeric(8, 2) not null,
          monthly numeric(8, 2) not null,
          replacement numeric(8, 2) not null)
        """,
    ),
    db.step(
      "create_site",
      """
        create table site (
          id bigserial primary key,
          name text not null,
          contractor_id bigint not null references account);
        create index site_by_contractor on site (contractor_id, id)
        """,
    ),
  ]
}
