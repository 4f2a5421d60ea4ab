// Starts the real server beside an empty database, on a simulated network and clock. The tests in
// src/tests do that, and get these providers by `with main`.
import keys { FakeKeys }
import sql
import server/db { Schema }
import server/test_db

with scenarios

pub const admin_token: Str = "the admin's token for tests"

// The test database accepts any client, so its password is empty.
with Keys, KeyChecks =
  FakeKeys.with_keys([("DATABASE_URL", "".bytes), ("ADMIN_TOKEN", admin_token.bytes)])

// The clock starts on 2027-03-01, just after 09:00 UTC.
pub fn with_server(scene: fn()) { test_db.run(main, database.Migrations.steps, scene) }

pub fn with_server_in(zone: Str, scene: fn()) {
  test_db.run(main, database.Migrations.steps, settings: ["TIME_ZONE={zone}"], scene)
}

// Earlier versions, with how many of the migrations each had. The first stops before
// "clear_admin_token", and the second before "create_invoice_part".
pub table OldVersion | migrations: Size {
  stored_admin_token | 24
  could_not_rename   | 25
}

// The server starts on a database in which that version had stored those rows.
pub fn with_upgraded_server(version: OldVersion, old_rows: Sql, scene: fn()) {
  test_db.run(main, database.Migrations.steps[..version.migrations], inserts: [old_rows], scene)
}
