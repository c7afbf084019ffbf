// Runs the real server beside a database, on a simulated network and clock. A file of such scenes
// says `with main`.
import keys { FakeKeys }
import sql
import server/db { Schema }
import server/scenarios { day }
import server/test_db

with scenarios

pub const admin_token: Str = "the admin's token for tests"

// The test database accepts any client, so its password is empty.
with Keys, KeyChecks =
  FakeKeys.with_keys([("DATABASE_URL", "".bytes), ("ADMIN_TOKEN", admin_token.bytes)])

// The database is empty, and today is 2027-03-01.
pub fn with_server(scene: fn()) { test_db.run(main, database.Migrations.steps, scene) }

// Today is 2027-01-09.
pub fn with_server_in_january(scene: fn()) {
  with_server(() => {
    scenarios.move_clock(day * -51)
    scene()
  })
}

// The database has had only its first migrations, and holds these rows. The server runs the rest.
pub fn with_upgraded_server(migrations_run: Int, stored: [Sql], scene: fn()) {
  test_db.run(main, database.Migrations.steps[..migrations_run], inserts: stored, scene)
}
