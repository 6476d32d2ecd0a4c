// Runs the real server beside an empty database, on a simulated network and clock, for the tests in
// scenes/.
import keys { FakeKeys }
import sql
import server/db { Schema }
import server/test_db

pub const admin_token: Str = "the admin's token for tests"

// The test database accepts any client, so its password is empty.
pub fn fake_keys() -> FakeKeys {
  FakeKeys.with_keys([("DATABASE_URL", "".bytes), ("ADMIN_TOKEN", admin_token.bytes)])
}

pub fn with_server(scene: fn()) { test_db.run(main, database.Migrations.steps, scene) }

// Runs these statements on the database before the server starts.
pub fn with_setup(setup: Sql, scene: fn()) {
  test_db.run(main, database.Migrations.steps, inserts: [setup], scene)
}

// Starts with rows from before tokens had sources and revisions had baselines. The server runs the
// later migrations on them.
pub fn with_old_rows(rows: Sql, scene: fn()) {
  test_db.run(main, database.Migrations.steps[..15], inserts: [rows], scene)
}
