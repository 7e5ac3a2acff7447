// Starts the real server beside a database, on a simulated network and clock. The tests that use
// this are in scenes/, with a file for each subject.
import keys { FakeKeys }
import sql
import server/db { Schema }
import server/scenarios
import server/test_db

pub const test_admin_token: Str = "the admin's token for tests"

with scenarios

// The test database accepts any client, so its password is empty.
with Keys, KeyChecks =
  FakeKeys.with_keys([("DATABASE_URL", "".bytes), ("ADMIN_TOKEN", test_admin_token.bytes)])

pub fn with_server(scene: fn()) { with_rows([], scene) }

// The database starts with the rows that `inserts` add.
pub fn with_rows(inserts: [sql.Statement], scene: fn()) {
  statements = inserts.map(insert => insert.as_sql())
  test_db.run(main, database.Migrations.steps, inserts: statements, scene)
}
