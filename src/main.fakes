// Runs the real server beside a database, on a simulated network and clock. A file in scenes/ gets
// these providers by saying `with main`.
import keys { FakeKeys }
import sql
import server/db { Schema }
import server/scenarios { kill, start, wait }
import server/test_db

with scenarios

// The test database accepts any client, so its password is empty.
with Keys, KeyChecks = FakeKeys.with_keys([("DATABASE_URL", "".bytes)])

pub fn with_server(scene: fn()) { with_server_on(database.Migrations.steps, [], scene) }

// The server starts on a database that has had just these migrations, and has these rows.
pub fn with_server_on(migrations: [db.Step], rows: [Sql], scene: fn()) {
  test_db.run(main, migrations, inserts: rows, scene)
}

// Time passes quickest while the server is off.
pub fn restart_after(pause: Duration) {
  kill()
  wait(pause)
  start([])
}
