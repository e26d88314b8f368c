// The tables. Every statement in the program is checked against them.
import server/db
import server/session_sql

pub type Migrations {}

// At startup the server runs any of these that it hasn't run before. To change a table, add a step
// at the end, and never edit one that has run.
pub Migrations is db.Schema {
  steps = [
    // Another app has another id, so neither starts on the other's database.
    db.app_id("ab854440180ed4f2"),
    session_sql.create_table,
    db.step(
      "create_account",
      "create table account (name text primary key, password_hash text not null)",
    ),
  ]
}
