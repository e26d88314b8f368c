// The tables. Every statement in the program is checked against them.
import server/db
import server/db_rules
import server/idempotency_sql
import server/owned
import server/session_sql

pub type Migrations {}

// At startup the server runs any of these that it hasn't run before. To change a table, add a step
// at the end, and never edit one that has run.
pub Migrations is db.Schema {
  steps = [
    // Another app has another id, so neither starts on the other's database.
    db.app_id("ab854440180ed4f2"),
    session_sql.create_table,
    db.step(
      "create_account",
      "create table account (name text primary key, password_hash text not null)",
    ),
    idempotency_sql.create_table,
    owned.create_memberships_table,
    db.step(
      "create_project",
      """
        create table project (
          id text primary key,
          name text not null,
          created_by text not null,
          created_at timestamptz not null default now());
        create index project_by_creator on project (created_by)
        """,
    ),
    db_rules.on_insert(
      "project_quota",
      "project",
      "(select count(*) from project p where p.created_by = new.created_by) <= 1000",
      message: "an analyst can start up to 1,000 projects",
    ),
    db_rules.always(
      "project_has_lead",
      "project",
      "exists (select 1 from st_seat where tenant = project.id and role = 'lead')",
      message: "a project needs a lead",
    ),
  ]
}
