// The tables. The tests check every statement in the program against them.
import server/db
import server/idempotency_sql

pub type Migrations {}

// At startup the server runs any of these that it hasn't run before. To change a table, add a step
// at the end, and never edit one that has run.
pub Migrations is db.Schema {
  steps = [
    db.app_id("995d32ca2a1d7f5b"),
    idempotency_sql.create_table,
    db.step("create_team", "create table team (id bigserial primary key, name text not null)"),
  ]
}
