// The tables.
import server/db
import server/idempotency_sql

pub type Migrations {}

// At startup the server runs any of these that it hasn't run before. To change a table, add a step
// at the end, and never edit one that has run.
pub Migrations is db.Schema {
  steps = [
    // Another app has another id, so neither starts on the other's database.
    db.app_id("5df86dcc57a35f70"),
    idempotency_sql.create_table,
    db.step(
      "create_store",
      """
        create table store (
          id bigserial primary key,
          name text not null unique,
          delivery_hours int[] not null)
        """,
    ),
  ]
}
