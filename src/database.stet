// The tables.
import server/db
import server/idempotency_sql

pub type Migrations {}

// At startup the server runs any of these that it hasn't run before. To change a table, add a step
// at the end, and never edit one that has run.
pub Migrations is db.Schema {
  steps = [
    // Another app has another id, so neither starts on the other's database.
    db.app_id("5df86dcc57a35f70"),
    idempotency_sql.create_table,
    db.step(
      "create_store",
      """
        create table store (
          id bigserial primary key,
          name text not null unique,
          delivery_hours int[] not null)
        """,
    ),
    db.step(
      "create_account",
      """
        create table account (
          id bigserial primary key,
          name text not null,
          role text not null,
          store_id bigint references store,
          token_hash bytea unique,
          constraint only_clerks_have_a_store check ((role = 'clerk') = (store_id is not null)));
        insert into account (name, role) values ('admin', 'manager')
        """,
    ),
    db.step(
      "create_item",
      """
        create table item (
          id bigserial primary key,
          store_id bigint not null references store,
          name text not null,
          price int not null,
          cost int not null,
          pack_size int not null,
          shelf_capacity int not null,
          shelf_life_hours int not null,
          unique (store_id, id),
          unique (store_id, name),
          constraint sells_at_cost_or_more check (cost between 0 and price),
          constraint a_pack_fits check (pack_size between 1 and shelf_capacity))
        """,
    ),
  ]
}
