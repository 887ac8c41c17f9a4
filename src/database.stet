// The tables.
import server/db
import server/db_rules
import server/idempotency_sql

// A row of `sheet` is one item's record for one day. It opens with what the one before it left, and
// leaves what the one after it opens with.
const stock_carries_over: Literal = """
  new.opening = coalesce(
    (select remaining from sheet where item_id = new.item_id and day < new.day
      order by day desc limit 1), 0)
  and new.remaining = coalesce(
    (select opening from sheet where item_id = new.item_id and day > new.day
      order by day limit 1), new.remaining)
  """

pub type Migrations {}

// At startup the server runs any of these that it hasn't run before. To change a table, add a step
// at the end, and never edit one that has run.
pub Migrations is db.Schema {
  steps = [
    // Another app has another id, so neither starts on the other's database.
    db.app_id("5df86dcc57a35f70"),
    idempotency_sql.create_table,
    db.step(
      "create_store",
      """
        create table store (
          id bigserial primary key,
          name text not null unique,
          delivery_hours int[] not null)
        """,
    ),
    db.step(
      "create_account",
      """
        create table account (
          id bigserial primary key,
          name text not null,
          role text not null,
          store_id bigint references store,
          token_hash bytea unique,
          constraint only_clerks_have_a_store check ((role = 'clerk') = (store_id is not null)));
        insert into account (name, role) values ('admin', 'manager')
        """,
    ),
    db.step(
      "create_item",
      """
        create table item (
          id bigserial primary key,
          store_id bigint not null references store,
          name text not null,
          price int not null,
          cost int not null,
          pack_size int not null,
          shelf_capacity int not null,
          shelf_life_hours int not null,
          unique (store_id, id),
          unique (store_id, name),
          constraint sells_at_cost_or_more check (cost between 0 and price),
          constraint a_pack_fits check (pack_size between 1 and shelf_capacity))
        """,
    ),
    // Each array has 24 hours, from the store's first delivery. A price is the one on that day.
    db.step(
      "create_sheet",
      """
        create function total(units int[]) returns bigint language sql immutable
          return (select sum(each_hour) from unnest(units) each_hour);
        create table sheet (
          store_id bigint not null,
          item_id bigint not null,
          day date not null,
          price int not null,
          cost int not null,
          opening bigint not null check (opening >= 0),
          delivered int[] not null,
          sold int[] not null,
          discounted int[] not null,
          discount_yen int[] not null,
          discarded int[] not null,
          remaining bigint not null check (remaining >= 0),
          is_closed boolean not null,
          primary key (item_id, day),
          foreign key (store_id, item_id) references item (store_id, id),
          constraint units_balance
            check (opening + total(delivered) = total(sold) + total(discarded) + remaining));
        create index sheet_by_store on sheet (store_id, day)
        """,
    ),
    db_rules.on_insert("stock_carries_on_insert", "sheet", stock_carries_over),
    db_rules.on_update("stock_carries_on_update", "sheet", stock_carries_over),
    // An order has a clock hour and units, so it doesn't change with its store or its item.
    db.step(
      "create_placed_order",
      """
        create table placed_order (
          store_id bigint not null,
          item_id bigint not null,
          day date not null,
          hour int not null check (hour between 0 and 23),
          units int not null check (units >= 0),
          primary key (item_id, day, hour),
          foreign key (store_id, item_id) references item (store_id, id))
        """,
    ),
    db.step(
      "add_item_min_display",
      """
        alter table item
          add column min_display int not null default 0,
          add constraint the_display_fits check (min_display between 0 and shelf_capacity)
        """,
    ),
  ]
}
