// The routes by which clerks record the orders that they've placed.
import error
import json { Json }
import time
import server/db { Tx }
import server/http
import server/verbs { Verbs }
import ./access { AtStore, Login }
import ./book { PlacedOrder }
import ./calendar { Day }
import ./items { Item }
import ./ledger
import ./tally { Units }

// An order replaces the one before it, so a repeat needs no key.
pub fn add_routes(edit router: http.Router<Login>) {
  router.change("PUT /stores/:store/items/:item/orders/:day/:hour", place, key: :ignored)
  router.change("DELETE /stores/:store/items/:item/orders/:day/:hour", withdraw, key: :ignored)
}

data NewOrder is Json { packs: Int }
data OrderView is Json { day: Day, hour: time.Hour, packs: Int, units: Units }

fn place(at: AtStore, edit tx: Tx, item: Int, day: Day, hour: Int, new: NewOrder) -> OrderView {
  locked = items.lock(at, edit tx, item)
  if not at.store.delivery_hours.any(due => due == hour) {
    fail error.bad_request("No delivery is due at hour {hour}.")
  }

  most = locked.item.shelf_capacity / locked.item.pack_size
  if not (0 <= new.packs <= most) {
    fail error.bad_request("An order has to be 0 to {most} packs, to fit the shelf.")
  }

  if ledger.find_locked(at, edit tx, locked, day) is some(record) and record.is_closed {
    fail error.conflict("Reopen the day to order for it.", code: "day_closed")
  }

  units = new.packs * locked.item.pack_size
  tx.execute("""
    insert into {access.placed_orders(at)} (store_id, item_id, day, hour, units)
    values ({at.store.id}, {locked.item.id}, {day}, {hour}, {units})
    on conflict (item_id, day, hour) do update set units = excluded.units
    """)

  OrderView { day, hour, packs: new.packs, units }
}

// This takes any hour, since the store's may have moved after the order was placed.
fn withdraw(at: AtStore, edit tx: Tx, item: Int, day: Day, hour: Int) {
  locked = items.lock(at, edit tx, item)
  tx.execute("""
    delete from {access.placed_orders(at)}
    where item_id = {locked.item.id} and day = {day} and hour = {hour}
    """)
}

// An item's orders for a day, and for `reach` days on each side.
pub fn around(at: AtStore, edit tx: Tx, item: Item, day: Day, reach: Int) -> List<PlacedOrder> {
  tx.all<PlacedOrder>("""
    select day, hour, units from {access.placed_orders(at)}
    where item_id = {item.id} and day between {day}::date - {reach}::int and {day}::date + {reach}::int
    """)
}
