// The routes for the items that a store sells.
import error
import json { Json }
import sql { Row }
import server/db { Page, Tx }
import server/http { Created }
import server/row
import server/row_ids { Id }
import server/verbs { Verbs }
import ./access { AtStore, Items, Login }
import ./stores { Name, Paging }
import ./tally { Price, Units }
import ./terms { Count, ShelfLife, Terms }

pub fn add_routes(edit router: http.Router<Login>) {
  router.change("POST /stores/:store/items", add_item)
  router.query("GET /stores/:store/items", list_items)
  router.query("GET /stores/:store/items/:item", show_item)
  router.change("PUT /stores/:store/items/:item", change_item)
}

const max_items_per_store = 10_000

// `price` is what a customer pays for one unit, and `cost` is what the store does, both in yen.
data ItemDetails is Json, Row {
  name: Name,
  price: Price,
  cost: Price,
  pack_size: Count,
  shelf_capacity: Count,
  shelf_life_hours: ShelfLife,
  min_display: Units? = none,
}

fn ItemDetails.check(self) {
  if @cost > @price {
    fail error.bad_request("The cost can't be more than the price.")
  }

  if @pack_size > @shelf_capacity { fail error.bad_request("One pack has to fit the shelf.") }
}

// The item's `min_display` once these details are saved. One that it keeps has to fit the shelf
// too.
fn ItemDetails.min_display_or(self, kept: Units) -> Units {
  units = @min_display else kept
  if units > @shelf_capacity {
    fail error.bad_request("A min_display of {units} doesn't fit the shelf.")
  }

  units
}

pub data Item is Json, Row {
  id: Id<Items>,
  name: Text,
  price: Price,
  cost: Price,
  pack_size: Count,
  shelf_capacity: Count,
  shelf_life_hours: ShelfLife,
  min_display: Units,
}

pub fn Item.terms(self) -> Terms {
  Item { price, cost, pack_size, shelf_capacity, shelf_life_hours, min_display, .. } = self
  Terms { price, cost, pack_size, shelf_capacity, shelf_life_hours, min_display }
}

pub fn find(at: AtStore, edit tx: Tx, id: Int) -> Item {
  error.found(tx.find<Item>(access.items(at), id))
}

// An item that no other transaction can change, or record anything for, until this one ends.
pub check Locked { pub readonly item: Item }

pub fn lock(at: AtStore, edit tx: Tx, id: Int) -> Locked {
  Locked { item: error.found(tx.find_for_update<Item>(access.items(at), id)) }
}

fn add_item(at: AtStore, edit tx: Tx, new: ItemDetails) -> Created<Item> {
  new.check()
  min_display = new.min_display_or(0)
  access.lock_store(at, edit tx)
  items = access.items(at)
  if row.required(tx.one<Int>("select count(*) from {items}")) >= max_items_per_store {
    fail error.conflict("A store can have {max_items_per_store} items.", code: "too_many_items")
  }

  Created(
    tx.execute_one<Item>("""
      insert into {items}
        (store_id, name, price, cost, pack_size, shelf_capacity, shelf_life_hours, min_display)
      values ({at.store.id}, {new.name}, {new.price}, {new.cost}, {new.pack_size},
        {new.shelf_capacity}, {new.shelf_life_hours}, {min_display})
      on conflict (store_id, name) do nothing returning *
      """)
      else fail error.conflict("Another item has that name.", code: "name_taken")
  )
}

fn list_items(at: AtStore, edit tx: Tx, paging: Paging) -> Page<Item> {
  tx.page<Item>(access.items(at), "id", paging.page())
}

fn show_item(at: AtStore, edit tx: Tx, item: Int) -> Item { find(at, edit tx, item) }

fn change_item(at: AtStore, edit tx: Tx, item: Int, new: ItemDetails) -> Item {
  new.check()
  before = lock(at, edit tx, item).item
  ItemDetails { name, price, cost, pack_size, shelf_capacity, shelf_life_hours, .. } = new
  (id, min_display) = (before.id, new.min_display_or(before.min_display))
  after = Item { id, name, price, cost, pack_size, shelf_capacity, shelf_life_hours, min_display }
  tx.save(access.items(at), before, after)
  after
}
