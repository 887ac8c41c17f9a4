// The routes for stores.
import error
import json { Json }
import server/db { Page, Tx }
import server/http { Created }
import server/owned
import server/verbs { Verbs }
import ./access { AtStore, Employee, Login, Manager, Store }
import ./calendar { Schedule }

pub fn add_routes(edit router: http.Router<Login>) {
  router.change("POST /stores", add_store)
  router.query("GET /stores", list_stores)
  router.query("GET /stores/:store", show_store)
  router.change("PUT /stores/:store", change_store)
}

// A list's `after` and `limit`, from the query string.
pub type Paging = owned.Wanted<100>

pub type Name = Text
  where not it.is_blank() and it.char_count() <= 100, "must be 1 to 100 characters"

data StoreDetails is Json { name: Name, delivery_hours: Schedule }

fn add_store(manager: Manager, edit tx: Tx, new: StoreDetails) -> Created<Store> {
  Created(
    tx.execute_one<Store>("""
      insert into {access.all_stores(manager)} (name, delivery_hours)
      values ({new.name}, {new.delivery_hours}::int[])
      on conflict (name) do nothing returning *
      """)
      else fail error.conflict("Another store has that name.", code: "name_taken")
  )
}

fn list_stores(user: Employee, edit tx: Tx, paging: Paging) -> Page<Store> {
  tx.page<Store>(access.visible_stores(user), "id", paging.page())
}

fn show_store(at: AtStore, edit _tx: Tx) -> Store { at.store }

fn change_store(manager: Manager, edit tx: Tx, store: Int, new: StoreDetails) -> Store {
  stores = access.all_stores(manager)
  before = error.found(tx.find<Store>(stores, store))

  // Every recorded hour is counted from the first delivery, so moving that would move them all.
  if new.delivery_hours[0] != before.delivery_hours[0] {
    fail error.conflict(
      "The first delivery starts the store's day, and can't move.",
      code: "day_is_fixed",
    )
  }

  after = Store { id: before.id, name: new.name, delivery_hours: new.delivery_hours }
  tx.save(stores, before, after)
  after
}
