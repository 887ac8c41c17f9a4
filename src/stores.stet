// The routes for stores.
import error
import json { Json }
import sql { Row }
import server/db { Tx }
import server/http { Created, Staff }
import server/row_ids { Id }
import server/verbs { Verbs }
import ./access { Stores }
import ./calendar { Schedule }

pub fn add_routes(edit router: http.Router<Text>) { router.change("POST /stores", add_store) }

pub type Name = Text
  where not it.is_blank() and it.char_count() <= 100, "must be 1 to 100 characters"

data NewStore is Json { name: Name, delivery_hours: Schedule }
pub data Store is Json, Row { id: Id<Stores>, name: Text, delivery_hours: Schedule }

fn add_store(manager: Staff<Text>, edit tx: Tx, new: NewStore) -> Created<Store> {
  Created(
    tx.execute_one<Store>("""
      insert into {access.all_stores(manager)} (name, delivery_hours)
      values ({new.name}, {new.delivery_hours}::int[])
      on conflict (name) do nothing returning *
      """)
      else fail error.conflict("Another store has that name.", code: "name_taken")
  )
}
