// Adding and changing items. min_display.tests has the tests of that field.
import keys
import sql
import tasks
import server/scenarios
import ../main { fake_keys, with_server }
import ./setup { add_clerk, add_item, add_store, admin, item_body, salmon }

with scenarios
with Keys, keys.KeyChecks = fake_keys()

test "a clerk adds and changes their store's items" {
  with_server(() => {
    (ueno, kanda) = (add_store("Ueno"), add_store("Kanda"))
    aoi = add_clerk("aoi", ueno)
    _ = (add_item(aoi, ueno, item_body()), add_item(admin(), kanda, item_body()))
    expect aoi.post("/stores/{ueno}/items", item_body()).text_at("code") == "name_taken"
    expect aoi.put(salmon, item_body(price: 160)).status() == 200
    expect aoi.get(salmon).int_at("price") == 160
    expect aoi.get("/stores/{ueno}/items").int_at("items.size") == 1
    expect aoi.get("/stores/{ueno}/items/2").status() == 404
  })
}

test "an item's pack fits its shelf, and its price covers its cost" {
  with_server(() => {
    _ = add_item(admin(), add_store("Ueno"), item_body())
    for body in [
      item_body("Plum", price: 99),
      item_body("Plum", price: 100_001),
      item_body("Plum", pack: 0),
      item_body("Plum", pack: 41, shelf: 40),
    ] {
      expect admin().post("/stores/1/items", body).status() == 400
      expect admin().put(salmon, body).status() == 400
    }
  })
}

const a_full_store: Sql = """
  insert into store (name, delivery_hours) values ('Ueno', array[6]);
  insert into item (store_id, name, price, cost, pack_size, shelf_capacity, shelf_life_hours)
  select 1, 'item ' || n, 1, 1, 1, 1, 1 from generate_series(1, 9999) n
  """

test "a store's items have a quota" {
  with_server(inserts: [a_full_store], () => {
    statuses =
      tasks.map_index(2, i => admin().post("/stores/1/items", item_body("New {i}")).status())
    expect statuses.sorted() == [201, 409]
    expect admin().post("/stores/1/items", item_body("Plum")).text_at("code") == "too_many_items"
  })
}
