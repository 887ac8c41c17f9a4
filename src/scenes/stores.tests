// Adding and changing stores.
import keys
import server/scenarios { anonymous }
import ../main { fake_keys, with_server }
import ./setup { add_store, admin, store_body }

with scenarios
with Keys, keys.KeyChecks = fake_keys()

test "a manager adds a store, once for each name" {
  with_server(() => {
    expect anonymous().post("/stores", store_body("渋谷")).status() == 401
    added = admin().post("/stores", store_body("渋谷"))
    expect added.status() == 201
    expect added.body == `{"id":1,"name":"渋谷","delivery_hours":[6,11,17]}`
    expect admin().post("/stores", store_body("渋谷")).text_at("code") == "name_taken"
  })
}

test "a store needs a name, and delivery hours in order" {
  with_server(() => {
    expect admin().post("/stores", store_body(" ")).status() == 400
    refused: List<List<Int>> = [[], [11, 6], [6, 6], [24], [-1], [1, 2, 3, 4, 5, 6, 7]]
    for hours in refused {
      expect admin().post("/stores", store_body("Ueno", hours)).status() == 400
    }
  })
}

test "later deliveries can move, but not the one that starts the day" {
  with_server(() => {
    (store, _) = (add_store("Ueno"), add_store("Kanda"))
    expect admin().put("/stores/{store}", store_body("Ueno East", [6, 15])).status() == 200
    expect admin().put("/stores/{store}", store_body("Ueno", [7, 15])).text_at("code")
      == "day_is_fixed"
    expect admin().put("/stores/{store}", store_body("Kanda")).status() == 409
    expect admin().get("/stores/{store}").body
      == `{"id":1,"name":"Ueno East","delivery_hours":[6,15]}`
  })
}
