// These tests run the real server beside an empty database, on a simulated network and clock. The
// clock starts on Monday 2027-03-01, just after 18:00 in Japan.
import json
import keys { FakeKeys }
import server/db { Schema }
import server/scenarios { TestClient, anonymous, as_user }
import server/test_db

with scenarios

const admin_token: Str = "the admin's token for tests"

// The test database accepts any client, so its password is empty.
with Keys, KeyChecks =
  FakeKeys.with_keys([("DATABASE_URL", "".bytes), ("ADMIN_TOKEN", admin_token.bytes)])

fn with_server(scene: fn()) { test_db.run(main, database.Migrations.steps, scene) }

fn with_token(name: Str, token: Str) -> TestClient {
  as_user(name).with_header("authorization", "Bearer {token}")
}

fn admin() -> TestClient { with_token("admin", admin_token) }

// ## Stores

fn store_body(name: Str, hours: Str = "[6,11,17]") -> Text {
  "\{\"name\":{json.quote(name)},\"delivery_hours\":{hours}}"
}

test "a manager adds a store, once for each name" {
  with_server(() => {
    expect anonymous().post("/stores", store_body("渋谷")).status() == 401
    added = admin().post("/stores", store_body("渋谷"))
    expect added.status() == 201
    expect added.body == `{"id":1,"name":"渋谷","delivery_hours":[6,11,17]}`
    expect admin().post("/stores", store_body("渋谷")).text_at("code") == "name_taken"
  })
}

test "a store needs a name, and delivery hours in order" {
  with_server(() => {
    expect admin().post("/stores", store_body(" ")).status() == 400
    for hours in ["[]", "[11,6]", "[6,6]", "[24]", "[-1]", "[1,2,3,4,5,6,7]"] {
      expect admin().post("/stores", store_body("Ueno", hours)).status() == 400
    }
  })
}
