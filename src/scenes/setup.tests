// How a scene sets each thing up. Every date is written as the routes take it.
import json
import time
import server/scenarios { Reply, TestClient, as_user }
import ../main { admin_token, with_server }
import ../tally { Hour }

// ## Callers

pub fn with_token(name: Str, token: Str) -> TestClient {
  as_user(name).with_header("authorization", "Bearer {token}")
}

pub fn admin() -> TestClient { with_token("admin", admin_token) }

pub fn add_clerk(name: Str, store: Int) -> TestClient {
  body = json.object().put("name", name).put("role", "clerk").put("store_id", store).finish()
  id = admin().post("/accounts", body).int_at("id")
  with_token(name, admin().post("/accounts/{id}/token", "").text_at("token"))
}

pub fn add_manager(name: Str) -> TestClient {
  body = json.object().put("name", name).put("role", "manager").finish()
  id = admin().post("/accounts", body).int_at("id")
  with_token(name, admin().post("/accounts/{id}/token", "").text_at("token"))
}

// ## Stores

pub const usual_deliveries = [6, 11, 17]

pub fn store_body(name: Str, deliveries: [Int] = usual_deliveries) -> Text {
  json.object().put("name", name).put("delivery_hours", deliveries).finish()
}

pub fn add_store(name: Str, deliveries: [Int] = usual_deliveries) -> Int {
  admin().post("/stores", store_body(name, deliveries)).int_at("id")
}

pub fn move_deliveries(deliveries: [Int]) {
  expect admin().put("/stores/1", store_body("Ueno", deliveries)).status() == 200
}

// ## Items

// `min_display` is any JSON, and is left out if it's none.
pub fn item_body(
  name: Str = "Salmon",
  price: Int = 150,
  pack: Int = 4,
  shelf: Int = 20,
  life: Int = 24,
  min_display: Str? = none,
) -> Text {
  body = json.object()
    .put("name", name)
    .put("price", price)
    .put("cost", 100)
    .put("pack_size", pack)
    .put("shelf_capacity", shelf)
    .put("shelf_life_hours", life)
  if min_display is some(units) { body.raw("min_display", units).finish() } else { body.finish() }
}

// It keeps for 18 hours. Its shelf is empty every night, so it has no pattern.
pub const rice_ball: Text = item_body(pack: 2, shelf: 40, life: 18)

// Returns the item's path.
pub fn add_item(client: TestClient, store: Int, body: Str) -> Text {
  "/stores/{store}/items/{client.post("/stores/{store}/items", body).int_at("id")}"
}

pub fn change_item(client: TestClient, item: Str, body: Str) {
  expect client.put(item, body).status() == 200
}

// ## Days

// Lists `count` days running.
pub fn days_from(first: Str, count: Int) -> List<Text> {
  date = time.Date.parse(first) else panic("that's a date")
  List.filled_by(count, at => "{date.plus_days(at) else panic("that's a date")}")
}

pub fn enter(clerk: TestClient, item: Str, day: Str, entries: Str) -> Reply {
  clerk.patch("{item}/days/{day}", "\{\"hours\":[{entries}]}")
}

pub fn close(clerk: TestClient, item: Str, day: Str, remaining: Int) -> Reply {
  clerk.put("{item}/days/{day}/count", json.object().put("remaining", remaining).finish())
}

// `enter` and `close` are for a test that looks at the reply. These two set a day up.
pub fn record_open_day(clerk: TestClient, item: Str, day: Str, entries: Str) {
  expect enter(clerk, item, day, entries).status() == 200
}

// Records a day, and closes it with a count of `left`.
pub fn record_day(clerk: TestClient, item: Str, day: Str, entries: Str, left: Int = 0) {
  record_open_day(clerk, item, day, entries)
  expect close(clerk, item, day, left).status() == 200
}

// ## What's entered for a day

pub fn hour_entry(clock: Int, hour: Hour) -> Text {
  json.object()
    .put("hour", clock % 24)
    .put("delivered", hour.delivered)
    .put("sold", hour.sold)
    .put("discounted", hour.discounted)
    .put("discount_yen", hour.discount_yen)
    .put("discarded", hour.discarded)
    .finish()
}

// Each truck is an hour and its units.
pub fn trucks(arrivals: [(Int, Int)]) -> Text {
  arrivals.map(((hour, units)) => "\{\"hour\":{hour},\"delivered\":{units}}").join(",")
}

pub const bare_day: Str = ""

// Twelve sell at noon, with two of them marked down, and four are discarded at night.
pub const stocked_day: Str = """
  \{"hour":6,"delivered":20},\{"hour":7,"sold":4},
  \{"hour":12,"sold":12,"discounted":2,"discount_yen":50},\{"hour":5,"discarded":4}
  """

// It's as busy in the morning, but has only four left at noon.
pub const sellout_day: Str = `{"hour":6,"delivered":8},{"hour":7,"sold":4},{"hour":12,"sold":4}`

// Eighteen sell, and the rest are discarded at night.
pub fn rice_ball_day(delivered: Int = 20) -> Text {
  """
    \{"hour":6,"delivered":{delivered}},\{"hour":7,"sold":9},\{"hour":12,"sold":9},
    \{"hour":23,"discarded":{delivered - 18}}
    """
}

// It never sells out, and two are discarded at night.
pub fn usual_day(morning: Int = 4) -> Text {
  """
    \{"hour":6,"delivered":{morning + 4}},\{"hour":7,"sold":{morning}},\{"hour":11,"delivered":12},
    \{"hour":12,"sold":8},\{"hour":18,"sold":6},\{"hour":5,"discarded":2}
    """
}

pub const usual_sales: Str = `{"hour":7,"sold":4},{"hour":12,"sold":8},{"hour":18,"sold":6}`

// The trucks bring `usual_packs`, the sales are as usual, and nothing is discarded.
pub fn day_as_ordered(last_truck: Int = 17) -> Text {
  "{trucks([(6, 4), (11, 8), (last_truck, 8)])},{usual_sales}"
}

pub const slow_tuesday: Str = """
  \{"hour":6,"delivered":4},\{"hour":11,"delivered":8},\{"hour":17,"delivered":8},
  \{"hour":7,"sold":4},\{"hour":12,"sold":2},\{"hour":18,"sold":2}
  """

// ## Orders

pub fn put_order(clerk: TestClient, item: Str, day: Str, hour: Int, packs: Int) -> Reply {
  clerk.put("{item}/orders/{day}/{hour}", "\{\"packs\":{packs}}")
}

pub fn place(clerk: TestClient, item: Str, day: Str, hour: Int, packs: Int) {
  expect put_order(clerk, item, day, hour, packs).status() == 200
}

pub const usual_packs = [1, 2, 2]

pub fn place_day(clerk: TestClient, item: Str, day: Str, packs: [Int; 3]) {
  for at, hour in usual_deliveries { place(clerk, item, day, hour, packs[at]) }
}

pub fn withdraw(clerk: TestClient, item: Str, day: Str, hour: Int) {
  expect clerk.delete("{item}/orders/{day}/{hour}").status() == 204
}

// ## Scenes to start from

pub const salmon: Str = "/stores/1/items/1"

// Runs a scene with a clerk of store 1, whose only item is `salmon`.
pub fn with_salmon(
  deliveries: [Int] = usual_deliveries,
  body: Str = item_body(),
  scene: fn(TestClient),
) {
  with_server(() => {
    aoi = add_clerk("aoi", add_store("Ueno", deliveries))
    expect add_item(aoi, 1, body) == salmon
    scene(aoi)
  })
}

// Runs a scene with a clerk whose only item has one closed day, the 2nd.
pub fn with_a_monday(scene: fn(TestClient)) {
  with_salmon(aoi => {
    record_day(aoi, salmon, "2026-11-02", usual_day())
    scene(aoi)
  })
}
