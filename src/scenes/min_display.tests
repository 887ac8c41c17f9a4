// Keeping a few of an item on display.
import keys
import sql
import tasks
import server/db { Schema }
import server/scenarios { TestClient }
import ../database
import ../main { fake_keys, with_server }
import ./reading { from_empty, rows, sheet_for }
import ./setup {
  add_clerk, add_store, admin, change_item, item_body, place, record_day, record_open_day, salmon,
  trucks, with_a_monday, with_salmon,
}

with scenarios
with Keys, keys.KeyChecks = fake_keys()

// ## Setting it

test "a new item's `min_display` is 0 unless it's given, and each item route shows it" {
  with_server(() => {
    aoi = add_clerk("aoi", add_store("Ueno"))
    (body, units) = each(
      (item_body(), 0),
      (item_body(min_display: "null"), 0),
      (item_body(min_display: "20"), 20),
    )

    expect aoi.post("/stores/1/items", body).int_at("min_display") == units
    expect aoi.get(salmon).int_at("min_display") == units
    expect aoi.get("/stores/1/items").int_at("items.0.min_display") == units
  })
}

test "`min_display` is a whole number from 0 to the shelf's capacity" {
  with_salmon(body: item_body(shelf: 40), aoi => {
    before = aoi.get("/stores/1/items").body
    for units in ["-1", "2.5", "21", "1000", `"4"`] {
      body = item_body("Plum", min_display: units)
      expect aoi.post("/stores/1/items", body).status() == 400
      expect aoi.put(salmon, body).status() == 400
    }

    expect aoi.get("/stores/1/items").body == before
  })
}

test "a changed item keeps its `min_display` unless it's given, and the shelf has to hold it" {
  with_salmon(body: item_body(min_display: "10"), aoi => {
    expect aoi.put(salmon, item_body(min_display: "null")).int_at("min_display") == 10
    repriced = aoi.put(salmon, item_body(price: 160))
    expect repriced.int_at("price") == 160 and repriced.int_at("min_display") == 10

    expect aoi.put(salmon, item_body(shelf: 8)).status() == 400
    expect aoi.get(salmon).body == repriced.body

    cleared = aoi.put(salmon, item_body(shelf: each(20, 8), min_display: "0"))
    expect cleared.int_at("min_display") == 0 and aoi.get(salmon).body == cleared.body
  })
}

test "a `min_display` that races another change isn't lost, and never outgrows the shelf" {
  with_salmon(body: item_body(shelf: 40), aoi => {
    shelf = each(20, 8)
    bodies = [item_body(min_display: "10"), item_body(shelf: shelf)]
    statuses =
      simulate(only: [], () => tasks.map_index(2, i => aoi.put(salmon, bodies[i]).status()))

    // The small shelf is either refused, or saved first and then replaced.
    expect statuses == [200, 200] or (shelf == 8 and statuses == [200, 400])
    saved = aoi.get(salmon)
    expect saved.int_at("min_display") == 10 and saved.int_at("shelf_capacity") == 20
  })
}

const an_old_item: Sql = """
  insert into store (name, delivery_hours) values ('Ueno', array[6]);
  insert into item (store_id, name, price, cost, pack_size, shelf_capacity, shelf_life_hours)
  values (1, 'Salmon', 150, 100, 4, 20, 24)
  """

test "an item that was saved before there was a `min_display` has 0" {
  with_server(database.Migrations.steps[..9], inserts: [an_old_item], () => {
    expect admin().get(salmon).int_at("min_display") == 0
  })
}

// ## Raising suggestions

// The rows for the 3rd, once the item has been changed to this.
fn rows_with(clerk: TestClient, body: Str) -> Text {
  change_item(clerk, salmon, body)
  rows(sheet_for(clerk, "2026-11-03"))
}

test "a suggestion is raised to the fewest packs that reach `min_display`, and later rows count it" {
  with_a_monday(aoi => {
    expect rows(sheet_for(aoi, "2026-11-03")) == from_empty
    expect rows_with(aoi, item_body(min_display: "4")) == from_empty
    for units in [5, 8] {
      expect rows_with(aoi, item_body(min_display: "{units}")) == "8 (0), 4 (4), 8 (0)"
    }

    expect rows_with(aoi, item_body(min_display: "10")) == "12 (0), 4 (8), 8 (4)"
    expect rows_with(aoi, item_body(min_display: "0")) == from_empty
  })
}

test "a raised row looks like any other" {
  with_a_monday(aoi => {
    change_item(aoi, salmon, item_body(min_display: "10"))
    expect sheet_for(aoi, "2026-11-03").json_at("items.0.rows.0")
      == `{"hour":6,"status":"suggested","packs":3,"units":12,"on_shelf":0,"overfull":false}`
    expect aoi.get("/stores/1/order-sheet.txt?day=2026-11-03").body.ends_with(
      "Salmon      0  suggested 12 (3 packs)  suggested 4 (1 pack)  suggested 8 (2 packs)\n"
    )
  })
}

test "`min_display` changes no day's record, table or comparison" {
  with_a_monday(aoi => {
    paths: List<Text> = [
      "{salmon}/days/2026-11-02",
      "/stores/1/table?to=2026-11-03",
      "/stores/1/table.txt?to=2026-11-03",
      "/comparison?to=2026-11-03",
    ]

    before = paths.map(path => admin().get(path).body)
    change_item(aoi, salmon, item_body(min_display: each("10", "20")))
    expect paths.map(path => admin().get(path).body) == before
  })
}

test "a slow seller is kept on display, though that loses money" {
  with_salmon(aoi => {
    slow_day = `{"hour":6,"delivered":4},{"hour":12,"sold":1},{"hour":5,"discarded":3}`
    record_day(aoi, salmon, "2026-11-02", slow_day)
    expect rows_with(aoi, item_body(min_display: "0")) == "0 (0), 0 (0), 0 (0)"
    expect rows_with(aoi, item_body(min_display: "3")) == "4 (0), 0 (4), 0 (3)"
    expect rows_with(aoi, item_body(min_display: "4")) == "4 (0), 0 (4), 4 (3)"
  })
}

test "units that have expired aren't on display" {
  with_a_monday(aoi => {
    expect rows_with(aoi, item_body(life: 5, min_display: "0")) == "4 (0), 8 (0), 4 (0)"
    expect rows_with(aoi, item_body(life: 5, min_display: "10")) == "12 (0), 12 (0), 12 (0)"
  })
}

test "a row that's delivered, placed or unknown is never raised" {
  with_a_monday(aoi => {
    change_item(aoi, salmon, item_body(min_display: "10"))
    expect rows(sheet_for(aoi, "2026-11-10"))
      == "null (null) unknown, null (null) unknown, null (null) unknown"

    record_open_day(aoi, salmon, "2026-11-03", trucks([(6, 4)]))
    place(aoi, salmon, "2026-11-03", 11, 0)
    expect rows(sheet_for(aoi, "2026-11-03")) == "4 (0) delivered, 0 (0) placed, 12 (0)"
  })
}

test "a raise stops at the most packs that fit the shelf" {
  with_a_monday(aoi => {
    expect rows_with(aoi, item_body(shelf: 10, min_display: "0")) == from_empty
    expect rows_with(aoi, item_body(shelf: 10, min_display: "10")) == "8 (0), 4 (4), 8 (0)"
  })
}

test "a raise stops at the most packs that leave room for a later order or recorded delivery" {
  with_a_monday(aoi => {
    status = each("placed", "delivered")
    if status == "placed" {
      place(aoi, salmon, "2026-11-03", 11, 4)
    } else {
      record_open_day(aoi, salmon, "2026-11-03", trucks([(11, 16)]))
    }

    expect rows_with(aoi, item_body(min_display: "0")) == "4 (0), 16 (0) {status}, 0 (8)"
    expect rows_with(aoi, item_body(min_display: "10")) == "8 (0), 16 (4) {status}, 0 (12)"

    // Units that will have expired by then take none of its room.
    expect rows_with(aoi, item_body(life: 5, min_display: "10"))
      == "12 (0), 16 (0) {status}, 12 (0)"
  })
}
