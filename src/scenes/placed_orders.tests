// The orders that a clerk has placed.
import keys
import tasks
import server/db
import server/scenarios
import server/test_db
import ../main { fake_keys }
import ./reading { rows, sheet_for, tuesday_rows }
import ./setup {
  add_item, admin, change_item, close, item_body, move_deliveries, place, place_day, put_order,
  record_open_day, salmon, trucks, usual_packs, with_a_monday, with_salmon, withdraw,
}

with scenarios
with Keys, keys.KeyChecks = fake_keys()

fn saved_units() -> List<Int> {
  with db.Pool = db.new_pool(), db.Db = test_db.of_scene() {
    db.all<Int>("select units from placed_order order by item_id, day, hour")
  }
}

test "an order is placed, replaced and withdrawn, and leaves the others alone" {
  with_a_monday(aoi => {
    place(aoi, add_item(aoi, 1, item_body("Plum", shelf: 40)), "2026-11-03", 11, 10)
    place_day(aoi, salmon, "2026-11-03", usual_packs)
    expect put_order(aoi, salmon, "2026-11-04", 11, 5).body
      == `{"day":"2026-11-04","hour":11,"packs":5,"units":20}`
    expect put_order(aoi, salmon, "2026-11-03", 17, 0).status() == 200
    for _ in 0..2 { withdraw(aoi, salmon, "2026-11-03", 11) }
    expect saved_units() == [4, 0, 20, 40]
  })
}

test "an order needs a delivery's hour, packs that fit the shelf, and a day that isn't closed" {
  with_a_monday(aoi => {
    for hour in [7, 24, -1] {
      expect put_order(aoi, salmon, "2026-11-03", hour, 1).status() == 400
    }

    for packs in [6, -1, Int.max_value()] {
      expect put_order(aoi, salmon, "2026-11-03", 6, packs).status() == 400
    }

    refused = put_order(aoi, salmon, "2026-11-02", 6, 1)
    expect refused.status() == 409 and refused.text_at("code") == "day_closed"
    expect saved_units().is_empty()

    _ = aoi.delete("{salmon}/days/2026-11-02/count")
    expect put_order(aoi, salmon, "2026-11-02", 6, 1).status() == 200
  })
}

test "orders change no day's record, table or comparison" {
  with_a_monday(aoi => {
    paths: List<Text> = [
      "{salmon}/days/2026-11-02",
      "/stores/1/table?to=2026-11-03",
      "/comparison?to=2026-11-03",
    ]

    before = paths.map(path => admin().get(path).body)
    for _ in 0..2 { place_day(aoi, salmon, "2026-11-03", usual_packs) }
    expect paths.map(path => admin().get(path).body) == before
    expect aoi.get("{salmon}/days/2026-11-03").status() == 404
  })
}

test "clerks who order at once leave one order for each delivery" {
  with_a_monday(aoi => {
    statuses = simulate(only: [], () => {
      tasks.map_index(3, i => put_order(aoi, salmon, "2026-11-03", [6, 6, 11][i], i + 1).status())
    })

    expect statuses == [200, 200, 200]
    expect saved_units() is [4 | 8, 12]
  })
}

// ## When a delivery has moved

test "an order follows its delivery to the nearest hour, or the later of two, until it's withdrawn" {
  with_a_monday(aoi => {
    place_day(aoi, salmon, "2026-11-03", usual_packs)
    record_open_day(aoi, salmon, "2026-11-03", trucks([(6, 4), (11, 8)]))
    hour = each(18, 23)
    move_deliveries([6, 11, hour])
    withdraw(aoi, salmon, "2026-11-03", hour)  // It's still saved at 17.
    expect tuesday_rows(aoi) == "4 (0) delivered, 8 (0) delivered, 8 (0) placed"
    withdraw(aoi, salmon, "2026-11-03", 17)
    expect sheet_for(aoi, "2026-11-03").text_at("items.0.rows.2.status") == "suggested"
  })
}

test "a moved delivery's truck stands in for the order at its old hour" {
  with_a_monday(aoi => {
    place_day(aoi, salmon, "2026-11-03", [3, 0, 2])
    move_deliveries([6, 11, 18])
    record_open_day(aoi, salmon, "2026-11-03", trucks([(6, 12), (17, 8)]))
    expect tuesday_rows(aoi) == "12 (0) delivered, 0 (8) placed, 8 (8) delivered"
    expect rows(sheet_for(aoi, "2026-11-04")) == "4 (2), 8 (2), 4 (2)"
  })
}

test "a delivery's orders add up, even to more than any one order can be" {
  with_a_monday(aoi => {
    change_item(aoi, salmon, item_body(pack: 1, shelf: 999))
    place_day(aoi, salmon, "2026-11-03", [0, 999, 999])
    move_deliveries([6, 14])
    expect put_order(aoi, salmon, "2026-11-03", 14, 999).status() == 200
    expect tuesday_rows(aoi) == "0 (0) placed, 2997 (0) placed overfull"
  })
}

test "an order can be withdrawn after its day has closed and its delivery has moved" {
  with_a_monday(aoi => {
    place_day(aoi, salmon, "2026-11-03", usual_packs)
    expect close(aoi, salmon, "2026-11-03", 0).status() == 200
    move_deliveries([6, 15])
    withdraw(aoi, salmon, "2026-11-03", 11)
    expect saved_units() == [4, 8]
  })
}

test "orders come at their nearest delivery's hour when the store's deliveries move" {
  with_a_monday(aoi => {
    place_day(aoi, salmon, "2026-11-03", [0, 3, 2])
    move_deliveries([6, 15])

    // The twelve from 11 and the eight from 17 both come at 15.
    expect rows(sheet_for(aoi, "2026-11-03")) == "0 (0) placed, 20 (0) placed"
  })
}

test "a suggestion doesn't make the row of an order overfull after its delivery has moved" {
  with_a_monday(aoi => {
    change_item(aoi, salmon, item_body(pack: 10))
    place(aoi, salmon, "2026-11-03", 17, 2)
    expect rows(sheet_for(aoi, "2026-11-03")) == "10 (0), 0 (6), 20 (0) placed"
    move_deliveries([6, 11])
    expect rows(sheet_for(aoi, "2026-11-03")) == "0 (0), 20 (0) placed"
  })
}

test "an order that's left in the hour before a moved delivery needn't be withdrawn" {
  with_a_monday(aoi => {
    place_day(aoi, salmon, "2026-11-03", [1, 0, 2])
    move_deliveries([6, 11, 18])
    record_open_day(aoi, salmon, "2026-11-03", trucks([(17, 8)]))
    expect tuesday_rows(aoi) == "4 (0) placed, 0 (0) placed, 8 (8) delivered"
    withdraw(aoi, salmon, "2026-11-03", 17)
    expect tuesday_rows(aoi) == "4 (0) placed, 0 (0) placed, 8 (8) delivered"
  })
}

test "a moved order can go to a delivery that didn't move, and an order there adds to it" {
  with_a_monday(aoi => {
    place(aoi, salmon, "2026-11-03", 11, 2)
    move_deliveries([6, 17, 20])
    expect rows(sheet_for(aoi, "2026-11-03")) == "8 (0) placed, 8 (0), 0 (2)"
    place(aoi, salmon, "2026-11-03", 6, 0)
    expect rows(sheet_for(aoi, "2026-11-03")) == "8 (0) placed, 8 (0), 0 (2)"
    place(aoi, salmon, "2026-11-03", 6, 1)
    expect rows(sheet_for(aoi, "2026-11-03")) == "12 (0) placed, 8 (0), 0 (2)"
  })
}

test "with no record, moved orders are only known to be overfull if they outgrow the whole shelf" {
  with_salmon(aoi => {
    (packs, row, overfull) =
      each((3, "24 (null) placed overfull", "true"), (2, "20 (null) placed", "null"))
    place(aoi, salmon, "2026-11-03", 11, 3)
    place(aoi, salmon, "2026-11-03", 17, packs)
    move_deliveries([6, 14])
    shown = sheet_for(aoi, "2026-11-03")
    expect rows(shown) == "null (null) unknown, {row}"
    expect shown.json_at("items.0.rows.1.overfull") == overfull
  })
}
