// These tests run the real server beside an empty database, on a simulated network and clock. The
// clock starts on Monday 2027-03-01, just after 18:00 in Japan.
import json
import keys { FakeKeys }
import random
import sql
import tasks
import server/db { Schema }
import server/scenarios { Reply, TestClient, anonymous, as_user, becomes_true, wait }
import server/test_db
import ./record { Record }
import ./samples
import ./sheet
import ./scenes/reading {
  counts, empty_hours_on, from_empty, missed_on, only, report, rows, sheet_for, summary,
  tuesday_rows,
}
import ./scenes/setup {
  add_clerk, add_item, add_manager, add_store, admin, bare_day, change_item, close, day_as_ordered,
  days_from, enter, hour_entry, item_body, move_deliveries, place, place_day, put_order, record_day,
  record_open_day, rice_ball, rice_ball_day, salmon, sellout_day, slow_tuesday, stocked_day,
  store_body, trucks, usual_day, usual_packs, usual_sales, with_a_monday, with_salmon, with_token,
  withdraw,
}
import ./figures
import ./calendar
import ./orders
import ./weekly

with scenarios
with Keys, KeyChecks = fake_keys()

pub const admin_token: Str = "the admin's token for tests"

// The test database accepts any client, so its password is empty.
pub fn fake_keys() -> FakeKeys {
  FakeKeys.with_keys([("DATABASE_URL", "".bytes), ("ADMIN_TOKEN", admin_token.bytes)])
}

// The database starts with `migrations` applied, and then has the rows of `inserts`.
pub fn with_server(
  migrations: [db.Step] = database.Migrations.steps,
  inserts: [Sql] = [],
  scene: fn(),
) {
  test_db.run(main, migrations, inserts: inserts, scene)
}

// ## The order sheet

test "an item starts at its latest closed day among the seven before" {
  with_a_monday(aoi => {
    expect ["2026-11-02", "2026-11-03", "2026-11-04", "2026-11-09", "2026-11-10"].map(
      day => counts(sheet_for(aoi, day))
    ) == ["null null null", "0 0 0", "0 0 3", "0 0 18", "null null null"]

    record_day(aoi, salmon, "2026-11-03", slow_tuesday, left: 12)
    expect ["2026-11-03", "2026-11-04", "2026-11-10"].map(day => counts(sheet_for(aoi, day)))
      == ["0 0 0", "12 0 0", "12 0 18"]
  })
}

test "`through` moves the start only if the day before has an open record" {
  with_a_monday(aoi => {
    expect counts(sheet_for(aoi, "2026-11-04", "through=22")) == "0 0 3"

    entries = `{"hour":6,"delivered":8},{"hour":16,"sold":1},{"hour":5,"sold":2}`
    record_open_day(aoi, salmon, "2026-11-03", entries)
    expect [15, 16, 4, 5].map(hour => counts(sheet_for(aoi, "2026-11-04", "through={hour}")))
      == ["8 0 2", "7 0 1", "7 0 1", "5 5 0"]
    expect counts(sheet_for(aoi, "2026-11-05", "through=15")) == "0 0 5"

    expect close(aoi, salmon, "2026-11-03", 5).status() == 200
    expect counts(sheet_for(aoi, "2026-11-04", "through=15")) == "5 5 0"
  })
}

test "stock that keeps for a week is dated by deliveries from two weeks before the sheet's day" {
  with_a_monday(aoi => {
    change_item(aoi, salmon, item_body(life: 168))
    record_open_day(aoi, salmon, "2026-11-03", trucks([(6, 3), (7, 5)]))
    record_day(aoi, salmon, "2026-11-09", "", left: 8)
    expect counts(sheet_for(aoi, "2026-11-16")) == "8 3 18"
  })
}

test "the sheet needs a day, an hour of the clock and a period that runs forward" {
  with_a_monday(aoi => {
    shown = sheet_for(aoi, "2026-11-03")
    expect (shown.text_at("from"), shown.text_at("to")) == ("2026-10-06", "2026-11-02")
    expect aoi.get("/stores/1/order-sheet").status() == 400
    expect sheet_for(aoi, "2026-11-03", "through=24").status() == 400
    expect sheet_for(aoi, "2026-11-03", "from=2026-11-03").status() == 400
    expect aoi.get("/stores/1/order-sheet?day=2000-01-01").status() == 400
    expect aoi.get("/stores/1/order-sheet?day=2999-12-31").status() == 200
  })
}

test "the sheet can be narrowed and paged, and has items with nothing recorded" {
  with_a_monday(aoi => {
    place(aoi, add_item(aoi, 1, item_body("Plum")), "2026-11-03", 6, 1)
    first = sheet_for(aoi, "2026-11-04", "limit=1")
    expect first.int_at("items.size") == 1 and counts(first) == "0 0 3"
    for query in ["after={first.text_at("next")}", "item=2"] {
      plum = sheet_for(aoi, "2026-11-03", query)
      expect plum.text_at("items.0.name") == "Plum"
      expect [0, 1].map(at => plum.text_at("items.0.rows.{at}.status")) == ["placed", "unknown"]
    }
  })
}

test "a recorded delivery comes in place of its order, and sales after the start are ignored" {
  with_a_monday(aoi => {
    place_day(aoi, salmon, "2026-11-03", [3, 4, 0])
    expect rows(sheet_for(aoi, "2026-11-03"))
      == "12 (0) placed, 16 (8) placed overfull, 0 (16) placed"

    entries = `{"hour":6,"delivered":5,"sold":5},{"hour":9,"delivered":3}`
    record_open_day(aoi, salmon, "2026-11-03", entries)
    expect rows(sheet_for(aoi, "2026-11-03")) == "8 (0) delivered, 16 (4) placed, 0 (12) placed"
  })
}

test "with no start or no usable day, the rows have only what's known without a replay" {
  with_a_monday(aoi => {
    (day, query) = each(("2026-11-10", ""), ("2026-11-03", "to=2026-11-01"))
    place_day(aoi, salmon, day, [0, 1, 5])
    change_item(aoi, salmon, item_body(shelf: 19))
    shown = sheet_for(aoi, day, query)
    expect rows(shown) == "0 (null) placed, 4 (null) placed, 20 (null) placed overfull"
    expect [0, 1].map(at => shown.json_at("items.0.rows.{at}.overfull")) == ["false", "null"]
  })
}

test "the sheet suggests each delivery's packs, if the item has a start and a usable day" {
  with_a_monday(aoi => {
    expect sheet_for(aoi, "2026-11-03").json_at("items.0")
      == [
        `{"id":1,"name":"Salmon","stock":0,"expired":0,"unordered":0,"through_ignored":false,`,
        `"rows":[`,
        `{"hour":6,"status":"suggested","packs":1,"units":4,"on_shelf":0,"overfull":false},`,
        `{"hour":11,"status":"suggested","packs":2,"units":8,"on_shelf":0,"overfull":false},`,
        `{"hour":17,"status":"suggested","packs":2,"units":8,"on_shelf":0,"overfull":false}]}`,
      ].join("")
    expect rows(sheet_for(aoi, "2026-11-09")) == from_empty

    unknown = "null (null) unknown, null (null) unknown, null (null) unknown"
    expect rows(sheet_for(aoi, "2026-11-10")) == unknown
    expect summary(sheet_for(aoi, "2026-11-03", only("2026-11-01"))) == "0 0 0: {unknown}"
  })
}

test "suggestions allow for the day before's orders, as they're placed, replaced and withdrawn" {
  with_a_monday(aoi => {
    expect summary(sheet_for(aoi, "2026-11-04")) == "0 0 3: {from_empty}"
    for _ in 0..2 { place_day(aoi, salmon, "2026-11-03", usual_packs) }
    expect summary(sheet_for(aoi, "2026-11-04")) == "0 0 0: 4 (2), 8 (2), 4 (2)"
    place(aoi, salmon, "2026-11-03", 17, 0)
    expect summary(sheet_for(aoi, "2026-11-04")) == "0 0 0: {from_empty}"
    withdraw(aoi, salmon, "2026-11-03", 17)
    expect summary(sheet_for(aoi, "2026-11-04")) == "0 0 1: {from_empty}"
  })
}

test "after a slow day the sheet orders less, and placing that changes no figure" {
  with_a_monday(aoi => {
    place_day(aoi, salmon, "2026-11-03", usual_packs)
    record_open_day(aoi, salmon, "2026-11-03", slow_tuesday)
    expect summary(sheet_for(aoi, "2026-11-04", "through=22")) == "12 0 0: 0 (12), 0 (8), 8 (0)"
    expect summary(sheet_for(aoi, "2026-11-04")) == "0 0 0: 4 (2), 8 (2), 4 (2)"
    place_day(aoi, salmon, "2026-11-04", [0, 0, 2])
    expect rows(sheet_for(aoi, "2026-11-04", "through=22"))
      == "0 (12) placed, 0 (8) placed, 8 (0) placed"
  })
}

test "expired stock neither sells nor takes room" {
  with_a_monday(aoi => {
    change_item(aoi, salmon, item_body(life: 18))
    entries = `{"hour":6,"delivered":8},{"hour":17,"delivered":8},{"hour":7,"sold":4}`
    record_day(aoi, salmon, "2026-11-03", entries, left: 12)
    expect summary(sheet_for(aoi, "2026-11-04", only("2026-11-02")))
      == "12 4 0: 0 (8), 8 (0), 8 (0)"
  })
}

test "a suggestion leaves room for a later order, whose units outlast a change of pack size" {
  with_a_monday(aoi => {
    change_item(aoi, salmon, item_body(life: 72))
    expect rows(sheet_for(aoi, "2026-11-03")) == from_empty
    place(aoi, salmon, "2026-11-04", 6, 5)
    expect rows(sheet_for(aoi, "2026-11-03")) == "4 (0), 8 (0), 4 (0)"

    withdraw(aoi, salmon, "2026-11-04", 6)
    place(aoi, salmon, "2026-11-03", 6, 3)
    place(aoi, salmon, "2026-11-03", 11, 4)
    for pack in [4, 2] {
      change_item(aoi, salmon, item_body(pack: pack, life: 72))
      expect rows(sheet_for(aoi, "2026-11-03")) == "12 (0) placed, 16 (8) placed overfull, 0 (16)"
    }
  })
}

test "the sheet orders for what a day missed too" {
  with_a_monday(aoi => {
    record_day(aoi, salmon, "2026-11-03", `{"hour":6,"delivered":4},{"hour":7,"sold":4}`)
    expect rows(sheet_for(aoi, "2026-11-04", only("2026-11-03"))) == "8 (0), 8 (3), 4 (3)"
  })
}

test "a suggestion loses least over all the replays" {
  with_a_monday(aoi => {
    record_day(aoi, salmon, "2026-11-09", usual_day(morning: 8))
    expect rows(sheet_for(aoi, "2026-11-16")) == "8 (0), 8 (4), 8 (4)"
    change_item(aoi, salmon, item_body(life: 5))
    expect rows(sheet_for(aoi, "2026-11-16")) == "4 (0), 8 (0), 4 (0)"
  })
}

test "orders count up to seven days after the sheet's day" {
  with_a_monday(aoi => {
    change_item(aoi, salmon, item_body(shelf: 200, life: 168))

    // This lasts just until the 10th, so what the 3rd leaves over is still there then.
    place(aoi, salmon, "2026-11-04", 6, 27)
    place(aoi, salmon, "2026-11-10", 6, 50)
    expect rows(sheet_for(aoi, "2026-11-03")) == "4 (0), 8 (0), 4 (0)"
    place(aoi, salmon, "2026-11-10", 6, 5)
    place(aoi, salmon, "2026-11-11", 6, 50)
    expect rows(sheet_for(aoi, "2026-11-03")) == from_empty
  })
}

test "the sheet prints a line for each item, with its warnings" {
  with_a_monday(aoi => {
    _ = add_item(aoi, 1, item_body("Plum\nrice"))
    change_item(aoi, salmon, item_body(life: 18))
    entries = `{"hour":6,"delivered":8},{"hour":15,"delivered":8},{"hour":7,"sold":4}`
    record_open_day(aoi, salmon, "2026-11-03", entries)
    record_open_day(aoi, salmon, "2026-11-04", `{"hour":6,"delivered":4}`)
    place(aoi, salmon, "2026-11-04", 11, 5)

    path = "/stores/1/order-sheet.txt?day=2026-11-04&through=23"
    expect aoi.get(path).body == """
      Orders for 2026-11-04, by the demand of 2026-10-07 to 2026-11-03

      item       stock  06:00        11:00      17:00                  warnings
      Salmon        12  delivered 4  placed 20  suggested 0 (0 packs)  4 expired, 1 earlier delivery unordered, 11:00 overfull
      Plum�rice      -  unknown      unknown    unknown

      """
    expect aoi.get("{path}&limit=1").contains("For more items, add after=")
    expect add_clerk("ren", add_store("Kanda")).get(path).status() == 404
  })
}

// ## `through`, after another open day

test "`through` is ignored until an earlier, half-recorded day is closed" {
  with_a_monday(aoi => {
    entries = trucks([(6, 4), (11, 8), (17, 8)]) + `,{"hour":7,"sold":4}`
    record_open_day(aoi, salmon, "2026-11-03", entries)
    record_open_day(aoi, salmon, "2026-11-04", day_as_ordered())
    for (query, is_ignored) in [("through=22", true), ("", false)] {
      expect summary(sheet_for(aoi, "2026-11-05", query)) == "0 0 0: 0 (4), 8 (0), 8 (0)"
      expect_through_ignored(aoi, "2026-11-05", query, is_ignored)
    }

    record_day(aoi, salmon, "2026-11-03", usual_sales + `,{"hour":5,"discarded":2}`)
    expect summary(sheet_for(aoi, "2026-11-05", "through=22")) == "2 0 0: 4 (2), 12 (2), 4 (4)"
    expect_through_ignored(aoi, "2026-11-05", "through=22", false)
  })
}

fn expect_through_ignored(clerk: TestClient, day: Str, query: Str, is_ignored: Bool) {
  expect sheet_for(clerk, day, query).json_at("items.0.through_ignored") == "{is_ignored}"
  text = clerk.get("/stores/1/order-sheet.txt?day={day}&{query}")
  expect text.contains("through ignored: close earlier days") == is_ignored
}

test "an earlier day with no record doesn't stop `through`" {
  with_a_monday(aoi => {
    record_open_day(aoi, salmon, "2026-11-04", day_as_ordered())
    expect summary(sheet_for(aoi, "2026-11-05", "through=22")) == "2 0 0: 4 (2), 8 (2), 4 (2)"
    expect_through_ignored(aoi, "2026-11-05", "through=22", false)
  })
}

test "an open day stops `through` only if it's among the seven before the sheet's" {
  with_a_monday(aoi => {
    (day_before, day, stock, is_ignored) =
      each(("2026-11-09", "2026-11-10", "null", true), ("2026-11-10", "2026-11-11", "12", false))
    record_open_day(aoi, salmon, "2026-11-03", slow_tuesday)
    expect_through_ignored(aoi, day, "through=22", false)
    record_open_day(aoi, salmon, day_before, "")
    expect sheet_for(aoi, day, "through=22").json_at("items.0.stock") == stock
    expect_through_ignored(aoi, day, "through=22", is_ignored)
  })
}

// ## From the records to the reports
// The proofs start from a list of days, and end with rows and totals. This checks the code on each
// side of them: that the right days are saved and loaded, in order, and that the answer is sent.

// A day that starts and ends with an empty shelf. Some sell out, and some never have any stock.
fn draw_day(edit rng: random.Rng, number: Int) -> Record {
  var hours = sheet.blank_hours, left = 0
  (price, has_plenty, is_bare) = (rng.between(100, 200), rng.chance(0.5), rng.chance(0.1))
  for slot in 0..24 {
    if is_bare { break }
    delivered = if slot == 0 and has_plenty { 99 } else if slot % 8 == 0 { rng.below(9) } else { 0 }
    sold = min(rng.below(4), left + delivered)
    discounted = rng.between(0, sold)
    left += delivered - sold
    discarded = if slot == 23 { left } else { 0 }
    hours[slot] = sheet.Hour {
      delivered,
      sold,
      discounted,
      discount_yen: 30 * discounted,
      discarded,
    }
  }

  Record {
    day: samples.day_at(number),
    price,
    cost: rng.between(50, 100),
    is_closed: rng.chance(0.85),
    sheet: sheet.Sheet(0, hours, calendar.early_hours([6, 11, 17])),
  }
}

fn send_day(clerk: TestClient, item: Str, record: Record) {
  entries = List.filled_by(24, slot => hour_entry(6 + slot, record.sheet.hours[slot]))
  body = "\{\"price\":{record.price},\"cost\":{record.cost},\"hours\":[{entries.join(",")}]}"
  expect clerk.patch("{item}/days/{record.day}", body).status() == 200
  if record.is_closed { expect close(clerk, item, "{record.day}", 0).status() == 200 }
}

test "both reports are those of the days that were recorded, in whatever order" (seed: u64) {
  set_time_limit(5m)
  with_salmon(aoi => {
    var rng = random.new(seed), totals = figures.Figures {}, open_days = 0
    (from, to) = (samples.day_at(-21), samples.day_at(-1))
    period = calendar.Period { from, to }
    for at, item in [copy salmon, add_item(aoi, 1, item_body("Plum"))] {
      terms = orders.Terms {
        price: rng.between(100, 300),
        cost: 100,
        pack_size: rng.between(1, 4),
        shelf_capacity: rng.between(4, 30),
        shelf_life_hours: rng.between(4, 48),
      }

      orders.Terms { price, pack_size, shelf_capacity, shelf_life_hours, .. } = terms
      body = item_body("Item {at}", price, pack_size, shelf_capacity, shelf_life_hours)
      change_item(aoi, item, body)

      // Three Mondays and two Tuesdays pair up differently if they're out of order. The other days
      // are at the edges of the period, and of its reach.
      numbers = [-50, -49, -22, -21, -20, -14, -13, -7, -1, 0, 27]
      history = numbers.map(number => draw_day(edit rng, number))
      var shuffled = copy history
      rng.shuffle(edit shuffled)
      for record in shuffled { send_day(aoi, item, record) }

      days = figures.assess(history, period)
      shown = aoi.get("/stores/1/table?from={from}&to={to}")
      expect shown.json_at("items.{at}.rows") == json.encode(weekly.lines(terms, [6, 11, 17], days))
      expect shown.int_at("items.{at}.open_days") == figures.count_open(history, period)
      totals.add(days, calendar.whole_day)
      open_days += figures.count_open(history, period)
    }

    compared = admin().get("/comparison?from={from}&to={to}")
    expect compared.json_at("stores.0.figures") == json.encode(totals)
    expect compared.int_at("stores.0.open_days") == open_days
  })
}
