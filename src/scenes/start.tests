// Where an item starts on the order sheet.
import keys
import server/scenarios { TestClient }
import ../main { fake_keys }
import ./reading { counts, only, sheet_for, summary }
import ./setup {
  change_item, close, day_as_ordered, item_body, record_day, record_open_day, salmon, slow_tuesday,
  trucks, usual_sales, with_a_monday,
}

with scenarios
with Keys, keys.KeyChecks = fake_keys()

test "an item starts at its latest closed day among the seven before" {
  with_a_monday(aoi => {
    expect ["2026-11-02", "2026-11-03", "2026-11-04", "2026-11-09", "2026-11-10"].map(
      day => counts(sheet_for(aoi, day))
    ) == ["null null null", "0 0 0", "0 0 3", "0 0 18", "null null null"]

    record_day(aoi, salmon, "2026-11-03", slow_tuesday, left: 12)
    expect ["2026-11-03", "2026-11-04", "2026-11-10"].map(day => counts(sheet_for(aoi, day)))
      == ["0 0 0", "12 0 0", "12 0 18"]
  })
}

test "stock that keeps for a week is dated by deliveries from two weeks before the sheet's day" {
  with_a_monday(aoi => {
    change_item(aoi, salmon, item_body(life: 168))
    record_open_day(aoi, salmon, "2026-11-03", trucks([(6, 3), (7, 5)]))
    record_day(aoi, salmon, "2026-11-09", "", left: 8)
    expect counts(sheet_for(aoi, "2026-11-16")) == "8 3 18"
  })
}

test "expired stock neither sells nor takes room" {
  with_a_monday(aoi => {
    change_item(aoi, salmon, item_body(life: 18))
    entries = `{"hour":6,"delivered":8},{"hour":17,"delivered":8},{"hour":7,"sold":4}`
    record_day(aoi, salmon, "2026-11-03", entries, left: 12)
    expect summary(sheet_for(aoi, "2026-11-04", only("2026-11-02")))
      == "12 4 0: 0 (8), 8 (0), 8 (0)"
  })
}

// ## `through`

test "`through` moves the start only if the day before has an open record" {
  with_a_monday(aoi => {
    expect counts(sheet_for(aoi, "2026-11-04", "through=22")) == "0 0 3"

    entries = `{"hour":6,"delivered":8},{"hour":16,"sold":1},{"hour":5,"sold":2}`
    record_open_day(aoi, salmon, "2026-11-03", entries)
    expect [15, 16, 4, 5].map(hour => counts(sheet_for(aoi, "2026-11-04", "through={hour}")))
      == ["8 0 2", "7 0 1", "7 0 1", "5 5 0"]
    expect counts(sheet_for(aoi, "2026-11-05", "through=15")) == "0 0 5"

    expect close(aoi, salmon, "2026-11-03", 5).status() == 200
    expect counts(sheet_for(aoi, "2026-11-04", "through=15")) == "5 5 0"
  })
}

fn expect_through_ignored(clerk: TestClient, day: Str, query: Str, is_ignored: Bool) {
  expect sheet_for(clerk, day, query).json_at("items.0.through_ignored") == "{is_ignored}"
  text = clerk.get("/stores/1/order-sheet.txt?day={day}&{query}")
  expect text.contains("through ignored: close earlier days") == is_ignored
}

test "`through` is ignored until an earlier, half-recorded day is closed" {
  with_a_monday(aoi => {
    entries = trucks([(6, 4), (11, 8), (17, 8)]) + `,{"hour":7,"sold":4}`
    record_open_day(aoi, salmon, "2026-11-03", entries)
    record_open_day(aoi, salmon, "2026-11-04", day_as_ordered())
    for (query, is_ignored) in [("through=22", true), ("", false)] {
      expect summary(sheet_for(aoi, "2026-11-05", query)) == "0 0 0: 0 (4), 8 (0), 8 (0)"
      expect_through_ignored(aoi, "2026-11-05", query, is_ignored)
    }

    record_day(aoi, salmon, "2026-11-03", usual_sales + `,{"hour":5,"discarded":2}`)
    expect summary(sheet_for(aoi, "2026-11-05", "through=22")) == "2 0 0: 4 (2), 12 (2), 4 (4)"
    expect_through_ignored(aoi, "2026-11-05", "through=22", false)
  })
}

test "an earlier day with no record doesn't stop `through`" {
  with_a_monday(aoi => {
    record_open_day(aoi, salmon, "2026-11-04", day_as_ordered())
    expect summary(sheet_for(aoi, "2026-11-05", "through=22")) == "2 0 0: 4 (2), 8 (2), 4 (2)"
    expect_through_ignored(aoi, "2026-11-05", "through=22", false)
  })
}

test "an open day stops `through` only if it's among the seven before the sheet's" {
  with_a_monday(aoi => {
    (day_before, day, stock, is_ignored) =
      each(("2026-11-09", "2026-11-10", "null", true), ("2026-11-10", "2026-11-11", "12", false))
    record_open_day(aoi, salmon, "2026-11-03", slow_tuesday)
    expect_through_ignored(aoi, day, "through=22", false)
    record_open_day(aoi, salmon, day_before, "")
    expect sheet_for(aoi, day, "through=22").json_at("items.0.stock") == stock
    expect_through_ignored(aoi, day, "through=22", is_ignored)
  })
}
