// Days that had next to nothing to sell.
import keys
import server/scenarios
import ../main { fake_keys, with_server }
import ./reading { empty_hours_on, missed_on, report, rows, sheet_for }
import ./setup {
  add_item, add_store, admin, bare_day, close, days_from, record_day, record_open_day, rice_ball,
  rice_ball_day, salmon, trucks, with_salmon,
}

with scenarios
with Keys, keys.KeyChecks = fake_keys()

// ## What a bare day misses

test "a store that's bare three days in four ranks worse than one that's stocked" {
  with_server(() => {
    [a, b, c] = ["A", "B", "C"].map(name => add_item(admin(), add_store(name, [6]), rice_ball))
      else panic("there are three")
    record_day(admin(), a, "2026-11-02", rice_ball_day())
    for day in days_from("2026-11-03", 3) { record_day(admin(), a, day, bare_day) }
    for day in days_from("2026-11-02", 4) {
      record_day(admin(), b, day, rice_ball_day(delivered: 21))
    }

    for day in days_from("2026-11-02", 4) { record_day(admin(), c, day, bare_day) }

    compared = report("/comparison", "2026-11-02", "2026-11-05")
    expect [0, 1, 2].map(at => compared.text_at("stores.{at}.name")) == ["C", "A", "B"]
    expect [0, 1, 2].map(at => compared.json_at("stores.{at}.loss_percent"))
      == ["null", "118.52", "22.22"]
    expect ["missed", "loss_yen", "empty_hours", "rough_days", "unestimated_days"].map(
      name => compared.json_at("stores.1.figures.{name}")
    ) == ["60.00", "3200.00", "78", "4", "0"]
    expect compared.int_at("stores.0.figures.unestimated_days") == 4

    shown = report("/stores/1/table", "2026-11-02", "2026-11-05")
    for row in 0..7 {
      expect shown.int_at("items.0.rows.{row}.suggested.units") == 18
    }

    expect shown.text_at("items.0.rows.1.suggested_from") == "same_kind_of_day"
  })
}

test "a bare day misses the average of days outside the period, and gives no suggestion" {
  with_salmon([6], rice_ball, aoi => {
    record_day(aoi, salmon, "2026-11-02", rice_ball_day())
    record_day(aoi, salmon, "2026-11-03", `{"hour":6,"delivered":6},{"hour":7,"sold":6}`)
    record_day(aoi, salmon, "2026-11-04", bare_day)

    shown = report("/stores/1/table", "2026-11-04", "2026-11-04")
    expect shown.json_at("items.0.rows.2.figures.missed") == "12.00"
    expect shown.json_at("items.0.rows.2.figures.loss_yen") == "600.00"
    for row in 0..7 {
      expect shown.json_at("items.0.rows.{row}.suggested") == "null"
    }

    expect days_from("2026-11-02", 3).map(day => missed_on(day)[0]) == ["6.00", "66.64", "12.00"]
  })
}

test "a bare day's missed sales are spread evenly over its deliveries' hours, and marked as rough" {
  with_salmon([6, 11, 17], rice_ball, aoi => {
    record_day(aoi, salmon, "2026-11-02", bare_day)
    entries = `{"hour":6,"delivered":12},{"hour":12,"sold":10},{"hour":23,"discarded":2}`
    record_day(aoi, salmon, "2026-11-03", entries)

    shown = report("/stores/1/table", "2026-11-02", "2026-11-02")
    text = report("/stores/1/table.txt", "2026-11-02", "2026-11-02").body
    for row, units in ["2.10", "2.52", "5.46"] {
      expect shown.json_at("items.0.rows.{row}.figures.missed") == units
      expect text.contains(" ~{units} ")
    }
  })
}

test "a bare day is unestimated once the item has been off the shelf for over four weeks" {
  with_salmon([6], rice_ball, aoi => {
    record_day(aoi, salmon, "2026-11-02", rice_ball_day())
    for day in ["2026-11-30", "2026-12-01"] { record_day(aoi, salmon, day, bare_day) }
    expect missed_on("2026-11-30") == ["18.00", "1", "0"]
    expect missed_on("2026-12-01") == ["0.00", "0", "1"]
  })
}

test "a bare day is only estimated from another once that's closed" {
  with_salmon([6], rice_ball, aoi => {
    record_open_day(aoi, salmon, "2026-11-02", rice_ball_day())
    record_day(aoi, salmon, "2026-11-03", bare_day)
    expect missed_on("2026-11-03") == ["0.00", "0", "1"]

    expect close(aoi, salmon, "2026-11-02", 0).status() == 200
    expect missed_on("2026-11-03") == ["18.00", "1", "0"]
  })
}

test "a bare day misses something even if the days near it sold nothing" {
  with_salmon([6], rice_ball, aoi => {
    record_day(aoi, salmon, "2026-11-02", `{"hour":6,"delivered":2},{"hour":23,"discarded":2}`)
    record_day(aoi, salmon, "2026-11-03", bare_day)
    expect missed_on("2026-11-03") == ["0.24", "1", "0"]
  })
}

test "a bare day that has a pattern isn't rough, and gives a suggestion" {
  with_salmon([6], rice_ball, aoi => {
    record_day(aoi, salmon, "2026-11-02", rice_ball_day())
    entries = `{"hour":6,"delivered":12},{"hour":12,"sold":10},{"hour":5,"discarded":2}`
    record_day(aoi, salmon, "2026-11-03", entries)
    record_day(aoi, salmon, "2026-11-04", bare_day)
    expect missed_on("2026-11-04") == ["10.23", "0", "0"]

    shown = report("/stores/1/table", "2026-11-04", "2026-11-04")
    for row in 0..7 {
      expect shown.int_at("items.0.rows.{row}.suggested.units") == 10
    }
  })
}

// ## Which days are bare

// Store 1's `loss_percent` and Tuesday's order from the 2nd to the 9th, and its sheet for the 10th.
fn after_a_bare_tuesday() -> List<Text> {
  [
    report("/comparison", "2026-11-02", "2026-11-09").json_at("stores.0.loss_percent"),
    report("/stores/1/table", "2026-11-02", "2026-11-09").json_at("items.0.rows.1.suggested.units"),
    rows(sheet_for(admin(), "2026-11-10")),
  ]
}

test "a day is still bare when the next day's truck comes early in its last hour" {
  with_salmon([6], rice_ball, aoi => {
    record_day(aoi, salmon, "2026-11-02", rice_ball_day())
    record_day(aoi, salmon, "2026-11-03", trucks([(5, 20)]), left: 20)
    entries = `{"hour":7,"sold":9},{"hour":12,"sold":9},{"hour":23,"discarded":2}`
    record_day(aoi, salmon, "2026-11-04", entries)
    for day in days_from("2026-11-05", 5) { record_day(aoi, salmon, day, rice_ball_day()) }

    expect missed_on("2026-11-03") == ["18.00", "1", "0"] and empty_hours_on("2026-11-03") == 24
    expect after_a_bare_tuesday() == ["23.28", "18", "18 (0)"]
  })
}

// Runs a scene in which Tuesday the 3rd gets no truck, and Monday's last two units are discarded in
// its hour `cleared`.
fn with_leftovers(cleared: Int, scene: fn()) {
  with_salmon([6], rice_ball, aoi => {
    monday = `{"hour":7,"delivered":20,"sold":9},{"hour":12,"sold":9}`
    record_day(aoi, salmon, "2026-11-02", monday, left: 2)
    record_day(aoi, salmon, "2026-11-03", "\{\"hour\":{cleared},\"discarded\":2}")
    for day in days_from("2026-11-04", 6) { record_day(aoi, salmon, day, rice_ball_day()) }
    scene()
  })
}

test "a day is bare though leftovers were discarded in its first hour" {
  with_leftovers(cleared: 6, () => {
    expect missed_on("2026-11-03") == ["17.25", "1", "0"] and empty_hours_on("2026-11-03") == 23
    expect after_a_bare_tuesday() == ["21.70", "18", "18 (0)"]
  })
}

test "a day with 18 empty hours is bare" {
  with_leftovers(cleared: 11, () => {
    expect missed_on("2026-11-03")[0] == "13.50" and after_a_bare_tuesday()[1..] == ["18", "18 (0)"]
  })
}

test "a day with 17 empty hours goes by its own rate" {
  with_leftovers(cleared: 12, () => { expect missed_on("2026-11-03")[0] == "0.17" })
}

test "a day that had stock for an hour and sold none is unestimated, if it's the only one" {
  with_salmon([6], rice_ball, aoi => {
    record_day(aoi, salmon, "2026-11-02", `{"hour":6,"delivered":2,"discarded":2}`)
    expect missed_on("2026-11-02") == ["0.00", "0", "1"]
    expect report("/stores/1/table", "2026-11-02", "2026-11-02").json_at("items.0.rows.0.suggested")
      == "null"
    expect rows(sheet_for(admin(), "2026-11-03")) == "null (null) unknown"
  })
}

test "one sale in its only hour with stock keeps a day from being bare" {
  with_salmon([6], rice_ball, aoi => {
    (entries, missed, order) = each(
      (`{"hour":6,"delivered":2,"sold":1,"discarded":1}`, "23.00", some(18)),
      (`{"hour":6,"delivered":2,"discarded":2}`, "17.25", none),
    )

    record_day(aoi, salmon, "2026-11-02", rice_ball_day())
    record_day(aoi, salmon, "2026-11-03", entries)
    expect missed_on("2026-11-03") == [missed, "1", "0"] and empty_hours_on("2026-11-03") == 23

    shown = report("/stores/1/table", "2026-11-03", "2026-11-03")
    for row in 0..7 {
      suggested = "items.0.rows.{row}.suggested"
      if order is some(units) {
        expect shown.int_at("{suggested}.units") == units
      } else {
        expect shown.json_at(suggested) == "null"
      }
    }
  })
}
