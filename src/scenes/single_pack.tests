// The single pack that's suggested for a slow seller in large packs.
import keys
import server/scenarios { TestClient }
import ../main { fake_keys }
import ./reading { rows, sheet_for }
import ./setup {
  change_item, days_from, item_body, place, place_day, record_day, record_open_day, salmon, trucks,
  with_salmon,
}

with scenarios
with Keys, keys.KeyChecks = fake_keys()

// Runs a scene with a clerk whose item comes in packs of 10, and has had a week of such days.
fn with_a_slow_week(entries: Str, scene: fn(TestClient)) {
  with_salmon(body: item_body(pack: 10), aoi => {
    for day in days_from("2026-11-02", 7) { record_day(aoi, salmon, day, entries) }
    scene(aoi)
  })
}

const eight_a_day: Str = """
  \{"hour":6,"delivered":9},\{"hour":7,"sold":3},\{"hour":12,"sold":3},\{"hour":18,"sold":2},
  \{"hour":5,"discarded":1}
  """

test "a pack that pays over the whole day is suggested, and placing it changes no figure" {
  with_a_slow_week(eight_a_day, aoi => {
    expect rows(sheet_for(aoi, "2026-11-09")) == "10 (0), 0 (7), 0 (4)"
    place_day(aoi, salmon, "2026-11-09", [1, 0, 0])
    expect rows(sheet_for(aoi, "2026-11-09")) == "10 (0) placed, 0 (7) placed, 0 (4) placed"
  })
}

test "a single pack needs a row with no order, and has to leave room for what's coming" {
  with_a_slow_week(eight_a_day, aoi => {
    place(aoi, salmon, "2026-11-09", 6, 0)
    expect rows(sheet_for(aoi, "2026-11-09")) == "0 (0) placed, 10 (0), 0 (7)"
    place(aoi, salmon, "2026-11-10", 6, 2)
    expect rows(sheet_for(aoi, "2026-11-09")) == "0 (0) placed, 0 (0), 0 (0)"
  })
}

test "a single pack that gains nothing isn't suggested" {
  with_a_slow_week(eight_a_day, aoi => {
    change_item(aoi, salmon, item_body(pack: 12))
    expect rows(sheet_for(aoi, "2026-11-09")) == "0 (0), 0 (0), 0 (0)"
  })
}

test "a single pack doesn't come before the delivery whose hours need it" {
  lunch_only = `{"hour":6,"delivered":5},{"hour":12,"sold":4},{"hour":5,"discarded":1}`
  with_a_slow_week(lunch_only, aoi => {
    change_item(aoi, salmon, item_body(pack: 10, life: 48))
    expect rows(sheet_for(aoi, "2026-11-09")) == "0 (0), 10 (0), 0 (6)"
  })
}

test "one delivered unit rules the single pack out" {
  with_a_slow_week(eight_a_day, aoi => {
    record_open_day(aoi, salmon, "2026-11-09", trucks([(6, 1)]))
    expect rows(sheet_for(aoi, "2026-11-09")) == "1 (0) delivered, 0 (0), 0 (0)"
  })
}
