// Trucks that come early, or late.
import keys
import random
import server/scenarios { TestClient }
import ../main { fake_keys, with_server }
import ../tally
import ./reading {
  empty_hours_on, from_empty, missed_on, only, report, sheet_for, summary, tuesday_rows,
}
import ./setup {
  add_item, add_store, admin, change_item, close, day_as_ordered, days_from, enter, hour_entry,
  item_body, move_deliveries, place, place_day, record_day, record_open_day, rice_ball, salmon,
  trucks, usual_packs, usual_sales, with_a_monday, with_salmon,
}

with scenarios
with Keys, keys.KeyChecks = fake_keys()

// ## Which delivery a truck is

fn tuesday_night(clerk: TestClient) -> Text {
  summary(sheet_for(clerk, "2026-11-04", "through=22&{only("2026-11-02")}"))
}

test "a truck in the hour before it's due counts as one that's on time, ordered or not" {
  with_a_monday(aoi => {
    if each(true, false) { place_day(aoi, salmon, "2026-11-03", usual_packs) }
    record_open_day(aoi, salmon, "2026-11-03", day_as_ordered(last_truck: each(16, 17)))
    expect tuesday_night(aoi) == "2 0 0: 4 (2), 8 (2), 4 (2)"
  })
}

test "an early truck is in its own row's units and `on_shelf`, and not the row's before it" {
  with_a_monday(aoi => {
    place_day(aoi, salmon, "2026-11-03", usual_packs)
    record_open_day(aoi, salmon, "2026-11-03", trucks([(10, 8)]))
    expect tuesday_rows(aoi) == "4 (0) placed, 8 (8) delivered, 8 (0) placed"
    record_open_day(aoi, salmon, "2026-11-03", `{"hour":6,"delivered":4},{"hour":7,"sold":4}`)
    expect tuesday_rows(aoi) == "4 (0) delivered, 8 (8) delivered, 8 (0) placed"
  })
}

test "a day's first truck is early in the last hour of the day before" {
  with_a_monday(aoi => {
    place_day(aoi, salmon, "2026-11-03", usual_packs)
    place(aoi, salmon, "2026-11-04", 6, 1)
    record_day(aoi, salmon, "2026-11-03", "{day_as_ordered()},{trucks([(5, 4)])}", left: 6)
    expect summary(sheet_for(aoi, "2026-11-04", only("2026-11-02")))
      == "6 0 0: 4 (6) delivered, 8 (2), 4 (2)"
  })
}

test "a truck that's two hours early is counted twice, until its order is replaced with none" {
  with_a_monday(aoi => {
    place_day(aoi, salmon, "2026-11-03", usual_packs)
    record_open_day(aoi, salmon, "2026-11-03", day_as_ordered(last_truck: 15))
    expect tuesday_night(aoi) == "2 0 0: 0 (10), 4 (6), 4 (2)"
    place(aoi, salmon, "2026-11-03", 17, 0)
    expect tuesday_night(aoi) == "2 0 0: 4 (2), 8 (2), 4 (2)"
  })
}

test "a late truck in the hour before the next is taken for it, and put right in README.md's way" {
  with_a_monday(aoi => {
    place_day(aoi, salmon, "2026-11-03", usual_packs)
    record_open_day(aoi, salmon, "2026-11-03", trucks([(6, 4), (16, 8)]))
    expect tuesday_rows(aoi) == "4 (0) delivered, 8 (0) placed, 8 (8) delivered"
    place(aoi, salmon, "2026-11-03", 11, 0)
    record_open_day(aoi, salmon, "2026-11-03", trucks([(17, 8)]))
    expect tuesday_rows(aoi) == "4 (0) delivered, 0 (0) placed, 16 (8) delivered"
  })
}

test "a truck that's on time isn't taken for one that's due in the next hour" {
  with_a_monday(aoi => {
    move_deliveries([6, 11, 12])
    for at, hour in [6, 11, 12] { place(aoi, salmon, "2026-11-03", hour, usual_packs[at]) }
    record_open_day(aoi, salmon, "2026-11-03", trucks([(6, 4), (11, 8)]) + `,{"hour":7,"sold":4}`)
    expect tuesday_rows(aoi) == "4 (0) delivered, 8 (0) delivered, 8 (8) placed"
  })
}

test "a delivery's early units and the rest of it add up" {
  with_a_monday(aoi => {
    place_day(aoi, salmon, "2026-11-03", usual_packs)
    entries = "{trucks([(6, 4), (11, 8), (16, 4), (17, 4)])},{usual_sales}"
    record_open_day(aoi, salmon, "2026-11-03", entries)
    expect tuesday_rows(aoi) == "4 (0) delivered, 8 (0) delivered, 8 (4) delivered"
  })
}

test "an early truck's life runs from the hour recorded" {
  with_a_monday(aoi => {
    (last_truck, expired) = each((16, 2), (17, 0))
    change_item(aoi, salmon, item_body(life: 7))
    place_day(aoi, salmon, "2026-11-03", usual_packs)
    record_open_day(aoi, salmon, "2026-11-03", day_as_ordered(last_truck))
    expect tuesday_night(aoi).starts_with("2 {expired} 0:")
  })
}

test "a late truck's order comes at the start, until its delivery is recorded" {
  with_a_monday(aoi => {
    place_day(aoi, salmon, "2026-11-03", usual_packs)
    record_open_day(aoi, salmon, "2026-11-03", `{"hour":6,"delivered":4},{"hour":7,"sold":4}`)
    record_open_day(aoi, salmon, "2026-11-03", `{"hour":11,"delivered":8},{"hour":12,"sold":8}`)
    expect summary(sheet_for(aoi, "2026-11-04", "through=18")) == "0 0 0: 0 (8), 4 (4), 8 (0)"
    expect summary(sheet_for(aoi, "2026-11-04", "through=5")) == "0 0 0: {from_empty}"
    record_open_day(aoi, salmon, "2026-11-03", `{"hour":19,"delivered":4}`)
    expect summary(sheet_for(aoi, "2026-11-04", "through=19")) == "4 0 0: 0 (4), 8 (0), 8 (0)"
  })
}

// ## An early truck at an empty shelf

// Runs a scene in a store that has deliveries at 6 and 12, and a week with no sellout. On the 9th,
// `morning` units come at 6, the noon truck comes in hour `truck`, and `sold` are sold in hour 11.
fn with_noon_truck(truck: Int, morning: Int = 2, sold: Int = 0, scene: fn()) {
  usual = """
    \{"hour":6,"delivered":12},\{"hour":7,"sold":2},\{"hour":11,"sold":8},
    \{"hour":12,"delivered":12,"sold":8},\{"hour":18,"sold":4},\{"hour":5,"discarded":2}
    """

  sales = """
    \{"hour":7,"sold":2},\{"hour":11,"sold":{sold}},\{"hour":12,"sold":8},\{"hour":18,"sold":2},
    \{"hour":5,"discarded":{morning - sold}}
    """

  with_salmon([6, 12], item_body(pack: 2, shelf: 40), aoi => {
    for day in days_from("2026-11-02", 7) { record_day(aoi, salmon, day, usual) }
    record_open_day(aoi, salmon, "2026-11-09", trucks([(6, morning), (truck, 12)]))
    record_day(aoi, salmon, "2026-11-09", sales)
    scene()
  })
}

fn shelf_at_eleven() -> Text {
  admin().get("{salmon}/days/2026-11-09").text_at("hours.5.shelf")
}

test "an hour that began empty is still empty when the next truck comes early in it" {
  with_noon_truck(each(11, 12), () => {
    expect shelf_at_eleven() == "empty"
    expect missed_on("2026-11-09")[0] == "7.97" and empty_hours_on("2026-11-09") == 4
    shown = report("/stores/1/table", "2026-11-09", "2026-11-09")
    expect [0, 1].map(row => shown.int_at("items.0.rows.{row}.suggested.units")) == [10, 10]
  })
}

test "a truck that's two hours early stocks its own hour" {
  with_noon_truck(10, () => {
    expect missed_on("2026-11-09")[0] == "0.54" and empty_hours_on("2026-11-09") == 2
  })
}

test "an early truck's hour is judged by what it began with, and by its sales" {
  (morning, sold, shelf, units) = each(
    (2, 1, "empty", "6.97"),
    (4, 1, "stocked", "0.00"),
    (4, 2, "ran_out", "5.48"),
    (4, 3, "ran_out", "4.70"),
  )

  with_noon_truck(11, morning, sold, () => {
    expect shelf_at_eleven() == shelf and missed_on("2026-11-09")[0] == units
  })
}

test "a truck is early by the store's current hours" {
  with_noon_truck(11, () => {
    move_deliveries([6, 11, 12])
    expect shelf_at_eleven() == "stocked" and missed_on("2026-11-09")[0] == "0.55"
  })
}

const days_drawn = 4

// The hours of some days running, whose trucks are all on time and may bring too little.
fn draw_hours(edit rng: random.Rng, schedule: [Int]) -> List<tally.Hour> {
  var hours = List<tally.Hour>(), left = 0
  for at in 0..24 * days_drawn {
    is_due = schedule.has((schedule[0] + at) % 24)
    delivered = if is_due and rng.chance(0.8) { rng.below(60 / schedule.size) } else { 0 }
    sold = min(rng.below(3), left + delivered)
    discarded = if rng.chance(0.03) { left + delivered - sold } else { 0 }
    left += delivered - sold - discarded
    hours.push(tally.Hour { delivered, sold, discarded })
  }

  hours
}

// Records the hours in a new store. Returns all that's then said of its shelf and its demand.
fn demand_shown(name: Str, schedule: List<Int>, hours: [tally.Hour]) -> List<Text> {
  store = add_store(name, schedule)
  item = add_item(admin(), store, rice_ball)
  var shown = List<Text>()
  for at, day in days_from("2026-11-02", days_drawn) {
    entries = List.filled_by(24, slot => hour_entry(schedule[0] + slot, hours[24 * at + slot]))
    left = enter(admin(), item, day, entries.join(",")).int_at("remaining")
    closed = close(admin(), item, day, left)
    for slot in 0..24 { shown.push(closed.text_at("hours.{slot}.shelf")) }
  }

  weekly_table = report("/stores/{store}/table", "2026-11-02", "2026-11-08")
  for row in 0..7 * schedule.size {
    for field in ["figures.missed", "figures.empty_hours", "figures.sellout_days", "suggested"] {
      shown.push(weekly_table.json_at("items.0.rows.{row}.{field}"))
    }
  }

  shown.push(admin().get("/comparison?to=2026-11-08&store={store}").json_at("stores.0.figures"))
  shown
}

test "trucks that come just before they're due hide no empty shelf, and no demand" (seed: u64) {
  set_time_limit(5m)
  with_server(() => {
    var rng = random.new(seed)
    schedules: List<List<Int>> = [[6], [6, 11, 17], [0, 1, 23], [5, 7, 8, 22]]
    schedule = schedules[rng.below(schedules.size)]
    on_time = draw_hours(edit rng, schedule)
    var early = copy on_time
    for at in 1..early.size {
      if not schedule.has((schedule[0] + at - 1) % 24) and rng.chance(0.5) {
        early[at - 1].delivered += replace(edit early[at].delivered, 0)
      }
    }

    expect demand_shown("Early", schedule, early) == demand_shown("On time", schedule, on_time)
  })
}
