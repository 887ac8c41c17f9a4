// The clerk's table.
import keys
import server/scenarios
import ../clerk as model
import ../main { fake_keys, with_server }
import ./reading { empty_hours_on, missed_on, report }
import ./setup {
  add_item, add_store, admin, bare_day, days_from, item_body, record_day, record_open_day, salmon,
  sellout_day, stocked_day, with_salmon,
}

with scenarios
with Keys, keys.KeyChecks = fake_keys()

test "the table has waste, missed sales and an order for each weekday and delivery" {
  with_salmon(body: item_body(shelf: 40), aoi => {
    for day in ["2027-02-01", "2027-02-08"] { record_day(aoi, salmon, day, stocked_day) }
    record_day(aoi, salmon, "2027-02-15", sellout_day)
    record_open_day(aoi, salmon, "2027-02-22", `{"hour":6,"delivered":20}`)

    shown = aoi.get("/stores/1/table")
    expect (shown.text_at("from"), shown.text_at("to")) == ("2027-02-01", "2027-02-28")
    expect (shown.int_at("items.0.rows.size"), shown.int_at("items.0.open_days")) == (21, 1)

    expect shown.json_at("items.0.rows.1")
      == [
        `{"weekday":"monday","delivery":2,"hour":11,"figures":{"days":3,"sellout_days":1,`,
        `"rough_days":0,"unestimated_days":0,"empty_hours":4,"delivered":0,"sold":28,"discounted":4,`,
        `"discarded":0,"missed":8.46,"sales_yen":4100,"missed_sales_yen":1269.00,"waste_yen":0,`,
        `"discount_yen":100,"missed_margin_yen":423.00,"loss_yen":523.00},`,
        `"suggested":{"packs":3,"units":12,"on_shelf":0},"suggested_from":"same_weekday"}`,
      ].join("")

    expect shown.int_at("items.0.rows.2.figures.waste_yen") == 800
    expect [0, 1, 2].map(row => shown.int_at("items.0.rows.{row}.suggested.units")) == [4, 12, 0]

    // A 29th pack would only be for the few hundredths that one sellout missed, and be wasted.
    expect List.filled_by(21, row => shown.int_at("items.0.rows.{row}.suggested.packs")).sum() == 28
  })
}

test "a day's missed sales are the same whatever period it's shown in" {
  with_salmon(aoi => {
    record_day(aoi, salmon, "2027-01-04", stocked_day)
    record_day(aoi, salmon, "2027-02-01", sellout_day)
    record_day(aoi, add_item(aoi, 1, item_body("Plum")), "2027-01-04", sellout_day)
    record_day(aoi, "/stores/1/items/2", "2027-02-01", stocked_day)
    for query in [
      "item=1&from=2027-02-01&to=2027-02-01", "item=2&from=2027-01-04&to=2027-01-04",
      "item=1&from=2027-01-01",
    ] {
      expect aoi.get("/stores/1/table?{query}").json_at("items.0.rows.1.figures.missed") == "8.46"
    }
  })
}

test "a stolen last unit shows a sellout in its own hour, and hides it at the closing count" {
  with_salmon([6], item_body(pack: 2, shelf: 40), aoi => {
    usual = """
      \{"hour":6,"delivered":22},\{"hour":7,"sold":4},\{"hour":12,"sold":8},\{"hour":18,"sold":8},
      \{"hour":5,"discarded":2}
      """

    for day in days_from("2026-11-02", 7) { record_day(aoi, salmon, day, usual) }
    sales = `{"hour":6,"delivered":12},{"hour":7,"sold":4},{"hour":12,"sold":7}`
    record_open_day(aoi, salmon, "2026-11-09", sales)
    (hour, missed, empty_hours, units) = each((12, "7.69", 17, 18), (5, "0.00", 0, 10))
    record_day(aoi, salmon, "2026-11-09", "\{\"hour\":{hour},\"discarded\":1}")

    expect missed_on("2026-11-09")[0] == missed and empty_hours_on("2026-11-09") == empty_hours
    shown = report("/stores/1/table", "2026-11-09", "2026-11-09")
    expect shown.int_at("items.0.rows.0.suggested.units") == units
  })
}

test "the table can be narrowed and paged, and leaves out items with nothing recorded" {
  with_salmon(aoi => {
    for name in ["Plum", "Tuna"] {
      record_day(aoi, add_item(aoi, 1, item_body(name)), "2027-02-02", sellout_day)
    }

    first = aoi.get("/stores/1/table?weekday=tuesday&limit=1")
    expect (first.text_at("items.0.name"), first.int_at("items.0.rows.size")) == ("Plum", 3)
    expect first.text_at("items.0.rows.0.weekday") == "tuesday"
    expect aoi.get("/stores/1/table?after={first.text_at("next")}").text_at("items.0.name")
      == "Tuna"
    expect aoi.get("/stores/1/table?from=2027-02-03").int_at("items.size") == 0
  })
}

test "a period runs forward, for 92 days at most" {
  with_salmon(aoi => {
    for query in [
      "from=2027-01-01&to=2027-04-02", "to=2999-12-31", "from=2000-01-01&to=2000-01-01",
    ] {
      expect aoi.get("/stores/1/table?{query}").status() == 200
    }

    for query in [
      "from=2027-01-01&to=2027-04-03", "from=2027-03-01", "to=2000-01-01", "to=9999-12-31",
    ] {
      expect aoi.get("/stores/1/table?{query}").status() == 400
    }
  })
}

test "the table prints as text, and marks figures that are rough or incomplete" {
  with_salmon(body: item_body(shelf: 40), aoi => {
    record_day(aoi, salmon, "2027-02-01", sellout_day)
    record_day(aoi, salmon, "2027-02-08", bare_day)
    record_open_day(aoi, salmon, "2027-02-09", "")
    expect aoi.get("/stores/1/table.txt?weekday=monday").body == """
      2027-02-01 to 2027-02-28
      Figures are averages for one day, from each delivery until the next.
      ~ is rough, as no similar day had stock. + leaves out days that can't be estimated.

      Salmon (1 day not closed, and left out)
      weekday  delivery  days  delivered  sold  discarded  missed  loss yen  order
      monday      06:00     2       4.00  2.00       0.00   ~0.85       ~43  4 (1 pack)
      monday      11:00     2       0.00  2.00       0.00   ~3.46      ~173  8 (2 packs)
      monday      17:00     2       0.00  0.00       0.00   ~9.69      ~484  16 (4 packs)

      """

    // This bare day is five weeks from any that had stock.
    record_day(aoi, salmon, "2026-12-28", bare_day)
    shown = aoi.get("/stores/1/table.txt?weekday=monday&from=2026-12-28&to=2027-02-01")
    expect shown.body.ends_with("""
      weekday  delivery  days  delivered  sold  discarded   missed  loss yen  order
      monday      06:00     2       4.00  2.00       0.00    0.00+        0+  4 (1 pack)
      monday      11:00     2       0.00  2.00       0.00   ~4.87+     ~244+  8 (2 packs)
      monday      17:00     2       0.00  0.00       0.00  ~14.95+     ~748+  16 (4 packs)

      """)
  })
}

// ## Following the table, week after week

// An item whose days are all alike. `sales` has clock hours, each with the units sold in it.
data Steady {
  deliveries: List<Int> = [6],
  pack: Int,
  shelf: Int,
  life: Int,
  sales: List<(Int, Int)>,
}

// Records a week with no sellout, in a new store.
fn record_steady_week(item: Steady) {
  body = item_body(pack: item.pack, shelf: item.shelf, life: item.life)
  _ = add_item(admin(), add_store("Ueno", item.deliveries), body)
  sales = item.sales.map(((hour, sold)) => "\{\"hour\":{hour},\"sold\":{sold}}").join(",")
  delivery = "\{\"hour\":6,\"delivered\":{item.sales.sum(sale => sale.1) + 1}}"
  for day in days_from("2026-11-02", 7) {
    record_day(admin(), salmon, day, [delivery, sales, `{"hour":5,"discarded":1}`].join(","))
  }
}

// Expects the table's orders to fit however long they're followed, and `on_shelf` to be the most
// that they leave. Returns each row's units.
fn follow_table(item: Steady) -> List<Int> {
  record_steady_week(item)
  shown = admin().get("/stores/1/table?to=2026-11-08")
  var arrivals = List<model.Arrival>(), on_shelf = List<Int>(), demand = List.filled(168, 0)
  for day in 0..7 {
    for (hour, sold) in item.sales { demand[day * 24 + hour - 6] = sold * 100 }
    for hour in item.deliveries {
      order = "items.0.rows.{arrivals.size}.suggested"
      units = shown.int_at("{order}.units")
      arrivals.push(model.Arrival { hour: day * 24 + hour - 6, units })
      on_shelf.push(shown.int_at("{order}.on_shelf"))
    }
  }

  found = model.fullest(arrivals, item.life, [demand])
  for at, arrival in arrivals { expect found[at] + arrival.units <= item.shelf }
  expect on_shelf == found
  arrivals.map(arrival => arrival.units)
}

// The most days running that have an order, counting on from Sunday to Monday.
fn longest_run(units: List<Int>) -> Int {
  var run = 0, longest = 0
  for ordered in units + units {
    run = if ordered > 0 { run + 1 } else { 0 }
    longest = max(longest, run)
  }

  longest
}

test "Monday's order fits beside what Sunday's left" {
  with_server(() => {
    units = follow_table(Steady { pack: 6, shelf: 8, life: 36, sales: [(12, 4)] })
    expect units.sorted() == [0, 0, 0, 6, 6, 6, 6] and longest_run(units) < 3
  })
}

test "stock that builds up over the weekend doesn't overfill the shelf" {
  with_server(() => {
    units = follow_table(Steady { pack: 6, shelf: 9, life: 48, sales: [(12, 5)] })
    expect units.sorted() == [0, 0, 6, 6, 6, 6, 6] and longest_run(units) < 5
  })
}

test "stock that builds up over several weeks doesn't overfill the shelf" {
  with_server(() => {
    expect follow_table(Steady { pack: 4, shelf: 9, life: 36, sales: [(12, 5)] }).sum() == 32
  })
}

test "three deliveries a day fit week after week" {
  with_server(() => {
    sales: List<(Int, Int)> = [(7, 3), (12, 4), (18, 3)]
    units = follow_table(Steady { deliveries: [6, 11, 17], pack: 6, shelf: 8, life: 24, sales })
    expect units.sum() == 66
  })
}

test "a week that already fits keeps its orders" {
  with_server(() => {
    units = follow_table(Steady { pack: 4, shelf: 8, life: 36, sales: [(12, 4)] })
    expect units == [4, 4, 4, 4, 4, 4, 4]
  })
}

test "a holiday week cuts a long-lived item's orders, until it's kept out in README.md's ways" {
  with_salmon([6], item_body(shelf: 12, life: 72), aoi => {
    holidays = days_from("2027-02-08", 7)
    for day in days_from("2027-02-01", 28) {
      sold = if holidays.has(day) { 0 } else { 8 }
      record_day(aoi, salmon, day, """
        \{"hour":6,"delivered":9},\{"hour":12,"sold":{sold}},\{"hour":5,"discarded":{9 - sold}}
        """)
    }

    expect units_a_week(from: "2027-02-01") == 24
    expect units_a_week(from: "2027-02-15") == 56

    for day in holidays { _ = admin().delete("{salmon}/days/{day}/count") }

    expect units_a_week(from: "2027-02-01") == 56
    expect admin().get("/comparison").int_at("stores.0.open_days") == 7
  })
}

fn units_a_week(from: Str) -> Int {
  shown = admin().get("/stores/1/table?from={from}")
  List.filled_by(7, row => shown.int_at("items.0.rows.{row}.suggested.units")).sum()
}
