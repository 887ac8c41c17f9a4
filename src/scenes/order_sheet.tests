// The order sheet.
import keys
import server/scenarios
import ../main { fake_keys }
import ./reading { counts, from_empty, only, rows, sheet_for, summary }
import ./setup {
  add_clerk, add_item, add_store, change_item, days_from, item_body, place, place_day, record_day,
  record_open_day, salmon, slow_tuesday, trucks, usual_day, usual_packs, usual_sales, with_a_monday,
  with_salmon, withdraw,
}

with scenarios
with Keys, keys.KeyChecks = fake_keys()

// ## Asking for it

test "the sheet needs a day, an hour of the clock and a period that runs forward" {
  with_a_monday(aoi => {
    shown = sheet_for(aoi, "2026-11-03")
    expect (shown.text_at("from"), shown.text_at("to")) == ("2026-10-06", "2026-11-02")
    expect aoi.get("/stores/1/order-sheet").status() == 400
    expect sheet_for(aoi, "2026-11-03", "through=24").status() == 400
    expect sheet_for(aoi, "2026-11-03", "from=2026-11-03").status() == 400
    expect aoi.get("/stores/1/order-sheet?day=2000-01-01").status() == 400
    expect aoi.get("/stores/1/order-sheet?day=2999-12-31").status() == 200
  })
}

test "the sheet can be narrowed and paged, and has items with nothing recorded" {
  with_a_monday(aoi => {
    place(aoi, add_item(aoi, 1, item_body("Plum")), "2026-11-03", 6, 1)
    first = sheet_for(aoi, "2026-11-04", "limit=1")
    expect first.int_at("items.size") == 1 and counts(first) == "0 0 3"
    for query in ["after={first.text_at("next")}", "item=2"] {
      plum = sheet_for(aoi, "2026-11-03", query)
      expect plum.text_at("items.0.name") == "Plum"
      expect [0, 1].map(at => plum.text_at("items.0.rows.{at}.status")) == ["placed", "unknown"]
    }
  })
}

test "the sheet prints a line for each item, with its warnings" {
  with_a_monday(aoi => {
    _ = add_item(aoi, 1, item_body("Plum\nrice"))
    change_item(aoi, salmon, item_body(life: 18))
    entries = `{"hour":6,"delivered":8},{"hour":15,"delivered":8},{"hour":7,"sold":4}`
    record_open_day(aoi, salmon, "2026-11-03", entries)
    record_open_day(aoi, salmon, "2026-11-04", `{"hour":6,"delivered":4}`)
    place(aoi, salmon, "2026-11-04", 11, 5)

    path = "/stores/1/order-sheet.txt?day=2026-11-04&through=23"
    expect aoi.get(path).body == """
      Orders for 2026-11-04, by the demand of 2026-10-07 to 2026-11-03

      item       stock  06:00        11:00      17:00                  warnings
      Salmon        12  delivered 4  placed 20  suggested 0 (0 packs)  4 expired, 1 earlier delivery unordered, 11:00 overfull
      Plum�rice      -  unknown      unknown    unknown

      """
    expect aoi.get("{path}&limit=1").contains("For more items, add after=")
    expect add_clerk("ren", add_store("Kanda")).get(path).status() == 404
  })
}

test "an item's warnings are printed together, and the table counts the days that aren't closed" {
  with_salmon(body: item_body(life: 18), aoi => {
    record_day(aoi, salmon, "2026-11-02", "{trucks([(6, 8), (11, 12)])},{usual_sales}", left: 2)
    for day in days_from("2026-11-03", 2) { record_open_day(aoi, salmon, day, trucks([(6, 4)])) }
    place(aoi, salmon, "2026-11-05", 6, 5)
    place(aoi, salmon, "2026-11-05", 11, 2)

    text = aoi.get("/stores/1/order-sheet.txt?day=2026-11-05&through=22").body
    expect text.contains("\nSalmon      2  ")
      and text.ends_with(
        "  through ignored: close earlier days, 2 expired, 4 earlier deliveries unordered, 11:00 overfull\n"
      )
    expect aoi.get("/stores/1/table.txt?to=2026-11-04").body
      .contains("\nSalmon (2 days not closed, and left out)\n")
  })
}

// ## Its rows

test "the sheet suggests each delivery's packs, if the item has a start and a usable day" {
  with_a_monday(aoi => {
    expect sheet_for(aoi, "2026-11-03").json_at("items.0")
      == [
        `{"id":1,"name":"Salmon","stock":0,"expired":0,"unordered":0,"through_ignored":false,`,
        `"rows":[`,
        `{"hour":6,"status":"suggested","packs":1,"units":4,"on_shelf":0,"overfull":false},`,
        `{"hour":11,"status":"suggested","packs":2,"units":8,"on_shelf":0,"overfull":false},`,
        `{"hour":17,"status":"suggested","packs":2,"units":8,"on_shelf":0,"overfull":false}]}`,
      ].join("")
    expect rows(sheet_for(aoi, "2026-11-09")) == from_empty

    unknown = "null (null) unknown, null (null) unknown, null (null) unknown"
    expect rows(sheet_for(aoi, "2026-11-10")) == unknown
    expect summary(sheet_for(aoi, "2026-11-03", only("2026-11-01"))) == "0 0 0: {unknown}"
  })
}

test "a recorded delivery comes in place of its order, and sales after the start are ignored" {
  with_a_monday(aoi => {
    place_day(aoi, salmon, "2026-11-03", [3, 4, 0])
    expect rows(sheet_for(aoi, "2026-11-03"))
      == "12 (0) placed, 16 (8) placed overfull, 0 (16) placed"

    entries = `{"hour":6,"delivered":5,"sold":5},{"hour":9,"delivered":3}`
    record_open_day(aoi, salmon, "2026-11-03", entries)
    expect rows(sheet_for(aoi, "2026-11-03")) == "8 (0) delivered, 16 (4) placed, 0 (12) placed"
  })
}

test "with no start or no usable day, the rows have only what's known without a replay" {
  with_a_monday(aoi => {
    (day, query) = each(("2026-11-10", ""), ("2026-11-03", "to=2026-11-01"))
    place_day(aoi, salmon, day, [0, 1, 5])
    change_item(aoi, salmon, item_body(shelf: 19))
    shown = sheet_for(aoi, day, query)
    expect rows(shown) == "0 (null) placed, 4 (null) placed, 20 (null) placed overfull"
    expect [0, 1].map(at => shown.json_at("items.0.rows.{at}.overfull")) == ["false", "null"]
  })
}

test "suggestions allow for the day before's orders, as they're placed, replaced and withdrawn" {
  with_a_monday(aoi => {
    expect summary(sheet_for(aoi, "2026-11-04")) == "0 0 3: {from_empty}"
    for _ in 0..2 { place_day(aoi, salmon, "2026-11-03", usual_packs) }
    expect summary(sheet_for(aoi, "2026-11-04")) == "0 0 0: 4 (2), 8 (2), 4 (2)"
    place(aoi, salmon, "2026-11-03", 17, 0)
    expect summary(sheet_for(aoi, "2026-11-04")) == "0 0 0: {from_empty}"
    withdraw(aoi, salmon, "2026-11-03", 17)
    expect summary(sheet_for(aoi, "2026-11-04")) == "0 0 1: {from_empty}"
  })
}

test "after a slow day the sheet orders less, and placing that changes no figure" {
  with_a_monday(aoi => {
    place_day(aoi, salmon, "2026-11-03", usual_packs)
    record_open_day(aoi, salmon, "2026-11-03", slow_tuesday)
    expect summary(sheet_for(aoi, "2026-11-04", "through=22")) == "12 0 0: 0 (12), 0 (8), 8 (0)"
    expect summary(sheet_for(aoi, "2026-11-04")) == "0 0 0: 4 (2), 8 (2), 4 (2)"
    place_day(aoi, salmon, "2026-11-04", [0, 0, 2])
    expect rows(sheet_for(aoi, "2026-11-04", "through=22"))
      == "0 (12) placed, 0 (8) placed, 8 (0) placed"
  })
}

test "a suggestion leaves room for a later order, whose units outlast a change of pack size" {
  with_a_monday(aoi => {
    change_item(aoi, salmon, item_body(life: 72))
    expect rows(sheet_for(aoi, "2026-11-03")) == from_empty
    place(aoi, salmon, "2026-11-04", 6, 5)
    expect rows(sheet_for(aoi, "2026-11-03")) == "4 (0), 8 (0), 4 (0)"

    withdraw(aoi, salmon, "2026-11-04", 6)
    place(aoi, salmon, "2026-11-03", 6, 3)
    place(aoi, salmon, "2026-11-03", 11, 4)
    for pack in [4, 2] {
      change_item(aoi, salmon, item_body(pack: pack, life: 72))
      expect rows(sheet_for(aoi, "2026-11-03")) == "12 (0) placed, 16 (8) placed overfull, 0 (16)"
    }
  })
}

test "the sheet orders for what a day missed too" {
  with_a_monday(aoi => {
    record_day(aoi, salmon, "2026-11-03", `{"hour":6,"delivered":4},{"hour":7,"sold":4}`)
    expect rows(sheet_for(aoi, "2026-11-04", only("2026-11-03"))) == "8 (0), 8 (3), 4 (3)"
  })
}

test "a suggestion loses least over all the replays" {
  with_a_monday(aoi => {
    record_day(aoi, salmon, "2026-11-09", usual_day(morning: 8))
    expect rows(sheet_for(aoi, "2026-11-16")) == "8 (0), 8 (4), 8 (4)"
    change_item(aoi, salmon, item_body(life: 5))
    expect rows(sheet_for(aoi, "2026-11-16")) == "4 (0), 8 (0), 4 (0)"
  })
}

test "orders count up to seven days after the sheet's day" {
  with_a_monday(aoi => {
    change_item(aoi, salmon, item_body(shelf: 200, life: 168))

    // This lasts just until the 10th, so what the 3rd leaves over is still there then.
    place(aoi, salmon, "2026-11-04", 6, 27)
    place(aoi, salmon, "2026-11-10", 6, 50)
    expect rows(sheet_for(aoi, "2026-11-03")) == "4 (0), 8 (0), 4 (0)"
    place(aoi, salmon, "2026-11-10", 6, 5)
    place(aoi, salmon, "2026-11-11", 6, 50)
    expect rows(sheet_for(aoi, "2026-11-03")) == from_empty
  })
}
