// Recording a day, and closing it.
import keys
import server/scenarios { wait }
import ../main { fake_keys }
import ./setup {
  add_item, change_item, close, enter, item_body, record_open_day, salmon, with_salmon,
}

with scenarios
with Keys, keys.KeyChecks = fake_keys()

// ## Recording

test "a day shows its totals, and when the shelf was empty" {
  with_salmon(aoi => {
    entries = `{"hour":6,"delivered":8,"sold":8},{"hour":11,"delivered":8}`
    record_open_day(aoi, salmon, "2027-02-01", entries)
    marked_down = `{"hour":2,"sold":3,"discounted":2,"discount_yen":60}`
    record_open_day(aoi, salmon, "2027-02-01", marked_down)
    record_open_day(aoi, salmon, "2027-02-01", `{"hour":2,"discarded":4}`)
    day = aoi.get("{salmon}/days/2027-02-01")
    expect ["delivered", "sold", "discarded", "remaining"].map(name => day.int_at(name))
      == [16, 11, 4, 1]
    expect [0, 1, 4, 5].map(slot => day.text_at("hours.{slot}.shelf"))
      == ["ran_out", "empty", "empty", "stocked"]
    expect day.json_at("hours.20")
      == `{"hour":2,"delivered":0,"sold":3,"discounted":2,"discount_yen":60,"discarded":4,"remaining":1,"shelf":"stocked"}`
    expect aoi.get("{salmon}/days/2027-02-02").status() == 404
  })
}

test "a refused request saves none of its entries" {
  with_salmon(aoi => {
    before = enter(aoi, salmon, "2027-03-01", `{"hour":6,"delivered":4,"sold":1}`)
    expect before.int_at("hours.size") == 13
    for (entry, code) in [
      (`{"hour":8,"sold":2,"discarded":1}`, "overdrawn"),
      (`{"hour":6,"discounted":2}`, "discount_too_large"),
      (`{"hour":6,"discounted":1,"discount_yen":151}`, "discount_too_large"),
      (`{"hour":19,"sold":1}`, "too_early"),
    ] {
      expect enter(aoi, salmon, "2027-03-01", `{"hour":7,"sold":1},` + entry).text_at("code")
        == code
    }

    for entry in [
      `{"hour":7}`,
      `{"hour":24}`,
      `{"hour":8,"sold":-1}`,
      `{"hour":8,"delivered":1000}`,
    ] {
      expect enter(aoi, salmon, "2027-03-01", `{"hour":7,"sold":1},` + entry).status() == 400
    }

    expect aoi.get("{salmon}/days/2027-03-01").body == before.body
    expect enter(aoi, salmon, "2027-03-02", "").text_at("code") == "too_early"
    expect enter(aoi, salmon, "0000-01-01", "").status() == 404
  })
}

test "a correction carries on to later days, unless it leaves one short" {
  with_salmon(aoi => {
    record_open_day(aoi, salmon, "2027-02-01", `{"hour":6,"delivered":8}`)
    record_open_day(aoi, salmon, "2027-02-04", "")
    record_open_day(aoi, salmon, "2027-02-05", `{"hour":6,"sold":5},{"hour":11,"delivered":4}`)
    expect enter(aoi, salmon, "2027-02-03", `{"hour":9,"sold":4}`).text_at("code")
      == "later_day_overdrawn"
    expect enter(aoi, salmon, "2027-02-03", `{"hour":9,"sold":3}`).int_at("opening") == 8
    last = aoi.get("{salmon}/days/2027-02-05")
    expect (last.int_at("opening"), last.int_at("remaining")) == (5, 4)
  })
}

test "a correction leaves earlier days and other items alone" {
  with_salmon(aoi => {
    plum = add_item(aoi, 1, item_body("Plum"))
    for item in [copy salmon, copy plum] {
      for day in ["2027-02-01", "2027-02-03"] {
        record_open_day(aoi, item, day, `{"hour":6,"delivered":2}`)
      }
    }

    expect enter(aoi, salmon, "2027-02-02", `{"hour":6,"delivered":8}`).status() == 200
    for (item, left) in [(copy salmon, [2, 12]), (copy plum, [2, 4])] {
      expect [1, 3].map(day => aoi.get("{item}/days/2027-02-0{day}").int_at("remaining")) == left
    }
  })
}

test "a day keeps its prices when the item's change, until they're corrected" {
  with_salmon(aoi => {
    record_open_day(aoi, salmon, "2027-02-01", "")
    change_item(aoi, salmon, item_body(price: 180))
    expect enter(aoi, salmon, "2027-02-01", "").int_at("price") == 150
    expect enter(aoi, salmon, "2027-02-02", "").int_at("price") == 180
    expect aoi.patch("{salmon}/days/2027-02-01", `{"price":140}`).int_at("price") == 140
    expect aoi.patch("{salmon}/days/2027-02-01", `{"cost":141}`).status() == 400
    expect aoi.patch("{salmon}/days/2027-02-01", `{"cost":90}`).status() == 200
    saved = aoi.get("{salmon}/days/2027-02-01")
    expect (saved.int_at("price"), saved.int_at("cost")) == (140, 90)
  })
}

// ## Closing

test "a day closes only when its count agrees, and then can't change until it's reopened" {
  with_salmon(aoi => {
    record_open_day(aoi, salmon, "2027-02-01", `{"hour":6,"delivered":8,"sold":5}`)
    expect close(aoi, salmon, "2027-02-01", 2).text_at("code") == "count_differs"
    expect close(aoi, salmon, "2027-02-01", 3).json_at("is_closed") == "true"
    expect enter(aoi, salmon, "2027-02-01", `{"hour":7,"sold":1}`).text_at("code") == "day_closed"
    expect aoi.delete("{salmon}/days/2027-02-01/count").status() == 204
    expect enter(aoi, salmon, "2027-02-01", `{"hour":7,"sold":1}`).int_at("remaining") == 2
  })
}

test "an earlier day can be corrected only in ways that keep a later count true" {
  with_salmon(aoi => {
    record_open_day(aoi, salmon, "2027-02-01", `{"hour":6,"delivered":8,"sold":5}`)
    expect close(aoi, salmon, "2027-02-02", 3).status() == 200
    expect enter(aoi, salmon, "2027-02-01", `{"hour":6,"sold":4}`).text_at("code")
      == "later_day_closed"
    expect enter(aoi, salmon, "2027-02-01", `{"hour":6,"sold":4,"discarded":1}`).status() == 200
  })
}

test "today can be closed from five tomorrow morning" {
  with_salmon(aoi => {
    wait(10h + 55m)
    expect close(aoi, salmon, "2027-03-01", 0).text_at("code") == "too_early"
    wait(5m)
    expect close(aoi, salmon, "2027-03-01", 0).status() == 200
  })
}
