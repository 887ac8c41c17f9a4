// The manager's comparison.
import keys
import server/scenarios
import ../main { fake_keys }
import ./setup {
  add_item, add_store, admin, bare_day, change_item, item_body, record_day, record_open_day, salmon,
  sellout_day, stocked_day, trucks, with_salmon,
}

with scenarios
with Keys, keys.KeyChecks = fake_keys()

test "stores are compared with the worst first, and only by managers" {
  with_salmon(aoi => {
    record_day(aoi, salmon, "2027-02-01", stocked_day)
    record_day(aoi, salmon, "2027-02-08", sellout_day)
    record_open_day(aoi, salmon, "2027-02-09", "")

    (_, kanda, meguro) = (add_store("Closed"), add_store("Kanda"), add_store("Meguro"))
    for name in ["Plum", "Tuna"] {
      record_day(admin(), add_item(admin(), kanda, item_body(name)), "2027-02-01", stocked_day)
    }

    unsold = add_item(admin(), meguro, item_body("Plum"))
    record_day(admin(), unsold, "2027-02-01", `{"hour":6,"delivered":4},{"hour":5,"discarded":4}`)

    shown = admin().get("/comparison")
    expect [0, 1, 2, 3].map(at => shown.text_at("stores.{at}.name"))
      == ["Meguro", "Ueno", "Kanda", "Closed"]
    expect [0, 1, 2, 3].map(at => shown.json_at("stores.{at}.loss_percent"))
      == ["null", "24.77", "19.15", "null"]

    // Ueno sold 24 for 3,550 yen, discarded 4, gave 50 yen off, and missed 8.59.
    expect ["figures.loss_yen", "waste_percent", "missed_percent", "open_days"].map(
      name => shown.json_at("stores.1.{name}")
    ) == ["879.50", "14.29", "26.36", "1"]
    expect shown.int_at("stores.2.figures.waste_yen") == 800

    expect admin().get("/comparison?store=1&store=3&store=3").int_at("stores.size") == 2
    expect admin().get("/comparison?store=1&store=9").status() == 404
    expect aoi.get("/comparison").status() == 403
  })
}

test "a store whose shelves were empty all period isn't ranked with the best" {
  with_salmon(aoi => {
    record_day(aoi, salmon, "2027-02-01", stocked_day)
    plum = add_item(admin(), add_store("Bare"), item_body("Plum"))
    record_day(admin(), plum, "2027-02-01", bare_day)
    expect admin().get("/comparison").text_at("stores.0.name") == "Bare"
  })
}

// Whatever is or isn't known of what it lost in yen, it turned every customer away.
test "a store that had an empty shelf and sold nothing ranks above one that sold" {
  with_salmon(aoi => {
    record_day(aoi, salmon, "2027-02-01", `{"hour":6,"delivered":999,"sold":1,"discarded":998}`)

    plum = add_item(admin(), add_store("Bare"), item_body("Plum"))
    (price, has_pattern, came_late) = (each(100, 150), each(false, true), each(0, 4))
    change_item(admin(), plum, item_body("Plum", price))
    if has_pattern { record_day(admin(), plum, "2027-01-25", stocked_day) }
    record_day(admin(), plum, "2027-02-01", trucks([(5, came_late)]), left: came_late)
    expect admin().get("/comparison").text_at("stores.0.name") == "Bare"
  })
}
