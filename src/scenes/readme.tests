// The example in README.md.
import keys
import server/scenarios
import ../main { fake_keys }
import ./setup {
  change_item, item_body, place, place_day, record_day, record_open_day, salmon, sellout_day,
  stocked_day, with_salmon,
}

with scenarios
with Keys, keys.KeyChecks = fake_keys()

test "the example in README.md" {
  with_salmon(body: item_body(shelf: 40), aoi => {
    record_day(aoi, salmon, "2026-11-02", stocked_day)
    record_day(aoi, salmon, "2026-11-09", sellout_day)
    expect aoi.get("/stores/1/table.txt?to=2026-11-15&weekday=monday").body.ends_with("""
      monday      06:00     2      14.00  4.00       0.00    0.00         0  4 (1 pack)
      monday      11:00     2       0.00  8.00       0.00    4.23       237  12 (3 packs)
      monday      17:00     2       0.00  0.00       2.00    0.07       203  0 (0 packs)

      """)
  })
}

test "the night's ordering in README.md" {
  with_salmon(body: item_body(shelf: 40), aoi => {
    record_day(aoi, salmon, "2026-11-02", stocked_day)
    record_day(aoi, salmon, "2026-11-09", sellout_day)
    entries = """
      \{"hour":6,"delivered":4},\{"hour":7,"sold":4},\{"hour":11,"delivered":12},\{"hour":12,"sold":6}
      """

    record_open_day(aoi, salmon, "2026-11-10", entries)

    path = "/stores/1/order-sheet.txt?day=2026-11-11&through=22"
    expect aoi.get(path).body.ends_with("""
      item    stock  06:00                  11:00                   17:00                  warnings
      Salmon      6  suggested 0 (0 packs)  suggested 16 (4 packs)  suggested 0 (0 packs)  1 earlier delivery unordered

      """)

    change_item(aoi, salmon, item_body(shelf: 40, min_display: "8"))
    expect aoi.get(path).body.ends_with("""
      item    stock  06:00                 11:00                   17:00                 warnings
      Salmon      6  suggested 4 (1 pack)  suggested 12 (3 packs)  suggested 4 (1 pack)  1 earlier delivery unordered

      """)

    place(aoi, salmon, "2026-11-10", 17, 0)
    place_day(aoi, salmon, "2026-11-11", [1, 3, 1])
    expect aoi.get(path).body.ends_with("Salmon      6  placed 4  placed 12  placed 4\n")

    // These are the orders that a clerk would have placed from the first sheet.
    change_item(aoi, salmon, item_body(shelf: 40, min_display: "0"))
    place_day(aoi, salmon, "2026-11-11", [0, 4, 0])
    expect aoi.get(path).body.ends_with("Salmon      6  placed 0  placed 16  placed 0\n")
  })
}
