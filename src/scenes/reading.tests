// How a scene reads the reports.
import server/scenarios { Reply, TestClient }
import ./setup { admin }

// ## The table and the comparison

pub fn report(path: Str, from: Str, to: Str) -> Reply { admin().get("{path}?from={from}&to={to}") }

// What store 1 missed on one day, and its rough and unestimated days.
pub fn missed_on(day: Str) -> List<Text> {
  compared = report("/comparison", day, day)
  ["missed", "rough_days", "unestimated_days"].map(
    name => compared.json_at("stores.0.figures.{name}")
  )
}

pub fn empty_hours_on(day: Str) -> Int {
  report("/comparison", day, day).int_at("stores.0.figures.empty_hours")
}

// ## The order sheet

pub fn sheet_for(clerk: TestClient, day: Str, query: Str = "") -> Reply {
  clerk.get("/stores/1/order-sheet?day={day}&{query}")
}

// A query for a period of one day.
pub fn only(day: Str) -> Text { "from={day}&to={day}" }

// The first item's `stock`, `expired` and `unordered`.
pub fn counts(shown: Reply) -> Text {
  ["stock", "expired", "unordered"].map(name => shown.json_at("items.0.{name}")).join(" ")
}

// The first item's rows, as units with `on_shelf` in brackets, and any status but `suggested`.
pub fn rows(shown: Reply) -> Text {
  List
    .filled_by(shown.int_at("items.0.rows.size"), at => {
      row = "items.0.rows.{at}"
      var text = "{shown.json_at("{row}.units")} ({shown.json_at("{row}.on_shelf")})"
      status = shown.text_at("{row}.status")
      if status != "suggested" { text.add(" {status}") }
      if shown.json_at("{row}.overfull") == "true" { text.add(" overfull") }
      text
    })
    .join(", ")
}

pub fn summary(shown: Reply) -> Text { "{counts(shown)}: {rows(shown)}" }

pub fn tuesday_rows(clerk: TestClient) -> Text {
  rows(sheet_for(clerk, "2026-11-03", only("2026-11-02")))
}

// The rows after a `usual_day`, when the sheet's day begins with an empty shelf.
pub const from_empty: Str = "4 (0), 8 (0), 8 (0)"
