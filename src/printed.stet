// The table and the order sheet as plain text, for a clerk to read or print.
import time
import unicode
import ./calendar { Schedule }
import ./figures { Estimated, Figures }
import ./order_sheet { Advice, Row }
import ./weekly { Line }

fn clock_time(hour: time.Hour) -> Text { "{hour.zero_pad(2)}:00" }

// ## An item's table

const headings: List<Text> = [
  "weekday", "delivery", "days", "delivered", "sold", "discarded", "missed", "loss yen", "order",
]

pub const legend: Str = """
  Figures are averages for one day, from each delivery until the next.
  ~ is rough, as no similar day had stock. + leaves out days that can't be estimated.
  """

pub fn item_table(name: Str, open_days: Int, lines: [Line]) -> Text {
  // As a cell, the name can't carry control characters to a terminal.
  title = if open_days == 0 {
    copy name
  } else {
    "{name} ({open_days.with_noun("day", "days")} not closed, and left out)"
  }

  rows = [headings] + lines.map(line => cells(line))
  unicode.format_table([[title]], []) + unicode.format_table(rows, [
    :left,
    :right,
    :right,
    :right,
    :right,
    :right,
    :right,
    :right,
    :left,
  ])
}

fn cells(line: Line) -> List<Text> {
  totals = line.figures
  [
    copy line.weekday.name,
    clock_time(line.hour),
    "{totals.days}",
    per_day(Estimated(totals.delivered), totals.days),
    per_day(Estimated(totals.sold), totals.days),
    per_day(Estimated(totals.discarded), totals.days),
    marked(per_day(totals.missed, estimated_days(totals)), totals),
    marked(loss_per_day(totals), totals),
    if line.suggested is some(order) {
      "{order.units} ({order.packs.with_noun("pack", "packs")})"
    } else {
      "-"
    },
  ]
}

fn per_day(total: Estimated, days: Int) -> Text {
  if days == 0 { "-" } else { total.div(days, :half_up).text() }
}

// What's missed is averaged over these days alone, or the others would count as missing nothing.
fn estimated_days(totals: Figures) -> Int { totals.days - totals.unestimated_days }

fn loss_per_day(totals: Figures) -> Text {
  if estimated_days(totals) == 0 { return "-" }
  spent = Estimated(totals.waste_yen + totals.discount_yen).div(totals.days, :half_up)
  (spent + totals.missed_margin_yen.div(estimated_days(totals), :half_up)).to_int(:half_up)
    .with_commas()
}

fn marked(figure: Str, totals: Figures) -> Text {
  rough = if totals.rough_days > 0 { "~" } else { "" }
  partial = if totals.unestimated_days > 0 { "+" } else { "" }
  "{rough}{figure}{partial}"
}

// ## The order sheet

// Each line is an item's name and its advice.
pub fn order_sheet_lines(schedule: Schedule, lines: [(Text, Advice)]) -> Text {
  var heading: List<Text> = ["item", "stock"]
  heading.append(schedule.map(hour => clock_time(hour)))
  heading.push("warnings")
  rows = [heading] + lines.map(((name, advice)) => order_sheet_cells(name, advice))
  unicode.format_table(rows, [:left, :right])
}

fn order_sheet_cells(name: Str, advice: Advice) -> List<Text> {
  var line: List<Text> = [name, if advice.stock is some(units) { "{units}" } else { "-" }]
  line.append(advice.rows.map(row => delivery_cell(row)))
  found = warnings(advice)
  if not found.is_empty() { line.push(found.join(", ")) }
  line
}

fn delivery_cell(row: Row) -> Text {
  var cell = "{row.status.name}"
  if row.units is some(units) { cell.add(" {units}") }
  if row.packs is some(packs) { cell.add(" ({packs.with_noun("pack", "packs")})") }
  cell
}

fn warnings(advice: Advice) -> List<Text> {
  var found = List<Text>()
  if advice.through_ignored { found.push("through ignored: close earlier days") }
  if advice.expired is some(units) and units > 0 { found.push("{units} expired") }
  if advice.unordered is some(count) and count > 0 {
    found.push("{count.with_noun("earlier delivery", "earlier deliveries")} unordered")
  }

  for row in advice.rows {
    if row.overfull == true { found.push("{clock_time(row.hour)} overfull") }
  }

  found
}
