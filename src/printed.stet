// An item's table as plain text, for a clerk to read or print.
import unicode
import ./figures { Estimated, Figures }
import ./weekly { Line }

const headings: List<Text> = [
  "weekday", "delivery", "days", "delivered", "sold", "discarded", "missed", "loss yen", "order",
]

pub const legend: Str = """
  Figures are averages for one day, from each delivery until the next.
  ~ is rough, as no similar day had stock. + leaves out days that can't be estimated.
  """

pub fn item_table(name: Str, open_days: Int, lines: [Line]) -> Text {
  // As a cell, the name can't carry control characters to a terminal.
  title = if open_days == 0 {
    copy name
  } else {
    "{name} ({open_days.with_noun("day", "days")} not closed, and left out)"
  }

  rows = [headings] + lines.map(line => cells(line))
  unicode.format_table([[title]], []) + unicode.format_table(rows, [
    :left,
    :right,
    :right,
    :right,
    :right,
    :right,
    :right,
    :right,
    :left,
  ])
}

fn cells(line: Line) -> List<Text> {
  totals = line.figures
  [
    copy line.weekday.name,
    "{line.hour.zero_pad(2)}:00",
    "{totals.days}",
    per_day(Estimated(totals.delivered), totals.days),
    per_day(Estimated(totals.sold), totals.days),
    per_day(Estimated(totals.discarded), totals.days),
    marked(per_day(totals.missed, estimated_days(totals)), totals),
    marked(loss_per_day(totals), totals),
    if line.suggested is some(order) {
      "{order.units} ({order.packs.with_noun("pack", "packs")})"
    } else {
      "-"
    },
  ]
}

fn per_day(total: Estimated, days: Int) -> Text {
  if days == 0 { "-" } else { total.div(days, :half_up).text() }
}

// What's missed is averaged over these days alone, or the others would count as missing nothing.
fn estimated_days(totals: Figures) -> Int { totals.days - totals.unestimated_days }

fn loss_per_day(totals: Figures) -> Text {
  if estimated_days(totals) == 0 { return "-" }
  spent = Estimated(totals.waste_yen + totals.discount_yen).div(totals.days, :half_up)
  (spent + totals.missed_margin_yen.div(estimated_days(totals), :half_up)).to_int(:half_up)
    .with_commas()
}

fn marked(figure: Str, totals: Figures) -> Text {
  rough = if totals.rough_days > 0 { "~" } else { "" }
  partial = if totals.unestimated_days > 0 { "+" } else { "" }
  "{rough}{figure}{partial}"
}
