// Why what's proved of a week's orders holds of the rows that show them.
part of weekly

import ../terms { Terms }

// The row has the labels and the order that belong at this place in the table.
spec fn Line.is_row(self, number: Int, schedule: Schedule, plan: Plan?) -> Bool {
  @weekday.days_after_monday() == number / schedule.size
    and @delivery == number % schedule.size + 1
    and schedule.get(@delivery - 1) == @hour
    and if plan is some(week) {
      @suggested == week.orders.get(number)
        and @suggested_from == week.sources.get(@weekday.days_after_monday())
    } else {
      @suggested is none and @suggested_from is none
    }
}

proof fn rows_can_be_followed(
  rows: [Line],
  terms: Terms,
  schedule: Schedule,
  days: [Assessed],
  week: [Order],
  hours: [Int],
  weeks: [Demand],
) {
  require demand.are_replays(weeks, days),
    suggested_week.never_understates(week, terms, hours, weeks)
  require rows.size == week.size and every at, row in rows {
    row.suggested == week[at] and row.comes_at(schedule) == hours[at]
  }

  claim can_be_followed(rows, terms, schedule, days)
}
