// The clerk's table for one item: waste, missed sales and a suggested order, for each weekday and
// delivery.
import json { Json }
import time
import ./calendar { Schedule, Weekday }
import ./demand { Past }
import ./figures { Assessed, Figures }
import ./orders { Order, Terms, days_in_week }
import ./pattern { Likeness }

// `figures` has what happened from this delivery until the next. There's no suggestion if no day's
// demand is known, and otherwise `suggested_from` says which days it rests on.
pub data Line {
  weekday: Weekday,
  delivery: Int,
  hour: time.Hour,
  figures: Figures,
  suggested: Order?,
  suggested_from: Likeness?,
}

pub Line is Json { writes_null = true }

pub fn lines(terms: Terms, schedule: Schedule, days: [Assessed]) -> List<Line> {
  claim every line in result {
    if line.suggested is some(order) { order.fits(terms) }
  }

  windows = calendar.windows(schedule)
  plan = plan_week(terms, windows, days)
  var table_lines = List<Line>()
  for weekday in 0..days_in_week {
    on_weekday = days.filter(day => day.record.day.weekday() == weekday + 1)
    for at, window in windows {
      var totals = Figures {}
      totals.add(on_weekday, window)
      table_lines.push(Line {
        weekday: Weekday.all[weekday],
        delivery: at + 1,
        hour: schedule[at],
        figures: totals,
        suggested: plan.map(week => week.orders[weekday * windows.size + at]),
        suggested_from: plan.map(week => week.sources[weekday]),
      })
    }
  }

  table_lines
}

data Plan { orders: List<Order>, sources: List<Likeness> }

fn plan_week(terms: Terms, windows: [calendar.Window], days: [Assessed]) -> Plan? {
  claim if result is some(plan) {
    every order in plan.orders { order.fits(terms) }
  }

  past = try Past.of(days)
  Plan { orders: orders.suggest(terms, windows, past.demands), sources: past.sources }
}
