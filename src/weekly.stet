// The clerk's table for one item: waste, missed sales and a suggested order, for each weekday and
// delivery.
import json { Json }
import time
import ./calendar { Schedule, Weekday }
import ./figures { Assessed, Figures }
import ./missed { Hourly }
import ./orders { Order, Terms, days_in_week }
import ./pattern { Likeness }
import ./sheet { hours_in_day }

// `figures` has what happened from this delivery until the next. There's no suggestion if no day's
// demand is known, and otherwise `suggested_from` says which days it rests on.
pub data Line {
  weekday: Weekday,
  delivery: Int,
  hour: time.Hour,
  figures: Figures,
  suggested: Order?,
  suggested_from: Likeness?,
}

pub Line is Json { writes_null = true }

pub fn lines(terms: Terms, schedule: Schedule, days: [Assessed]) -> List<Line> {
  claim every line in result {
    if line.suggested is some(order) { order.fits(terms) }
  }

  windows = calendar.windows(schedule)
  plan = plan_week(terms, windows, days)
  var table_lines = List<Line>()
  for weekday in 0..days_in_week {
    on_weekday = days.filter(day => day.record.day.weekday() == weekday + 1)
    for at, window in windows {
      var totals = Figures {}
      totals.add(on_weekday, window)
      table_lines.push(Line {
        weekday: Weekday.all[weekday],
        delivery: at + 1,
        hour: schedule[at],
        figures: totals,
        suggested: plan.map(week => week.orders[weekday * windows.size + at]),
        suggested_from: plan.map(week => week.sources[weekday]),
      })
    }
  }

  table_lines
}

data Plan { orders: List<Order>, sources: List<Likeness> }

fn plan_week(terms: Terms, windows: [calendar.Window], days: [Assessed]) -> Plan? {
  claim if result is some(plan) {
    every order in plan.orders { order.fits(terms) }
  }

  var past: [List<Hourly>; days_in_week] = [[], [], [], [], [], [], []], sources = List<Likeness>()
  for weekday in 0..days_in_week {
    (likeness, demands) = try past_demand(days, weekday + 1)
    past[weekday] = demands
    sources.push(likeness)
  }

  Plan { orders: orders.suggest(terms, windows, past), sources }
}

// The demand on each past day of a weekday. If there are none, the average of the most similar
// days stands in for them.
fn past_demand(days: [Assessed], weekday: Int) -> (Likeness, List<Hourly>)? {
  for likeness in Likeness.all {
    demands = days.filter_map(day => {
      if pattern.calendar_matches(weekday, day.record.day.weekday(), likeness) {
        day.demand()
      } else {
        none
      }
    })

    if demands.is_empty() { continue }
    return (likeness, if likeness == :same_weekday { demands } else { [average(demands)] })
  }

  none
}

fn average(demands: [Hourly]) -> Hourly {
  require not demands.is_empty()

  var mean = [0; hours_in_day]
  for slot in 0..hours_in_day {
    mean[slot] = demands.sum(demand => demand[slot]).ceil_div(demands.size)
  }

  mean
}
