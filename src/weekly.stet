// The clerk's table for one item: waste, missed sales and a suggested order, for each weekday and
// delivery.
part proofs/weekly

import json { Json }
import time
import ./calendar { Schedule, Weekday, Window }
import ./demand { Past }
import ./figures { Assessed, Figures }
import ./pattern { Likeness }
import ./stock { Delivery, Demand }
import ./suggested_week { Order }
import ./terms { Terms }

// `figures` has what happened from this delivery until the next. There's no suggestion if no day's
// demand is known, and otherwise `suggested_from` says which days it rests on.
pub data Line {
  weekday: Weekday,
  delivery: Int,
  hour: time.Hour,
  figures: Figures,
  suggested: Order?,
  suggested_from: Likeness?,
}

pub Line is Json { writes_null = true }

// ## What a row has to say

// When the row says that its delivery comes, in hours from Monday's first.
spec fn Line.comes_at(self, schedule: Schedule) -> Int {
  @weekday.days_after_monday() * 24 + @hour - schedule[0]
}

// Its figures are the totals for its own weekday, from its delivery until the next.
spec fn Line.adds_up(self, windows: [Window], days: [Assessed]) -> Bool {
  opaque

  own_days = days.filter(day => day.weekday() == @weekday)
  windows.get(@delivery - 1) is some(window)
    and @figures.grew_by(Figures {}, own_days, window)
    and @figures.owns_up(window)
}

// A clerk orders what each row says, for the weekday and hour that it names. However many of the
// replayed weeks then come, no delivery finds more than its row's `on_shelf`.
spec fn can_be_followed(rows: [Line], terms: Terms, schedule: Schedule, days: [Assessed]) -> Bool {
  any weeks: [Demand] {
    demand.are_replays(weeks, days) and any deliveries: [Delivery] {
      deliveries.size == rows.size and every at, row in rows {
        row.suggested is some(order)
          and deliveries[at].hour == row.comes_at(schedule)
          and deliveries[at].units == order.units
          and stock.never_holds_more(
            deliveries,
            terms.shelf_life_hours,
            weeks,
            deliveries[at].hour,
            order.on_shelf,
          )
      }
    }
  }
}

// ## The table

pub fn lines(terms: Terms, schedule: Schedule, days: [Assessed]) -> List<Line> {
  // There's one row for each delivery of the week, in order.
  claim result.size == 7 * schedule.size and every at, line in result {
    line.weekday.days_after_monday() == at / schedule.size
      and line.delivery == at % schedule.size + 1
      and line.hour == schedule[at % schedule.size]
  }

  claim every line in result { line.adds_up(calendar.windows(schedule), days) }

  // One day whose demand is known is enough for every row to have an order.
  claim if any day in days { day.guides_orders() } {
    can_be_followed(result, terms, schedule, days) and every line in result {
      line.suggested is some(order)
        and order.fits(terms)
        and line.suggested_from == demand.source_for(days, line.weekday)
    }
  } else {
    every line in result { line.suggested is none and line.suggested_from is none }
  }

  claim if Past.of(days) is some(past) {
    every at, order in suggested_week.suggest(terms, calendar.windows(schedule), past.weeks) {
      result[at].suggested == order
    }
  }

  windows = calendar.windows(schedule)
  plan = plan_week(terms, windows, days)
  rows = lay_out(schedule, windows, days, plan)
  proof if Past.of(days) is some(past) and plan is some(week) {
    rows_can_be_followed(
      rows,
      terms,
      schedule,
      days,
      week.orders,
      suggested_week.delivery_hours(windows),
      past.weeks,
    )
  }

  rows
}

data Plan { orders: List<Order>, sources: List<Likeness> }

fn plan_week(terms: Terms, windows: [Window], days: [Assessed]) -> Plan? {
  claim if Past.of(days) is some(past) {
    result is some(plan)
      and plan.orders == suggested_week.suggest(terms, windows, past.weeks)
      and plan.sources == past.sources
  } else {
    result is none
  }

  past = try Past.of(days)
  Plan { orders: suggested_week.suggest(terms, windows, past.weeks), sources: past.sources }
}

fn lay_out(schedule: Schedule, windows: [Window], days: [Assessed], plan: Plan?) -> List<Line> {
  require windows.size == schedule.size
  claim result.size == 7 * schedule.size
  claim every number, row in result { row.is_row(number, schedule, plan) }
  claim every row in result { row.adds_up(windows, days) }

  var rows = List<Line>()
  for done, weekday in Weekday.all {
    invariant rows.size == done * schedule.size

    on_weekday = days.filter(day => day.weekday() == weekday)
    for at, window in windows {
      invariant every number, row in rows { row.is_row(number, schedule, plan) }
      invariant every row in rows { row.adds_up(windows, days) }

      var totals = Figures {}
      totals.add(on_weekday, window)
      rows.push(Line {
        weekday,
        delivery: at + 1,
        hour: schedule[at],
        figures: totals,
        suggested: plan.map(week => week.orders[Int(weekday) * windows.size + at]),
        suggested_from: plan.map(week => week.sources[Int(weekday)]),
      })
    }
  }

  rows
}
