import ./calendar { whole_day }
import ./samples { closed_day, day_at }

fn total(history: [Record], window: Window = whole_day) -> Figures {
  var figures = Figures {}
  figures.add(assess(history, Period { from: day_at(0), to: day_at(6) }), window)
  figures
}

test "waste is counted at cost, and a missed sale at its margin" {
  history = [closed_day(0, 4, [4]), closed_day(1, 30, [4, 6])]
  expect total(history) == Figures {
    days: 2,
    sellout_days: 1,
    empty_hours: 23,
    delivered: 34,
    sold: 14,
    discarded: 20,
    missed: 7.78,
    sales_yen: 2100,
    missed_sales_yen: 1167,
    waste_yen: 2000,
    missed_margin_yen: 389,
    loss_yen: 2389,
  }
}

test "a day outside the period shapes the estimate, but isn't counted, and nor is an open one" {
  open = Record { ..closed_day(1, 30, []), is_closed: false }
  figures = total([closed_day(-1, 30, [4, 6]), closed_day(0, 4, [4]), open, closed_day(7, 1, [1])])
  expect (figures.days, figures.discarded, figures.missed) == (1, 0, 7.78)
}

test "a window has only its own hours' sellouts" {
  history = [closed_day(0, 6, [3, 2, 1])]
  early = total(history, Window { from: 0, until: 2 })
  expect (early.sold, early.sellout_days, early.rough_days, early.missed) == (5, 0, 0, 0)
  late = total(history, Window { from: 2, until: 4 })
  expect (late.sold, late.sellout_days, late.rough_days, late.missed) == (1, 1, 1, 3.41)
}

test "a bare day's rough estimate is counted at its own price and cost" {
  bare = Record { ..closed_day(0, 0, []), price: 200, cost: 120 }
  expect total([closed_day(-1, 18, [18]), bare]) == Figures {
    days: 1,
    sellout_days: 1,
    rough_days: 1,
    empty_hours: 24,
    missed: 18,
    missed_sales_yen: 3600,
    missed_margin_yen: 1440,
    loss_yen: 1440,
  }
}

test "a day that can't be estimated is counted as such" {
  expect total([closed_day(0, 0, [])])
    == Figures { days: 1, sellout_days: 1, unestimated_days: 1, empty_hours: 24 }
}

// Two units sit unsold through its first five hours.
fn day_of_leftovers(number: Int) -> Record {
  var hours = tally.blank_hours
  hours[0].delivered = 2
  hours[4].discarded = 2
  samples.closed_hours(number, hours)
}

test "a bare day's leftovers give no estimate to another" {
  figures = total([day_of_leftovers(0), closed_day(1, 0, [])])
  expect (figures.unestimated_days, figures.empty_hours, figures.missed) == (2, 43, 0)
}

test "a bare day is rough or unestimated only in the windows that had an empty hour" {
  history = [day_of_leftovers(0), closed_day(each(7, 29), 24, [24])]
  expect total(history, Window { from: 0, until: 5 })
    == Figures { days: 1, delivered: 2, discarded: 2, waste_yen: 200, loss_yen: 200 }
  late = total(history, Window { from: 5, until: 24 })
  expect late.rough_days + late.unestimated_days == 1
}
