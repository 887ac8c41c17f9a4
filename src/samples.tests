// Days for the tests of the estimates and the reports.
import time { Date }
import ./calendar { Day }
import ./record { Record }
import ./tally { Hour, Hours, Tally, Units, blank_hours }

// A day counted from Monday 2027-02-01, which is day 0.
pub fn day_at(number: Int) -> Day {
  Date { year: 2027, month: 2, day: 1 }.plus_days(number) else panic("that's a date")
}

// A closed day with one delivery, whose first hours have these sales. What's left is discarded in
// the last hour. A unit sells for 150 yen, and costs 100.
pub fn closed_day(number: Int, delivered: Units, sales: [Int]) -> Record {
  var hours = blank_hours
  for slot, sold in sales { hours[slot] = Hour { sold } }
  hours[0].delivered = delivered
  hours[23].discarded = delivered - sales.sum()
  closed_hours(number, hours)
}

// The same for any hours. The store's only delivery is due in the first, so the last is early.
pub fn closed_hours(number: Int, hours: Hours) -> Record {
  balanced = Tally(0, hours, calendar.early_hours([6]))
  Record { day: day_at(number), price: 150, cost: 100, is_closed: true, tally: balanced }
}
