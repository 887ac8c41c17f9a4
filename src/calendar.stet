// A store's time. Its day starts with its first delivery and lasts 24 hours, so the small hours
// belong to the evening's delivery.
import json { Json }
import time { Date }
import ./tally { EarlyHours, Slot, hours_in_day }

pub const max_deliveries = 6

// The clock hours at which a store's deliveries are due.
pub type Schedule = List<time.Hour> where is_schedule(it), "must be 1 to 6 hours, in rising order"

pub fn is_schedule(hours: [time.Hour]) -> Bool {
  1 <= hours.size <= max_deliveries and every at in 1..hours.size { hours[at - 1] < hours[at] }
}

// Japan has one time zone, and no daylight saving.
const ahead_of_utc = 9h

// A store's day, named by the date on which it starts.
pub type Day = Date where 2000 <= it.year <= 2999, "must be in the years 2000 to 2999"

pub fn clock_hour(schedule: Schedule, slot: Slot) -> time.Hour {
  (schedule[0] + slot) % hours_in_day
}

pub fn slot_of(schedule: Schedule, hour: time.Hour) -> Slot {
  claim clock_hour(schedule, result) == hour

  (hour - schedule[0]).floor_mod(hours_in_day)
}

// `hour` is counted from any day's first delivery.
pub spec fn is_due(schedule: Schedule, hour: Int) -> Bool {
  any due in schedule { due == (schedule[0] + hour) % 24 }
}

// Whether a delivery is due just after this hour, and none in it.
pub fn is_early(schedule: Schedule, slot: Slot) -> Bool {
  claim result == (is_due(schedule, slot + 1) and not is_due(schedule, slot))

  hour = clock_hour(schedule, slot)
  schedule.has((hour + 1) % hours_in_day) and not schedule.has(hour)
}

pub fn early_hours(schedule: Schedule) -> EarlyHours {
  claim every slot in 0..hours_in_day { result[slot] == is_early(schedule, slot) }

  var early = [false; hours_in_day]
  for slot in 0..hours_in_day { early[slot] = is_early(schedule, slot) }

  early
}

// No delivery is nearer to the hour than the one at `due`, and none that's as near is later.
pub spec fn is_nearest(schedule: [time.Hour], hour: Int, due: Int) -> Bool {
  (any other in schedule { other == due }) and every other in schedule {
    (gap, other_gap) = ((due - hour).abs(), (other - hour).abs())
    gap < other_gap or (gap == other_gap and due >= other)
  }
}

pub fn nearest_delivery(schedule: Schedule, hour: time.Hour) -> time.Hour {
  claim every due in 0..hours_in_day { is_nearest(schedule, hour, due) == (due == result) }

  var nearest = schedule[0]
  for done, due in schedule {
    invariant is_nearest(schedule[..max(done, 1)], hour, nearest)

    if (due - hour).abs() <= (nearest - hour).abs() { nearest = due }
  }

  nearest
}

pub fn has_begun(schedule: Schedule, day: Day, slot: Slot, now: Moment) -> Bool {
  day.start_of_day() + 1h * (schedule[0] + slot) - ahead_of_utc <= now
}

// The hours from one delivery until the next, or until the day ends.
pub data Window { from: Slot, until: Int } where from < until <= hours_in_day

pub fn windows(schedule: Schedule) -> List<Window> {
  // They follow one another, and cover the day.
  claim result.size == schedule.size and result[0].from == 0
  claim result[result.size - 1].until == hours_in_day
  claim every at in 1..result.size { result[at].from == result[at - 1].until }

  // Each starts when its delivery is due.
  claim every at, window in result { schedule[0] + window.from == schedule[at] }

  List.filled_by(schedule.size, at => {
    next = if at + 1 < schedule.size { schedule[at + 1] } else { schedule[0] + hours_in_day }
    Window { from: schedule[at] - schedule[0], until: next - schedule[0] }
  })
}

pub const whole_day = Window { from: 0, until: hours_in_day }

pub const days_in_week = 7

pub type Weekday = monday | tuesday | wednesday | thursday | friday | saturday | sunday
pub Weekday is Json

// This goes by the names, so a claim that uses it doesn't trust the order of the cases.
pub spec fn Weekday.days_after_monday(self) -> Int {
  match self {
    :monday => 0
    :tuesday => 1
    :wednesday => 2
    :thursday => 3
    :friday => 4
    :saturday => 5
    :sunday => 6
  }
}

// `Date.weekday` is a number from 1. Other modules use this in its place.
pub fn weekday_of(day: Day) -> Weekday {
  claim result.days_after_monday() == day.weekday() - 1

  Weekday.all[day.weekday() - 1]
}

pub fn Weekday.is_weekend(self) -> Bool { self is :saturday | :sunday }

// When its day begins, in hours from Monday's first delivery.
pub fn Weekday.first_hour(self) -> Int {
  claim result == @days_after_monday() * 24

  Int(self) * hours_in_day
}

// From the calendar week that has `since` to the one that has `to`. A week starts on Monday.
pub fn weeks_between(since: Day, to: Day) -> Int {
  claim result * 7 == time.days_between(since, to) + since.weekday() - to.weekday()

  (time.days_between(since, to) + since.weekday() - to.weekday()) / 7
}

// The days that a report covers, including both ends.
pub data Period { from: Day, to: Day }

pub fn Period.has(self, day: Day) -> Bool { @from <= day <= @to }

pub const max_period_days = 92
const usual_period_days = 28

pub fn yesterday(now: Moment) -> Date { time.date(now + ahead_of_utc - 24h) }

// A period is four weeks unless it says otherwise. Returns none if it's backward or too long.
pub fn period(from: Day?, to: Date) -> Period? {
  claim if result is some(found) { found.from <= found.to and found.to == to }

  first = from else try Day.of(try to.plus_days(1 - usual_period_days))
  if to < first or time.days_between(first, to) >= max_period_days { return none }
  Period { from: first, to: try Day.of(to) }
}
