fn at(text: Str) -> Moment { time.parse(text) else panic("that's a time") }

const monday: Day = Date { year: 2027, month: 3, day: 1 }

test "the small hours belong to the day before, by Japan's clock" {
  schedule: Schedule = [6, 11, 17]
  expect slot_of(schedule, 6) == 0 and slot_of(schedule, 5) == 23
  expect has_begun(schedule, monday, 0, at("2027-03-01T06:00:00+09:00"))
  expect not has_begun(schedule, monday, 0, at("2027-03-01T05:59:59+09:00"))
  expect has_begun(schedule, monday, 23, at("2027-03-02T05:00:00+09:00"))
  expect not has_begun(schedule, monday, 23, at("2027-03-02T04:59:59+09:00"))
}

test "each delivery's window lasts until the next" {
  expect windows([6, 11, 17]).map(window => (window.from, window.until))
    == [(0, 5), (5, 11), (11, 24)]
  expect windows([23]) == [Window { from: 0, until: 24 }]
}

test "a week runs from Monday, and its last two days are the weekend" {
  week = List.filled_by(7, days => weekday_of(monday.plus_days(days) else panic("that's a date")))
  expect week == [:monday, :tuesday, :wednesday, :thursday, :friday, :saturday, :sunday]
  expect week.filter(weekday => weekday.is_weekend()) == [:saturday, :sunday]
}

test "yesterday ends at midnight in Japan" {
  expect yesterday(at("2027-03-02T23:59:59+09:00")) == monday
  expect yesterday(at("2027-03-02T00:00:00+09:00")) == monday
}
