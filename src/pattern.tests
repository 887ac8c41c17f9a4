import ./samples { closed_day, day_at }

// Returns the likeness, the number of days and the first three hours of day 0's pattern.
fn monday_pattern(history: [Record]) -> (Likeness, Int, List<Int>)? {
  found = try StockedDays.among(history).pattern_for(day_at(0))
  (found.likeness, found.days, copy found.sold[..3])
}

test "the closest likeness that has enough days is used" {
  (sunday, tuesday) = (closed_day(-1, 99, [0, 0, 9]), closed_day(1, 99, [0, 5]))
  (before, after) = (closed_day(-7, 99, [1, 2]), closed_day(7, 99, [3, 4]))
  expect monday_pattern([before, sunday, tuesday, after]) == (:same_weekday, 2, [4, 6, 0])
  expect monday_pattern([before, sunday, tuesday]) == (:same_kind_of_day, 2, [1, 7, 0])
  expect monday_pattern([before, sunday]) == (:any_day, 2, [1, 2, 9])
  expect monday_pattern([sunday]) == (:any_day, 1, [0, 0, 9])
}

test "Friday is a working day, and Saturday isn't" {
  history = [closed_day(3, 9, [1]), closed_day(4, 9, [2]), closed_day(5, 9, [4])]
  expect monday_pattern(history) == (:same_kind_of_day, 2, [3, 0, 0])
}

test "days more than four weeks away aren't similar" {
  history = [-29, -28, 28, 29].map(number => closed_day(number, 9, [1]))
  expect monday_pattern(history[..2]) == (:any_day, 1, [1, 0, 0])
  expect monday_pattern(history[2..]) == (:any_day, 1, [1, 0, 0])
}

test "sellouts, open days and days that sold nothing give no pattern" {
  expect monday_pattern([]) is none
  expect monday_pattern([closed_day(7, 5, [2, 3])]) is none
  expect monday_pattern([closed_day(7, 24, [1; 24])]) is none  // It ran out in its last hour.
  expect monday_pattern([Record { ..closed_day(7, 99, [2, 3]), is_closed: false }]) is none
  expect monday_pattern([closed_day(7, 5, [])]) is none
}
