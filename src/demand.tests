import ./calendar
import ./record { Record }
import ./samples { closed_day, day_at }

fn weeks_of(history: [Record]) -> List<Demand> {
  days = figures.assess(history, calendar.Period { from: day_at(0), to: day_at(27) })
  (Past.of(days) else panic("some day's demand is known")).weeks
}

test "an empty hour is replayed with what it missed, on its own weekday and in an average" {
  [week] = weeks_of([closed_day(0, 0, []), closed_day(1, 30, [4, 6])]) else panic("it's one week")
  expect week[..3] == [400, 600, 1]
  expect week[24..27] == [400, 600, 0]
  expect week[48..51] == [400, 600, 1]  // Half a hundredth is rounded up.
}

test "a weekday with fewer days than the others uses them again" {
  history = [0, 1, 7, 8, 14].map(number => closed_day(number, 30, [number + 1]))
  expect weeks_of(history).map(week => (week[0], week[24])) == [(100, 200), (800, 900), (1500, 200)]
}

test "the part weeks at the ends of a period make up one week, so each day comes once" {
  history = List.filled_by(14, at => closed_day(at + 3, 30, [at + 3]))
  expect weeks_of(history).map(week => List.filled_by(7, weekday => week[weekday * 24] / 100))
    == [[14, 15, 16, 3, 4, 5, 6], [7, 8, 9, 10, 11, 12, 13]]
}
