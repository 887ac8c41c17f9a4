import ./record { Record }
import ./samples { closed_day, day_at }

const singles = Terms {
  price: 150,
  cost: 100,
  pack_size: 1,
  shelf_capacity: 99,
  shelf_life_hours: 12,
}

fn lines_of(history: [Record]) -> List<Line> {
  lines(singles, [6, 8], figures.assess(history, calendar.Period {
    from: day_at(0),
    to: day_at(27),
  }))
}

fn units(line: Line) -> Int? { line.suggested?.units }

test "a weekday that keeps selling out is told to order for what it missed" {
  week = lines_of([closed_day(0, 5, [5]), closed_day(1, 30, [5, 5, 10]), closed_day(7, 5, [5])])
  expect week.size == 14
  expect week[..3].map(line => (line.weekday, line.delivery, line.hour))
    == [(:monday, 1, 6), (:monday, 2, 8), (:tuesday, 1, 6)]
  expect (week[0].figures.sold, week[0].figures.missed, week[1].figures.sold) == (10, 13.58, 0)
  expect week[..4].map(line => units(line)) == [12, 10, 10, 10]
  expect (week[2].figures.discarded, week[3].figures.discarded) == (0, 10)
}

test "a weekday with no days borrows the average of its kind, or else of all" {
  week = lines_of([closed_day(0, 30, [4]), closed_day(1, 30, [8])])
  expect [0, 4, 12].map(at => units(week[at])) == [4, 6, 6]
  expect [0, 4, 12].map(at => week[at].suggested_from)
    == [:same_weekday, :same_kind_of_day, :any_day]
}

test "unknown demand gives no suggestion, and not a suggestion of nothing" {
  expect lines_of([]).all(line => line.suggested is none)
  expect lines_of([closed_day(0, 0, [])]).all(line => line.suggested is none)
}
