import random
import ./clerk
import ./record { Record }
import ./samples { closed_day, day_at }
import ./tally
import ./terms { Terms }

const singles = Terms {
  price: 150,
  cost: 100,
  pack_size: 1,
  shelf_capacity: 99,
  shelf_life_hours: 12,
}

fn lines_of(history: [Record]) -> List<Line> {
  lines(singles, [6, 8], figures.assess(history, calendar.Period {
    from: day_at(0),
    to: day_at(27),
  }))
}

fn units(line: Line) -> Int? { line.suggested?.units }

test "a weekday that keeps selling out is told to order for what it missed" {
  week = lines_of([closed_day(0, 5, [5]), closed_day(1, 30, [5, 5, 10]), closed_day(7, 5, [5])])
  expect week.size == 14
  expect week[..3].map(line => (line.weekday, line.delivery, line.hour))
    == [(:monday, 1, 6), (:monday, 2, 8), (:tuesday, 1, 6)]
  expect (week[0].figures.sold, week[0].figures.missed, week[1].figures.sold) == (10, 13.58, 0)
  expect week[..4].map(line => units(line)) == [12, 10, 10, 10]
  expect (week[2].figures.discarded, week[3].figures.discarded) == (0, 10)
}

test "a weekday with no days borrows the average of its kind, or else of all" {
  week = lines_of([closed_day(0, 30, [4]), closed_day(1, 30, [8])])
  expect [0, 4, 12].map(at => units(week[at])) == [4, 6, 6]
  expect [0, 4, 12].map(at => week[at].suggested_from)
    == [:same_weekday, :same_kind_of_day, :any_day]
}

test "unknown demand gives no suggestion, and not a suggestion of nothing" {
  expect lines_of([]).all(line => line.suggested is none)
  expect lines_of([closed_day(0, 0, [])]).all(line => line.suggested is none)
}

test "closing the gaps between sellouts as bare days changes no suggestion" (seed: u64) {
  var rng = random.new(seed), history = List<Record>()
  for number in 0..rng.between(2, 28) {
    sold = if number == 0 or rng.chance(0.4) { rng.between(1, 30) } else { 0 }
    history.push(closed_day(number, sold, [0, 0, 0, sold]))
  }

  with_gaps = lines_of(history.filter(record => not record.tally.is_bare()))
  expect lines_of(history).map(line => (line.suggested, line.suggested_from))
    == with_gaps.map(line => (line.suggested, line.suggested_from))
}

// A day on which a few units sit unsold for up to six hours in all. Its last hour may sell an early
// truck's.
fn draw_foodless_day(edit rng: random.Rng, number: Int) -> Record {
  var hours = tally.blank_hours
  for _ in 0..rng.between(0, 6) {
    hours[rng.below(23)] = tally.Hour { delivered: 2, discarded: 2 }
  }

  if rng.chance(0.3) { hours[23] = tally.Hour { delivered: 1, sold: 1 } }
  samples.closed_hours(number, hours)
}

test "days without food miss the others' sales and change no order, whatever sat unsold" (
  seed: u64,
) {
  var rng = random.new(seed), history = List<Record>(), with_food = List<Record>()
  sold = 24 * rng.between(2, 4)
  for number in 0..rng.between(2, 28) {
    if number == 0 or rng.chance(0.4) {
      record = closed_day(number, sold, [0, 0, 0, sold])
      with_food.push(record)
      history.push(record)
    } else {
      history.push(draw_foodless_day(edit rng, number))
    }
  }

  expect lines_of(history).map(line => line.suggested)
    == lines_of(with_food).map(line => line.suggested)

  for day in figures.assess(history, calendar.Period { from: day_at(0), to: day_at(27) }) {
    if with_food.has(day.record) { continue }
    found = day.estimate else panic("the first day had food")
    for slot, hour in day.record.tally.hours {
      expect found.missed[slot] + 100 * hour.sold
        == if hour.discarded > 0 { 0 } else { 100 * sold / 24 }
    }
  }
}

// ## Following the table through the weeks that it was made from

// Expects the orders to fit, and `on_shelf` to be high enough, if the calendar weeks of `history`
// come again. On a day that isn't there, customers buy all that there is.
fn follow_through(history: [Record], terms: Terms, schedule: Schedule) {
  days = figures.assess(history, calendar.Period { from: day_at(0), to: day_at(34) })
  var weeks = List.filled(5, List.filled(168, 999_00))
  for day in days {
    number = time.days_between(day_at(0), day.record.day)
    for slot, hour in day.record.tally.hours {
      weeks[number / 7][number % 7 * 24 + slot] = hour.sold * 100
    }
  }

  rows = lines(terms, schedule, days)
  week = rows.map(row => row.suggested else panic("some day's demand is known"))
  arrivals = List.filled_by(rows.size, at => clerk.Arrival {
    hour: at / schedule.size * 24 + rows[at].hour - schedule[0],
    units: week[at].units,
  })

  for at, found in clerk.fullest(arrivals, terms.shelf_life_hours, weeks) {
    expect found + week[at].units <= terms.shelf_capacity
    expect found <= week[at].on_shelf
  }
}

test "two slow days running fit the shelf, when the period starts on the second one's weekday" {
  // Four weeks from a Thursday. Saturdays are busy, and one Wednesday and Thursday sold nothing.
  history = List.filled_by(28, at => {
    number = at + 3
    closed_day(number, 30, [if number is 9 | 10 { 0 } else if number % 7 == 5 { 20 } else { 5 }])
  })

  follow_through(history, Terms { ..singles, shelf_capacity: 12, shelf_life_hours: 72 }, [6])
}

// Busy days clear the shelf, and slow ones come in runs. Some days are never closed.
test "the orders fit each recorded week, wherever the period starts and whatever it lacks" (
  seed: u64,
) {
  var rng = random.new(seed), history = List<Record>(), is_slow = false
  first = rng.below(7)
  for number in first..first + rng.between(1, 28) {
    is_slow = rng.chance(if is_slow { 0.6 } else { 0.1 })
    sold = if number % 7 == 5 { 40 } else if is_slow { 0 } else { rng.between(4, 6) }
    history.push(Record {
      ..closed_day(number, 99, [sold]),
      is_closed: number == first or rng.chance(0.9),
    })
  }

  terms = Terms {
    ..singles,
    pack_size: rng.between(1, 4),
    shelf_capacity: rng.between(6, 16),
    shelf_life_hours: rng.between(24, 120),
  }

  follow_through(history, terms, if rng.chance(0.5) { [6] } else { [6, 17] })
}
