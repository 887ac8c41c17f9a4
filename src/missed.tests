import ./samples { closed_day }

// Two Mondays that sold this in their first hours, and never ran out.
fn mondays(sales: [Int]) -> List<Record> { [closed_day(-7, 999, sales), closed_day(7, 999, sales)] }

fn estimated(record: Record, history: [Record]) -> Estimate {
  estimate(record, StockedDays.among(history), history) else panic("there's something to go on")
}

test "a usual day misses the usual sales of its empty hours" {
  found = estimated(closed_day(0, 7, [4, 3]), mondays([4, 6, 10, 0]))
  expect found.basis == :same_weekday
  expect found.missed[..4] == [0, 364, 1000, 1]
}

test "a busy day misses more, and a slow one less" {
  history = mondays([10, 2, 8])

  // 8 × (20 + 5) / (10 + 5)
  expect estimated(closed_day(0, 21, [20, 1]), history).missed[2] == 1334
  expect estimated(closed_day(0, 5, [4, 1]), history).missed[2] == 480  // 8 × (4 + 5) / (10 + 5)
}

test "an hour that ran out after more than its usual sales missed only a little" {
  expect estimated(closed_day(0, 9, [9]), mondays([4, 6])).missed[..2] == [60, 600]
}

test "a day that was empty throughout misses a whole usual day" {
  expect estimated(closed_day(0, 0, []), mondays([4, 6, 10])).missed[..3] == [400, 600, 1000]
}

test "with no pattern, the day's own rate fills its empty hours" {
  found = estimated(closed_day(0, 6, [3, 2, 1]), [closed_day(7, 9, [9])])
  expect found.basis == :own_rate
  expect found.missed[..4] == [0, 0, 141, 200] and found.missed[23] == 200
}

test "with no pattern and no stock, the answer is unknown and not zero" {
  expect estimate(closed_day(0, 0, []), StockedDays.among([]), []) is none
}

test "a bare day with no pattern goes by the closed days within four weeks that weren't bare" {
  counted = [closed_day(28, 18, [18]), closed_day(-28, 7, [0, 7])]
  left_out = [
    closed_day(-29, 99, [99]),
    closed_day(29, 99, [99]),
    closed_day(1, 0, []),
    Record { ..closed_day(2, 99, [99]), is_closed: false },
  ]

  // 25 / 48, rounded up
  expect estimated(closed_day(0, 0, []), left_out[..] + counted)
    == Estimate { basis: :nearby_rate, missed: [53; 24] }
}

// The next day's truck comes in this one's last hour, and `sold` of its units sell at once.
fn with_early_truck(record: Record, sold: Units) -> Record {
  var hours = record.tally.hours
  hours[23] = tally.Hour { delivered: 20, sold }
  samples.closed_hours(0, hours)
}

test "an early truck's sales come off what its empty hour missed, and stay out of the day's rate" {
  (sold, last_hour) = each((0, 200), (1, 100), (2, 1), (9, 1))
  found = estimated(with_early_truck(closed_day(0, 6, [3, 2, 1]), sold), [])
  expect found.basis == :own_rate and found.missed[22..] == [200, last_hour]
}

test "an early truck's sales are still among those that a bare day goes by" {
  nearby = with_early_truck(closed_day(0, 15, [15]), sold: 9)
  expect estimated(closed_day(2, 0, []), [nearby]).missed == [100; 24]
}

type Sales = List<u8> where 1 <= it.size <= 3

test "adding a day that sold out changes no other day's estimate" (
  usual: Sales,
  other: Sales,
  number: i8,
) {
  (history, today) = (mondays(usual.map(units => Int(units))), closed_day(0, 3, [2, 1]))
  sales = other.map(units => Int(units))
  sellout = closed_day(Int(number) % 29, sales.sum(), sales)
  expect estimated(today, history + [sellout]) == estimated(today, history)
}

test "those turned away are close to what Poisson arrivals give" {
  for (demand, sold) in [(1, 1), (2, 1), (4, 4), (4, 9), (12, 4), (10, 10), (30, 5)] {
    // Each weight is the chance of that many more customers, over the chance of none.
    var weight = 1.0, weights = 1.0, weighted = 0.0
    for more in 1..200 {
      weight *= F64(demand) / F64(sold + more)
      weights += weight
      weighted += weight * F64(more)
    }

    expect (F64(turned_away(demand * 100, sold)) / 100.0 - weighted / weights).abs() < 0.5
  }
}
