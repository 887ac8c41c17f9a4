const singles = Terms {
  price: 150,
  cost: 100,
  pack_size: 1,
  shelf_capacity: 999,
  shelf_life_hours: 24,
}

// A day with this demand in each hour.
fn steady(units: Int) -> Hourly { [units * hundredths; hours_in_day] }

// A day whose whole demand comes in its first hour.
fn rush(units: Int) -> Hourly {
  var demand = steady(0)
  demand[0] = units * hundredths
  demand
}

fn every_weekday(days: List<Hourly>) -> [List<Hourly>; days_in_week] {
  [days, days, days, days, days, days, days]
}

fn units_for(terms: Terms, schedule: calendar.Schedule, days: List<Hourly>) -> List<Int> {
  suggest(terms, calendar.windows(schedule), every_weekday(days)).map(order => order.units)
}

test "each delivery covers the demand until the next, on its own weekday" {
  var past = every_weekday([steady(2)])
  past[6] = [steady(3)]
  units = suggest(singles, calendar.windows([6, 11, 17]), past).map(order => order.units)
  expect units.size == 21 and units[..3] == [10, 12, 26] and units[18..] == [15, 18, 39]
}

test "a thin margin orders for a slow day, and a wide one for a busy day" {
  days = [rush(10), rush(20), rush(30), rush(40)]
  expect units_for(Terms { ..singles, cost: 140 }, [6], days)[0] == 10
  expect units_for(singles, [6], days)[0] == 20
  expect units_for(Terms { ..singles, cost: 10 }, [6], days)[0] == 40
}

test "what's left of a pack is sold before the next order, if it keeps" {
  packs = Terms { ..singles, pack_size: 8 }
  expect units_for(packs, [0, 6, 12, 18], [steady(1)])[..4] == [8, 8, 8, 0]

  // Two units of each pack are now wasted, which costs less than six sales earn.
  brief = Terms { ..packs, shelf_life_hours: 6 }
  expect units_for(brief, [0, 6, 12, 18], [steady(1)])[..4] == [8, 8, 8, 8]
  expect units_for(Terms { ..brief, cost: 120 }, [0, 6, 12, 18], [steady(1)])[..4] == [0, 0, 0, 0]
}

test "an order stops at the last whole pack that fits" {
  expect units_for(Terms { ..singles, pack_size: 6, shelf_capacity: 20 }, [6], [steady(9)])[0] == 18
}

test "nothing is ordered for demand that comes after the units expire, or for none" {
  expect units_for(Terms { ..singles, shelf_life_hours: 5 }, [6], [steady(2)])[0] == 10
  expect units_for(Terms { ..singles, cost: 0 }, [6], [steady(0)]).sum() == 0
}

type Level = Int where 0 <= it <= 4
type Levels = List<Level> where 1 <= it.size <= 3
type Small = Int where 1 <= it <= 60

// This follows single units through a week, and shares nothing with Replay.
test "no past week would have overfilled the shelf" (
  levels: Levels,
  pack: Level,
  room: Small,
  life: Small,
) {
  terms = Terms {
    ..singles,
    cost: 30,
    pack_size: pack + 1,
    shelf_capacity: room,
    shelf_life_hours: life,
  }

  units = units_for(terms, [0, 5, 11], levels.map(level => steady(level)))
  for level in levels {
    var expiries = List<Int>()
    for hour in 0..168 {
      expiries.retain(expiry => expiry > hour)
      if [0, 5, 11].find(hour % 24) is some(at) {
        expiries.grow_by(units[hour / 24 * 3 + at], hour + life)
      }

      expect expiries.size <= room
      expiries.remove_range(0, min(level, expiries.size))
    }
  }
}
