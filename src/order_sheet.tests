import random
import ./book { Start }
import ./demand { Past }
import ./night_clerk { Night }
import ./record { Record }
import ./samples
import ./tally
import ./terms { Terms }

// Days on both sides of day `number`, past each end of the book. Some are missing and some open,
// trucks come at any hour, and stock is left to expire. The first is always usable.
fn draw_records(edit rng: random.Rng, number: Int, schedule: calendar.Schedule) -> List<Record> {
  var records: List<Record> = [samples.closed_day(number - 18, 9, [2, 0, 3])], left = 0
  (trucks, customers) = (0.3 * rng.float(), rng.float())
  for offset in -17..=9 {
    if not rng.chance(if offset < 0 { 0.8 } else { 0.15 }) { continue }
    opening = left
    var hours = tally.blank_hours
    for slot in 0..24 {
      delivered = if rng.chance(trucks) { rng.below(12) } else { 0 }
      sold = if rng.chance(customers) { min(rng.below(4), left + delivered) } else { 0 }
      discarded = if rng.chance(0.02) { left + delivered - sold } else { 0 }
      left += delivered - sold - discarded
      hours[slot] = tally.Hour { delivered, sold, discarded }
    }

    (day, is_closed) = (samples.day_at(number + offset), rng.chance(0.5))
    records.push(Record {
      day,
      price: 150,
      cost: 100,
      is_closed,
      tally: tally.Tally(opening, hours, calendar.early_hours(schedule)),
    })
  }

  records
}

const schedules: List<calendar.Schedule> = [[6], [6, 11, 17], [0, 1, 23], [2, 5, 9, 13, 18, 22]]

// Some orders are from before the store's hours or the item's packs changed.
fn draw_night(edit rng: random.Rng) -> Night {
  (number, schedule) = (rng.below(7), schedules[rng.below(schedules.size)])
  var terms = Terms {
    price: 150,
    cost: 30 * rng.between(0, 5),
    pack_size: rng.between(1, 5),
    shelf_capacity: rng.between(5, 24),
    shelf_life_hours: rng.between(1, if rng.chance(0.5) { 30 } else { 168 }),
  }

  (usual, moved) = (0.7 * rng.float(), if rng.chance(0.3) { 0.05 } else { 0.0 })
  var placed = List<PlacedOrder>()
  for offset in -9..=9 {
    for hour in schedule[0]..24 {
      if not rng.chance(if schedule.has(hour) { usual } else { moved }) { continue }
      units = if rng.chance(0.2) { 0 } else { rng.below(terms.shelf_capacity + 2) }
      placed.push(PlacedOrder { day: samples.day_at(number + offset), hour, units })
    }
  }

  rng.shuffle(edit placed)
  through = if rng.chance(0.6) { some(rng.below(24)) } else { none }
  records = draw_records(edit rng, number, schedule)
  if rng.chance(0.5) { terms.min_display = rng.between(1, terms.shelf_capacity) }
  Night { terms, schedule, day: samples.day_at(number), through, records, orders: placed }
}

fn period_of(night: Night) -> Period { Period { from: night.records[0].day, to: night.day } }

fn advice_for(night: Night) -> Advice {
  Night { terms, schedule, day, through, records, orders } = night
  request = Request { schedule, day, through, period: period_of(night) }
  advise(request, Known { terms, nearby: records, orders, history: records })
}

test "it agrees with following each delivery's units and trying every order" (seed: u64) {
  var rng = random.new(seed)
  expect_as_modeled(draw_night(edit rng))
}

fn expect_as_modeled(night: Night) {
  past =
    Past.of(figures.assess(night.records, period_of(night))) else panic("the first day is usable")
  shown = advice_for(night)
  expect shown.through_ignored == night.is_through_ignored()
  if night.advice(past.weeks) is some(expected) {
    expect shown == expected
  } else {
    expect shown.stock is none and shown.rows.all(shown_row => shown_row.status != :suggested)
  }
}

test "placing the suggestions in turn changes nothing but their status" (seed: u64) {
  var rng = random.new(seed)
  expect_same_once_placed(draw_night(edit rng))
}

fn expect_same_once_placed(take night: Night) {
  var expected = advice_for(night)
  for at in 0..expected.rows.size {
    was = expected.rows[at]
    if was.status != :suggested { continue }
    units = was.units else panic("a suggestion has units")
    night.orders.push(PlacedOrder { day: night.day, hour: was.hour, units })
    expected.rows[at] = Row { ..was, status: :placed, packs: none, overfull: false }
    expect advice_for(night) == expected
  }
}

// An item that sells about a pack a day or less, and has few units on order.
fn draw_slow_seller(edit rng: random.Rng) -> Night {
  var night = draw_night(edit rng)
  (number, customers) = (time.days_between(samples.day_at(0), night.day), 0.1 + 0.4 * rng.float())
  night.records.clear()
  for offset in -rng.between(1, 21)..0 {
    sales = List.filled_by(24, _ => if rng.chance(customers) { 1 } else { 0 })
    night.records.push(samples.closed_day(number + offset, sales.sum() + 1, sales))
  }

  night.orders.retain(_ => rng.chance(0.2))
  night.terms = Terms {
    price: 150,
    cost: 25 * rng.between(2, 5),
    pack_size: rng.between(8, 14),
    shelf_capacity: rng.between(14, 24),
    shelf_life_hours: rng.between(16, 48),
    min_display: if rng.chance(0.1) { 2 } else { 0 },
  }

  night
}

test "a slow seller gets the pack that gains most, if any does, and placing it changes nothing" (
  seed: u64,
) {
  var rng = random.new(seed)
  night = draw_slow_seller(edit rng)
  expect_as_modeled(night)
  expect_same_once_placed(night)
}

test "`min_display` overfills nothing, and changes only the units that are suggested" (seed: u64) {
  var rng = random.new(seed)
  var night = draw_night(edit rng)
  night.terms.min_display = 0
  plain = advice_for(night)
  night.terms.min_display = rng.between(1, night.terms.shelf_capacity)
  for at, raised in advice_for(night).rows {
    was = plain.rows[at]
    expect raised.status == was.status and raised.overfull == was.overfull
    if raised.status != :suggested {
      expect raised.units == was.units
    } else if raised.units is some(units) and units > 0 {
      expect raised.on_shelf is some(on_shelf) and on_shelf + units <= night.terms.shelf_capacity
    }
  }
}

test "sales that haven't been entered on the week's earlier open days change nothing" (seed: u64) {
  var rng = random.new(seed)
  var night = draw_night(edit rng)
  days_open = rng.between(2, 7)
  for edit record in night.records {
    if time.days_between(record.day, night.day) <= days_open { record.is_closed = false }
  }

  // What isn't entered stays in the stock of every later day.
  var half_recorded = copy night, unentered = 0
  for edit record in half_recorded.records {
    opening = record.tally.opening() + unentered
    var hours = copy record.tally.hours
    if 2 <= time.days_between(record.day, night.day) <= days_open {
      for slot in rng.below(24)..24 { unentered += replace(edit hours[slot].sold, 0) }
    }

    record.tally = tally.Tally(opening, hours, record.tally.early)
  }

  expect advice_for(half_recorded) == advice_for(night)
}

// A delivery as it really went. `came` is its truck's hour, from the first delivery of day 0.
data Trip { order: PlacedOrder, came: Int?, units: Int }

// An hour that a delivery may have moved from. It's up to halfway to the day's deliveries on each
// side.
fn draw_old_hour(edit rng: random.Rng, schedule: calendar.Schedule, at: Int) -> Int {
  first = if at == 0 { schedule[0] } else { (schedule[at - 1] + schedule[at] + 1) / 2 }
  last = if schedule.get(at + 1) is some(next) { (schedule[at] + next - 1) / 2 } else { 23 }
  rng.between(first, last)
}

// Each delivery from day -2 to day 1 has an order, which may be at an old hour. Its truck may not
// have come yet, or have come at any hour that's within README.md's limit.
fn draw_trips(edit rng: random.Rng, schedule: calendar.Schedule) -> List<Trip> {
  dues = [-3, -2, -1, 0, 1, 2].flat_map(day => schedule.map(hour => 24 * day + hour - schedule[0]))
  var trips = List<Trip>()
  for at in schedule.size..dues.size - schedule.size {
    due = dues[at]
    is_early = dues[at - 1] != due - 1 and rng.chance(0.5)
    came = if is_early { due - 1 } else { rng.between(due, max(due, dues[at + 1] - 2)) }
    (day, number) = (samples.day_at(due.floor_div(24)), at % schedule.size)
    hour = if rng.chance(0.3) {
      draw_old_hour(edit rng, schedule, number)
    } else {
      schedule[number]
    }

    trips.push(Trip {
      order: PlacedOrder { day, hour, units: rng.between(1, 9) },
      came: if rng.chance(0.7) { some(came) } else { none },
      units: rng.between(1, 9),
    })
  }

  trips
}

// Nothing is sold after the first day, which is the only usable one.
fn record_trips(trips: [Trip], schedule: calendar.Schedule) -> List<Record> {
  var records: List<Record> = [samples.closed_day(-4, 9, [2, 0, 3])], left = 0
  for number in -3..=1 {
    var hours = tally.blank_hours
    for trip in trips {
      if trip.came is some(hour) and hour.floor_div(24) == number {
        hours[hour.floor_mod(24)].delivered += trip.units
      }
    }

    (day, figured) =
      (samples.day_at(number), tally.Tally(left, hours, calendar.early_hours(schedule)))
    left = figured.remaining()
    records.push(Record { day, price: 150, cost: 100, is_closed: false, tally: figured })
  }

  records
}

test "each truck is counted once, in its own row and in place of its own order" (seed: u64) {
  var rng = random.new(seed)
  var night = Night { ..draw_night(edit rng), day: samples.day_at(0) }
  trips = draw_trips(edit rng, night.schedule)
  night.records = record_trips(trips, night.schedule)
  night.orders = trips.map(trip => trip.order)
  shown = advice_for(night)

  expect shown.rows.map(shown_row => (shown_row.status, shown_row.units))
    == trips.filter(trip => trip.order.day == night.day).map(trip => match trip.came {
      some(_) => (Status.delivered, some(trip.units))
      none => (Status.placed, some(trip.order.units))
    })

  // The first record's units aren't a trip's.
  booked = Book(night.schedule, night.day, night.records[1..], night.orders)
  expect booked.supply(Start { hour: 0, stock: 0 }).sum()
    == trips.sum(trip => if trip.came is none { trip.order.units } else { trip.units })

  // Once a truck has come, it makes no difference whether it was ordered.
  night.orders = trips.filter(trip => trip.came is none).map(trip => trip.order)
  expect advice_for(night) == shown
}
