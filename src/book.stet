// What's known of an item around the day that's being ordered for: where its shelf was last known,
// and which deliveries have been recorded or ordered.
import sql { Row }
import time
import ./calendar { Day, Schedule, is_due }
import ./record { Record }
import ./stock { hours_in_week }
import ./tally { Slot, Stock, Units, hours_in_day, max_units }

// ## Hours
// They're counted from two weeks before the order's day. The start is at most a week before that
// day, and its stock can be good for a week.

pub const days_before = 14
const days_after = 7
const days_in_book = days_before + 1 + days_after
const days_to_find_start = 7

pub const order_day_begins = days_before * hours_in_day
pub const hours_in_book = days_in_book * hours_in_day

fn hour_of(order_day: Day, day: Day, slot: Slot) -> Int {
  order_day_begins + time.days_between(order_day, day) * hours_in_day + slot
}

// A delivery's hours, from when it's due until the next one is.
pub data Span { from: Int, until: Int } where 0 <= from < until <= hours_in_book

pub spec fn are_in_order(deliveries: [Span]) -> Bool {
  every at, span in deliveries {
    every earlier in 0..at { deliveries[earlier].until <= span.from }
  }
}

// ## The start

// `stock` is what was on the shelf as `hour` began.
pub data Start { hour: Int, stock: Stock } where 0 <= hour <= order_day_begins

// The end of one of a record's hours.
fn Start.after(order_day: Day, record: Record, slot: Slot) -> Start {
  Start { hour: hour_of(order_day, record.day, slot) + 1, stock: record.tally.stock[slot + 1] }
}

// There's no start if nothing recent says what was on the shelf.
pub data StartChoice { start: Start?, through_ignored: Bool = false }

// `through` is the last hour of the day before that's known to be fully recorded.
pub fn choose_start(day: Day, through: Slot?, records: [Record]) -> StartChoice {
  latest_first = records
    .filter(record => 1 <= time.days_between(record.day, day) <= days_to_find_start)
    .sorted_by(record => time.days_between(record.day, day))
  last_count = latest_first
    .first_where(record => record.is_closed)
    .map(record => Start.after(day, record, hours_in_day - 1))

  open_day_before = latest_first.first_where(
    record => time.days_between(record.day, day) == 1 and not record.is_closed
  )
  (some(slot), some(day_before)) = (through, open_day_before)
    else return StartChoice { start: last_count }

  // `through` vouches only for the day before. If that day opened with the stock of another open
  // one, whose sales may not all be entered, its own stock can't be trusted.
  if latest_first.get(1) is some(previous) and not previous.is_closed {
    return StartChoice { start: last_count, through_ignored: true }
  }

  StartChoice { start: Start.after(day, day_before, slot) }
}

// ## Deliveries

pub data PlacedOrder is Row { day: Day, hour: time.Hour, units: Units }

// When the order's delivery is due. That's the nearest of its day, since the store's hours may have
// moved after it was placed.
fn PlacedOrder.due(self, schedule: Schedule, order_day: Day) -> Int {
  claim calendar.is_nearest(schedule, @hour, schedule[0] + result - hour_of(order_day, @day, 0))

  hour_of(order_day, @day, calendar.slot_of(schedule, calendar.nearest_delivery(schedule, @hour)))
}

// An item has at most one order for each hour of a day.
pub type OrderTotal = Int where 0 <= it <= hours_in_day * max_units

// `ordered` has the total of each delivery's orders, at the hour when it's due.
pub type Book {
  pub readonly schedule: Schedule,
  pub readonly deliveries: List<Span>,
  pub readonly recorded: [Units; hours_in_book],
  pub readonly ordered: [OrderTotal?; hours_in_book],
}
  claim are_in_order(@deliveries)
  claim every number in 0..days_in_book { lists_day(@deliveries, @schedule, number) }
  claim every span in @deliveries { span.is_between_deliveries(@schedule) }

pub spec fn Span.is_delivery(self, schedule: Schedule, day_number: Int, at: Int) -> Bool {
  require 0 <= at < schedule.size

  next = if at + 1 < schedule.size { schedule[at + 1] } else { schedule[0] + 24 }
  @from == day_number * 24 + schedule[at] - schedule[0] and @until - @from == next - schedule[at]
}

// A delivery is due at each of its ends, and none in between.
spec fn Span.is_between_deliveries(self, schedule: Schedule) -> Bool {
  every hour in @from..=@until { is_due(schedule, hour) == (hour == @from or hour == @until) }
}

proof fn none_is_due_between(schedule: Schedule, day_number: Int, at: Int, span: Span) {
  require 0 <= at < schedule.size, span.is_delivery(schedule, day_number, at)
  claim span.is_between_deliveries(schedule)
}

spec fn lists_day(deliveries: [Span], schedule: Schedule, day_number: Int) -> Bool {
  every at in 0..schedule.size {
    any span in deliveries { span.is_delivery(schedule, day_number, at) }
  }
}

spec fn is_total(
  units: OrderTotal?,
  orders: [PlacedOrder],
  schedule: Schedule,
  day: Day,
  hour: Int,
) -> Bool {
  own = orders.filter(order => order.due(schedule, day) == hour)
  (units is none) == (own.size == 0) and (units else 0) == own.sum(order => order.units)
}

// Records and orders outside the book's hours are left out.
pub fn Book.new(schedule: Schedule, day: Day, records: [Record], orders: [PlacedOrder]) -> Book {
  claim result.schedule == schedule

  // Each order is counted for its own delivery, and for no other.
  claim every hour in 0..hours_in_book {
    is_total(result.ordered[hour], orders, schedule, day, hour)
  }

  var recorded: [Units; hours_in_book] = [0; hours_in_book]
  for record in records {
    for slot, entry in record.tally.hours {
      hour = hour_of(day, record.day, slot)
      if 0 <= hour < hours_in_book { recorded[hour] = entry.delivered }
    }
  }

  var ordered: [OrderTotal?; hours_in_book] = [none; hours_in_book]
  for done, order in orders {
    invariant every other in 0..hours_in_book {
      is_total(ordered[other], orders[..done], schedule, day, other)
    }

    hour = order.due(schedule, day)
    if 0 <= hour < hours_in_book { ordered[hour] = (ordered[hour] else 0) + order.units }
  }

  var deliveries = List<Span>()
  for number in 0..days_in_book {
    invariant are_in_order(deliveries) and every span in deliveries { span.until <= number * 24 }

    listed = spans(schedule, number)
    prove every at, span in listed { span.is_between_deliveries(schedule) } by {
      none_is_due_between(schedule, number, at, span)
    }

    deliveries.append(listed)
  }

  Book { schedule, deliveries, recorded, ordered }
}

// The deliveries of one of the book's days.
fn spans(schedule: Schedule, number: Int) -> List<Span> {
  claim result.size == schedule.size and are_in_order(result)
  claim every at, span in result { span.is_delivery(schedule, number, at) }

  begins = number * hours_in_day
  calendar.windows(schedule)
    .map(window => Span { from: begins + window.from, until: begins + window.until })
}

pub fn Book.order_day(self) -> List<Span> {
  claim result.size == @schedule.size and are_in_order(result)
  claim every at, span in result {
    span.is_delivery(@schedule, days_before, at) and @deliveries.has(span)
  }

  spans(@schedule, days_before)
}

pub fn Book.with_order(take self, span: Span, units: Units) -> Book {
  claim if (old self).source(span) == :unordered { result.source(span) == :placed(units) }
  claim every other: Span {
    if other.until <= span.from or span.until <= other.from {
      result.source(other) == (old self).source(other)
    }
  }

  @ordered[span.from] = units
  self
}

// It's the same as `before`, except for orders for any of these deliveries that were unordered.
pub spec fn Book.adds_only_to(self, before: Book, deliveries: [Span]) -> Bool {
  @schedule == before.schedule
    and @deliveries == before.deliveries
    and @recorded == before.recorded
    and every hour in 0..hours_in_book {
      @ordered[hour] == before.ordered[hour]
        or any span in deliveries { span.from == hour and before.source(span) == :unordered }
    }
}

// Whether the units that are recorded in an hour are this delivery's. Those in the hour just before
// a delivery is due are that one's, unless another is due in it.
spec fn Book.owns(self, span: Span, hour: Int) -> Bool {
  if is_due(@schedule, hour + 1) and not is_due(@schedule, hour) { return span.from == hour + 1 }
  span.from <= hour < span.until
}

spec fn Book.has_come(self, span: Span) -> Bool {
  any hour in 0..hours_in_book { @owns(span, hour) and @recorded[hour] > 0 }
}

// If a delivery owns just one run of hours, its units are that run's.
proof fn owned_units_add_up(booked: Book, span: Span, from: Int, until: Int, hours: Int) {
  require 0 <= from <= until <= hours_in_book, 0 <= hours <= hours_in_book
  claim if every hour in 0..hours { booked.owns(span, hour) == (from <= hour < until) } {
    range_list(0, hours)
        .sum(hour => if booked.owns(span, hour) { booked.recorded[hour] } else { 0 })
      == booked.recorded[min(from, hours)..min(until, hours)].sum(units => Int(units))
  }

  if hours > 0 { owned_units_add_up(booked, span, from, until, hours - 1) }
}

// The book's last hour is left out, since it can be the next day's first delivery's.
pub proof fn one_delivery_owns(booked: Book, hour: Int) {
  require 0 <= hour < hours_in_book - 1
  claim any span in booked.deliveries { booked.owns(span, hour) }
  claim every at, span in booked.deliveries {
    every earlier in 0..at {
      not (booked.owns(booked.deliveries[earlier], hour) and booked.owns(span, hour))
    }
  }

  some_delivery_has(booked, hour)
  some_delivery_has(booked, hour + 1)
}

proof fn some_delivery_has(booked: Book, hour: Int) {
  require 0 <= hour < hours_in_book
  claim any span in booked.deliveries { span.from <= hour < span.until }

  prove lists_day(booked.deliveries, booked.schedule, hour / 24)
}

// The first hour whose recorded units belong to the delivery that's due at `due`. It's the hour
// before, unless another is due then or it's outside the book.
fn Book.earliest(self, due: Int) -> Int {
  if due > 0 and calendar.is_early(@schedule, (due - 1) % hours_in_day) { due - 1 } else { due }
}

pub type Source = delivered(Int) | placed(Int) | unordered

pub fn Book.source(self, span: Span) -> Source {
  claim if @deliveries.has(span) { (result is :delivered(_)) == @has_come(span) }
  claim if @deliveries.has(span) and result is :delivered(units) {
    units == range_list(0, hours_in_book)
      .sum(hour => if @owns(span, hour) { @recorded[hour] } else { 0 })
  }

  claim if result is not :delivered(_) {
    if result is :placed(units) {
      @ordered[span.from] == units
    } else {
      @ordered[span.from] is none
    }
  }

  (from, until) = (@earliest(span.from), @earliest(span.until))
  proof owned_units_add_up(self, span, from, until, hours_in_book)
  delivered = @recorded[from..until].sum(units => Int(units))
  if delivered > 0 { return :delivered(delivered) }

  if @ordered[span.from] is some(units) { :placed(units) } else { :unordered }
}

pub fn Book.count_unordered(self, start: Start) -> Int {
  @deliveries.count(
    span => start.hour < span.until <= order_day_begins and @source(span) == :unordered
  )
}

// The stock is the units that came last, so any beyond those that can still be good have expired.
pub fn Book.count_expired(self, start: Start, life: Int) -> Int {
  require life >= 1

  good = @recorded[max(start.hour + 1 - life, 0)..start.hour].sum(units => Int(units))
  max(start.stock - good, 0)
}

// ## What's coming

// By then, the book's last delivery has expired.
pub const hours_followed = hours_in_book + hours_in_week

// The units that come in each hour.
pub type Supply = [Int; hours_followed]

// What comes in one of a delivery's hours. Recorded units come in their hour, whichever delivery's
// they are. An order comes when it's due or at the start, unless its delivery has recorded units.
spec fn Book.comes(self, start: Start, span: Span, hour: Int) -> Int {
  require span.from <= hour < span.until

  is_expected = hour == max(span.from, start.hour) and not @has_come(span)
  @recorded[hour] + if is_expected { @ordered[span.from] else 0 } else { 0 }
}

pub fn Book.supply(self, start: Start) -> Supply {
  claim every span in @deliveries {
    every hour in span.from..span.until { result[hour] == @comes(start, span, hour) }
  }

  // Nothing else comes.
  claim every hour in 0..hours_followed {
    result[hour] == (@recorded.get(hour) else 0)
      or any span in @deliveries { span.from <= hour < span.until }
  }

  var arriving = [0; hours_followed]
  for hour, units in @recorded { arriving[hour] = units }

  for done, span in @deliveries {
    invariant every at, other in @deliveries {
      every hour in other.from..other.until {
        arriving[hour] == if at < done { @comes(start, other, hour) } else { @recorded[hour] }
      }
    }

    if span.until <= start.hour { continue }
    :placed(units) = @source(span) else continue
    arriving[max(span.from, start.hour)] += units
  }

  arriving
}

pub proof fn no_packs_bring_nothing(booked: Book, start: Start, span: Span) {
  require booked.deliveries.has(span), booked.source(span) == :unordered
  claim booked.with_order(span, 0).supply(start) == booked.supply(start)
}
