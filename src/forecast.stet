// Follows an item's shelf from the order sheet's start through each replayed week, and chooses the
// orders that lose least, or more to keep a few on display or a slow seller on sale. As in
// stock.stet, the shelf always has the newest of what came, so one number describes it, in
// hundredths of a unit.
import ./book { Book, Span, Start, Supply, hours_followed }
import ./calendar { Day }
import ./demand { Past }
import ./figures { Assessed }
import ./missed { hundredths }
import ./search
import ./stock { Demand, WeekHour, hours_in_week }
import ./tally { hours_in_day }
import ./terms { Terms }

// Hours are the book's. Its first is `first_hour` in each of the weeks.
pub data Forecast { terms: Terms, start: Start, first_hour: WeekHour, weeks: List<Demand> }

// Returns none if no day's demand is known.
pub fn Forecast.of(terms: Terms, day: Day, start: Start, days: [Assessed]) -> Forecast? {
  claim (result is none) == every past in days { not past.guides_orders() }
  claim if result is some(ahead) {
    demand.are_replays(ahead.weeks, days)
      and (ahead.first_hour + book.order_day_begins) % 168 == (day.weekday() - 1) * 24
      and ahead.terms == terms
      and ahead.start == start
  }

  weeks = (try Past.of(days)).weeks
  first_hour = ((day.weekday() - 1) * hours_in_day - book.order_day_begins).floor_mod(hours_in_week)
  Forecast { terms, start, first_hour, weeks }
}

fn Forecast.wanted(self, week: Demand, hour: Int) -> Int {
  week[(@first_hour + hour) % hours_in_week]
}

// ## What happens on the shelf

// The units that came before an hour, and are still good in it.
spec fn Forecast.good(self, supply: Supply, hour: Int) -> Int {
  require 0 <= hour <= hours_followed

  supply[max(hour + 1 - @terms.shelf_life_hours, 0)..hour].sum()
}

spec fn Forecast.held(self, supply: Supply, week: Demand, hour: Int) -> Int {
  if not (@start.hour < hour <= hours_followed) {
    return min(@start.stock, @good(supply, @start.hour)) * 100
  }

  on_offer = @held(supply, week, hour - 1) + supply[hour - 1] * 100
  min(max(on_offer - week[(@first_hour + hour - 1) % 168], 0), @good(supply, hour) * 100)
}

pub spec fn Forecast.is_most_held(self, supply: Supply, hour: Int, units: Int) -> Bool {
  units >= 0
    and (every week in @weeks { @held(supply, week, hour) <= units * 100 })
    and (units == 0 or any week in @weeks { @held(supply, week, hour) > (units - 1) * 100 })
}

// In every replay, whatever comes either fits, or came before and filled the shelf at least as far.
pub spec fn Forecast.leaves_room(self, supply: Supply, before: Supply) -> Bool {
  every week in @weeks {
    every hour in @start.hour..hours_followed { @has_room(supply, before, week, hour) }
  }
}

spec fn Forecast.has_room(self, supply: Supply, before: Supply, week: Demand, hour: Int) -> Bool {
  (needs, needed) = (supply[hour], before[hour])
  level = @held(supply, week, hour) + needs * 100
  needs == 0
    or level <= @terms.shelf_capacity * 100
    or (needed != 0 and level <= @held(before, week, hour) + needed * 100)
}

// ## Following it

// Returns what's on the shelf before each hour's deliveries, from the start on.
fn Forecast.follow(self, supply: Supply, week: Demand) -> [Int; hours_followed + 1] {
  claim every hour in 0..=hours_followed { result[hour] == @held(supply, week, hour) }

  life = @terms.shelf_life_hours
  var good = supply[max(@start.hour + 1 - life, 0)..@start.hour].sum()
  var held = [min(@start.stock, good) * hundredths; hours_followed + 1]
  for hour in @start.hour..hours_followed {
    invariant good == @good(supply, hour)

    good += supply[hour]
    if hour + 1 >= life { good -= supply[hour + 1 - life] }
    unsold = max(held[hour] + supply[hour] * hundredths - @wanted(week, hour), 0)
    held[hour + 1] = min(unsold, good * hundredths)
  }

  held
}

// The most that any replay has before an hour's deliveries, rounded up to whole units.
pub fn Forecast.on_shelf(self, supply: Supply, hour: Int) -> Int {
  claim @is_most_held(supply, hour, result)

  var most = 0
  for week in @weeks { most = max(most, @follow(supply, week)[hour]) }

  most.ceil_div(hundredths)
}

// ## Suggesting

// How far what's coming in an hour would overfill a shelf that has `held`.
fn Forecast.excess(self, supply: Supply, hour: Int, held: Int) -> Int {
  needed = supply[hour]
  if needed == 0 { 0 } else { max(held + (needed - @terms.shelf_capacity) * hundredths, 0) }
}

fn Forecast.overfills_more(self, supply: Supply, than: Supply) -> Bool {
  claim result == not @leaves_room(supply, than)

  for week in @weeks {
    (held, was_held) = (@follow(supply, week), @follow(than, week))
    for hour in @start.hour..hours_followed {
      if @excess(supply, hour, held[hour]) > @excess(than, hour, was_held[hour]) { return true }
    }
  }

  false
}

// What all the replays lose together, in hundredths of a unit.
pub data Losses { expired: Int = 0, unserved: Int = 0 }

// All that ever expires from hour `from` on, and the demand that isn't met before `until`.
pub fn Forecast.losses(self, supply: Supply, from: Int, until: Int) -> Losses {
  var lost = Losses {}
  for week in @weeks {
    held = @follow(supply, week)
    for hour in from..hours_followed {
      spare = held[hour] + supply[hour] * hundredths - @wanted(week, hour)
      lost.expired += max(spare, 0) - held[hour + 1]
      if hour < until { lost.unserved += max(-spare, 0) }
    }
  }

  lost
}

// The cost of all that ever expires, and the margin that's missed in the span's hours. It's for all
// the replays together, in hundredths of a yen.
fn Forecast.loss(self, supply: Supply, span: Span) -> Int {
  Losses { expired, unserved } = @losses(supply, span.from, span.until)
  expired * @terms.cost + unserved * (@terms.price - @terms.cost)
}

// A pack never sells better than the one before it, or fits where that one didn't. So the packs
// that are worth adding all come before those that aren't.
fn Forecast.best_packs(self, booked: Book, span: Span) -> Int {
  claim result >= 0 and result * @terms.pack_size <= @terms.shelf_capacity
  claim result == 0
    or @leaves_room(
      booked.with_order(span, result * @terms.pack_size).supply(@start),
      booked.supply(@start),
    )

  before = booked.supply(@start)
  search.count_passing(@terms.shelf_capacity / @terms.pack_size, packs => {
    tried = booked.with_order(span, packs * @terms.pack_size).supply(@start)
    if @overfills_more(tried, before) { return false }
    one_fewer = booked.with_order(span, (packs - 1) * @terms.pack_size).supply(@start)
    @loss(tried, span) < @loss(one_fewer, span)
  })
}

spec fn Forecast.can_take(self, booked: Book, span: Span, packs: Int) -> Bool {
  units = packs * @terms.pack_size
  0 <= units <= @terms.shelf_capacity
    and @leaves_room(booked.with_order(span, units).supply(@start), booked.supply(@start))
}

// Raises `best` to the fewest packs that bring the shelf to `min_display`. If those have no room,
// it stops at the most that have, since no suggestion may overfill the shelf (NOTES.md).
fn Forecast.raised_packs(self, booked: Book, span: Span, best: Int) -> Int {
  proved require best >= 0
  claim result == best or (result > best and @can_take(booked, span, result))
  claim if @terms.min_display == 0 { result == best }

  // No pack is added that the display doesn't need, and it's only left short for lack of room.
  spec shown = @on_shelf(booked.supply(@start), span.from) + result * @terms.pack_size
  claim result == best or shown - @terms.pack_size < @terms.min_display
  claim shown >= @terms.min_display or not @can_take(booked, span, result + 1)

  Terms { pack_size, shelf_capacity, min_display, .. } = @terms
  if best * pack_size >= min_display { return best }

  before = booked.supply(@start)
  wanted = (min_display - @on_shelf(before, span.from)).ceil_div(pack_size)
  best + search.count_passing(min(wanted, shelf_capacity / pack_size) - best, more => {
    not @overfills_more(booked.with_order(span, (best + more) * pack_size).supply(@start), before)
  })
}

pub spec fn Forecast.is_filled(self, filled: Book, booked: Book, span: Span) -> Bool {
  if booked.source(span) != :unordered { return filled.source(span) == booked.source(span) }
  filled.ordered[span.from] is some(units)
    and filled.source(span) == :placed(units)
    and units % @terms.pack_size == 0
    and units <= @terms.shelf_capacity
}

// Gives each of these deliveries in turn the packs for its own hours, unless it already has an
// order or a record.
fn Forecast.fill_in_turn(self, booked: Book, spans: [Span]) -> Book {
  proved require book.are_in_order(spans) and every span in spans { booked.deliveries.has(span) }
  claim @leaves_room(result.supply(@start), booked.supply(@start))
  claim result.adds_only_to(booked, spans)
  claim every span in spans { @is_filled(result, booked, span) }

  var filled = copy booked
  for done, span in spans {
    // Each order leaves room for all that was there before it, and so they all do together.
    invariant @leaves_room(filled.supply(@start), booked.supply(@start))
    invariant every at, other in spans {
      if at < done {
        @is_filled(filled, booked, other)
      } else {
        filled.source(other) == booked.source(other)
      }
    }

    if booked.source(span) == :unordered {
      proof book.no_packs_bring_nothing(filled, @start, span)
      packs = @raised_packs(filled, span, @best_packs(filled, span))
      filled = filled.with_order(span, packs * @terms.pack_size)
    }
  }

  filled
}

// ## A single pack
// A slow seller's pack can pay over its life, though no one delivery's hours are worth it.

// The sales that one pack would ever add, less its cost. It's for all the replays together, in
// hundredths of a yen. Returns none if the pack has no room, or the span's hours don't need it.
fn Forecast.pack_gain(self, booked: Book, span: Span) -> Int? {
  claim if result is not none { @can_take(booked, span, 1) }

  Terms { price, cost, pack_size, shelf_capacity, .. } = @terms
  before = booked.supply(@start)
  if pack_size > shelf_capacity or @losses(before, span.from, span.until).unserved == 0 {
    return none
  }

  tried = booked.with_order(span, pack_size).supply(@start)
  if @overfills_more(tried, before) { return none }

  added = @losses(before, span.from, hours_followed).unserved
    - @losses(tried, span.from, hours_followed).unserved
  added * price - @weeks.size * pack_size * hundredths * cost
}

// The earliest of these deliveries at which one pack gains most, or none if it gains at none.
fn Forecast.best_for_one_pack(self, booked: Book, spans: [Span]) -> Span? {
  claim if result is some(span) { spans.has(span) and @can_take(booked, span, 1) }

  var best: Span? = none, most = 0
  for span in spans {
    if @pack_gain(booked, span) is some(gain) and gain > most { (best, most) = (span, gain) }
  }

  best
}

// ## The day's suggestions

// Returns the book as it would be if each of these deliveries got its suggestion, unless it already
// has an order or a record.
pub fn Forecast.fill(self, booked: Book, spans: [Span]) -> Book {
  proved require book.are_in_order(spans) and every span in spans { booked.deliveries.has(span) }
  claim @leaves_room(result.supply(@start), booked.supply(@start))
  claim result.adds_only_to(booked, spans)
  claim every span in spans { @is_filled(result, booked, span) }

  filled = @fill_in_turn(booked, spans)
  if spans.any(span => filled.source(span) != :placed(0)) { return filled }
  suggested = spans.filter(span => booked.source(span) == :unordered)
  best = @best_for_one_pack(filled, suggested) else return filled
  filled.with_order(best, @terms.pack_size)
}
