// Follows an item's shelf from the order sheet's start through each replayed week. As in
// stock.stet, the shelf always has the newest of what came, so one number describes it, in
// hundredths of a unit.
import ./book { Start, Supply, hours_followed }
import ./calendar { Day, weekday_of }
import ./demand { Past }
import ./figures { Assessed }
import ./missed { hundredths }
import ./stock { Demand, WeekHour, hours_in_week }
import ./terms { Terms }

// Hours are the book's. Its first is `first_hour` in each of the weeks.
pub data Forecast { terms: Terms, start: Start, first_hour: WeekHour, weeks: List<Demand> }

// Returns none if no day's demand is known.
pub fn Forecast.of(terms: Terms, day: Day, start: Start, days: [Assessed]) -> Forecast? {
  claim (result is none) == every past in days { not past.guides_orders() }
  claim if result is some(ahead) {
    demand.are_replays(ahead.weeks, days)
      and (ahead.first_hour + book.order_day_begins) % 168
        == weekday_of(day).days_after_monday() * 24
      and ahead.terms == terms
      and ahead.start == start
  }

  weeks = (try Past.of(days)).weeks
  first_hour = (weekday_of(day).first_hour() - book.order_day_begins).floor_mod(hours_in_week)
  Forecast { terms, start, first_hour, weeks }
}

fn Forecast.wanted(self, week: Demand, hour: Int) -> Int {
  week[(@first_hour + hour) % hours_in_week]
}

// ## What happens on the shelf

// The units that came before an hour, and are still good in it.
spec fn Forecast.good(self, supply: Supply, hour: Int) -> Int {
  require 0 <= hour <= hours_followed

  supply[max(hour + 1 - @terms.shelf_life_hours, 0)..hour].sum()
}

spec fn Forecast.held(self, supply: Supply, week: Demand, hour: Int) -> Int {
  if not (@start.hour < hour <= hours_followed) {
    return min(@start.stock, @good(supply, @start.hour)) * 100
  }

  on_offer = @held(supply, week, hour - 1) + supply[hour - 1] * 100
  min(max(on_offer - week[(@first_hour + hour - 1) % 168], 0), @good(supply, hour) * 100)
}

pub spec fn Forecast.is_most_held(self, supply: Supply, hour: Int, units: Int) -> Bool {
  units >= 0
    and (every week in @weeks { @held(supply, week, hour) <= units * 100 })
    and (units == 0 or any week in @weeks { @held(supply, week, hour) > (units - 1) * 100 })
}

// In every replay, whatever comes either fits, or came before and filled the shelf at least as far.
pub spec fn Forecast.leaves_room(self, supply: Supply, before: Supply) -> Bool {
  every week in @weeks {
    every hour in @start.hour..hours_followed { @has_room(supply, before, week, hour) }
  }
}

spec fn Forecast.has_room(self, supply: Supply, before: Supply, week: Demand, hour: Int) -> Bool {
  (needs, needed) = (supply[hour], before[hour])
  level = @held(supply, week, hour) + needs * 100
  needs == 0
    or level <= @terms.shelf_capacity * 100
    or (needed != 0 and level <= @held(before, week, hour) + needed * 100)
}

// ## Following it

// Returns what's on the shelf before each hour's deliveries, from the start on.
fn Forecast.follow(self, supply: Supply, week: Demand) -> [Int; hours_followed + 1] {
  claim every hour in 0..=hours_followed { result[hour] == @held(supply, week, hour) }

  life = @terms.shelf_life_hours
  var good = supply[max(@start.hour + 1 - life, 0)..@start.hour].sum()
  var held = [min(@start.stock, good) * hundredths; hours_followed + 1]
  for hour in @start.hour..hours_followed {
    invariant good == @good(supply, hour)

    good += supply[hour]
    if hour + 1 >= life { good -= supply[hour + 1 - life] }
    unsold = max(held[hour] + supply[hour] * hundredths - @wanted(week, hour), 0)
    held[hour + 1] = min(unsold, good * hundredths)
  }

  held
}

// The most that any replay has before an hour's deliveries, rounded up to whole units.
pub fn Forecast.on_shelf(self, supply: Supply, hour: Int) -> Int {
  claim @is_most_held(supply, hour, result)

  var most = 0
  for week in @weeks { most = max(most, @follow(supply, week)[hour]) }

  most.ceil_div(hundredths)
}

// ## Weighing a supply

// How far what's coming in an hour would overfill a shelf that has `held`.
fn Forecast.excess(self, supply: Supply, hour: Int, held: Int) -> Int {
  needed = supply[hour]
  if needed == 0 { 0 } else { max(held + (needed - @terms.shelf_capacity) * hundredths, 0) }
}

pub fn Forecast.overfills_more(self, supply: Supply, than: Supply) -> Bool {
  claim result == not @leaves_room(supply, than)

  for week in @weeks {
    (held, was_held) = (@follow(supply, week), @follow(than, week))
    for hour in @start.hour..hours_followed {
      if @excess(supply, hour, held[hour]) > @excess(than, hour, was_held[hour]) { return true }
    }
  }

  false
}

// What all the replays lose together, in hundredths of a unit.
pub data Losses { expired: Int, unserved: Int }

// All that ever expires from hour `from` on, and the demand that isn't met before `until`.
pub fn Forecast.losses(self, supply: Supply, from: Int, until: Int) -> Losses {
  require 0 <= from <= until <= hours_followed

  var expired = 0, unserved = 0
  for week in @weeks {
    held = @follow(supply, week)
    for hour in from..hours_followed {
      spare = held[hour] + supply[hour] * hundredths - @wanted(week, hour)
      if spare > 0 { expired += spare - held[hour + 1] } else if hour < until { unserved -= spare }
    }
  }

  Losses { expired, unserved }
}
