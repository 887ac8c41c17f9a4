// Follows an item's shelf from the order sheet's start through each replayed week, and chooses the
// orders that lose least. As in stock.stet, the shelf always has the newest of what came, so one
// number describes it, in hundredths of a unit.
import ./book { Book, Span, Start, Supply, hours_followed }
import ./calendar { Day }
import ./demand { Past }
import ./figures { Assessed }
import ./missed { hundredths }
import ./orders { Terms }
import ./sheet { hours_in_day }
import ./stock { Demand, WeekHour, hours_in_week }

// Hours are the book's. Its first is `first_hour` in each of the weeks.
pub data Forecast { terms: Terms, start: Start, first_hour: WeekHour, weeks: List<Demand> }

// Returns none if no day's demand is known.
pub fn Forecast.of(terms: Terms, day: Day, start: Start, days: [Assessed]) -> Forecast? {
  weeks = orders.past_weeks((try Past.of(days)).demands)
  first_hour = ((day.weekday() - 1) * hours_in_day - book.order_day_begins).floor_mod(hours_in_week)
  Forecast { terms, start, first_hour, weeks }
}

fn Forecast.wanted(self, week: Demand, hour: Int) -> Int {
  week[(@first_hour + hour) % hours_in_week]
}

// Returns what's on the shelf before each hour's deliveries, from the start on.
fn Forecast.follow(self, supply: Supply, week: Demand) -> [Int; hours_followed + 1] {
  life = @terms.shelf_life_hours
  var good = supply.arriving[max(@start.hour + 1 - life, 0)..@start.hour].sum()
  var held = [min(@start.stock, good) * hundredths; hours_followed + 1]
  for hour in @start.hour..hours_followed {
    good += supply.arriving[hour]
    if hour + 1 >= life { good -= supply.arriving[hour + 1 - life] }
    unsold = max(held[hour] + supply.arriving[hour] * hundredths - @wanted(week, hour), 0)
    held[hour + 1] = min(unsold, good * hundredths)
  }

  held
}

// The most that any replay has before an hour's deliveries, rounded up to whole units.
pub fn Forecast.on_shelf(self, supply: Supply, hour: Int) -> Int {
  var most = 0
  for week in @weeks { most = max(most, @follow(supply, week)[hour]) }

  most.ceil_div(hundredths)
}

// ## Suggesting

// How far what's coming in an hour would overfill a shelf that has `held`.
fn Forecast.excess(self, supply: Supply, hour: Int, held: Int) -> Int {
  needed = max(supply.arriving[hour], supply.promised[hour])
  if needed == 0 { 0 } else { max(held + (needed - @terms.shelf_capacity) * hundredths, 0) }
}

fn Forecast.overfills_more(self, supply: Supply, than: Supply) -> Bool {
  for week in @weeks {
    (held, was_held) = (@follow(supply, week), @follow(than, week))
    for hour in @start.hour..hours_followed {
      if @excess(supply, hour, held[hour]) > @excess(than, hour, was_held[hour]) { return true }
    }
  }

  false
}

// The cost of all that ever expires, and the margin that's missed in the span's hours. It's for all
// the replays together, in hundredths of a yen.
fn Forecast.loss(self, supply: Supply, span: Span) -> Int {
  var expired = 0, unserved = 0
  for week in @weeks {
    held = @follow(supply, week)
    for hour in span.from..hours_followed {
      spare = held[hour] + supply.arriving[hour] * hundredths - @wanted(week, hour)
      expired += max(spare, 0) - held[hour + 1]
      if hour < span.until { unserved += max(-spare, 0) }
    }
  }

  expired * @terms.cost + unserved * (@terms.price - @terms.cost)
}

// A pack never sells better than the one before it, or fits where that one didn't. So the packs
// that are worth adding all come before those that aren't.
fn Forecast.best_packs(self, booked: Book, span: Span) -> Int {
  before = booked.supply(@start)
  orders.count_passing(@terms.shelf_capacity / @terms.pack_size, packs => {
    tried = booked.with_order(span, packs * @terms.pack_size).supply(@start)
    if @overfills_more(tried, before) { return false }
    one_fewer = booked.with_order(span, (packs - 1) * @terms.pack_size).supply(@start)
    @loss(tried, span) < @loss(one_fewer, span)
  })
}

// Returns the book as it would be if each of these deliveries in turn got the best order, unless it
// already has an order or a record.
pub fn Forecast.fill(self, booked: Book, spans: [Span]) -> Book {
  var filled = copy booked
  for span in spans {
    if booked.source(span) == :unordered {
      filled = filled.with_order(span, @best_packs(filled, span) * @terms.pack_size)
    }
  }

  filled
}
