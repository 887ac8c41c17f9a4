// Follows an item's shelf from the order sheet's start, through each replayed week. As in
// stock.stet, the shelf always has the newest of what came, so one number describes it, in
// hundredths of a unit.
import ./book { Start, Supply, hours_followed }
import ./calendar { Day }
import ./demand { Past }
import ./figures { Assessed }
import ./missed { hundredths }
import ./orders { Terms }
import ./sheet { hours_in_day }
import ./stock { Demand, WeekHour, hours_in_week }

// Hours are the book's. Its first is `first_hour` in each of the weeks.
pub data Forecast { terms: Terms, start: Start, first_hour: WeekHour, weeks: List<Demand> }

// Returns none if no day's demand is known.
pub fn Forecast.of(terms: Terms, day: Day, start: Start, days: [Assessed]) -> Forecast? {
  weeks = orders.past_weeks((try Past.of(days)).demands)
  first_hour = ((day.weekday() - 1) * hours_in_day - book.order_day_begins).floor_mod(hours_in_week)
  Forecast { terms, start, first_hour, weeks }
}

fn Forecast.wanted(self, week: Demand, hour: Int) -> Int {
  week[(@first_hour + hour) % hours_in_week]
}

// Returns what's on the shelf before each hour's deliveries, from the start on.
fn Forecast.follow(self, supply: Supply, week: Demand) -> [Int; hours_followed + 1] {
  life = @terms.shelf_life_hours
  var good = supply.arriving[max(@start.hour + 1 - life, 0)..@start.hour].sum()
  var held = [min(@start.stock, good) * hundredths; hours_followed + 1]
  for hour in @start.hour..hours_followed {
    good += supply.arriving[hour]
    if hour + 1 >= life { good -= supply.arriving[hour + 1 - life] }
    unsold = max(held[hour] + supply.arriving[hour] * hundredths - @wanted(week, hour), 0)
    held[hour + 1] = min(unsold, good * hundredths)
  }

  held
}

// The most that any replay has before an hour's deliveries, rounded up to whole units.
pub fn Forecast.on_shelf(self, supply: Supply, hour: Int) -> Int {
  var most = 0
  for week in @weeks { most = max(most, @follow(supply, week)[hour]) }

  most.ceil_div(hundredths)
}
