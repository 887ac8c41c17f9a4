// Works out how full a shelf can get when the same deliveries come week after week. The oldest
// units are the first to be sold and the first to expire, so what's on the shelf is always the
// newest of what came, and one number describes it. That's in hundredths of a unit, as demand is.
import ./missed { hundredths }
import ./sheet { Units, hours_in_day }

pub const hours_in_week = 7 * hours_in_day

// Hours are counted from Monday's first delivery.
pub type WeekHour = Int where 0 <= it < hours_in_week
pub type Demand = [Int; hours_in_week]
pub data Delivery { hour: WeekHour, units: Units }

// Returns the most that each delivery ever finds on a shelf that starts empty, if each week has the
// demand of any of `weeks`. It's rounded up to whole units.
pub fn most_on_shelf(deliveries: [Delivery], life: Int, weeks: [Demand]) -> List<Int> {
  require 1 <= life <= hours_in_week

  supply = Supply(deliveries, life)

  // No week ends above this unless it began above it, so no mix of weeks does either.
  var fullest_monday = 0
  for demand in weeks {
    fullest_monday = max(fullest_monday, supply.settles_at(demand))
  }

  var most = List.filled(deliveries.size, 0)
  for demand in weeks {
    held = supply.follow(demand, fullest_monday)
    for at, delivery in deliveries {
      most[at] = max(most[at], held[delivery.hour].ceil_div(hundredths))
    }
  }

  most
}

// For each hour, what comes as it starts, and how much of all that has come is still good as it
// ends.
data Supply { arriving: [Int; hours_in_week], unexpired: [Int; hours_in_week] }

fn Supply.new(deliveries: [Delivery], life: Int) -> Supply {
  var arriving = [0; hours_in_week], unexpired = [0; hours_in_week]
  for delivery in deliveries {
    amount = delivery.units * hundredths
    arriving[delivery.hour] += amount
    for age in 0..life - 1 { unexpired[(delivery.hour + age) % hours_in_week] += amount }
  }

  Supply { arriving, unexpired }
}

// Returns what's on the shelf before each hour of a week, and then what the week leaves.
fn Supply.follow(self, demand: Demand, opening: Int) -> [Int; hours_in_week + 1] {
  var held = [opening; hours_in_week + 1]
  for hour in 0..hours_in_week {
    unsold = max(held[hour] + @arriving[hour] - demand[hour], 0)
    held[hour + 1] = min(unsold, @unexpired[hour])
  }

  held
}

// What Monday finds in the end, if this week keeps coming. If more is delivered than is wanted, the
// stock grows until expiry holds it back, and it's then as if nothing had been sold before this
// week. Otherwise it never grows past what the first week leaves.
fn Supply.settles_at(self, demand: Demand) -> Int {
  opening = if @arriving.sum() > demand.sum() { @unexpired[hours_in_week - 1] } else { 0 }
  @follow(demand, opening)[hours_in_week]
}
