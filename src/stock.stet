// Works out how full a shelf can get when the same deliveries come week after week. The oldest
// units are the first to be sold and the first to expire, so what's on the shelf is always the
// newest of what came, and one number describes it. That's in hundredths of a unit, as demand is.
part proofs/stock

import ./missed { hundredths }
import ./tally { Units, hours_in_day }

pub const hours_in_week = 7 * hours_in_day

// Hours are counted from Monday's first delivery.
pub type WeekHour = Int where 0 <= it < hours_in_week
pub type Demand = [Int; hours_in_week]
pub data Delivery { hour: WeekHour, units: Units }

// ## What happens on the shelf

spec fn delivered_at(deliveries: [Delivery], hour: Int) -> Int {
  deliveries.sum(delivery => if delivery.hour == hour { delivery.units * hundredths } else { 0 })
}

// How long ago a weekly delivery last came, as `hour` ends.
spec fn age_after(came: Int, hour: Int) -> Int {
  hour + 1 - came + if came > hour { hours_in_week } else { 0 }
}

spec fn good_after(deliveries: [Delivery], life: Int, hour: Int) -> Int {
  deliveries.sum(delivery => if age_after(delivery.hour, hour) < life {
    delivery.units * hundredths
  } else {
    0
  })
}

// What's on the shelf after some hours of a week that began with `opening`.
spec fn held_after(
  deliveries: [Delivery],
  life: Int,
  demand: Demand,
  opening: Int,
  hours: Int,
) -> Int {
  if not (1 <= hours <= hours_in_week) { return opening }
  hour = hours - 1
  on_offer = held_after(deliveries, life, demand, opening, hour) + delivered_at(deliveries, hour)
  min(max(on_offer - demand[hour], 0), good_after(deliveries, life, hour))
}

// What a run of weeks leaves on a shelf that began empty.
spec fn left_by(deliveries: [Delivery], life: Int, run: [Demand]) -> Int {
  last = run.last() else return 0
  held_after(deliveries, life, last, left_by(deliveries, life, run[..run.size - 1]), hours_in_week)
}

// However many of `weeks` come, and in whatever order, the shelf has at most `units` before `hour`.
pub spec fn never_holds_more(
  deliveries: [Delivery],
  life: Int,
  weeks: [Demand],
  hour: Int,
  units: Int,
) -> Bool {
  every run: [Demand] {
    if every week in run { weeks.has(week) } {
      every demand in weeks {
        held_after(deliveries, life, demand, left_by(deliveries, life, run), hour)
          <= units * hundredths
      }
    }
  }
}

// ## Working it out

// Returns the most that each delivery ever finds on a shelf that starts empty, if each week has the
// demand of any of `weeks`. It's rounded up to whole units.
pub fn most_on_shelf(deliveries: [Delivery], life: Int, weeks: [Demand]) -> List<Int> {
  require 1 <= life <= hours_in_week
  claim result.size == deliveries.size
  claim every at, delivery in deliveries {
    result[at] >= 0 and never_holds_more(deliveries, life, weeks, delivery.hour, result[at])
  }

  cycle = Cycle(deliveries, life)

  // No week ends above this unless it began above it, so no mix of weeks does either.
  var fullest_monday = 0
  for demand in weeks {
    fullest_monday = max(fullest_monday, cycle.settles_at(demand))
  }

  var most = List.filled(deliveries.size, 0)
  for done, demand in weeks {
    invariant every at, delivery in deliveries {
      most[at] >= 0 and every week in weeks[..done] {
        cycle.after(week, fullest_monday, delivery.hour) <= most[at] * hundredths
      }
    }

    held = cycle.follow(demand, fullest_monday)
    for at, delivery in deliveries {
      most[at] = max(most[at], held[delivery.hour].ceil_div(hundredths))
    }
  }

  prove every at, delivery in deliveries {
    never_holds_more(deliveries, life, weeks, delivery.hour, most[at])
  } by {
    bounds_every_run(cycle, deliveries, life, weeks, fullest_monday, delivery.hour, most[at])
  }

  most
}

// Returns what's sold over all of `weeks`, in hundredths, if they keep coming round in turn. As in
// `settles_at`, one round from the right start leaves what every later round would.
pub fn sold_in_a_round(deliveries: [Delivery], life: Int, weeks: [Demand]) -> Int {
  require 1 <= life <= hours_in_week

  cycle = Cycle(deliveries, life)
  has_surplus = cycle.arriving.sum() * weeks.size > weeks.sum(demand => demand.sum())
  var opening = if has_surplus { cycle.unexpired[hours_in_week - 1] } else { 0 }
  for demand in weeks { opening = cycle.follow(demand, opening)[hours_in_week] }

  var sold = 0
  for demand in weeks {
    held = cycle.follow(demand, opening)
    for hour, wanted in demand { sold += min(held[hour] + cycle.arriving[hour], wanted) }
    opening = held[hours_in_week]
  }

  sold
}

// Deliveries that come round every week. For each hour, it has what comes as that starts, and how
// much of all that has come is still good as it ends.
data Cycle { arriving: [Int; hours_in_week], unexpired: [Int; hours_in_week] }

fn Cycle.new(deliveries: [Delivery], life: Int) -> Cycle {
  require 1 <= life <= hours_in_week
  claim result.describes(deliveries, life)

  var arriving = [0; hours_in_week], unexpired = [0; hours_in_week]
  for delivery in deliveries {
    amount = delivery.units * hundredths
    arriving[delivery.hour] += amount
    spec before = unexpired
    for age in 0..life - 1 {
      invariant every hour in 0..hours_in_week {
        unexpired[hour]
          == before[hour] + if age_after(delivery.hour, hour) <= age { amount } else { 0 }
      }

      unexpired[(delivery.hour + age) % hours_in_week] += amount
    }
  }

  Cycle { arriving, unexpired }
}

// Returns what's on the shelf before each hour of a week, and then what the week leaves.
fn Cycle.follow(self, demand: Demand, opening: Int) -> [Int; hours_in_week + 1] {
  claim every hours in 0..=hours_in_week { result[hours] == @after(demand, opening, hours) }

  var held = [opening; hours_in_week + 1]
  for hour in 0..hours_in_week {
    unsold = max(held[hour] + @arriving[hour] - demand[hour], 0)
    held[hour + 1] = min(unsold, @unexpired[hour])
  }

  held
}

// What Monday finds in the end, if this week keeps coming. If more is delivered than is wanted, the
// stock grows until expiry holds it back, and it's then as if nothing had been sold before this
// week. Otherwise it never grows past what the first week leaves.
fn Cycle.settles_at(self, demand: Demand) -> Int {
  claim result <= @unexpired[hours_in_week - 1] and @stays_under(demand, result)

  proof settles(self, demand)
  opening = if @arriving.sum() > demand.sum() { @unexpired[hours_in_week - 1] } else { 0 }
  @follow(demand, opening)[hours_in_week]
}
