// Estimates the sales that an empty shelf lost.
import json { Json }
import ./pattern { Likeness, Pattern, StockedDays }
import ./record { Record }
import ./sheet { Sheet, Units, hours_in_day }

// Estimates are counted in hundredths of a unit, so that a quiet night still adds up.
pub const hundredths = 100

pub type Hourly = [Int; hours_in_day]

// What an estimate rests on. `own_rate` is rough, since it knows nothing of the time of day.
pub type Basis = no_sellout | same_weekday | same_kind_of_day | any_day | own_rate
pub Basis is Json

pub data Estimate { basis: Basis, missed: Hourly }

// Returns none if there's nothing to go on: no pattern, and no stock all day. That isn't a zero.
pub fn estimate(record: Record, stocked_days: StockedDays) -> Estimate? {
  claim if result is some(found) { is_fair(record.sheet, found.missed) }
  claim if result is none {
    every slot in 0..hours_in_day { record.sheet.shelf(slot) == :empty }
  }

  // An empty shelf never makes a day look slow.
  claim if stocked_days.pattern_for(record.day) is some(usual) and kept_pace(record.sheet, usual) {
    result is some(found) and every slot in 0..hours_in_day {
      if record.sheet.shelf(slot) == :empty {
        found.missed[slot] * usual.days >= usual.sold[slot] * hundredths
      }
    }
  }

  if not record.sheet.has_sellout() {
    return Estimate { basis: :no_sellout, missed: [0; hours_in_day] }
  }

  if stocked_days.pattern_for(record.day) is some(usual) {
    missed = shortfall(record.sheet, demand_by_pattern(record.sheet, usual))
    return Estimate { basis: basis_of(usual.likeness), missed }
  }

  rate = try own_rate(record.sheet)
  Estimate { basis: :own_rate, missed: shortfall(record.sheet, [rate; hours_in_day]) }
}

// Every hour with an empty shelf missed something, and no hour with stock to spare did.
pub spec fn is_fair(day: Sheet, missed: Hourly) -> Bool {
  every slot in 0..hours_in_day {
    missed[slot] >= 0
      and (if day.on_offer(slot) == 0 { missed[slot] > 0 })
      and (if day.hours[slot].sold < day.on_offer(slot) { missed[slot] == 0 })
  }
}

// The day sold at least as much as usual in each hour that had stock.
pub spec fn kept_pace(day: Sheet, usual: Pattern) -> Bool {
  every slot in 0..hours_in_day {
    if day.shelf(slot) == :stocked { day.hours[slot].sold * usual.days >= usual.sold[slot] }
  }
}

table basis_of(likeness: Likeness) -> Basis {
  :same_weekday     => :same_weekday
  :same_kind_of_day => :same_kind_of_day
  :any_day          => :any_day
}

// The part of each hour's expected demand that the shelf couldn't meet.
fn shortfall(day: Sheet, demand: Hourly) -> Hourly {
  claim is_fair(day, result)
  claim every slot in 0..hours_in_day {
    if day.shelf(slot) != :stocked {
      result[slot] + day.hours[slot].sold * hundredths >= demand[slot]
    }
  }

  var missed = [0; hours_in_day]
  for slot in 0..hours_in_day {
    missed[slot] = match day.shelf(slot) {
      :stocked => 0
      :ran_out => turned_away(demand[slot], day.hours[slot].sold)

      // A few similar days with no sale in this hour don't show that nobody ever comes.
      :empty => max(demand[slot], 1)
    }
  }

  missed
}

// How many more came in an hour that ran out, in hundredths. It isn't just `demand` less `sold`,
// since customers come at random, and running out shows that this hour was one of the busier ones.
// For Poisson arrivals the answer is close to the m for which m × (m + sold + 1 - demand) = demand.
fn turned_away(demand: Int, sold: Units) -> Int {
  require demand >= 0
  claim result >= 0 and result >= demand - sold * hundredths

  gap = (sold + 1) * hundredths - demand
  ((gap * gap + 4 * demand * hundredths).isqrt() - gap) / 2
}

// The usual demand in each hour, scaled by how busy this day was while it had stock.
fn demand_by_pattern(day: Sheet, usual: Pattern) -> Hourly {
  claim if kept_pace(day, usual) {
    every slot in 0..hours_in_day { result[slot] * usual.days >= usual.sold[slot] * hundredths }
  }

  // Both sides start with a quarter of a usual day, so that an hour or two can't swing the scale.
  var seen = usual.sold.sum(), expected = usual.sold.sum()
  for slot in 0..hours_in_day {
    invariant expected >= 1 and (if kept_pace(day, usual) { seen >= expected })

    if day.shelf(slot) == :stocked {
      seen += 4 * day.hours[slot].sold * usual.days
      expected += 4 * usual.sold[slot]
    }
  }

  var demand = [0; hours_in_day]
  for slot in 0..hours_in_day {
    invariant if seen >= expected {
      every done in 0..slot { demand[done] * usual.days >= usual.sold[done] * hundredths }
    }

    demand[slot] = scaled_average(usual.sold[slot], usual.days, seen, expected)
  }

  demand
}

// Returns `units / days * seen / expected` in hundredths, rounded up.
fn scaled_average(units: Int, days: Int, seen: Int, expected: Int) -> Int {
  require units >= 0, days >= 1, expected >= 1
  claim if seen >= expected { result * days >= units * hundredths }

  (units * hundredths * seen).ceil_div(days * expected)
}

// The day's sales for each hour in which it had anything to sell, or none if it never did.
fn own_rate(day: Sheet) -> Int? {
  claim (result is none) == every slot in 0..hours_in_day { day.shelf(slot) == :empty }

  var hours_on_sale = 0
  for slot in 0..hours_in_day {
    if day.shelf(slot) != :empty { hours_on_sale += 1 }
  }

  if hours_on_sale == 0 { return none }
  (day.hours.sum(hour => hour.sold) * hundredths).ceil_div(hours_on_sale)
}
