// Estimates the sales that an empty shelf lost.
import json { Json }
import time
import ./calendar { Day }
import ./pattern { Likeness, Pattern, StockedDays }
import ./record { Record }
import ./tally { Tally, Slot, Units, hours_in_day }

// Estimates are counted in hundredths of a unit, so that a quiet night still adds up.
pub const hundredths = 100

pub type Hourly = [Int; hours_in_day]

// What an estimate rests on. The two rates are rough, since they know nothing of the time of day.
pub type Basis = no_sellout | same_weekday | same_kind_of_day | any_day | own_rate | nearby_rate
pub Basis is Json

pub data Estimate { basis: Basis, missed: Hourly }

// Returns none if there's nothing to go on: there's no pattern, and this day and all the closed
// ones near it in `history` were bare. That isn't a zero.
pub fn estimate(record: Record, stocked_days: StockedDays, history: [Record]) -> Estimate? {
  claim if result is some(found) { is_fair(record.tally, found.missed) }
  claim (result is none)
    == (stocked_days.closest(record.day) is none
      and record.tally.was_bare()
      and on_sale_near(record.day, history).size == 0)

  // It rests on the closest pattern. With no pattern, it rests on the day's own rate, or on that of
  // the nearby days if it was bare.
  claim if result is some(found) {
    if record.tally.always_had_stock() {
      found.basis == :no_sellout
    } else if stocked_days.pattern_for(record.day) is some(usual) {
      found.basis.is_named_for(usual.likeness) and every slot in 0..hours_in_day {
        makes_up(record.tally, slot, found.missed[slot], scaled_usual(record.tally, usual, slot))
      }
    } else if record.tally.was_bare() {
      found.basis == :nearby_rate and any share: Int {
        is_even_share(share, on_sale_near(record.day, history)) and every slot in 0..hours_in_day {
          makes_up(record.tally, slot, found.missed[slot], share)
        }
      }
    } else {
      found.basis == :own_rate and every slot in 0..hours_in_day {
        makes_up(record.tally, slot, found.missed[slot], selling_rate(record.tally))
      }
    }
  }

  // Only a bare day that has no pattern goes by the nearby days, and it never goes by anything
  // else.
  claim if result is some(found) {
    (found.basis == :nearby_rate)
      == (record.tally.was_bare() and stocked_days.closest(record.day) is none)
  }

  // An empty shelf never makes a day look slow.
  claim if stocked_days.pattern_for(record.day) is some(usual) and kept_pace(record.tally, usual) {
    result is some(found) and every slot in 0..hours_in_day {
      if record.tally.shelf(slot) == :empty {
        (found.missed[slot] + record.tally.hours[slot].sold * hundredths) * usual.days
          >= usual.sold[slot] * hundredths
      }
    }
  }

  if not record.tally.has_sellout() {
    return Estimate { basis: :no_sellout, missed: [0; hours_in_day] }
  }

  if stocked_days.pattern_for(record.day) is some(usual) {
    missed = shortfall(record.tally, demand_by_pattern(record.tally, usual))
    return Estimate { basis: basis_of(usual.likeness), missed }
  }

  if not record.tally.is_bare() {
    rate = own_rate(record.tally)
    return Estimate { basis: :own_rate, missed: shortfall(record.tally, [rate; hours_in_day]) }
  }

  rate = try nearby_rate(record.day, history)
  Estimate { basis: :nearby_rate, missed: shortfall(record.tally, [rate; hours_in_day]) }
}

// Every hour with an empty shelf missed something, and no hour with stock to spare did.
pub spec fn is_fair(day: Tally, missed: Hourly) -> Bool {
  every slot in 0..hours_in_day {
    missed[slot] >= 0
      and (if day.on_offer(slot) == 0 { missed[slot] > 0 })
      and (if day.hours[slot].sold < day.on_offer(slot) { missed[slot] == 0 })
  }
}

// An empty hour missed all the demand that no early truck met, and one that ran out missed at least
// what it didn't sell.
spec fn makes_up(day: Tally, slot: Slot, missed: Int, demand: Int) -> Bool {
  unmet = demand - day.hours[slot].sold * 100
  if day.on_offer(slot) == 0 { return missed == max(unmet, 1) }
  day.hours[slot].sold < day.on_offer(slot) or missed >= unmet
}

// What the day sold in those of its first hours that had stock to spare, and what's usual in them.
spec fn sold_in_stock(day: Tally, hours: Int) -> Int {
  require 0 <= hours <= hours_in_day

  range_list(0, hours).sum(slot => if day.had_spare(slot) { day.hours[slot].sold } else { 0 })
}

spec fn usual_in_stock(day: Tally, usual: Pattern, hours: Int) -> Int {
  require 0 <= hours <= hours_in_day
  claim result >= 0

  range_list(0, hours).sum(slot => if day.had_spare(slot) { usual.sold[slot] } else { 0 })
}

// An hour's usual sales, scaled by how the day went while it had stock. No other hour can make the
// day look slow.
spec fn scaled_usual(day: Tally, usual: Pattern, slot: Slot) -> Int {
  seen = usual.sold.sum() + 4 * usual.days * sold_in_stock(day, hours_in_day)
  expected = usual.sold.sum() + 4 * usual_in_stock(day, usual, hours_in_day)
  (usual.sold[slot] * 100 * seen).ceil_div(usual.days * expected)
}

// The average sales of just the hours that had something to sell.
spec fn selling_rate(day: Tally) -> Int {
  hours_on_sale = range_list(0, hours_in_day).count(slot => day.on_offer(slot) != 0)
  if hours_on_sale == 0 { return 0 }
  sold = range_list(0, hours_in_day)
    .sum(slot => if day.on_offer(slot) != 0 { day.hours[slot].sold } else { 0 })
  (sold * 100).ceil_div(hours_on_sale)
}

// The closed days within four weeks that weren't bare.
spec fn on_sale_near(day: Day, history: [Record]) -> [Record] {
  history.filter(
    other => other.is_closed
      and -28 <= time.days_between(day, other.day) <= 28
      and not other.tally.was_bare()
  )
}

// `share` is the fewest hundredths an hour that cover what these days sold.
spec fn is_even_share(share: Int, days: [Record]) -> Bool {
  sold = days.sum(day => day.tally.hours.sum(hour => hour.sold))
  (share - 1) * 24 * days.size < sold * 100 <= share * 24 * days.size
}

spec fn Basis.is_named_for(self, likeness: Likeness) -> Bool {
  (self == :same_weekday) == (likeness == :same_weekday)
    and (self == :same_kind_of_day) == (likeness == :same_kind_of_day)
    and (self == :any_day) == (likeness == :any_day)
}

// The day sold at least as much as usual in each hour that had stock.
pub spec fn kept_pace(day: Tally, usual: Pattern) -> Bool {
  every slot in 0..hours_in_day {
    if day.shelf(slot) == :stocked { day.hours[slot].sold * usual.days >= usual.sold[slot] }
  }
}

table basis_of(likeness: Likeness) -> Basis {
  :same_weekday     => :same_weekday
  :same_kind_of_day => :same_kind_of_day
  :any_day          => :any_day
}

// The part of each hour's expected demand that the shelf couldn't meet.
fn shortfall(day: Tally, demand: Hourly) -> Hourly {
  claim is_fair(day, result)
  claim every slot in 0..hours_in_day { makes_up(day, slot, result[slot], demand[slot]) }

  var missed = [0; hours_in_day]
  for slot in 0..hours_in_day {
    missed[slot] = match day.shelf(slot) {
      :stocked => 0
      :ran_out => turned_away(demand[slot], day.hours[slot].sold)

      // A few similar days with no sale in this hour don't show that nobody ever comes.
      :empty => max(demand[slot] - day.hours[slot].sold * hundredths, 1)
    }
  }

  missed
}

// How many more came in an hour that ran out, in hundredths. It isn't just `demand` less `sold`,
// since customers come at random, and running out shows that this hour was one of the busier ones.
// For Poisson arrivals the answer is close to the m for which m × (m + sold + 1 - demand) = demand.
fn turned_away(demand: Int, sold: Units) -> Int {
  require demand >= 0
  claim result >= 0 and result >= demand - sold * hundredths

  gap = (sold + 1) * hundredths - demand
  ((gap * gap + 4 * demand * hundredths).isqrt() - gap) / 2
}

// The usual demand in each hour, scaled by how busy this day was while it had stock.
fn demand_by_pattern(day: Tally, usual: Pattern) -> Hourly {
  claim every slot in 0..hours_in_day { result[slot] == scaled_usual(day, usual, slot) }
  claim if kept_pace(day, usual) {
    every slot in 0..hours_in_day { result[slot] * usual.days >= usual.sold[slot] * hundredths }
  }

  // Both sides start with a quarter of a usual day, so that an hour or two can't swing the scale.
  var seen = usual.sold.sum(), expected = usual.sold.sum()
  for slot in 0..hours_in_day {
    invariant expected >= 1 and (if kept_pace(day, usual) { seen >= expected })
    invariant seen == usual.sold.sum() + 4 * usual.days * sold_in_stock(day, slot)
    invariant expected == usual.sold.sum() + 4 * usual_in_stock(day, usual, slot)

    if day.shelf(slot) == :stocked {
      seen += 4 * day.hours[slot].sold * usual.days
      expected += 4 * usual.sold[slot]
    }
  }

  var demand = [0; hours_in_day]
  for slot in 0..hours_in_day {
    demand[slot] = scaled_average(usual.sold[slot], usual.days, seen, expected)
  }

  demand
}

// Returns `units / days * seen / expected` in hundredths, rounded up.
fn scaled_average(units: Int, days: Int, seen: Int, expected: Int) -> Int {
  require units >= 0, days >= 1, expected >= 1
  claim result == (units * 100 * seen).ceil_div(days * expected)
  claim if seen >= expected { result * days >= units * hundredths }

  (units * hundredths * seen).ceil_div(days * expected)
}

// The average sales of the day's hours that weren't empty.
fn own_rate(day: Tally) -> Int {
  proved require not day.was_bare()
  claim result == selling_rate(day)

  var hours_on_sale = 0, sold = 0
  for slot in 0..hours_in_day {
    if day.shelf(slot) == :empty { continue }
    hours_on_sale += 1
    sold += day.hours[slot].sold
  }

  (sold * hundredths).ceil_div(hours_on_sale)
}

// The average sales in an hour of the closed days near this one that weren't bare, or none if
// there are no such days. They may have sold out, so they give no shape to the day.
fn nearby_rate(day: Day, history: [Record]) -> Int? {
  claim (result is none) == (on_sale_near(day, history).size == 0)
  claim if result is some(rate) { is_even_share(rate, on_sale_near(day, history)) }

  nearby = history.filter(
    other => other.is_closed
      and pattern.is_within_four_weeks(day, other.day)
      and not other.tally.is_bare()
  )

  prove nearby == on_sale_near(day, history)
  if nearby.is_empty() { return none }
  sold = nearby.sum(other => other.tally.hours.sum(hour => hour.sold))
  (sold * hundredths).ceil_div(nearby.size * hours_in_day)
}
