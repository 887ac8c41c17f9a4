// Turns an item's closed days into the demand that its orders are replayed against.
import time
import ./calendar { Day }
import ./figures { Assessed }
import ./missed { Hourly }
import ./orders { days_in_week }
import ./pattern { Likeness }
import ./sheet { Slot, hours_in_day }
import ./stock { Demand }

// ## What's replayed
// A weekday here is a number from 0, for Monday.

// The days that are like a weekday, and whose demand is known.
spec fn usable(days: [Assessed], weekday: Int, likeness: Likeness) -> [Assessed] {
  days.filter(
    day => day.estimate is not none
      and pattern.weekdays_are_alike(weekday + 1, day.record.day.weekday(), likeness)
  )
}

pub spec fn source_for(days: [Assessed], weekday: Int) -> Likeness {
  if usable(days, weekday, :same_weekday).size > 0 { return :same_weekday }
  if usable(days, weekday, :same_kind_of_day).size > 0 { :same_kind_of_day } else { :any_day }
}

// A weekday's own days are replayed one by one. If it has none, one average stands in for them.
spec fn turns_of(days: [Assessed], weekday: Int) -> Int {
  max(usable(days, weekday, :same_weekday).size, 1)
}

spec fn replayed(days: [Assessed], weekday: Int, turn: Int, slot: Slot) -> Int {
  if usable(days, weekday, :same_weekday).get(turn) is some(day) { return day.wanted(slot) }
  similar = usable(days, weekday, source_for(days, weekday))
  similar.sum(day => day.wanted(slot)).ceil_div(max(similar.size, 1))
}

spec fn are_turns(demands: [Hourly], days: [Assessed], weekday: Int) -> Bool {
  demands.size == turns_of(days, weekday) and every turn, demand in demands {
    every slot in 0..hours_in_day { demand[slot] == replayed(days, weekday, turn, slot) }
  }
}

// There are as many weeks as it takes to give every day its turn.
pub spec fn are_replays(weeks: [Demand], days: [Assessed]) -> Bool {
  (any weekday in 0..days_in_week { turns_of(days, weekday) == weeks.size })
    and (every weekday in 0..days_in_week { turns_of(days, weekday) <= weeks.size })
    and every number, week in weeks {
      every weekday in 0..days_in_week {
        every slot in 0..hours_in_day {
          week[weekday * 24 + slot]
            == replayed(days, weekday, number % turns_of(days, weekday), slot)
        }
      }
    }
}

// No day is left out, and its empty hours come back as hours with demand.
pub proof fn every_day_is_replayed(weeks: [Demand], days: [Assessed], day: Assessed) {
  require are_replays(weeks, days), days.has(day), day.estimate is not none
  claim any week in weeks {
    every slot in 0..hours_in_day {
      wanted = week[(day.record.day.weekday() - 1) * 24 + slot]
      wanted == day.wanted(slot) and (wanted > 0 or day.record.sheet.on_offer(slot) > 0)
    }
  }

  weekday = day.record.day.weekday() - 1
  own = usable(days, weekday, :same_weekday)
  prove own.has(day)
  if own.find(day) is some(turn) {
    prove turn % turns_of(days, weekday) == turn and turn < weeks.size
    prove every slot in 0..hours_in_day { weeks[turn][weekday * 24 + slot] == day.wanted(slot) }
  }
}

spec fn has_no_date_twice(days: [Assessed]) -> Bool {
  every day in days {
    every other in days { day == other or time.days_between(day.record.day, other.record.day) != 0 }
  }
}

// They fall between the same Monday and Sunday.
spec fn share_a_week(day: Day, other: Day) -> Bool {
  time.days_between(day, other) == other.weekday() - day.weekday()
}

// The days of one calendar week are replayed together. So orders that fit the replayed weeks also
// fit the weeks as they really came.
pub proof fn every_week_is_replayed(weeks: [Demand], days: [Assessed], day: Assessed) {
  require are_replays(weeks, days), has_no_date_twice(days), days.has(day)
  claim any week in weeks {
    every other in days {
      if other.estimate is not none and share_a_week(day.record.day, other.record.day) {
        every slot in 0..hours_in_day {
          week[(other.record.day.weekday() - 1) * 24 + slot] == other.wanted(slot)
        }
      }
    }
  }
}

// Nor does an average round an empty hour's demand away.
pub proof fn averages_keep_empty_hours(days: [Assessed], weekday: Int, slot: Slot) {
  require source_for(days, weekday) != :same_weekday
  require any day in usable(days, weekday, source_for(days, weekday)) {
    day.record.sheet.on_offer(slot) == 0
  }

  claim replayed(days, weekday, 0, slot) > 0

  // Without this step, the proof takes a long search.
  someone_wanted(usable(days, weekday, source_for(days, weekday)), slot)
}

proof fn someone_wanted(days: [Assessed], slot: Slot) {
  require every day in days { day.estimate is not none }
  require any day in days { day.record.sheet.on_offer(slot) == 0 }
  claim days.sum(day => day.wanted(slot)) > 0

  // Nobody wants less than nothing, so one day's demand is enough.
  prove every day in days {
    day.wanted(slot) >= if day.record.sheet.on_offer(slot) == 0 { 1 } else { 0 }
  }
}

// ## Working it out

// For each weekday, its days' demand, and which days those are.
pub data Past { demands: [List<Hourly>; days_in_week], sources: List<Likeness> }

// Returns none if no day's demand is known.
pub fn Past.of(days: [Assessed]) -> Past? {
  claim (result is none) == every day in days { day.estimate is none }
  claim if result is some(past) {
    past.sources.size == days_in_week and every weekday in 0..days_in_week {
      past.sources[weekday] == source_for(days, weekday)
        and are_turns(past.demands[weekday], days, weekday)
    }
  }

  claim if result is some(past) { are_replays(orders.past_weeks(past.demands), days) }

  var past = Past { demands: [[], [], [], [], [], [], []], sources: [] }
  for weekday in 0..days_in_week {
    invariant past.sources.size == weekday and every done in 0..weekday {
      past.sources[done] == source_for(days, done) and are_turns(past.demands[done], days, done)
    }

    (likeness, demands) = try past_demand(days, weekday)
    past.demands[weekday] = demands
    past.sources.push(likeness)
  }

  past
}

// The demand on each past day of a weekday. If there are none, the average of the most similar
// days stands in for them.
fn past_demand(days: [Assessed], weekday: Int) -> (Likeness, List<Hourly>)? {
  claim (result is none) == every day in days { day.estimate is none }
  claim if result is some((likeness, demands)) {
    likeness == source_for(days, weekday) and are_turns(demands, days, weekday)
  }

  for likeness in Likeness.all {
    demands = demands_like(days, weekday, likeness)
    if demands.is_empty() { continue }
    return (likeness, if likeness == :same_weekday { demands } else { [average(demands)] })
  }

  none
}

fn demands_like(days: [Assessed], weekday: Int, likeness: Likeness) -> List<Hourly> {
  claim result.size == usable(days, weekday, likeness).size
  claim every at, day in usable(days, weekday, likeness) {
    every slot in 0..hours_in_day { result[at][slot] == day.wanted(slot) }
  }

  var demands = List<Hourly>()
  for done, day in days {
    invariant demands.size == usable(days[..done], weekday, likeness).size
    invariant every at, earlier in usable(days[..done], weekday, likeness) {
      every slot in 0..hours_in_day { demands[at][slot] == earlier.wanted(slot) }
    }

    if not pattern.calendar_matches(weekday + 1, day.record.day.weekday(), likeness) { continue }
    if day.demand() is some(wanted) { demands.push(wanted) }
  }

  demands
}

fn average(demands: [Hourly]) -> Hourly {
  require not demands.is_empty()
  claim every slot in 0..hours_in_day {
    result[slot] == demands.sum(demand => demand[slot]).ceil_div(demands.size)
  }

  var mean = [0; hours_in_day]
  for slot in 0..hours_in_day {
    mean[slot] = demands.sum(demand => demand[slot]).ceil_div(demands.size)
  }

  mean
}
