// Turns an item's closed days into the demand that its orders are replayed against.
import time
import ./calendar { Day, Weekday, days_in_week, weekday_of }
import ./figures { Assessed }
import ./missed { Hourly }
import ./pattern { Likeness }
import ./stock { Demand, hours_in_week }
import ./tally { Slot, hours_in_day }

// ## What's replayed

// The days that are like a weekday, and whose demand is known.
spec fn usable(days: [Assessed], weekday: Weekday, likeness: Likeness) -> [Assessed] {
  days.filter(
    day => day.guides_orders() and pattern.weekdays_are_alike(weekday, day.weekday(), likeness)
  )
}

pub spec fn source_for(days: [Assessed], weekday: Weekday) -> Likeness {
  if usable(days, weekday, :same_weekday).size > 0 { return :same_weekday }
  if usable(days, weekday, :same_kind_of_day).size > 0 { :same_kind_of_day } else { :any_day }
}

// `count` weeks are just enough to hold each weekday's days, with the gaps between them.
spec fn just_hold(days: [Assessed], count: Int) -> Bool {
  count >= 1
    and (every day in days {
      every other in days { weeks_to_hold(day, other) <= count }
    })
    and any day in days {
      any other in days { weeks_to_hold(day, other) == count }
    }
}

// Calendar weeks are dealt out to the replayed ones in turn. So the two part weeks at the ends of a
// period make up one whole week.
spec fn turn_of(day: Assessed, days: [Assessed], count: Int) -> Int {
  require count >= 1, days.size > 0

  calendar.weeks_between(days[0].record.day, day.record.day).floor_mod(count)
}

// A weekday that has no day in this week uses one of its others again. If it has none at all, an
// average stands in for them.
spec fn replayed(days: [Assessed], count: Int, turn: Int, weekday: Weekday, slot: Slot) -> Int {
  require 0 <= turn < count

  own = usable(days, weekday, :same_weekday)
  if own.size > 0 {
    at = own.find_where(day => turn_of(day, days, count) == turn) else (turn % own.size)
    return own[at].wanted(slot)
  }

  similar = usable(days, weekday, source_for(days, weekday))
  similar.sum(day => day.wanted(slot)).ceil_div(max(similar.size, 1))
}

spec fn are_turns(demands: [Hourly], days: [Assessed], count: Int, weekday: Weekday) -> Bool {
  demands.size == count and every turn, demand in demands {
    every slot in 0..hours_in_day { demand[slot] == replayed(days, count, turn, weekday, slot) }
  }
}

spec fn demand_on(week: Demand, weekday: Weekday, slot: Slot) -> Int {
  week[weekday.days_after_monday() * 24 + slot]
}

pub spec fn are_replays(weeks: [Demand], days: [Assessed]) -> Bool {
  just_hold(days, weeks.size) and every turn, week in weeks {
    every weekday: Weekday {
      every slot in 0..hours_in_day {
        demand_on(week, weekday, slot) == replayed(days, weeks.size, turn, weekday, slot)
      }
    }
  }
}

// No usable day is left out, and its empty hours come back as hours with demand.
pub proof fn every_day_is_replayed(weeks: [Demand], days: [Assessed], day: Assessed) {
  require are_replays(weeks, days), has_no_date_twice(days)
  require days.has(day), day.guides_orders()
  claim any week in weeks {
    every slot in 0..hours_in_day {
      wanted = demand_on(week, day.weekday(), slot)
      wanted == day.wanted(slot) and (wanted > 0 or day.record.tally.on_offer(slot) > 0)
    }
  }

  comes_in_its_turn(weeks, days, day)
}

proof fn comes_in_its_turn(weeks: [Demand], days: [Assessed], day: Assessed) {
  require are_replays(weeks, days), has_no_date_twice(days)
  require days.has(day), day.guides_orders()
  claim every slot in 0..hours_in_day {
    demand_on(weeks[turn_of(day, days, weeks.size)], day.weekday(), slot) == day.wanted(slot)
  }

  (count, weekday) = (weeks.size, day.weekday())
  (own, turn) = (usable(days, weekday, :same_weekday), turn_of(day, days, count))
  if own.find_where(other => turn_of(other, days, count) == turn) is some(at) {
    prove days.has(own[at])
    turns_differ(days, count, day, own[at])
    prove every slot in 0..hours_in_day {
      replayed(days, count, turn, weekday, slot) == day.wanted(slot)
    }
  }
}

proof fn turns_differ(days: [Assessed], count: Int, day: Assessed, other: Assessed) {
  require count >= 1, days.size > 0
  require 1 <= max(weeks_to_hold(day, other), weeks_to_hold(other, day)) <= count
  require turn_of(day, days, count) == turn_of(other, days, count)
  claim time.days_between(day.record.day, other.record.day) == 0

  first = days[0].record.day
  same_remainder(
    calendar.weeks_between(first, day.record.day),
    calendar.weeks_between(first, other.record.day),
    count,
  )
}

proof fn same_remainder(a: Int, b: Int, count: Int) {
  require -count < a - b < count, a.floor_mod(count) == b.floor_mod(count)
  claim a == b
}

spec fn has_no_date_twice(days: [Assessed]) -> Bool {
  every day in days {
    every other in days {
      day == other or time.days_between(day.record.day, other.record.day) != 0
    }
  }
}

// They fall between the same Monday and Sunday.
spec fn share_a_week(day: Day, other: Day) -> Bool {
  time.days_between(day, other)
    == weekday_of(other).days_after_monday() - weekday_of(day).days_after_monday()
}

// The days of one calendar week are replayed together. So orders that fit the replayed weeks also
// fit the weeks as they really came.
pub proof fn every_week_is_replayed(weeks: [Demand], days: [Assessed], day: Assessed) {
  require are_replays(weeks, days), has_no_date_twice(days), days.has(day)
  claim any week in weeks {
    every other in days {
      if other.guides_orders() and share_a_week(day.record.day, other.record.day) {
        every slot in 0..hours_in_day {
          demand_on(week, other.weekday(), slot) == other.wanted(slot)
        }
      }
    }
  }

  turn = turn_of(day, days, weeks.size)
  prove every other in days {
    if other.guides_orders() and share_a_week(day.record.day, other.record.day) {
      every slot in 0..hours_in_day {
        demand_on(weeks[turn], other.weekday(), slot) == other.wanted(slot)
      }
    }
  } by {
    if other.guides_orders() and share_a_week(day.record.day, other.record.day) {
      comes_in_its_turn(weeks, days, other)
    }
  }
}

// An average doesn't round an empty hour's demand away.
pub proof fn averages_keep_empty_hours(
  days: [Assessed],
  count: Int,
  turn: Int,
  weekday: Weekday,
  slot: Slot,
) {
  require 0 <= turn < count
  require source_for(days, weekday) != :same_weekday
  require any day in usable(days, weekday, source_for(days, weekday)) {
    day.record.tally.on_offer(slot) == 0
  }

  claim replayed(days, count, turn, weekday, slot) > 0

  // Without this step, the proof takes a long search.
  someone_wanted(usable(days, weekday, source_for(days, weekday)), slot)
}

proof fn someone_wanted(days: [Assessed], slot: Slot) {
  require every day in days { day.guides_orders() }
  require any day in days { day.record.tally.on_offer(slot) == 0 }
  claim days.sum(day => day.wanted(slot)) > 0

  // Nobody wants less than nothing, so one day's demand is enough.
  prove every day in days {
    day.wanted(slot) >= if day.record.tally.on_offer(slot) == 0 { 1 } else { 0 }
  }
}

// ## Working it out

// The replayed weeks, and for each weekday from Monday, which days its demand comes from.
pub data Past { weeks: List<Demand>, sources: List<Likeness> }

// Returns none if no day's demand is known.
pub fn Past.of(days: [Assessed]) -> Past? {
  claim (result is none) == every day in days { not day.guides_orders() }
  claim if result is some(past) {
    past.sources.size == days_in_week and every weekday: Weekday {
      past.sources[weekday.days_after_monday()] == source_for(days, weekday)
    }
  }

  claim if result is some(past) { are_replays(past.weeks, days) }

  count = count_weeks(days)
  var by_weekday: [List<Hourly>; days_in_week] = [[], [], [], [], [], [], []]
  var sources = List<Likeness>()
  for weekday in Weekday.all {
    (likeness, demands) = try past_demand(days, count, weekday)
    by_weekday[Int(weekday)] = demands
    sources.push(likeness)
  }

  Past { weeks: joined_into_weeks(by_weekday), sources }
}

// Each week has one of each weekday's past days, taken in order.
fn joined_into_weeks(by_weekday: [List<Hourly>; days_in_week]) -> List<Demand> {
  require every days in by_weekday { days.size == by_weekday[0].size }
  claim result.size == by_weekday[0].size
  claim every number, week in result {
    every weekday: Weekday {
      every slot in 0..hours_in_day {
        demand_on(week, weekday, slot) == by_weekday[weekday.days_after_monday()][number][slot]
      }
    }
  }

  List.filled_by(by_weekday[0].size, week => {
    var demand = [0; hours_in_week]
    for weekday in Weekday.all {
      for slot, wanted in by_weekday[Int(weekday)][week] {
        demand[weekday.first_hour() + slot] = wanted
      }
    }

    demand
  })
}

// The weeks from one usable day to another of its weekday, counting both. It's 0 for other days.
fn weeks_to_hold(day: Assessed, other: Assessed) -> Int {
  if not day.guides_orders() or not other.guides_orders() { return 0 }
  if day.weekday() != other.weekday() { return 0 }
  calendar.weeks_between(day.record.day, other.record.day) + 1
}

fn count_weeks(days: [Assessed]) -> Int {
  claim result >= 1
  claim if any day in days { day.guides_orders() } { just_hold(days, result) }

  var count = 1
  for day in days {
    for other in days { count = max(count, weeks_to_hold(day, other)) }
  }

  count
}

// A weekday's demand in each of `count` weeks. If it has no days, the average of the most similar
// ones stands in for them.
fn past_demand(days: [Assessed], count: Int, weekday: Weekday) -> (Likeness, List<Hourly>)? {
  require count >= 1
  claim (result is none) == every day in days { not day.guides_orders() }
  claim if result is some((likeness, demands)) {
    likeness == source_for(days, weekday) and are_turns(demands, days, count, weekday)
  }

  for likeness in Likeness.all {
    demands = demands_like(days, weekday, likeness)
    if demands.is_empty() { continue }
    if likeness == :same_weekday { return (likeness, dealt_out(days, count, weekday)) }
    return (likeness, List.filled(count, average(demands)))
  }

  none
}

// Puts each of a weekday's own days in the week that it belongs to.
fn dealt_out(days: [Assessed], count: Int, weekday: Weekday) -> List<Hourly> {
  require count >= 1
  proved require usable(days, weekday, :same_weekday).size > 0
  claim are_turns(result, days, count, weekday)

  own = days.filter(day => day.guides_orders() and day.weekday() == weekday)
  prove own == usable(days, weekday, :same_weekday)  // These are the days that `replayed` uses.
  turns =
    own.map(day => calendar.weeks_between(days[0].record.day, day.record.day).floor_mod(count))
  var demands = List<Hourly>()
  for turn in 0..count {
    invariant demands.size == turn and every done, demand in demands {
      every slot in 0..hours_in_day { demand[slot] == replayed(days, count, done, weekday, slot) }
    }

    prove every number, day in own { turns[number] == turn_of(day, days, count) }
    spec found = own.find_where(day => turn_of(day, days, count) == turn)
    prove if found is some(first) {
      turns[first] == turn and every earlier in 0..first { turns[earlier] != turn }
    } else {
      every other in turns { other != turn }
    }

    at = turns.find(turn) else (turn % own.size)
    demands.push(own[at].demand() else panic("it guides the orders"))
  }

  demands
}

fn demands_like(days: [Assessed], weekday: Weekday, likeness: Likeness) -> List<Hourly> {
  claim result.size == usable(days, weekday, likeness).size
  claim every at, day in usable(days, weekday, likeness) {
    every slot in 0..hours_in_day { result[at][slot] == day.wanted(slot) }
  }

  var demands = List<Hourly>()
  for done, day in days {
    invariant demands.size == usable(days[..done], weekday, likeness).size
    invariant every at, earlier in usable(days[..done], weekday, likeness) {
      every slot in 0..hours_in_day { demands[at][slot] == earlier.wanted(slot) }
    }

    if not pattern.weekdays_match(weekday, day.weekday(), likeness) { continue }
    if day.demand() is some(wanted) { demands.push(wanted) }
  }

  demands
}

fn average(demands: [Hourly]) -> Hourly {
  require not demands.is_empty()
  claim every slot in 0..hours_in_day {
    result[slot] == demands.sum(demand => demand[slot]).ceil_div(demands.size)
  }

  var mean = [0; hours_in_day]
  for slot in 0..hours_in_day {
    mean[slot] = demands.sum(demand => demand[slot]).ceil_div(demands.size)
  }

  mean
}
