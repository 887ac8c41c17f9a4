// Why no run of weeks leaves more on the shelf than `most_on_shelf` says.
part of stock

spec fn Cycle.describes(self, deliveries: [Delivery], life: Int) -> Bool {
  every hour in 0..hours_in_week {
    @arriving[hour] == delivered_at(deliveries, hour)
      and @unexpired[hour] == good_after(deliveries, life, hour)
      and @unexpired[hour] >= 0
  }
}

// This is `held_after`, in terms of a Cycle.
spec fn Cycle.after(self, demand: Demand, opening: Int, hours: Int) -> Int {
  if not (1 <= hours <= hours_in_week) { return opening }
  hour = hours - 1
  min(max(@after(demand, opening, hour) + @arriving[hour] - demand[hour], 0), @unexpired[hour])
}

// From `least` up to all that can be unexpired, a week that starts at a level ends no higher.
spec fn Cycle.stays_under(self, demand: Demand, least: Int) -> Bool {
  every level in least..=@unexpired[hours_in_week - 1] {
    @after(demand, level, hours_in_week) <= level
  }
}

// A week that starts with less never has more.
proof fn less_stays_less(
  cycle: Cycle,
  deliveries: [Delivery],
  life: Int,
  demand: Demand,
  less: Int,
  more: Int,
  hours: Int,
) {
  require cycle.describes(deliveries, life), less <= more
  claim held_after(deliveries, life, demand, less, hours) <= cycle.after(demand, more, hours)

  if 1 <= hours <= hours_in_week {
    less_stays_less(cycle, deliveries, life, demand, less, more, hours - 1)
  }
}

proof fn more_stays_more(cycle: Cycle, demand: Demand, less: Int, more: Int, hours: Int) {
  require less <= more
  claim cycle.after(demand, less, hours) <= cycle.after(demand, more, hours)

  if 1 <= hours <= hours_in_week { more_stays_more(cycle, demand, less, more, hours - 1) }
}

// Opening stock only makes a difference until the shelf first runs out.
proof fn grows_by_surplus(cycle: Cycle, demand: Demand, opening: Int, hours: Int) {
  require 0 <= hours <= hours_in_week
  claim cycle.after(demand, opening, hours) <= max(
    cycle.after(demand, 0, hours),
    opening + cycle.arriving[..hours].sum() - demand[..hours].sum(),
  )

  if hours > 0 { grows_by_surplus(cycle, demand, opening, hours - 1) }
}

proof fn settles(cycle: Cycle, demand: Demand) {
  spec top = cycle.unexpired[hours_in_week - 1]
  claim cycle.stays_under(demand, cycle.after(demand, top, hours_in_week))
  claim if cycle.arriving.sum() <= demand.sum() {
    cycle.stays_under(demand, cycle.after(demand, 0, hours_in_week))
  }

  prove every level: Int {
    if level <= top {
      cycle.after(demand, level, hours_in_week) <= cycle.after(demand, top, hours_in_week)
    }
  } by {
    more_stays_more(cycle, demand, level, top, hours_in_week)
  }

  prove every level: Int {
    cycle.after(demand, level, hours_in_week)
      <= max(cycle.after(demand, 0, hours_in_week), level + cycle.arriving.sum() - demand.sum())
  } by {
    grows_by_surplus(cycle, demand, level, hours_in_week)
  }
}

// A level that no one week rises above is never passed by a run of them.
proof fn run_stays_under(
  cycle: Cycle,
  deliveries: [Delivery],
  life: Int,
  weeks: [Demand],
  level: Int,
  run: [Demand],
) {
  require cycle.describes(deliveries, life), level >= 0
  require every demand in weeks { cycle.after(demand, level, hours_in_week) <= level }
  require every week in run { weeks.has(week) }
  claim left_by(deliveries, life, run) <= level

  if run.last() is some(last) {
    before = run[..run.size - 1]
    run_stays_under(cycle, deliveries, life, weeks, level, before)
    less_stays_less(
      cycle,
      deliveries,
      life,
      last,
      left_by(deliveries, life, before),
      level,
      hours_in_week,
    )
  }
}

proof fn bounds_every_run(
  cycle: Cycle,
  deliveries: [Delivery],
  life: Int,
  weeks: [Demand],
  level: Int,
  hour: Int,
  units: Int,
) {
  require cycle.describes(deliveries, life), level >= 0
  require every demand in weeks { cycle.after(demand, level, hours_in_week) <= level }
  require every demand in weeks { cycle.after(demand, level, hour) <= units * hundredths }
  claim never_holds_more(deliveries, life, weeks, hour, units)

  prove every run: [Demand] {
    every demand in weeks {
      if every week in run { weeks.has(week) } {
        held_after(deliveries, life, demand, left_by(deliveries, life, run), hour)
          <= units * hundredths
      }
    }
  } by {
    run_stays_under(cycle, deliveries, life, weeks, level, run)
    less_stays_less(cycle, deliveries, life, demand, left_by(deliveries, life, run), level, hour)
  }
}
