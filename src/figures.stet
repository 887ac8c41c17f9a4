// Adds up waste and missed sales, in units and in yen.
import json { Json }
import time
import ./calendar { Period, Weekday, Window }
import ./missed { Estimate, Hourly, hundredths }
import ./pattern { StockedDays }
import ./record { Record }
import ./tally { Hour, Slot, hours_in_day }

// A closed day, and what it missed if that's known.
pub type Assessed { pub readonly record: Record, pub readonly estimate: Estimate? }
  claim @record.is_closed
  claim if @estimate is some(found) {
    missed.is_fair(@record.tally, found.missed)
  } else {
    @record.tally.was_bare()
  }

// `history` has one item's days in the period, and those around it that may be similar to them.
pub fn assess(history: [Record], period: Period) -> List<Assessed> {
  claim result.map(day => day.record)
    == history.filter(record => record.is_closed and period.from <= record.day <= period.to)
  claim every day in result {
    day.estimate == missed.estimate(day.record, StockedDays.among(history), history)
  }

  // Every empty hour shows missed sales, if any closed day within four weeks wasn't bare.
  claim every day in result {
    if any other in history {
      other.is_closed
        and -28 <= time.days_between(day.record.day, other.day) <= 28
        and not other.tally.was_bare()
    } {
      day.estimate is some(found) and every slot in 0..hours_in_day {
        if day.record.tally.on_offer(slot) == 0 { found.missed[slot] > 0 }
      }
    }
  }

  // The days that are left out of suggestions are just the bare ones that have no pattern.
  claim every day in result {
    day.guides_orders()
      == (not day.record.tally.was_bare()
        or StockedDays.among(history).closest(day.record.day) is not none)
  }

  stocked_days = StockedDays.among(history)
  history
    .filter(record => record.is_closed and period.has(record.day))
    .map(record => Assessed { record, estimate: missed.estimate(record, stocked_days, history) })
}

pub fn count_open(history: [Record], period: Period) -> Int {
  claim result
    == history.count(record => not record.is_closed and period.from <= record.day <= period.to)

  history.count(record => not record.is_closed and period.has(record.day))
}

pub fn Assessed.weekday(self) -> Weekday {
  claim result.days_after_monday() == @record.day.weekday() - 1

  calendar.weekday_of(@record.day)
}

// What customers wanted in an hour, in hundredths, whether or not they got it.
pub spec fn Assessed.wanted(self, slot: Slot) -> Int {
  @record.tally.hours[slot].sold * 100
    + if @estimate is some(found) { found.missed[slot] } else { 0 }
}

// A bare day's rough estimate is only other days' sales, so it tells the orders nothing new.
pub fn Assessed.guides_orders(self) -> Bool {
  @estimate is some(found) and found.basis != :nearby_rate
}

pub fn Assessed.demand(self) -> Hourly? {
  claim (result is not none) == @guides_orders()
  claim if result is some(wanted) {
    every slot in 0..hours_in_day { wanted[slot] == @wanted(slot) }
  }

  if not @guides_orders() { return none }
  var wanted = (try @estimate).missed
  for slot in 0..hours_in_day { wanted[slot] += @record.tally.hours[slot].sold * hundredths }
  wanted
}

pub type Estimated = Decimal(2)

// Totals over some days. `rough_days` and `unestimated_days` are among the `sellout_days`, and the
// second kind adds nothing to what's missed, though it surely missed something.
pub data Figures is Json {
  days: Int = 0,
  sellout_days: Int = 0,
  rough_days: Int = 0,
  unestimated_days: Int = 0,
  empty_hours: Int = 0,
  delivered: Int = 0,
  sold: Int = 0,
  discounted: Int = 0,
  discarded: Int = 0,
  missed: Estimated = 0,
  sales_yen: Int = 0,
  missed_sales_yen: Estimated = 0,
  waste_yen: Int = 0,
  discount_yen: Int = 0,
  missed_margin_yen: Estimated = 0,
  loss_yen: Estimated = 0,  // The three above, together.
}

// ## What the totals have to be

spec fn Assessed.total(self, window: Window, column: fn(Hour) -> Int) -> Int {
  @record.tally.hours[window.from..window.until].sum(column)
}

spec fn Assessed.sold_out(self, window: Window) -> Bool {
  any slot in window.from..window.until { not @record.tally.had_spare(slot) }
}

spec fn Assessed.empty_hours(self, window: Window) -> Int {
  range_list(window.from, window.until).count(slot => @record.tally.on_offer(slot) == 0)
}

spec fn Assessed.missed(self, window: Window) -> Int {
  if @estimate is some(found) { found.missed[window.from..window.until].sum() } else { 0 }
}

// Each figure has grown by just what happened on these days, in the window's hours.
pub spec fn Figures.grew_by(self, before: Figures, days: [Assessed], window: Window) -> Bool {
  @days - before.days == days.size
    and @sellout_days - before.sellout_days == days.count(day => day.sold_out(window))
    and @rough_days - before.rough_days == days.count(
      day => day.sold_out(window) and day.estimate?.basis is some(:own_rate | :nearby_rate)
    )
    and @unestimated_days - before.unestimated_days
      == days.count(day => day.sold_out(window) and day.estimate is none)
    and @empty_hours - before.empty_hours == days.sum(day => day.empty_hours(window))
    and @delivered - before.delivered == days.sum(day => day.total(window, hour => hour.delivered))
    and @sold - before.sold == days.sum(day => day.total(window, hour => hour.sold))
    and @discounted - before.discounted
      == days.sum(day => day.total(window, hour => hour.discounted))
    and @discarded - before.discarded == days.sum(day => day.total(window, hour => hour.discarded))
    and @missed.units - before.missed.units == days.sum(day => day.missed(window))
    and @sales_yen - before.sales_yen == days.sum(
      day => day.total(window, hour => hour.sold) * day.record.price
        - day.total(window, hour => hour.discount_yen)
    )
    and @missed_sales_yen.units - before.missed_sales_yen.units
      == days.sum(day => day.missed(window) * day.record.price)
    and @waste_yen - before.waste_yen
      == days.sum(day => day.total(window, hour => hour.discarded) * day.record.cost)
    and @discount_yen - before.discount_yen
      == days.sum(day => day.total(window, hour => hour.discount_yen))
    and @missed_margin_yen.units - before.missed_margin_yen.units
      == days.sum(day => day.missed(window) * (day.record.price - day.record.cost))
    and @loss_yen.units == (@waste_yen + @discount_yen) * 100 + @missed_margin_yen.units
}

// Every empty hour adds to what's missed, unless its day is counted as unestimated.
pub spec fn Figures.owns_up(self, window: Window) -> Bool {
  @missed.units >= @empty_hours - @unestimated_days * (window.until - window.from)
}

proof fn empty_hours_are_missed(day: Assessed, from: Int, until: Int) {
  require 0 <= from <= until <= hours_in_day
  claim range_list(from, until).count(slot => day.record.tally.on_offer(slot) == 0)
    <= if day.estimate is some(found) { found.missed[from..until].sum() } else { until - from }

  if from < until { empty_hours_are_missed(day, from, until - 1) }
}

// ## Adding up

pub fn Figures.add(edit self, days: [Assessed], window: Window) {
  claim @grew_by(old self, days, window)
  claim if (old self).owns_up(window) { @owns_up(window) }

  @add_up_loss()
  for done, day in days {
    invariant @grew_by(old self, days[..done], window)
    invariant if (old self).owns_up(window) { @owns_up(window) }

    @add_day(day, window)
  }
}

fn Figures.add_up_loss(edit self) {
  @loss_yen = Estimated.units((@waste_yen + @discount_yen) * hundredths) + @missed_margin_yen
}

fn Figures.add_day(edit self, day: Assessed, window: Window) {
  claim @grew_by(old self, [day], window)
  claim if (old self).owns_up(window) { @owns_up(window) }

  Record { price, cost, tally: balanced, .. } = day.record
  var has_sellout = false
  for slot in window.from..window.until {
    spec done = balanced.hours[window.from..slot]

    invariant has_sellout == any hour in window.from..slot { not balanced.had_spare(hour) }
    invariant @empty_hours - old @empty_hours
      == range_list(window.from, slot).count(hour => balanced.on_offer(hour) == 0)
    invariant @delivered - old @delivered == done.sum(hour => hour.delivered)
    invariant @sold - old @sold == done.sum(hour => hour.sold)
    invariant @discounted - old @discounted == done.sum(hour => hour.discounted)
    invariant @discarded - old @discarded == done.sum(hour => hour.discarded)
    invariant @discount_yen - old @discount_yen == done.sum(hour => hour.discount_yen)
    invariant @sales_yen - old @sales_yen
      == (@sold - old @sold) * price - (@discount_yen - old @discount_yen)
    invariant @waste_yen - old @waste_yen == (@discarded - old @discarded) * cost

    (hour, shelf) = (balanced.hours[slot], balanced.shelf(slot))
    if shelf != :stocked { has_sellout = true }
    if shelf == :empty { @empty_hours += 1 }
    @delivered += hour.delivered
    @sold += hour.sold
    @discounted += hour.discounted
    @discarded += hour.discarded
    @sales_yen += hour.sold * price - hour.discount_yen
    @waste_yen += hour.discarded * cost
    @discount_yen += hour.discount_yen
  }

  // Hours with stock to spare missed nothing.
  prove if not has_sellout { day.missed(window) == 0 and day.empty_hours(window) == 0 }
  proof empty_hours_are_missed(day, window.from, window.until)
  @days += 1
  if has_sellout { @add_sellout(day, window) }
  @add_up_loss()
}

fn Figures.add_sellout(edit self, day: Assessed, window: Window) {
  @sellout_days += 1
  found = day.estimate else {
    @unestimated_days += 1
    return
  }

  if found.basis is :own_rate | :nearby_rate { @rough_days += 1 }
  units = Estimated.units(found.missed[window.from..window.until].sum())
  @missed += units
  @missed_sales_yen += units * day.record.price
  @missed_margin_yen += units * (day.record.price - day.record.cost)
}
