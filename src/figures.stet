// Adds up waste and missed sales, in units and in yen.
import json { Json }
import ./calendar { Period, Window }
import ./missed { Estimate, Hourly, hundredths }
import ./pattern { StockedDays }
import ./record { Record }
import ./sheet { hours_in_day }

// A closed day, and what it missed if that's known.
pub data Assessed { record: Record, estimate: Estimate? }

// `history` has one item's days in the period, and those around it that may be similar to them.
pub fn assess(history: [Record], period: Period) -> List<Assessed> {
  claim every day in result { day.record.is_closed and period.has(day.record.day) }

  stocked_days = StockedDays.among(history)
  history
    .filter(record => record.is_closed and period.has(record.day))
    .map(record => Assessed { record, estimate: missed.estimate(record, stocked_days) })
}

pub fn count_open(history: [Record], period: Period) -> Int {
  history.count(record => not record.is_closed and period.has(record.day))
}

// What customers wanted in each hour, in hundredths, whether or not they got it.
pub fn Assessed.demand(self) -> Hourly? {
  claim (result is none) == (@estimate is none)
  claim if result is some(wanted) and @estimate is some(found) {
    every slot in 0..hours_in_day {
      wanted[slot] == @record.sheet.hours[slot].sold * hundredths + found.missed[slot]
    }
  }

  var wanted = (try @estimate).missed
  for slot in 0..hours_in_day { wanted[slot] += @record.sheet.hours[slot].sold * hundredths }
  wanted
}

pub type Estimated = Decimal(2)

// Totals over some days. `rough_days` and `unestimated_days` are among the `sellout_days`, and the
// second kind adds nothing to what's missed, though it surely missed something.
pub data Figures is Json {
  days: Int = 0,
  sellout_days: Int = 0,
  rough_days: Int = 0,
  unestimated_days: Int = 0,
  empty_hours: Int = 0,
  delivered: Int = 0,
  sold: Int = 0,
  discounted: Int = 0,
  discarded: Int = 0,
  missed: Estimated = 0,
  sales_yen: Int = 0,
  missed_sales_yen: Estimated = 0,
  waste_yen: Int = 0,
  discount_yen: Int = 0,
  missed_margin_yen: Estimated = 0,
  loss_yen: Estimated = 0,  // The three above, together.
}

pub fn Figures.add(edit self, day: Assessed, window: Window) {
  Record { price, cost, sheet: balanced, .. } = day.record
  var has_sellout = false
  for slot in window.from..window.until {
    (hour, shelf) = (balanced.hours[slot], balanced.shelf(slot))
    if shelf != :stocked { has_sellout = true }
    if shelf == :empty { @empty_hours += 1 }
    @delivered += hour.delivered
    @sold += hour.sold
    @discounted += hour.discounted
    @discarded += hour.discarded
    @sales_yen += hour.sold * price - hour.discount_yen
    @waste_yen += hour.discarded * cost
    @discount_yen += hour.discount_yen
  }

  @days += 1
  if has_sellout { @add_sellout(day, window) }
  @loss_yen = Estimated.units((@waste_yen + @discount_yen) * hundredths) + @missed_margin_yen
}

fn Figures.add_sellout(edit self, day: Assessed, window: Window) {
  @sellout_days += 1
  found = day.estimate else {
    @unestimated_days += 1
    return
  }

  if found.basis == :own_rate { @rough_days += 1 }
  units = Estimated.units(found.missed[window.from..window.until].sum())
  @missed += units
  @missed_sales_yen += units * day.record.price
  @missed_margin_yen += units * (day.record.price - day.record.cost)
}
