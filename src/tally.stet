// One item's tally for one day: what came, what went, and so what was on the shelf in each hour.
// Within an hour the delivery comes first, then the sales, and the discards last. But a truck in
// the hour before it's due may have come in its last minutes, so that hour's shelf is judged
// without it.
import json { Json }

pub const hours_in_day = 24
pub const max_units = 999
pub const max_price = 100_000

// An hour of a store's day, counted from its first delivery.
pub type Slot = Int where 0 <= it < hours_in_day

pub type Units = Int where 0 <= it <= max_units
pub type Stock = Int where it >= 0
pub type Price = Int where 0 <= it <= max_price
pub type Discount = Int where 0 <= it <= max_units * max_price

// `discounted` says how many of the units sold were marked down, and `discount_yen` by how much in
// all.
pub data Hour {
  delivered: Units = 0,
  sold: Units = 0,
  discounted: Units = 0,
  discount_yen: Discount = 0,
  discarded: Units = 0,
}

pub type Hours = [Hour; hours_in_day]

pub const blank_hours: Hours = [Hour {}; hours_in_day]

// For each hour, whether a truck that comes in it is early for the next hour's delivery.
pub type EarlyHours = [Bool; hours_in_day]

// Whether a customer could have bought one more. Only a `stocked` hour's sales show its demand.
pub type Shelf = stocked | ran_out | empty
pub Shelf is Json

// More was sold or discarded by the end of this hour than there had been.
pub data Overdrawn { slot: Slot }

// The units on the shelf once `done` has happened.
pub spec fn stock_after(opening: Int, done: [Hour]) -> Int {
  opening
    + done.sum(hour => hour.delivered)
    - done.sum(hour => hour.sold)
    - done.sum(hour => hour.discarded)
}

// `stock` has the units on the shelf before each hour, and then after the last.
pub type Tally {
  pub readonly hours: Hours,
  pub readonly stock: [Stock; hours_in_day + 1],
  pub readonly early: EarlyHours,
}
  // At every hour, what was there and delivered equals what's sold, discarded and remaining.
  claim every done in 0..=hours_in_day { @stock[done] == stock_after(@stock[0], @hours[..done]) }

pub fn Tally.new(opening: Stock, hours: Hours, early: EarlyHours) -> Tally {
  claim if succeeds {
    result.hours == hours and result.stock[0] == opening and result.early == early
  }

  claim succeeds == every done in 0..=hours_in_day { stock_after(opening, hours[..done]) >= 0 }

  var stock: [Stock; hours_in_day + 1] = [opening; hours_in_day + 1]
  for slot, hour in hours {
    invariant every done in 0..=slot { stock[done] == stock_after(opening, hours[..done]) }

    left = stock[slot] + hour.delivered - hour.sold - hour.discarded
    if left < 0 { fail Overdrawn { slot } }
    stock[slot + 1] = left
  }

  Tally { hours, stock, early }
}

pub fn Tally.opening(self) -> Stock { @stock[0] }

pub fn Tally.remaining(self) -> Stock {
  claim @opening() + @hours.sum(hour => hour.delivered)
    == @hours.sum(hour => hour.sold) + @hours.sum(hour => hour.discarded) + result

  @stock[hours_in_day]
}

// The units that customers could buy from the start of an hour. It can sell more than that, from an
// early truck.
pub spec fn Tally.on_offer(self, slot: Slot) -> Int {
  stock_after(@stock[0], @hours[..slot]) + if @early[slot] { 0 } else { @hours[slot].delivered }
}

pub fn Tally.shelf(self, slot: Slot) -> Shelf {
  claim (result == :empty) == (@on_offer(slot) == 0)
  claim (result == :stocked) == (@hours[slot].sold < @on_offer(slot))

  offered = if @early[slot] { @stock[slot] } else { @stock[slot] + @hours[slot].delivered }
  if offered == 0 { :empty } else if @hours[slot].sold >= offered { :ran_out } else { :stocked }
}

pub spec fn Tally.had_spare(self, slot: Slot) -> Bool { @hours[slot].sold < @on_offer(slot) }

// It was empty for at least 18 hours, and sold nothing in the others.
pub spec fn Tally.was_bare(self) -> Bool {
  range_list(0, hours_in_day).count(slot => @on_offer(slot) == 0) >= 18
    and every slot in 0..hours_in_day { @on_offer(slot) == 0 or @hours[slot].sold == 0 }
}

pub spec fn Tally.always_had_stock(self) -> Bool {
  every slot in 0..hours_in_day { @hours[slot].sold < @on_offer(slot) }
}

const empty_hours_in_bare_day = 18

pub fn Tally.is_bare(self) -> Bool {
  claim result == @was_bare()

  var empty_hours = 0
  for slot in 0..hours_in_day {
    if @shelf(slot) == :empty { empty_hours += 1 } else if @hours[slot].sold > 0 { return false }
  }

  empty_hours >= empty_hours_in_bare_day
}

pub fn Tally.has_sellout(self) -> Bool {
  claim result == not @always_had_stock()

  for slot in 0..hours_in_day {
    if @shelf(slot) != :stocked { return true }
  }

  false
}
