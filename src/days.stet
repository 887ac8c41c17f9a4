// The routes by which clerks record an item's day.
import error
import json { Json }
import time
import server/db { Tx }
import server/http
import server/verbs { Verbs }
import ./access { AtStore, Login }
import ./calendar { Day, Schedule }
import ./items
import ./ledger
import ./record { Record }
import ./tally { Discount, Hour, Hours, Price, Tally, Shelf, Stock, Units, hours_in_day }

// An entry sets an hour's totals and doesn't add to them, so a repeat needs no key.
pub fn add_routes(edit router: http.Router<Login>) {
  router.query("GET /stores/:store/items/:item/days/:day", show_day)
  router.change("PATCH /stores/:store/items/:item/days/:day", record_day, key: :ignored)
  router.change("PUT /stores/:store/items/:item/days/:day/count", close_day, key: :ignored)
  router.change("DELETE /stores/:store/items/:item/days/:day/count", reopen_day, key: :ignored)
}

// ## Showing a day

data HourView is Json {
  hour: time.Hour,
  delivered: Int,
  sold: Int,
  discounted: Int,
  discount_yen: Int,
  discarded: Int,
  remaining: Int,
  shelf: Shelf,
}

data DayView is Json {
  day: Day,
  is_closed: Bool,
  price: Price,
  cost: Price,
  opening: Int,
  delivered: Int,
  sold: Int,
  discarded: Int,
  remaining: Int,
  hours: List<HourView>,
}

// Hours that haven't begun are left out, since nothing is known of their shelf.
fn view(schedule: Schedule, record: Record) -> DayView {
  (balanced, now) = (record.tally, Clock.now())
  var hours = List<HourView>()
  for slot, hour in balanced.hours {
    if not calendar.has_begun(schedule, record.day, slot, now) { break }
    hours.push(HourView {
      hour: calendar.clock_hour(schedule, slot),
      delivered: hour.delivered,
      sold: hour.sold,
      discounted: hour.discounted,
      discount_yen: hour.discount_yen,
      discarded: hour.discarded,
      remaining: balanced.stock[slot + 1],
      shelf: balanced.shelf(slot),
    })
  }

  DayView {
    day: record.day,
    is_closed: record.is_closed,
    price: record.price,
    cost: record.cost,
    opening: balanced.opening(),
    delivered: balanced.hours.sum(hour => hour.delivered),
    sold: balanced.hours.sum(hour => hour.sold),
    discarded: balanced.hours.sum(hour => hour.discarded),
    remaining: balanced.remaining(),
    hours,
  }
}

fn show_day(at: AtStore, edit tx: Tx, item: Int, day: Day) -> DayView {
  shown = items.find(at, edit tx, item)
  view(at.store.delivery_hours, error.found(ledger.find(at, edit tx, shown, day)))
}

// ## Recording

// Whatever is left out stays as it was.
data Entry is Json {
  hour: time.Hour,
  delivered: Units? = none,
  sold: Units? = none,
  discounted: Units? = none,
  discount_yen: Discount? = none,
  discarded: Units? = none,
}

fn Entry.applied_to(self, hour: Hour) -> Hour {
  Hour {
    delivered: @delivered else hour.delivered,
    sold: @sold else hour.sold,
    discounted: @discounted else hour.discounted,
    discount_yen: @discount_yen else hour.discount_yen,
    discarded: @discarded else hour.discarded,
  }
}

data Changes is Json { hours: List<Entry> = [], price: Price? = none, cost: Price? = none }

// Each total that the entry gives is now just that, and each that it leaves out is as it was.
spec fn Entry.turned(self, was: Hour, now: Hour) -> Bool {
  now.delivered == (@delivered else was.delivered)
    and now.sold == (@sold else was.sold)
    and now.discounted == (@discounted else was.discounted)
    and now.discount_yen == (@discount_yen else was.discount_yen)
    and now.discarded == (@discarded else was.discarded)
}

spec fn turned(entries: [Entry], schedule: Schedule, was: Hours, now: Hours) -> Bool {
  every slot in 0..hours_in_day {
    hour = (schedule[0] + slot) % 24
    (every entry in entries {
      if entry.hour == hour { entry.turned(was[slot], now[slot]) }
    }) and (now[slot] == was[slot] or any entry in entries { entry.hour == hour })
  }
}

fn Changes.applied_to(self, before: Record, schedule: Schedule, now: Moment) -> Record {
  claim if succeeds {
    turned(@hours, schedule, before.tally.hours, result.tally.hours)
  }

  claim if succeeds {
    result.day == before.day
      and result.is_closed == before.is_closed
      and result.tally.opening() == before.tally.opening()
  }

  (price, cost) = (@price else before.price, @cost else before.cost)
  if cost > price {
    fail error.bad_request("The cost can't be more than the price.")
  }

  var hours = before.tally.hours, listed = Set<Int>()
  for done, entry in @hours {
    invariant turned(@hours[..done], schedule, before.tally.hours, hours)
    invariant every earlier in @hours[..done] { listed.has(earlier.hour) }

    if listed.has(entry.hour) { fail error.bad_request("Hour {entry.hour} is listed twice.") }
    listed.add(entry.hour)
    slot = calendar.slot_of(schedule, entry.hour)
    if not calendar.has_begun(schedule, before.day, slot, now) { fail too_early() }
    hours[slot] = entry.applied_to(hours[slot])
  }

  for slot, hour in hours {
    if hour.discounted > hour.sold or hour.discount_yen > hour.discounted * price {
      fail error.conflict(
        "Hour {calendar.clock_hour(schedule, slot)} has more discounted than was sold.",
        code: "discount_too_large",
      )
    }
  }

  balanced = Tally(before.tally.opening(), hours, before.tally.early) catch e {
    fail error.conflict(
      "More is sold and discarded by hour {calendar.clock_hour(schedule, e.slot)} than there was.",
      code: "overdrawn",
    )
  }

  Record { ..before, price, cost, tally: balanced }
}

fn too_early() -> error.Error { error.conflict("That hour hasn't begun.", code: "too_early") }

fn record_day(at: AtStore, edit tx: Tx, item: Int, day: Day, changes: Changes) -> DayView {
  claim before ledger.save(_, _, _, was, saved) {
    not saved.is_closed
      and turned(changes.hours, at.store.delivery_hours, was.tally.hours, saved.tally.hours)
  }

  claim if succeeds { ledger.save returned _ }

  (locked, schedule, now) = (items.lock(at, edit tx, item), at.store.delivery_hours, Clock.now())
  if not calendar.has_begun(schedule, day, 0, now) { fail too_early() }
  before = ledger.find_or_blank(at, edit tx, locked, day)
  if before.is_closed {
    fail error.conflict("Reopen the day to change it.", code: "day_closed")
  }

  after = changes.applied_to(before, schedule, now)
  ledger.save(at, edit tx, locked, before, after)
  view(schedule, after)
}

// ## Closing
// An hour with no sales looks just like one whose sales haven't been entered. So reports only use a
// day once a clerk has counted the shelf, and the count agrees with the tally.

data ShelfCount is Json { remaining: Stock }

fn close_day(at: AtStore, edit tx: Tx, item: Int, day: Day, count: ShelfCount) -> DayView {
  claim before ledger.save(_, _, _, _, saved) {
    saved.is_closed
      and saved.tally.remaining() == count.remaining
      and any calendar.has_begun(_, begun_day, slot, _) returned has_begun {
        has_begun and begun_day == day and slot == 23
      }
  }

  claim if succeeds { ledger.save returned _ }

  (locked, schedule) = (items.lock(at, edit tx, item), at.store.delivery_hours)
  if not calendar.has_begun(schedule, day, hours_in_day - 1, Clock.now()) {
    fail error.conflict("The day's last hour hasn't begun.", code: "too_early")
  }

  before = ledger.find_or_blank(at, edit tx, locked, day)
  if count.remaining != before.tally.remaining() {
    fail error.conflict(
      "The records leave {before.tally.remaining()} units, and {count.remaining} were counted.",
      code: "count_differs",
    )
  }

  after = Record { ..before, is_closed: true }
  ledger.save(at, edit tx, locked, before, after)
  view(schedule, after)
}

fn reopen_day(at: AtStore, edit tx: Tx, item: Int, day: Day) {
  claim before ledger.save(_, _, _, _, saved) { not saved.is_closed }

  locked = items.lock(at, edit tx, item)
  before = error.found(ledger.find_locked(at, edit tx, locked, day))
  ledger.save(at, edit tx, locked, before, Record { ..before, is_closed: false })
}
