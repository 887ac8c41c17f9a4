// A slow model of the order sheet. It follows each delivery's units until they're sold or expire,
// and tries every number of packs. Hours count from the first delivery of the sheet's day.
import time
import ./book { PlacedOrder }
import ./calendar { Day, Schedule }
import ./order_sheet { Advice, Row }
import ./record { Record }
import ./stock { Demand }
import ./terms { Terms }

// `records` are in order, and `through` counts from its day's first delivery.
pub data Night {
  terms: Terms,
  schedule: Schedule,
  day: Day,
  through: Int?,
  records: List<Record>,
  orders: List<PlacedOrder>,
}

data Truck { hour: Int, units: Int }

fn Night.begins(self, day: Day) -> Int { 24 * time.days_between(@day, day) }

pub fn Night.is_through_ignored(self) -> Bool {
  at = @records.find_where(record => @begins(record.day) == -24 and not record.is_closed)
    else return false
  previous = @records.get(at - 1) else return false
  @through is not none and not previous.is_closed and @begins(previous.day) >= -7 * 24
}

// Returns the hour and the stock.
fn Night.start(self) -> (Int, Int)? {
  var latest: (Int, Int)? = none
  for record in @records {
    begins = @begins(record.day)
    if record.is_closed and -7 * 24 <= begins < 0 {
      latest = (begins + 24, record.tally.remaining())
    } else if begins == -24 and @through is some(slot) and not @is_through_ignored() {
      latest = (begins + slot + 1, record.tally.stock[slot + 1])
    }
  }

  latest
}

fn Night.recorded(self, from: Int, until: Int) -> List<Truck> {
  var trucks = List<Truck>()
  for record in @records {
    for slot, entry in record.tally.hours {
      truck = Truck { hour: @begins(record.day) + slot, units: entry.delivered }
      if truck.units > 0 and from <= truck.hour < until { trucks.push(truck) }
    }
  }

  trucks
}

// Looks outward from the hour for a delivery, on the later side first.
fn Night.nearest_to(self, hour: Int) -> Int {
  for gap in 0..24 {
    for tried in [hour + gap, hour - gap] {
      if @schedule.any(due => due == tried) { return tried }
    }
  }

  panic("a store has a delivery")
}

fn Night.ordered(self, from: Int, until: Int) -> List<Truck> {
  @orders
    .map(order => Truck {
      hour: @begins(order.day) + @nearest_to(order.hour) - @schedule[0],
      units: order.units,
    })
    .filter(truck => from <= truck.hour < until)
}

// The sheet's first delivery is number 0.
fn Night.due(self, number: Int) -> Int {
  24 * number.floor_div(@schedule.size) + @schedule[number.floor_mod(@schedule.size)] - @schedule[0]
}

// A truck in the hour before a delivery is due is that one's, unless another is due in that hour.
fn Night.trucks_for(self, number: Int) -> List<Truck> {
  @recorded(@due(number - 1), @due(number + 1)).filter(truck => {
    var owner = if truck.hour < @due(number) { number - 1 } else { number }
    if truck.hour + 1 == @due(owner + 1) and truck.hour != @due(owner) { owner += 1 }
    owner == number
  })
}

// ## One replay
// Amounts are in hundredths of a unit.

data Batch { expires: Int, left: Int }

// `needs` has the room that each hour's trucks need together.
data Plan { start: Int, shelf: List<Batch> = [], trucks: List<Truck> = [], needs: List<Truck> = [] }

// `found` and `missed` have each hour from the start.
data Run { found: List<Int> = [], missed: List<Int> = [], expired: Int = 0 }

fn Night.run(self, plan: Plan, week: Demand) -> Run {
  var shelf = copy plan.shelf, run = Run {}
  for hour in plan.start..16 * 24 {
    run.found.push(shelf.sum(batch => batch.left))
    for truck in plan.trucks {
      if truck.hour != hour { continue }
      shelf.push(Batch { expires: hour + @terms.shelf_life_hours, left: truck.units * 100 })
    }

    var wanted = week[(24 * (@day.weekday() - 1) + hour).floor_mod(168)]
    for edit batch in shelf {
      sold = min(batch.left, wanted)
      batch.left -= sold
      wanted -= sold
      if batch.expires == hour + 1 { run.expired += replace(edit batch.left, 0) }
    }

    run.missed.push(wanted)
    shelf.retain(batch => batch.left > 0)
  }

  run
}

// ## The sheet

fn Night.plan(self, start: Int, remaining: Int) -> Plan {
  var plan = Plan { start }, undated = remaining
  for truck in @recorded(Int.min_value(), start).reversed() {
    (units, expires) = (min(truck.units, undated), truck.hour + @terms.shelf_life_hours)
    undated -= units
    if expires > start { plan.shelf.insert(0, Batch { expires, left: units * 100 }) }
  }

  for number in -7 * @schedule.size..8 * @schedule.size {
    (due, next) = (@due(number), @due(number + 1))
    plan.trucks.append(@recorded(max(due, start), next))
    if @trucks_for(number).is_empty() and next > start {
      ordered = @ordered(due, next)
      plan.trucks.append(ordered.map(truck => Truck { ..truck, hour: max(truck.hour, start) }))
    }
  }

  for truck in plan.trucks {
    together = plan.trucks.filter(other => other.hour == truck.hour)
    plan.needs.push(Truck { hour: truck.hour, units: together.sum(other => other.units) })
  }

  plan
}

// Returns none if the truck would take room that a later one needs.
fn Night.loss(self, plan: Plan, weeks: [Demand], truck: Truck, next: Int) -> Int? {
  tried = Plan { ..copy plan, trucks: plan.trucks + [truck] }
  var lost = 0
  for week in weeks {
    (before, after) = (@run(plan, week), @run(tried, week))
    for later in plan.needs {
      if later.hour <= truck.hour or later.units == 0 { continue }
      found = after.found[later.hour - plan.start]
      overfills = found + later.units * 100 > @terms.shelf_capacity * 100
      if overfills and found > before.found[later.hour - plan.start] { return none }
    }

    missed = after.missed[truck.hour - plan.start..next - plan.start].sum()
    lost += after.expired * @terms.cost + missed * (@terms.price - @terms.cost)
  }

  lost
}

fn Night.suggested_packs(self, plan: Plan, weeks: [Demand], number: Int, on_shelf: Int) -> Int {
  var choices = List<(Int, Int)>()
  for packs in 0..=max(@terms.shelf_capacity - on_shelf, 0) / @terms.pack_size {
    truck = Truck { hour: @due(number), units: packs * @terms.pack_size }
    if @loss(plan, weeks, truck, @due(number + 1)) is some(lost) { choices.push((lost, packs)) }
  }

  var chosen = (choices.min() else panic("ordering nothing takes no room")).1
  for (_, packs) in choices {
    is_short = on_shelf + chosen * @terms.pack_size < @terms.min_display
    if is_short and packs > chosen { chosen = packs }
  }

  chosen
}

// The row that gets a single pack, given the rows that there'd be without one.
fn Night.single_pack_row(self, plan: Plan, weeks: [Demand], rows: [Row]) -> Int? {
  if rows.any(row => row.units != 0) { return none }
  var choices = List<(Int, Int)>()
  for number, row in rows {
    (truck, next) = (Truck { hour: @due(number), units: @terms.pack_size }, @due(number + 1))
    fits = row.on_shelf is some(units) and units + truck.units <= @terms.shelf_capacity
    if row.status != :suggested or not fits or @loss(plan, weeks, truck, next) is none { continue }

    tried = Plan { ..copy plan, trucks: plan.trucks + [truck] }
    var gain = 0, is_needed = false
    for week in weeks {
      (before, after) = (@run(plan, week), @run(tried, week))
      gain += (before.missed.sum() - after.missed.sum()) * @terms.price
      gain -= truck.units * 100 * @terms.cost
      if before.missed[truck.hour - plan.start..next - plan.start].sum() > 0 { is_needed = true }
    }

    if is_needed and gain > 0 { choices.push((-gain, number)) }
  }

  (try choices.min()).1
}

// Returns none if there's no start.
pub fn Night.advice(self, weeks: [Demand]) -> Advice? {
  (start, remaining) = try @start()
  usual = @advice_with(
    weeks,
    start,
    remaining,
    (plan, number, on_shelf) => @suggested_packs(plan, weeks, number, on_shelf),
  )
  chosen = @single_pack_row(@plan(start, remaining), weeks, usual.rows) else return usual
  @advice_with(weeks, start, remaining, (_, number, _) => if number == chosen { 1 } else { 0 })
}

// `suggest` gives a row's packs, from the plan so far, the row's number and its `on_shelf`.
fn Night.advice_with(
  self,
  weeks: [Demand],
  start: Int,
  remaining: Int,
  suggest: fn(Plan, Int, Int) -> Int,
) -> Advice {
  var plan = @plan(start, remaining), rows = List<Row>(), unordered = 0
  for number in -7 * @schedule.size..@schedule.size {
    (due, next) = (@due(number), @due(number + 1))
    (recorded, ordered) = (@trucks_for(number), @ordered(due, next))
    if number < 0 {
      if next > start and recorded.is_empty() and ordered.is_empty() { unordered += 1 }
      continue
    }

    found = weeks.map(week => @run(plan, week).found[due - start].ceil_div(100))
    (hour, on_shelf) = (@schedule[number], found.max() else panic("there's a replay"))
    if not recorded.is_empty() {
      rows.push(Row {
        hour,
        status: :delivered,
        units: recorded.sum(truck => truck.units),
        on_shelf,
      })
    } else if not ordered.is_empty() {
      units = ordered.sum(truck => truck.units)
      overfull = units > 0 and on_shelf + units > @terms.shelf_capacity
      rows.push(Row { hour, status: :placed, units, on_shelf, overfull })
    } else {
      packs = suggest(plan, number, on_shelf)
      units = packs * @terms.pack_size
      plan.trucks.push(Truck { hour: due, units })
      rows.push(Row { hour, status: :suggested, packs, units, on_shelf })
    }
  }

  expired = remaining - plan.shelf.sum(batch => batch.left) / 100
  Advice { stock: remaining, expired, unordered, through_ignored: @is_through_ignored(), rows }
}
