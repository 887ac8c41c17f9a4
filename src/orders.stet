// Suggests a week's orders, by replaying past weeks' demand against them. Each delivery in turn
// gets the number of packs that would have lost the least, in waste and in missed sales. Older
// units are sold first, so what a delivery wastes doesn't depend on the ones that follow it.
import json { Json }
import ./calendar { Window }
import ./missed { Hourly, hundredths }
import ./sheet { Price, hours_in_day, max_units }

pub const days_in_week = 7

pub type Count = Int where 1 <= it <= max_units
pub type ShelfLife = Int where 1 <= it <= days_in_week * hours_in_day

pub data Terms {
  price: Price,
  cost: Price,
  pack_size: Count,
  shelf_capacity: Count,
  shelf_life_hours: ShelfLife,
}

// `on_shelf` is the most that earlier orders left on the shelf in any replay, when this one came.
pub data Order is Json { packs: Int, units: Int, on_shelf: Int }

pub spec fn Order.fits(self, terms: Terms) -> Bool {
  @packs >= 0
    and @units == @packs * terms.pack_size
    and @units <= terms.shelf_capacity
    and (@packs == 0 or @on_shelf + @units <= terms.shelf_capacity)
}

// ## One delivery

// The demand that older stock leaves for a delivery in one replay, in hundredths: `due` before the
// next delivery comes, and `reachable` before this one expires.
data Outlook { due: Int, reachable: Int }

// A wasted unit loses its cost, and a missed sale its margin. This is in hundredths of a yen.
fn loss(terms: Terms, outlooks: [Outlook], packs: Int) -> Int {
  supply = packs * terms.pack_size * hundredths
  outlooks.sum(outlook => {
    max(supply - outlook.reachable, 0) * terms.cost
      + max(outlook.due - supply, 0) * (terms.price - terms.cost)
  })
}

fn best_order(terms: Terms, on_shelf: Int, outlooks: [Outlook]) -> Order {
  require on_shelf >= 0
  claim result.fits(terms) and result.on_shelf == on_shelf

  // No order that fits would have lost less.
  claim every packs: Int {
    if packs >= 0 and on_shelf + packs * terms.pack_size <= terms.shelf_capacity {
      loss(terms, outlooks, result.packs) <= loss(terms, outlooks, packs)
    }
  }

  most = (terms.shelf_capacity - on_shelf) / terms.pack_size
  var best = 0, least_loss = loss(terms, outlooks, 0)
  for packs in 1..most + 1 {
    invariant least_loss == loss(terms, outlooks, best)
    invariant every fewer in 0..packs { least_loss <= loss(terms, outlooks, fewer) }

    lost = loss(terms, outlooks, packs)
    if lost < least_loss { (best, least_loss) = (packs, lost) }
  }

  Order { packs: best, units: best * terms.pack_size, on_shelf }
}

// ## A week

// One past week, repeated. For each hour it has the demand that no order has met yet, and the stock
// that orders have on the shelf as the hour starts, both in hundredths.
data Replay { unmet: List<Int>, held: List<Int> }

// The first week only stocks the shelf for Monday morning, the second is the one that's suggested,
// and the third is where its last units are sold.
const weeks_in_replay = 3

// A weekday that has fewer past days than the others uses them again.
fn Replay.new(past: [List<Hourly>; days_in_week], week: Int) -> Replay {
  var unmet = List<Int>()
  for _ in 0..weeks_in_replay {
    for days in past { unmet.extend(days[week % days.size]) }
  }

  Replay { held: List.filled(unmet.size, 0), unmet }
}

fn Replay.outlook(self, arrives: Int, next_arrives: Int, expires: Int) -> Outlook {
  Outlook {
    due: @unmet[arrives..min(next_arrives, expires)].sum(),
    reachable: @unmet[arrives..expires].sum(),
  }
}

fn Replay.deliver(edit self, units: Int, arrives: Int, expires: Int) {
  var left = units * hundredths
  for hour in arrives..expires {
    @held[hour] += left
    sold = min(left, @unmet[hour])
    @unmet[hour] -= sold
    left -= sold
  }
}

fn place_order(edit replays: List<Replay>, terms: Terms, day: Int, window: Window) -> Order {
  claim result.fits(terms)

  (arrives, next_arrives) = (day * hours_in_day + window.from, day * hours_in_day + window.until)
  expires = arrives + terms.shelf_life_hours
  var most_held = 0
  for replay in replays { most_held = max(most_held, replay.held[arrives]) }

  outlooks = replays.map(replay => replay.outlook(arrives, next_arrives, expires))
  order = best_order(terms, most_held.ceil_div(hundredths), outlooks)
  for edit replay in replays { replay.deliver(order.units, arrives, expires) }

  order
}

// `past` has the hourly demand of past days, for each weekday from Monday. Returns an order for
// each of Monday's deliveries, then each of Tuesday's, and so on.
pub fn suggest(terms: Terms, windows: [Window], past: [List<Hourly>; days_in_week]) -> List<Order> {
  require every days in past { not days.is_empty() }
  claim every order in result { order.fits(terms) }

  var weeks = 0
  for days in past { weeks = max(weeks, days.size) }

  var replays = List.filled_by(weeks, week => Replay(past, week)), orders = List<Order>()
  for day in 0..2 * days_in_week {
    for window in windows {
      order = place_order(edit replays, terms, day, window)
      if day >= days_in_week { orders.push(order) }
    }
  }

  orders
}
