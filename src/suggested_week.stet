// Suggests a week's orders, by replaying past weeks' demand against them. Each delivery in turn
// gets the number of packs that would have lost the least, in waste and in missed sales. Older
// units are sold first, so what a delivery wastes doesn't depend on the ones that follow it. That
// draft is then followed week after week. It gives up the packs that lose money, is trimmed if it
// could overfill the shelf, and gains any that would pay and fit.
import json { Json }
import ./calendar { Window, days_in_week }
import ./missed { hundredths }
import ./search
import ./stock { Delivery, Demand, WeekHour }
import ./tally { hours_in_day }
import ./terms { Terms }

// `on_shelf` is the most that earlier orders can have left on the shelf, when this one comes.
pub data Order is Json { packs: Int, units: Int, on_shelf: Int }

pub spec fn Order.fits(self, terms: Terms) -> Bool {
  @packs >= 0
    and @units == @packs * terms.pack_size
    and @units <= terms.shelf_capacity
    and (@packs == 0 or @on_shelf + @units <= terms.shelf_capacity)
}

// If the week's orders come at these hours week after week, and each week has the demand of any of
// `weeks`, no delivery ever finds more on the shelf than its `on_shelf`.
pub spec fn never_understates(week: [Order], terms: Terms, hours: [Int], weeks: [Demand]) -> Bool {
  week.size == hours.size and any deliveries: [Delivery] {
    deliveries.size == week.size and every at, delivery in deliveries {
      delivery.hour == hours[at]
        and delivery.units == week[at].units
        and stock.never_holds_more(
          deliveries,
          terms.shelf_life_hours,
          weeks,
          hours[at],
          week[at].on_shelf,
        )
    }
  }
}

spec fn all_fit(week: [Order], terms: Terms) -> Bool {
  every order in week { order.fits(terms) }
}

spec fn never_adds(week: [Order], wanted: [Int]) -> Bool {
  week.size == wanted.size and every at, order in week { order.packs <= wanted[at] }
}

// ## One delivery

// The demand that older stock leaves for a delivery in one replay, in hundredths: `due` before the
// next delivery comes, and `reachable` before this one expires.
data Outlook { due: Int, reachable: Int }

// A wasted unit loses its cost, and a missed sale its margin. This is in hundredths of a yen.
fn loss(terms: Terms, outlooks: [Outlook], packs: Int) -> Int {
  supply = packs * terms.pack_size * hundredths
  outlooks.sum(outlook => {
    max(supply - outlook.reachable, 0) * terms.cost
      + max(outlook.due - supply, 0) * (terms.price - terms.cost)
  })
}

fn best_order(terms: Terms, on_shelf: Int, outlooks: [Outlook]) -> Order {
  require on_shelf >= 0
  claim result.fits(terms) and result.on_shelf == on_shelf

  // No order that fits would have lost less.
  claim every packs: Int {
    if packs >= 0 and on_shelf + packs * terms.pack_size <= terms.shelf_capacity {
      loss(terms, outlooks, result.packs) <= loss(terms, outlooks, packs)
    }
  }

  most = (terms.shelf_capacity - on_shelf) / terms.pack_size
  var best = 0, least_loss = loss(terms, outlooks, 0)
  for packs in 1..most + 1 {
    invariant least_loss == loss(terms, outlooks, best)
    invariant every fewer in 0..packs { least_loss <= loss(terms, outlooks, fewer) }

    lost = loss(terms, outlooks, packs)
    if lost < least_loss { (best, least_loss) = (packs, lost) }
  }

  Order { packs: best, units: best * terms.pack_size, on_shelf }
}

// ## A draft of the week

// One past week, repeated. For each hour it has the demand that no order has met yet, and the stock
// that orders have on the shelf as the hour starts, both in hundredths.
data Replay { unmet: List<Int>, held: List<Int> }

// The first week only stocks the shelf for Monday morning, the second is the one that's suggested,
// and the third is where its last units are sold.
const weeks_in_replay = 3

fn Replay.new(demand: Demand) -> Replay {
  var unmet = List<Int>()
  for _ in 0..weeks_in_replay { unmet.extend(demand) }

  Replay { held: List.filled(unmet.size, 0), unmet }
}

fn Replay.outlook(self, arrives: Int, next_arrives: Int, expires: Int) -> Outlook {
  Outlook {
    due: @unmet[arrives..min(next_arrives, expires)].sum(),
    reachable: @unmet[arrives..expires].sum(),
  }
}

fn Replay.deliver(edit self, units: Int, arrives: Int, expires: Int) {
  var left = units * hundredths
  for hour in arrives..expires {
    @held[hour] += left
    sold = min(left, @unmet[hour])
    @unmet[hour] -= sold
    left -= sold
  }
}

fn draft_order(edit replays: List<Replay>, terms: Terms, day: Int, window: Window) -> Order {
  claim result.fits(terms)

  (arrives, next_arrives) = (day * hours_in_day + window.from, day * hours_in_day + window.until)
  expires = arrives + terms.shelf_life_hours
  var most_held = 0
  for replay in replays { most_held = max(most_held, replay.held[arrives]) }

  outlooks = replays.map(replay => replay.outlook(arrives, next_arrives, expires))
  order = best_order(terms, most_held.ceil_div(hundredths), outlooks)
  for edit replay in replays { replay.deliver(order.units, arrives, expires) }

  order
}

// Returns the packs for each delivery of the week.
fn draft(terms: Terms, windows: [Window], weeks: [Demand]) -> List<Int> {
  claim result.size == days_in_week * windows.size and every packs in result { packs >= 0 }

  var replays = weeks.map(demand => Replay(demand)), packs = List<Int>()
  for day in 0..2 * days_in_week {
    for window in windows {
      order = draft_order(edit replays, terms, day, window)
      if day >= days_in_week { packs.push(order.packs) }
    }
  }

  packs
}

// ## Week after week

// Tries packs for the week's deliveries, which come at `hours`, against the replayed `weeks`.
data Planner { terms: Terms, hours: List<WeekHour>, weeks: [Demand] }

fn Planner.new(terms: Terms, windows: [Window], weeks: [Demand]) -> Planner {
  Planner { terms, hours: delivery_hours(windows), weeks }
}

spec fn Planner.never_understates(self, week: [Order]) -> Bool {
  never_understates(week, @terms, @hours, @weeks)
}

fn Planner.deliveries_of(self, packs: [Int]) -> List<Delivery> {
  List.filled_by(packs.size, at => Delivery {
    hour: @hours[at],
    units: packs[at] * @terms.pack_size,
  })
}

// The orders for these packs, each with the most that it can find on the shelf.
fn Planner.repeated(self, packs: [Int]) -> List<Order> {
  require packs.size == @hours.size
  claim @never_understates(result)
  claim every at, order in result {
    order.packs == packs[at] and (order.fits(@terms) or order.overfills(@terms))
  }

  deliveries = @deliveries_of(packs)
  on_shelf = stock.most_on_shelf(deliveries, @terms.shelf_life_hours, @weeks)
  List.filled_by(packs.size, at => Order {
    packs: packs[at],
    units: deliveries[at].units,
    on_shelf: on_shelf[at],
  })
}

fn Order.overfills(self, terms: Terms) -> Bool {
  @packs > 0 and @on_shelf + @units > terms.shelf_capacity
}

// Keeps `total` of the packs that are `wanted`, as early in the week as they fit. Returns none if
// no choice of that many fits.
//
// It starts with the week's first packs, and moves those that don't fit to later deliveries. A pack
// waits for those ahead of it to leave the shelf, and delaying them can't make that sooner. So no
// move has to be undone, and if a pack is pushed past Sunday, there was no place for it.
fn Planner.keep(self, wanted: [Int], total: Int) -> List<Order>? {
  require wanted.size == @hours.size, every packs in wanted { packs >= 0 }
  claim if result is some(week) {
    @never_understates(week) and every order in week { order.fits(@terms) }
  }

  claim if result is some(week) { never_adds(week, wanted) }
  claim if total == wanted.sum() and all_fit(@repeated(wanted), @terms) {
    result is some(week) and week.map(order => order.packs) == wanted
  }

  var packs = List<Int>(), unplaced = total
  for done, most in wanted {
    invariant if total == wanted.sum() {
      packs == wanted[..done] and unplaced == wanted[done..].sum()
    }

    packs.push(min(most, unplaced))
    unplaced -= min(most, unplaced)
  }

  while unplaced == 0 {
    invariant packs.size == wanted.size and every at, most in wanted { packs[at] <= most }
    invariant if total == wanted.sum() and all_fit(@repeated(wanted), @terms) {
      packs == wanted and unplaced == 0
    }

    week = @repeated(packs)
    if not week.any(order => order.overfills(@terms)) { return week }
    for at, order in week {
      // `on_shelf` still counts the packs that are being moved.
      room = (@terms.shelf_capacity - order.on_shelf).floor_div(@terms.pack_size) + unplaced
      packs[at] = min(min(order.packs + unplaced, wanted[at]), max(room, 0))
      unplaced += order.packs - packs[at]
    }
  }

  none
}

// Takes the fewest packs off the week that make it fit, as late in the week as they can be.
fn Planner.trim(self, wanted: [Int]) -> List<Order> {
  require wanted.size == @hours.size, every packs in wanted { packs >= 0 }
  claim @never_understates(result)
  claim every order in result { order.fits(@terms) }
  claim never_adds(result, wanted)
  claim if all_fit(@repeated(wanted), @terms) { result.map(order => order.packs) == wanted }

  // Taking a pack off a week that fits leaves one that fits, so this can search by halves. It tries
  // all the packs first, as most weeks need no trimming.
  var best: List<Order>? = none
  var kept = 0, total = wanted.sum(), too_many = total + 1
  while kept < total {
    if @keep(wanted, total) is some(week) { (best, kept) = (week, total) } else { too_many = total }

    total = (kept + too_many) / 2
  }

  best else @repeated(List.filled(wanted.size, 0))
}

// ## What each pack is worth
// The draft can't see a surplus that takes weeks to expire, or a pack that only pays for itself
// over several deliveries' hours. These weigh a pack against the whole week. A pack earns no more
// for having others beside it, so one pass over the deliveries is enough.

// Sales less costs over one round of the weeks, in hundredths of a yen. The more that is, the less
// is lost.
fn Planner.earnings(self, packs: [Int]) -> Int {
  sold = stock.sold_in_a_round(@deliveries_of(packs), @terms.shelf_life_hours, @weeks)
  sold * @terms.price - packs.sum() * @terms.pack_size * hundredths * @weeks.size * @terms.cost
}

fn changed(packs: [Int], at: Int, by: Int) -> List<Int> {
  var other = copy packs
  other[at] += by
  other
}

fn Planner.last_pack_earns(self, packs: [Int], at: Int) -> Int {
  @earnings(packs) - @earnings(changed(packs, at, -1))
}

// Takes off the packs that lose money, from the end of the week back.
fn Planner.thin(self, drafted: [Int]) -> List<Int> {
  require every packs in drafted { packs >= 0 }
  claim result.size == drafted.size and every at, packs in result { 0 <= packs <= drafted[at] }

  var packs = copy drafted
  for at in reverse 0..packs.size {
    losing = search.count_passing(packs[at], fewer => {
      @last_pack_earns(changed(packs, at, 1 - fewer), at) < 0
    })

    packs[at] -= losing
  }

  packs
}

// Adds the packs that would earn something and still fit, from the start of the week on.
fn Planner.top_up(self, trimmed: [Order]) -> List<Order> {
  proved require @never_understates(trimmed) and all_fit(trimmed, @terms)
  claim @never_understates(result) and all_fit(result, @terms)
  claim every at, order in result { order.packs >= trimmed[at].packs }

  var week = copy trimmed
  for at in 0..week.size {
    packs = week.map(order => order.packs)
    room = (@terms.shelf_capacity - week[at].on_shelf) / @terms.pack_size - packs[at]
    added = search.count_passing(room, more => {
      tried = changed(packs, at, more)
      @last_pack_earns(tried, at) > 0 and not @repeated(tried).any(order => order.overfills(@terms))
    })

    if added > 0 { week = @repeated(changed(packs, at, added)) }
  }

  week
}

// ## The suggestion

pub fn delivery_hours(windows: [Window]) -> List<WeekHour> {
  claim result.size == days_in_week * windows.size
  claim every at, hour in result {
    hour == at / windows.size * 24 + windows[at % windows.size].from
  }

  var hours = List<WeekHour>()
  for day in 0..days_in_week {
    for window in windows { hours.push(day * hours_in_day + window.from) }
  }

  hours
}

// `weeks` are the replayed ones. Returns an order for each of Monday's deliveries, then each of
// Tuesday's, and so on.
pub fn suggest(terms: Terms, windows: [Window], weeks: [Demand]) -> List<Order> {
  claim every order in result { order.fits(terms) }
  claim never_understates(result, terms, delivery_hours(windows), weeks)

  // A thinned draft that fits keeps all of its packs.
  spec thinned = Planner(terms, windows, weeks).thin(draft(terms, windows, weeks))
  claim if all_fit(Planner(terms, windows, weeks).repeated(thinned), terms) {
    every at, order in result { order.packs >= thinned[at] }
  }

  planner = Planner(terms, windows, weeks)
  wanted = planner.thin(draft(terms, windows, weeks))
  planner.top_up(planner.trim(wanted))
}
