import random
import ./clerk
import ./missed { Hourly }
import ./stock { hours_in_week }
import ./terms { Terms }

const singles = Terms {
  price: 150,
  cost: 100,
  pack_size: 1,
  shelf_capacity: 999,
  shelf_life_hours: 24,
}

// A day with this demand in each hour.
fn steady(units: Int) -> Hourly { [units * hundredths; hours_in_day] }

// A day whose whole demand comes in its first hour.
fn rush(units: Int) -> Hourly {
  var demand = steady(0)
  demand[0] = units * hundredths
  demand
}

// For each of these days, a week that has seven of it.
fn every_weekday(days: List<Hourly>) -> List<Demand> {
  days.map(day => week_of(hour => day[hour % 24]))
}

fn week_of(wanted: fn(Int) -> Int) -> Demand {
  var week = [0; hours_in_week]
  for hour in 0..hours_in_week { week[hour] = wanted(hour) }

  week
}

fn units_for(terms: Terms, schedule: calendar.Schedule, days: List<Hourly>) -> List<Int> {
  suggest(terms, calendar.windows(schedule), every_weekday(days)).map(order => order.units)
}

test "each delivery covers the demand until the next, on its own weekday" {
  week = week_of(hour => if hour / 24 == 6 { 300 } else { 200 })
  units = suggest(singles, calendar.windows([6, 11, 17]), [week]).map(order => order.units)
  expect units.size == 21 and units[..3] == [10, 12, 26] and units[18..] == [15, 18, 39]
}

test "a thin margin orders for a slow day, and a wide one for a busy day" {
  days = [rush(10), rush(20), rush(30), rush(40)]
  expect units_for(Terms { ..singles, cost: 140 }, [6], days)[0] == 10
  expect units_for(singles, [6], days)[0] == 20
  expect units_for(Terms { ..singles, cost: 10 }, [6], days)[0] == 40
}

test "what's left of a pack is sold before the next order, if it keeps" {
  packs = Terms { ..singles, pack_size: 8 }
  expect units_for(packs, [0, 6, 12, 18], [steady(1)])[..4] == [8, 8, 8, 0]

  // Two units of each pack are now wasted, which costs less than six sales earn.
  brief = Terms { ..packs, shelf_life_hours: 6 }
  expect units_for(brief, [0, 6, 12, 18], [steady(1)])[..4] == [8, 8, 8, 8]
  expect units_for(Terms { ..brief, cost: 120 }, [0, 6, 12, 18], [steady(1)])[..4] == [0, 0, 0, 0]
}

test "an order stops at the last whole pack that fits" {
  expect units_for(Terms { ..singles, pack_size: 6, shelf_capacity: 20 }, [6], [steady(9)])[0] == 18
}

test "nothing is ordered for demand that comes after the units expire, or for none" {
  expect units_for(Terms { ..singles, shelf_life_hours: 5 }, [6], [steady(2)])[0] == 10
  expect units_for(Terms { ..singles, cost: 0 }, [6], [steady(0)]).sum() == 0
}

test "a slow seller is ordered if a pack pays for itself, even though not by the next delivery" {
  // Five sell in a day. A pack of six wastes 100 yen, and an empty shelf misses 250.
  var day = steady(0)
  (day[2], day[6], day[13]) = (200, 200, 100)
  terms = Terms { ..singles, pack_size: 6, shelf_capacity: 40 }
  units = units_for(terms, [6, 11, 17], [day])
  expect units == List.filled_by(21, at => if at % 3 == 0 { 6 } else { 0 })
}

test "an item that keeps isn't ordered week after week for its busiest week" {
  // It sells 70 in an average week, and any more than that must expire in the end.
  terms = Terms { ..singles, cost: 130, shelf_life_hours: 168 }
  expect units_for(terms, [6], [rush(8), rush(12), rush(10)]).sum() <= 70
}

type Level = Int where 0 <= it <= 4
type Levels = List<Level> where 1 <= it.size <= 3
type Small = Int where 1 <= it <= 60

// This follows single units through a week, and shares nothing with Replay.
test "no past week would have overfilled the shelf" (
  levels: Levels,
  pack: Level,
  room: Small,
  life: Small,
) {
  terms = Terms {
    ..singles,
    cost: 30,
    pack_size: pack + 1,
    shelf_capacity: room,
    shelf_life_hours: life,
  }

  units = units_for(terms, [0, 5, 11], levels.map(level => steady(level)))
  for level in levels {
    var expiries = List<Int>()
    for hour in 0..168 {
      expiries.retain(expiry => expiry > hour)
      if [0, 5, 11].find(hour % 24) is some(at) {
        expiries.grow_by(units[hour / 24 * 3 + at], hour + life)
      }

      expect expiries.size <= room
      expiries.remove_range(0, min(level, expiries.size))
    }
  }
}

// ## Week after week

// An item in a store. `weeks` has each past week's demand for every hour, in hundredths.
data Shop { terms: Terms, windows: List<Window>, weeks: List<List<Int>> }

// The shelf holds just a few packs, and a delivery's customers want about one, so that the orders
// often come close to filling it. Demand is in halves of a unit.
fn draw_shop(edit rng: random.Rng) -> Shop {
  pack = rng.between(1, 6)
  terms = Terms {
    price: 150,
    cost: rng.between(0, 120),
    pack_size: pack,
    shelf_capacity: rng.between(pack, 3 * pack),
    shelf_life_hours: rng.between(1, if rng.chance(0.6) { 60 } else { 168 }),
  }

  schedules: List<calendar.Schedule> = [[6], [6], [0, 23], [6, 11, 17]]
  windows = calendar.windows(schedules[rng.below(schedules.size)])
  var weeks = List<List<Int>>()
  for _ in 0..rng.between(1, 3) {
    var demand = List.filled(168, 0)
    for _ in 0..rng.between(7, 14) * windows.size {
      demand[rng.below(168)] += rng.between(0, 2 * pack) * 50
    }

    weeks.push(demand)
  }

  Shop { terms, windows, weeks }
}

fn Shop.past(self) -> List<Demand> { @weeks.map(week => week_of(hour => week[hour])) }

fn Shop.hour_of(self, delivery: Int) -> Int {
  delivery / @windows.size * 24 + @windows[delivery % @windows.size].from
}

fn Shop.arrivals(self, packs: [Int]) -> List<clerk.Arrival> {
  List.filled_by(packs.size, at => clerk.Arrival {
    hour: @hour_of(at),
    units: packs[at] * @terms.pack_size,
  })
}

fn Shop.item(self) -> clerk.Item {
  Terms { price, cost, pack_size, shelf_capacity, shelf_life_hours, min_display: _ } = @terms
  clerk.Item {
    margin: price - cost,
    cost,
    pack: pack_size,
    capacity: shelf_capacity,
    life: shelf_life_hours,
  }
}

// The most that each delivery ever finds on the shelf, if these packs are ordered every week.
fn Shop.fullest(self, packs: [Int]) -> List<Int> {
  clerk.fullest(@arrivals(packs), @terms.shelf_life_hours, @weeks)
}

fn Shop.has_room_for(self, packs: [Int]) -> Bool {
  for at, found in @fullest(packs) {
    if found + packs[at] * @terms.pack_size > @terms.shelf_capacity { return false }
  }

  true
}

test "every delivery fits, however many past weeks come again and in whatever order" (seed: u64) {
  var rng = random.new(seed)
  shop = draw_shop(edit rng)
  week = suggest(shop.terms, shop.windows, shop.past())
  expect shop.has_room_for(week.map(order => order.packs))
}

test "on_shelf is the most that the orders ever leave" (seed: u64) {
  var rng = random.new(seed)
  shop = draw_shop(edit rng)
  week = suggest(shop.terms, shop.windows, shop.past())
  expect week.map(order => order.on_shelf) == shop.fullest(week.map(order => order.packs))
}

test "the draft is what a clerk would choose by trying every order on every past week" (seed: u64) {
  var rng = random.new(seed)
  shop = draw_shop(edit rng)
  hours = List.filled_by(7 * shop.windows.size, at => shop.hour_of(at))
  expect draft(shop.terms, shop.windows, shop.past()) == clerk.draft(shop.item(), hours, shop.weeks)
}

// Every way to take `count` packs off the deliveries from `first` on.
fn without(packs: [Int], count: Int, first: Int = 0) -> List<List<Int>> {
  if count == 0 { return [copy packs] }
  var ways = List<List<Int>>()
  for at in first..packs.size {
    if packs[at] == 0 { continue }
    var fewer = copy packs
    fewer[at] -= 1
    ways.append(without(fewer, count - 1, at))
  }

  ways
}

// Tries taking off no packs, then one, and so on. Of the first that fit, it returns the one with
// the most on Monday's first delivery, then on the next, and so on.
fn trimmed_by_search(wanted: [Int], fits: fn([Int]) -> Bool) -> List<Int> {
  for count in 0..=wanted.sum() {
    for packs in without(wanted, count).sorted().reversed() {
      if fits(packs) { return copy packs }
    }
  }

  panic("an empty week fits")
}

test "a draft gives up no more packs than it must, and the latest that will do" (seed: u64) {
  var rng = random.new(seed)
  shop = draw_shop(edit rng)
  weeks = shop.past()
  wanted = draft(shop.terms, shop.windows, weeks)
  expect Planner(shop.terms, shop.windows, weeks).trim(wanted).map(order => order.packs)
    == trimmed_by_search(wanted, packs => shop.has_room_for(packs))
}

// A draft is seldom more than a pack or two over, so this trims any orders at all. It has one
// delivery a day, as the search is slow.
test "a week that's far too large is trimmed by the same rule" (seed: u64) {
  var rng = random.new(seed)
  shop = Shop { ..draw_shop(edit rng), windows: calendar.windows([6]) }
  most = shop.terms.shelf_capacity / shop.terms.pack_size
  wanted = List.filled_by(7, _ => rng.between(0, most))
  week = Planner(shop.terms, shop.windows, shop.past()).trim(wanted)
  expect week.map(order => order.packs)
    == trimmed_by_search(wanted, packs => shop.has_room_for(packs))
}

test "a pack comes off the latest delivery that makes room, even if that isn't Sunday's" {
  terms = Terms { ..singles, pack_size: 6, shelf_capacity: 8, shelf_life_hours: 36 }
  weeks = every_weekday([rush(4)])
  planner = Planner(terms, calendar.windows([6]), weeks)
  expect planner.trim([1, 0, 1, 1, 0, 1, 1]).map(order => order.packs) == [1, 0, 1, 1, 0, 1, 0]
  expect planner.trim([1, 1, 1, 0, 0, 0, 1]).map(order => order.packs) == [1, 0, 1, 0, 0, 0, 1]
}

// ## What the whole week loses

fn Shop.loses(self, packs: [Int]) -> Int { @item().loses(@arrivals(packs), @weeks) }

fn Shop.suggested(self) -> List<Int> {
  suggest(@terms, @windows, @past()).map(order => order.packs)
}

// Half of these have room to spare and a thin margin, so that it's easy to order too much.
fn draw_any_shop(edit rng: random.Rng) -> Shop {
  var shop = draw_shop(edit rng)
  if rng.chance(0.5) {
    shop.terms.shelf_capacity *= 5
    shop.terms.cost = rng.between(130, 150)
  }

  shop
}

test "no pack that would fit and lose less is left out of the week" (seed: u64) {
  var rng = random.new(seed)
  shop = draw_any_shop(edit rng)
  packs = shop.suggested()
  lost = shop.loses(packs)
  for at in 0..packs.size {
    var more = copy packs
    more[at] += 1
    expect shop.loses(more) >= lost or not shop.has_room_for(more)
  }
}

test "following the week never loses more than ordering nothing" (seed: u64) {
  var rng = random.new(seed)
  shop = draw_any_shop(edit rng)
  packs = shop.suggested()
  expect shop.loses(packs) <= shop.loses(packs.map(_ => 0))
}

test "a draft gives up the packs that lose money, one at a time from the end of the week" (
  seed: u64,
) {
  var rng = random.new(seed)
  shop = draw_any_shop(edit rng)
  weeks = shop.past()
  drafted = draft(shop.terms, shop.windows, weeks)
  var packs = copy drafted
  for at in reverse 0..packs.size {
    while packs[at] > 0 and shop.loses(changed(packs, at, -1)) < shop.loses(packs) {
      packs[at] -= 1
    }
  }

  expect Planner(shop.terms, shop.windows, weeks).thin(drafted) == packs
}

test "a pack is only added if it lowers the week's loss" (seed: u64) {
  var rng = random.new(seed)
  shop = draw_any_shop(edit rng)
  weeks = shop.past()
  planner = Planner(shop.terms, shop.windows, weeks)
  trimmed = planner.trim(draft(shop.terms, shop.windows, weeks))
  var packs = trimmed.map(order => order.packs)
  for at, order in planner.top_up(trimmed) {
    while packs[at] < order.packs {
      expect shop.loses(changed(packs, at, 1)) < shop.loses(packs)
      packs[at] += 1
    }
  }
}
