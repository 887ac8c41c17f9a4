// A slow model of a clerk who places the same orders week after week. It follows each delivery's
// units until they're sold or expire, and shares nothing with the code that suggests orders.

// `hour` counts from Monday's first delivery.
pub data Arrival { hour: Int, units: Int }

// What's left of one delivery, in hundredths of a unit.
data Batch { hours_to_live: Int, left: Int }

// Returns the most that each arrival ever finds on the shelf, rounded up to whole units. The shelf
// starts empty, and each week has the demand of any of `weeks`, in hundredths for each hour. This
// goes on until no week leaves a shelf that hasn't been seen on a Monday before.
pub fn fullest(arrivals: [Arrival], life: Int, weeks: [List<Int>]) -> List<Int> {
  var most = List.filled(arrivals.size, 0), seen = Set<List<Batch>>()
  var mondays: List<List<Batch>> = [[]]
  while mondays.pop() is some(monday) {
    for demand in weeks {
      var shelf = copy monday, next = 0
      for hour, wanted in demand {
        if arrivals.get(next) is some(arrival) and arrival.hour == hour {
          most[next] = max(most[next], shelf.sum(batch => batch.left).ceil_div(100))
          shelf.push(Batch { hours_to_live: life, left: arrival.units * 100 })
          next += 1
        }

        _ = pass_hour(edit shelf, wanted)
      }

      if not seen.has(shelf) {
        seen.add(shelf)
        mondays.push(shelf)
      }
    }
  }

  most
}

// In hundredths of a unit.
data Lost { missed: Int, expired: Int }

// The oldest units sell first, and expired ones are discarded.
fn pass_hour(edit shelf: List<Batch>, wanted: Int) -> Lost {
  var unserved = wanted
  for edit batch in shelf {
    sold = min(batch.left, unserved)
    batch.left -= sold
    unserved -= sold
    batch.hours_to_live -= 1
  }

  expired = shelf.sum(batch => if batch.hours_to_live == 0 { batch.left } else { 0 })
  shelf.retain(batch => batch.left > 0 and batch.hours_to_live > 0)
  Lost { missed: unserved, expired }
}

// ## Choosing the orders

pub data Item { margin: Int, cost: Int, pack: Int, capacity: Int, life: Int }

// Keeps a shelf for each of `weeks`, and at each of `hours` tries every order that fits on all of
// them. It does that for two weeks, and returns the second's packs.
pub fn draft(item: Item, hours: [Int], weeks: [List<Int>]) -> List<Int> {
  var shelves = weeks.map(_ => List<Batch>()), chosen = List<Int>()
  times = hours.map(hour => hour) + hours.map(hour => hour + 168) + [2 * 168]
  for at in 0..times.size - 1 {
    (now, next) = (times[at], times[at + 1])
    var losses = List<Int>()
    while shelves.all(shelf => item.has_room(shelf, losses.size)) {
      var lost = 0
      for week, demand in weeks {
        lost += item.loss(item.stocked(shelves[week], losses.size), demand, now, next)
      }

      losses.push(lost)
    }

    packs = losses.find(losses.min() else panic("ordering nothing fits")) else panic("it's there")
    chosen.push(packs)
    for week, demand in weeks {
      shelves[week] = item.stocked(shelves[week], packs)
      for hour in now..next { _ = pass_hour(edit shelves[week], demand[hour % 168]) }
    }
  }

  copy chosen[hours.size..]
}

fn Item.stocked(self, shelf: List<Batch>, packs: Int) -> List<Batch> {
  shelf + [Batch { hours_to_live: @life, left: packs * @pack * 100 }]
}

fn Item.has_room(self, shelf: List<Batch>, packs: Int) -> Bool {
  @stocked(shelf, packs).sum(batch => batch.left) <= @capacity * 100
}

// What's missed until the next delivery, and all that goes on to expire, in hundredths of a yen.
fn Item.loss(self, take shelf: List<Batch>, demand: [Int], now: Int, next: Int) -> Int {
  var lost = 0, hour = now
  while hour < next or not shelf.is_empty() {
    Lost { missed, expired } = pass_hour(edit shelf, demand[hour % 168])
    lost += expired * @cost + if hour < next { missed * @margin } else { 0 }
    hour += 1
  }

  lost
}

// ## What the orders lose

// Follows the arrivals through each of `weeks` in turn, and round again until a round ends as it
// began. Returns what that round lost, in hundredths of a yen.
pub fn Item.loses(self, arrivals: [Arrival], weeks: [List<Int>]) -> Int {
  var shelf = List<Batch>()
  loop {
    var began = copy shelf, lost = 0
    for demand in weeks {
      var next = 0
      for hour, wanted in demand {
        if arrivals.get(next) is some(arrival) and arrival.hour == hour {
          shelf.push(Batch { hours_to_live: @life, left: arrival.units * 100 })
          next += 1
        }

        Lost { missed, expired } = pass_hour(edit shelf, wanted)
        lost += expired * @cost + missed * @margin
      }
    }

    if shelf == began { return lost }
  }
}
