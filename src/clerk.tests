// A slow model of a clerk who places the same orders week after week. It follows each delivery's
// units until they're sold or expire, and shares nothing with the code that suggests orders.

// `hour` counts from Monday's first delivery.
pub data Arrival { hour: Int, units: Int }

// What's left of one delivery, in hundredths of a unit.
data Batch { hours_to_live: Int, left: Int }

// Returns the most that each arrival ever finds on the shelf, rounded up to whole units. The shelf
// starts empty, and each week has the demand of any of `weeks`, in hundredths for each hour. This
// goes on until no week leaves a shelf that hasn't been seen on a Monday before.
pub fn fullest(arrivals: [Arrival], life: Int, weeks: [List<Int>]) -> List<Int> {
  var most = List.filled(arrivals.size, 0), seen = Set<List<Batch>>()
  var mondays: List<List<Batch>> = [[]]
  while mondays.pop() is some(monday) {
    for demand in weeks {
      var shelf = copy monday, next = 0
      for hour, wanted in demand {
        if arrivals.get(next) is some(arrival) and arrival.hour == hour {
          most[next] = max(most[next], shelf.sum(batch => batch.left).ceil_div(100))
          shelf.push(Batch { hours_to_live: life, left: arrival.units * 100 })
          next += 1
        }

        pass_hour(edit shelf, wanted)
      }

      if not seen.has(shelf) {
        seen.add(shelf)
        mondays.push(shelf)
      }
    }
  }

  most
}

// The oldest units sell first, and expired ones are discarded.
fn pass_hour(edit shelf: List<Batch>, wanted: Int) {
  var unserved = wanted
  for edit batch in shelf {
    sold = min(batch.left, unserved)
    batch.left -= sold
    unserved -= sold
    batch.hours_to_live -= 1
  }

  shelf.retain(batch => batch.left > 0 and batch.hours_to_live > 0)
}
