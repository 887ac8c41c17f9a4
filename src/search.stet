// A search by halves, for a number of packs.
import ./tally { max_units }
import ./terms { Count }

// Counts the numbers from 1 to `limit` that pass, given that those come before any that don't. It
// tries 1 first, as there are usually none.
pub fn count_passing(limit: Int, passes: fn(Count) -> Bool) -> Int {
  claim result == 0 or 1 <= result <= limit
  claim result == 0 or passes(result)
  claim result >= limit or not passes(result + 1)

  var passed = 0, failed = limit + 1, next = 1
  while passed < next < failed {
    invariant failed > limit or (passed < failed <= max_units and not passes(failed))

    if passes(next) { passed = next } else { failed = next }
    next = (passed + failed) / 2
  }

  passed
}
