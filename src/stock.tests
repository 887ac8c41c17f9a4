import random
import ./clerk

// A week with this much demand at these hours, in hundredths.
fn wanting(amounts: [(Int, Int)]) -> Demand {
  var demand = [0; hours_in_week]
  for (hour, amount) in amounts { demand[hour] += amount }
  demand
}

const sundays: List<Delivery> = [Delivery { hour: 0, units: 0 }, Delivery { hour: 144, units: 6 }]

test "Sunday's units are there on Monday, unless they expire as its delivery comes" {
  week = wanting([(150, 250)])
  expect most_on_shelf(sundays, 25, [week]) == [4, 0]
  expect most_on_shelf(sundays, 24, [week]) == [0, 0]
}

test "a hundredth too much each week builds up until it expires" {
  deliveries = [Delivery { hour: 0, units: 50 }, Delivery { hour: 100, units: 50 }]
  expect most_on_shelf(deliveries, 168, [wanting([(1, 5000), (101, 5000)])]) == [0, 0]
  expect most_on_shelf(deliveries, 168, [wanting([(1, 5001), (101, 4999)])]) == [1, 0]
  expect most_on_shelf(deliveries, 168, [wanting([(1, 4999), (101, 5000)])]) == [50, 50]
}

test "a quiet Sunday can be followed by another week's quiet Monday" {
  deliveries = [Delivery { hour: 0, units: 4 }, Delivery { hour: 24, units: 0 }, sundays[1]]
  (quiet_monday, quiet_sunday) = (wanting([(30, 400), (150, 600)]), wanting([(6, 1000)]))
  expect most_on_shelf(deliveries, 72, [quiet_monday])[1] == 4
  expect most_on_shelf(deliveries, 72, [quiet_sunday])[1] == 0
  expect most_on_shelf(deliveries, 72, [quiet_monday, quiet_sunday])[1] == 10
}

test "it agrees with following each delivery's units" (seed: u64) {
  var rng = random.new(seed), deliveries = List<Delivery>()
  life = rng.between(1, hours_in_week)
  for hour in 0..hours_in_week {
    if rng.chance(0.06) { deliveries.push(Delivery { hour, units: rng.below(5) }) }
  }

  // Each week wants just about what's delivered, which is when stock is slowest to settle.
  var weeks = List<Demand>()
  for _ in 0..rng.between(1, 3) {
    halves = 2 * deliveries.sum(delivery => delivery.units) + rng.between(-2, 2)
    var demand = wanting([])
    for _ in 0..halves { demand[rng.below(hours_in_week)] += 50 }
    weeks.push(demand)
  }

  arrivals =
    deliveries.map(delivery => clerk.Arrival { hour: delivery.hour, units: delivery.units })
  expect most_on_shelf(deliveries, life, weeks)
    == clerk.fullest(arrivals, life, weeks.map(demand => copy demand[..]))
}
