fn hours_with(entries: [(Slot, Hour)]) -> Hours {
  var hours = blank_hours
  for (slot, hour) in entries { hours[slot] = hour }
  hours
}

// No truck is early.
fn tally_of(opening: Stock, hours: Hours) -> Tally { Tally(opening, hours, [false; hours_in_day]) }

test "a shelf runs out, and is empty until the next delivery" {
  day = tally_of(2, hours_with([
    (0, Hour { delivered: 4, sold: 3 }),
    (1, Hour { sold: 3 }),
    (3, Hour { delivered: 6, sold: 1 }),
    (9, Hour { discarded: 2 }),
  ]))

  expect [0, 1, 2, 3].map(slot => day.shelf(slot)) == [:stocked, :ran_out, :empty, :stocked]
  expect day.remaining() == 3 and day.has_sellout()
}

test "clearing the shelf just before a delivery isn't a sellout, but an hour earlier is" {
  cleared = Hour { discarded: 5 }
  expect not tally_of(5, hours_with([(4, cleared), (5, Hour { delivered: 6 })])).has_sellout()
  expect tally_of(5, hours_with([(3, cleared), (5, Hour { delivered: 6 })])).shelf(4) == :empty
}

test "a later delivery doesn't cover an earlier sale" {
  hours = hours_with([(2, Hour { sold: 3 }), (3, Hour { delivered: 9 })])
  expect tally_of(2, hours) fails Overdrawn { slot: 2 }
  expect tally_of(3, hours).remaining() == 9
}

test "a unit can't be both sold and discarded" {
  expect tally_of(1, hours_with([(23, Hour { sold: 1, discarded: 1 })])) fails Overdrawn {
    slot: 23,
  }
}
