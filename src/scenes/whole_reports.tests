// The proofs start from a list of days, and end with rows and totals. This checks the code on each
// side of them: that the right days are saved and loaded, in order, and that the answer is sent.
import json
import keys
import random
import server/scenarios { TestClient }
import ../calendar
import ../figures
import ../main { fake_keys }
import ../record { Record }
import ../samples
import ../tally
import ../terms { Terms }
import ../weekly
import ./setup { add_item, admin, change_item, close, hour_entry, item_body, salmon, with_salmon }

with scenarios
with Keys, keys.KeyChecks = fake_keys()

// A day that starts and ends with an empty shelf. Some sell out, and some never have any stock.
fn draw_day(edit rng: random.Rng, number: Int) -> Record {
  var hours = tally.blank_hours, left = 0
  (price, has_plenty, is_bare) = (rng.between(100, 200), rng.chance(0.5), rng.chance(0.1))
  for slot in 0..24 {
    if is_bare { break }
    delivered = if slot == 0 and has_plenty { 99 } else if slot % 8 == 0 { rng.below(9) } else { 0 }
    sold = min(rng.below(4), left + delivered)
    discounted = rng.between(0, sold)
    left += delivered - sold
    discarded = if slot == 23 { left } else { 0 }
    hours[slot] = tally.Hour {
      delivered,
      sold,
      discounted,
      discount_yen: 30 * discounted,
      discarded,
    }
  }

  Record {
    day: samples.day_at(number),
    price,
    cost: rng.between(50, 100),
    is_closed: rng.chance(0.85),
    tally: tally.Tally(0, hours, calendar.early_hours([6, 11, 17])),
  }
}

fn send_day(clerk: TestClient, item: Str, record: Record) {
  entries = List.filled_by(24, slot => hour_entry(6 + slot, record.tally.hours[slot]))
  body = "\{\"price\":{record.price},\"cost\":{record.cost},\"hours\":[{entries.join(",")}]}"
  expect clerk.patch("{item}/days/{record.day}", body).status() == 200
  if record.is_closed { expect close(clerk, item, "{record.day}", 0).status() == 200 }
}

test "both reports are those of the days that were recorded, in whatever order" (seed: u64) {
  set_time_limit(5m)
  with_salmon(aoi => {
    var rng = random.new(seed), totals = figures.Figures {}, open_days = 0
    (from, to) = (samples.day_at(-21), samples.day_at(-1))
    period = calendar.Period { from, to }
    for at, item in [copy salmon, add_item(aoi, 1, item_body("Plum"))] {
      terms = Terms {
        price: rng.between(100, 300),
        cost: 100,
        pack_size: rng.between(1, 4),
        shelf_capacity: rng.between(4, 30),
        shelf_life_hours: rng.between(4, 48),
      }

      Terms { price, pack_size, shelf_capacity, shelf_life_hours, .. } = terms
      body = item_body("Item {at}", price, pack_size, shelf_capacity, shelf_life_hours)
      change_item(aoi, item, body)

      // Three Mondays and two Tuesdays pair up differently if they're out of order. The other days
      // are at the edges of the period, and of its reach.
      numbers = [-50, -49, -22, -21, -20, -14, -13, -7, -1, 0, 27]
      history = numbers.map(number => draw_day(edit rng, number))
      var shuffled = copy history
      rng.shuffle(edit shuffled)
      for record in shuffled { send_day(aoi, item, record) }

      days = figures.assess(history, period)
      shown = aoi.get("/stores/1/table?from={from}&to={to}")
      expect shown.json_at("items.{at}.rows") == json.encode(weekly.lines(terms, [6, 11, 17], days))
      expect shown.int_at("items.{at}.open_days") == figures.count_open(history, period)
      totals.add(days, calendar.whole_day)
      open_days += figures.count_open(history, period)
    }

    compared = admin().get("/comparison?from={from}&to={to}")
    expect compared.json_at("stores.0.figures") == json.encode(totals)
    expect compared.int_at("stores.0.open_days") == open_days
  })
}
