// An item's days have to add up and join up, whatever races or fails.
import json
import keys
import tasks
import server/db
import server/scenarios { becomes_true }
import server/test_db
import ../main { fake_keys }
import ./setup { add_clerk, close, enter, record_open_day, salmon, with_salmon }

with scenarios
with Keys, keys.KeyChecks = fake_keys()

test "clerks who record at once lose nothing, and can't both take the last unit" {
  with_salmon(aoi => {
    clerks = [aoi, add_clerk("ren", 1), add_clerk("mio", 1)]
    delivered = tasks.map_index(3, i => {
      enter(clerks[i], salmon, "2027-02-01", "\{\"hour\":{6 + i},\"delivered\":1}").status()
    })

    expect delivered == [200, 200, 200]
    sold = tasks.map_index(3, i => {
      enter(clerks[i], salmon, "2027-02-0{2 + i}", `{"hour":9,"sold":2}`).status()
    })

    expect sold.sorted() == [200, 409, 409]
    expect enter(aoi, salmon, "2027-02-09", "").int_at("remaining") == 1
  })
}

test "an entry that races a count is never closed out of it, on its day or a later one" {
  with_salmon(aoi => {
    (ren, counted_day) = (add_clerk("ren", 1), each("2027-02-01", "2027-02-02"))
    record_open_day(aoi, salmon, "2027-02-01", `{"hour":6,"delivered":8}`)
    statuses = simulate(only: [], () => tasks.map_index(2, i => if i == 0 {
      enter(aoi, salmon, "2027-02-01", `{"hour":7,"sold":3}`).status()
    } else {
      close(ren, salmon, counted_day, 8).status()
    }))

    expect statuses.sorted() == [200, 409]
    is_counted = statuses[1] == 200
    expect aoi.get("{salmon}/days/2027-02-01").int_at("remaining") == if is_counted { 8 } else { 5 }
    expect aoi.get("{salmon}/days/{counted_day}").contains(`"is_closed":true`) == is_counted
  })
}

test "clerks who fill in one hour's columns at once keep each other's" {
  with_salmon(aoi => {
    record_open_day(aoi, salmon, "2027-02-01", `{"hour":6,"delivered":8}`)
    entries = [`{"hour":7,"delivered":4}`, `{"hour":7,"sold":2}`, `{"hour":7,"discarded":1}`]
    statuses = simulate(only: [], () => {
      tasks.map_index(3, i => enter(aoi, salmon, "2027-02-01", entries[i]).status())
    })

    day = aoi.get("{salmon}/days/2027-02-01")
    expect statuses == [200, 200, 200]
    expect ["delivered", "sold", "discarded"].map(name => day.int_at("hours.1.{name}")) == [4, 2, 1]
  })
}

test "an entry that's retried after any fault counts once, on its day and the next" {
  set_time_limit(5m)
  with_salmon(aoi => {
    record_open_day(aoi, salmon, "2027-02-02", "")
    _ = simulate(() => enter(aoi, salmon, "2027-02-01", `{"hour":6,"delivered":8}`))
    expect becomes_true(5m, () => {
      enter(aoi, salmon, "2027-02-01", `{"hour":6,"delivered":8}`).end is :status(200)
    })

    expect aoi.get("{salmon}/days/2027-02-02").int_at("remaining") == 8
  })
}

test "the database itself refuses sheets that don't balance or don't join up" {
  with_salmon(aoi => {
    record_open_day(aoi, salmon, "2027-02-01", `{"hour":6,"delivered":8}`)
    record_open_day(aoi, salmon, "2027-02-02", "")
    with db.Pool = db.new_pool(), db.Db = test_db.of_scene() {
      expect db.execute("update sheet set sold[1] = 1") fails _
      expect db.execute(
        "update sheet set sold[1] = 1, remaining = 7 where day = '2027-02-01'"
      ) fails _
      expect db.execute(
        "update sheet set opening = 7, remaining = 7 where day = '2027-02-02'"
      ) fails _
      _ = db.execute("update sheet set sold[1] = 1, remaining = 7 where day = '2027-02-02'")
    }
  })
}

// Adds a day that opens with some units, and has these delivered in its first hour.
fn insert_sheet(day: Str, opening: Int, delivered: Int) {
  _ = db.execute("""
    insert into sheet select 1, 1, {day}::text::date, 150, 100, {opening}::bigint, {delivered}::int || z[2:], z, z, z, z,
      {opening + delivered}::bigint, false
    from array_fill(0, array[24]) z
    """)
}

test "the database itself refuses a new sheet that doesn't join the days on each side" {
  with_salmon(aoi => {
    record_open_day(aoi, salmon, "2027-02-02", `{"hour":6,"delivered":8}`)
    record_open_day(aoi, salmon, "2027-02-04", "")
    with db.Pool = db.new_pool(), db.Db = test_db.of_scene() {
      expect insert_sheet("2027-02-05", 7, 0) fails _
      expect insert_sheet("2027-02-03", 8, 1) fails _
      expect insert_sheet("2027-02-01", 0, 1) fails _
      insert_sheet("2027-02-03", 8, 0)
      insert_sheet("2027-02-05", 8, 1)
    }
  })
}

type Few = Int where 0 <= it <= 3
type Third = Int where 0 <= it <= 2

type Action =
  | set(day: Third, hour: Third, delivered: Few, sold: Few)
  | count(day: Third, units: Few)
  | reopen(day: Third)

type Actions = List<Action> where it.size <= 12

// Three days of three hours, as one run of changes to the stock.
data Model {
  changes: [Int; 9] = [0; 9],
  counts: [Int?; 3] = [none; 3],
  exists: [Bool; 3] = [false; 3],
}

fn Model.left_after(self, day: Int) -> Int { @changes[..3 * day + 3].sum() }

fn Model.is_sound(self) -> Bool {
  (every done in 0..=9 { @changes[..done].sum() >= 0 })
    and every day in 0..3 { @counts[day] is none or @counts[day] == @left_after(day) }
}

test "the server agrees with a plain run of stock changes" (actions: Actions) {
  set_time_limit(5m)
  with_salmon(aoi => {
    var model = Model {}
    for action in actions {
      var next = copy model
      (reply, is_allowed) = match action {
        :set(day, hour, delivered, sold) => {
          next.changes[3 * day + hour] = delivered - sold
          next.exists[day] = true
          entry = json.object()
            .put("hour", [6, 23, 5][hour])
            .put("delivered", delivered)
            .put("sold", sold)
          (enter(aoi, salmon, "2027-02-0{day + 1}", entry.finish()), model.counts[day] is none)
        }
        :count(day, units) => {
          next.counts[day] = units
          next.exists[day] = true
          (close(aoi, salmon, "2027-02-0{day + 1}", units), true)
        }
        :reopen(day) => {
          next.counts[day] = none
          (aoi.delete("{salmon}/days/2027-02-0{day + 1}/count"), model.exists[day])
        }
      }

      expect reply.status() < 500 and (reply.status() < 300) == (is_allowed and next.is_sound())
      if reply.status() < 300 { model = next }
    }

    for day in 0..3 {
      shown = aoi.get("{salmon}/days/2027-02-0{day + 1}")
      expect (shown.status() == 200) == model.exists[day]
      if model.exists[day] { expect shown.int_at("remaining") == model.left_after(day) }
    }
  })
}
