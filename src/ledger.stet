// Loads and saves records. An item's records form a chain, in which each opens with what the one
// before it left.
import error
import sql { Row }
import server/db { Tx }
import ./access { AtStore }
import ./calendar { Day, Period }
import ./items { Item, Locked }
import ./pattern { reach_in_days }
import ./record { Record }
import ./tally { Discount, Hour, Overdrawn, Price, Tally, Stock, Units, blank_hours, hours_in_day }

data RecordRow is Row {
  day: Day,
  price: Price,
  cost: Price,
  is_closed: Bool,
  opening: Stock,
  delivered: [Units; hours_in_day],
  sold: [Units; hours_in_day],
  discounted: [Units; hours_in_day],
  discount_yen: [Discount; hours_in_day],
  discarded: [Units; hours_in_day],
}

// Its shelf is judged by the store's current hours.
fn RecordRow.record(self, at: AtStore) -> Record {
  var hours = blank_hours
  for slot in 0..hours_in_day {
    hours[slot] = Hour {
      delivered: @delivered[slot],
      sold: @sold[slot],
      discounted: @discounted[slot],
      discount_yen: @discount_yen[slot],
      discarded: @discarded[slot],
    }
  }

  early = calendar.early_hours(at.store.delivery_hours)
  balanced = Tally(@opening, hours, early) catch _ { panic("only tallies that balance are saved") }
  Record { day: @day, price: @price, cost: @cost, is_closed: @is_closed, tally: balanced }
}

fn records_of(at: AtStore, item: Item) -> sql.Rows<access.Records> {
  access.records(at).read_only().where("item_id = {item.id}")
}

pub fn find(at: AtStore, edit tx: Tx, item: Item, day: Day) -> Record? {
  tx.one<RecordRow>("select * from {records_of(at, item)} where day = {day}")
    .map(row => row.record(at))
}

// The day can't change before the transaction ends, so it's safe to save over.
pub fn find_locked(at: AtStore, edit tx: Tx, locked: Locked, day: Day) -> Record? {
  find(at, edit tx, locked.item, day)
}

// A day that has no record yet starts with the stock that was last left, and the item's prices.
pub fn find_or_blank(at: AtStore, edit tx: Tx, locked: Locked, day: Day) -> Record {
  item = locked.item
  if find_locked(at, edit tx, locked, day) is some(found) { return found }

  last_left = tx.one<Stock>(
    "select remaining from {records_of(at, item)} where day < {day} order by day desc limit 1"
  )

  early = calendar.early_hours(at.store.delivery_hours)
  blank = Tally(last_left else 0, blank_hours, early) catch _ {
    panic("a blank tally takes nothing")
  }

  Record { day, price: item.price, cost: item.cost, is_closed: false, tally: blank }
}

// Saves a day, and passes any change in what it leaves on to the days after it. It fails if
// one of those would be left short, or has been closed with a count.
pub fn save(at: AtStore, edit tx: Tx, locked: Locked, before: Record, after: Record) {
  proved require after.day == before.day and after.tally.opening() == before.tally.opening()

  // A day's figures only change while it's open, and it stays open when they do.
  proved require if before.is_closed or after.is_closed {
    after == Record { ..before, is_closed: after.is_closed }
  }

  item = locked.item
  change = after.tally.remaining() - before.tally.remaining()
  if change != 0 { carry_forward(at, edit tx, item, after.day, change) }

  hours = after.tally.hours
  tx.execute("""
    insert into {access.records(at)} (store_id, item_id, day, price, cost, is_closed, opening,
      delivered, sold, discounted, discount_yen, discarded, remaining)
    values ({at.store.id}, {item.id}, {after.day}, {after.price}, {after.cost}, {after.is_closed},
      {after.tally.opening()},
      {hours.map(hour => hour.delivered)}::int[],
      {hours.map(hour => hour.sold)}::int[],
      {hours.map(hour => hour.discounted)}::int[],
      {hours.map(hour => hour.discount_yen)}::int[],
      {hours.map(hour => hour.discarded)}::int[],
      {after.tally.remaining()})
    on conflict (item_id, day) do update set price = excluded.price, cost = excluded.cost,
      is_closed = excluded.is_closed, delivered = excluded.delivered, sold = excluded.sold,
      discounted = excluded.discounted, discount_yen = excluded.discount_yen,
      discarded = excluded.discarded, remaining = excluded.remaining
    """)
}

fn carry_forward(at: AtStore, edit tx: Tx, item: Item, day: Day, change: Int) {
  for row in tx.all<RecordRow>(
    "select * from {records_of(at, item)} where day > {day} order by day"
  ) {
    if row.is_closed {
      fail error.conflict(
        "That changes the stock that was counted on {row.day.year}-{row.day.month}-{row.day.day}.",
        code: "later_day_closed",
      )
    }

    if row.record(at).tally.stock.any(units => units + change < 0) {
      fail error.conflict(
        "That leaves too few units for {row.day.year}-{row.day.month}-{row.day.day}.",
        code: "later_day_overdrawn",
      )
    }
  }

  tx.execute("""
    update {access.records(at)} set opening = opening + {change}, remaining = remaining + {change}
    where item_id = {item.id} and day > {day}
    """)
}

// The items that have a record in the period, so that those no longer sold drop out of reports.
pub fn items_recorded_in(at: AtStore, period: Period) -> sql.Rows<access.Items> {
  access.items(at).read_only().where("""
    id in (select item_id from {access.records(at)} where sheet.day between {period.from} and {period.to})
    """)
}

// An item's days in the period, and for `reach` days on each side. By default, those are the ones
// that may be similar to one of the period's.
pub fn history(
  at: AtStore,
  edit tx: Tx,
  item: Item,
  period: Period,
  reach: Int = reach_in_days,
) -> List<Record> {
  tx.all<RecordRow>("""
    select * from {records_of(at, item)}
    where day between {period.from}::date - {reach}::int and {period.to}::date + {reach}::int
    order by day
    """)
    .map(row => row.record(at))
}
