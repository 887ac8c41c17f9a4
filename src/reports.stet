// The routes for the clerk's table and order sheet.
import error
import format
import json { Json }
import time
import server/db { Tx }
import server/http
import server/row_ids { Id }
import server/verbs { Verbs }
import ./access { AtStore, Items, Login }
import ./book
import ./calendar { Day, Period, Weekday, max_period_days }
import ./figures
import ./items { Item }
import ./ledger
import ./order_sheet { Advice, Known }
import ./placed
import ./printed
import ./stores { Paging }
import ./weekly { Line }

pub fn add_routes(edit router: http.Router<Login>) {
  router.with(http.Options { time_limit: 60s }, group => {
    group.query("GET /stores/:store/table", show_table)
    group.query("GET /stores/:store/table.txt", print_table)
    group.query("GET /stores/:store/order-sheet", show_order_sheet)
    group.query("GET /stores/:store/order-sheet.txt", print_order_sheet)
  })
}

pub fn period_of(from: Day?, to: Day?) -> Period {
  period_ending(from, to else calendar.yesterday(Clock.now()))
}

fn period_ending(from: Day?, to: time.Date) -> Period {
  calendar.period(from, to) else fail error.bad_request(
    "A period has to be 1 to {max_period_days} days, in the year 2000 or later."
  )
}

// ## The clerk's table

data TableQuery is http.Query {
  from: Day? = none,
  to: Day? = none,
  item: Int? = none,
  weekday: Weekday? = none,
}

// `open_days` have been started but not closed, and so aren't in `rows`.
data ItemTable is Json { id: Id<Items>, name: Text, open_days: Int, rows: List<Line> }
data Table is Json { from: Day, to: Day, items: List<ItemTable>, next: Text? }

fn show_table(at: AtStore, edit tx: Tx, query: TableQuery, paging: Paging) -> Table {
  period = period_of(query.from, query.to)
  var wanted = ledger.items_recorded_in(at, period)
  if query.item is some(id) { wanted = wanted.where("id = {id}") }
  page = tx.page<Item>(wanted, "id", paging.page())

  var tables = List<ItemTable>()
  for item in page.items {
    history = ledger.history(at, edit tx, item, period)
    var rows = weekly.lines(item.terms(), at.store.delivery_hours, figures.assess(history, period))
    if query.weekday is some(weekday) { rows.retain(row => row.weekday == weekday) }
    tables.push(ItemTable {
      id: item.id,
      name: item.name,
      open_days: figures.count_open(history, period),
      rows,
    })
  }

  Table { from: period.from, to: period.to, items: tables, next: page.next }
}

fn print_table(at: AtStore, edit tx: Tx, query: TableQuery, paging: Paging) -> http.Response {
  shown = show_table(at, edit tx, query, paging)
  var text = "{shown.from} to {shown.to}\n{printed.legend}\n"
  for item in shown.items {
    text.add("\n{printed.item_table(item.name, item.open_days, item.rows)}")
  }

  text_page(text, shown.next)
}

fn text_page(take text: Text, next: Str?) -> http.Response {
  if next is some(cursor) {
    text.add("\nFor more items, add after={cursor} to the query.\n")
  }

  http.text(200, text)
}

// ## The order sheet

data OrderSheetQuery is http.Query {
  day: Day,
  through: time.Hour? = none,
  from: Day? = none,
  to: Day? = none,
  item: Int? = none,
}

data OrderSheetItem { id: Id<Items>, name: Text, advice: format.Flat<Advice> }
data OrderSheet is Json { day: Day, from: Day, to: Day, items: List<OrderSheetItem>, next: Text? }

fn show_order_sheet(
  at: AtStore,
  edit tx: Tx,
  query: OrderSheetQuery,
  paging: Paging,
) -> OrderSheet {
  (day, schedule) = (query.day, at.store.delivery_hours)
  day_before = day.plus_days(-1) else panic("there are dates before the year 2000")
  period = period_ending(query.from, query.to else day_before)
  through = query.through.map(hour => calendar.slot_of(schedule, hour))
  request = order_sheet.Request { schedule, day, through, period }
  var wanted = access.items(at).read_only()
  if query.item is some(id) { wanted = wanted.where("id = {id}") }
  page = tx.page<Item>(wanted, "id", paging.page())

  var listed = List<OrderSheetItem>()
  for item in page.items {
    nearby = ledger.history(at, edit tx, item, Period { from: day, to: day }, book.days_before)
    orders = placed.around(at, edit tx, item, day, book.days_before)
    history = ledger.history(at, edit tx, item, period)
    advice = order_sheet.advise(request, Known { terms: item.terms(), nearby, orders, history })
    listed.push(OrderSheetItem { id: item.id, name: item.name, advice: format.Flat(advice) })
  }

  OrderSheet { day, from: period.from, to: period.to, items: listed, next: page.next }
}

fn print_order_sheet(
  at: AtStore,
  edit tx: Tx,
  query: OrderSheetQuery,
  paging: Paging,
) -> http.Response {
  shown = show_order_sheet(at, edit tx, query, paging)
  advised = shown.items.map(item => (item.name, item.advice.value))
  lines = printed.order_sheet_lines(at.store.delivery_hours, advised)
  text_page(
    "Orders for {shown.day}, by the demand of {shown.from} to {shown.to}\n\n{lines}",
    shown.next,
  )
}
