// One item's part of the order sheet: its shelf at the start, and a row for each of the day's
// deliveries.
import json { Json }
import time
import ./book { Book, PlacedOrder, Source, Span, StartChoice }
import ./calendar { Day, Period, Schedule }
import ./figures
import ./forecast { Forecast }
import ./record { Record }
import ./suggested_day
import ./tally { Slot }
import ./terms { Terms }

pub type Status = delivered | placed | suggested | unknown

// A figure is none if it can't be worked out.
pub data Row {
  hour: time.Hour,
  status: Status,
  packs: Int? = none,
  units: Int?,
  on_shelf: Int?,
  overfull: Bool? = false,
}

// What the order sheet says of one item.
pub data Advice {
  stock: Int?,
  expired: Int?,
  unordered: Int?,
  through_ignored: Bool,
  rows: List<Row>,
}

pub Row is Json { writes_null = true }
pub Advice is Json { writes_null = true }

// What a store's sheet is asked for. `period` has the days whose demand is replayed.
pub data Request { schedule: Schedule, day: Day, through: Slot?, period: Period }

// What's known of one item. `nearby` and `orders` reach `book.days_before` days to each side of the
// sheet's day, and `history` has the period's days and those that may be similar to them.
pub data Known { terms: Terms, nearby: [Record], orders: [PlacedOrder], history: [Record] }

pub fn advise(request: Request, item: Known) -> Advice {
  claim result.rows.map(shown => shown.hour) == request.schedule
  claim if book.choose_start(request.day, request.through, item.nearby).start is some(start)
      and Forecast.of(item.terms, request.day, start, figures.assess(item.history, request.period))
        is some(ahead) {
    result.rows
      == suggested_rows(ahead, Book(request.schedule, request.day, item.nearby, item.orders))
  } else {
    every shown in result.rows { shown.status != :suggested and shown.on_shelf is none }
  }

  Request { schedule, day, through, period } = request
  booked = Book(schedule, day, item.nearby, item.orders)
  StartChoice { start, through_ignored } = book.choose_start(day, through, item.nearby)
  days = figures.assess(item.history, period)
  rows = if start is some(found) and Forecast.of(item.terms, day, found, days) is some(ahead) {
    suggested_rows(ahead, booked)
  } else {
    spans = booked.order_day()
    List.filled_by(spans.size, at => row(item.terms, schedule[at], booked.source(spans[at]), none))
  }

  Advice {
    stock: start.map(found => found.stock),
    expired: start.map(found => booked.count_expired(found, item.terms.shelf_life_hours)),
    unordered: start.map(found => booked.count_unordered(found)),
    through_ignored,
    rows,
  }
}

spec fn Row.fits(self, terms: Terms) -> Bool {
  @packs is some(packs)
    and @units is some(units)
    and @on_shelf is some(on_shelf)
    and packs >= 0
    and units == packs * terms.pack_size
    and (packs == 0 or on_shelf + units <= terms.shelf_capacity)
}

// It has the source's units, and is overfull just if they're a placed order's and don't fit.
spec fn Row.shows(self, source: Source, terms: Terms) -> Bool {
  @on_shelf is some(on_shelf) and (@packs is none) == (@status != :suggested) and match source {
    :delivered(units) => @status == :delivered and @units == units and @overfull == false
    :placed(units) => (@status is :placed | :suggested)
      and @units == units
      and @overfull
        == (@status == :placed and units != 0 and on_shelf + units > terms.shelf_capacity)
    :unordered => false
  }
}

// `placed` is `booked` with an order for each suggested row, at its hour, and no other change.
spec fn are_placed(rows: [Row], booked: Book, placed: Book) -> Bool {
  spans = booked.order_day()
  rows.size == spans.size and placed.adds_only_to(booked, spans) and every at, shown in rows {
    if shown.status == :suggested { placed.ordered[spans[at].from] == shown.units }
  }
}

// These are the rows that there would be once the suggestions were placed, except for their status.
fn suggested_rows(ahead: Forecast, booked: Book) -> List<Row> {
  claim result.map(shown => shown.hour) == booked.schedule
  claim every at, span in booked.order_day() {
    (result[at].status == :suggested) == (booked.source(span) == :unordered)
  }

  claim every shown in result {
    if shown.status == :suggested { shown.fits(ahead.terms) }
  }

  // Once the suggestions are placed, `on_shelf` is true, and everything else still has its room.
  spec placed = suggested_day.fill(ahead, booked, booked.order_day())
  claim are_placed(result, booked, placed)
  claim every at, span in booked.order_day() { result[at].shows(placed.source(span), ahead.terms) }
  claim ahead.leaves_room(placed.supply(ahead.start), booked.supply(ahead.start))
  claim every at, span in booked.order_day() {
    result[at].on_shelf is some(units)
      and ahead.is_most_held(placed.supply(ahead.start), span.from, units)
  }

  spans = booked.order_day()
  filled = suggested_day.fill(ahead, booked, spans)
  List.filled_by(
    spans.size,
    at => filled_row(ahead, booked, filled, booked.schedule[at], spans[at]),
  )
}

fn filled_row(ahead: Forecast, booked: Book, filled: Book, hour: time.Hour, span: Span) -> Row {
  proved require booked.deliveries.has(span) and filled.deliveries.has(span)
  proved require span.from >= ahead.start.hour
    and suggested_day.is_filled(filled, booked, span, ahead.terms)
  claim result.hour == hour and (result.status == :suggested) == (booked.source(span) == :unordered)
  claim result.on_shelf is some(units)
    and ahead.is_most_held(filled.supply(ahead.start), span.from, units)
  claim result.shows(filled.source(span), ahead.terms)
  claim if result.status == :suggested { result.units == filled.ordered[span.from] }
  claim if result.status == :suggested
      and ahead.leaves_room(filled.supply(ahead.start), booked.supply(ahead.start)) {
    result.fits(ahead.terms)
  }

  (source, on_shelf) = (filled.source(span), ahead.on_shelf(filled.supply(ahead.start), span.from))
  if booked.source(span) == :unordered and source is :placed(units) {
    Row { hour, status: :suggested, packs: units / ahead.terms.pack_size, units, on_shelf }
  } else {
    row(ahead.terms, hour, source, on_shelf)
  }
}

// Once every suggestion is placed, the rows have the same figures, and no more are overfull.
pub proof fn placing_changes_only_the_status(ahead: Forecast, booked: Book, placed: Book) {
  require are_placed(suggested_rows(ahead, booked), booked, placed)
  claim every at, was in suggested_rows(ahead, booked) {
    suggested_rows(ahead, placed)[at]
      == if was.status == :suggested {
        Row { ..was, status: :placed, packs: none, overfull: false }
      } else {
        was
      }
  }

  // The rows were worked out from this very book, and it has nothing left to suggest.
  prove placed.ordered == suggested_day.fill(ahead, booked, booked.order_day()).ordered
  prove suggested_day.fill(ahead, placed, placed.order_day()) == placed
}

fn row(terms: Terms, hour: time.Hour, source: Source, on_shelf: Int?) -> Row {
  match source {
    :delivered(units) => Row { hour, status: :delivered, units, on_shelf }
    :placed(units) => Row {
      hour,
      status: :placed,
      units,
      on_shelf,
      overfull: is_overfull(terms, units, on_shelf),
    }
    :unordered => Row { hour, status: :unknown, units: none, on_shelf }
  }
}

fn is_overfull(terms: Terms, units: Int, on_shelf: Int?) -> Bool? {
  if units == 0 { return false }
  units > terms.shelf_capacity or units + (try on_shelf) > terms.shelf_capacity
}
