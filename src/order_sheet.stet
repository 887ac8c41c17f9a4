// One item's part of the order sheet: its shelf at the start, and a row for each of the day's
// deliveries.
import json { Json }
import time
import ./book { Book, Source, Start }
import ./calendar { Day, Schedule }
import ./figures { Assessed }
import ./forecast { Forecast }
import ./orders { Terms }

pub type Status = delivered | placed | suggested | unknown

// A figure is none if it can't be worked out.
pub data Row {
  hour: time.Hour,
  status: Status,
  packs: Int? = none,
  units: Int?,
  on_shelf: Int?,
  overfull: Bool? = false,
}

pub data Entry { stock: Int?, expired: Int?, unordered: Int?, rows: List<Row> }

pub Row is Json { writes_null = true }
pub Entry is Json { writes_null = true }

pub fn entry(
  terms: Terms,
  schedule: Schedule,
  day: Day,
  booked: Book,
  start: Start?,
  days: [Assessed],
) -> Entry {
  spans = book.spans(schedule, book.days_before)
  rows = if start is some(known) and Forecast.of(terms, day, known, days) is some(ahead) {
    suggested_rows(ahead, schedule, booked)
  } else {
    List.filled_by(spans.size, at => row(terms, schedule[at], booked.source(spans[at]), none))
  }

  Entry {
    stock: start.map(known => known.stock),
    expired: start.map(known => booked.count_expired(known, terms.shelf_life_hours)),
    unordered: start.map(known => booked.count_unordered(known)),
    rows,
  }
}

// These are the rows that there would be once the suggestions were placed, except for their status.
fn suggested_rows(ahead: Forecast, schedule: Schedule, booked: Book) -> List<Row> {
  spans = book.spans(schedule, book.days_before)
  filled = ahead.fill(booked, spans)
  supply = filled.supply(ahead.start)
  List.filled_by(spans.size, at => {
    (hour, source) = (schedule[at], filled.source(spans[at]))
    on_shelf = ahead.on_shelf(supply, spans[at].from)
    if booked.source(spans[at]) == :unordered and source is :placed(units) {
      Row { hour, status: :suggested, packs: units / ahead.terms.pack_size, units, on_shelf }
    } else {
      row(ahead.terms, hour, source, on_shelf)
    }
  })
}

fn row(terms: Terms, hour: time.Hour, source: Source, on_shelf: Int?) -> Row {
  match source {
    :delivered(units) => Row { hour, status: :delivered, units, on_shelf }
    :placed(units) => Row {
      hour,
      status: :placed,
      units,
      on_shelf,
      overfull: is_overfull(terms, units, on_shelf),
    }
    :unordered => Row { hour, status: :unknown, units: none, on_shelf }
  }
}

fn is_overfull(terms: Terms, units: Int, on_shelf: Int?) -> Bool? {
  if units == 0 { return false }
  units > terms.shelf_capacity or units + (try on_shelf) > terms.shelf_capacity
}
