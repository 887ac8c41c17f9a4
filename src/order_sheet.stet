// One item's part of the order sheet: its shelf at the start, and a row for each of the day's
// deliveries.
import json { Json }
import time
import ./book { Book, Source, Start }
import ./calendar { Schedule }
import ./orders { Terms }

pub type Status = delivered | placed | unknown

// A figure is none if it can't be worked out.
pub data Row { hour: time.Hour, status: Status, units: Int? }
pub data Entry { stock: Int?, expired: Int?, unordered: Int?, rows: List<Row> }

pub Row is Json { writes_null = true }
pub Entry is Json { writes_null = true }

pub fn entry(terms: Terms, schedule: Schedule, booked: Book, start: Start?) -> Entry {
  spans = book.spans(schedule, book.days_before)
  Entry {
    stock: start.map(known => known.stock),
    expired: start.map(known => booked.count_expired(known, terms.shelf_life_hours)),
    unordered: start.map(known => booked.count_unordered(known)),
    rows: List.filled_by(spans.size, at => row(schedule[at], booked.source(spans[at]))),
  }
}

fn row(hour: time.Hour, source: Source) -> Row {
  match source {
    :delivered(units) => Row { hour, status: :delivered, units }
    :placed(units) => Row { hour, status: :placed, units }
    :unordered => Row { hour, status: :unknown, units: none }
  }
}
