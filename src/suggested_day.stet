// Suggests the orders on one day's order sheet, in three steps. Each delivery in turn gets the
// packs that lose least, and those are raised if the display needs more. Then, if the day has no
// units at all, a single pack is tried.
import ./book { Book, Span, Supply, hours_followed }
import ./forecast { Forecast, Losses }
import ./missed { hundredths }
import ./search
import ./terms { Terms }

// A delivery that was unordered has an order for whole packs, and any other is as it was.
pub spec fn is_filled(filled: Book, booked: Book, span: Span, terms: Terms) -> Bool {
  if booked.source(span) != :unordered { return filled.source(span) == booked.source(span) }
  filled.ordered[span.from] is some(units)
    and filled.source(span) == :placed(units)
    and units % terms.pack_size == 0
    and units <= terms.shelf_capacity
}

// Returns the book as it would be if each of these deliveries got its suggestion, unless it already
// has an order or a record.
pub fn fill(ahead: Forecast, booked: Book, spans: [Span]) -> Book {
  proved require book.are_in_order(spans) and every span in spans { booked.deliveries.has(span) }
  claim ahead.leaves_room(result.supply(ahead.start), booked.supply(ahead.start))
  claim result.adds_only_to(booked, spans)
  claim every span in spans { is_filled(result, booked, span, ahead.terms) }

  var filled = copy booked
  for done, span in spans {
    // Each order leaves room for all that was there before it, and so they all do together.
    invariant ahead.leaves_room(filled.supply(ahead.start), booked.supply(ahead.start))
    invariant every at, other in spans {
      if at < done {
        is_filled(filled, booked, other, ahead.terms)
      } else {
        filled.source(other) == booked.source(other)
      }
    }

    if booked.source(span) == :unordered {
      proof book.no_packs_bring_nothing(filled, ahead.start, span)
      trial = Trial(ahead, filled, span)
      packs = trial.raised_for_display(trial.least_losing())
      filled = filled.with_order(span, packs * ahead.terms.pack_size)
    }
  }

  span = single_pack_span(ahead, booked, filled, spans) else return filled
  filled.with_order(span, ahead.terms.pack_size)
}

// ## Trying an order

// Tries orders for one delivery. `before` is what comes without one.
type Trial { ahead: read Forecast, booked: read Book, span: Span, before: Supply }
  claim @before == @booked.supply(@ahead.start)

fn Trial.new(ahead: Forecast, booked: Book, span: Span) -> Trial {
  Trial { ahead, booked, span, before: booked.supply(ahead.start) }
}

// The packs fit the shelf, and leave room for all that's coming.
spec fn can_take(ahead: Forecast, booked: Book, span: Span, packs: Int) -> Bool {
  units = packs * ahead.terms.pack_size
  0 <= units <= ahead.terms.shelf_capacity
    and ahead.leaves_room(
      booked.with_order(span, units).supply(ahead.start),
      booked.supply(ahead.start),
    )
}

spec fn Trial.can_take(self, packs: Int) -> Bool { can_take(@ahead, @booked, @span, packs) }

fn Trial.supply_with(self, packs: Int) -> Supply {
  @booked.with_order(@span, packs * @ahead.terms.pack_size).supply(@ahead.start)
}

// Returns what would come with this order, or none if there's no room for it.
fn Trial.order(self, packs: Int) -> Supply? {
  require packs >= 0
  claim (result is not none) == @can_take(packs)

  if packs * @ahead.terms.pack_size > @ahead.terms.shelf_capacity { return none }
  tried = @supply_with(packs)
  if @ahead.overfills_more(tried, @before) { none } else { tried }
}

// ## First, lose least

// The cost of all that ever expires, and the margin that's missed in this delivery's hours. It's
// for all the replays together, in hundredths of a yen.
fn Trial.loss(self, supply: Supply) -> Int {
  Terms { price, cost, .. } = @ahead.terms
  Losses { expired, unserved } = @ahead.losses(supply, @span.from, @span.until)
  expired * cost + unserved * (price - cost)
}

// A pack never sells better than the one before it, or fits where that one didn't. So the packs
// that are worth adding all come before those that aren't.
fn Trial.least_losing(self) -> Int {
  claim result >= 0 and (result == 0 or @can_take(result))

  search.count_passing(@ahead.terms.shelf_capacity / @ahead.terms.pack_size, packs => {
    @order(packs) is some(tried) and @loss(tried) < @loss(@supply_with(packs - 1))
  })
}

// ## Second, raise for display

// Raises `best` to the fewest packs that bring the shelf to `min_display`. If those have no room,
// it stops at the most that have, since no suggestion may overfill the shelf (NOTES.md).
fn Trial.raised_for_display(self, best: Int) -> Int {
  proved require 0 <= best <= @ahead.terms.shelf_capacity
  claim result == best or (result > best and @can_take(result))
  claim if @ahead.terms.min_display == 0 { result == best }

  // No pack is added that the display doesn't need, and it's only left short for lack of room.
  spec shown =
    @ahead.on_shelf(@booked.supply(@ahead.start), @span.from) + result * @ahead.terms.pack_size
  claim result == best or shown - @ahead.terms.pack_size < @ahead.terms.min_display
  claim if @order(result + 1) returns _ {
    shown >= @ahead.terms.min_display or not @can_take(result + 1)
  }

  Terms { pack_size, shelf_capacity, min_display, .. } = @ahead.terms
  if best * pack_size >= min_display { return best }

  wanted = (min_display - @ahead.on_shelf(@before, @span.from)).ceil_div(pack_size)
  most = min(wanted, shelf_capacity / pack_size)
  best + search.count_passing(most - best, more => @order(best + more) is not none)
}

// ## Third, try a single pack
// A slow seller's pack can pay over its life, though no one delivery's hours are worth it.

// Returns the delivery that gets one, if any does. `filled` is `booked` after the first two steps.
fn single_pack_span(ahead: Forecast, booked: Book, filled: Book, spans: [Span]) -> Span? {
  claim if result is some(span) {
    spans.has(span)
      and booked.source(span) == :unordered
      and filled.source(span) == :placed(0)
      and can_take(ahead, filled, span, 1)
  }

  if spans.any(span => filled.source(span) != :placed(0)) { return none }
  Terms { price, cost, pack_size, .. } = ahead.terms
  var best: Span? = none, best_gain = 0
  for span in spans {
    // It has to be a suggestion, whose own hours need the pack and have room for it.
    if booked.source(span) != :unordered { continue }
    trial = Trial(ahead, filled, span)
    if ahead.losses(trial.before, span.from, span.until).unserved == 0 { continue }
    tried = trial.order(1) else continue

    // It gains the sales that it would ever add, less its cost. The earliest wins a tie.
    added = ahead.losses(trial.before, span.from, hours_followed).unserved
      - ahead.losses(tried, span.from, hours_followed).unserved
    gain = added * price - ahead.weeks.size * pack_size * hundredths * cost
    if gain > best_gain { (best, best_gain) = (span, gain) }
  }

  best
}
