// How an item's sales spread over a day, learned from similar days that never sold out.
import json { Json }
import time
import ./calendar { Day, Weekday, weekday_of }
import ./record { Record }
import ./tally { hours_in_day }

// How far before or after a day another can be, and still be similar.
pub const reach_in_days = 28

// From the closest to the loosest. One day alone is a noisy guide, so it's the last resort.
pub table Likeness | least_days: Int {
  same_weekday     | 2
  same_kind_of_day | 2
  any_day          | 1
}

pub Likeness is Json

// The rule for similar days, said apart from the code so that one slip can't change both.
pub spec fn weekdays_are_alike(weekday: Weekday, other: Weekday, likeness: Likeness) -> Bool {
  later = max(weekday.days_after_monday(), other.days_after_monday())
  earlier = min(weekday.days_after_monday(), other.days_after_monday())
  likeness == :any_day
    or weekday == other
    or (likeness == :same_kind_of_day and (later < 5 or earlier >= 5))
}

spec fn days_are_alike(day: Day, other: Day, likeness: Likeness) -> Bool {
  -28 <= time.days_between(day, other) <= 28
    and weekdays_are_alike(weekday_of(day), weekday_of(other), likeness)
}

pub fn is_within_four_weeks(day: Day, other: Day) -> Bool {
  time.days_between(day, other).abs() <= reach_in_days
}

fn is_similar(day: Day, other: Day, likeness: Likeness) -> Bool {
  claim result == days_are_alike(day, other, likeness)

  is_within_four_weeks(day, other) and weekdays_match(weekday_of(day), weekday_of(other), likeness)
}

// The two kinds of day are working days and weekends.
pub fn weekdays_match(weekday: Weekday, other: Weekday, likeness: Likeness) -> Bool {
  claim result == weekdays_are_alike(weekday, other, likeness)

  match likeness {
    :same_weekday => weekday == other
    :same_kind_of_day => weekday.is_weekend() == other.is_weekend()
    :any_day => true
  }
}

// The only source of a Pattern.
pub type StockedDays { pub readonly records: List<Record> }
  // No day with a sellout is among them, and nor is one that may be incomplete.
  claim every record in @records { record.is_closed and record.tally.always_had_stock() }

pub fn StockedDays.among(history: [Record]) -> StockedDays {
  claim result.records
    == history.filter(record => record.is_closed and record.tally.always_had_stock())

  StockedDays {
    records: history.filter(record => record.is_closed and not record.tally.has_sellout()),
  }
}

// `sold` has each hour's sales, added up over `days` days.
pub type Pattern {
  pub readonly likeness: Likeness,
  pub readonly days: Int,
  pub readonly sold: [Int; hours_in_day],
}
  claim @days >= 1 and @sold.sum() >= 1 and every units in @sold { units >= 0 }

spec fn StockedDays.like(self, day: Day, likeness: Likeness) -> [Record] {
  @records.filter(record => days_are_alike(day, record.day, likeness))
}

// There are enough such days for a pattern, and one of them sold something.
spec fn StockedDays.suffice(self, day: Day, likeness: Likeness) -> Bool {
  similar = @like(day, likeness)
  (similar.size >= 2 or likeness == :any_day) and any record in similar {
    any slot in 0..hours_in_day { record.tally.hours[slot].sold > 0 }
  }
}

// The days that a pattern has to come from, or none if no days will do.
pub spec fn StockedDays.closest(self, day: Day) -> Likeness? {
  if @suffice(day, :same_weekday) { return :same_weekday }
  if @suffice(day, :same_kind_of_day) { return :same_kind_of_day }
  if @suffice(day, :any_day) { return :any_day }
  none
}

// The pattern is just the sales of the similar days that had stock.
pub spec fn StockedDays.give(self, day: Day, pattern: Pattern) -> Bool {
  similar = @like(day, pattern.likeness)
  pattern.days == similar.size and every slot in 0..hours_in_day {
    pattern.sold[slot] == similar.sum(record => record.tally.hours[slot].sold)
  }
}

proof fn some_day_sold(days: [Record], sold: [Int]) {
  require sold.size == hours_in_day
  require every slot in 0..hours_in_day {
    sold[slot] == days.sum(record => record.tally.hours[slot].sold)
  }

  claim (sold.sum() >= 1) == any record in days {
    any slot in 0..hours_in_day { record.tally.hours[slot].sold > 0 }
  }

  prove every slot in 0..hours_in_day { sold[slot] >= 0 }
}

// Returns none if there are too few such days, or they sold nothing and so have no shape.
fn StockedDays.pattern_by(self, day: Day, likeness: Likeness) -> Pattern? {
  claim (result is not none) == @suffice(day, likeness)
  claim if result is some(pattern) { pattern.likeness == likeness and @give(day, pattern) }

  similar = @records.filter(record => is_similar(day, record.day, likeness))
  days = similar.size
  var sold = [0; hours_in_day]
  for slot in 0..hours_in_day {
    sold[slot] = similar.sum(record => record.tally.hours[slot].sold)
  }

  proof some_day_sold(similar, sold)
  if days < likeness.least_days or sold.sum() < 1 { return none }
  Pattern { likeness, days, sold }
}

pub fn StockedDays.pattern_for(self, day: Day) -> Pattern? {
  claim result?.likeness == @closest(day)
  claim if result is some(pattern) { @give(day, pattern) }

  // One day in reach that had stock and sold something is always enough.
  claim (result is not none) == any record in @records {
    -28 <= time.days_between(day, record.day) <= 28
      and any slot in 0..hours_in_day { record.tally.hours[slot].sold > 0 }
  }

  @pattern_by(day, :same_weekday)
    else @pattern_by(day, :same_kind_of_day)
    else @pattern_by(day, :any_day)
}
