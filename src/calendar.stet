// A store's time. Its day starts with its first delivery and lasts 24 hours, so the small hours
// belong to the evening's delivery.
import time

pub const max_deliveries = 6

// The clock hours at which a store's deliveries are due.
pub type Schedule = List<time.Hour> where is_schedule(it), "must be 1 to 6 hours, in rising order"

pub fn is_schedule(hours: [time.Hour]) -> Bool {
  1 <= hours.size <= max_deliveries and every at in 1..hours.size { hours[at - 1] < hours[at] }
}
