// What an item's orders depend on: its prices, its packs, its shelf and how long it keeps.
import ./calendar { days_in_week }
import ./tally { Price, Units, hours_in_day, max_units }

pub type Count = Int where 1 <= it <= max_units
pub type ShelfLife = Int where 1 <= it <= days_in_week * hours_in_day

pub data Terms {
  price: Price,
  cost: Price,
  pack_size: Count,
  shelf_capacity: Count,
  shelf_life_hours: ShelfLife,
  min_display: Units = 0,  // Only the order sheet uses this.
}
