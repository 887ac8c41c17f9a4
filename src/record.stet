import ./calendar { Day }
import ./sheet { Price, Sheet }

// An item's sheet, with its day and that day's prices. Only a closed one is known to be complete.
pub data Record { day: Day, price: Price, cost: Price, is_closed: Bool, sheet: Sheet }
