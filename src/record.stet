import ./calendar { Day }
import ./tally { Price, Tally }

// An item's tally, with its day and that day's prices. Only a closed one is known to be complete.
pub data Record { day: Day, price: Price, cost: Price, is_closed: Bool, tally: Tally }
