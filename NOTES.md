# Notes

## Rules that must always hold
1. Delivered units equal those sold, discarded and remaining, and a shelf never holds less than nothing.
2. An hour with an empty shelf is never treated as an hour without demand, even if an early truck is recorded in it. On a closed day it shows missed sales, if any of the item's closed days within four weeks of it wasn't bare.
3. A day with a sellout never shapes the hourly pattern.
4. A day that's only partly recorded never counts as a slow day.
5. Suggested orders are whole packs that fit the shelf. The table's fit on Monday as on any other day, however many weeks they're followed. The order sheet's fit in every replay, and never take room that a placed order or a recorded delivery needs.
6. The table never says that the shelf will be emptier than its own orders leave it.
7. Placing just what the order sheet suggests changes none of its units or `on_shelf` figures, and makes nothing overfull.
8. The order sheet counts nothing twice. Each placed order and each recorded unit belongs to exactly one delivery, and a recorded unit reaches the shelf once. An order is never counted along with its delivery's recorded units, even when the truck comes in the hour before it's due.
9. Neither placed orders nor `min_display` change any day's record, the table or the comparison.
10. What one clerk records is never lost to another's entry for a different hour or column, and is never counted twice.
11. A clerk never sees or changes another store's records.

## Other rules
- Stores are open all 24 hours, and an hour with no entry is one in which nothing happened.
- There is one area, so every manager sees every store.
- A discard happens at the end of its hour. Otherwise clearing the shelf just before a delivery would make every day a sellout.
- An hour can be recorded once it has begun, and a day closed once its last hour has. Days run from the year 2000.
- A delivery is recorded in the hour that it came, even if that isn't the hour that it was due.
- A store has 1 to 6 deliveries a day. The first can never move. If the others do, reports regroup past days by the new hours.
- A day opens with what the last recorded day left, or with nothing. Stock from before the first record is entered as a delivery, and lost or stolen units as discards.
- A correction carries on to later days. It's refused if it would leave one short, or change a closed day's count.
- A day keeps the item's price and cost from when it was first recorded. Its PATCH can correct them with `price` and `cost`. Suggestions use the item's current ones.
- Nothing is deleted. An item drops out of the table and the comparison when it has no day in the period, but stays on the order sheet. Leave a day open if the item wasn't meant to be on sale for all of it.
- Reports use only days that were closed with a matching count. The order sheet also reads open days, for their deliveries and the stock at `through`, but never for demand.
- A discounted sale is demand, and the yen given up counts as a loss. A store that marks down every evening is therefore told to keep ordering for those buyers.
- A day has a sellout if any hour is `empty` or `ran_out`, even one in which an early truck came.
- A similar day is one of the same item in the same store, within four weeks. Public holidays and weather aren't known.
- A pattern comes from two or more days of the same weekday, or else two or more of the same kind (Monday to Friday, or the weekend), or else any day. They may be outside the report's period, so a day's estimate doesn't depend on the period, but can change as the next four weeks are closed.
- If an item sells out every day, no day may shape a pattern, so its selling rate is spread evenly over the empty hours, and the figure is marked as rough.
- An empty hour misses at least 0.01 of a unit.
- `rough_days` counts the days that were estimated with no pattern, from their own rate or from the nearby days' sales. A row of the table counts a day as rough or unestimated only if it had a sellout in that row's hours.
- Every closed day is usable for suggestions, except a bare one that has no pattern. An item with no usable day in the period gets no suggestion.
- A bare day's unsold leftovers give no estimate to another day. So if an item has just two days, one with 2 units delivered and discarded in its first hour and one with nothing, both are unestimated.
- The text table rounds its averages to the nearest hundredth. So a row that missed a few hundredths over many days can print 0.00, where the JSON has its total.
- A row of the table has what happened from its delivery until the next, so a discard appears where it was made, and not under the delivery that brought it.
- A weekday with no usable day is ordered for by the average of its kind of day, or else of all days. `suggested_from` says which.
- A replayed week is a calendar week, from Monday. The part weeks at the ends of a period make up one week, and a weekday with no usable day in a week uses one of its others again.
- Of two orders that would lose the same, the smaller is drafted. A suggestion in the table assumes that the earlier ones were followed from an empty shelf, and doesn't look at today's shelf.
- A week that fits may still be changed because it loses money. Only one pack at a time is weighed, so moving a pack may lose less still.
- Replayed weeks may come in any order, so the table's orders have to fit even if one week's quiet Sunday is followed by another's quiet Monday, or the slowest week comes for ever.
- What a week gives up to fit is counted in packs, and not in yen.
- An order can be placed for any day that isn't closed, past or future. It can be withdrawn even if its day is closed, or its hour is no longer a delivery's.
- `through` is an hour on the clock, so with a first delivery at 6, `through=5` is the whole day. It's taken at the clerk's word, even if that hour hasn't ended. If the day before is closed or has no record, `through` does nothing, and `through_ignored` is false.
- An overdue order's life runs from the sheet's start. Every unit has the item's current shelf life.
- Whether a suggestion makes a later delivery overfill the shelf, or overfill it further, is judged in each replay by itself. An order for no packs needs no room.
- A suggestion counts later orders, but not later suggestions. So placing a later one first can change an earlier one that isn't placed yet.
- An item's `min_display` is a whole number of units from 0 to its `shelf_capacity`, and a request that would leave it outside that gets 400. If it's left out or null, a new item gets 0 and a changed one keeps what it had. Items from before it existed have 0.
- If a suggestion's `on_shelf` and units come to less than the item's current `min_display`, it's raised to the fewest packs that reach it, even at a loss, or else to the most that have room. It never wins over the shelf's room or a later order's, and a row that's left short has no warning. Later rows count the raised order. No other kind of row is raised.
- A raise leaves room for later placed orders and recorded deliveries, as any suggestion does, but not for later suggestions.
- On the order sheet, `packs` is null unless the row is `suggested`, and `overfull` is false unless it's `placed`. With no start, `stock`, `expired` and `unordered` are null. With no start or no usable day, so is every `on_shelf`, and `overfull` where it depends on that.
- A store ranks by the loss that's known. Its open days stay out of the ranking.
- In the comparison, `days` counts each item's days. A store that sold nothing is first if it lost money or had an empty shelf, and otherwise last. A loss too many times the sales to show as a percent is null, and ranks first too.
- An item's cost is at most its price, which is at most 100,000 yen. One pack has to fit its shelf, which holds at most 999, and it keeps for at most 168 hours. An hour's delivery, sales and discards are each at most 999 units, and a store has at most 10,000 items.
- Stores' names are unique, and so are items' within a store.
- All stores' items are numbered in one series, so a new item's id shows how many the others have added. That isn't seeing their records.
- An account may run any number of reports at once, though many slow ones can make other stores wait.
- Once a token is revoked or replaced, a request that was still arriving with it is refused. One that was already at work may finish, unless it's for a new token.
- ADMIN_TOKEN always signs in as account 1. To end it, change the setting.
