# Notes

## Rules that must always hold
1. Delivered units equal those sold, discarded and remaining, and a shelf never holds less than nothing.
2. An hour with an empty shelf is never treated as an hour without demand, even if an early truck is recorded in it. On a closed day it shows missed sales, if any of the item's closed days within four weeks of it wasn't bare.
3. A day with a sellout never shapes the hourly pattern.
4. A day that's only partly recorded never counts as a slow day.
5. Suggested orders are whole packs that fit the shelf. The table's fit on Monday as on any other day, however many weeks they're followed. The order sheet's fit in every replay, and never take room that a placed order or a recorded delivery needs.
6. The table never says that the shelf will be emptier than its own orders leave it.
7. Placing just what the order sheet suggests changes none of its units or `on_shelf` figures, and makes nothing overfull.
8. The order sheet counts nothing twice. Each placed order and each recorded unit belongs to exactly one delivery, and a recorded unit reaches the shelf once. An order is never counted along with its delivery's recorded units, even when the truck comes in the hour before it's due.
9. Neither placed orders nor `min_display` change any day's record, the table or the comparison.
10. What one clerk records is never lost to another's entry for a different hour or column, and is never counted twice.
11. A clerk never sees or changes another store's records.

## Other rules
- Stores are open all 24 hours, and an hour with no entry is one in which nothing happened.
- There is one area, so every manager sees every store.
- A discard happens at the end of its hour. Otherwise clearing the shelf just before a delivery would make every day a sellout.
- An hour can be recorded once it has begun, and a day closed once its last hour has. Days run from the year 2000.
- A store has 1 to 6 deliveries a day. The first can never move. If the others do, reports regroup past days by the new hours.
- A day opens with what the last recorded day left, or with nothing. Stock from before the first record is entered as a delivery.
- A correction carries on to later days. It's refused if it would leave one short, or change a closed day's count.
- A day keeps the item's price and cost from when it was first recorded. Its PATCH can correct them with `price` and `cost`. Suggestions use the item's current ones, and its current `min_display`.
- Nothing is deleted. An item drops out of the table and the comparison when it has no day in the period, but stays on the order sheet. Leave a day open if the item wasn't meant to be on sale for all of it.
- A discounted sale is demand. A store that marks down every evening is therefore told to keep ordering for those buyers.
- Public holidays and weather aren't known.
- A pattern comes from two or more days of the same weekday, or else two or more of the same kind (Monday to Friday, or the weekend), or else any day. They may be outside the report's period, so a day's estimate doesn't depend on the period, but can change as the next four weeks are closed.
- A row of the table counts a day as rough or unestimated only if it had a sellout in that row's hours.
- The text table rounds its averages to the nearest hundredth. So a row that missed a few hundredths over many days can print 0.00, where the JSON has its total.
- A row of the table has what happened from its delivery until the next, so a discard appears where it was made, and not under the delivery that brought it.
- A weekday with no usable day is ordered for by the average of its kind of day, or else of all days. `suggested_from` says which.
- A replayed week begins on Monday. The part weeks at the ends of a period make up one week, and a weekday with no usable day in a week uses one of its others again.
- In the table, the smaller of two orders that would lose the same is drafted. Thinning and topping up weigh only one pack at a time, so moving a pack may lose less still.
- An order can be placed for any day that isn't closed, past or future. It can be withdrawn even if its day is closed, or its hour is no longer a delivery's.
- `through` is an hour on the clock, so with a first delivery at 6, `through=5` is the whole day. It's taken at the clerk's word, even if that hour hasn't ended. If the day before is closed or has no record, `through` does nothing, and `through_ignored` is false.
- An overdue order's life runs from the sheet's start. Every unit has the item's current shelf life.
- Whether a suggestion makes a later delivery overfill the shelf, or overfill it further, is judged in each replay by itself. An order for no packs needs no room.
- A suggestion counts later orders, but not later suggestions. So placing a later one first can change an earlier one that isn't placed yet.
- A request that would leave an item's `min_display` above its `shelf_capacity` gets 400, even if it only changes the shelf. Items from before `min_display` existed have 0.
- On the order sheet, `packs` is null unless the row is `suggested`, and `overfull` is false unless it's `placed`. With no start, `stock`, `expired` and `unordered` are null. With no start or no usable day, so is every `on_shelf`, and `overfull` where it depends on that.
- In the comparison, `days` counts each item's days. A store that sold nothing is first if it lost money or had an empty shelf, and otherwise last. A loss too many times the sales to show as a percent is null, and ranks first too.
- An item's cost is at most its price, which is at most 100,000 yen. One pack has to fit its shelf, which holds at most 999, and it keeps for at most 168 hours. An hour's delivery, sales and discards are each at most 999 units, and a store has at most 10,000 items.
- Stores' names are unique, and so are items' within a store.
- All stores' items are numbered in one series, so a new item's id shows how many the others have added. That isn't seeing their records.
- An account may run any number of reports at once, though many slow ones can make other stores wait.
- Once a token is revoked or replaced, a request that was still arriving with it is refused. One that was already at work may finish, unless it's for a new token.
- ADMIN_TOKEN always signs in as account 1. To end it, change the setting.
