# Reviews

## 2027-01-07, at d86893e
One bug, in missed sales. None was found in `min_display`.

Unless a case says otherwise, deliveries are at 6, 11 and 17, and the item has a price of 150, a cost of 100, packs of 4, a shelf of 20 and a life of 24 hours. Dates are in November 2026, and days are closed. Rows are units, with `on_shelf` in brackets. On the *usual 2nd*, 8 are delivered at hour 6 and 12 at 11; 4 are sold at 7, 8 at 12 and 6 at 18; and 2 are discarded at 5.

### Bug: a day with an empty shelf counts as a day without demand, if the next truck is a few minutes early
**Input.** One delivery, at 6. Packs of 2, a shelf of 40 and a life of 18 hours. On each day from the 2nd to the 9th, 20 are delivered at hour 6, 9 are sold at 7 and 9 at 12, and 2 are discarded at 23, except that:
- Tuesday the 3rd gets no truck, and sells and discards nothing.
- Wednesday's truck comes at 05:50. As README.md says to, the clerk records its 20 in hour 5 of the 3rd, in place of hour 6 of the 4th, and closes the 3rd at 20.

**The right answer** is about what the program gives when that truck comes at 06:00. Tuesday's customers met an empty shelf either way, and the item sold 18 on every other day. SPEC.md says that hours with an empty shelf are never treated as hours without demand.

| | Truck at 06:00 | Truck at 05:50 |
|-|-|-|
| The 3rd's `missed` | 18.00, in 24 empty hours | **0.23**, in 23 |
| Tuesday's order in the table, from the 2nd to the 9th | 18 | **0** |
| The order sheet for the 10th | 18 | **0**, with no warning |
| `loss_percent` from the 2nd to the 9th | 23.28 | **18.58** |

So the store now ranks better than one that was stocked every day, and discarded 3 a day (22.22). A clerk who follows the sheet leaves the shelf bare on the next four Tuesdays: it suggests 0 through December 1.

**It happens without an early truck too.** Let every truck but Tuesday's come in its own day, with the 2nd's at hour 7, and discard the 2nd's last 2 units in hour 6 of the 3rd. The 3rd misses 0.23, and Tuesday's order is 0. If they're discarded an hour sooner, it's 18.00 and 18.

The figure is marked as rough, and meets the letter of NOTES.md and the claims, which ask only for 0.01 an hour. But no owner would want it.

### For the owner to decide
These follow the rules as written, but could hurt a user. Each was seen.
1. **Should a raise be allowed to cancel lunch's order?** Take packs of 6, a shelf of 10 and a life of 6 hours. On the 2nd, 1, 6 and 6 are delivered on time, 6 are sold at 12 and 6 at 18, and 1 is discarded at 5. The sheet for the 3rd has 0 (0), 6 (0), 6 (0). With a `min_display` of 1 it has 6 (0), 0 (6), 6 (0). The morning's 6 expire at noon, so all are wasted, all of lunch is missed, and the shelf is empty until 17:00.
2. **Should one very quiet day be a pattern?** Take one delivery, packs of 2 and a shelf of 100. From the 2nd to the 8th, 20 come at 6 and sell 2 an hour from 8 to 17. The 2nd misses a rough 20.82, and the order is 40. Add a 1st on which 20 came, 1 sold at hour 20 and 19 were discarded at 5: the 2nd now misses 73.11, and the order is 92. If that one sale was at hour 7, it's 0.12 and 20. Neither is marked as rough.
3. **Should the sheet warn of a row that's short of `min_display`?** This is the open question in NOTES.md, and the row can be left with nothing at all. Take the ticket's case 3, with a `min_display` of 3 and a life of 36 hours, and place 5 packs for the 4th at 6. The 3rd's sheet goes from 4 (0), 0 (4), 0 (3) to 0 (0), 0 (0), 0 (0).
4. **Should the sheet warn when a record and an order don't match?** After the usual 2nd, place 1, 2 and 2 packs for the 3rd, which stays open and sells as the 2nd did. If the 17:00 truck comes at 15, the 4th's sheet with `through=22` has 0, 4, 4 and not 4, 8, 4. Or add one stray unit at hour 5 of the 2nd: it stands in for 16 placed for the 3rd at 6, and the sheet suggests 8 and 8 more.
5. **Should a store rank better for what isn't known?** A store with the usual 2nd loses 7.41%. It still does with a second item that's bare and can't be estimated, or one whose 20 were all discarded on a day left open. Both rank better than a store that only wasted one more unit (11.11%). Earlier tickets accepted this, and also that one week with no sales cuts README.md's long-lived item from 56 a week to 24.

### What else was tried, through the built server
- 1,396 random order sheets, against a new model that was written from the tickets and follows each unit. They had 1 to 6 deliveries, lives of 1 to 168 hours, trucks at any hour, placed orders, `through`, and 1,050 raised rows. All agreed.
- The edges of `min_display`, dates, hours, packs and paging, and names that repeat or have Japanese or control characters. None got a 500.
- No token, a wrong one, and another store's clerk on each of an item's routes; a clerk on managers' routes; repeats, and a reused key. Each was refused, or done once.
- 144 entries for one day, 72 at a time, and 100 races between `min_display`, the shelf and the price. Nothing was lost. Nor was any answered write, when the server was killed while busy and restarted.
- 101 items with 92 days, six deliveries and shelves of 999. A page of the table took 1.7 s, and one of the order sheet 1.4 s.
