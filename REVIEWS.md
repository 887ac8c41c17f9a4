# Reviews

## 2027-01-08, at ddf2364
No new bug. The one below, from the 7th, isn't mended yet, since no code has changed. This review looked where that one didn't, and its cases have the same defaults and *usual 2nd*.

### For the owner to decide
These follow the rules as written, but could hurt a user, and none gives a warning. Each was seen. The worst are first.
1. **Should `through` trust an earlier day that's only partly recorded?** After the usual 2nd, the 3rd and 4th each get 4, 8 and 8 on time, sell as the 2nd did, and stay open. The 4th is fully recorded, but the 3rd's sales stop at hour 7. The 5th's sheet with `through=22` has a `stock` of 18, and 0 (16), 0 (8), 8 (0), so breakfast and lunch get no order. With the rest of the 3rd entered, and its 2 discards at hour 5, it has 2, and 4 (2), 8 (2), 4 (2). NOTES.md lets the sheet read open days for stock, but its rule 5 says that a partly recorded day never counts as a slow one.
2. **Should the sheet suggest nothing, day after day, for an item that pays?** Take packs of 10. From the 2nd to the 8th, 9 come at 6; 3 sell at 7, 3 at 12 and 2 at 18; and 1 is discarded at 5. The table orders 10 each morning, which loses 200 yen a day. The sheet has 0, 0, 0, which loses 400, and did so on all 33 days that it was followed. As its ticket says to, it weighs all of a pack's waste against the margin of only one delivery's hours.
3. **Should one stolen unit be able to hide a sellout?** Take one delivery, packs of 2 and a shelf of 40. From the 2nd to the 8th, 22 come at 6; 4 sell at 7, 8 at 12 and 8 at 18; and 2 are discarded at 5. On the 9th, 12 come, 4 sell at 7 and 7 at 12, and the last is stolen at lunch. NOTES.md says to enter it as a discard, but not in which hour. In hour 12, the day misses 7.69, and the table for it alone orders 18. In hour 5, when the count shows it, the day has no sellout, misses nothing and orders 10. It may then shape the pattern too.
4. **Should the hour in which a truck refills an empty shelf count as stocked?** Take deliveries at 6 and 12, packs of 2 and a shelf of 40. From the 2nd to the 8th, each brings 12; 2 sell at 7, 8 at 11, 8 at 12 and 4 at 18; and 2 are discarded at 5. On the 9th they bring 2 and 12, and 2 sell at 7, 8 at 12 and 2 at 18. If the second truck comes at 12:00, the day misses 7.97, and the table for it alone orders 10 for the morning. At 11:55 it's 0.55 and 4. This is akin to the bug below, but the item has a pattern, so mending that may not mend this.
5. **Should the comparison show days that have no record at all?** Two stores have a day like the usual 2nd on the 2nd and 3rd, and a bare shelf from the 4th to the 8th. The one that closes its bare days loses 91.71%. The one that enters nothing loses 7.41%, and beats a store that was stocked all week and wasted 3 a day (11.11%). Its `open_days` and `unestimated_days`, which README.md tells a manager to check, are both 0. Only `days` shows it.
6. **Should a placed order vanish from the sheet when its delivery moves later?** After the usual 2nd, place 1, 2 and 2 packs for the 3rd, and record its first two trucks. Move the 17:00 delivery to 18:00. Its row goes from 8 `placed` to 8 `suggested`, so a clerk may order it twice. No route lists the order that's left at 17.
7. **Should the sheet say that its demand is rough?** Take one delivery, packs of 2 and a shelf of 100. From the 2nd to the 8th, 20 come at 6 and all sell at 7. Each day misses a rough 220.84, and the 9th's sheet suggests 100. Only the table and the comparison mark it as rough.
8. **Should the table order for sales that lose money?** Take one delivery, packs of 2 and a shelf of 40. From the 2nd to the 8th, 21 come, 10 sell at 12, 10 more sell at 22 for 50 yen each, and 1 is discarded at 5. The table shows a loss of 1,100 yen a day, and it and the sheet still order 20.
9. **Should ordinary ups and downs cut a long-lived item's orders?** README.md warns only of one very slow week. A simulated item with one delivery sold 20 a day at random, and had a life of 72 hours and a shelf of 40. Following the table cut its orders from 140 a week to about 115, and lost 173 yen a day. A steady 20 a day lost 16, and following the sheet 17.
10. **Should moving an entry to the day before take reopening every later day?** Close days like the usual 2nd through the 30th. Moving the 3rd's first truck to hour 5 of the 2nd changes only the 2nd's count, but it's refused until all 29 days are reopened.

### What else was tried, through the server
- 96 simulated shops that followed the table or the sheet for 126 days, recording what came of it. They had 1 or 3 deliveries, lives of 8 to 72 hours, and 5 to 60 customers a day. No shop's orders dwindled to nothing or ran away.
- 33,542 random entries, price corrections, closings and reopenings, out of order and with gaps, against a new model. Every acceptance, refusal and saved day agreed. The text table's 5,558 rows, and 120 stores' sums and percentages, agreed with the JSON table.
- 16 callers changing and closing different days of one item at once, and 3,000 sheets read while their day was closed and reopened. The stock always carried over, and no sheet mixed two states.
- Cutting the database's connections five times during 4,800 writes. 26 got 503, and none that got 200 was lost.
- Misspelt and repeated fields, odd numbers and cursors, Japanese names in the text reports, and the edge of the current hour. None got a 500. A misspelt query name is ignored, so `thru=22` gives the sheet without `through`.
- 6,000 random terms and histories, in search of a slow table. A page of 100 items like the slowest took 4.8 s. A store of 10,000 items took 3.7 s to compare over four weeks, and its sheet's pages listed each item once.
- Not tried: upgrading a database that an older version made.

## 2027-01-07, at d86893e
One bug, in missed sales. None was found in `min_display`.

Unless a case says otherwise, deliveries are at 6, 11 and 17, and the item has a price of 150, a cost of 100, packs of 4, a shelf of 20 and a life of 24 hours. Dates are in November 2026, and days are closed. Rows are units, with `on_shelf` in brackets. On the *usual 2nd*, 8 are delivered at hour 6 and 12 at 11; 4 are sold at 7, 8 at 12 and 6 at 18; and 2 are discarded at 5.

### Bug: a day with an empty shelf counts as a day without demand, if the next truck is a few minutes early
**Input.** One delivery, at 6. Packs of 2, a shelf of 40 and a life of 18 hours. On each day from the 2nd to the 9th, 20 are delivered at hour 6, 9 are sold at 7 and 9 at 12, and 2 are discarded at 23, except that:
- Tuesday the 3rd gets no truck, and sells and discards nothing.
- Wednesday's truck comes at 05:50. As README.md says to, the clerk records its 20 in hour 5 of the 3rd, in place of hour 6 of the 4th, and closes the 3rd at 20.

**The right answer** is about what the program gives when that truck comes at 06:00. Tuesday's customers met an empty shelf either way, and the item sold 18 on every other day. SPEC.md says that hours with an empty shelf are never treated as hours without demand.

| | Truck at 06:00 | Truck at 05:50 |
|-|-|-|
| The 3rd's `missed` | 18.00, in 24 empty hours | **0.23**, in 23 |
| Tuesday's order in the table, from the 2nd to the 9th | 18 | **0** |
| The order sheet for the 10th | 18 | **0**, with no warning |
| `loss_percent` from the 2nd to the 9th | 23.28 | **18.58** |

So the store now ranks better than one that was stocked every day, and discarded 3 a day (22.22). A clerk who follows the sheet leaves the shelf bare on the next four Tuesdays: it suggests 0 through December 1.

**It happens without an early truck too.** Let every truck but Tuesday's come in its own day, with the 2nd's at hour 7, and discard the 2nd's last 2 units in hour 6 of the 3rd. The 3rd misses 0.23, and Tuesday's order is 0. If they're discarded an hour sooner, it's 18.00 and 18.

The figure is marked as rough, and meets the letter of NOTES.md and the claims, which ask only for 0.01 an hour. But no owner would want it.

### For the owner to decide
These follow the rules as written, but could hurt a user. Each was seen.
1. **Should a raise be allowed to cancel lunch's order?** Take packs of 6, a shelf of 10 and a life of 6 hours. On the 2nd, 1, 6 and 6 are delivered on time, 6 are sold at 12 and 6 at 18, and 1 is discarded at 5. The sheet for the 3rd has 0 (0), 6 (0), 6 (0). With a `min_display` of 1 it has 6 (0), 0 (6), 6 (0). The morning's 6 expire at noon, so all are wasted, all of lunch is missed, and the shelf is empty until 17:00.
2. **Should one very quiet day be a pattern?** Take one delivery, packs of 2 and a shelf of 100. From the 2nd to the 8th, 20 come at 6 and sell 2 an hour from 8 to 17. The 2nd misses a rough 20.82, and the order is 40. Add a 1st on which 20 came, 1 sold at hour 20 and 19 were discarded at 5: the 2nd now misses 73.11, and the order is 92. If that one sale was at hour 7, it's 0.12 and 20. Neither is marked as rough.
3. **Should the sheet warn of a row that's short of `min_display`?** This is the open question in NOTES.md, and the row can be left with nothing at all. Take the ticket's case 3, with a `min_display` of 3 and a life of 36 hours, and place 5 packs for the 4th at 6. The 3rd's sheet goes from 4 (0), 0 (4), 0 (3) to 0 (0), 0 (0), 0 (0).
4. **Should the sheet warn when a record and an order don't match?** After the usual 2nd, place 1, 2 and 2 packs for the 3rd, which stays open and sells as the 2nd did. If the 17:00 truck comes at 15, the 4th's sheet with `through=22` has 0, 4, 4 and not 4, 8, 4. Or add one stray unit at hour 5 of the 2nd: it stands in for 16 placed for the 3rd at 6, and the sheet suggests 8 and 8 more.
5. **Should a store rank better for what isn't known?** A store with the usual 2nd loses 7.41%. It still does with a second item that's bare and can't be estimated, or one whose 20 were all discarded on a day left open. Both rank better than a store that only wasted one more unit (11.11%). Earlier tickets accepted this, and also that one week with no sales cuts README.md's long-lived item from 56 a week to 24.

### What else was tried, through the built server
- 1,396 random order sheets, against a new model that was written from the tickets and follows each unit. They had 1 to 6 deliveries, lives of 1 to 168 hours, trucks at any hour, placed orders, `through`, and 1,050 raised rows. All agreed.
- The edges of `min_display`, dates, hours, packs and paging, and names that repeat or have Japanese or control characters. None got a 500.
- No token, a wrong one, and another store's clerk on each of an item's routes; a clerk on managers' routes; repeats, and a reused key. Each was refused, or done once.
- 144 entries for one day, 72 at a time, and 100 races between `min_display`, the shelf and the price. Nothing was lost. Nor was any answered write, when the server was killed while busy and restarted.
- 101 items with 92 days, six deliveries and shelves of 999. A page of the table took 1.7 s, and one of the order sheet 1.4 s.
