# Notes

## Open questions
SPEC.md is a brief, so these were decided here. The owner may want them otherwise.

- **Is a discounted sale demand?** It's taken to be, and the yen given up counts as a loss. A store that marks down every evening is therefore told to keep ordering for those buyers.
- **What is a similar day?** The same item in the same store, within four weeks, on the same weekday if there are enough. Public holidays and weather aren't known.
- **What if an item sells out every day?** No day may then shape a pattern, so its selling rate is spread evenly over the empty hours, and the figure is marked as rough.
- **When in its hour does a discard happen?** At the end. Otherwise clearing the shelf just before a delivery would make every day a sellout.
- **Is there more than one area?** No. Every manager sees every store.

## Rules that must always hold
1. Delivered units equal those sold, discarded and remaining, and a shelf never holds less than nothing.
2. An hour with an empty shelf is never treated as an hour without demand.
3. A day with a sellout never shapes the hourly pattern.
4. A suggested order is whole packs that fit the shelf.
5. A day that's only partly recorded never counts as a slow day.
6. What one clerk records is never lost to another's entry for a different hour or column, and is never counted twice.
7. A clerk never sees or changes another store's records.
