# Notes

## Open questions
SPEC.md is a short brief. These are the guesses that most change the answers.

- **Can a sorter get at any waiting bin?** If so, the wall would hardly ever jam. Here the bins wait in single file, and the planner says how many are within reach. A reach of 1 is a strict conveyor.
- **What makes an item "officially short"?** Here a picker finds its shelf empty, and a delay that the planner sets then passes. Shelves aren't restocked, and an item that's only late is never short.
- **Who gets the last of a shelf's stock?** Here pickers take it a line at a time, so one who arrives later can get it while the first is still picking. The alternative is for a picker to claim all that the bin needs on arriving. That would change which orders are short.
- **What is a release policy?** Here it's a batch size, a longest wait for a full batch, a least time between batches, and an optional limit on open orders.
- **Is a jammed wall a gridlock while pickers are still walking?** Here it isn't, since a worker can still make progress. The report gives both times: when the wall stopped, and when everything had.

## Rules that must always hold
1. A cubby holds items for only one order.
2. An order is packed only when every item is present or officially short.
3. Gridlock is declared only when no worker or bin can make progress without intervention.
4. No order is forgotten: a run finishes every order, or else declares gridlock.
5. A gridlock names the orders and bins that really are waiting on one another.
6. No item is lost or invented, and none is called short while its shelf has stock.
7. The same scenario always gives the same report.
8. The wall never jams if there's a limit on open orders, and it's at most the number of cubbies.

## Other rules
- Orders are released oldest first, and in list order if they were placed together.
- A batch has every waiting order, up to the batch size, and is held back until all of it fits under the limit on open orders. The day's last batch waits out the longest wait like any other, so an endless wait overflows the clock unless that batch is full or is held back for good.
- A batch's lines are sorted by x, then y, then shelf number, and cut into bins. A line is split where a bin fills, and two batches never share a bin.
- Work goes to the idle worker who's listed first. Tasks that end together are handled in that order too.
- A picker takes a line's stock on starting that line. Two lines from one shelf are picked one after the other, and another picker may take stock in between.
- A bin that comes back with nothing in it doesn't queue.
- A sorter puts away one lot (one line's items in that bin) at a time: the first that has a cubby or can get one. The cubby is reserved as the put begins, and the items are present when it ends.
- A sorter keeps a bin until nothing more in it can be put away. It then goes behind the other bins that are within reach, and still takes up a place.
- An order gets the cubby that was freed last, or else the lowest that's never been used.
- Orders are packed in the order that they became complete, and only items that are present take time to pack.
- An order that's entirely short finishes without a cubby or a packer.
- At one instant, packers finish first, then pickers arrive, shortages become official and sorters finish. New work starts after that.
