# Notes

## Open questions
None.

## Rules that must always hold
1. A cubby holds items for only one order.
2. An order is packed only when every item is present or officially short.
3. Gridlock is declared only when no worker or bin can make progress without intervention. If there's a supervisor, they also have no remedy, and aren't on the way.
4. No order is forgotten: a run finishes every order, or else declares gridlock.
5. A gridlock names the orders and bins that really are waiting on one another.
6. No item is lost or invented, and none is called short while its shelf has stock.
7. The same scenario always gives the same report.
8. The wall never jams if there's a limit on open orders, and it's at most the number of cubbies.
9. With a supervisor, a run ends in gridlock only if no awaited bin is queued and every spare is in use.
10. The supervisor only ever acts on a stalled wall, and never takes an item out of a bin or a cubby.
11. A run in which no visit does anything has the same report as one without a supervisor, apart from its list of visits.
12. A rush order never shares a bin with another order.
13. A rush order is never released later than an ordinary order that was placed at the same time or after it.
14. A scenario with no rush order gives the same report as it did before there were rush orders.
15. However many calls are made at once, each returns the report or the error that it would return alone.
16. A run ends when its last order finishes or, in a gridlock, when the last walk, put or packing ended or the last shortage became official. Only three kinds of time in a report can be later: an order's release in a gridlock, the return and emptying of a bin that comes back with nothing when there's no gridlock, and the arrival of a visit that does nothing.
17. A report says that rush orders were held back exactly when its day was run again. If it doesn't say so, every rush order was released as it was placed.

## Other rules
- A release policy is a batch size, a longest wait for a full batch, a least time between batches, and an optional limit on open orders.
- Ordinary orders are released oldest first, and in list order if they were placed together.
- An ordinary batch has every waiting ordinary order, up to the batch size, and is held back until all of it fits under the limit on open orders. The day's last batch waits out the longest wait like any other, so an endless wait overflows the clock unless that batch is full or is held back for good.
- A batch's lines are sorted by x, then y, then shelf number, and cut into bins. A line is split where a bin fills, and two batches never share a bin.
- Work goes to the idle worker who's listed first. Tasks that end together are handled in that order too.
- A picker takes a line's stock on starting that line. Two lines from one shelf are picked one after the other, so a picker who arrives later can get the last of the stock in between.
- An item is officially short once a picker has found its shelf empty, and a delay that the planner sets has passed. Shelves aren't restocked, and an item that's only late is never short.
- A bin that comes back with nothing in it doesn't queue.
- Bins wait in single file, and the planner says how many are within the sorters' reach. A reach of 1 is a strict conveyor.
- A sorter puts away one lot (one line's items in that bin) at a time: the first that has a cubby or can get one. The cubby is reserved as the put begins, and the items are present when it ends.
- A sorter keeps a bin until nothing more in it can be put away. It then goes behind the other bins that are within reach, and still takes up a place.
- An order gets the cubby that was freed last, or else the lowest that's never been used.
- Orders are packed in the order that they became complete, and only items that are present take time to pack.
- An order that's entirely short finishes without a cubby or a packer.
- At one instant, packers finish first, then pickers arrive, shortages become official and sorters finish. New work starts after that.
- A jammed wall isn't a gridlock while pickers are still walking. The report gives both times: when the wall stopped, and when the run ended.
- The policy goes on releasing orders after a gridlock's end, as far as its limit on open orders allows, and rush orders go on too. The gridlock names their bins as unpicked.
- A run's memory has no cap unless the caller sets one.

### Rush orders
- A rush order is released as it's placed, as a batch of its own. It doesn't wait for a full batch, the least time between batches, or room under the limit on open orders.
- The one exception keeps rule 8. If that limit is at most the number of cubbies, and the day would end in gridlock, the whole day is run again. This time a rush order waits until fewer orders are open than there are cubbies, and the report is of that run, and says so. Rush orders from long before the jam may wait too. A clock overflow in either run is an error.
- Rush orders go oldest first, and in list order if they were placed together. At one instant, they go before any ordinary batch.
- A rush order doesn't help to fill a batch, start the longest wait, or restart the least time between batches.
- It counts as open from its release until it finishes, so it may hold an ordinary batch back, and there may be more open orders than the limit.
- Once released, it's like any other order, and its bins wait behind those that are already unpicked.

### The supervisor
- A scenario may have one supervisor, with a delay from call to arrival and a number of spare containers. Either may be zero or as large as its type allows, and a negative one is refused.
- The wall is *stalled* when a bin is within reach, yet no sorter or packer has a task. Pickers may be walking, and shortages pending.
- A bin is *awaited* if it holds an item for an order that now has a cubby or, if it's unpicked, lists one.
- A stalled wall's remedy is a *swap* if any queued bin is awaited. The awaited queued bins come within reach in queue order, but no more of them than the reach. As many blocking bins, taken from the front, go to the back of the queue in their order. The newcomers stand behind the blocking bins that stay.
- Otherwise it's a *loan*, if no picker is out, an unpicked bin is awaited, and fewer containers are in use than the equipment's bins plus the spares. The first awaited unpicked bin goes out at once with the first picker, ahead of its turn, and keeps its number. It queues as usual on its return.
- Containers are alike. Apart from a loan, a bin only goes out while fewer than the equipment's bins are in use.
- The supervisor is called as soon as there's a remedy, unless already on the way, and arrives after the delay. Releases and all other work go on meanwhile.
- A visit takes no time, and applies the one remedy that the wall has on arrival. If there's none by then, it does nothing.
- Calls and arrivals come last at their instant, once nothing else can happen at it. New work starts straight after a visit, and the next call may follow at that same instant.
- The report lists every visit in order. One that does nothing is listed too, even after the last order, but never changes when the run ended or the wall stopped.
- An arrival that wouldn't fit the clock overflows it, even if that visit would have done nothing.
- A gridlock names the orders and bins as they stand after the last visit.
