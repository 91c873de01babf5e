# Notes

## Rules that must always hold
1. A cubby holds items for only one order.
2. An order is packed only when every item is present or officially short.
3. Gridlock is declared only when no worker or bin can make progress without intervention. If there's a supervisor, they aren't on the way and have no remedy: no awaited bin is queued, and every spare is in use.
4. No order is forgotten: a run finishes every order, or else declares gridlock.
5. A gridlock names the orders and bins that really are waiting on one another, as they stand after any last visit.
6. No item is lost or invented, and none is called short while its shelf has stock.
7. The same scenario always gives the same report. However many calls are made at once, each returns the report or the error that it would return alone.
8. The wall never jams if there's a limit on open orders, and it's at most the number of cubbies.
9. The supervisor only ever acts on a stalled wall, and never takes an item out of a bin or a cubby.
10. A run in which no visit does anything has the same report as one without a supervisor, apart from its list of visits.
11. A rush order never shares a bin with another order.
12. A rush order is never released later than an ordinary order that was placed at the same time or after it.
13. Every rush order is released as it's placed, unless the day would then break rule 8. In that case the whole day is run again with rush orders *held back*: each waits until fewer orders are open than there are cubbies. The report is of that second run, and only such a report says that they were held back.
14. A run ends when its last order finishes or, in a gridlock, when the last walk, put or packing ended or the last shortage became official. Only three kinds of time in a report can be later: an order's release in a gridlock, the return and emptying of a bin that comes back with nothing when there's no gridlock, and the arrival of a visit that does nothing.

## Other rules
### Releases
- Orders of each kind are released oldest first, and in list order if they were placed together. At one instant, rush orders go before any ordinary batch.
- An ordinary batch has every waiting ordinary order, up to the batch size, and waits until all of it fits under the limit on open orders.
- The day's last batch waits out the longest wait like any other, so an endless wait overflows the clock unless that batch is full or never fits under the limit.
- An order is open from its release until it finishes.

### Picking
- A batch's lines are sorted by x, then y, then shelf number. A line is split where a bin fills, and two batches never share a bin.
- Containers are alike. Apart from a loan, a bin only goes out while fewer than the equipment's bins are in use.
- A picker takes a line's stock on starting that line. Two lines from one shelf are picked one after the other, so a picker who arrives later can get the last of the stock in between.
- Shelves aren't restocked, and an item that's only late is never short.
- A bin that comes back with nothing in it doesn't queue.

### Sorting and packing
- A sorter puts away one lot (one line's items in that bin) at a time: the first that has a cubby or can get one. The cubby is reserved as the put begins, and the items are present when it ends.
- A sorter keeps a bin until nothing more in it can be put away. It then goes behind the other bins that are within reach, and still takes up a place.
- An order gets the cubby that was freed last, or else the lowest that's never been used.
- Orders are packed in the order that they became complete, and only items that are present take time to pack.
- An order that's entirely short finishes without a cubby or a packer.

### The supervisor
- The delay and the number of spares may each be zero or as large as its type allows, and a negative one is refused.
- The wall is *stalled* when a bin is within reach, yet no sorter or packer has a task. Pickers may be walking, and shortages pending.
- A bin is *awaited* if it holds an item for an order that now has a cubby or, if it's unpicked, lists one.
- A stalled wall's remedy is a *swap* if any queued bin is awaited. The awaited queued bins come within reach in queue order, but no more of them than the reach. As many blocking bins, taken from the front, go to the back of the queue in their order. The newcomers stand behind the blocking bins that stay.
- Otherwise it's a *loan*, if no picker is out, an unpicked bin is awaited, and fewer containers are in use than the equipment's bins plus the spares. The first awaited unpicked bin goes out at once with the first picker, ahead of its turn, and keeps its number. It queues as usual on its return.
- The supervisor is called as soon as there's a remedy, unless already on the way. Releases and all other work go on meanwhile.
- A visit takes no time, and applies the one remedy that the wall has on arrival. If there's none by then, it does nothing.
- The report lists every visit in order. One that does nothing is listed too, even after the last order, but never changes when the run ended or the wall stopped.

### Time
- Work goes to the idle worker who's listed first. Tasks that end together are handled in that order too.
- At one instant, packers finish first, then pickers arrive, shortages become official and sorters finish. New work starts after that.
- The supervisor's calls and arrivals come last at their instant, once nothing else can happen at it. New work starts straight after a visit, and the next call may follow at that same instant.
- A jammed wall isn't a gridlock while pickers are still walking. The report gives both times: when the wall stopped, and when the run ended.
- An arrival that wouldn't fit the clock overflows it, even if that visit would have done nothing.
