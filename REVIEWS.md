# Reviews

## 2027-01-08, at f621fd1 (after rush orders)
**No bug found.** I built the release, and called it from Go:
- A new, naive model of NOTES.md gave the same report, field for field, on 320,600 random days of up to 1,400 orders. They had many ties, tasks that take no time, empty shelves, supervisors and rush orders. About 11,500 ended in gridlock, and 688 were run twice.
- 7,200 days of 100,000 items mixed extremes of equipment, policy, crews and order size. None gave an error, or took over 0.5 s or 400 MB. Five days of a million orders took 2 to 5 s, and each fit a cap of 1 GB.
- 2,000 goroutines at once, with memory caps that cut runs off partway, got the right report or `ErrOutOfMemory`. No scenario was changed, and the process's memory leveled off.
- I also tried an empty day, invalid scenarios, the farthest shelf, a caller in another module, and the demo with odd flags.

### For the owner to decide
These follow the notes or the code's comments, but could mislead a planner. Times are in seconds, and the warehouse is that of the ticket's cases, except as stated.

1. **A jam that rush orders cause is hidden, and delays rush orders that came long before it.** This is the open question in NOTES.md. Take two pickers, 1 cubby, bins of 1 item and a limit of 1 open order. Order 0 wants A at 0, and order 1 is a rush for A at 1.
   - On their own, the rush order is released at 1 and packed at 71.
   - Add an order for A and C at 1000, and a rush for A at 1001. Now order 1 is released at 48 and packed at 96, because of orders that haven't been placed yet. The last is released at 1088, and no gridlock is reported.
   - The ticket says that they're released at 1 and 1001. A floor that did so would be in gridlock at 1065, as the library reports with a limit of 2. So a planner who only looks at `Gridlock` would call this policy safe.
2. **A gridlock's report can run on past `EndedAt`.** Take the README's first example with 2 bins, and add a rush for A at 5000. `EndedAt` is 90, yet that order is released at 5000, and its bin is among the gridlock's `UnpickedBins`. A chart that stops at `EndedAt` misses it. Only a comment in src/warehouse.stet says that releases don't count.

I also tried the two gaps that the supervisor's ticket chose to keep, and both are as described. An endless `MaxWait` with a last batch that isn't full gives `ErrClockOverflow`, even after a jam. A line of a billion items in bins of 3 gives `ErrOutOfMemory` under a cap; I didn't run it without one.
