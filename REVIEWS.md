# Reviews

## 2027-01-08, at 13dc07c (a second look, at the same code)
**One bug found.** I built the release, and called it from another module, with Go 1.26 on 4 cores.

### Bug: a large sweep of goroutines kills the caller's process
**Input.** Take the README's first example with 3 cubbies, 600 items on each shelf, and 600 `teaAndPot` orders. One call takes under a millisecond. Start 50,000 at once, as a planner might to compare policies and seeds:

```go
var group sync.WaitGroup
for range 50_000 {
	group.Add(1)
	go func() {
		defer group.Done()
		if _, err := putwall.Simulate(scenario); err != nil {
			log.Fatal(err)
		}
	}()
}
group.Wait()
```

**The right answer.** Every call returns its report, since the comment on `Simulate` says "Any number of goroutines may call it at once". They all do, in about 10 s, if the caller only lets four in at a time.

**What it did.** The whole process died with exit code 2, so no call could return an error, and the finished reports were lost:

```text
runtime: program exceeds 10000-thread limit
fatal error: thread exhaustion
```

That happened in 10 runs of 10, and in 7 of 10 with 20,000 goroutines. It also happened with `SimulateWithin` and a cap of 16 MiB, and with the demo's festival under its cautious policy, even cut to 60 orders. A run of that festival with 10,000 goroutines survived, but made 9,204 threads. The last review stopped at 2,000.

### What else I tried
- 200,000 random days with no rush order gave the same reports as a release of ba054df, from before rush orders (rule 14).
- I moved 100,000 random days, with rush orders and supervisors, to the very end of the clock. Each gave the same report, shifted, and one nanosecond more overflowed it, wherever the last time came after the last order was placed. Multiplying their quantities and fixed times by 1,000,000,007 multiplied every reported time by just that.
- Nine days of 500,000 orders had many ties, in random, falling and peaked order, and shelves far out on both sides of the wall. Their batches and routes matched Go's stable sort, in under 0.5 s each.
- 3,000 days each ran clean under `-race`, `-asan`, and `cgocheck2` with constant garbage collection.
- A million orders took under 3 s and 700 MiB for the whole process, Go's copies included. A billion-item line under a cap of 256 MiB gave `ErrOutOfMemory` at 187 MiB.
- To size the open question in NOTES.md, I ran 6,000 of the demo's festivals under its cautious policy, with 1% to 50% rush orders. No rush order was released late.

### For the owner to decide
A caller that runs `go mod vendor` no longer builds: `native/putwall.h: No such file or directory`. The README's way, with `-replace` alone, works, and nothing promises vendoring.

## 2027-01-08, at f621fd1 (after rush orders)
**No bug found.** I built the release, and called it from Go:
- A new, naive model of NOTES.md gave the same report, field for field, on 320,600 random days of up to 1,400 orders. They had many ties, tasks that take no time, empty shelves, supervisors and rush orders. About 11,500 ended in gridlock, and 688 were run twice.
- 7,200 days of 100,000 items mixed extremes of equipment, policy, crews and order size. None gave an error, or took over 0.5 s or 400 MB. Five days of a million orders took 2 to 5 s, and each fit a cap of 1 GB.
- 2,000 goroutines at once, with memory caps that cut runs off partway, got the right report or `ErrOutOfMemory`. No scenario was changed, and the process's memory leveled off.
- I also tried an empty day, invalid scenarios, the farthest shelf, a caller in another module, and the demo with odd flags.

### For the owner to decide
These follow the notes or the code's comments, but could mislead a planner. Times are in seconds, and the warehouse is that of the ticket's cases, except as stated.

1. **A jam that rush orders cause is hidden, and delays rush orders that came long before it.** This is the open question in NOTES.md. Take two pickers, 1 cubby, bins of 1 item and a limit of 1 open order. Order 0 wants A at 0, and order 1 is a rush for A at 1.
   - On their own, the rush order is released at 1 and packed at 71.
   - Add an order for A and C at 1000, and a rush for A at 1001. Now order 1 is released at 48 and packed at 96, because of orders that haven't been placed yet. The last is released at 1088, and no gridlock is reported.
   - The ticket says that they're released at 1 and 1001. A floor that did so would be in gridlock at 1065, as the library reports with a limit of 2. So a planner who only looks at `Gridlock` would call this policy safe.
2. **A gridlock's report can run on past `EndedAt`.** Take the README's first example with 2 bins, and add a rush for A at 5000. `EndedAt` is 90, yet that order is released at 5000, and its bin is among the gridlock's `UnpickedBins`. A chart that stops at `EndedAt` misses it. Only a comment in src/warehouse.stet says that releases don't count.

I also tried the two gaps that the supervisor's ticket chose to keep, and both are as described. An endless `MaxWait` with a last batch that isn't full gives `ErrClockOverflow`, even after a jam. A line of a billion items in bins of 3 gives `ErrOutOfMemory` under a cap; I didn't run it without one.
