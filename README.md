# The Wall of Unfinished Orders
A library for Go that simulates batch picking into a wall of order cubbies. You supply orders, shelves, workers and a release policy. It returns when each order was released, given a cubby, complete and packed. If the warehouse locks up, it names the orders and bins that are waiting on one another.

1. The **policy** releases orders in batches. A batch is sorted by shelf location and cut into bins, which scatters each order over several. A *rush* order goes out at once, as a batch of its own.
2. **Pickers** fill the bins and queue them at the wall. What a shelf lacks is *officially short* after a delay.
3. **Sorters** move items into one cubby per order. They can only get at the first `Reach` bins, and a bin keeps its place until it's empty.
4. **Packers** pack complete orders, which frees their cubbies.
5. An optional **supervisor** is called when the wall stalls. They swap the bins that it's waiting for with those that block it, or else lend a spare container to one that's still unpicked.

It's a *gridlock* when every cubby waits for a bin that's out of reach, every bin within reach waits for a cubby, and nobody, not even the supervisor, has anything else to do. [NOTES.md](NOTES.md) has the finer rules.

## Build it, and run the demo
You need Stet, Go 1.22 or later, and a C compiler.

```sh
stet release putwall.stet --lib c -o hosts/go/native
cd hosts/go
go run ./cmd/planner
```

The planner invents a festival's midnight rush, and charts the wall under three policies: one is safe and slow, one is quick, and one jams. It then runs the last one again, with a supervisor who takes a minute and has four spares. Try `-cubbies`, `-orders` and `-seed`. It refuses more than 1537228672809129301 cubbies, since its policies allow up to six open orders for each, and that has to fit an `int`.

## Call it from Go
The package `putwall` is in hosts/go, where [types.go](hosts/go/types.go) describes every field. In another module, add it with `go mod edit -require putwall@v0.0.0 -replace putwall=PATH/hosts/go`. Once the library is built, `go mod vendor` copies all that the package needs.

```go
teaAndPot := putwall.Order{Lines: []putwall.Line{{Shelf: 0, Quantity: 1}, {Shelf: 1, Quantity: 1}}}
report, err := putwall.Simulate(putwall.Scenario{
	Shelves:   []putwall.Shelf{{X: 10, Stock: 50}, {X: 20, Stock: 50}},
	Orders:    []putwall.Order{teaAndPot, teaAndPot, teaAndPot},
	Pickers:   []putwall.Picker{{PerMeter: time.Second, PerItem: 5 * time.Second}},
	Sorters:   []putwall.Sorter{{PerItem: 3 * time.Second}},
	Packers:   []putwall.Packer{{PerOrder: 20 * time.Second}},
	Equipment: putwall.Equipment{Cubbies: 2, Bins: 4, BinCapacity: 3, Reach: 1},
	Policy:    putwall.Policy{BatchSize: 3},
})
if err != nil {
	log.Fatal(err)
}
for number, order := range report.Orders {
	if order.PackedAt.Valid {
		fmt.Println("order", number, "was packed at", order.PackedAt.Value)
	}
}
if jam := report.Gridlock; jam != nil {
	for _, stuck := range jam.StuckOrders {
		fmt.Println("order", stuck.Order, "waits for bins", stuck.AwaitedBins)
	}
	for _, bin := range jam.BlockingBins {
		fmt.Println("bin", bin.Bin, "waits for a cubby for orders", bin.Orders)
	}
}
```
```text
order 0 waits for bins [1]
order 1 waits for bins [1]
bin 0 waits for a cubby for orders [2]
```

With `Reach: 2` or `Cubbies: 3`, all three orders are packed. So they are if that scenario has a supervisor:

```go
scenario.Supervisor = &putwall.Supervisor{Delay: time.Minute, Spares: 1}
report, err := putwall.Simulate(scenario)
if err != nil {
	log.Fatal(err)
}
for _, visit := range report.Visits {
	fmt.Println("called at", visit.CalledAt, "and arrived at", visit.ArrivedAt)
	if len(visit.BroughtIn) > 0 {
		fmt.Println("brought in bins", visit.BroughtIn, "and sent back", visit.SentBack)
	}
	if visit.Loaned.Valid {
		fmt.Println("lent a spare to bin", visit.Loaned.Value)
	}
}
if report.Gridlock == nil {
	fmt.Println("every order was done by", report.EndedAt)
}
```
```text
called at 1m30s and arrived at 2m30s
brought in bins [1] and sent back [0]
every order was done by 3m33s
```

To mark a rush order, set its `Rush` field. It's released the moment that it's placed, and doesn't wait for a full batch, for `Interval`, or for room under `MaxOpenOrders`. It doesn't fill a batch or restart a wait either, but it does count as open. Its bins then wait their turn like any others.

```go
scenario.Policy = putwall.Policy{BatchSize: 2, MaxWait: 100 * time.Second}
scenario.Orders = []putwall.Order{
	{Lines: []putwall.Line{{Shelf: 0, Quantity: 1}}},
	{Lines: []putwall.Line{{Shelf: 1, Quantity: 1}}, PlacedAt: 10 * time.Second, Rush: true},
}
report, err := putwall.Simulate(scenario)
if err != nil {
	log.Fatal(err)
}
for number, order := range report.Orders {
	fmt.Println("order", number, "was released at", order.ReleasedAt.Value, "and packed at", order.PackedAt.Value)
}
```
```text
order 0 was released at 1m40s and packed at 2m28s
order 1 was released at 10s and packed at 1m18s
```

There's one exception, since a wall never jams if `MaxOpenOrders` is set and is at most `Cubbies`. If rush orders would jam such a wall, the day is run again, and each of them waits until fewer orders are open than there are cubbies. You get the report of that second run, with `RushHeldBack` set. **So look at `RushHeldBack` as well as `Gridlock` before you call a policy safe.** It means that sending rush orders out at once would have ended in gridlock, and that rush orders from long before that jam may have been delayed too. If it's false, every rush order was released as it was placed.

`EndedAt` is when the last order finished. In a gridlock, it's when the workers stopped: when the last walk, put or packing ended, or the last shortage became official. **It isn't always the latest time in the report,** so a chart that stops there can miss these, though nothing else:
- In a gridlock, an order's `ReleasedAt`. Orders go on being released with no container to pick them into, and their bins are among the `UnpickedBins`. With no `MaxOpenOrders`, that can be much of the day.
- With no gridlock, the `ReturnedAt` and `EmptiedAt` of a bin that comes back with nothing in it.
- The `ArrivedAt` of a visit that does nothing.

A scenario that makes no sense, such as one with no packers, gives an `*InvalidError` that names the field. A million orders of about three items take 3 to 5 seconds and under 1 GB, in bins of 30 or all in one. The report lists every bin, so a line of a billion items in small bins can use up the machine's memory. `SimulateWithin` caps a run's memory.

Any number of goroutines may call at once, as in a sweep of policies and seeds, and each gets what it would have got alone. One call runs for each core, and the rest wait their turn.

## What's proved, and what's tested
**Proved,** for every run that returns a report. Most of these are claims on `simulate` in [putwall.stet](putwall.stet), about just the scenario and the report.

Cubbies:
- A cubby only ever holds items for one order, and that order has it to itself until it's packed.
- In the report, each order's cubby is one of the wall's, and two orders never have the same one at the same time. A packed order got its cubby, was complete and was packed, in that order.

Picking, packing and shortages:
- No order is released before it's placed.
- The pick lists have exactly what the released orders asked for, and none has more than a bin's capacity. No item is lost or invented between a shelf and a cubby.
- An order only goes to a packer when every item is present or officially short. From each shelf, the items in its parcel and its shortages add up to what it ordered.
- A shelf is short by exactly what the pickers were sent for beyond its stock.
- A shortage is only official once `ShortageDelay` has passed since the picker found the shelf empty, and its order isn't complete or packed before then.

Gridlock:
- The report has every order, and has a gridlock exactly when some order is neither packed nor entirely short. If there's none, `EndedAt` is just when the last order finished, even if an empty bin or a wasted visit comes later.
- A gridlock is only declared when nothing can move, with the equipment and the policy that you gave:
  - No worker has a task, no shortage is still to become official, and no order can be packed.
  - No bin can be sent out, the queue can't move up, and no item within reach can get a cubby.
  - Any unreleased orders are held back by `MaxOpenOrders`.
- It never comes from losing track of an empty container, or from miscounting the open orders.
- A gridlock names the order in each cubby, how many items it's missing, and just the bins that it needs for those. These bins are all queued or unpicked.
- It names at least one *blocking* bin, which is within reach and can't be emptied. For each, it lists just the orders that have items in it. They have no cubby, and can't get one.
- Every bin that wasn't emptied is named once, as blocking, queued or unpicked, and no other is.
- The wall never jams if `MaxOpenOrders` is set, and is at most `Cubbies`. With rush orders, that only holds because a day that jams is run again, and they're made to wait. Sending them out at once can jam such a wall.

Rush orders:
- A rush order never shares a bin with another order.
- It's never released later than an ordinary order that was placed at the same time or after it.
- It's released just when it's placed, unless the report says `RushHeldBack`.
- A report says `RushHeldBack` exactly when its day was run twice, which only happens if `MaxOpenOrders` is set and is at most `Cubbies`.

The supervisor:
- With a supervisor, a gridlock is only declared when they aren't on the way, no bin that a stuck order waits for is queued, and every spare is in use.
- A visit does nothing unless the wall is stalled: a bin is within reach, yet no sorter or packer has a task. After any visit, each cubby and each bin at the wall has just the items that it had.
- A visit is never both a swap and a loan. A swap sends back as many bins as it brings in, and no more than the reach. A loan is only made while no picker is out, and never takes more containers than the spares allow.
- Each visit arrives just `Delay` after its call, and the next isn't called before then. With no supervisor, there are no visits.

It's also proved that a scenario is refused as invalid exactly when it breaks a rule in [`Scenario.is_valid`](src/scenario.stet). The compiler checks that a run uses no clock, random numbers or other outside input, so a scenario always gives the same report.

**Where the proofs stop.** They don't say that a run returns: it could panic, never end, run out of memory or overflow the clock. They don't say how long anything takes, apart from the delays of a shortage and of the supervisor. Nor do they tie an order's release to the times of its bins or its cubby. They end where the report is handed to Go.

**Checked on every run:** no order gets more items than it's missing, or is packed twice, a sorter only works on a bin that was picked up, and indexes and sums stay in range. A failed check is an error from that call.

**Only tested,** by examples, by rules over random warehouses, and against a separate model whose clock ticks:
- That a valid scenario gets a report, unless one of its times wouldn't fit the clock. On a day that's run twice, both runs have to fit.
- That an order is only picked, and only gets its cubby, once it's released.
- How long walks, puts and packing take, just when an ordinary batch is released, the times of bins, and a gridlock's `WallStoppedAt` and `EndedAt`.
- That no time is later than `EndedAt`, apart from a release in a gridlock, an empty bin's return when there's none, and a wasted visit's arrival.
- Which orders share a batch, how a route is sorted, and that a bin is filled before the next is begun.
- That a day is only run twice if it would have jammed, and that a rush order then waits just until there's a cubby for it.
- That rush orders go first at an instant, and in list order, and that a day without any runs as it did before there were rush orders.
- The status of an unfinished order that the gridlock doesn't name.
- Just when the supervisor is called, which remedy and which bins a visit picks, and that the report lists those bins.
- That a run in which no visit does anything has the same report as one without a supervisor, apart from its visits.
- Which worker, bin, lot or cubby goes first, and the order of the blocking, queued and awaited bins.

The Go package and the planner have only their Go tests, which test/hosts.sh runs. Those compare every field of reports that were worked out by hand, and include runs of 100,000 orders with and without a supervisor, runs of 200,000 with rush orders, limits on time and memory for very different equipment, a caller that vendors the package, and sweeps of up to 50,000 calls at once, each of which has to end as it would alone. Two of those sweeps take half a minute, so test/hosts.sh cuts them to 5,000 calls, and slow/sweep.sh runs them in full.
