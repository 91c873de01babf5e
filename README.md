# The Wall of Unfinished Orders
A library for Go that simulates batch picking into a wall of order cubbies. You supply orders, shelves, workers and a release policy. It returns when each order was released, given a cubby, complete and packed. If the warehouse locks up, it names the orders and bins that are waiting on one another.

1. The **policy** releases orders in batches. A batch is sorted by shelf location and cut into bins, which scatters each order over several.
2. **Pickers** fill the bins and queue them at the wall. What a shelf lacks is *officially short* after a delay.
3. **Sorters** move items into one cubby per order. They can only get at the first `Reach` bins, and a bin keeps its place until it's empty.
4. **Packers** pack complete orders, which frees their cubbies.

It's a *gridlock* when every cubby waits for a bin that's out of reach, every bin within reach waits for a cubby, and nobody has anything else to do. [NOTES.md](NOTES.md) has the finer rules.

## Build it, and run the demo
You need Stet, Go 1.22 or later, and a C compiler.

```sh
stet release putwall.stet --lib c -o hosts/go/native
cd hosts/go
go run ./cmd/planner
```

The planner invents a festival's midnight rush, and charts the wall under three policies: one is safe and slow, one is quick, and one jams. Try `-cubbies`, `-orders` and `-seed`.

## Call it from Go
The package `putwall` is in hosts/go, where [types.go](hosts/go/types.go) describes every field. In another module, add it with `go mod edit -require putwall@v0.0.0 -replace putwall=PATH/hosts/go`.

```go
teaAndPot := putwall.Order{Lines: []putwall.Line{{Shelf: 0, Quantity: 1}, {Shelf: 1, Quantity: 1}}}
report, err := putwall.Simulate(putwall.Scenario{
	Shelves:   []putwall.Shelf{{X: 10, Stock: 50}, {X: 20, Stock: 50}},
	Orders:    []putwall.Order{teaAndPot, teaAndPot, teaAndPot},
	Pickers:   []putwall.Picker{{PerMeter: time.Second, PerItem: 5 * time.Second}},
	Sorters:   []putwall.Sorter{{PerItem: 3 * time.Second}},
	Packers:   []putwall.Packer{{PerOrder: 20 * time.Second}},
	Equipment: putwall.Equipment{Cubbies: 2, Bins: 4, BinCapacity: 3, Reach: 1},
	Policy:    putwall.Policy{BatchSize: 3},
})
if err != nil {
	log.Fatal(err)
}
for number, order := range report.Orders {
	if order.PackedAt.Valid {
		fmt.Println("order", number, "was packed at", order.PackedAt.Value)
	}
}
if jam := report.Gridlock; jam != nil {
	for _, stuck := range jam.StuckOrders {
		fmt.Println("order", stuck.Order, "waits for bins", stuck.AwaitedBins)
	}
	for _, bin := range jam.BlockingBins {
		fmt.Println("bin", bin.Bin, "waits for a cubby for orders", bin.Orders)
	}
}
```
```text
order 0 waits for bins [1]
order 1 waits for bins [1]
bin 0 waits for a cubby for orders [2]
```

With `Reach: 2` or `Cubbies: 3`, all three orders are packed.

A scenario that makes no sense, such as one with no packers, gives an `*InvalidError` that names the field. A million orders of about three items, in bins of 30, take 4 to 8 seconds and about 1.2 GB. A bin's cost can grow with the square of the lines in it, so bins of many thousands are slow. `SimulateWithin` caps a run's memory.

## What's proved, and what's tested
**Proved,** for every run that returns a report:
- A cubby only ever holds items for one order, and that order has it to itself until it's packed.
- An order only goes to a packer when the items in its cubby, and those that are officially short, add up to the number ordered.
- A gridlock is only declared when no worker has a task, no shortage is still to become official, no order can be packed, the queue can't move up, no item within reach can get a cubby, no bin can be sent out, and any unreleased orders are held back by the limit on open orders.
- The report has every order, and has a gridlock exactly when some order is neither packed nor entirely short.
- A gridlock names the order that's in each cubby. An order that it says needs a cubby has none, and none is free.

**Checked on every run:** no order gets more items than it's missing, and each stuck order waits for at least one bin. A failed check is an error from that call.

**Only tested,** by examples, by rules over random warehouses, and against a separate model whose clock ticks:
- All times, the release policy, routes and stock, and that the items are the very ones ordered, with none lost between a shelf and a cubby.
- What the proof about gridlock takes as given: the counts of empty bins and of open orders, and that the run uses the scenario's equipment and policy.
- Which bins a gridlock names.
- That a valid scenario gets a report, and that the wall never jams if `MaxOpenOrders` is set to at most `Cubbies`.

The Go package and the planner have only their Go tests, which test/hosts.sh runs. Those include runs of 100,000 orders, and goroutines that get the same report from one scenario.
