# The Wall of Unfinished Orders
This is a Go library that simulates a warehouse on a busy day. Many orders are picked together, and their items are then sorted into a wall with one cubby for each order. Such a wall can lock up, with a half-complete order in every cubby and their missing items stuck in the queue.

Use the library to find out how fast a release policy is, and whether it locks up. You supply the orders, shelves, workers and policy. You get back when each order was packed or, if there's a gridlock, which orders and bins are waiting on one another.

## Run a simulation
You need Stet, Go 1.22 or later, and a C compiler. From the top of this project, build the library and make a folder for your program:

```sh
stet release putwall.stet --lib c -o hosts/go/native
mkdir -p tmp/example && cd tmp/example
go mod init example
go mod edit -require putwall@v0.0.0 -replace putwall=../../hosts/go
```

Save this there as main.go, and run it with `go run .`. Three orders each want tea and a pot, and there are only two cubbies. The program runs that day twice, the second time with a supervisor.

```go
package main

import (
	"fmt"
	"log"
	"time"

	"putwall"
)

func main() {
	teaAndPot := putwall.Order{Lines: []putwall.Line{{Shelf: 0, Quantity: 1}, {Shelf: 1, Quantity: 1}}}
	scenario := putwall.Scenario{
		Shelves:   []putwall.Shelf{{X: 10, Stock: 50}, {X: 20, Stock: 50}},
		Orders:    []putwall.Order{teaAndPot, teaAndPot, teaAndPot},
		Pickers:   []putwall.Picker{{PerMeter: time.Second, PerItem: 5 * time.Second}},
		Sorters:   []putwall.Sorter{{PerItem: 3 * time.Second}},
		Packers:   []putwall.Packer{{PerOrder: 20 * time.Second}},
		Equipment: putwall.Equipment{Cubbies: 2, Bins: 4, BinCapacity: 3, Reach: 1},
		Policy:    putwall.Policy{BatchSize: 3},
	}
	show("With no supervisor:", scenario)

	scenario.Supervisor = &putwall.Supervisor{Delay: time.Minute, Spares: 1}
	show("With a supervisor:", scenario)
}

func show(title string, scenario putwall.Scenario) {
	report, err := putwall.Simulate(scenario)
	if err != nil {
		log.Fatal(err)
	}
	fmt.Println(title)
	for number, order := range report.Orders {
		if order.PackedAt.Valid {
			fmt.Println("  order", number, "was packed at", order.PackedAt.Value)
		}
	}
	if jam := report.Gridlock; jam != nil {
		for _, stuck := range jam.StuckOrders {
			fmt.Println("  order", stuck.Order, "waits for bins", stuck.AwaitedBins)
		}
		for _, bin := range jam.BlockingBins {
			fmt.Println("  bin", bin.Bin, "waits for a cubby for orders", bin.Orders)
		}
	}
}
```
```text
With no supervisor:
  order 0 waits for bins [1]
  order 1 waits for bins [1]
  bin 0 waits for a cubby for orders [2]
With a supervisor:
  order 0 was packed at 2m53s
  order 1 was packed at 3m13s
  order 2 was packed at 3m33s
```

Bin 0 has all the tea, and can't be emptied until order 2 gets a cubby. The pots that would free one are in bin 1, behind it. The supervisor swaps the two bins, though `Reach: 2` or `Cubbies: 3` would also avoid the jam.

[types.go](hosts/go/types.go) describes every field of a scenario and a report. [example_test.go](hosts/go/example_test.go) also shows a rush order and the supervisor's visits.

For a larger day, run the demo with `go run ./cmd/planner` in hosts/go. It invents a festival's midnight rush, and charts the wall under three policies: one is safe and slow, one is quick, and one jams. It then runs the last one again, with a supervisor who takes a minute and has four spares. Try its flags `-cubbies`, `-orders` and `-seed`.

## How the warehouse works
1. The **policy** releases orders in batches. It sets a batch size, a longest wait for a full batch, a least time between batches, and an optional limit on open orders. A batch is sorted by shelf location and cut into bins, which scatters each order over several.
2. **Pickers** fill the bins and queue them at the wall, in single file. An item is *officially short* once a picker has found its shelf empty and `ShortageDelay` has passed.
3. **Sorters** move items into one cubby per order. They can only get at the first `Reach` bins, and a bin keeps its place until it's empty. So a reach of 1 is a strict conveyor.
4. **Packers** pack complete orders, which frees their cubbies.
5. An optional **supervisor** is called when the wall stalls, and arrives after a delay. They swap the bins that it's waiting for with those that block it, or else lend a spare container to one that's still unpicked.

It's a *gridlock* when every cubby waits for a bin that's out of reach, every bin within reach waits for a cubby, and nobody, not even the supervisor, has anything else to do.

An order whose `Rush` field is set is released as it's placed, as a batch of its own. It doesn't wait for a full batch, for `Interval`, or for room under `MaxOpenOrders`. Nor does it help to fill a batch, start `MaxWait` or restart `Interval`. It does count as open, so it may delay an ordinary batch, or take the open orders past their limit. Once it's released, its bins wait their turn like any others. The first warning below covers the one case where it has to wait.

[NOTES.md](NOTES.md) has the finer rules.

## Two warnings about a report
**Look at `RushHeldBack` as well as `Gridlock` before you call a policy safe.** A wall never jams if `MaxOpenOrders` is set and is at most `Cubbies`. If rush orders would jam such a wall, the day is run again, and each of them waits until fewer orders are open than there are cubbies. You get the report of that second run, with `RushHeldBack` set. It means that sending rush orders out at once would have ended in gridlock, and that rush orders from long before that jam may have been delayed too. If it's false, every rush order was released as it was placed.

**`EndedAt` isn't always the latest time in the report.** It's when the last order finished. In a gridlock, it's when the last walk, put or packing ended, or the last shortage became official. A chart that stops there can miss these three things, though nothing else:
- In a gridlock, an order's `ReleasedAt` can be later. Rush orders go on being released, and so do others as far as `MaxOpenOrders` allows, with no container to pick them into. Their bins are among the `UnpickedBins`. With no limit, that can be much of the day.
- With no gridlock, the `ReturnedAt` and `EmptiedAt` of a bin that comes back with nothing in it can be later.
- The `ArrivedAt` of a visit that does nothing can be later.

## Errors and limits
- A scenario that makes no sense, such as one with no packers, gives an `*InvalidError` that names the field.
- A run that would last over 292 years gives `ErrClockOverflow`. On a day that's run twice, both runs have to fit.
- A million orders of about three items take 3 to 5 seconds and under 1 GB, in bins of 30 or all in one.
- A run's memory has no cap unless you call `SimulateWithin`. The report lists every bin, so a line of a billion items in small bins can use up the machine's memory.
- Any number of goroutines may call at once, and each gets what it would have got alone. One call runs for each core, and the rest wait their turn.
- Once the library is built, `go mod vendor` copies all that the package needs.
- The demo refuses more than 1537228672809129301 cubbies, since its policies allow up to six open orders for each, and that has to fit an `int`.

## What's proved
In short, it's proved that a cubby only holds one order's items, that no order is packed early, that no item is lost, and that a gridlock is only declared when nothing can move. How long the work takes is only tested.

The proofs cover every run that returns a report, up to where that report is handed to Go. They don't say that a run returns: it could panic, never end, run out of memory or overflow the clock.

The claims on `simulate` in [putwall.stet](putwall.stet) have the same headings as this list. Where a line rests on a claim somewhere else, it names that place.

**Scenarios**
- A scenario is refused as invalid exactly when it breaks a rule in [`Scenario.is_valid`](src/scenario.stet).
- A scenario always gives the same report, since the compiler checks that a run uses no clock, random numbers or other outside input.

**Releases**
- No order is released before it's placed.
- An order is only left unreleased if `MaxOpenOrders` has no room for another batch. That's never from miscounting the open orders.

**Picking and shortages**
- The pick lists have exactly what the released orders asked for, and none has more than a bin's capacity.
- No item is lost or invented between a shelf and a cubby (`Warehouse.is_consistent`).
- A shelf is short by exactly what the pickers were sent for beyond its stock.
- A shortage is only official once `ShortageDelay` has passed since the picker found the shelf empty (`Picking.finish_walks`). Its order isn't complete or packed before then.

**Cubbies and packing**
- A cubby only ever holds items for one order, which has it to itself until it's packed (`Wall`).
- In the report, each order's cubby is one of the wall's, and two orders never have the same one at the same time.
- An order only goes to a packer when every item is present or officially short (`Wall`). From each shelf, its parcel and its shortages add up to what it ordered (`Warehouse.run`).
- A packed order got its cubby, was complete and was packed, in that order.

**How a run ends**
- The report has every order, and has a gridlock exactly when some order is neither packed nor entirely short.
- With no gridlock, `EndedAt` is just when the last order finished.
- The wall never jams if `MaxOpenOrders` is set and is at most `Cubbies`. With rush orders, that only holds because a day that jams is run again with them held back.

**Gridlock**
- It's only declared when nothing can move, with the equipment and the policy that you gave (`Warehouse.has_stopped`). No worker has a task, no shortage is pending, and no order can be packed. No bin can be sent out, the queue can't move up, and no item within reach can get a cubby. No empty container has been lost track of.
- It names the order in each cubby, how many items that's missing, and just the bins that it needs for those (`explain`). These bins are all queued or unpicked.
- It names at least one *blocking* bin, which is within reach and can't be emptied. For each, it lists just the orders that have items in it, and these can't get a cubby (`explain`).
- Every bin that wasn't emptied is named once, as blocking, queued or unpicked, and no other is.

**Rush orders**
- A rush order never shares a bin with another order.
- It's never released later than an ordinary order that was placed at the same time or after it.
- It's released just when it's placed, unless the report says `RushHeldBack`.
- A report says `RushHeldBack` exactly when its day was run twice, which only happens if `MaxOpenOrders` is set and is at most `Cubbies`.

**The supervisor**
- Each visit arrives just `Delay` after its call, and the next isn't called before then. With no supervisor, there are no visits.
- A visit does nothing unless the wall is stalled, and it leaves each cubby and each bin at the wall with just the items that it had (`Warehouse.visit`).
- A visit is never both a swap and a loan. A swap sends back as many bins as it brings in, and no more than the reach.
- A loan is only made while no picker is out (`Picking.send_picker`), and never takes more containers than the spares allow (`Containers`).
- With a supervisor, a gridlock is only declared when they aren't on the way, no bin that a stuck order waits for is queued, and every spare is in use.

## What's only tested
These are tested by examples, by rules over random warehouses, and against a separate model whose clock ticks.

| Subject | What isn't proved |
|-|-|
| Finishing | A valid scenario gets a report, unless one of its times wouldn't fit the clock. |
| Times | Walks, puts and packing take as long as they should, and an ordinary batch is released just when it's due. The times of bins are right, and so are a gridlock's `WallStoppedAt` and `EndedAt`. Only the three kinds of time that are listed above come after `EndedAt`. |
| Releases | An order is only picked, and only gets its cubby, once it's released. An unfinished order that the gridlock doesn't name has the right status. |
| Batches | The right orders share a batch, its route is sorted, and a bin is filled before the next is begun. |
| Turns | The right worker, bin, lot or cubby goes first. The blocking, queued and awaited bins are listed in order. |
| Rush orders | They go first at an instant, and in list order. A day is only run twice if it would have jammed, and a rush order then waits just until there's a cubby for it. |
| The supervisor | They're called at the right time, and choose the right remedy and bins, which the report lists. If no visit does anything, the rest of the report is as it would be without them. |
| The Go package and the demo | Nothing about them is proved. Their tests compare whole reports that were worked out by hand, limit the time and memory of large days, vendor the package, run the example above, and make up to 50,000 calls at once. |

A few rules are checked on every run, and a failed check is an error from that call. No order gets more items than it's missing or is packed twice, a sorter only works on a bin that was picked up, and indexes and sums stay in range.

To check it all, run `stet prove --thorough` and then `stet test --thorough --scripts`. That cuts the two longest sweeps of calls to 5,000 each, and slow/sweep.sh runs them in full.
