package putwall_test

import (
	"fmt"
	"log"
	"time"

	"putwall"
)

// This is the example in README.md.
func ExampleSimulate() {
	teaAndPot := putwall.Order{Lines: []putwall.Line{{Shelf: 0, Quantity: 1}, {Shelf: 1, Quantity: 1}}}
	report, err := putwall.Simulate(putwall.Scenario{
		Shelves:   []putwall.Shelf{{X: 10, Stock: 50}, {X: 20, Stock: 50}},
		Orders:    []putwall.Order{teaAndPot, teaAndPot, teaAndPot},
		Pickers:   []putwall.Picker{{PerMeter: time.Second, PerItem: 5 * time.Second}},
		Sorters:   []putwall.Sorter{{PerItem: 3 * time.Second}},
		Packers:   []putwall.Packer{{PerOrder: 20 * time.Second}},
		Equipment: putwall.Equipment{Cubbies: 2, Bins: 4, BinCapacity: 3, Reach: 1},
		Policy:    putwall.Policy{BatchSize: 3},
	})
	if err != nil {
		log.Fatal(err)
	}
	for number, order := range report.Orders {
		if order.PackedAt.Valid {
			fmt.Println("order", number, "was packed at", order.PackedAt.Value)
		}
	}
	if jam := report.Gridlock; jam != nil {
		for _, stuck := range jam.StuckOrders {
			fmt.Println("order", stuck.Order, "waits for bins", stuck.AwaitedBins)
		}
		for _, bin := range jam.BlockingBins {
			fmt.Println("bin", bin.Bin, "waits for a cubby for orders", bin.Orders)
		}
	}
	// Output:
	// order 0 waits for bins [1]
	// order 1 waits for bins [1]
	// bin 0 waits for a cubby for orders [2]
}
