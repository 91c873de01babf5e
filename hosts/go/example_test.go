package putwall_test

import (
	"fmt"
	"log"
	"time"

	"putwall"
)

// Three orders jam a wall of two cubbies.
func ExampleSimulate() {
	teaAndPot := putwall.Order{Lines: []putwall.Line{{Shelf: 0, Quantity: 1}, {Shelf: 1, Quantity: 1}}}
	report, err := putwall.Simulate(putwall.Scenario{
		Shelves:   []putwall.Shelf{{X: 10, Stock: 50}, {X: 20, Stock: 50}},
		Orders:    []putwall.Order{teaAndPot, teaAndPot, teaAndPot},
		Pickers:   []putwall.Picker{{PerMeter: time.Second, PerItem: 5 * time.Second}},
		Sorters:   []putwall.Sorter{{PerItem: 3 * time.Second}},
		Packers:   []putwall.Packer{{PerOrder: 20 * time.Second}},
		Equipment: putwall.Equipment{Cubbies: 2, Bins: 4, BinCapacity: 3, Reach: 1},
		Policy:    putwall.Policy{BatchSize: 3},
	})
	if err != nil {
		log.Fatal(err)
	}
	for number, order := range report.Orders {
		if order.PackedAt.Valid {
			fmt.Println("order", number, "was packed at", order.PackedAt.Value)
		}
	}
	if jam := report.Gridlock; jam != nil {
		for _, stuck := range jam.StuckOrders {
			fmt.Println("order", stuck.Order, "waits for bins", stuck.AwaitedBins)
		}
		for _, bin := range jam.BlockingBins {
			fmt.Println("bin", bin.Bin, "waits for a cubby for orders", bin.Orders)
		}
	}
	// Output:
	// order 0 waits for bins [1]
	// order 1 waits for bins [1]
	// bin 0 waits for a cubby for orders [2]
}

// A supervisor clears that same jam.
func ExampleSupervisor() {
	teaAndPot := putwall.Order{Lines: []putwall.Line{{Shelf: 0, Quantity: 1}, {Shelf: 1, Quantity: 1}}}
	scenario := putwall.Scenario{
		Shelves:   []putwall.Shelf{{X: 10, Stock: 50}, {X: 20, Stock: 50}},
		Orders:    []putwall.Order{teaAndPot, teaAndPot, teaAndPot},
		Pickers:   []putwall.Picker{{PerMeter: time.Second, PerItem: 5 * time.Second}},
		Sorters:   []putwall.Sorter{{PerItem: 3 * time.Second}},
		Packers:   []putwall.Packer{{PerOrder: 20 * time.Second}},
		Equipment: putwall.Equipment{Cubbies: 2, Bins: 4, BinCapacity: 3, Reach: 1},
		Policy:    putwall.Policy{BatchSize: 3},
	}
	scenario.Supervisor = &putwall.Supervisor{Delay: time.Minute, Spares: 1}
	report, err := putwall.Simulate(scenario)
	if err != nil {
		log.Fatal(err)
	}
	for _, visit := range report.Visits {
		fmt.Println("called at", visit.CalledAt, "and arrived at", visit.ArrivedAt)
		if len(visit.BroughtIn) > 0 {
			fmt.Println("brought in bins", visit.BroughtIn, "and sent back", visit.SentBack)
		}
		if visit.Loaned.Valid {
			fmt.Println("lent a spare to bin", visit.Loaned.Value)
		}
	}
	if report.Gridlock == nil {
		fmt.Println("every order was done by", report.EndedAt)
	}
	// Output:
	// called at 1m30s and arrived at 2m30s
	// brought in bins [1] and sent back [0]
	// every order was done by 3m33s
}

// A rush order doesn't wait for a full batch.
func ExampleOrder_rush() {
	scenario := putwall.Scenario{
		Shelves:   []putwall.Shelf{{X: 10, Stock: 50}, {X: 20, Stock: 50}},
		Pickers:   []putwall.Picker{{PerMeter: time.Second, PerItem: 5 * time.Second}},
		Sorters:   []putwall.Sorter{{PerItem: 3 * time.Second}},
		Packers:   []putwall.Packer{{PerOrder: 20 * time.Second}},
		Equipment: putwall.Equipment{Cubbies: 2, Bins: 4, BinCapacity: 3, Reach: 1},
	}
	scenario.Policy = putwall.Policy{BatchSize: 2, MaxWait: 100 * time.Second}
	scenario.Orders = []putwall.Order{
		{Lines: []putwall.Line{{Shelf: 0, Quantity: 1}}},
		{Lines: []putwall.Line{{Shelf: 1, Quantity: 1}}, PlacedAt: 10 * time.Second, Rush: true},
	}
	report, err := putwall.Simulate(scenario)
	if err != nil {
		log.Fatal(err)
	}
	for number, order := range report.Orders {
		fmt.Println("order", number, "was released at", order.ReleasedAt.Value, "and packed at", order.PackedAt.Value)
	}
	// Output:
	// order 0 was released at 1m40s and packed at 2m28s
	// order 1 was released at 10s and packed at 1m18s
}
