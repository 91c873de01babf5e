// This is a caller in another module, for vendor_test.go. It prints the report of sweptDay.
package main

import (
	"fmt"
	"log"
	"time"

	"putwall"
)

func main() {
	scenario := putwall.Scenario{
		Shelves:   []putwall.Shelf{{X: 10, Stock: 600}, {X: 20, Stock: 600}, {X: 30, Stock: 600}},
		Pickers:   []putwall.Picker{{PerMeter: time.Second, PerItem: 5 * time.Second}},
		Sorters:   []putwall.Sorter{{PerItem: 3 * time.Second}},
		Packers:   []putwall.Packer{{PerOrder: 20 * time.Second}},
		Equipment: putwall.Equipment{Cubbies: 3, Bins: 4, BinCapacity: 3, Reach: 1},
		Policy:    putwall.Policy{BatchSize: 3},
	}
	for range 600 {
		lines := []putwall.Line{{Shelf: 0, Quantity: 1}, {Shelf: 1, Quantity: 1}}
		scenario.Orders = append(scenario.Orders, putwall.Order{Lines: lines})
	}
	report, err := putwall.Simulate(scenario)
	if err != nil {
		log.Fatal(err)
	}
	fmt.Printf("%+v\n", *report)
}
