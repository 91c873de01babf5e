package putwall

import (
	"os/exec"
	"reflect"
	"testing"
	"time"
)

// These are the shelves of smallWarehouse.
const shelfA, shelfB, shelfC = 0, 1, 2

// smallWarehouse has three shelves that are 10, 20 and 30 meters from a wall of two cubbies, and one
// of each worker. Its times are multiples of unit.
func smallWarehouse(unit time.Duration, stock int, orders []Order) Scenario {
	return Scenario{
		Shelves:   []Shelf{{X: 10, Stock: stock}, {X: 20, Stock: stock}, {X: 30, Stock: stock}},
		Orders:    orders,
		Pickers:   []Picker{{PerMeter: unit, PerItem: 5 * unit}},
		Sorters:   []Sorter{{PerItem: 3 * unit}},
		Packers:   []Packer{{PerOrder: 20 * unit}},
		Equipment: Equipment{Cubbies: 2, Bins: 4, BinCapacity: 3, Reach: 1},
		Policy:    Policy{BatchSize: 3},
	}
}

// ordersOf returns count orders, which each want one item from each of the shelves.
func ordersOf(count int, shelves ...int) []Order {
	orders := make([]Order, count)
	for n := range orders {
		for _, shelf := range shelves {
			orders[n].Lines = append(orders[n].Lines, Line{Shelf: shelf, Quantity: 1})
		}
	}
	return orders
}

// dayOfPairs has orders that each want one item from each of two shelves. Its times are in seconds.
func dayOfPairs(orders int) Scenario {
	return smallWarehouse(time.Second, orders, ordersOf(orders, shelfA, shelfB))
}

func some[T any](value T) Optional[T] { return Optional[T]{Value: value, Valid: true} }

func at(moment time.Duration) Optional[time.Duration] { return some(moment) }

func run(t *testing.T, scenario Scenario) *Report {
	t.Helper()
	report, err := Simulate(scenario)
	if err != nil {
		t.Fatal(err)
	}
	return report
}

func expect[T any](t *testing.T, got, want T) {
	t.Helper()
	if !reflect.DeepEqual(got, want) {
		t.Errorf("\n got %+v\nwant %+v", got, want)
	}
}

// runBigDay expects every order to be packed, within a few seconds.
func runBigDay(t *testing.T, scenario Scenario) *Report {
	t.Helper()
	start := time.Now()
	report := run(t, scenario)
	if took := time.Since(start); took > 5*time.Second {
		t.Errorf("took %v", took)
	}
	for number, order := range report.Orders {
		if order.Status != Packed {
			t.Fatalf("order %d is %s", number, order.Status)
		}
	}
	return report
}

// command runs a program in a folder, and returns what it printed.
func command(t *testing.T, folder, name string, args ...string) string {
	t.Helper()
	cmd := exec.Command(name, args...)
	cmd.Dir = folder
	output, err := cmd.CombinedOutput()
	if err != nil {
		t.Fatalf("%v: %v\n%s", cmd, err, output)
	}
	return string(output)
}
