// Planner invents the first orders of a shopping festival, and compares three ways to release them.
// It then runs the one that jams again, with a supervisor.
package main

import (
	"flag"
	"fmt"
	"io"
	"log"
	"math"
	"math/rand/v2"
	"os"
	"time"

	"putwall"
)

const (
	greedyOrdersPerCubby = 6 // No policy lets more be open.
	maxCubbies           = math.MaxInt / greedyOrdersPerCubby
)

func main() {
	orders := flag.Uint("orders", 600, "how many orders to invent")
	cubbies := flag.Int("cubbies", 24, fmt.Sprintf("how many cubbies the wall has, up to %d", maxCubbies))
	seed := flag.Uint64("seed", 1111, "which festival to invent")
	flag.Parse()

	log.SetFlags(0)
	if *cubbies > maxCubbies {
		log.Fatalf("-cubbies is %d, but must be at most %d", *cubbies, maxCubbies)
	}
	if err := compare(os.Stdout, festival(*seed, *orders, *cubbies)); err != nil {
		log.Fatal(err)
	}
}

// festival invents a warehouse, and a rush of orders that begins at midnight.
func festival(seed uint64, orders uint, cubbies int) putwall.Scenario {
	random := rand.New(rand.NewPCG(seed, 0))
	scenario := putwall.Scenario{
		Equipment:     putwall.Equipment{Cubbies: cubbies, Bins: 12, BinCapacity: 12, Reach: 3},
		ShortageDelay: 5 * time.Minute,
	}
	for range 6 {
		scenario.Pickers = append(scenario.Pickers, putwall.Picker{PerMeter: time.Second, PerItem: 6 * time.Second})
	}
	for range 3 {
		scenario.Sorters = append(scenario.Sorters, putwall.Sorter{PerItem: 4 * time.Second})
		scenario.Packers = append(scenario.Packers, putwall.Packer{PerOrder: 15 * time.Second, PerItem: 3 * time.Second})
	}
	for i := range int32(200) {
		scenario.Shelves = append(scenario.Shelves, putwall.Shelf{X: 3 * (i / 20), Y: 5 + i%20, Stock: 8 + random.IntN(60)})
	}
	for range orders {
		order := putwall.Order{PlacedAt: time.Duration(600*random.ExpFloat64()) * time.Second}
		for range 1 + random.IntN(5) {
			order.Lines = append(order.Lines, putwall.Line{Shelf: random.IntN(len(scenario.Shelves)), Quantity: 1})
		}
		scenario.Orders = append(scenario.Orders, order)
	}
	return scenario
}

func compare(out io.Writer, scenario putwall.Scenario) error {
	cubbies := scenario.Equipment.Cubbies
	greedy := putwall.Policy{BatchSize: 3 * cubbies, MaxOpenOrders: greedyOrdersPerCubby * cubbies}
	plans := []struct {
		name       string
		policy     putwall.Policy
		supervisor *putwall.Supervisor
	}{
		{"Cautious", putwall.Policy{BatchSize: (cubbies + 1) / 2, MaxOpenOrders: cubbies}, nil},
		{"Bold", putwall.Policy{BatchSize: cubbies, MaxOpenOrders: 3 * cubbies}, nil},
		{"Greedy", greedy, nil},
		{"Greedy, with a supervisor", greedy, &putwall.Supervisor{Delay: time.Minute, Spares: 4}},
	}
	for _, plan := range plans {
		scenario.Policy = plan.policy
		scenario.Policy.MaxWait = 2 * time.Minute
		scenario.Supervisor = plan.supervisor
		report, err := putwall.Simulate(scenario)
		if err != nil {
			return err
		}

		fmt.Fprintf(out, "%s: batches of %d, at most %d orders open, %d cubbies\n",
			plan.name, plan.policy.BatchSize, plan.policy.MaxOpenOrders, cubbies)
		printCompletions(out, scenario, report)
		fmt.Fprintf(out, "  Cubbies in use: 0s |%s| %v\n", occupancyChart(report, cubbies), report.EndedAt)
		if plan.supervisor != nil {
			printVisits(out, *plan.supervisor, report)
		}
		if report.Gridlock != nil {
			printGridlock(out, report)
		}
		fmt.Fprintln(out)
	}
	return nil
}
