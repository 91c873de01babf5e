package putwall

import (
	"fmt"
	"math"
	"math/rand/v2"
	"testing"
	"time"
)

// largeFestival has about three items in each order, and leaves the equipment to its caller.
func largeFestival(orders int) Scenario {
	random := rand.New(rand.NewPCG(11, 11))
	scenario := Scenario{
		Policy:        Policy{BatchSize: 100, MaxWait: time.Minute},
		ShortageDelay: 10 * time.Minute,
	}
	for range 200 {
		scenario.Pickers = append(scenario.Pickers, Picker{PerMeter: time.Second, PerItem: 6 * time.Second})
	}
	for range 40 {
		scenario.Sorters = append(scenario.Sorters, Sorter{PerItem: 3 * time.Second})
		scenario.Packers = append(scenario.Packers, Packer{PerOrder: 15 * time.Second, PerItem: 3 * time.Second})
	}
	for i := range int32(5000) {
		scenario.Shelves = append(scenario.Shelves, Shelf{X: i / 50, Y: i % 50, Stock: random.IntN(orders / 100)})
	}
	for range orders {
		order := Order{PlacedAt: time.Duration(random.Int64N(int64(time.Hour)))}
		for range 1 + random.IntN(5) {
			order.Lines = append(order.Lines, Line{Shelf: random.IntN(5000), Quantity: 1})
		}
		scenario.Orders = append(scenario.Orders, order)
	}
	// Workers differ a little, so that their tasks seldom end together.
	for i := range scenario.Pickers {
		scenario.Pickers[i].PerMeter += time.Duration(random.IntN(1e8))
	}
	for i := range scenario.Sorters {
		scenario.Sorters[i].PerItem += time.Duration(random.IntN(1e8))
	}
	return scenario
}

func TestLargeFestival(t *testing.T) {
	base := largeFestival(100_000)
	for _, c := range []struct {
		name      string
		equipment Equipment
		jams      bool
	}{
		{"ample wall", Equipment{Cubbies: 5000, Bins: 1000, BinCapacity: 30, Reach: 40}, false},
		{"full wall", Equipment{Cubbies: 500, Bins: 1000, BinCapacity: 30, Reach: 400}, false},
		{"everything in reach", Equipment{Cubbies: 500, Bins: math.MaxInt, BinCapacity: 30, Reach: math.MaxInt}, false},
		{"jammed", Equipment{Cubbies: 50, Bins: 1000, BinCapacity: 30, Reach: 2}, true},
	} {
		t.Run(c.name, func(t *testing.T) {
			scenario := base
			scenario.Equipment = c.equipment
			expect(t, run(t, scenario).Gridlock != nil, c.jams)
		})
	}
}

func TestWholeFestivalInOneBin(t *testing.T) {
	scenario := largeFestival(5000)
	scenario.Packers = scenario.Packers[:1]
	scenario.Equipment = Equipment{Cubbies: 24, Bins: 1, BinCapacity: math.MaxInt, Reach: 1}
	scenario.Policy = Policy{BatchSize: 5000, MaxWait: time.Hour}

	report, err := SimulateWithin(scenario, 16<<20)
	if err != nil {
		t.Fatal(err)
	}
	expect(t, len(report.Bins), 1)
	expect(t, report.Gridlock, nil)
}

// Whatever the equipment and the policy, a run's cost has to follow the number of lines that were
// ordered. Time is compared with an ordinary run, so that a slow machine makes no difference.
func TestEveryKindOfWarehouseCostsAboutTheSame(t *testing.T) {
	const orders, bytesPerOrder, slowdown, unlimited = 50_000, 4096, 20, math.MaxInt

	ordinary := largeFestival(orders)
	ordinary.Equipment = Equipment{Cubbies: 500, Bins: 1000, BinCapacity: 30, Reach: 400}
	timeOf := func(t *testing.T, scenario Scenario) time.Duration {
		start := time.Now()
		if _, err := SimulateWithin(scenario, orders*bytesPerOrder); err != nil {
			t.Fatal(err)
		}
		return time.Since(start)
	}

	supervisors := []*Supervisor{nil, {Delay: time.Minute, Spares: unlimited}}
	kinds := []Scenario{ordinary}
	kinds = vary(kinds, func(s *Scenario, n int) { s.Equipment.Cubbies = n }, 24, unlimited)
	kinds = vary(kinds, func(s *Scenario, n int) { s.Equipment.BinCapacity = n }, 1, 3000, unlimited)
	kinds = vary(kinds, func(s *Scenario, n int) { s.Equipment.Bins, s.Equipment.Reach = n, n }, 2, unlimited)
	kinds = vary(kinds, func(s *Scenario, n int) { s.Policy = Policy{BatchSize: n, MaxWait: time.Hour} }, 1, unlimited)
	kinds = vary(kinds, func(s *Scenario, n int) { s.Packers = s.Packers[:n] }, 1, 40)
	kinds = vary(kinds, func(s *Scenario, n int) { s.Supervisor = supervisors[n] }, 0, 1)

	usual := timeOf(t, ordinary)
	for _, kind := range kinds {
		name := fmt.Sprintf("%+v %+v %d packers %+v", kind.Equipment, kind.Policy, len(kind.Packers), kind.Supervisor)
		t.Run(name, func(t *testing.T) {
			// A run that looks slow is timed again beside an ordinary one, in case the machine got busy.
			if timeOf(t, kind) <= slowdown*usual {
				return
			}
			if took, usual := timeOf(t, kind), timeOf(t, ordinary); took > slowdown*usual {
				t.Errorf("took %v, and an ordinary warehouse takes %v", took, usual)
			}
		})
	}
}

// vary returns each scenario with each of the values.
func vary(scenarios []Scenario, set func(*Scenario, int), values ...int) (varied []Scenario) {
	for _, scenario := range scenarios {
		for _, value := range values {
			set(&scenario, value)
			varied = append(varied, scenario)
		}
	}
	return varied
}
