package putwall

import (
	"errors"
	"math"
	"reflect"
	"runtime"
	"sync"
	"testing"
	"time"
)

// Three orders share two cubbies. Bin 0 has the first item of each, and bin 1 has the second.
func jam() Scenario {
	order := func() Order { return Order{Lines: []Line{{0, 1}, {1, 1}}} }
	return Scenario{
		Shelves:   []Shelf{{X: 10, Stock: 9}, {X: 20, Stock: 9}},
		Orders:    []Order{order(), order(), order()},
		Pickers:   []Picker{{PerMeter: 1, PerItem: 5}},
		Sorters:   []Sorter{{PerItem: 3}},
		Packers:   []Packer{{PerOrder: 20, PerItem: 2}},
		Equipment: Equipment{Cubbies: 2, Bins: 10, BinCapacity: 3, Reach: 1},
		Policy:    Policy{BatchSize: 3},
	}
}

func some[T any](value T) Optional[T] { return Optional[T]{Value: value, Valid: true} }

func at(moment time.Duration) Optional[time.Duration] { return some(moment) }

func run(t *testing.T, scenario Scenario) *Report {
	t.Helper()
	report, err := Simulate(scenario)
	if err != nil {
		t.Fatal(err)
	}
	return report
}

func expect[T any](t *testing.T, got, want T) {
	t.Helper()
	if !reflect.DeepEqual(got, want) {
		t.Errorf("\n got %+v\nwant %+v", got, want)
	}
}

func TestWholeReportOfAnOrderThatIsPartlyShort(t *testing.T) {
	scenario := jam()
	scenario.Shelves[1] = Shelf{X: 4, Y: -6, Stock: 2}
	scenario.Orders = []Order{{PlacedAt: 100, Lines: []Line{{Shelf: 1, Quantity: 5}}}}
	scenario.Equipment.BinCapacity = 5
	scenario.Policy.MaxWait = 7
	scenario.ShortageDelay = 1000

	expect(t, run(t, scenario), &Report{
		Orders: []OrderReport{{
			Status: Packed, Present: 2, Short: 3, ReleasedAt: at(107),
			Stay: some(Stay{Cubby: 0, Since: 137}), CompleteAt: at(1117), PackedAt: at(1141),
		}},
		Bins: []Bin{{
			PickList: []Lot{{Order: 0, Shelf: 1, Quantity: 5}},
			Picker:   some(0), SentAt: at(107), ReturnedAt: at(137), EmptiedAt: at(143),
		}},
		Shortages: []Shortage{{Lot: Lot{Order: 0, Shelf: 1, Quantity: 3}, OfficialAt: 1117}},
		EndedAt:   1141,
	})
}

func TestGridlockNamesOrdersAndBins(t *testing.T) {
	scenario := jam()
	scenario.Orders = append(scenario.Orders, scenario.Orders...)
	scenario.Orders = append(scenario.Orders, scenario.Orders[0])
	scenario.Equipment.Bins = 3
	scenario.Policy.MaxOpenOrders = 6
	scenario.Policy.Interval = 11

	report := run(t, scenario)
	expect(t, report.Gridlock, &Gridlock{
		WallStoppedAt: 41,
		StuckOrders: []StuckOrder{
			{Order: 0, Cubby: 0, Missing: 1, AwaitedBins: []int{1}},
			{Order: 1, Cubby: 1, Missing: 1, AwaitedBins: []int{1}},
		},
		BlockingBins: []BlockingBin{{Bin: 0, Orders: []int{2}}},
		QueuedBins:   []int{1, 2},
		UnpickedBins: []int{3},
	})
	expect(t, report.Orders[1].Status, OnWall)
	expect(t, report.Orders[3], OrderReport{Status: Released, ReleasedAt: at(11)})
	expect(t, report.Orders[6], OrderReport{Status: Unreleased})
}

func TestNothingInStock(t *testing.T) {
	scenario := jam()
	scenario.Shelves = []Shelf{{}, {}}
	expect(t, run(t, scenario).Orders[2], OrderReport{Status: AllShort, Short: 2, ReleasedAt: at(0), CompleteAt: at(0)})
}

func TestNoOrders(t *testing.T) {
	scenario := jam()
	scenario.Orders, scenario.Shelves = nil, nil
	expect(t, run(t, scenario), &Report{})
}

func TestBadScenarioNamesTheField(t *testing.T) {
	_, err := Simulate(Scenario{})
	expect(t, err.Error(), "putwall: pickers is empty")

	scenario := jam()
	scenario.Orders[2].Lines[1].Shelf = 7
	_, err = Simulate(scenario)
	expect[error](t, err, &InvalidError{"orders[2].lines[1].shelf", "is 7, which isn't a shelf"})
}

func TestClockOverflow(t *testing.T) {
	scenario := jam()
	scenario.Pickers[0].PerMeter = math.MaxInt64
	_, err := Simulate(scenario)
	expect(t, errors.Is(err, ErrClockOverflow), true)
}

func TestRunningOutOfMemoryEndsOnlyThatCall(t *testing.T) {
	scenario := jam()
	scenario.Orders[0].Lines[0].Quantity = 1 << 50
	_, err := SimulateWithin(scenario, 8<<20)
	expect(t, errors.Is(err, ErrOutOfMemory), true)

	_, err = SimulateWithin(jam(), 8<<20)
	expect(t, err, nil)
}

func TestGoroutinesShareAScenario(t *testing.T) {
	scenario := jam()
	want := run(t, scenario)

	var group sync.WaitGroup
	for range 8 {
		group.Add(1)
		go func() {
			defer group.Done()
			for i := range 200 {
				got, err := Simulate(scenario)
				expect(t, err, nil)
				expect(t, got, want)
				if i%20 == 0 {
					runtime.GC()
				}
			}
		}()
	}
	group.Wait()
	expect(t, scenario, jam())
}
