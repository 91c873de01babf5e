package putwall

import (
	"errors"
	"fmt"
	"math"
	"testing"
	"time"
)

// Three orders share two cubbies. Bin 0 has the first item of each, and bin 1 has the second.
func jam() Scenario {
	scenario := smallWarehouse(time.Nanosecond, 9, ordersOf(3, shelfA, shelfB))
	scenario.Packers[0].PerItem = 2
	scenario.Equipment.Bins = 10
	return scenario
}

func TestWholeReportOfAnOrderThatIsPartlyShort(t *testing.T) {
	scenario := jam()
	scenario.Shelves[1] = Shelf{X: 4, Y: -6, Stock: 2}
	scenario.Orders = []Order{{PlacedAt: 100, Lines: []Line{{Shelf: 1, Quantity: 5}}}}
	scenario.Equipment.BinCapacity = 5
	scenario.Policy.MaxWait = 7
	scenario.ShortageDelay = 1000

	expect(t, run(t, scenario), &Report{
		Orders: []OrderReport{{
			Status: Packed, Present: 2, Short: 3, ReleasedAt: at(107),
			Stay: some(Stay{Cubby: 0, Since: 137}), CompleteAt: at(1117), PackedAt: at(1141),
		}},
		Bins: []Bin{{
			PickList: []Lot{{Order: 0, Shelf: 1, Quantity: 5}},
			Picker:   some(0), SentAt: at(107), ReturnedAt: at(137), EmptiedAt: at(143),
		}},
		Shortages: []Shortage{{Lot: Lot{Order: 0, Shelf: 1, Quantity: 3}, OfficialAt: 1117}},
		EndedAt:   1141,
	})
}

func TestGridlockNamesOrdersAndBins(t *testing.T) {
	scenario := jam()
	scenario.Orders = append(scenario.Orders, scenario.Orders...)
	scenario.Orders = append(scenario.Orders, scenario.Orders[0])
	scenario.Equipment.Bins = 3
	scenario.Policy.MaxOpenOrders = 6
	scenario.Policy.Interval = 11

	report := run(t, scenario)
	expect(t, report.Gridlock, &Gridlock{
		WallStoppedAt: 41,
		StuckOrders: []StuckOrder{
			{Order: 0, Cubby: 0, Missing: 1, AwaitedBins: []int{1}},
			{Order: 1, Cubby: 1, Missing: 1, AwaitedBins: []int{1}},
		},
		BlockingBins: []BlockingBin{{Bin: 0, Orders: []int{2}}},
		QueuedBins:   []int{1, 2},
		UnpickedBins: []int{3},
	})
	expect(t, report.Orders[1].Status, OnWall)
	expect(t, report.Orders[3], OrderReport{Status: Released, ReleasedAt: at(11)})
	expect(t, report.Orders[6], OrderReport{Status: Unreleased})
}

// The workers, orders and cubbies here all differ, so that a field which is dropped or copied from
// its neighbor changes the report. The times were worked out by hand.
func TestWholeReportOfAWarehouseWithTwoOfEverything(t *testing.T) {
	report := run(t, Scenario{
		Shelves: []Shelf{{X: 1, Y: 2, Stock: 9}, {X: 4, Y: -3, Stock: 8}, {X: 6, Y: 5, Stock: 1}},
		Orders: []Order{
			{PlacedAt: 2, Lines: []Line{{Shelf: 0, Quantity: 3}}},
			{PlacedAt: 1, Lines: []Line{{Shelf: 1, Quantity: 2}, {Shelf: 2, Quantity: 4}}},
			{PlacedAt: 3, Lines: []Line{{Shelf: 0, Quantity: 1}}},
		},
		Pickers:       []Picker{{PerMeter: 1, PerItem: 5}, {PerMeter: 2, PerItem: 7}},
		Sorters:       []Sorter{{PerItem: 3}, {PerItem: 4}},
		Packers:       []Packer{{PerOrder: 20, PerItem: 2}, {PerOrder: 30, PerItem: 1}},
		Equipment:     Equipment{Cubbies: 2, Bins: 5, BinCapacity: 4, Reach: 3},
		Policy:        Policy{BatchSize: 2, MaxWait: 9, Interval: 13, MaxOpenOrders: 3},
		ShortageDelay: 45,
	})

	expect(t, report, &Report{
		Orders: []OrderReport{{
			Status: Packed, Present: 3, ReleasedAt: at(2),
			Stay: some(Stay{Cubby: 0, Since: 40}), CompleteAt: at(49), PackedAt: at(75),
		}, {
			Status: Packed, Present: 3, Short: 3, ReleasedAt: at(2),
			Stay: some(Stay{Cubby: 1, Since: 49}), CompleteAt: at(96), PackedAt: at(129),
		}, {
			Status: Packed, Present: 1, ReleasedAt: at(15),
			Stay: some(Stay{Cubby: 0, Since: 75}), CompleteAt: at(79), PackedAt: at(101),
		}},
		Bins: []Bin{{
			PickList: []Lot{{Order: 0, Shelf: 0, Quantity: 3}, {Order: 1, Shelf: 1, Quantity: 1}},
			Picker:   some(0), SentAt: at(2), ReturnedAt: at(40), EmptiedAt: at(52),
		}, {
			PickList: []Lot{{Order: 1, Shelf: 1, Quantity: 1}, {Order: 1, Shelf: 2, Quantity: 3}},
			Picker:   some(1), SentAt: at(2), ReturnedAt: at(72), EmptiedAt: at(78),
		}, {
			PickList: []Lot{{Order: 1, Shelf: 2, Quantity: 1}},
			Picker:   some(0), SentAt: at(40), ReturnedAt: at(62), EmptiedAt: at(62),
		}, {
			PickList: []Lot{{Order: 2, Shelf: 0, Quantity: 1}},
			Picker:   some(0), SentAt: at(62), ReturnedAt: at(73), EmptiedAt: at(79),
		}},
		Shortages: []Shortage{
			{Lot: Lot{Order: 1, Shelf: 2, Quantity: 2}, OfficialAt: 88},
			{Lot: Lot{Order: 1, Shelf: 2, Quantity: 1}, OfficialAt: 96},
		},
		EndedAt: 129,
	})
}

// Here no order's number is its cubby's, and bin 0 is emptied before the wall jams.
func TestGridlockAfterSomeBinsAreSorted(t *testing.T) {
	scenario := jam()
	scenario.Shelves[1].Stock = 13
	scenario.Orders = []Order{
		{Lines: []Line{{Shelf: 1, Quantity: 6}}},
		{Lines: []Line{{Shelf: 0, Quantity: 1}, {Shelf: 1, Quantity: 3}}},
		{Lines: []Line{{Shelf: 0, Quantity: 2}, {Shelf: 1, Quantity: 4}}},
	}
	scenario.Equipment = Equipment{Cubbies: 2, Bins: 4, BinCapacity: 3, Reach: 2}

	report := run(t, scenario)
	expect(t, report.Gridlock, &Gridlock{
		WallStoppedAt: 44,
		StuckOrders: []StuckOrder{
			{Order: 1, Cubby: 0, Missing: 3, AwaitedBins: []int{3}},
			{Order: 2, Cubby: 1, Missing: 4, AwaitedBins: []int{4, 5}},
		},
		BlockingBins: []BlockingBin{{Bin: 1, Orders: []int{0}}, {Bin: 2, Orders: []int{0}}},
		QueuedBins:   []int{3, 4},
		UnpickedBins: []int{5},
	})
	expect(t, report.Bins[4], Bin{
		PickList: []Lot{{Order: 2, Shelf: 1, Quantity: 3}},
		Picker:   some(0), SentAt: at(200), ReturnedAt: at(255),
	})
	expect(t, report.Bins[5], Bin{PickList: []Lot{{Order: 2, Shelf: 1, Quantity: 1}}})
	expect(t, report.EndedAt, 255)
}

func TestNothingInStock(t *testing.T) {
	scenario := jam()
	scenario.Shelves = []Shelf{{}, {}}
	expect(t, run(t, scenario).Orders[2], OrderReport{Status: AllShort, Short: 2, ReleasedAt: at(0), CompleteAt: at(0)})
}

func TestNoOrders(t *testing.T) {
	scenario := jam()
	scenario.Orders, scenario.Shelves = nil, nil
	expect(t, run(t, scenario), &Report{})
}

func TestBadScenarioNamesTheField(t *testing.T) {
	_, err := Simulate(Scenario{})
	expect(t, err.Error(), "putwall: pickers is empty")

	scenario := jam()
	scenario.Orders[2].Lines[1].Shelf = 7
	_, err = Simulate(scenario)
	expect[error](t, err, &InvalidError{"orders[2].lines[1].shelf", "is 7, which isn't a shelf"})
}

func TestWhichOfSeveralMistakesIsNamed(t *testing.T) {
	scenario := smallWarehouse(time.Second, 50, ordersOf(1, shelfA))
	expectError := func(want string) {
		t.Helper()
		_, err := Simulate(scenario)
		expect(t, fmt.Sprint(err), want)
	}

	scenario.Policy.MaxOpenOrders = -1
	expectError("putwall: policy.max_open_orders is -1, but must be at least 3")
	scenario.Equipment.Reach = 0
	expectError("putwall: equipment.reach is 0, but must be at least 1")
	scenario.Orders[0].Lines[0].Quantity = 0
	expectError("putwall: orders[0].lines[0].quantity is 0, but must be at least 1")
}

func TestClockOverflow(t *testing.T) {
	scenario := jam()
	scenario.Pickers[0].PerMeter = math.MaxInt64
	_, err := Simulate(scenario)
	expect(t, errors.Is(err, ErrClockOverflow), true)
}

func TestRunningOutOfMemoryEndsOnlyThatCall(t *testing.T) {
	scenario := jam()
	scenario.Orders[0].Lines[0].Quantity = 1 << 50
	_, err := SimulateWithin(scenario, 8<<20)
	expect(t, errors.Is(err, ErrOutOfMemory), true)

	_, err = SimulateWithin(jam(), 8<<20)
	expect(t, err, nil)
}
