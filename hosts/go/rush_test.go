package putwall

import (
	"testing"
	"time"
)

// runBigDay expects every order to be packed, within a few seconds.
func runBigDay(t *testing.T, scenario Scenario) *Report {
	t.Helper()
	start := time.Now()
	report := run(t, scenario)
	if took := time.Since(start); took > 5*time.Second {
		t.Errorf("took %v", took)
	}
	for number, order := range report.Orders {
		if order.Status != Packed {
			t.Fatalf("order %d is %s", number, order.Status)
		}
	}
	return report
}

// halfRushedDay has an order each second, for one item. The odd ones are rush orders.
func halfRushedDay(orders int) Scenario {
	scenario := Scenario{
		Shelves:   []Shelf{{X: 10, Stock: orders}},
		Pickers:   []Picker{{PerMeter: time.Second, PerItem: 5 * time.Second}},
		Sorters:   []Sorter{{PerItem: 3 * time.Second}},
		Packers:   []Packer{{PerOrder: 20 * time.Second}},
		Equipment: Equipment{Cubbies: 2, Bins: 4, BinCapacity: 3, Reach: 1},
		Policy:    Policy{BatchSize: 2, MaxWait: 100 * time.Second},
	}
	for n := range orders {
		order := Order{PlacedAt: time.Duration(n) * time.Second, Lines: []Line{{0, 1}}, Rush: n%2 == 1}
		scenario.Orders = append(scenario.Orders, order)
	}
	return scenario
}

func TestBigDayOfRushOrders(t *testing.T) {
	scenario := halfRushedDay(200_000)
	for n, order := range runBigDay(t, scenario).Orders {
		want := scenario.Orders[n].PlacedAt
		if n%4 == 0 {
			want += 2 * time.Second
		}
		if order.ReleasedAt != at(want) {
			t.Fatalf("order %d was released at %+v, not %v", n, order.ReleasedAt, want)
		}
	}
}

// Rush order 1 comes back between order 0's two bins. That would jam the only cubby, so the day is
// run again, with a long line of rush orders that wait for it.
func TestBigDayThatRushOrdersWouldJam(t *testing.T) {
	scenario := halfRushedDay(200_000)
	scenario.Shelves = append(scenario.Shelves, Shelf{X: 30, Stock: 1})
	scenario.Orders[0].Lines = []Line{{0, 1}, {1, 1}}
	scenario.Pickers = append(scenario.Pickers, scenario.Pickers[0])
	scenario.Equipment.Cubbies, scenario.Equipment.BinCapacity = 1, 1
	scenario.Policy = Policy{BatchSize: 1, MaxOpenOrders: 1}

	report := runBigDay(t, scenario)
	orders := report.Orders
	expect(t, report.RushHeldBack, true)
	expect(t, orders[1].ReleasedAt, at(88*time.Second))
	expect(t, orders[2].ReleasedAt, orders[len(orders)-1].PackedAt)
}

// Rush order 3 would come back between order 2's two bins. Rush order 1 does no harm, yet waits too.
func TestReportSaysWhetherRushOrdersWereHeldBack(t *testing.T) {
	scenario := halfRushedDay(4)
	scenario.Shelves = append(scenario.Shelves, Shelf{X: 30, Stock: 1})
	scenario.Orders[2] = Order{PlacedAt: 1000 * time.Second, Lines: []Line{{0, 1}, {1, 1}}}
	scenario.Orders[3].PlacedAt = 1001 * time.Second
	scenario.Pickers = append(scenario.Pickers, scenario.Pickers[0])
	scenario.Equipment.Cubbies, scenario.Equipment.BinCapacity = 1, 1
	scenario.Policy = Policy{BatchSize: 1, MaxOpenOrders: 1}

	report := run(t, scenario)
	expect(t, report.RushHeldBack, true)
	expect(t, report.Gridlock, nil)
	expect(t, report.Orders[1].ReleasedAt, at(48*time.Second))

	scenario.Orders = scenario.Orders[:2]
	report = run(t, scenario)
	expect(t, report.RushHeldBack, false)
	expect(t, report.Orders[1].ReleasedAt, at(time.Second))
}
