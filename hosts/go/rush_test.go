package putwall

import (
	"testing"
	"time"
)

// halfRushedDay has an order each second, for one item. The odd ones are rush orders.
func halfRushedDay(orders int) Scenario {
	scenario := smallWarehouse(time.Second, orders, ordersOf(orders, shelfA))
	scenario.Policy = Policy{BatchSize: 2, MaxWait: 100 * time.Second}
	for n := range scenario.Orders {
		scenario.Orders[n].PlacedAt = time.Duration(n) * time.Second
		scenario.Orders[n].Rush = n%2 == 1
	}
	return scenario
}

// overtakingDay is a halfRushedDay with one cubby, and a limit of one open order. The slow order has
// two bins, and a second picker would bring the next rush order's bin back between them.
func overtakingDay(orders, slow int) Scenario {
	scenario := halfRushedDay(orders)
	scenario.Orders[slow].Lines = []Line{{shelfA, 1}, {shelfC, 1}}
	scenario.Pickers = append(scenario.Pickers, scenario.Pickers[0])
	scenario.Equipment.Cubbies, scenario.Equipment.BinCapacity = 1, 1
	scenario.Policy = Policy{BatchSize: 1, MaxOpenOrders: 1}
	return scenario
}

func TestBigDayOfRushOrders(t *testing.T) {
	scenario := halfRushedDay(200_000)
	for n, order := range runBigDay(t, scenario).Orders {
		want := scenario.Orders[n].PlacedAt
		if n%4 == 0 {
			want += 2 * time.Second
		}
		if order.ReleasedAt != at(want) {
			t.Fatalf("order %d was released at %+v, not %v", n, order.ReleasedAt, want)
		}
	}
}

// Rush order 1 comes back between order 0's two bins. That would jam the only cubby, so the day is
// run again, with a long line of rush orders that wait for it.
func TestBigDayThatRushOrdersWouldJam(t *testing.T) {
	report := runBigDay(t, overtakingDay(200_000, 0))
	orders := report.Orders
	expect(t, report.RushHeldBack, true)
	expect(t, orders[1].ReleasedAt, at(88*time.Second))
	expect(t, orders[2].ReleasedAt, orders[len(orders)-1].PackedAt)
}

// Rush order 3 would come back between order 2's two bins. Rush order 1 does no harm, yet waits too.
func TestReportSaysWhetherRushOrdersWereHeldBack(t *testing.T) {
	scenario := overtakingDay(4, 2)
	scenario.Orders[2].PlacedAt = 1000 * time.Second
	scenario.Orders[3].PlacedAt = 1001 * time.Second

	report := run(t, scenario)
	expect(t, report.RushHeldBack, true)
	expect(t, report.Gridlock, nil)
	expect(t, report.Orders[1].ReleasedAt, at(48*time.Second))

	scenario.Orders = scenario.Orders[:2]
	report = run(t, scenario)
	expect(t, report.RushHeldBack, false)
	expect(t, report.Orders[1].ReleasedAt, at(time.Second))
}
