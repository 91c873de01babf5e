package putwall

import (
	"reflect"
	"slices"
	"sync"
	"sync/atomic"
	"testing"
	"time"
)

// sweptDay has 600 orders that each want one item from each of two shelves.
func sweptDay() Scenario {
	scenario := supervisedDay(600, Supervisor{})
	scenario.Shelves = append(scenario.Shelves, Shelf{X: 30, Stock: 600})
	scenario.Equipment.Cubbies = 3
	scenario.Supervisor = nil
	return scenario
}

// sweep starts all of its calls together, and expects each to say that it got the right answer.
func sweep(t *testing.T, calls int, isRight func(call int) bool) {
	t.Helper()
	var group sync.WaitGroup
	var wrong atomic.Int64
	start := make(chan struct{})
	for call := range calls {
		group.Add(1)
		go func() {
			defer group.Done()
			<-start
			if !isRight(call) {
				wrong.Add(1)
			}
		}()
	}
	close(start)
	group.Wait()
	if wrong.Load() > 0 {
		t.Errorf("%d of %d calls got the wrong answer", wrong.Load(), calls)
	}
}

// sameReport is reflect.DeepEqual, which would take longer over the orders and bins than the run did.
func sameReport(a, b Report) bool {
	sameLists := slices.Equal(a.Orders, b.Orders) && slices.EqualFunc(a.Bins, b.Bins, func(a, b Bin) bool {
		return slices.Equal(a.PickList, b.PickList) && a.Picker == b.Picker &&
			a.SentAt == b.SentAt && a.ReturnedAt == b.ReturnedAt && a.EmptiedAt == b.EmptiedAt
	})
	a.Orders, a.Bins, b.Orders, b.Bins = nil, nil, nil, nil
	return sameLists && reflect.DeepEqual(a, b)
}

func TestBigSweep(t *testing.T) {
	scenario := sweptDay()
	alone := run(t, scenario)
	expect(t, alone.EndedAt, 18063*time.Second)
	expect(t, len(alone.Bins), 400)
	expect(t, alone.Gridlock, nil)

	sweep(t, 50_000, func(int) bool {
		report, err := Simulate(scenario)
		return err == nil && sameReport(*report, *alone)
	})
	sweep(t, 50_000, func(int) bool {
		report, err := SimulateWithin(scenario, 16<<20)
		return err == nil && sameReport(*report, *alone)
	})
}

func TestBigSweepThatFails(t *testing.T) {
	scenario := sweptDay()
	alone := run(t, scenario)

	sweep(t, 50_000, func(int) bool {
		_, err := SimulateWithin(scenario, 1024)
		return err == ErrOutOfMemory
	})
	expect(t, run(t, scenario), alone)
}
