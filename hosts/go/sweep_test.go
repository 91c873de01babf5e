package putwall

import (
	"bytes"
	"math"
	"math/rand/v2"
	"reflect"
	"runtime"
	"runtime/pprof"
	"slices"
	"sync"
	"sync/atomic"
	"testing"
	"time"
)

// sweptDay has 600 orders, and enough cubbies to pack them all.
func sweptDay() Scenario {
	scenario := dayOfPairs(600)
	scenario.Equipment.Cubbies = 3
	return scenario
}

// sweep starts all of its calls together, and expects each to say that it got the right answer. The
// threads that they take have to follow the number of cores, and not the number of calls.
func sweep(t *testing.T, calls int, isRight func(call int) bool) {
	t.Helper()
	threads := pprof.Lookup("threadcreate")
	before, most := threads.Count(), 4*(runtime.NumCPU()+runtime.GOMAXPROCS(0))

	var group sync.WaitGroup
	var wrong atomic.Int64
	start := make(chan struct{})
	for call := range calls {
		group.Add(1)
		go func() {
			defer group.Done()
			<-start
			if !isRight(call) {
				wrong.Add(1)
			}
		}()
	}
	close(start)
	group.Wait()
	if wrong.Load() > 0 {
		t.Errorf("%d of %d calls got the wrong answer", wrong.Load(), calls)
	}
	if made := threads.Count() - before; made > most {
		t.Errorf("%d calls made %d threads, and shouldn't need over %d", calls, made, most)
	}
}

// sameReport is reflect.DeepEqual, which would take longer over the orders and bins than the run did.
func sameReport(a, b Report) bool {
	sameLists := slices.Equal(a.Orders, b.Orders) && slices.EqualFunc(a.Bins, b.Bins, func(a, b Bin) bool {
		return slices.Equal(a.PickList, b.PickList) && a.Picker == b.Picker &&
			a.SentAt == b.SentAt && a.ReturnedAt == b.ReturnedAt && a.EmptiedAt == b.EmptiedAt
	})
	a.Orders, a.Bins, b.Orders, b.Bins = nil, nil, nil, nil
	return sameLists && reflect.DeepEqual(a, b)
}

func TestGoroutinesShareAScenario(t *testing.T) {
	scenario := jam()
	alone := run(t, scenario)

	sweep(t, 8, func(int) bool {
		for i := range 200 {
			if report, err := Simulate(scenario); err != nil || !reflect.DeepEqual(report, alone) {
				return false
			}
			if i%20 == 0 {
				runtime.GC()
			}
		}
		return true
	})
	expect(t, scenario, jam())
}

func TestBigSweep(t *testing.T) {
	scenario := sweptDay()
	alone := run(t, scenario)
	expect(t, alone.EndedAt, 18063*time.Second)
	expect(t, len(alone.Bins), 400)
	expect(t, alone.Gridlock, nil)

	calls := 50_000
	if testing.Short() {
		calls = 5000
	}
	sweep(t, calls, func(int) bool {
		report, err := Simulate(scenario)
		return err == nil && sameReport(*report, *alone)
	})
	sweep(t, calls, func(int) bool {
		report, err := SimulateWithin(scenario, 16<<20)
		return err == nil && sameReport(*report, *alone)
	})
}

func TestBigSweepThatFails(t *testing.T) {
	scenario := sweptDay()
	alone := run(t, scenario)

	sweep(t, 50_000, func(int) bool {
		_, err := SimulateWithin(scenario, 1024)
		return err == ErrOutOfMemory
	})
	expect(t, run(t, scenario), alone)
}

// Days of many sizes and caps end in every way that a call can, and are mixed in one sweep.
func TestEachCallOfASweepEndsAsItWouldAlone(t *testing.T) {
	type call struct {
		scenario Scenario
		maxBytes uint
		report   *Report
		err      error
	}
	random := rand.New(rand.NewPCG(23, 23))
	calls := make([]call, 200)
	for i := range calls {
		c := &calls[i]
		c.scenario = supervisedDay(random.IntN(600), Supervisor{Delay: time.Minute, Spares: random.IntN(2)})
		switch i % 6 {
		case 0: // It finishes.
			c.scenario.Equipment.Cubbies = 3
		case 1: // It jams.
			c.scenario.Supervisor = nil
		case 2: // It's invalid.
			c.scenario.Equipment.Reach = -i
		case 3: // It overflows the clock.
			c.scenario.Packers[0].PerOrder = math.MaxInt64
		case 4: // It may run out of memory partway.
			c.maxBytes = 1 + random.UintN(512<<10)
		}
		c.report, c.err = SimulateWithin(c.scenario, c.maxBytes)
	}

	sweep(t, 25*len(calls), func(i int) bool {
		c := calls[i%len(calls)]
		report, err := SimulateWithin(c.scenario, c.maxBytes)
		return reflect.DeepEqual(report, c.report) && reflect.DeepEqual(err, c.err)
	})
}

// This looks for a moment when each core has a call inside the library, so it needs no quiet machine.
func TestSweepUsesEveryCore(t *testing.T) {
	endless := jam()
	endless.Orders[0].Lines[0].Quantity = 1 << 50

	var group sync.WaitGroup
	var isDone atomic.Bool
	defer group.Wait()
	defer isDone.Store(true)
	for range 2 * runtime.NumCPU() {
		group.Add(1)
		go func() {
			defer group.Done()
			for !isDone.Load() {
				_, err := SimulateWithin(endless, 16<<20)
				expect(t, err, ErrOutOfMemory)
			}
		}()
	}

	for start := time.Now(); time.Since(start) < 30*time.Second; time.Sleep(time.Millisecond) {
		var stacks bytes.Buffer
		pprof.Lookup("goroutine").WriteTo(&stacks, 2)
		if bytes.Count(stacks.Bytes(), []byte("._Cfunc_")) >= runtime.NumCPU() {
			return
		}
	}
	t.Errorf("there were never %d calls running at once", runtime.NumCPU())
}
