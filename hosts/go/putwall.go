// Package putwall simulates batch picking into a wall of order cubbies, and detects gridlock.
//
// The simulation is a Stet library. This package only copies values in and out of it.
package putwall

// #cgo LDFLAGS: ${SRCDIR}/native/libputwall.a
// #include <stdlib.h>
// #include "native/putwall.h"
import "C"

import (
	"embed"
	"errors"
	"fmt"
	"runtime"
	"time"
	"unsafe"
)

// Embedding the library's folder is what makes `go mod vendor` copy it, and Go's build cache notice
// when it changes. The linker leaves this unused copy out of the program.
//
//go:embed native
var _ embed.FS

// InvalidError names a field of a scenario that makes no sense.
type InvalidError struct {
	Field  string // A path, such as "orders[3].placed_at".
	Reason string
}

func (e *InvalidError) Error() string { return "putwall: " + e.Field + " " + e.Reason }

var (
	// ErrClockOverflow means that the run would last longer than a Duration can count.
	ErrClockOverflow = errors.New("putwall: the run would last over 292 years")

	// ErrOutOfMemory means that the run needed more memory than it could have.
	ErrOutOfMemory = errors.New("putwall: out of memory")
)

// turns has a place for each core. A call takes up a thread while it's in C, and Go kills a process
// that has too many threads, so the other calls wait here, where they take up none.
var turns = make(chan struct{}, runtime.NumCPU())

// Simulate runs a scenario until nothing more can happen. A gridlock is part of the report, and isn't
// an error. Any number of goroutines may call it at once. One call runs for each core, and the rest
// wait their turn.
func Simulate(scenario Scenario) (*Report, error) { return SimulateWithin(scenario, 0) }

// SimulateWithin is like Simulate, but returns ErrOutOfMemory if the simulation needs more than
// maxBytes. Go's own copies of the scenario and the report don't count, and 0 means no limit.
func SimulateWithin(scenario Scenario, maxBytes uint) (*Report, error) {
	// This comes first, since a goroutine that's locked to a thread keeps it even while it waits.
	turns <- struct{}{}
	defer func() { <-turns }()

	// The reason why a call stopped can only be read on the thread that made it.
	runtime.LockOSThread()
	defer runtime.UnlockOSThread()

	// Each call has its own heap, and freeing that frees the result.
	heap := (*C.putwall_Heap)(C.calloc(1, C.sizeof_putwall_Heap))
	if heap == nil {
		return nil, ErrOutOfMemory
	}
	defer C.free(unsafe.Pointer(heap))
	defer C.putwall_free_heap(heap)
	heap.limit = C.size_t(maxBytes)

	var pins runtime.Pinner
	defer pins.Unpin()
	input := scenarioToC(scenario, &pins)

	// The result is read where it lies, in C's memory. The header promises nothing about the pointers
	// in an empty list or an absent gridlock, and a bad pointer in a variable can crash Go's runtime.
	result := (*C.putwall_ReportOrProblem)(C.malloc(C.sizeof_putwall_ReportOrProblem))
	defer C.free(unsafe.Pointer(result))

	switch C.putwall_try_simulate(heap, &input, result) {
	case C.putwall_RETURNED:
	case C.putwall_OUT_OF_MEMORY:
		return nil, ErrOutOfMemory
	default:
		return nil, fmt.Errorf("putwall: internal error: %s", C.GoString(C.putwall_stopped()))
	}

	if result.kind == C.putwall_ReportOrProblem_failed {
		return nil, problemFromC((*C.putwall_Problem)(unsafe.Pointer(&result.anon0)))
	}
	return reportFromC((*C.putwall_Report)(unsafe.Pointer(&result.anon0))), nil
}

func problemFromC(problem *C.putwall_Problem) error {
	if problem.kind == C.putwall_Problem_clock_overflow {
		return ErrClockOverflow
	}
	bad := (*C.putwall_BadField)(unsafe.Pointer(&problem.anon0))
	return &InvalidError{Field: textFromC(&bad.field), Reason: textFromC(&bad.reason)}
}

// scenarioToC builds lists that point into Go's memory. Their capacity stays 0, which tells the
// library that they're only lent.
func scenarioToC(s Scenario, pins *runtime.Pinner) (c C.putwall_Scenario) {
	c.shelves.data, c.shelves.size = lend(pins, s.Shelves, func(shelf Shelf) C.putwall_Shelf {
		location := C.putwall_Point{x: C.int32_t(shelf.X), y: C.int32_t(shelf.Y)}
		return C.putwall_Shelf{location: location, stock: toC(shelf.Stock)}
	})
	c.orders.data, c.orders.size = lend(pins, s.Orders, func(order Order) C.putwall_Order {
		return orderToC(order, pins)
	})
	c.pickers.data, c.pickers.size = lend(pins, s.Pickers, func(picker Picker) C.putwall_Picker {
		return C.putwall_Picker{per_meter: toC(picker.PerMeter), per_item: toC(picker.PerItem)}
	})
	c.sorters.data, c.sorters.size = lend(pins, s.Sorters, func(sorter Sorter) C.putwall_Sorter {
		return C.putwall_Sorter{per_item: toC(sorter.PerItem)}
	})
	c.packers.data, c.packers.size = lend(pins, s.Packers, func(packer Packer) C.putwall_Packer {
		return C.putwall_Packer{per_order: toC(packer.PerOrder), per_item: toC(packer.PerItem)}
	})
	c.equipment = C.putwall_Equipment{
		cubbies:      toC(s.Equipment.Cubbies),
		bins:         toC(s.Equipment.Bins),
		bin_capacity: toC(s.Equipment.BinCapacity),
		reach:        toC(s.Equipment.Reach),
	}
	limit := s.Policy.MaxOpenOrders
	c.policy = C.putwall_Policy{
		batch_size:      toC(s.Policy.BatchSize),
		max_wait:        toC(s.Policy.MaxWait),
		interval:        toC(s.Policy.Interval),
		max_open_orders: C.putwall_IntOrNone{is_some: limit != 0, value: toC(limit)},
	}
	c.shortage_delay = toC(s.ShortageDelay)
	if s.Supervisor != nil {
		c.supervisor.is_some = true
		c.supervisor.value = C.putwall_Supervisor{delay: toC(s.Supervisor.Delay), spares: toC(s.Supervisor.Spares)}
	}
	return c
}

func orderToC(order Order, pins *runtime.Pinner) (c C.putwall_Order) {
	c.placed_at = toC(order.PlacedAt)
	c.is_rush = C.bool(order.Rush)
	c.lines.data, c.lines.size = lend(pins, order.Lines, func(line Line) C.putwall_Line {
		return C.putwall_Line{shelf: toC(line.Shelf), quantity: toC(line.Quantity)}
	})
	return c
}

func toC[N int | time.Duration](n N) C.int64_t { return C.int64_t(n) }

// lend converts items into an array that's pinned, so that C may read it.
func lend[From, To any](pins *runtime.Pinner, items []From, convert func(From) To) (*To, C.size_t) {
	// The spare slot gives even an empty list an address that's aligned.
	converted := make([]To, max(len(items), 1))
	for i, item := range items {
		converted[i] = convert(item)
	}
	pins.Pin(&converted[0])
	return &converted[0], C.size_t(len(items))
}

func reportFromC(c *C.putwall_Report) *Report {
	report := &Report{
		Orders:       listFromC(&c.orders.data, c.orders.size, orderFromC),
		Bins:         listFromC(&c.bins.data, c.bins.size, binFromC),
		Shortages:    listFromC(&c.shortages.data, c.shortages.size, shortageFromC),
		EndedAt:      time.Duration(c.ended_at),
		Visits:       listFromC(&c.visits.data, c.visits.size, visitFromC),
		RushHeldBack: bool(c.rush_held_back),
	}
	if c.gridlock.is_some {
		report.Gridlock = gridlockFromC(&c.gridlock.value)
	}
	return report
}

var statuses = [...]Status{
	C.putwall_Status_unreleased: Unreleased,
	C.putwall_Status_released:   Released,
	C.putwall_Status_on_wall:    OnWall,
	C.putwall_Status_packed:     Packed,
	C.putwall_Status_all_short:  AllShort,
}

func orderFromC(c *C.putwall_OrderReport) OrderReport {
	order := OrderReport{
		Status:     statuses[c.status],
		Present:    int(c.present),
		Short:      int(c.short_),
		ReleasedAt: optionalFromC[time.Duration](c.released_at),
		CompleteAt: optionalFromC[time.Duration](c.complete_at),
		PackedAt:   optionalFromC[time.Duration](c.packed_at),
	}
	if c.stay.is_some {
		stay := Stay{Cubby: int(c.stay.value.cubby), Since: time.Duration(c.stay.value.since)}
		order.Stay = Optional[Stay]{Value: stay, Valid: true}
	}
	return order
}

func binFromC(c *C.putwall_Bin) Bin {
	return Bin{
		PickList:   listFromC(&c.pick_list.data, c.pick_list.size, lotFromC),
		Picker:     optionalFromC[int](c.picker),
		SentAt:     optionalFromC[time.Duration](c.sent_at),
		ReturnedAt: optionalFromC[time.Duration](c.returned_at),
		EmptiedAt:  optionalFromC[time.Duration](c.emptied_at),
	}
}

func shortageFromC(c *C.putwall_Shortage) Shortage {
	return Shortage{Lot: lotFromC(&c.lot), OfficialAt: time.Duration(c.official_at)}
}

func lotFromC(c *C.putwall_Lot) Lot {
	return Lot{Order: int(c.order), Shelf: int(c.shelf), Quantity: int(c.quantity)}
}

func visitFromC(c *C.putwall_Visit) Visit {
	return Visit{
		CalledAt:  time.Duration(c.called_at),
		ArrivedAt: time.Duration(c.arrived_at),
		BroughtIn: intsFromC(&c.brought_in),
		SentBack:  intsFromC(&c.sent_back),
		Loaned:    optionalFromC[int](c.loaned),
	}
}

func gridlockFromC(c *C.putwall_Gridlock) *Gridlock {
	return &Gridlock{
		WallStoppedAt: time.Duration(c.wall_stopped_at),
		StuckOrders:   listFromC(&c.stuck_orders.data, c.stuck_orders.size, stuckOrderFromC),
		BlockingBins:  listFromC(&c.blocking_bins.data, c.blocking_bins.size, blockingBinFromC),
		QueuedBins:    intsFromC(&c.queued_bins),
		UnpickedBins:  intsFromC(&c.unpicked_bins),
	}
}

func stuckOrderFromC(c *C.putwall_StuckOrder) StuckOrder {
	return StuckOrder{
		Order:       int(c.order),
		Cubby:       int(c.cubby),
		Missing:     int(c.missing),
		AwaitedBins: intsFromC(&c.awaited_bins),
	}
}

func blockingBinFromC(c *C.putwall_BlockingBin) BlockingBin {
	return BlockingBin{Bin: int(c.bin), Orders: intsFromC(&c.orders)}
}

func optionalFromC[N int | time.Duration](c C.putwall_IntOrNone) Optional[N] {
	if !c.is_some {
		return Optional[N]{}
	}
	return Optional[N]{Value: N(c.value), Valid: true}
}

func intsFromC(c *C.putwall_IntList) []int {
	return listFromC(&c.data, c.size, func(n *C.int64_t) int { return int(*n) })
}

func textFromC(c *C.putwall_Text) string { return C.GoStringN(c.data, C.int(c.size)) }

// listFromC copies one of the library's lists into Go's memory. An empty one is nil.
func listFromC[From, To any](data **From, size C.size_t, convert func(*From) To) []To {
	if size == 0 {
		return nil
	}
	items := unsafe.Slice(*data, size)
	converted := make([]To, size)
	for i := range items {
		converted[i] = convert(&items[i])
	}
	return converted
}
