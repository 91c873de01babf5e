package putwall

import "time"

// Scenario is what the planner supplies. An order, a shelf or a worker is known by its index here.
// A time is the Duration since the run began.
type Scenario struct {
	Shelves       []Shelf
	Orders        []Order
	Pickers       []Picker
	Sorters       []Sorter
	Packers       []Packer
	Equipment     Equipment
	Policy        Policy
	ShortageDelay time.Duration // From finding a shelf empty until the item is officially short.
	Supervisor    *Supervisor   // With nil, nobody comes to a stalled wall.
}

// Shelf has Stock items of one product. X and Y are in meters from the wall.
type Shelf struct {
	X, Y  int32
	Stock int
}

// Order is what one customer bought.
type Order struct {
	PlacedAt time.Duration
	Lines    []Line

	// Rush has the order released as it's placed, as a batch of its own, whatever the Policy. It counts
	// as open, and its bins wait their turn like any others.
	//
	// There's one exception, since a wall never jams if MaxOpenOrders is set and is at most Cubbies.
	// On a day when rush orders would jam such a wall, each of them waits until fewer orders are open
	// than there are cubbies. Its ReleasedAt may then be later than its PlacedAt, and the report's
	// RushHeldBack is true.
	Rush bool
}

// Line asks for some items from one shelf.
type Line struct{ Shelf, Quantity int }

// Picker fills bins at the shelves, and walks |dx| + |dy| meters between stops.
type Picker struct{ PerMeter, PerItem time.Duration }

// Sorter moves items from bins into cubbies.
type Sorter struct{ PerItem time.Duration }

// Packer empties the cubbies of complete orders.
type Packer struct{ PerOrder, PerItem time.Duration }

// Equipment is the wall and its bins.
type Equipment struct {
	Cubbies     int
	Bins        int // How many bins can be in use at once, apart from a supervisor's spares.
	BinCapacity int // How many items fit in a bin.
	Reach       int // How many bins the sorters can get at. The others queue behind those.
}

// Policy says when orders are released to the pickers, apart from rush orders.
type Policy struct {
	BatchSize     int           // How many orders are picked together.
	MaxWait       time.Duration // A smaller batch is due once its oldest order has waited this long.
	Interval      time.Duration // The least time between two batches.
	MaxOpenOrders int           // A batch can't take the released, unfinished orders past this. 0 is no limit.
}

// Supervisor is called to a stalled wall, where a bin is within reach but no sorter or packer has a
// task. A bin is awaited if it has an item for an order with a cubby. The supervisor swaps awaited
// bins from the queue with blocking ones, or else lends a container to an awaited bin that's unpicked.
type Supervisor struct {
	Delay  time.Duration // From a call until the arrival.
	Spares int           // How many containers can be in use beyond the equipment's Bins.
}

// Report is what happened in a run.
type Report struct {
	Orders    []OrderReport // In the scenario's order.
	Bins      []Bin         // A bin is known by its index here.
	Shortages []Shortage

	// EndedAt is when the last order finished. In a gridlock, it's when the workers stopped: when the
	// last walk, put or packing ended, or the last shortage became official. Only these can be later:
	//   - In a gridlock, an order's ReleasedAt. Its bins are then among the UnpickedBins.
	//   - With no gridlock, the ReturnedAt and EmptiedAt of a bin that comes back with nothing in it.
	//   - The ArrivedAt of a visit that does nothing.
	EndedAt time.Duration

	Gridlock *Gridlock // This is nil if every order finished, which may be only thanks to RushHeldBack.
	Visits   []Visit   // The supervisor's, in order.

	// RushHeldBack says that sending rush orders out at once would have ended in gridlock, so the day
	// was run again with each of them waiting for a cubby, and this is the report of that second run.
	// Rush orders from long before that jam may have been delayed too. If it's false, every rush order
	// was released as it was placed.
	RushHeldBack bool
}

// Optional is a value that's only there if Valid is true, such as the time of a step that an order
// may never have reached.
type Optional[T any] struct {
	Value T
	Valid bool
}

// Status says how far an order got. The first three are only seen after a gridlock.
type Status string

const (
	Unreleased Status = "unreleased"
	Released   Status = "released"
	OnWall     Status = "on wall"
	Packed     Status = "packed"
	AllShort   Status = "all short" // There was nothing to pack, so it finished at CompleteAt.
)

// OrderReport is what happened to one order.
type OrderReport struct {
	Status     Status
	Present    int                     // How many items reached its cubby.
	Short      int                     // How many are officially short.
	ReleasedAt Optional[time.Duration] // In a gridlock, this may be later than the report's EndedAt.
	Stay       Optional[Stay]
	CompleteAt Optional[time.Duration] // When every item was present or officially short.
	PackedAt   Optional[time.Duration]
}

// Stay is an order's use of a cubby, which lasts until it's packed.
type Stay struct {
	Cubby int
	Since time.Duration
}

// Lot is some items from one shelf, for one order.
type Lot struct{ Order, Shelf, Quantity int }

// Bin is one load for a picker. A container that's used again counts as a new Bin. With no gridlock,
// one that has nothing in it may come back later than the report's EndedAt.
type Bin struct {
	PickList   []Lot
	Picker     Optional[int]
	SentAt     Optional[time.Duration]
	ReturnedAt Optional[time.Duration]
	EmptiedAt  Optional[time.Duration]
}

// Shortage is items that a picker couldn't find.
type Shortage struct {
	Lot
	OfficialAt time.Duration
}

// Visit is a swap, a loan, or neither if the wall had no remedy by the time that the supervisor
// arrived. One that did nothing may arrive later than the report's EndedAt.
type Visit struct {
	CalledAt, ArrivedAt time.Duration
	BroughtIn           []int         // These bins came within reach, in this order.
	SentBack            []int         // These went to the back of the queue, in this order.
	Loaned              Optional[int] // This bin was sent out in a spare container.
}

// Gridlock names a circle of waits. Each stuck order needs a queued or unpicked bin, those wait for
// a blocking bin to be emptied, and the blocking bins need a stuck order's cubby.
type Gridlock struct {
	WallStoppedAt time.Duration // When the last put or packing ended.
	StuckOrders   []StuckOrder  // There's one for each cubby.
	BlockingBins  []BlockingBin
	QueuedBins    []int // These wait behind the blocking bins, in this order.
	UnpickedBins  []int // These wait for an empty container, in this order. Some may be released after EndedAt.
}

// StuckOrder has a cubby. The items that it's missing are in AwaitedBins.
type StuckOrder struct {
	Order, Cubby, Missing int
	AwaitedBins           []int
}

// BlockingBin is within reach. All that's left in it is for Orders, which have no cubby.
type BlockingBin struct {
	Bin    int
	Orders []int
}
