// Explains why a warehouse stopped with orders unfinished. The waits form a circle: each order on
// the wall needs a bin that's out of reach, those bins wait behind the ones within reach, and those
// need a cubby.

import ./lots { Load }
import ./scenario { Nanos }
import ./warehouse { Warehouse }

// An order that has a cubby. The items that it's missing are in `awaited_bins`.
pub data StuckOrder { order: Int, cubby: Int, missing: Int, awaited_bins: List<Int> }

// A bin that's within reach. All that's left in it is for `orders`, which have no cubby.
pub data BlockingBin { bin: Int, orders: List<Int> }

pub data Gridlock {
  // When the last put or packing ended. Pickers may have gone on filling bins for some time.
  wall_stopped_at: Nanos,
  stuck_orders: List<StuckOrder>,  // There's one for each cubby.
  blocking_bins: List<BlockingBin>,
  queued_bins: List<Int>,    // These wait behind the blocking bins, in this order.
  unpicked_bins: List<Int>,  // These wait for an empty container, in this order.
}

pub fn explain(warehouse: Warehouse) -> Gridlock {
  // Gridlock is declared only when no worker or bin can make progress.
  proved require warehouse.is_at_standstill()

  // The orders that are said to need a cubby can't get one, and those that are said to have one do.
  claim every blocking in result.blocking_bins {
    every order in blocking.orders { warehouse.wall.shuts_out(order) }
  }

  claim result.blocking_bins.size == warehouse.sorting.bench.loads.size
  claim result.queued_bins.size == warehouse.sorting.queue.size
  claim result.unpicked_bins.size == warehouse.picking.bins.size - warehouse.picking.sent
  claim result.stuck_orders.size == warehouse.wall.cubbies.size
  claim every cubby, stuck in result.stuck_orders {
    stuck.cubby == cubby and warehouse.wall.cubbies[cubby].order == stuck.order
  }

  queued = warehouse.sorting.queue.into_list()
  unpicked = warehouse.picking.unpicked()
  bins_of = bins_by_order(queued + unpicked)

  var stuck_orders = List<StuckOrder>()
  for cubby, contents in warehouse.wall.cubbies {
    order = contents.order else panic("a wall that has a free cubby can't be stuck")
    awaited_bins = bins_of.get(order) else panic("a missing item is in some bin")
    missing = warehouse.wall.orders[order].missing()
    stuck_orders.push(StuckOrder { order, cubby, missing, awaited_bins })
  }

  Gridlock {
    wall_stopped_at: warehouse.wall.last_worked_at,
    stuck_orders,
    blocking_bins: warehouse.sorting.bench.in_order().map(blocking_bin),
    queued_bins: queued.map(load => load.bin),
    unpicked_bins: unpicked.map(load => load.bin),
  }
}

fn bins_by_order(loads: [Load]) -> Map<Int, List<Int>> {
  var bins_of = Map<Int, List<Int>>()
  for load in loads {
    for lot in load.lots {
      edit bins = bins_of.get_or_insert(lot.order, [])
      if bins.last() != load.bin { bins.push(load.bin) }
    }
  }

  bins_of
}

fn blocking_bin(load: Load) -> BlockingBin {
  BlockingBin { bin: load.bin, orders: Set.of(load.lots.map(lot => lot.order)).keys() }
}
