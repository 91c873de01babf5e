// Explains why a warehouse stopped with orders unfinished. The waits form a circle: each order on
// the wall needs a bin that's out of reach, those bins wait behind the ones within reach, and those
// need a cubby.

import ./bins { unpicked_loads, unpicked_of, unsent_numbers }
import ./lineup { Lineup }
import ./lots { Load, Lot, Selection, has_order }
import ./scenario { Nanos }
import ./warehouse { Warehouse, only_stops_behind_a_bin, waits_for_bins_out_of_reach }

// An order that has a cubby. The items that it's missing are in `awaited_bins`.
pub data StuckOrder { order: Int, cubby: Int, missing: Int, awaited_bins: List<Int> }

// A bin that's within reach. All that's left in it is for `orders`, which have no cubby.
pub data BlockingBin { bin: Int, orders: List<Int> }

pub data Gridlock {
  // When the last put or packing ended. Pickers may have gone on filling bins for some time.
  wall_stopped_at: Nanos,
  stuck_orders: List<StuckOrder>,  // There's one for each cubby.
  blocking_bins: List<BlockingBin>,
  queued_bins: List<Int>,    // These wait behind the blocking bins, in this order.
  unpicked_bins: List<Int>,  // These wait for an empty container, in this order.
}

// Says that a gridlock names what's in each cubby, within reach, in the queue and still to be
// picked.
pub spec fn Gridlock.describes(self, warehouse: Warehouse) -> Bool {
  Warehouse { wall, lineup, picking, .. } = warehouse
  are_on(@blocking_bins, lineup)
    and not @blocking_bins.is_empty()
    and @queued_bins == lineup.queued_loads().map(load => load.bin)
    and @unpicked_bins == unsent_numbers(picking.bins)
    and @stuck_orders.size == wall.cubbies.size
    and every cubby, stuck in @stuck_orders {
      stuck.cubby == cubby
        and wall.cubbies[cubby].order == stuck.order
        and stuck.waits_for(lineup.queued_loads() + unpicked_loads(picking.bins))
    }
}

// Says that each bin within reach is named once, and no other is.
pub spec fn are_on(named: [BlockingBin], lineup: Lineup) -> Bool {
  named.size == lineup.within_reach
    and (every bin: Int {
      named.count(blocking => blocking.bin == bin) == Int(lineup.places.get(bin)?.side == :near)
    })
    and every blocking in named {
      lineup.places.get(blocking.bin) is some(place)
        and place.side is :near
        and blocking.describes(place.tray.lots())
    }
}

// Says that this names just the orders that these lots are for.
pub spec fn BlockingBin.describes(self, lots: [Lot]) -> Bool {
  every order: Int { @orders.has(order) == has_order(lots, order) }
}

// Says that these loads have all that the order is missing, and that it names just those with some.
pub spec fn StuckOrder.waits_for(self, loads: [Load]) -> Bool {
  @missing == Selection { order: @order }.in_loads(loads) >= 1
    and every bin: Int { @awaited_bins.has(bin) == carries(loads, bin, @order) }
}

pub spec fn carries(loads: [Load], bin: Int, order: Int) -> Bool {
  any load in loads { load.bin == bin and has_order(load.lots, order) }
}

spec fn is_indexed(bins_of: Map<Int, List<Int>>, bin: Int, order: Int) -> Bool {
  bins_of.get(order) is some(bins) and bins.has(bin)
}

pub fn explain(warehouse: Warehouse) -> Gridlock {
  // Gridlock is declared only when no worker or bin can make progress.
  proved require warehouse.has_stopped()
  proved require any progress in warehouse.wall.orders { not progress.is_finished() }
  claim result.describes(warehouse)

  // The orders that are said to need a cubby can't get one.
  claim every blocking in result.blocking_bins {
    every order in blocking.orders { warehouse.wall.shuts_out(order) }
  }

  proof if warehouse.lineup.within_reach == 0 { only_stops_behind_a_bin(warehouse) }
  queued = warehouse.lineup.queued()
  unpicked = unpicked_of(warehouse.picking.bins)
  bins_of = bins_by_order(queued + unpicked)

  var stuck_orders = List<StuckOrder>()
  for cubby, contents in warehouse.wall.cubbies {
    invariant stuck_orders.size == cubby
    invariant every at, stuck in stuck_orders {
      stuck.cubby == at
        and warehouse.wall.cubbies[at].order == stuck.order
        and stuck.waits_for(queued + unpicked)
    }

    proof waits_for_bins_out_of_reach(warehouse, cubby)
    order = contents.order else panic("a wall that has a free cubby can't be stuck")
    awaited_bins = bins_of.get(order) else panic("a missing item is in some bin")
    missing = warehouse.wall.orders[order].missing()
    prove missing == Selection { order }.in_loads(queued) + Selection { order }.in_loads(unpicked)
    prove missing == Selection { order }.in_loads(queued + unpicked)
    stuck_orders.push(StuckOrder { order, cubby, missing, awaited_bins })
  }

  // This step only makes the proof quicker.
  prove unpicked.map(load => load.bin) == unsent_numbers(warehouse.picking.bins)
  Gridlock {
    wall_stopped_at: warehouse.wall.last_worked_at,
    stuck_orders,
    blocking_bins: blocking_bins(warehouse.lineup),
    queued_bins: queued.map(load => load.bin),
    unpicked_bins: unpicked.map(load => load.bin),
  }
}

fn bins_by_order(loads: [Load]) -> Map<Int, List<Int>> {
  claim every bin: Int, order: Int { is_indexed(result, bin, order) == carries(loads, bin, order) }

  var bins_of = Map<Int, List<Int>>()
  for done, load in loads {
    invariant every bin: Int, order: Int {
      is_indexed(bins_of, bin, order) == carries(loads[..done], bin, order)
    }

    for at, lot in load.lots {
      invariant every bin: Int, order: Int {
        is_indexed(bins_of, bin, order)
          == (carries(loads[..done], bin, order)
            or (bin == load.bin and has_order(load.lots[..at], order)))
      }

      edit bins = bins_of.get_or_insert(lot.order, [])
      if bins.last() != load.bin { bins.push(load.bin) }
    }
  }

  bins_of
}

fn blocking_bins(lineup: Lineup) -> List<BlockingBin> {
  claim are_on(result, lineup)

  loads = lineup.opened(:near)
  named = loads.map(blocking_bin)
  prove every bin: Int {
    named.count(blocking => blocking.bin == bin) == loads.count(load => load.bin == bin)
  }

  named
}

fn blocking_bin(load: Load) -> BlockingBin {
  claim result.bin == load.bin and result.describes(load.lots)

  BlockingBin { bin: load.bin, orders: Set.of(load.lots.map(lot => lot.order)).keys() }
}
