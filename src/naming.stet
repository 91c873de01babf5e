// Says what it means for a gridlock to name the right orders and bins, using only what a planner
// can see. The lemmas below that carry it over from the warehouse to its report.

part of putwall

// Every cubby has an order that's missing items, and that waits for bins which are out of reach.
spec fn names_stuck_orders(
  jam: Gridlock,
  orders: [OrderReport],
  bins: [Bin],
  scenario: Scenario,
) -> Bool {
  jam.stuck_orders.size == scenario.equipment.cubbies and every cubby, stuck in jam.stuck_orders {
    stuck.cubby == cubby
      and is_half_complete(stuck, orders, scenario)
      and awaits_its_bins(stuck, jam, bins)
  }
}

spec fn is_half_complete(stuck: StuckOrder, orders: [OrderReport], scenario: Scenario) -> Bool {
  orders.get(stuck.order) is some(order)
    and scenario.orders.get(stuck.order) is some(ordered)
    and order.status is :on_wall
    and order.stay?.cubby == stuck.cubby
    and stuck.missing == ordered.lines.sum(line => line.quantity) - order.present - order.short >= 1
}

spec fn awaits_its_bins(stuck: StuckOrder, jam: Gridlock, bins: [Bin]) -> Bool {
  not stuck.awaited_bins.is_empty() and every bin in stuck.awaited_bins {
    (jam.queued_bins.has(bin) or jam.unpicked_bins.has(bin)) and is_for(bins, bin, stuck.order)
  }
}

// Some bin blocks the way, and each that does is held up by open orders that have no cubby.
spec fn names_blocking_bins(jam: Gridlock, orders: [OrderReport], bins: [Bin]) -> Bool {
  not jam.blocking_bins.is_empty()
    and every blocking in jam.blocking_bins { awaits_a_cubby(blocking, orders, bins) }
}

spec fn awaits_a_cubby(blocking: BlockingBin, orders: [OrderReport], bins: [Bin]) -> Bool {
  not blocking.orders.is_empty() and every order in blocking.orders {
    orders.get(order)?.status == :released and is_for(bins, blocking.bin, order)
  }
}

// Each bin that set out and wasn't emptied is named once, as blocking or queued, and no other is.
// The rest of those that are left are named as unpicked.
spec fn names_each_bin_left(jam: Gridlock, bins: [Bin]) -> Bool {
  jam.unpicked_bins == range_list(0, bins.size).filter(number => bins[number].sent_at is none)
    and every number: Int {
      is_at_wall =
        bins.get(number) is some(bin) and bin.sent_at is not none and bin.emptied_at is none
      jam.blocking_bins.count(blocking => blocking.bin == number) + jam.queued_bins.count_of(number)
        == Int(is_at_wall)
    }
}

spec fn is_for(bins: [Bin], bin: Int, order: Int) -> Bool {
  bins.get(bin) is some(found) and has_order(found.pick_list, order)
}

spec fn are_reports_of(orders: [OrderReport], warehouse: Warehouse) -> Bool {
  orders.size == warehouse.wall.orders.size and every order, report in orders {
    report == order_report(warehouse.wall.orders[order], warehouse.backlog.released_at[order])
  }
}

proof fn reports_stuck_orders(warehouse: Warehouse, jam: Gridlock, orders: [OrderReport]) {
  require warehouse.has_stopped(), jam.describes(warehouse), are_reports_of(orders, warehouse)
  claim names_stuck_orders(jam, orders, warehouse.picking.bins, warehouse.scenario)

  prove every cubby, stuck in jam.stuck_orders {
    is_half_complete(stuck, orders, warehouse.scenario)
  } by {
    waits_for_bins_out_of_reach(warehouse, cubby)
    queued = warehouse.lineup.queued_loads()
    unpicked = unpicked_loads(warehouse.picking.bins)
    which = Selection { order: stuck.order }
    prove stuck.missing == which.in_loads(queued + unpicked)
    prove stuck.missing == which.in_loads(queued) + which.in_loads(unpicked)
    prove stuck.missing
      == warehouse.wall.orders[stuck.order].wanted
        - orders[stuck.order].present
        - orders[stuck.order].short
  }

  waiting = warehouse.lineup.queued_loads() + unpicked_loads(warehouse.picking.bins)
  reports_waiting_bins(warehouse, jam)
  prove every stuck in jam.stuck_orders { awaits_its_bins(stuck, jam, warehouse.picking.bins) } by {
    reports_awaited_bins(stuck, waiting, jam, warehouse.picking.bins)
  }
}

proof fn reports_waiting_bins(warehouse: Warehouse, jam: Gridlock) {
  require warehouse.has_every_bin(), jam.describes(warehouse)
  claim every load in unpicked_loads(warehouse.picking.bins) {
    is_listed_in(load, warehouse.picking.bins) and jam.unpicked_bins.has(load.bin)
  }

  claim every load in warehouse.lineup.queued_loads() {
    is_listed_in(load, warehouse.picking.bins) and jam.queued_bins.has(load.bin)
  }
}

proof fn reports_awaited_bins(stuck: StuckOrder, waiting: [Load], jam: Gridlock, bins: [Bin]) {
  require stuck.waits_for(waiting)
  require every load in waiting {
    is_listed_in(load, bins) and (jam.queued_bins.has(load.bin) or jam.unpicked_bins.has(load.bin))
  }

  claim awaits_its_bins(stuck, jam, bins)

  prove every load in waiting {
    not has_order(load.lots, stuck.order) or stuck.awaited_bins.has(load.bin)
  }
}

proof fn reports_blocking_bins(warehouse: Warehouse, jam: Gridlock, orders: [OrderReport]) {
  require warehouse.has_stopped(), jam.describes(warehouse), are_reports_of(orders, warehouse)
  claim names_blocking_bins(jam, orders, warehouse.picking.bins)

  prove every bin, place in warehouse.lineup.places {
    every lot in place.tray.lots() {
      if place.side is :near { orders.get(lot.order)?.status == :released }
    }
  } by {
    waits_for_a_cubby(warehouse, bin, lot.order)
  }

  prove every blocking in jam.blocking_bins {
    awaits_a_cubby(blocking, orders, warehouse.picking.bins)
  } by {
    lots = warehouse.lineup.places[blocking.bin].tray.lots()
    reports_blocking_bin(blocking, lots, orders, warehouse.picking.bins)
  }
}

proof fn reports_blocking_bin(
  blocking: BlockingBin,
  lots: [Lot],
  orders: [OrderReport],
  bins: [Bin],
) {
  require not lots.is_empty(), are_listed_in(blocking.bin, lots, bins), blocking.describes(lots)
  require every lot in lots { orders.get(lot.order)?.status == :released }
  claim awaits_a_cubby(blocking, orders, bins)

  prove has_order(lots, lots[0].order)
}

proof fn reports_each_bin_left(warehouse: Warehouse, jam: Gridlock) {
  require warehouse.has_stopped(), jam.describes(warehouse)
  claim names_each_bin_left(jam, warehouse.picking.bins)

  prove every number: Int {
    jam.queued_bins.count_of(number)
      == warehouse.lineup.queued_loads().count(load => load.bin == number)
  }

  prove every number: Int {
    jam.blocking_bins.count(blocking => blocking.bin == number) + jam.queued_bins.count_of(number)
      == warehouse.lineup.copies_of(number)
  }
}

// A bin is only left unpicked if all of the equipment's containers are in use.
proof fn runs_out_of_containers(warehouse: Warehouse, jam: Gridlock) {
  require warehouse.has_stopped(), jam.describes(warehouse)
  claim jam.unpicked_bins.is_empty() or warehouse.picking.containers.usual_are_in_use()
}

// With a supervisor, some order is stuck and its bins aren't queued. So one is unpicked, and
// there's no spare for it.
proof fn leaves_no_remedy(warehouse: Warehouse, jam: Gridlock, orders: [OrderReport]) {
  require warehouse.has_stopped(), jam.describes(warehouse), are_reports_of(orders, warehouse)
  claim if warehouse.scenario.supervisor is some(supervisor) {
    jam.blocking_bins.size + jam.queued_bins.size
        == warehouse.scenario.equipment.bins + supervisor.spares
      and every stuck in jam.stuck_orders {
        every bin in stuck.awaited_bins { not jam.queued_bins.has(bin) }
      }
  }

  if warehouse.scenario.supervisor is not none {
    queued = warehouse.lineup.queued_loads()
    unpicked = unpicked_loads(warehouse.picking.bins)
    reports_each_bin_left(warehouse, jam)

    // There's no swap to make, so every bin that a stuck order waits for is unpicked.
    prove every load in queued { not warehouse.wall.awaits(load.lots) }
    prove every cubby, stuck in jam.stuck_orders {
      every bin in stuck.awaited_bins {
        warehouse.picking.bins.get(bin) is some(found)
          and found.sent_at is none
          and warehouse.wall.awaits(found.pick_list)
      }
    } by {
      prove carries(queued + unpicked, bin, stuck.order)
    }

    prove every bin in jam.queued_bins { warehouse.picking.bins.get(bin)?.sent_at is not none } by {
      prove jam.queued_bins.count_of(bin) >= 1
    }

    // There's at least one of those, and only a lack of spares stops its loan.
    reports_stuck_orders(warehouse, jam, orders)
    bin = jam.stuck_orders[0].awaited_bins[0]
    prove warehouse.picking.bins[bin].sent_at is none
      and warehouse.wall.awaits(warehouse.picking.bins[bin].pick_list)
    prove warehouse.picking.containers.all_are_in_use()
  }
}
