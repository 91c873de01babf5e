// Adds up the books of a warehouse that has stopped. These are all proofs, and none of it runs.

part of warehouse

// How many items are in the bins at the wall, or on a pick list that nobody has set out with.
pub spec fn Warehouse.left_in_bins(self, which: Selection) -> Int {
  @lineup.items(which) + unsent(which, @picking.bins)
}

proof fn plans_order(warehouse: Warehouse, order: Int, shelf: Int?) {
  require warehouse.has_planned_what_was_released(), 0 <= order < warehouse.scenario.orders.size

  spec which = Selection { order, shelf }
  spec ordered = which.in_order(order, warehouse.scenario.orders[order].lines)
  claim planned(which, warehouse.picking.bins)
    == if warehouse.backlog.released_at[order] is none { 0 } else { ordered }

  counts_one_order(which, order, warehouse.backlog.released_orders, warehouse.scenario.orders)
}

pub proof fn plans_each_order(warehouse: Warehouse) {
  require warehouse.has_planned_what_was_released()
  claim every order, released_at in warehouse.backlog.released_at {
    every shelf: Int? {
      which = Selection { order, shelf }
      ordered = which.in_order(order, warehouse.scenario.orders[order].lines)
      planned(which, warehouse.picking.bins) == if released_at is none { 0 } else { ordered }
    }
  } by {
    plans_order(warehouse, order, shelf)
  }
}

// Every item on a pick list is in a cubby or a parcel, officially short, or left in a bin.
proof fn accounts_for_items(warehouse: Warehouse, which: Selection) {
  require warehouse.has_stopped()
  claim planned(which, warehouse.picking.bins)
    == which.in_lots(warehouse.wall.sorted)
      + which.in_shortages(warehouse.wall.written_off)
      + warehouse.left_in_bins(which)
}

// What a released order is missing is left in bins, and any other order hasn't been touched.
pub proof fn accounts_for_order(warehouse: Warehouse, order: Int) {
  require warehouse.has_stopped(), 0 <= order < warehouse.wall.orders.size

  spec progress = warehouse.wall.orders[order]
  spec left = warehouse.left_in_bins(Selection { order })
  claim left >= 0
  claim if warehouse.backlog.released_at[order] is none {
    left == 0 and progress.present == 0 and progress.short == 0
  } else {
    left == progress.wanted - progress.present - progress.short
  }

  plans_order(warehouse, order, none)
  accounts_for_items(warehouse, Selection { order })
}

proof fn shelf_is_part_of_order(warehouse: Warehouse, order: Int, shelf: Int) {
  claim 0
    <= warehouse.left_in_bins(Selection { order, shelf })
    <= warehouse.left_in_bins(Selection { order })

  // These steps only make the proof quicker.
  prove every bin in warehouse.picking.bins {
    Selection { order, shelf }.in_lots(bin.pick_list) <= Selection { order }.in_lots(bin.pick_list)
  }

  prove unsent(Selection { order, shelf }, warehouse.picking.bins)
    <= unsent(Selection { order }, warehouse.picking.bins)
}

proof fn fills_finished_order(warehouse: Warehouse, order: Int, shelf: Int) {
  require warehouse.has_stopped(), 0 <= order < warehouse.wall.orders.size
  claim if warehouse.wall.orders[order].is_finished() { warehouse.is_filled(order, shelf) }

  accounts_for_order(warehouse, order)
  shelf_is_part_of_order(warehouse, order, shelf)
  plans_order(warehouse, order, shelf)
  accounts_for_items(warehouse, Selection { order, shelf })
}

// An order that still has its cubby is missing items, and all that it's missing is out of reach.
pub proof fn waits_for_bins_out_of_reach(warehouse: Warehouse, cubby: Int) {
  require warehouse.has_stopped(), 0 <= cubby < warehouse.wall.cubbies.size
  claim if warehouse.wall.cubbies[cubby].order is some(order) {
    progress = warehouse.wall.orders[order]
    missing = progress.wanted - progress.present - progress.short
    warehouse.is_open(order)
      and missing > 0
      and missing
        == Selection { order }.in_loads(warehouse.lineup.queued_loads())
          + unsent(Selection { order }, warehouse.picking.bins)
  }

  if warehouse.wall.cubbies[cubby].order is some(order) {
    accounts_for_order(warehouse, order)
    prove every _, place in warehouse.lineup.places {
      place.side is :queued or Selection { order }.in_lots(place.tray.lots()) == 0
    }

    prove warehouse.lineup.items(Selection { order })
      == Selection { order }.in_loads(warehouse.lineup.queued_loads())
  }
}

// An order that has an item within reach has been released, and has never had a cubby.
pub proof fn waits_for_a_cubby(warehouse: Warehouse, bin: Int, order: Int) {
  require warehouse.has_stopped()
  require warehouse.lineup.places.get(bin) is some(place)
    and place.side is :near
    and has_order(place.tray.lots(), order)
  claim warehouse.is_open(order) and warehouse.wall.orders[order].stay is none

  prove Selection { order }.in_lots(warehouse.lineup.places[bin].tray.lots()) > 0
  prove warehouse.lineup.items(Selection { order }) > 0

  accounts_for_items(warehouse, Selection { order })
  counts_no_stranger(order, warehouse.backlog.released_orders, warehouse.scenario.orders)
  prove planned(Selection { order }, warehouse.picking.bins) > 0
  prove 0 <= order < warehouse.wall.orders.size
  accounts_for_order(warehouse, order)
}

// An order can only be left unfinished behind a bin that's stuck within reach.
pub proof fn only_stops_behind_a_bin(warehouse: Warehouse) {
  require warehouse.has_stopped(), warehouse.lineup.within_reach == 0
  claim every progress in warehouse.wall.orders { progress.is_finished() }

  prove warehouse.lineup.places.is_empty() and warehouse.lineup.unopened.is_empty()
  prove every bin in warehouse.picking.bins { bin.sent_at is not none }
  prove every order in 0..warehouse.wall.orders.size { not warehouse.is_open(order) } by {
    accounts_for_order(warehouse, order)
    prove unsent(Selection { order }, warehouse.picking.bins) == 0
  }

  only_the_limit_holds_orders_back(warehouse)
}

// Says that an order has been released, and isn't finished.
pub spec fn Warehouse.is_open(self, order: Int) -> Bool {
  @backlog.released_at.get(order) is some(some(_))
    and @wall.orders.get(order) is some(progress)
    and not progress.is_finished()
}

pub spec fn Warehouse.open_orders(self) -> Int {
  range_list(0, @wall.orders.size).count(order => @is_open(order))
}

proof fn counts_open_orders(warehouse: Warehouse) {
  require warehouse.has_stopped()
  claim warehouse.backlog.released() - warehouse.wall.finished == warehouse.open_orders()

  prove every order, progress in warehouse.wall.orders {
    if progress.is_finished() { warehouse.backlog.released_at[order] is not none }
  } by {
    accounts_for_order(warehouse, order)
  }
}

pub proof fn only_the_limit_holds_orders_back(warehouse: Warehouse) {
  require warehouse.has_stopped()

  spec policy = warehouse.scenario.policy
  spec open = warehouse.open_orders()
  spec unreleased = warehouse.wall.orders.size - warehouse.backlog.released()
  claim open
    <= (policy.max_open_orders else open) + warehouse.scenario.orders.count(order => order.is_rush)
  claim if warehouse.backlog.rush_held_back { open <= warehouse.scenario.equipment.cubbies }
  claim unreleased == 0
    or (policy.max_open_orders is some(limit) and limit < open + min(unreleased, policy.batch_size))

  counts_open_orders(warehouse)
}

// Each cubby has an open order of its own, and a bin within reach is waiting with one more.
pub proof fn jams_with_more_orders_than_cubbies(warehouse: Warehouse) {
  require warehouse.has_stopped(), warehouse.lineup.within_reach > 0
  claim warehouse.open_orders() > warehouse.scenario.equipment.cubbies

  blocking = warehouse.lineup.opened_loads(:near)[0]
  shut_out = blocking.lots[0].order
  waits_for_a_cubby(warehouse, blocking.bin, shut_out)
  prove warehouse.wall.shuts_out(shut_out)

  on_wall = warehouse.wall.cubbies.map(cubby => cubby.order else shut_out)
  prove every cubby, order in on_wall { warehouse.is_open(order) } by {
    waits_for_bins_out_of_reach(warehouse, cubby)
  }

  open = range_list(0, warehouse.wall.orders.size).filter(order => warehouse.is_open(order))
  prove every order in on_wall + [shut_out] { warehouse.is_open(order) }
  prove every order in on_wall + [shut_out] { open.has(order) } by {
    lists_open_order(warehouse, order)
  }

  pigeonhole(on_wall + [shut_out], order => order, open)
}

proof fn lists_open_order(warehouse: Warehouse, order: Int) {
  require warehouse.is_open(order)
  claim range_list(0, warehouse.wall.orders.size)
    .filter(other => warehouse.is_open(other))
    .has(order)

  prove range_list(0, warehouse.wall.orders.size)[order] == order
}

// These three carry the backlog's rules about times of release over from its lanes to the
// scenario's orders.
pub proof fn releases_no_order_early(warehouse: Warehouse) {
  claim every number, order in warehouse.scenario.orders {
    (warehouse.backlog.released_at[number] else order.placed_at) >= order.placed_at
  }
}

pub proof fn serves_rush_orders_first(warehouse: Warehouse) {
  require warehouse.has_stopped()

  spec orders = warehouse.scenario.orders
  spec released_at = warehouse.backlog.released_at
  claim every a, rush in orders {
    every b, other in orders {
      if rush.is_rush
          and not other.is_rush
          and other.placed_at >= rush.placed_at
          and released_at[b] is some(deadline) {
        is_by(released_at[a], deadline)
      }
    }
  }
}

pub proof fn releases_rush_orders_at_once(warehouse: Warehouse) {
  require warehouse.has_stopped()
  claim warehouse.backlog.rush_held_back or every number, order in warehouse.scenario.orders {
    not order.is_rush or warehouse.backlog.released_at[number] == order.placed_at
  }
}
