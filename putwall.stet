// Simulates batch picking into a wall of order cubbies, for a planner that's written in Go.

part src/naming

import ./src/bins { Bin, are_listed_in, is_listed_in, planned, sent_for, unpicked_loads }
import ./src/clock { is_by }
import ./src/gridlock { BlockingBin, Gridlock, StuckOrder, carries }
import ./src/lots { Load, Lot, Selection, Shortage, has_order }
import ./src/picking { shortages_match_stock }
import ./src/scenario { Equipment, Nanos, Problem, Scenario }
import ./src/supervision { Visit, are_in_turn }
import ./src/wall { Progress, Stay, take_turns }
import ./src/warehouse {
  Warehouse, accounts_for_order, jams_with_more_orders_than_cubbies,
  only_the_limit_holds_orders_back, plans_each_order, releases_no_order_early,
  releases_rush_orders_at_once, serves_rush_orders_first, waits_for_a_cubby,
  waits_for_bins_out_of_reach,
}

// How far an order got. The first three are only seen after a gridlock.
pub type Status = unreleased | released | on_wall | packed | all_short

pub data OrderReport {
  status: Status,
  present: Int,  // How many items reached its cubby.
  short: Int,    // How many are officially short.
  released_at: Nanos?,
  stay: Stay?,
  complete_at: Nanos?,  // When every item was present or officially short.
  packed_at: Nanos?,
}

spec fn OrderReport.finished_at(self) -> Nanos? {
  match @status {
    :packed => @packed_at
    :all_short => @complete_at
    :unreleased | :released | :on_wall => none
  }
}

pub data Report {
  orders: List<OrderReport>,  // In the scenario's order.
  bins: List<Bin>,
  shortages: List<Shortage>,

  // When the last order finished or, in a gridlock, when the last walk, put or packing ended or the
  // last shortage became official. Only these can be later: a release in a gridlock, the return and
  // emptying of a bin that has nothing in it when there's no gridlock, and a wasted visit's
  // arrival.
  ended_at: Nanos,

  gridlock: Gridlock?,  // This is none if every order finished.
  visits: List<Visit>,  // The supervisor's, in order.

  // Says that this is the day's second run, since the first ended in gridlock. See `run_day`.
  rush_held_back: Bool,
}

// Runs a scenario until nothing more can happen. It can't reach a clock, random numbers or anything
// else outside, so a scenario always gives the same report. README.md lists what's proved under the
// same headings as the claims have here.
export fn simulate(scenario: Scenario) -> Report fails Problem uses nothing {
  // ---- Scenarios ----

  // A scenario is refused as invalid exactly if it makes no sense.
  claim (fails :invalid(_)) == not scenario.is_valid()

  // ---- Releases ----

  // No order is released before it's placed.
  claim if succeeds {
    every number, order in result.orders {
      if order.released_at is some(at) { at >= scenario.orders[number].placed_at }
    }
  }

  // An order is only left unreleased if the limit on open orders has no room for another batch.
  // Only rush orders can take the count past that limit.
  claim if succeeds {
    open = result.orders.count(order => order.status is :released | :on_wall)
    unreleased = result.orders.count(order => order.released_at is none)
    rush = scenario.orders.count(order => order.is_rush)
    unreleased == 0
      or (scenario.policy.max_open_orders is some(limit)
        and open - rush <= limit < open + min(unreleased, scenario.policy.batch_size))
  }

  // ---- Picking and shortages ----

  // The pick lists have just what each released order asked for, from each shelf.
  claim if succeeds {
    every number, order in result.orders {
      every shelf: Int? {
        which = Selection { order: number, shelf }
        ordered = which.in_order(number, scenario.orders[number].lines)
        planned(which, result.bins) == if order.released_at is none { 0 } else { ordered }
      }
    }
  }

  // No bin is overfilled, which could hide a gridlock.
  claim if succeeds {
    every bin in result.bins { bin.fits(scenario.equipment.bin_capacity) }
  }

  // A shelf is short by exactly what the pickers wanted beyond its stock.
  claim if succeeds {
    every shelf, stocked in scenario.shelves {
      Selection { shelf }.in_shortages(result.shortages)
        == max(sent_for(Selection { shelf }, result.bins) - stocked.stock, 0)
    }
  }

  // A shortage only becomes official after the delay.
  claim if succeeds {
    every shortage in result.shortages {
      any bin in result.bins { bin.went_for(shortage, scenario.shortage_delay) }
    }
  }

  // What counts as short is in the list of shortages.
  claim if succeeds {
    every number, order in result.orders {
      order.short == Selection { order: number }.in_shortages(result.shortages)
    }
  }

  // No order is complete before its shortages are official.
  claim if succeeds {
    every shortage in result.shortages {
      result.orders.get(shortage.lot.order) is some(order)
        and shortage.official_at <= (order.complete_at else shortage.official_at)
    }
  }

  // ---- Cubbies and packing ----

  // An order's cubby is one of the wall's, and it isn't packed before it gets it.
  claim if succeeds {
    every order in result.orders {
      if order.stay is some(stay) {
        0 <= stay.cubby < scenario.equipment.cubbies
          and stay.since <= (order.packed_at else stay.since)
      }
    }
  }

  // No two orders have the same cubby at the same time.
  claim if succeeds {
    every a, first in result.orders {
      every b, second in result.orders {
        a == b or take_turns(first.stay, first.packed_at, second.stay, second.packed_at)
      }
    }
  }

  // A packed order had a cubby, then was complete, and then was packed.
  claim if succeeds {
    every order in result.orders {
      if order.packed_at is some(packed_at) {
        order.stay is some(stay)
          and order.complete_at is some(complete_at)
          and stay.since <= complete_at <= packed_at
      }
    }
  }

  // A finished order has all that the customer asked for, apart from what's officially short.
  claim if succeeds {
    every number, order in result.orders {
      ordered = scenario.orders[number].lines.sum(line => line.quantity)
      match order.status {
        :packed => order.packed_at is not none and order.present + order.short == ordered
        :all_short => order.packed_at is none and order.short == ordered
        :unreleased | :released | :on_wall => order.packed_at is none
      }
    }
  }

  // ---- How a run ends ----

  // No order is forgotten: they all finish, or else there's a gridlock.
  claim if succeeds { result.orders.size == scenario.orders.size }
  claim if succeeds {
    (result.gridlock is none) == result.orders.all(order => order.status is :packed | :all_short)
  }

  // A run that doesn't jam ends just when its last order finishes.
  claim if succeeds and result.gridlock is none {
    (every order in result.orders { is_by(order.finished_at(), result.ended_at) })
      and (result.orders.is_empty()
        or any order in result.orders { order.finished_at() == result.ended_at })
  }

  // A wall with a cubby for every open order never jams.
  claim if succeeds and scenario.policy.max_open_orders is some(limit) {
    limit > scenario.equipment.cubbies or result.gridlock is none
  }

  // ---- Gridlock ----

  // Every gridlock is just what `explain` returned, and that can only be called at a standstill.
  claim if succeeds and result.gridlock is some(jam) {
    last gridlock.explain returned explained and explained == jam
  }

  // A gridlock names the orders and bins that really are waiting on one another.
  claim if succeeds and result.gridlock is some(jam) {
    names_stuck_orders(jam, result.orders, result.bins, scenario)
      and names_blocking_bins(jam, result.orders, result.bins)
      and names_each_bin_left(jam, result.bins)
  }

  // A bin only queues if the scenario's reach is used up, and is only unpicked if its containers
  // are, along with any spares.
  claim if succeeds and result.gridlock is some(jam) {
    Equipment { reach, bins, .. } = scenario.equipment
    spares = scenario.supervisor?.spares else 0
    (jam.queued_bins.is_empty() or jam.blocking_bins.size == reach)
      and (jam.unpicked_bins.is_empty()
        or jam.blocking_bins.size + jam.queued_bins.size == bins + spares)
  }

  // ---- Rush orders ----

  // A rush order never shares a bin with another order.
  claim if succeeds {
    every bin in result.bins { bin.keeps_rush_apart(scenario.orders) }
  }

  // A rush order is never released later than an ordinary order that's no older.
  claim if succeeds {
    every a, rush in scenario.orders {
      every b, other in scenario.orders {
        if rush.is_rush
            and not other.is_rush
            and other.placed_at >= rush.placed_at
            and result.orders[b].released_at is some(deadline) {
          is_by(result.orders[a].released_at, deadline)
        }
      }
    }
  }

  // Every rush order is released as it's placed, unless the report says that they were held back.
  claim if succeeds {
    result.rush_held_back or every number, order in scenario.orders {
      not order.is_rush or result.orders[number].released_at == order.placed_at
    }
  }

  // A report says that rush orders were held back exactly when its day was run again.
  claim if succeeds {
    Warehouse.run.calls.size == if result.rush_held_back { 2 } else { 1 }
  }

  // Rush orders are only held back on a wall that has a cubby for every open order.
  claim if succeeds and result.rush_held_back {
    scenario.policy.max_open_orders is some(limit) and limit <= scenario.equipment.cubbies
  }

  // ---- The supervisor ----

  // Only a supervisor visits, one call at a time, after the delay, and with at most one remedy.
  claim if succeeds {
    are_in_turn(result.visits) and every visit in result.visits {
      visit.takes_the_delay_of(scenario.supervisor)
        and visit.is_one_remedy(scenario.equipment.reach)
    }
  }

  // With a supervisor, a run only ends in gridlock if no awaited bin is queued, and every spare is
  // in use.
  claim if succeeds and result.gridlock is some(jam) and scenario.supervisor is some(supervisor) {
    jam.blocking_bins.size + jam.queued_bins.size == scenario.equipment.bins + supervisor.spares
      and every stuck in jam.stuck_orders {
        every bin in stuck.awaited_bins { not jam.queued_bins.has(bin) }
      }
  }

  // ---- The run ----

  warehouse = run_day(scenario) catch clock.Overflow(_) { fail Problem.clock_overflow }
  proof shortages_match_stock(warehouse.picking)
  proof plans_each_order(warehouse)
  proof releases_no_order_early(warehouse)
  proof serves_rush_orders_first(warehouse)
  proof releases_rush_orders_at_once(warehouse)
  proof only_the_limit_holds_orders_back(warehouse)

  orders = order_reports(warehouse)
  is_stuck = warehouse.has_unfinished_order()
  jam = if is_stuck { gridlock.explain(warehouse) } else { none }
  proof if jam is some(found) {
    jams_with_more_orders_than_cubbies(warehouse)
    reports_stuck_orders(warehouse, found, orders)
    reports_blocking_bins(warehouse, found, orders)
    reports_each_bin_left(warehouse, found)
    runs_out_of_containers(warehouse, found)
    leaves_no_remedy(warehouse, found, orders)
  }

  // Pickers may still be walking back from empty shelves when the last order finishes.
  ended_at = if is_stuck { warehouse.last_progress_at } else { last_finish(orders) }
  Report {
    orders,
    bins: warehouse.picking.bins,
    shortages: warehouse.picking.stock.shortages,
    ended_at,
    gridlock: jam,
    visits: warehouse.supervision.visits,
    rush_held_back: warehouse.backlog.rush_held_back,
  }
}

// A wall with a cubby for every open order must never jam, yet rush orders pass the limit on open
// orders. So if they do jam it, the day is run again with rush orders held back: each of them waits
// until fewer orders are open than there are cubbies. The report is then of that second run, so
// even a rush order from long before the jam may be delayed in it.
fn run_day(scenario: Scenario) -> Warehouse {
  claim (fails Problem.invalid(_)) == not scenario.is_valid()
  claim if succeeds { result.scenario == scenario and result.has_stopped() }
  claim if succeeds and result.backlog.rush_held_back { scenario.must_never_jam() }
  claim if succeeds and scenario.must_never_jam() and result.has_unfinished_order() {
    result.backlog.rush_held_back
  }

  var warehouse = Warehouse(scenario, rush_held_back: false)
  warehouse.run(scenario.orders)

  if scenario.must_never_jam() and warehouse.has_unfinished_order() {
    warehouse = Warehouse(scenario, rush_held_back: true)
    warehouse.run(scenario.orders)
  }

  warehouse
}

fn last_finish(orders: [OrderReport]) -> Nanos {
  proved require every order in orders {
    order.finished_at() is some(at) and (order.packed_at else order.complete_at) == at
  }

  claim every order in orders { is_by(order.finished_at(), result) }
  claim orders.is_empty() or any order in orders { order.finished_at() == result }

  orders.filter_map(order => order.packed_at else order.complete_at).max() else 0
}

fn order_reports(warehouse: Warehouse) -> List<OrderReport> {
  proved require warehouse.has_stopped()
  claim are_reports_of(result, warehouse)
  claim result.count(order => order.status is :released | :on_wall) == warehouse.open_orders()
  claim result.count(order => order.released_at is none)
    == result.size - warehouse.backlog.released()
  claim every order in result {
    order.status is not :all_short or order.complete_at is not none
  }

  prove every order, progress in warehouse.wall.orders {
    progress.short != progress.wanted or progress.complete_at is not none
  } by {
    accounts_for_order(warehouse, order)
  }

  prove every order, progress in warehouse.wall.orders {
    warehouse.backlog.released_at[order] is not none
      or (progress.stay is none and progress.short == 0)
  } by {
    accounts_for_order(warehouse, order)
  }

  List.filled_by(
    warehouse.wall.orders.size,
    order => order_report(warehouse.wall.orders[order], warehouse.backlog.released_at[order]),
  )
}

fn order_report(progress: Progress, released_at: Nanos?) -> OrderReport {
  // The planner reads just what the wall recorded.
  claim result.present == progress.present, result.short == progress.short
  claim result.released_at == released_at, result.stay == progress.stay
  claim result.complete_at == progress.complete_at, result.packed_at == progress.packed_at

  Progress { present, short, stay, complete_at, packed_at, .. } = progress
  status = status_of(progress, released_at is not none)
  OrderReport { status, present, short, released_at, stay, complete_at, packed_at }
}

fn status_of(progress: Progress, is_released: Bool) -> Status {
  if progress.packed_at is not none { return :packed }
  if progress.short == progress.wanted { return :all_short }
  if progress.stay is not none { return :on_wall }
  if is_released { :released } else { :unreleased }
}
