// Checks the rules in NOTES.md as a planner could, from just a scenario and its report.

import /putwall { Report, simulate }
import /src/samples { order_of, random_warehouse, rushed_warehouse, supervised_warehouse }
import /src/scenario { Line, Order, Point, Policy, Scenario }
import /src/warehouse { Warehouse }
import ./reports { does_something, events_in }

// The rules hold with or without a supervisor, and with or without rush orders.
fn any_warehouse(seed: Int) -> Scenario {
  each(random_warehouse(seed), supervised_warehouse(seed), rushed_warehouse(seed))
}

test "two orders never have a cubby at the same time" (seed: Int) {
  scenario = any_warehouse(seed)
  orders = simulate(scenario).orders
  for i, order in orders {
    stay = order.stay else continue
    expect 0 <= stay.cubby < scenario.equipment.cubbies
    for other in orders[..i] {
      if other.stay is some(other_stay) and other_stay.cubby == stay.cubby {
        expect is_by(order.packed_at, other_stay.since) or is_by(other.packed_at, stay.since)
      }
    }
  }
}

test "an order is packed after all of its items have arrived or are officially short" (seed: Int) {
  scenario = any_warehouse(seed)
  report = simulate(scenario)
  for number, order in report.orders {
    packed_at = order.packed_at else continue
    expect order.present + order.short == scenario.orders[number].lines.sum(line => line.quantity)

    shortages = report.shortages.filter(shortage => shortage.lot.order == number)
    expect shortages.sum(shortage => shortage.lot.quantity) == order.short
    expect shortages.all(shortage => shortage.official_at <= packed_at)

    returned = report.bins.filter(bin => is_by(bin.returned_at, packed_at))
    lots = returned.flat_map(bin => bin.pick_list.filter(lot => lot.order == number))
    expect lots.sum(lot => lot.quantity) >= order.present
  }
}

test "a shelf is short by exactly what pickers wanted beyond its stock" (seed: Int) {
  scenario = any_warehouse(seed)
  report = simulate(scenario)
  wanted = report.bins.filter(bin => bin.sent_at is not none).flat_map(bin => bin.pick_list)
  short = report.shortages.map(shortage => shortage.lot)
  for number, shelf in scenario.shelves {
    demand = wanted.filter(lot => lot.shelf == number).sum(lot => lot.quantity)
    expect short.filter(lot => lot.shelf == number).sum(lot => lot.quantity)
      == max(demand - shelf.stock, 0)
  }
}

test "every order finishes unless there's a gridlock" (seed: Int) {
  report = simulate(any_warehouse(seed))
  is_done = report.orders.all(order => order.status is :packed | :all_short)
  expect is_done == (report.gridlock is none)
  expect is_done == report.bins.all(bin => bin.emptied_at is not none)
}

test "in a gridlock, everything waits on something else that's stuck" (seed: Int) {
  scenario = any_warehouse(seed)
  report = simulate(scenario)
  jam = report.gridlock else return

  expect jam.stuck_orders.size == scenario.equipment.cubbies and not jam.blocking_bins.is_empty()
  for stuck in jam.stuck_orders {
    expect stuck.missing > 0 and not stuck.awaited_bins.is_empty()
    for bin in stuck.awaited_bins {
      expect jam.queued_bins.has(bin) or jam.unpicked_bins.has(bin)
      expect is_for(report, bin, stuck.order)
    }
  }

  for blocking in jam.blocking_bins {
    expect not blocking.orders.is_empty() and Set.of(blocking.orders).size == blocking.orders.size
    for order in blocking.orders {
      expect report.orders[order].stay is none and is_for(report, blocking.bin, order)
    }
  }

  in_use = jam.blocking_bins.size + jam.queued_bins.size
  expect jam.queued_bins.is_empty() or jam.blocking_bins.size == scenario.equipment.reach
  spares = scenario.supervisor?.spares else 0
  expect jam.unpicked_bins.is_empty() or in_use == scenario.equipment.bins + spares
  expect report.bins.count(bin => bin.emptied_at is none) == in_use + jam.unpicked_bins.size
}

test "a wall with a cubby for every open order never jams" (seed: Int) {
  var scenario = any_warehouse(seed)
  cubbies = scenario.equipment.cubbies
  batch_size = min(scenario.policy.batch_size, cubbies)
  scenario.policy = Policy { ..scenario.policy, batch_size, max_open_orders: cubbies }
  expect simulate(scenario).gridlock is none
}

test "a supervised run only jams with no awaited bin queued, and every spare in use" (seed: Int) {
  scenario = supervised_warehouse(seed)
  report = simulate(scenario)
  jam = report.gridlock else return
  expect jam.stuck_orders.all(stuck => not stuck.awaited_bins.any(bin => jam.queued_bins.has(bin)))

  in_use = report.bins.count(bin => bin.sent_at is not none and bin.emptied_at is none)
  expect in_use - scenario.equipment.bins == scenario.supervisor?.spares
}

test "the supervisor only acts on a wall that's full of incomplete orders" (seed: Int) {
  scenario = supervised_warehouse(seed)
  report = simulate(scenario)
  for visit in report.visits.filter(does_something) {
    now = visit.arrived_at

    // Tasks that take no time may follow the visit at that instant, so the ends are included.
    holders = report.orders.count(order => {
      is_by(order.stay?.since, now) and not is_by(order.complete_at, now - 1)
    })

    expect holders >= scenario.equipment.cubbies
  }
}

test "a run in which no visit does anything is the same as one with no supervisor" (seed: Int) {
  // Few runs have only wasted visits, so this looks at several.
  for offset in 0..10 {
    for scenario in [supervised_warehouse(seed ^ offset), rushed_warehouse(seed ^ offset)] {
      report = simulate(scenario)
      if report.visits.any(does_something) { continue }
      expect Report { ..report, visits: [] } == simulate(Scenario { ..scenario, supervisor: none })
    }
  }
}

test "a rush order never shares a bin with another order" (seed: Int) {
  scenario = rushed_warehouse(seed)
  for bin in simulate(scenario).bins {
    orders = Set.of(bin.pick_list.map(lot => lot.order))
    expect orders.size == 1 or not orders.any(order => scenario.orders[order].is_rush)
  }
}

test "a rush order is never released after an ordinary one that's no older" (seed: Int) {
  scenario = rushed_warehouse(seed)
  report = simulate(scenario)
  for i, rush in scenario.orders {
    for j, other in scenario.orders {
      if not rush.is_rush or other.is_rush or other.placed_at < rush.placed_at { continue }
      deadline = report.orders[j].released_at else continue
      expect is_by(report.orders[i].released_at, deadline)
    }
  }
}

// With no more orders in a batch than there are cubbies, a supervisor can clear any stall. Rule 10
// depends on that, since a day that's run again has no visits.
test "a rush order never waits if there's a supervisor" (seed: Int) {
  var scenario = rushed_warehouse(seed)
  scenario.supervisor = supervised_warehouse(seed).supervisor
  expect not has_late_rush_order(scenario) and not simulate(scenario).rush_held_back
}

test "a rush order is only ever late in a report that says they were held back" (seed: Int) {
  scenario = rushed_warehouse(seed)
  expect simulate(scenario).rush_held_back or not has_late_rush_order(scenario)
}

fn has_late_rush_order(scenario: Scenario) -> Bool {
  for number, order in simulate(scenario).orders {
    placed = scenario.orders[number]
    if placed.is_rush and order.released_at != placed.placed_at { return true }
  }

  false
}

type Extreme =
  | cubbies
  | bins
  | reach
  | batch_size
  | open_orders
  | stock
  | distance
  | quantity
  | late_order
  | long_delay
  | slow_sorter
  | spares
  | slow_supervisor

// The proofs say nothing about a run that panics or never ends, and random warehouses are small.
test "the largest numbers give a report, or overflow the clock" (
  seed: Int,
  extremes: List<Extreme>,
) {
  most = Int.max_value()
  var scenario = any_warehouse(seed)
  for extreme in extremes {
    match extreme {
      :cubbies => scenario.equipment.cubbies = most
      :bins => scenario.equipment.bins = most
      :reach => scenario.equipment.reach = most
      :batch_size => scenario.policy = Policy {
        ..scenario.policy,
        batch_size: most,
        max_open_orders: most,
      }
      :open_orders => scenario.policy.max_open_orders = most
      :stock => for edit shelf in scenario.shelves { shelf.stock = most }
      :distance => scenario.shelves[0].location = Point { x: i32.min_value(), y: i32.max_value() }
      :quantity => {
        scenario.equipment.bin_capacity = most
        scenario.orders.push(Order { placed_at: 0, lines: [Line { shelf: 0, quantity: most }] })
      }
      :late_order => scenario.orders.push(order_of([0], most - 1000))
      :long_delay => scenario.shortage_delay = most - 1000
      :slow_sorter => scenario.sorters[0].per_item = most / 8
      :spares => if edit scenario.supervisor is some(supervisor) { supervisor.spares = most }
      :slow_supervisor => if edit scenario.supervisor is some(supervisor) {
        supervisor.delay = most / 4
      }
    }
  }

  report = simulate(scenario) catch problem {
    expect problem is :clock_overflow
    expect extremes.any(extreme => extreme is :quantity | :late_order | :long_delay | :slow_sorter)
      or (extremes.has(:slow_supervisor) and scenario.supervisor is not none)
    return
  }

  expect report.orders.size == scenario.orders.size
  expect report.gridlock is none or not extremes.has(:cubbies)
  expect report.gridlock is none or scenario.supervisor?.spares != most
}

// No claim says when an overflow is right, so this moves a day up against the end of the clock.
test "a run overflows the clock exactly if a time in its report wouldn't fit" (seed: Int) {
  scenario = any_warehouse(seed)
  last_placed = scenario.orders.map(order => order.placed_at).max() else return
  times = times_in(simulate(scenario))
  latest = (times + times_in_first_run(scenario)).max() else panic("every report has an end")

  delay = Int.max_value() - max(latest, last_placed)
  expect times_in(simulate(postponed(scenario, delay))) == times.map(time => time + delay)
  if latest > last_placed {
    expect simulate(postponed(scenario, delay + 1)) fails :clock_overflow
  }
}

// If rush orders make a day run twice, the run that jammed has to fit the clock too.
fn times_in_first_run(scenario: Scenario) -> List<Int> {
  if not scenario.orders.any(order => order.is_rush) { return [] }
  var first = Warehouse(scenario, rush_held_back: false)
  first.run(scenario.orders)
  first.backlog.released_at.filter_map(time => time) + [first.last_progress_at]
}

fn postponed(take scenario: Scenario, delay: Int) -> Scenario {
  for edit order in scenario.orders { order.placed_at += delay }
  scenario
}

fn times_in(report: Report) -> List<Int> { events_in(report).map(((time, _)) => time) }

test "the random warehouses often jam, and often finish" {
  reports = List.filled_by(200, seed => simulate(random_warehouse(seed)))
  expect 30 <= reports.count(report => report.gridlock is not none) <= 170
  expect reports.count(report => not report.shortages.is_empty()) >= 30
}

test "the supervised warehouses have every kind of visit, and some still jam" {
  reports = List.filled_by(1000, seed => simulate(supervised_warehouse(seed)))
  expect reports.count(report => report.gridlock is not none) >= 30
  expect reports.count(report => report.visits.any(visit => visit.brought_in.size > 1)) >= 30
  expect reports.count(report => report.visits.any(visit => visit.loaned is not none)) >= 30
  expect reports.any(
    report => not report.visits.is_empty() and not report.visits.any(does_something)
  )
}

test "the rushed warehouses sometimes jam, and sometimes make a rush order wait" {
  scenarios = List.filled_by(1000, rushed_warehouse)
  expect scenarios.count(scenario => simulate(scenario).gridlock is not none) >= 30
  expect scenarios.count(has_late_rush_order) >= 30
}

fn is_by(time: Int?, deadline: Int) -> Bool { time is some(at) and at <= deadline }

fn is_for(report: Report, bin: Int, order: Int) -> Bool {
  report.bins[bin].pick_list.any(lot => lot.order == order)
}
