// Checks what a run's end counts, and what in its report can be later.

import random
import /putwall { Report, simulate }
import /src/bins { Bin }
import /src/samples {
  order_of, plain_warehouse, random_warehouse, rushed_warehouse, small_warehouse,
  supervised_warehouse,
}
import /src/scenario { Equipment, Order, Policy, Scenario }
import ./reports { Event, does_something, events_in }

// The first three orders jam the wall, and the last is placed long after that.
fn late_order_day(bins: Int, placed_at: Int) -> Scenario {
  late = Order { ..order_of([0], placed_at), is_rush: each(false, true) }
  var scenario = small_warehouse(List.filled(3, order_of([0, 1])) + [late])
  scenario.equipment.bins = bins
  scenario
}

test "a release after a gridlock doesn't move the end, and the gridlock names its bin" {
  late = each(1000, 5000)
  report = simulate(late_order_day(bins: 2, placed_at: late))
  jam = report.gridlock else panic("it should jam")
  expect jam.wall_stopped_at == 41 and report.ended_at == 90
  expect report.orders[3].released_at == late and jam.unpicked_bins == [2]
}

test "a late order does move the end if a picker fetches its bin" {
  late = each(1000, 5000)
  report = simulate(late_order_day(bins: 3, placed_at: late))
  jam = report.gridlock else panic("it should jam")
  expect jam.wall_stopped_at == 41 and report.ended_at == late + 25
  expect report.orders[3].released_at == late and jam.queued_bins == [1, 2]
}

test "a gridlocked run can end with a shortage" {
  orders = List.filled(3, order_of([0, 1])) + [order_of([2])]
  var scenario = plain_warehouse(orders, Policy { batch_size: 4 })
  scenario.shelves[2].stock = 0
  scenario.shortage_delay = 1000
  report = simulate(scenario)
  jam = report.gridlock else panic("it should jam")
  expect jam.wall_stopped_at == 41 and jam.queued_bins == [1]
  expect report.bins[2].returned_at == 150 and report.bins[2].emptied_at == 150
  expect report.orders[3].status == :all_short and report.orders[3].complete_at == 1120
  expect report.ended_at == 1120
}

// These are the only kinds of time that can be after the end.
type Late = release_in_gridlock | wasted_arrival | empty_return

fn excuse_for(event: Event, report: Report) -> Late? {
  is_jammed = report.gridlock is not none
  match event {
    :release if is_jammed => :release_in_gridlock
    :return_of(bin) if not is_jammed and came_back_empty(bin, report) => :empty_return
    :arrival_of(visit) if not does_something(visit) => :wasted_arrival
    else => none
  }
}

// A report doesn't say what a bin held. But an empty one never queues, and all that it lists is
// short.
fn came_back_empty(bin: Bin, report: Report) -> Bool {
  bin.emptied_at == bin.returned_at
    and bin.pick_list.all(lot => report.shortages.any(shortage => shortage.lot == lot))
}

fn excuses_after_the_end(scenario: Scenario) -> List<Late?> {
  report = simulate(scenario)
  events_in(report)
    .filter(((time, _)) => time > report.ended_at)
    .map(((_, event)) => excuse_for(event, report))
}

// Walks, the supervisor's delay and times of placing are often stretched, to outlast the other
// work.
fn lingering_warehouse(seed: Int) -> Scenario {
  var rng = random.new(seed ^ 5000)
  var scenario = match rng.below(3) {
    0 => random_warehouse(seed)
    1 => supervised_warehouse(seed)
    else => rushed_warehouse(seed)
  }

  if rng.chance(0.5) { scenario.pickers[0].per_meter *= 100 }
  if rng.chance(0.5) and edit scenario.supervisor is some(supervisor) {
    // The visit is wasted if a shortage frees a cubby, and the few orders then need no more help.
    supervisor.delay = 100_000
    scenario.shortage_delay = 1000 + rng.below(1000)
    scenario.shelves[rng.below(scenario.shelves.size)].stock = 0
    scenario.equipment = Equipment { ..scenario.equipment, cubbies: 2 + rng.below(2), reach: 1 }
    scenario.orders.truncate(4 + rng.below(4))
  }

  for edit order in scenario.orders {
    if rng.chance(0.05) { order.placed_at *= 100 }
  }

  scenario
}

test "only a release in a gridlock, a wasted visit or an empty bin is ever after the end" (
  seed: Int,
) {
  for offset in 0..10 {
    expect not excuses_after_the_end(lingering_warehouse(seed ^ offset)).has(none)
  }
}

test "the bins of an order that's released after the end are all named as unpicked" (seed: Int) {
  report = simulate(lingering_warehouse(seed))
  jam = report.gridlock else return
  for number, bin in report.bins {
    for lot in bin.pick_list {
      released_at = report.orders[lot.order].released_at else panic("it has a bin")
      expect released_at <= report.ended_at or jam.unpicked_bins.has(number)
    }
  }
}

test "the lingering warehouses have each kind of time after the end" {
  excuses = List.filled_by(3000, seed => excuses_after_the_end(lingering_warehouse(seed)))
  for kind in Late.all { expect excuses.count(found => found.has(kind)) >= 30 }
}
