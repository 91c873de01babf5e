import /putwall { Status, simulate }
import /src/gridlock { BlockingBin, Gridlock, StuckOrder }
import /src/samples { order_of, small_warehouse }
import /src/scenario { Picker, Policy, Scenario }

// Three orders share two cubbies. Bin 0 has the first item of each, and bin 1 has the second.
fn jam() -> Scenario { small_warehouse(List.filled(3, order_of([0, 1]))) }

fn finishes(scenario: Scenario) -> Bool {
  report = simulate(scenario)
  report.gridlock is none and report.orders.all(order => order.status == :packed)
}

test "half-complete orders fill the wall while their items wait in the queue" {
  report = simulate(jam())
  expect report.gridlock == Gridlock {
    wall_stopped_at: 41,
    stuck_orders: [
      StuckOrder { order: 0, cubby: 0, missing: 1, awaited_bins: [1] },
      StuckOrder { order: 1, cubby: 1, missing: 1, awaited_bins: [1] },
    ],
    blocking_bins: [BlockingBin { bin: 0, orders: [2] }],
    queued_bins: [1],
    unpicked_bins: [],
  }

  expect report.orders.map(order => order.status) == [Status.on_wall, :on_wall, :released]

  // The picker was still fetching bin 1 when the wall stopped.
  expect report.ended_at == 90
}

test "one more cubby, more reach, larger bins or a limit on open orders avoids the jam" {
  var scenario = jam()
  match each(0..4) {
    0 => scenario.equipment.cubbies = 3
    1 => scenario.equipment.reach = 2
    2 => scenario.equipment.bin_capacity = 6
    else => scenario.policy = Policy { batch_size: 2, max_open_orders: 2 }
  }

  expect finishes(scenario)
}

test "an order can be waiting for a bin that has no container" {
  var scenario = jam()
  scenario.equipment.reach = 2
  scenario.equipment.bins = 1
  found = simulate(scenario).gridlock else panic("it should jam")
  expect found.queued_bins == [] and found.unpicked_bins == [1]
  expect found.stuck_orders.all(stuck => stuck.awaited_bins == [1])
}

test "a full wall isn't a gridlock while a shortage is about to become official" {
  var scenario = jam()
  scenario.shelves[1].stock = 1
  scenario.shortage_delay = 1_000_000
  expect finishes(scenario)
}

test "a full wall isn't a gridlock while a slow picker has the missing items" {
  var scenario = jam()
  scenario.equipment.reach = 2
  scenario.pickers.push(Picker { per_meter: 1_000_000, per_item: 0 })
  expect finishes(scenario)
}

test "an idle warehouse isn't a gridlock while an order is still to come" {
  expect finishes(small_warehouse([order_of([0]), order_of([0], 1_000_000)]))
}

test "orders that the policy holds back are reported as unreleased" {
  var scenario = jam()
  scenario.policy.max_open_orders = 3
  scenario.orders.push(order_of([0]))
  expect simulate(scenario).orders[3].status == :unreleased
}

test "a batch that's held back for good doesn't overflow the clock, however late it's due" {
  var scenario = jam()
  scenario.policy.max_open_orders = 3
  scenario.orders.push(order_of([0], 1))
  for edit order in scenario.orders { order.placed_at += 1 }
  forever = Int.max_value()
  if each(true, false) {
    scenario.policy.max_wait = forever
  } else {
    scenario.policy.interval = forever
  }

  report = simulate(scenario)
  expect report.gridlock is not none and report.ended_at == 91
  expect report.orders[3].status == :unreleased
}
