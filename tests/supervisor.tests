import /putwall { Report, simulate }
import /src/gridlock { BlockingBin, Gridlock, StuckOrder }
import /src/samples { order_of, plain_warehouse, rush_of }
import /src/scenario { Equipment, Scenario, Supervisor }
import /src/supervision { Visit }
import ./reports { packed_at }

// Three orders each want an item from these shelves, and share two cubbies.
fn jam(shelves: [Int], delay: Int = 60, spares: Int = 0) -> Scenario {
  orders = List.filled(3, order_of(shelves))
  Scenario { ..plain_warehouse(orders), supervisor: Supervisor { delay, spares } }
}

// The shortage of order 0's second item sets the wall going while the supervisor is on the way.
fn clearing_jam(delay: Int) -> Scenario {
  var scenario = jam([0, 2], delay)
  scenario.orders[0] = order_of([0, 1])
  scenario.shelves[1].stock = 0
  scenario.shortage_delay = 70
  scenario
}

fn swapped(called_at: Int, arrived_at: Int, brought_in: [Int], sent_back: [Int]) -> Visit {
  Visit { called_at, arrived_at, brought_in, sent_back }
}

fn lent(called_at: Int, arrived_at: Int, bin: Int) -> Visit {
  Visit { called_at, arrived_at, loaned: bin }
}

fn with_one_bin(take scenario: Scenario) -> Scenario {
  scenario.equipment.bins = 1
  scenario
}

test "a swap clears a jam" {
  report = simulate(jam([0, 1]))
  expect report.visits == [swapped(90, 150, [1], [0])]
  expect packed_at(report) == [173, 193, 213]
}

test "a supervisor with no delay arrives at the instant of the call" {
  report = simulate(jam([0, 1], delay: 0))
  expect report.visits == [swapped(90, 90, [1], [0])]
  expect packed_at(report) == [113, 133, 153]
}

test "with no supervisor, a jam is a gridlock" {
  report = simulate(Scenario { ..jam([0, 1]), supervisor: none })
  expect report.visits == [] and report.gridlock is not none and report.ended_at == 90
}

test "a supervisor who has no remedy isn't called" {
  report = simulate(with_one_bin(jam([0, 1])))
  expect report.visits == [] and report.gridlock is not none and report.ended_at == 41
}

test "a loan fetches a bin that has no container, and a swap then brings it in" {
  report = simulate(with_one_bin(jam([0, 1], spares: 1)))
  expect report.visits == [lent(41, 101, 1), swapped(156, 216, [1], [0])]
  expect packed_at(report) == [239, 259, 279]
  expect simulate(with_one_bin(jam([0, 1], spares: Int.max_value()))) == report
}

test "a rush order gets no spare" {
  var scenario = with_one_bin(jam([0, 1], spares: 1))
  scenario.orders.push(rush_of([2], 50))
  report = simulate(scenario)
  expect report.orders[3].released_at == 50 and report.bins[2].sent_at == 245
  expect report.visits == [lent(41, 101, 1), swapped(156, 216, [1], [0])]
  expect packed_at(report) == [239, 259, 279, 333]
}

test "it's a gridlock once the spares run out" {
  report = simulate(with_one_bin(jam([0, 1, 2], spares: 1)))
  expect report.visits == [lent(41, 101, 1), swapped(156, 216, [1], [0])]
  expect report.ended_at == 222
  expect report.gridlock == Gridlock {
    wall_stopped_at: 222,
    stuck_orders: [
      StuckOrder { order: 0, cubby: 0, missing: 1, awaited_bins: [2] },
      StuckOrder { order: 1, cubby: 1, missing: 1, awaited_bins: [2] },
    ],
    blocking_bins: [BlockingBin { bin: 1, orders: [2] }],
    queued_bins: [0],
    unpicked_bins: [2],
  }
}

test "one more spare clears that gridlock" {
  report = simulate(with_one_bin(jam([0, 1, 2], spares: 2)))
  expect report.visits == [
    lent(41, 101, 1),
    swapped(156, 216, [1], [0]),
    lent(222, 282, 2),
    swapped(357, 417, [2], [1]),
  ]
  expect packed_at(report) == [440, 460, 480]
}

test "a loan goes ahead of its turn, and the spare is used again" {
  var scenario = jam([0, 1], spares: 1)
  scenario.equipment = Equipment { cubbies: 1, bins: 1, bin_capacity: 1, reach: 1 }
  report = simulate(scenario)
  expect report.visits == [
    lent(53, 113, 3),
    swapped(158, 218, [3], [1]),
    lent(269, 329, 4),
    swapped(374, 434, [4], [2]),
  ]
  expect report.bins[3].emptied_at == 221 and report.bins[2].sent_at == 244
  expect packed_at(report) == [241, 457, 528]
}

test "the remedy is chosen on arrival" {
  var scenario = jam([0, 1, 2], delay: 400)
  scenario.equipment = Equipment { cubbies: 1, bins: 9, bin_capacity: 1, reach: 2 }
  report = simulate(scenario)
  expect report.visits == [swapped(120, 520, [3, 6], [1, 2]), swapped(552, 952, [1], [5])]
  expect packed_at(report) == [546, 975, 1004]
}

test "a wasted visit is listed, even after the last order, and doesn't end the run" {
  (delay, arrived_at) = each((60, 165), (1000, 1105))
  report = simulate(clearing_jam(delay))
  expect report.visits == [Visit { called_at: 105, arrived_at }]
  expect packed_at(report) == [145, 171, 191] and report.ended_at == 191
}

test "a wasted visit doesn't postpone a gridlock's times" {
  var scenario = clearing_jam(1000)
  scenario.equipment.bins = 2

  // The last of these orders fills both containers, so the others' second items can't be picked.
  scenario.orders.extend([
    order_of([0, 2], 300),
    order_of([0, 2], 300),
    order_of([0, 0, 0, 0], 300),
  ])
  report = simulate(scenario)
  expect report.visits == [Visit { called_at: 105, arrived_at: 1105 }]
  expect report.gridlock?.wall_stopped_at == 341 and report.ended_at == 370
  expect Report { ..report, visits: [] } == simulate(Scenario { ..scenario, supervisor: none })
}

test "a call or an arrival comes after a shortage at the same instant" {
  expect simulate(clearing_jam(19)).visits[0] == swapped(105, 124, [1], [0])
  expect simulate(clearing_jam(20)).visits == [Visit { called_at: 105, arrived_at: 125 }]
  expect simulate(Scenario { ..clearing_jam(0), shortage_delay: 50 }).visits == []
}

test "a negative delay or number of spares is refused" {
  (delay, spares, field) = each((-1, 0, "supervisor.delay"), (60, -1, "supervisor.spares"))
  expect simulate(jam([0, 1], delay, spares)) fails :invalid(bad) and bad.field == field
}

test "the longest delay only overflows the clock if the supervisor is called" {
  expect simulate(clearing_jam(Int.max_value())) fails :clock_overflow

  var scenario = jam([0, 1], delay: Int.max_value())
  expect simulate(scenario) fails :clock_overflow
  scenario.equipment.cubbies = 3
  report = simulate(scenario)
  expect report.visits == [] and report.gridlock is none
}
