import /putwall { Report, simulate }
import /src/lots { Lot }
import /src/samples { order_of, plain_warehouse, rush_of }
import /src/scenario { Line, Order, Policy, Scenario, Supervisor }
import /src/supervision { Visit }
import ./reports { packed_at, released_at }

const a = 0
const b = 1
const c = 2
const one_by_one = Policy { batch_size: 1 }

fn orders_by_bin(report: Report) -> List<List<Int>> {
  report.bins.map(bin => bin.pick_list.map(lot => lot.order))
}

test "a rush order neither waits for a batch nor fills one" {
  orders = [order_of([a]), rush_of([b], 10)]
  var scenario = plain_warehouse(orders, Policy { batch_size: 2, max_wait: 100 })
  report = simulate(scenario)
  expect released_at(report) == [100, 10] and packed_at(report) == [148, 78]

  scenario.orders[1].is_rush = false
  unmarked = simulate(scenario)
  expect released_at(unmarked) == [10, 10] and packed_at(unmarked) == [83, 103]
}

test "a rush order doesn't start the longest wait" {
  orders = [rush_of([a]), order_of([b], 10)]
  report = simulate(plain_warehouse(orders, Policy { batch_size: 2, max_wait: 100 }))
  expect released_at(report) == [0, 110]
}

test "a rush order neither waits for the time between batches nor restarts it" {
  orders = [order_of([a]), order_of([a]), rush_of([b], 40)]
  report = simulate(plain_warehouse(orders, Policy { batch_size: 1, interval: 100 }))
  expect released_at(report) == [0, 100, 40] and packed_at(report) == [48, 148, 108]
}

test "at one instant, rush orders go first, and in list order" {
  report = simulate(plain_warehouse([order_of([a]), rush_of([b]), rush_of([a])], one_by_one))
  expect released_at(report) == [0, 0, 0] and packed_at(report) == [118, 68, 93]
  expect orders_by_bin(report) == [[1], [2], [0]]
}

test "a rush order passes the limit on open orders, and then counts as open" {
  orders = List.filled(4, order_of([a])) + [rush_of([b], 5)]
  var scenario = plain_warehouse(orders, Policy { batch_size: 2, max_open_orders: 2 })
  scenario.equipment.cubbies = 1
  report = simulate(scenario)
  expect released_at(report) == [0, 0, 99, 99, 5] and packed_at(report) == [53, 76, 152, 175, 99]
}

test "a rush order's bins are cut as usual, and take their turn" {
  var rush = rush_of([c, a, b], 5)
  rush.lines[1] = Line { shelf: a, quantity: 2 }
  report = simulate(plain_warehouse([order_of([a]), order_of([b]), rush], one_by_one))
  expect released_at(report) == [0, 0, 5] and packed_at(report) == [48, 93, 213]
  expect report.bins[2].pick_list
    == [Lot { order: 2, shelf: a, quantity: 2 }, Lot { order: 2, shelf: b, quantity: 1 }]
  expect report.bins[3].pick_list == [Lot { order: 2, shelf: c, quantity: 1 }]
  expect report.bins.map(bin => bin.sent_at) == [0, 25, 70, 125]
}

// With one cubby, the rush order's bin comes back between order 0's two bins, and blocks the wall.
fn overtaking_day(limit: Int) -> Scenario {
  policy = Policy { batch_size: 1, max_open_orders: limit }
  var scenario = plain_warehouse([order_of([a, c]), rush_of([a], 5)], policy)
  scenario.pickers.push(scenario.pickers[0])
  scenario.equipment.cubbies = 1
  scenario.equipment.bin_capacity = 1
  scenario
}

test "a rush order can jam the wall, and another is still released after that" {
  var scenario = overtaking_day(limit: 2)
  scenario.orders.push(rush_of([b], 1000))
  report = simulate(scenario)
  expect report.gridlock is not none and released_at(report) == [0, 5, 1000]
}

test "an endless wait doesn't overflow the clock if rush orders hold its batch back for good" {
  var scenario = overtaking_day(limit: 2)
  scenario.orders = [rush_of([a, c], 5), rush_of([a], 5), order_of([b], 1)]
  scenario.policy = Policy { batch_size: 2, max_wait: Int.max_value(), max_open_orders: 2 }
  report = simulate(scenario)
  expect report.gridlock is not none and released_at(report) == [5, 5, none]

  scenario.equipment.reach = 2
  expect simulate(scenario) fails :clock_overflow
}

test "a rush order waits for a cubby if it would jam a wall that has one for every open order" {
  var scenario = overtaking_day(limit: 1)
  scenario.orders.push(order_of([b]))
  report = simulate(scenario)

  // Order 0's second bin is back at 65. The rush order then goes ahead of the older order 2.
  expect report.gridlock is none
  expect released_at(report) == [0, 88, 136] and packed_at(report) == [88, 136, 204]
}

test "a rush order that waits for a cubby doesn't wait for a lower limit" {
  var scenario = overtaking_day(limit: 1)
  scenario.orders = [rush_of([a, c]), rush_of([a, c]), rush_of([a], 5)]
  scenario.pickers = List.filled(5, scenario.pickers[0])
  scenario.equipment.cubbies = 2
  scenario.equipment.bins = 5
  report = simulate(scenario)
  expect report.gridlock is none and released_at(report) == [0, 0, 88]
}

test "a rush order that's held back makes room for the next order once it's entirely short" {
  var scenario = overtaking_day(limit: 1)
  scenario.orders.extend([rush_of([b], 6), order_of([a], 7)])
  scenario.shelves[b].stock = 0
  scenario.shortage_delay = 100
  report = simulate(scenario)
  expect released_at(report) == [0, 88, 136, 256] and packed_at(report) == [88, 136, none, 304]
  expect report.orders[2].status == :all_short and report.orders[2].complete_at == 256
  expect report.gridlock is none and report.rush_held_back
}

test "a rush order doesn't wait for a cubby on a day that wouldn't jam" {
  var scenario = overtaking_day(limit: 1)
  match each(0..3) {
    0 => scenario.equipment.reach = 2
    1 => scenario.pickers.truncate(1)
    else => scenario.supervisor = Supervisor { delay: 60, spares: 0 }
  }

  report = simulate(scenario)
  expect report.gridlock is none and released_at(report) == [0, 5]
}

// The first rush order does no harm. The second comes back between order 2's two bins.
fn day_with_a_late_jam() -> Scenario {
  orders = [order_of([a]), rush_of([a], 1), order_of([a, c], 1000), rush_of([a], 1001)]
  Scenario { ..overtaking_day(limit: 1), orders }
}

test "the report says that rush orders were held back, even from long before the jam" {
  report = simulate(day_with_a_late_jam())
  expect released_at(report) == [0, 48, 1000, 1088] and packed_at(report) == [48, 96, 1088, 1136]
  expect report.gridlock is none and report.rush_held_back
}

test "rush orders aren't held back on a day that doesn't jam" {
  var scenario = day_with_a_late_jam()
  scenario.orders.truncate(2)
  report = simulate(scenario)
  expect released_at(report) == [0, 1] and packed_at(report) == [48, 71]
  expect not report.rush_held_back
}

test "rush orders aren't held back from a wall that's allowed to jam" {
  var scenario = day_with_a_late_jam()
  scenario.policy.max_open_orders = 2
  report = simulate(scenario)
  expect released_at(report) == [0, 1, 1000, 1001]
  expect report.gridlock is not none and report.ended_at == 1065 and not report.rush_held_back
}

test "rush orders aren't held back if the supervisor clears their jam" {
  var scenario = day_with_a_late_jam()
  scenario.supervisor = Supervisor { delay: 60, spares: 0 }
  report = simulate(scenario)
  expect released_at(report) == [0, 1, 1000, 1001] and packed_at(report) == [48, 71, 1148, 1171]
  expect report.visits
    == [Visit { called_at: 1065, arrived_at: 1125, brought_in: [3], sent_back: [4] }]
  expect not report.rush_held_back
}
