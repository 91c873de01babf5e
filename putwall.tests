import ./src/samples { order_of, plain_warehouse, small_warehouse }
import ./src/scenario { Packer, Point, Policy, Shelf }

test "one order is picked, sorted and packed" {
  report = simulate(small_warehouse([order_of([0, 1], placed_at: 100)]))

  // The trip is 40 meters and two picks of 5, each put takes 3, and packing takes 20 + 2 * 2.
  expect report.orders == [
    OrderReport {
      status: :packed,
      present: 2,
      short: 0,
      released_at: 100,
      stay: Stay { cubby: 0, since: 150 },
      complete_at: 156,
      packed_at: 180,
    },
  ]
  expect report.bins.map(bin => (bin.sent_at, bin.returned_at, bin.emptied_at)) == [(100, 150, 156)]
  expect report.ended_at == 180
}

test "a day with no orders ends at once" {
  report = simulate(small_warehouse([]))
  expect report.orders.is_empty() and report.bins.is_empty() and report.ended_at == 0
}

test "a third order waits for one of two cubbies to be packed" {
  report = simulate(small_warehouse([order_of([0]), order_of([0]), order_of([0])]))
  expect report.orders.map(order => order.packed_at) == [60, 82, 104]
  expect report.orders[2].stay == Stay { cubby: 0, since: 60 }
}

test "an order gets the cubby that was freed last" {
  orders = [order_of([0]), order_of([0]), order_of([0], 1000)]
  var scenario = plain_warehouse(orders, Policy { batch_size: 2 })
  scenario.equipment.cubbies = 3
  report = simulate(scenario)
  expect report.orders.map(order => order.stay?.cubby) == [0, 1, 1]
  expect report.orders.map(order => order.packed_at) == [53, 73, 1048]
}

test "ties on a route go by y, and then by shelf" {
  var scenario = plain_warehouse([order_of([2]), order_of([1]), order_of([0])])
  scenario.equipment.cubbies = 3
  for shelf, y in [5, -5, 5] {
    scenario.shelves[shelf].location = Point { x: 10, y: i32(y) }
  }

  report = simulate(scenario)
  expect report.bins.map(bin => bin.pick_list.map(lot => lot.shelf)) == [[1, 0, 2]]
  expect report.bins[0].returned_at == 55
  expect report.orders.map(order => order.packed_at) == [118, 78, 98]
}

test "each packer works at their own speed" {
  var scenario = small_warehouse([order_of([0]), order_of([0])])
  scenario.packers.push(Packer { per_order: 1, per_item: 1 })

  // The bin is back at 30, so the orders are complete at 33 and 36.
  expect simulate(scenario).orders.map(order => order.packed_at) == [33 + 22, 36 + 2]
}

test "an order isn't packed until its shortage is official" {
  var scenario = small_warehouse([order_of([0, 1])])
  scenario.shelves[0].stock = 0
  scenario.shortage_delay = 1000
  order = simulate(scenario).orders[0]
  expect (order.status, order.present, order.short) == (Status.packed, 1, 1)
  expect order.complete_at == 1010 and order.packed_at == 1032
}

test "an order that's entirely short makes room for the next release" {
  var scenario = small_warehouse([order_of([0]), order_of([1])])
  scenario.shelves[0].stock = 0
  scenario.policy = Policy { batch_size: 1, max_open_orders: 1 }
  orders = simulate(scenario).orders
  expect orders[0].status == :all_short and orders[0].stay is none and orders[0].packed_at is none
  expect orders[1].status == :packed and orders[1].released_at == 10
}

test "a run ends with its last order, though a picker is still walking back with nothing" {
  var scenario = small_warehouse([order_of([0, 1])])
  scenario.shelves[1] = Shelf { location: Point { x: 1000, y: 0 }, stock: 0 }
  scenario.equipment.bin_capacity = 1
  report = simulate(scenario)
  expect report.orders[0].packed_at == 1047 and report.bins[1].returned_at == 2025
  expect report.ended_at == 1047
}

test "a bad scenario is refused" {
  expect simulate(small_warehouse([order_of([3])])) fails :invalid(_)
}

test "a run that's too long for the clock fails" {
  forever = Int.max_value()
  var scenario = small_warehouse([order_of([0], 1), order_of([1], 2)])
  scenario.shelves[1].stock = 0
  match each(0..9) {
    0 => scenario.orders[0].placed_at = forever
    1 => scenario.pickers[0].per_meter = forever
    2 => scenario.pickers[0].per_item = forever
    3 => scenario.sorters[0].per_item = forever
    4 => scenario.packers[0].per_order = forever
    5 => scenario.packers[0].per_item = forever
    6 => scenario.policy.max_wait = forever
    7 => scenario.policy.interval = forever
    else => scenario.shortage_delay = forever
  }

  expect simulate(scenario) fails :clock_overflow
}
