import ./bins { unpicked_of }
import ./samples { order_of, small_warehouse }
import ./scenario { Supervisor }

// Plans all of the orders as one batch, and sends the pickers out at time 0.
fn started(given: Scenario) -> Picking {
  var picking = Picking(given)
  picking.plan(List.filled_by(given.orders.size, order => order), given.orders)
  picking.send_pickers(0)
  picking
}

// Lets the pickers who are out finish their trips.
fn Picking.deliveries(edit self) -> List<Load> {
  var loads = List<Load>()
  while @next_arrival() is some(now) { loads.append(@finish_walks(now)) }
  loads
}

fn lot(order: Int, shelf: Int, quantity: Int) -> Lot { Lot { order, shelf, quantity } }

test "a batch is sorted by location, and a line is split where a bin fills" {
  var given = small_warehouse([order_of([2, 0]), order_of([1, 0])])
  given.orders[1].lines[0].quantity = 5
  expect started(given).bins.map(bin => bin.pick_list)
    == [[lot(0, 0, 1), lot(1, 0, 1), lot(1, 1, 1)], [lot(1, 1, 3)], [lot(1, 1, 1), lot(0, 2, 1)]]
}

test "a trip takes the walk out, the picks and the walk back" {
  var given = small_warehouse([order_of([0, 1])])
  given.shelves[1].location = Point { x: -5, y: 7 }
  var picking = started(given)
  expect picking.deliveries() == [Load { bin: 0, lots: [lot(0, 1, 1), lot(0, 0, 1)] }]
  expect picking.bins[0].returned_at == 12 + 5 + 22 + 5 + 10
}

test "a picker waits for an empty bin" {
  var given = small_warehouse([order_of([0, 0, 0, 0])])
  given.equipment.bins = 1
  var picking = started(given)
  expect picking.deliveries().size == 1
  picking.send_pickers(50)
  expect picking.bins[1].sent_at is none

  picking.recycle(0, 60)
  picking.send_pickers(60)
  expect picking.bins[1].sent_at == 60
}

test "a bin can go out of turn in a spare, and the others then wait for the usual containers" {
  var given = small_warehouse([order_of([0, 0, 0, 0])])
  given.equipment.bins = 1
  given.equipment.bin_capacity = 1
  given.supervisor = Supervisor { delay: 0, spares: 1 }
  var picking = started(given)
  expect not picking.can_lend()
  expect picking.deliveries().size == 1 and picking.can_lend()

  picking.send_picker(2, 50)
  expect picking.deliveries().size == 1 and not picking.can_lend()
  expect unpicked_of(picking.bins).map(load => load.bin) == [1, 3]

  picking.recycle(2, 100)
  picking.send_pickers(100)
  picking.recycle(0, 110)
  picking.send_pickers(110)
  expect picking.deliveries().size == 1
  picking.recycle(1, 200)
  picking.send_pickers(200)
  expect picking.bins.map(bin => bin.sent_at) == [0, 110, 50, 200]
}

test "the last of the stock goes to the picker who gets there first" {
  var given = small_warehouse([order_of([0]), order_of([0])])
  given.shelves[0].stock = 1
  given.equipment.bin_capacity = 1
  given.pickers.insert(0, Picker { per_meter: 9, per_item: 5 })
  var picking = started(given)
  expect picking.deliveries() == [Load { bin: 1, lots: [lot(1, 0, 1)] }]

  // The bin that came back with nothing doesn't queue.
  expect picking.bins[0].emptied_at == 180
}

test "a picker takes one line at a time, so a later picker can get the last of the stock" {
  var given = small_warehouse(List.filled(3, order_of([0])))
  given.shelves[0].stock = 2
  given.equipment.bin_capacity = 2
  given.pickers = [Picker { per_meter: 1, per_item: 50 }, Picker { per_meter: 2, per_item: 50 }]

  // They arrive at 10 and 20, and the first only starts on its second line at 60.
  var picking = started(given)
  expect picking.deliveries()
    == [Load { bin: 0, lots: [lot(0, 0, 1)] }, Load { bin: 1, lots: [lot(2, 0, 1)] }]
  expect picking.stock.shortages == [Shortage { lot: lot(1, 0, 1), official_at: 60 }]
}

test "a shortage is only official after the delay" {
  var given = small_warehouse([order_of([0])])
  given.orders[0].lines[0].quantity = 3
  given.shelves[0].stock = 1
  given.shortage_delay = 100
  var picking = started(given)
  expect picking.deliveries() == [Load { bin: 0, lots: [lot(0, 0, 1)] }]
  expect picking.confirm_shortage(109) is none
  expect picking.confirm_shortage(110) == Shortage { lot: lot(0, 0, 2), official_at: 110 }
  expect picking.stock.next_confirmation() is none
}
