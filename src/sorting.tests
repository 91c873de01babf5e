import ./lineup { Swap }
import ./lots { Load }

type Station { sorting: Sorting, lineup: Lineup }

// Queues a bin for each list, with one item for each order in it. A put takes 3.
fn station_with(sorters: Int, reach: Int, bins: [List<Int>]) -> Station {
  var lineup = Lineup(reach)
  for bin, orders in bins {
    lineup.enqueue([Load { bin, lots: orders.map(order => Lot { order, shelf: 0, quantity: 1 }) }])
  }

  Station { sorting: Sorting(List.filled(sorters, Sorter { per_item: 3 })), lineup }
}

// Sorts all that can be sorted, and returns the bins that were emptied.
fn Station.run(edit self, edit wall: Wall, start: Int) -> List<Int> {
  var emptied = List<Int>()
  @sorting.start_puts(edit @lineup, edit wall, start)
  while @sorting.next_end() is some(now) {
    emptied.append(@sorting.finish_puts(edit @lineup, edit wall, now))
    @sorting.start_puts(edit @lineup, edit wall, now)
  }

  emptied
}

test "an item that has no cubby stays in its bin until one is freed" {
  var wall = Wall(1, [2, 1]), station = station_with(1, 1, [[0, 1, 0]])
  expect station.run(edit wall, 0) == []
  expect wall.orders[0].complete_at == 6
  expect station.lineup.opened(:near)[0].lots.map(lot => lot.order) == [1]

  expect wall.next_to_pack() == 0
  wall.pack(0, 10)
  expect station.run(edit wall, 10) == [0]
  expect wall.orders[1].complete_at == 13
}

test "a bin can only be sorted ahead of a stuck one if it's within reach" {
  reach = each(1, 2)
  var wall = Wall(1, [2, 1]), station = station_with(1, reach, [[0, 1], [0]])
  expect station.run(edit wall, 0).size == reach - 1
  expect wall.orders[0].present == reach
}

test "a bin that a sorter is holding still takes up its place" {
  reach = each(1, 2)
  var wall = Wall(2, [1, 1]), station = station_with(2, reach, [[0], [1]])
  expect station.run(edit wall, 0) == [0, 1]
  expect wall.orders[1].complete_at == 6 / reach
}

test "two sorters don't both take the last cubby" {
  var wall = Wall(1, [2, 2]), station = station_with(2, 2, [[0], [1]])
  expect station.run(edit wall, 0) == [0]
  expect wall.orders[1].stay is none
}

test "two sorters can fill one cubby at the same time" {
  var wall = Wall(2, [2]), station = station_with(2, 2, [[0], [0]])
  expect station.run(edit wall, 0) == [0, 1]
  expect wall.cubbies.size == 1 and wall.orders[0].complete_at == 3
}

fn numbers(loads: [Load]) -> List<Int> { loads.map(load => load.bin) }

test "a swap brings in the awaited bins in queue order, but no more than the reach" {
  var wall = Wall(1, [4, 4]), station = station_with(1, 2, [[0, 1], [1], [1], [0], [1], [0], [0]])
  expect station.run(edit wall, 0) == []

  // Bin 0 was set down after bin 1.
  expect station.lineup.swap(wall) == Swap { brought_in: [3, 5], sent_back: [1, 0] }
  expect numbers(station.lineup.opened(:near)) == [3, 5]
  expect numbers(station.lineup.queued()) == [2, 4, 6, 1, 0]
}

test "a bin that's brought in stands behind the blocking bins that stay" {
  var wall = Wall(1, [2, 2]), station = station_with(1, 2, [[0], [1], [1], [0]])
  expect station.run(edit wall, 0) == [0]
  expect station.lineup.swap(wall) == Swap { brought_in: [3], sent_back: [1] }
  expect numbers(station.lineup.opened(:near)) == [2, 3]
}

test "a bin that was sent back keeps its items, and moves up ahead of later bins" {
  var wall = Wall(1, [2, 3]), station = station_with(1, 1, [[0, 1, 1], [0]])
  expect station.run(edit wall, 0) == []
  expect station.lineup.swap(wall).sent_back == [0]
  station.lineup.enqueue([Load { bin: 2, lots: [Lot { order: 1, shelf: 0, quantity: 1 }] }])
  expect station.run(edit wall, 10) == [1]

  expect wall.next_to_pack() == 0
  wall.pack(0, 20)
  expect station.run(edit wall, 20) == [0, 2]
  expect wall.orders[1].complete_at == 29
}

test "a queued bin that was passed over is awaited once its order gets a cubby" {
  var wall = Wall(1, [1, 2, 1]), station = station_with(1, 1, [[0, 1, 2], [1]])
  expect station.run(edit wall, 0) == []
  expect station.lineup.look_through_queue(wall) is none

  expect wall.next_to_pack() == 0
  wall.pack(0, 10)
  expect station.run(edit wall, 10) == []
  expect station.lineup.look_through_queue(wall) == 1
}
