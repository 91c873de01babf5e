// Queues a bin for each list, with one item for each order in it. A put takes 3.
fn sorting_with(sorters: Int, reach: Int, bins: [List<Int>]) -> Sorting {
  var sorting = Sorting(List.filled(sorters, Sorter { per_item: 3 }), reach)
  for bin, orders in bins {
    sorting.enqueue([Load { bin, lots: orders.map(order => Lot { order, shelf: 0, quantity: 1 }) }])
  }

  sorting
}

// Sorts all that can be sorted, and returns the bins that were emptied.
fn Sorting.run(edit self, edit wall: Wall, start: Int) -> List<Int> {
  var emptied = List<Int>()
  @start_puts(edit wall, start)
  while @next_end() is some(now) {
    emptied.append(@finish_puts(edit wall, now))
    @start_puts(edit wall, now)
  }

  emptied
}

test "an item that has no cubby stays in its bin until one is freed" {
  var wall = Wall(1, [2, 1]), sorting = sorting_with(1, 1, [[0, 1, 0]])
  expect sorting.run(edit wall, 0) == []
  expect wall.orders[0].complete_at == 6
  expect sorting.bench.in_order()[0].lots.map(lot => lot.order) == [1]

  expect wall.next_to_pack() == 0
  wall.pack(0, 10)
  expect sorting.run(edit wall, 10) == [0]
  expect wall.orders[1].complete_at == 13
}

test "a bin can only be sorted ahead of a stuck one if it's within reach" {
  reach = each(1, 2)
  var wall = Wall(1, [2, 1]), sorting = sorting_with(1, reach, [[0, 1], [0]])
  expect sorting.run(edit wall, 0).size == reach - 1
  expect wall.orders[0].present == reach
}

test "a bin that a sorter is holding still takes up its place" {
  reach = each(1, 2)
  var wall = Wall(2, [1, 1]), sorting = sorting_with(2, reach, [[0], [1]])
  expect sorting.run(edit wall, 0) == [0, 1]
  expect wall.orders[1].complete_at == 6 / reach
}

test "two sorters don't both take the last cubby" {
  var wall = Wall(1, [2, 2]), sorting = sorting_with(2, 2, [[0], [1]])
  expect sorting.run(edit wall, 0) == [0]
  expect wall.orders[1].stay is none
}

test "two sorters can fill one cubby at the same time" {
  var wall = Wall(2, [2]), sorting = sorting_with(2, 2, [[0], [0]])
  expect sorting.run(edit wall, 0) == [0, 1]
  expect wall.cubbies.size == 1 and wall.orders[0].complete_at == 3
}
