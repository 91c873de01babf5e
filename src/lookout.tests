import ./lots { Lot }

// An unpicked bin that lists one item for each of these orders.
fn bin_for(orders: [Int]) -> Bin {
  Bin { pick_list: orders.map(order => Lot { order, shelf: 0, quantity: 1 }) }
}

test "a bin is awaited whether its order got a cubby before or after the last look" {
  var wall = Wall(3, [9, 9, 9]), lookout = Lookout()
  var bins: List<Bin> = [bin_for([0]), bin_for([0, 1])]
  expect lookout.first_awaited(bins, wall) is none

  wall.reserve(2, 0)
  bins.push(bin_for([2]))
  expect lookout.first_awaited(bins, wall) == 2
  wall.reserve(1, 0)
  expect lookout.first_awaited(bins, wall) == 1
}

test "a bin is offered until it's sent out" {
  var wall = Wall(2, [9, 9]), lookout = Lookout()
  var bins: List<Bin> = [bin_for([0, 1]), bin_for([1])]
  wall.reserve(0, 0)
  wall.reserve(1, 0)
  for number in 0..2 {
    expect lookout.first_awaited(bins, wall) == number
    expect lookout.first_awaited(bins, wall) == number
    bins[number].sent_at = 0
  }

  expect lookout.first_awaited(bins, wall) is none
}
