test "what waits for an order is woken once, after that order gets a cubby" {
  var wall = Wall(3, [9, 9, 9]), waitlist = Waitlist<Char>.new()
  waitlist.add(0, 'a')
  waitlist.add(1, 'b')
  waitlist.add(0, 'c')
  expect waitlist.wake(wall) == []

  wall.reserve(0, 0)
  wall.reserve(2, 0)
  expect waitlist.wake(wall) == ['a', 'c']
  wall.reserve(0, 0)
  expect waitlist.wake(wall) == []
}

test "two waitlists each hear of every cubby, however seldom they're woken" {
  var wall = Wall(2, [9, 9]), prompt = Waitlist<Int>.new(), lazy = Waitlist<Int>.new()
  for order in 0..2 {
    prompt.add(order, 10 + order)
    lazy.add(order, 20 + order)
  }

  for order in [1, 0] {
    wall.reserve(order, 0)
    expect prompt.wake(wall) == [10 + order]
  }

  expect lazy.wake(wall) == [21, 20]
}
