fn lot(order: Int, quantity: Int) -> Lot { Lot { order, shelf: 0, quantity } }

fn Wall.sort(edit self, order: Int, quantity: Int, now: Int) {
  @reserve(order, now)
  @put(lot(order, quantity), now)
}

fn Wall.short(edit self, order: Int, quantity: Int, now: Int) {
  @declare_short(Shortage { lot: lot(order, quantity), official_at: now }, now)
}

test "a full wall only accepts items for the orders that are on it" {
  var wall = Wall(2, [2, 2, 1])
  wall.sort(1, 1, 5)
  wall.sort(0, 1, 6)
  expect wall.accepts(0) and wall.accepts(1) and not wall.accepts(2)

  wall.sort(1, 1, 7)
  expect wall.cubbies[0] == Cubby { order: 1, lots: [lot(1, 1), lot(1, 1)] }
  expect wall.cubbies[1] == Cubby { order: 0, lots: [lot(0, 1)] }
  expect wall.orders[1].stay == Stay { cubby: 0, since: 5 }
}

test "an order is ready once every item is present or short" {
  var wall = Wall(1, [4])
  wall.sort(0, 2, 1)
  wall.short(0, 1, 2)
  expect wall.next_to_pack() is none

  if each(true, false) { wall.sort(0, 1, 3) } else { wall.short(0, 1, 3) }
  expect wall.next_to_pack() == 0
  expect wall.next_to_pack() is none
  expect wall.orders[0].complete_at == 3
}

test "a cubby is freed when packing ends, and the next order finds it empty" {
  var wall = Wall(1, [1, 2])
  wall.sort(0, 1, 1)
  expect wall.next_to_pack() == 0
  expect not wall.accepts(1) and wall.finished == 0

  expect wall.pack(0, 9) == [lot(0, 1)]
  wall.sort(1, 1, 10)
  expect wall.cubbies == [Cubby { order: 1, lots: [lot(1, 1)] }]
  expect wall.finished == 1
}

test "an order that's entirely short finishes without a cubby or a packer" {
  var wall = Wall(1, [2])
  wall.short(0, 2, 4)
  expect wall.next_to_pack() is none
  expect wall.finished == 1 and wall.has_free_cubby()
}

test "a huge wall costs only the cubbies that are used" {
  var wall = Wall(Int.max_value(), [1])
  wall.sort(0, 1, 0)
  expect wall.cubbies.size == 1
}
