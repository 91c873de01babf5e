test "spares are counted after the usual containers, however many there are" {
  var containers = Containers(1, spares: each(1, Int.max_value()))
  containers.take_one()
  expect not containers.has_usual_left() and containers.has_any_left()

  containers.take_one()
  expect containers.has_any_left() == (containers.spares > 1)
  containers.give_back()
  expect not containers.has_usual_left()
  containers.give_back()
  expect containers.has_usual_left()
}
