// A tray with one item for each of these orders.
fn tray_of(orders: [Int]) -> Tray {
  Tray(orders.map(order => Lot { order, shelf: 0, quantity: 1 }))
}

test "at a full wall, the first lot that has a cubby goes first" {
  var tray = tray_of([7, 8, 9])
  expect not tray.can_sort(has_free_cubby: false)

  tray.mark_reserved(2)
  tray.mark_reserved(1)
  expect tray.take_next(has_free_cubby: false).order == 8
  expect tray.take_next(has_free_cubby: false).order == 9
  expect not tray.can_sort(has_free_cubby: false)
  expect tray.contents().map(lot => lot.order) == [7]
}

test "with a free cubby, the first lot that's left goes first" {
  var tray = tray_of([7, 8, 9])
  tray.mark_reserved(1)
  expect tray.take_next(has_free_cubby: false).order == 8
  expect tray.take_next(has_free_cubby: true).order == 7
  expect tray.take_next(has_free_cubby: true).order == 9
  expect tray.is_empty() and not tray.can_sort(has_free_cubby: true)
}

test "a lot that has gone isn't offered again, whether it was marked before or after" {
  var tray = tray_of([7, 8, 9])
  tray.mark_reserved(0)
  expect tray.take_next(has_free_cubby: true).order == 7
  expect tray.take_next(has_free_cubby: true).order == 8
  tray.mark_reserved(1)
  expect not tray.can_sort(has_free_cubby: false)
}
