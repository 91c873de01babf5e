import ./samples { order_of, small_warehouse }

// Returns what's wrong with a good scenario after this change.
fn complaint(change: fn(edit Scenario)) -> Text {
  var changed = small_warehouse([order_of([0]), order_of([1, 2])])
  change(edit changed)
  changed.validate() catch problem {
    :invalid(bad) = problem else panic("validating doesn't run the clock")
    return "{bad.field} {bad.reason}"
  }

  "nothing"
}

fn is_refused(field: Str, change: fn(edit Scenario)) -> Bool {
  complaint(change).starts_with("{field} is ")
}

test "a scenario may have no orders, no stock, or work that takes no time" {
  expect complaint((edit s) => s.orders.clear()) == "nothing"
  expect complaint((edit s) => s.shelves[0].stock = 0) == "nothing"
  expect complaint((edit s) => s.sorters[0].per_item = 0) == "nothing"
}

test "a bad order is named" {
  shelf = each(-1, 3)
  expect complaint((edit s) => s.orders[1].lines[0].shelf = shelf)
    == "orders[1].lines[0].shelf is {shelf}, which isn't a shelf"
  expect complaint((edit s) => s.orders[1].lines[1].quantity = 0)
    == "orders[1].lines[1].quantity is 0, but must be at least 1"
  expect complaint((edit s) => s.orders[1].lines[1].quantity = Int.max_value())
    == "orders[1].lines has too many items to count"
  expect complaint((edit s) => s.orders[0].lines.clear()) == "orders[0].lines is empty"
}

test "a warehouse needs every kind of worker and equipment" {
  expect is_refused("pickers", (edit s) => s.pickers.clear())
  expect is_refused("sorters", (edit s) => s.sorters.clear())
  expect is_refused("packers", (edit s) => s.packers.clear())
  expect is_refused("equipment.cubbies", (edit s) => s.equipment.cubbies = 0)
  expect is_refused("equipment.bins", (edit s) => s.equipment.bins = 0)
  expect is_refused("equipment.bin_capacity", (edit s) => s.equipment.bin_capacity = 0)
  expect is_refused("equipment.reach", (edit s) => s.equipment.reach = 0)
}

test "no time or stock is negative" {
  expect is_refused("shelves[2].stock", (edit s) => s.shelves[2].stock = -1)
  expect is_refused("orders[1].placed_at", (edit s) => s.orders[1].placed_at = -1)
  expect is_refused("pickers[0].per_meter", (edit s) => s.pickers[0].per_meter = -1)
  expect is_refused("pickers[0].per_item", (edit s) => s.pickers[0].per_item = -1)
  expect is_refused("sorters[0].per_item", (edit s) => s.sorters[0].per_item = -1)
  expect is_refused("packers[0].per_order", (edit s) => s.packers[0].per_order = -1)
  expect is_refused("packers[0].per_item", (edit s) => s.packers[0].per_item = -1)
  expect is_refused("policy.max_wait", (edit s) => s.policy.max_wait = -1)
  expect is_refused("policy.interval", (edit s) => s.policy.interval = -1)
  expect is_refused("shortage_delay", (edit s) => s.shortage_delay = -1)
}

test "a policy has to be able to release a full batch" {
  expect is_refused("policy.batch_size", (edit s) => s.policy.batch_size = 0)
  expect is_refused("policy.max_open_orders", (edit s) => s.policy.max_open_orders = 2)
  expect complaint((edit s) => s.policy.max_open_orders = 3) == "nothing"
}

test "a supervisor's delay and spares may be anything but negative" {
  fine = each(0, Int.max_value())
  expect complaint((edit s) => s.supervisor = Supervisor { delay: fine, spares: fine }) == "nothing"
  expect complaint((edit s) => s.supervisor = Supervisor { delay: -1, spares: fine })
    == "supervisor.delay is -1, but must be at least 0"
  expect complaint((edit s) => s.supervisor = Supervisor { delay: fine, spares: -1 })
    == "supervisor.spares is -1, but must be at least 0"
}
