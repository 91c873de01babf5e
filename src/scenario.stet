// What the planner supplies. An order, a shelf or a worker is known by its position in its list.

// A length of time, or the time since the run began. It's in nanoseconds, as Go's durations are, so
// nothing is rounded on the way in or out.
pub type Nanos = Int

// A place on the floor, in meters from the wall.
pub data Point { x: i32, y: i32 }

// A shelf has `stock` items of one product.
pub data Shelf { location: Point, stock: Int }

pub data Line { shelf: Int, quantity: Int }

// A rush order goes out as a batch of its own. It does so as it's placed, unless rush orders are
// held back, as `run_day` in putwall.stet explains.
pub data Order { placed_at: Nanos, lines: List<Line>, is_rush: Bool = false }

pub data Picker { per_meter: Nanos, per_item: Nanos }
pub data Sorter { per_item: Nanos }
pub data Packer { per_order: Nanos, per_item: Nanos }

pub data Equipment {
  cubbies: Int,
  bins: Int,          // How many bins can be in use at once, apart from a supervisor's spares.
  bin_capacity: Int,  // How many items fit in a bin.
  reach: Int,         // How many bins the sorters can get at. The others queue behind those.
}

// Says when ordinary orders are released to the pickers.
pub data Policy {
  batch_size: Int,  // How many orders are picked together.
  max_wait: Nanos = 0,  // A smaller batch is due once its oldest order has waited this long.
  interval: Nanos = 0,  // The least time between two batches.
  max_open_orders: Int? = none,  // A batch can't take the count of open orders past this.
}

// Comes to a stalled wall, and swaps its bins or lends it a container.
pub data Supervisor {
  delay: Nanos,  // From a call until the arrival.
  spares: Int,   // How many containers can be in use beyond the equipment's bins.
}

pub data Scenario {
  shelves: List<Shelf>,
  orders: List<Order>,
  pickers: List<Picker>,
  sorters: List<Sorter>,
  packers: List<Packer>,
  equipment: Equipment,
  policy: Policy,
  shortage_delay: Nanos = 0,  // From finding a shelf empty until the item is officially short.
  supervisor: Supervisor? = none,
}

// Says that the limit on open orders leaves a cubby for each of them.
pub fn Scenario.must_never_jam(self) -> Bool {
  @policy.max_open_orders is some(limit) and limit <= @equipment.cubbies
}

// `field` is a path into the scenario, such as "orders[3].lines[0].quantity".
pub data BadField { field: Text, reason: Text }

// `clock_overflow` means that the run would last longer than Nanos can count, about 292 years.
pub type Problem = invalid(BadField) | clock_overflow

// These are the scenarios that `validate` accepts.
pub spec fn Scenario.is_valid(self) -> Bool {
  @shelves.all(shelf => shelf.stock >= 0)
    and @orders.all(order => order.is_valid(@shelves.size))
    and @has_valid_workers()
    and @equipment.is_valid()
    and @policy.is_valid()
    and @shortage_delay >= 0
    and if @supervisor is some(supervisor) { supervisor.is_valid() }
}

pub spec fn Order.is_valid(self, shelf_count: Int) -> Bool {
  @placed_at >= 0
    and @lines.size >= 1
    and @lines.all(line => 0 <= line.shelf < shelf_count and line.quantity >= 1)
    and @lines.sum(line => line.quantity) <= Int.max_value()
}

pub spec fn Scenario.has_valid_workers(self) -> Bool {
  @pickers.size >= 1
    and @sorters.size >= 1
    and @packers.size >= 1
    and @pickers.all(picker => picker.per_meter >= 0 and picker.per_item >= 0)
    and @sorters.all(sorter => sorter.per_item >= 0)
    and @packers.all(packer => packer.per_order >= 0 and packer.per_item >= 0)
}

pub spec fn Equipment.is_valid(self) -> Bool {
  @cubbies >= 1 and @bins >= 1 and @bin_capacity >= 1 and @reach >= 1
}

pub spec fn Policy.is_valid(self) -> Bool {
  @batch_size >= 1
    and @max_wait >= 0
    and @interval >= 0
    and (@max_open_orders else @batch_size) >= @batch_size
}

pub spec fn Supervisor.is_valid(self) -> Bool { @delay >= 0 and @spares >= 0 }

// Fails with the first field that makes no sense. A warehouse with no packer, say, is refused here,
// so that it isn't mistaken for a gridlock.
pub fn Scenario.validate(self) {
  claim if @is_valid() { succeeds } else { fails :invalid(_) }

  for i, shelf in @shelves { at_least(0, shelf.stock, () => "shelves[{i}].stock") }
  for i, order in @orders { order.validate(i, @shelves.size) }
  @validate_workers()
  @equipment.validate()
  @policy.validate()
  at_least(0, @shortage_delay, () => "shortage_delay")
  if @supervisor is some(supervisor) { supervisor.validate() }
}

fn Order.validate(self, number: Int, shelf_count: Int) {
  claim if @is_valid(shelf_count) { succeeds } else { fails :invalid(_) }

  at_least(0, @placed_at, () => "orders[{number}].placed_at")
  if @lines.is_empty() { fail invalid("orders[{number}].lines", "is empty") }

  var items = 0
  for i, line in @lines {
    if not 0 <= line.shelf < shelf_count {
      fail invalid("orders[{number}].lines[{i}].shelf", "is {line.shelf}, which isn't a shelf")
    }

    at_least(1, line.quantity, () => "orders[{number}].lines[{i}].quantity")
    items = items.checked_add(line.quantity)
      else fail invalid("orders[{number}].lines", "has too many items to count")
  }
}

fn Scenario.validate_workers(self) {
  claim if @has_valid_workers() { succeeds } else { fails :invalid(_) }

  if @pickers.is_empty() { fail invalid("pickers", "is empty") }
  for i, picker in @pickers {
    at_least(0, picker.per_meter, () => "pickers[{i}].per_meter")
    at_least(0, picker.per_item, () => "pickers[{i}].per_item")
  }

  if @sorters.is_empty() { fail invalid("sorters", "is empty") }
  for i, sorter in @sorters { at_least(0, sorter.per_item, () => "sorters[{i}].per_item") }

  if @packers.is_empty() { fail invalid("packers", "is empty") }
  for i, packer in @packers {
    at_least(0, packer.per_order, () => "packers[{i}].per_order")
    at_least(0, packer.per_item, () => "packers[{i}].per_item")
  }
}

fn Equipment.validate(self) {
  at_least(1, @cubbies, () => "equipment.cubbies")
  at_least(1, @bins, () => "equipment.bins")
  at_least(1, @bin_capacity, () => "equipment.bin_capacity")
  at_least(1, @reach, () => "equipment.reach")
}

fn Policy.validate(self) {
  at_least(1, @batch_size, () => "policy.batch_size")
  at_least(0, @max_wait, () => "policy.max_wait")
  at_least(0, @interval, () => "policy.interval")

  // Under a lower limit, a full batch could never be released.
  if @max_open_orders is some(limit) {
    at_least(@batch_size, limit, () => "policy.max_open_orders")
  }
}

fn Supervisor.validate(self) {
  at_least(0, @delay, () => "supervisor.delay")
  at_least(0, @spares, () => "supervisor.spares")
}

// The field's name is only built if it's needed, since there may be millions of fields.
fn at_least(least: Int, value: Int, field: fn() -> Text) {
  if value < least {
    fail invalid(field(), "is {value}, but must be at least {least}")
  }
}

fn invalid(field: Str, reason: Str) -> Problem { :invalid(BadField { field, reason }) }
