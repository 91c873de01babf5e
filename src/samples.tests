// Builds the small scenarios that tests start from.

import random { Rng }
import ./scenario {
  Equipment, Line, Order, Packer, Picker, Point, Policy, Scenario, Shelf, Sorter, Supervisor,
}

// An order for one item from each of these shelves.
pub fn order_of(shelves: [Int], placed_at: Int = 0) -> Order {
  Order { placed_at, lines: shelves.map(shelf => Line { shelf, quantity: 1 }) }
}

pub fn rush_of(shelves: [Int], placed_at: Int = 0) -> Order {
  Order { ..order_of(shelves, placed_at), is_rush: true }
}

// Three shelves that are 10, 20 and 30 meters from a wall of two cubbies, and one of each worker.
pub fn small_warehouse(orders: [Order]) -> Scenario {
  Scenario {
    shelves: [10, 20, 30].map(x => Shelf { location: Point { x: i32(x), y: 0 }, stock: 100 }),
    orders,
    pickers: [Picker { per_meter: 1, per_item: 5 }],
    sorters: [Sorter { per_item: 3 }],
    packers: [Packer { per_order: 20, per_item: 2 }],
    equipment: Equipment { cubbies: 2, bins: 10, bin_capacity: 3, reach: 1 },
    policy: Policy { batch_size: 3 },
  }
}

// The small warehouse with four bins and 50 items on a shelf, where any order takes 20 to pack.
pub fn plain_warehouse(orders: [Order], policy: Policy = Policy { batch_size: 3 }) -> Scenario {
  var scenario = small_warehouse(orders)
  for edit shelf in scenario.shelves { shelf.stock = 50 }
  scenario.packers[0].per_item = 0
  scenario.equipment.bins = 4
  scenario.policy = policy
  scenario
}

// A cramped warehouse with small numbers, so that ties, instant tasks, shortages and jams are
// common.
pub fn random_warehouse(seed: Int) -> Scenario {
  var rng = random.new(seed)
  shelves = List.filled_by(1 + rng.below(6), _ => random_shelf(edit rng))
  batch_size = 1 + rng.below(12)
  Scenario {
    orders: List.filled_by(rng.below(24), _ => random_order(edit rng, shelves.size)),
    shelves,
    pickers: List.filled_by(1 + rng.below(3), _ => random_picker(edit rng)),
    sorters: List.filled_by(1 + rng.below(3), _ => Sorter { per_item: rng.below(5) }),
    packers: List.filled_by(1 + rng.below(3), _ => Packer {
      per_order: rng.below(9),
      per_item: rng.below(3),
    }),
    equipment: Equipment {
      cubbies: 1 + rng.below(4),
      bins: 1 + rng.below(7),
      bin_capacity: 1 + rng.below(6),
      reach: 1 + rng.below(4),
    },
    policy: Policy {
      batch_size,
      max_wait: rng.below(3) * rng.below(30),
      interval: rng.below(2) * rng.below(30),
      max_open_orders: if rng.chance(0.5) { batch_size + rng.below(3) } else { none },
    },
    shortage_delay: rng.below(3) * rng.below(30),
  }
}

// A random warehouse with a supervisor. Most have large batches and small bins, so that the wall
// often stalls. Many have an empty shelf, so that it sometimes gets going again by itself.
pub fn supervised_warehouse(seed: Int) -> Scenario {
  var scenario = random_warehouse(seed), rng = random.new(~seed)
  scenario.supervisor = Supervisor { delay: rng.below(3) * rng.below(30), spares: rng.below(3) }
  if rng.chance(0.8) {
    scenario.policy = Policy { batch_size: 4 + rng.below(20), max_wait: 80 }
    scenario.equipment.cubbies = 1 + rng.below(2)
    scenario.equipment.bin_capacity = 1 + rng.below(3)
    scenario.equipment.bins += rng.below(2) * rng.below(20)
  }

  if rng.chance(0.5) {
    scenario.shelves[rng.below(scenario.shelves.size)].stock = 0
    scenario.shortage_delay = rng.below(140)
  }

  scenario
}

// A random warehouse, with or without a supervisor, where a few, some or all of the orders are rush
// orders. Half have a cubby for every open order, which rush orders would often jam.
pub fn rushed_warehouse(seed: Int) -> Scenario {
  var rng = random.new(seed ^ 1111)
  var scenario = if rng.chance(0.3) { supervised_warehouse(seed) } else { random_warehouse(seed) }
  share = [0.1, 0.3, 0.6, 1.0][rng.below(4)]
  for edit order in scenario.orders { order.is_rush = rng.chance(share) }

  // A rush order only jams the wall if its bin overtakes another, or is overtaken.
  if rng.chance(0.7) {
    for _ in 0..2 { scenario.pickers.push(random_picker(edit rng)) }
    scenario.equipment.bins += 2
    scenario.equipment.cubbies = 1 + rng.below(2)
    scenario.equipment.bin_capacity = 1 + rng.below(3)
    scenario.equipment.reach = 1 + rng.below(2)
  }

  if rng.chance(0.5) {
    limit = 1 + rng.below(scenario.equipment.cubbies)
    scenario.policy.batch_size = 1 + rng.below(limit)
    scenario.policy.max_open_orders = limit
  }

  scenario
}

fn random_shelf(edit rng: Rng) -> Shelf {
  location = Point { x: i32(rng.below(5) - 2), y: i32(rng.below(5) - 2) }
  Shelf { location, stock: if rng.chance(0.3) { rng.below(5) } else { 200 } }
}

fn random_picker(edit rng: Rng) -> Picker {
  Picker { per_meter: rng.below(3), per_item: rng.below(4) }
}

fn random_order(edit rng: Rng, shelf_count: Int) -> Order {
  lines = List.filled_by(1 + rng.below(3), _ => Line {
    shelf: rng.below(shelf_count),
    quantity: 1 + rng.below(3),
  })

  Order { placed_at: rng.below(3) * rng.below(40), lines }
}
