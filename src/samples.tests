// Builds the small scenarios that tests start from.

import ./scenario { Equipment, Line, Order, Packer, Picker, Point, Policy, Scenario, Shelf, Sorter }

// An order for one item from each of these shelves.
pub fn order_of(shelves: [Int], placed_at: Int = 0) -> Order {
  Order { placed_at, lines: shelves.map(shelf => Line { shelf, quantity: 1 }) }
}

// Three shelves that are 10, 20 and 30 meters from a wall of two cubbies, and one of each worker.
pub fn small_warehouse(orders: [Order]) -> Scenario {
  Scenario {
    shelves: [10, 20, 30].map(x => Shelf { location: Point { x: i32(x), y: 0 }, stock: 100 }),
    orders,
    pickers: [Picker { per_meter: 1, per_item: 5 }],
    sorters: [Sorter { per_item: 3 }],
    packers: [Packer { per_order: 20, per_item: 2 }],
    equipment: Equipment { cubbies: 2, bins: 10, bin_capacity: 3, reach: 1 },
    policy: Policy { batch_size: 3 },
  }
}
