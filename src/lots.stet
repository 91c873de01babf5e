// The items that move through the warehouse, and how the claims count them.

import ./scenario { Line, Nanos, Order }

// Some items from one shelf, for one order.
pub data Lot { order: Int, shelf: Int, quantity: Int } where quantity >= 1

// What's in a bin now.
pub data Load { bin: Int, lots: List<Lot> }

// Items that a picker couldn't find.
pub data Shortage { lot: Lot, official_at: Nanos }

// Says which items to count, where none means any. A total that's right for every selection rules
// out an item going to the wrong order, or standing in for one from another shelf.
pub data Selection { order: Int? = none, shelf: Int? = none }

pub spec fn Selection.has(self, order: Int, shelf: Int) -> Bool {
  (@order else order) == order and (@shelf else shelf) == shelf
}

pub spec fn Selection.in_lot(self, lot: Lot) -> Int {
  if @has(lot.order, lot.shelf) { lot.quantity } else { 0 }
}

pub spec fn Selection.in_lots(self, lots: [Lot]) -> Int {
  claim result >= 0

  lots.sum(lot => @in_lot(lot))
}

pub spec fn Selection.in_loads(self, loads: [Load]) -> Int {
  claim result >= 0

  loads.sum(load => @in_lots(load.lots))
}

pub spec fn Selection.in_shortages(self, shortages: [Shortage]) -> Int {
  claim result >= 0

  shortages.sum(shortage => @in_lot(shortage.lot))
}

pub spec fn Selection.in_order(self, order: Int, lines: [Line]) -> Int {
  lines.sum(line => if @has(order, line.shelf) { line.quantity } else { 0 })
}

// Counts what the orders with these numbers asked for.
pub spec fn Selection.in_orders(self, numbers: [Int], orders: [Order]) -> Int {
  numbers.sum(number => if orders.get(number) is some(order) {
    @in_order(number, order.lines)
  } else {
    0
  })
}

// Of a list of orders, a selection for one order only counts that one.
pub proof fn counts_one_order(which: Selection, number: Int, numbers: [Int], orders: [Order]) {
  require which.order == number, 0 <= number < orders.size
  claim which.in_orders(numbers, orders)
    == numbers.count_of(number) * which.in_order(number, orders[number].lines)
}

pub spec fn has_order(lots: [Lot], order: Int) -> Bool {
  any lot in lots { lot.order == order }
}

pub proof fn counts_no_stranger(order: Int, numbers: [Int], orders: [Order]) {
  claim 0 <= order < orders.size or Selection { order }.in_orders(numbers, orders) == 0
}
