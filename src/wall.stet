// The cubbies, and what each order still needs. Only this module can put an item in a cubby or pack
// an order, so the rules about those are stated here.

import ./scenario { Nanos }

// Some items from one shelf, for one order.
pub data Lot { order: Int, shelf: Int, quantity: Int }

pub data Cubby { order: Int? = none, lots: List<Lot> = [] }

// An order's use of a cubby, which lasts until it's packed.
pub data Stay { cubby: Int, since: Nanos }

pub data Progress {
  wanted: Int,
  present: Int = 0,
  short: Int = 0,  // This only counts the items that are officially short.
  stay: Stay? = none,
  complete_at: Nanos? = none,  // When the last item arrived or became officially short.
  packed_at: Nanos? = none,
}

pub fn Progress.missing(self) -> Int { @wanted - @present - @short }

pub fn Progress.is_finished(self) -> Bool { @packed_at is not none or @short == @wanted }

pub type Wall {
  pub readonly capacity: Int,
  pub readonly orders: List<Progress>,

  // A cubby is added when it's first used, so a planner can ask for a wall that never fills.
  pub readonly cubbies: List<Cubby> = [],
  vacated: List<Int> = [],

  // The complete orders that no packer has started on, oldest first.
  pub readonly ready: Deque<Int> = Deque(),

  // How many orders were packed, or had nothing to pack.
  pub readonly finished: Int = 0,

  // When an item was last put in, or an order packed.
  pub readonly last_worked_at: Nanos = 0,
}

// `wanted` has the number of items in each order.
pub fn Wall.new(capacity: Int, wanted: [Int]) -> Wall {
  Wall { capacity, orders: wanted.map(items => Progress { wanted: items }) }
}

pub fn Wall.has_free_cubby(self) -> Bool { not @vacated.is_empty() or @cubbies.size < @capacity }

// An order that's still missing items hasn't been packed, so it still has that cubby.
pub fn Wall.has_had_cubby(self, order: Int) -> Bool { @orders[order].stay is not none }

// Says whether an item that this order is missing has somewhere to go.
pub fn Wall.accepts(self, order: Int) -> Bool { @has_free_cubby() or @has_had_cubby(order) }

// Gives the order a cubby, unless it has one. A sorter does this on reaching for an item, so that
// two sorters never head for the last cubby.
pub fn Wall.reserve(edit self, order: Int, now: Nanos) {
  require @accepts(order)

  if @has_had_cubby(order) { return }
  cubby = @vacated.pop() else @cubbies.size
  if cubby == @cubbies.size { @cubbies.push(Cubby {}) }
  @cubbies[cubby].order = order
  @orders[order].stay = Stay { cubby, since: now }
}

// Puts the items in the cubby that was reserved for their order.
pub fn Wall.put(edit self, lot: Lot, now: Nanos) {
  require 1 <= lot.quantity <= @orders[lot.order].missing()

  stay = @orders[lot.order].stay else panic("a cubby is reserved before anything is put in it")
  @cubbies[stay.cubby].lots.push(lot)
  @orders[lot.order].present += lot.quantity
  @last_worked_at = now
  @note_if_complete(lot.order, now)
}

// Stops the order from waiting for these items.
pub fn Wall.declare_short(edit self, lot: Lot, now: Nanos) {
  require 1 <= lot.quantity <= @orders[lot.order].missing()

  @orders[lot.order].short += lot.quantity
  @note_if_complete(lot.order, now)
}

fn Wall.note_if_complete(edit self, order: Int, now: Nanos) {
  if @orders[order].missing() > 0 { return }
  @orders[order].complete_at = now
  if @orders[order].present > 0 { @ready.push_back(order) } else { @finished += 1 }
}

// Gives a packer the order that has been complete for longest. It keeps its cubby until `pack`.
pub fn Wall.next_to_pack(edit self) -> Int? { @ready.pop_front() }

// Frees the order's cubby, and returns what was in it.
pub fn Wall.pack(edit self, order: Int, now: Nanos) -> ignorable List<Lot> {
  require @orders[order].missing() == 0 and @orders[order].packed_at is none

  stay = @orders[order].stay else panic("an order with something to pack has a cubby")
  emptied = replace(edit @cubbies[stay.cubby], Cubby {})
  @vacated.push(stay.cubby)
  @orders[order].packed_at = now
  @finished += 1
  @last_worked_at = now
  emptied.lots
}
