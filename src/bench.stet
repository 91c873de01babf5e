// The bins that are within reach, and that no sorter is holding. There may be thousands, so a bin
// that's found to be stuck isn't looked at again until one of its orders gets a cubby.

import ./picking { Load }
import ./wall { Wall }

// A bin gets the next ticket each time that it's set down, and the lowest ticket goes first.
type Ticket = Int

pub type Bench {
  pub readonly loads: Map<Ticket, Load> = Map(),
  first_ticket: Ticket = 0,  // No bin has a lower one.
  next_ticket: Ticket = 0,

  // These two may also have the tickets of bins that have since been picked up.
  workable: Heap<Ticket> = Heap(),             // The bins with an item whose order has a cubby.
  waiting_on: Map<Int, List<Ticket>> = Map(),  // The others, under each of their orders.
}

pub fn Bench.new() -> Bench { Bench {} }

pub fn Bench.set_down(edit self, take load: Load, wall: Wall) {
  ticket = @next_ticket
  if load.lots.any(lot => wall.has_had_cubby(lot.order)) {
    @workable.push(ticket, is_lower)
  } else {
    for lot in load.lots { @waiting_on.get_or_insert(lot.order, []).push(ticket) }
  }

  @loads[ticket] = load
  @next_ticket += 1
}

// This has to be called whenever an order gets a cubby.
pub fn Bench.wake(edit self, order: Int) {
  tickets = @waiting_on.swap_remove(order) else return
  for ticket in tickets { @workable.push(ticket, is_lower) }
}

// Removes the first bin that has an item that the wall accepts.
pub fn Bench.pick_up(edit self, wall: Wall) -> Load? {
  if wall.has_free_cubby() { @pick_up_first() } else { @pick_up_workable() }
}

fn Bench.pick_up_first(edit self) -> Load? {
  while @first_ticket < @next_ticket {
    load = @loads.swap_remove(@first_ticket)
    @first_ticket += 1
    if load is not none { return load }
  }

  none
}

fn Bench.pick_up_workable(edit self) -> Load? {
  while @workable.pop(is_lower) is some(ticket) {
    load = @loads.swap_remove(ticket)
    if load is not none { return load }
  }

  none
}

// Returns the bins in the order that they were set down.
pub fn Bench.in_order(self) -> List<Load> {
  @loads.entry_list().sorted_by(entry => entry.key).map(entry => entry.value)
}

fn is_lower(a: Ticket, b: Ticket) -> Bool { a < b }
