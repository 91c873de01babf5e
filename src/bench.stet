// The bins that are within reach, and that no sorter is holding. There may be thousands, so a bin
// that's found to be stuck isn't looked at again until one of its orders gets a cubby.

import ./lots { Load, Selection }
import ./wall { Wall }

// A bin gets the next ticket each time that it's set down, and the lowest ticket goes first.
type Ticket = Int

pub type Bench {
  pub readonly loads: Map<Ticket, Load> = Map(),
  first_ticket: Ticket = 0,  // No bin has a lower one.
  next_ticket: Ticket = 0,

  // These two may also have the tickets of bins that have since been picked up.
  workable: Heap<Ticket> = Heap(),             // The bins with an item whose order has a cubby.
  waiting_on: Map<Int, List<Ticket>> = Map(),  // The others, under each of their orders.
}
  claim every ticket, _ in @loads { @first_ticket <= ticket < @next_ticket }
  claim @first_ticket <= @next_ticket
  // No bin is left out of the index.
  claim every ticket, load in @loads {
    @workable.items().has(ticket)
      or every lot in load.lots { is_listed(@waiting_on, lot.order, ticket) }
  }

spec fn is_listed(waiting_on: Map<Int, List<Ticket>>, order: Int, ticket: Ticket) -> Bool {
  waiting_on.get(order) is some(tickets) and tickets.has(ticket)
}

// Says that no call of `wake` has been missed.
pub spec fn Bench.is_up_to_date(self, wall: Wall) -> Bool {
  every order, _ in @waiting_on { wall.orders.get(order)?.stay is none }
}

pub spec fn Bench.is_stuck(self, wall: Wall) -> Bool {
  every _, load in @loads {
    every lot in load.lots { wall.shuts_out(lot.order) }
  }
}

pub spec fn Bench.items(self, which: Selection) -> Int {
  @loads.entry_list().sum(entry => which.in_lots(entry.value.lots))
}

pub spec fn Bench.copies_of(self, bin: Int) -> Int {
  @loads.entry_list().count(entry => entry.value.bin == bin)
}

pub fn Bench.new() -> Bench { Bench {} }

pub fn Bench.set_down(edit self, take load: Load, wall: Wall) {
  proved require @is_up_to_date(wall)
  claim @is_up_to_date(wall)
  claim @loads.size == old @loads.size + 1
  claim every bin: Int {
    @copies_of(bin) == (old self).copies_of(bin) + Int(bin == load.bin)
  }

  claim every ticket, other in @loads { other == load or (old @loads).get(ticket) == other }
  claim every which: Selection {
    @items(which) == (old self).items(which) + which.in_lots(load.lots)
  }

  ticket = @next_ticket
  if load.lots.any(lot => wall.has_had_cubby(lot.order)) {
    @workable.push(ticket, is_lower)
  } else {
    for at, lot in load.lots {
      invariant every order, _ in @waiting_on { wall.orders.get(order)?.stay is none }
      invariant every listed in load.lots[..at] { is_listed(@waiting_on, listed.order, ticket) }
      invariant every order: Int, other: Ticket {
        if is_listed(old @waiting_on, order, other) { is_listed(@waiting_on, order, other) }
      }

      @waiting_on.get_or_insert(lot.order, []).push(ticket)
    }
  }

  @loads[ticket] = load
  @next_ticket += 1
}

// This has to be called whenever an order gets a cubby.
pub fn Bench.wake(edit self, order: Int) {
  tickets = @waiting_on.swap_remove(order) else return
  for at, ticket in tickets {
    invariant every done in tickets[..at] { @workable.items().has(done) }
    invariant every other in (old @workable).items() { @workable.items().has(other) }

    @workable.push(ticket, is_lower)
  }
}

// Removes the first bin that has an item that the wall accepts.
pub fn Bench.pick_up(edit self, wall: Wall) -> Load? {
  claim if result is none and @is_up_to_date(wall) { @is_stuck(wall) }
  claim if result is none { identical(@loads, old @loads) }
  claim if result is not none { @loads.size == old @loads.size - 1 }
  claim every ticket, other in @loads { (old @loads).get(ticket) == other }
  claim if result is some(load) {
    any _, other in old @loads { other == load }
  }

  claim if result is some(load) {
    every bin: Int {
      @copies_of(bin) == (old self).copies_of(bin) - Int(bin == load.bin)
    }
  }

  claim if result is some(load) {
    every which: Selection {
      @items(which) == (old self).items(which) - which.in_lots(load.lots)
    }
  }

  if wall.has_free_cubby() { @pick_up_first() } else { @pick_up_workable() }
}

fn Bench.pick_up_first(edit self) -> Load? {
  while @first_ticket < @next_ticket {
    load = @loads.swap_remove(@first_ticket)
    @first_ticket += 1
    if load is not none { return load }
  }

  none
}

fn Bench.pick_up_workable(edit self) -> Load? {
  while @workable.pop(is_lower) is some(ticket) {
    load = @loads.swap_remove(ticket)
    if load is not none { return load }
  }

  none
}

// Returns the bins in the order that they were set down.
pub fn Bench.in_order(self) -> List<Load> {
  claim is_permutation(result, @loads.entry_list().map(entry => entry.value))

  @loads.entry_list().sorted_by(entry => entry.key).map(entry => entry.value)
}

fn is_lower(a: Ticket, b: Ticket) -> Bool { a < b }
