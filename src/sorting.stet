// Queues the bins at the wall, and has sorters move their items into cubbies.

import ./lineup { Lineup }
import ./clock
import ./crew { Crew }
import ./lots { Load, Lot, Selection }
import ./picking { Bin, is_listed_in }
import ./scenario { Nanos, Sorter }
import ./wall { Wall }

// A sorter holds a bin while putting away one lot that came out of it.
type Put { bin: Int, lot: Lot }

// The bins that changed places, each in their order.
pub data Swap { brought_in: List<Int> = [], sent_back: List<Int> = [] }

// A bin keeps its place within reach until it's empty or swapped, even while a sorter holds it.
pub type Sorting {
  sorters: List<Sorter>,
  pub readonly reach: Int,
  crew: Crew<Put>,
  pub readonly bench: Lineup = Lineup(),

  // These are out of reach, behind any queued bins that the bench has.
  pub readonly queue: Deque<Load> = Deque(),
}
  claim every sorter in @sorters { sorter.per_item >= 0 }
  claim @bench.within_reach <= @reach
  // An empty bin never waits, so it can't be what blocks the others.
  claim every load in @queue { not load.lots.is_empty() }

// The containers that are queued or on the bench.
pub spec fn Sorting.containers(self) -> Int { @queue.size + @bench.places.size }

// How many items are in those containers, or on their way from one to a cubby.
pub spec fn Sorting.items(self, which: Selection) -> Int {
  which.in_loads(@queue.items())
    + @bench.items(which)
    + @crew.tasks.items().sum(task => which.in_lot(task.job.lot))
}

// How many of those containers have this bin's number.
pub spec fn Sorting.copies_of(self, bin: Int) -> Int {
  @queue.items().count(load => load.bin == bin) + Int(@bench.places.has(bin))
}

pub spec fn Sorting.is_listed_in(self, bins: [Bin]) -> Bool {
  (every load in @queue { is_listed_in(load, bins) }) and @bench.is_listed_in(bins)
}

// Says that bins have only changed places.
pub spec fn Sorting.holds_same_as(self, earlier: Sorting) -> Bool {
  @containers() == earlier.containers()
    and (every which: Selection { @items(which) == earlier.items(which) })
    and (every bin: Int { @copies_of(bin) == earlier.copies_of(bin) })
    and every bins: List<Bin> { not earlier.is_listed_in(bins) or @is_listed_in(bins) }
}

// Says that this bin is at the wall, with just these lots in it.
pub spec fn Sorting.has(self, load: Load) -> Bool {
  @queue.has(load)
    or (@bench.places.get(load.bin) is some(place) and place.tray.lots() == load.lots)
}

// Says that no item has been taken out of its bin, or put in one.
pub spec fn Sorting.has_same_bins_as(self, earlier: Sorting) -> Bool {
  @holds_same_as(earlier) and every load: Load { not earlier.has(load) or @has(load) }
}

// The bench knows which orders have a cubby, and a cubby is only reserved for an item that's
// coming.
pub spec fn Sorting.agrees_with(self, wall: Wall) -> Bool {
  @bench.is_up_to_date(wall) and every order, progress in wall.orders {
    progress.stay is none
      or progress.present > 0
      or any task in @crew.tasks.items() { task.job.lot.order == order }
  }
}

// How many bins have been picked up by a sorter who has no task. It's 0 between calls.
pub spec fn Sorting.unattended(self) -> Int { @bench.held() - @crew.busy_count() }

pub spec fn Sorting.is_on_time(self, now: Nanos) -> Bool { @crew.is_on_time(now) }

// No sorter is working, the queue can't move up, and nothing within reach has anywhere to go.
pub spec fn Sorting.is_at_standstill(self, wall: Wall) -> Bool {
  @crew.busy_count() == 0
    and (@containers() == @bench.within_reach or @bench.within_reach >= @reach)
    and @bench.is_stuck(wall)
}

pub fn Sorting.new(sorters: [Sorter], reach: Int) -> Sorting {
  proved require reach >= 1, every sorter in sorters { sorter.per_item >= 0 }

  Sorting { sorters, reach, crew: Crew.new(sorters.size) }
}

pub fn Sorting.enqueue(edit self, take loads: List<Load>) {
  proved require every load in loads { not load.lots.is_empty() }
  claim @containers() == (old self).containers() + loads.size
  claim @queue.items() == old @queue.items() + loads

  for load in take loads { @queue.push_back(load) }
}

// Moves the queue up, and gives each idle sorter the first bin that has something for the wall.
pub fn Sorting.start_puts(edit self, edit wall: Wall, now: Nanos) {
  proved require @agrees_with(wall), wall.time <= now
  proved require @unattended() == 0, every bin: Int { @copies_of(bin) <= 1 }
  claim if succeeds { @agrees_with(wall) }, wall.time <= now
  claim if succeeds { @unattended() == 0 }
  claim if succeeds and @next_end() is none { @is_at_standstill(wall) }
  claim if succeeds { @holds_same_as(old self) }
  claim if (old self).is_on_time(now) { @is_on_time(now) }

  while @bench.within_reach < @reach and @bench.first(:queued) is some(bin) {
    @bench.move(bin, :near)
  }

  while @bench.within_reach < @reach and @queue.pop_front() is some(load) {
    invariant @holds_same_as(old self), @unattended() == 0, @agrees_with(wall)
    invariant @bench.within_reach >= @reach or @bench.within_reach == @bench.places.size

    @bench.admit(load, :near, wall)
  }

  while @crew.has_idle() and @bench.pick_up(wall) is some(bin) {
    invariant @holds_same_as(old self), @unattended() == 0

    @start_put(@crew.call(), bin, edit wall, now)
  }
}

// Returns the first queued bin that has an item for an order with a cubby.
pub fn Sorting.first_awaited(edit self, wall: Wall) -> Int? {
  proved require @agrees_with(wall), every bin: Int { @copies_of(bin) <= 1 }
  claim @agrees_with(wall), @has_same_bins_as(old self), @unattended() == (old self).unattended()
  claim @bench.within_reach == old @bench.within_reach
  claim if (old self).is_at_standstill(wall) { @is_at_standstill(wall) }
  claim if result is some(bin) {
    @bench.places.get(bin) is some(place) and place.waits_on(:queued)
  } else {
    every load in @queued_loads() { not wall.awaits(load.lots) }
  }

  while @queue.pop_front() is some(load) {
    invariant @agrees_with(wall),
      @has_same_bins_as(old self),
      @unattended() == (old self).unattended()
    invariant @bench.within_reach == old @bench.within_reach
    invariant if (old self).is_at_standstill(wall) { @is_at_standstill(wall) }

    @bench.admit(load, :queued, wall)
  }

  @bench.first_awaited(:queued)
}

// Brings as many awaited bins within reach as fit, and sends as many blocking bins to the back.
pub fn Sorting.swap(edit self, wall: Wall) -> Swap {
  proved require @agrees_with(wall), every bin: Int { @copies_of(bin) <= 1 }
  claim @agrees_with(wall), @has_same_bins_as(old self), @unattended() == (old self).unattended()
  claim result.brought_in.size == result.sent_back.size <= @reach

  var moved = Swap {}
  while moved.brought_in.size < @reach and @first_awaited(wall) is some(awaited) {
    invariant @agrees_with(wall),
      @has_same_bins_as(old self),
      @unattended() == (old self).unattended()

    blocking = @bench.first(:near) else panic("a bin only queues behind others")
    @bench.move(blocking, :queued)
    @bench.move(awaited, :near)
    moved.sent_back.push(blocking)
    moved.brought_in.push(awaited)
  }

  moved
}

// Returns all of the bins that are out of reach, from the front of the queue to the back.
pub fn Sorting.queued(self) -> List<Load> {
  claim result == @queued_loads()

  @bench.in_order(:queued) + @queue.into_list()
}

pub spec fn Sorting.queued_loads(self) -> [Load] {
  claim every load in result {
    every lot in load.lots { lot.quantity >= 1 }
  }

  claim result.size == @containers() - @bench.within_reach
  claim every bin: Int {
    result.count(load => load.bin == bin)
      == @copies_of(bin) - Int(@bench.places.get(bin)?.side == :near)
  }

  claim every which: Selection {
    which.in_loads(result) == @bench.items_on(:queued, which) + which.in_loads(@queue.items())
  }

  @bench.loads(:queued) + @queue.items()
}

// Ends the puts that are due, and returns the bins that were emptied.
pub fn Sorting.finish_puts(edit self, edit wall: Wall, now: Nanos) -> List<Int> {
  proved require @agrees_with(wall), wall.time <= now
  claim if succeeds { @agrees_with(wall) }, wall.time <= now
  claim if succeeds {
    @is_on_time(now) and @unattended() == (old self).unattended()
  }

  claim if succeeds { @containers() + result.size == (old self).containers() }
  claim if succeeds {
    every bin: Int {
      @copies_of(bin) + result.count_of(bin) == (old self).copies_of(bin)
    }
  }

  claim if succeeds {
    every bins: List<Bin> { not (old self).is_listed_in(bins) or @is_listed_in(bins) }
  }

  // What leaves the bins is just what reaches the cubbies.
  claim if succeeds {
    every which: Selection {
      @items(which) + which.in_lots(wall.sorted)
        == (old self).items(which) + which.in_lots(old wall.sorted)
    }
  }

  var emptied = List<Int>()
  while @crew.take_ended(now) is some(task) {
    invariant @agrees_with(wall), wall.time <= now, @unattended() == (old self).unattended()
    invariant every bin: Int {
      @copies_of(bin) + emptied.count_of(bin) == (old self).copies_of(bin)
    }

    invariant every bins: List<Bin> { not (old self).is_listed_in(bins) or @is_listed_in(bins) }
    invariant every which: Selection {
      @items(which) + which.in_lots(wall.sorted)
        == (old self).items(which) + which.in_lots(old wall.sorted)
    }

    Put { bin, lot } = task.job
    wall.put(lot, now)
    if @carry_on(task.worker, bin, edit wall, now) { emptied.push(bin) }
  }

  emptied
}

// Has a sorter go on with the same bin, or else set it down. Returns true if it's empty.
fn Sorting.carry_on(edit self, sorter: Int, bin: Int, edit wall: Wall, now: Nanos) -> Bool {
  proved require @agrees_with(wall), wall.time <= now
  claim if succeeds { @agrees_with(wall) }, wall.time <= now, wall.sorted == old wall.sorted
  claim if succeeds { @unattended() == (old self).unattended() - 1 }
  claim if succeeds { @containers() + Int(result) == (old self).containers() }
  claim if succeeds {
    every which: Selection { @items(which) == (old self).items(which) }
  }

  claim if succeeds {
    every other: Int {
      @copies_of(other) + Int(result and other == bin) == (old self).copies_of(other)
    }
  }

  claim if succeeds {
    every bins: List<Bin> { not (old self).is_listed_in(bins) or @is_listed_in(bins) }
  }

  if @bench.can_sort(bin, wall) {
    @start_put(sorter, bin, edit wall, now)
    return false
  }

  @crew.dismiss(sorter)
  is_emptied = @bench.is_emptied(bin)
  if is_emptied { @bench.remove(bin) } else { @bench.set_down(bin) }
  is_emptied
}

pub fn Sorting.next_end(self) -> Nanos? { @crew.next_end() }

fn Sorting.start_put(edit self, sorter: Int, bin: Int, edit wall: Wall, now: Nanos) {
  proved require @agrees_with(wall), wall.time <= now
  claim if succeeds { @agrees_with(wall) }, wall.time <= now
  claim if (old self).is_on_time(now) { @is_on_time(now) }
  claim if succeeds { @holds_same_as(old self) }
  claim if succeeds { @unattended() == (old self).unattended() - 1 }
  claim if succeeds { @crew.busy_count() == old @crew.busy_count() + 1 }

  lot = @bench.take_next(bin, edit wall, now)
  ends_at = clock.to_nanos(now + i128(lot.quantity) * @sorters[sorter].per_item)
  @crew.assign(sorter, ends_at, Put { bin, lot })
  prove every which: Selection {
    @crew.tasks.items().sum(task => which.in_lot(task.job.lot))
      == (old @crew).tasks.items().sum(task => which.in_lot(task.job.lot)) + which.in_lot(lot)
  }
}
