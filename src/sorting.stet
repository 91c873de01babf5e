// Queues the bins at the wall, and has sorters move their items into cubbies.

import ./bench { Bench }
import ./clock
import ./crew { Crew }
import ./lots { Load, Lot, Selection }
import ./picking { Bin, is_listed_in }
import ./scenario { Nanos, Sorter }
import ./wall { Wall }

// A sorter holds a bin while putting away one lot that came out of it.
type Put { load: Load, lot: Lot }

// A bin keeps its place within reach until it's empty. It's either on the bench or with a sorter.
pub type Sorting {
  sorters: List<Sorter>,
  pub readonly reach: Int,
  crew: Crew<Put>,
  pub readonly bench: Bench = Bench(),
  pub readonly queue: Deque<Load> = Deque(),  // These are out of reach.
}
  claim every sorter in @sorters { sorter.per_item >= 0 }
  claim @bench.loads.size + @crew.busy_count() <= @reach
  // An empty bin never waits, so it can't be what blocks the others.
  claim every load in @queue { not load.lots.is_empty() }
  claim every _, load in @bench.loads { not load.lots.is_empty() }

// The containers that are queued, on the bench or with a sorter.
pub spec fn Sorting.containers(self) -> Int { @queue.size + @bench.loads.size + @crew.busy_count() }

// How many items are in those containers, or on their way from one to a cubby.
pub spec fn Sorting.items(self, which: Selection) -> Int {
  which.in_loads(@queue.items())
    + @bench.items(which)
    + @crew.tasks.items().sum(task => task.job.items(which))
}

spec fn Put.items(self, which: Selection) -> Int { which.in_lots(@load.lots) + which.in_lot(@lot) }

// How many of those containers have this bin's number.
pub spec fn Sorting.copies_of(self, bin: Int) -> Int {
  @queue.items().count(load => load.bin == bin)
    + @bench.copies_of(bin)
    + @crew.tasks.items().count(task => task.job.load.bin == bin)
}

pub spec fn Sorting.is_listed_in(self, bins: [Bin]) -> Bool {
  (every load in @queue { is_listed_in(load, bins) })
    and (every _, load in @bench.loads { is_listed_in(load, bins) })
    and every task in @crew.tasks.items() { is_listed_in(task.job.load, bins) }
}

// Says that bins have only changed places.
pub spec fn Sorting.holds_same_as(self, earlier: Sorting) -> Bool {
  @containers() == earlier.containers()
    and (every which: Selection { @items(which) == earlier.items(which) })
    and (every bin: Int { @copies_of(bin) == earlier.copies_of(bin) })
    and every bins: List<Bin> { not earlier.is_listed_in(bins) or @is_listed_in(bins) }
}

// Says that this load has been added to what there was.
spec fn Sorting.has_gained(self, load: Load, earlier: Sorting) -> Bool {
  @containers() == earlier.containers() + 1
    and (every which: Selection {
      @items(which) == earlier.items(which) + which.in_lots(load.lots)
    })
    and (every bin: Int {
      @copies_of(bin) == earlier.copies_of(bin) + Int(bin == load.bin)
    })
    and every bins: List<Bin> {
      if earlier.is_listed_in(bins) and is_listed_in(load, bins) { @is_listed_in(bins) }
    }
}

// The bench knows which orders have a cubby, and a cubby is only reserved for an item that's
// coming.
pub spec fn Sorting.agrees_with(self, wall: Wall) -> Bool {
  @bench.is_up_to_date(wall) and every order, progress in wall.orders {
    progress.stay is none
      or progress.present > 0
      or any task in @crew.tasks.items() { task.job.lot.order == order }
  }
}

pub spec fn Sorting.is_on_time(self, now: Nanos) -> Bool { @crew.is_on_time(now) }

// No sorter is working, the queue can't move up, and nothing within reach has anywhere to go.
pub spec fn Sorting.is_at_standstill(self, wall: Wall) -> Bool {
  @crew.busy_count() == 0
    and (@queue.is_empty() or @bench.loads.size >= @reach)
    and @bench.is_stuck(wall)
}

pub fn Sorting.new(sorters: [Sorter], reach: Int) -> Sorting {
  proved require reach >= 1, every sorter in sorters { sorter.per_item >= 0 }

  Sorting { sorters, reach, crew: Crew.new(sorters.size) }
}

pub fn Sorting.enqueue(edit self, take loads: List<Load>) {
  proved require every load in loads { not load.lots.is_empty() }
  claim @containers() == (old self).containers() + loads.size
  claim @queue.items() == old @queue.items() + loads

  for load in take loads { @queue.push_back(load) }
}

// Moves the queue up, and gives each idle sorter the first bin that has something for the wall.
pub fn Sorting.start_puts(edit self, edit wall: Wall, now: Nanos) {
  proved require @agrees_with(wall), wall.time <= now
  claim if succeeds { @agrees_with(wall) }, wall.time <= now
  claim if succeeds and @next_end() is none { @is_at_standstill(wall) }
  claim if succeeds { @holds_same_as(old self) }
  claim if (old self).is_on_time(now) { @is_on_time(now) }

  while @bench.loads.size + @crew.busy_count() < @reach and @queue.pop_front() is some(load) {
    invariant @holds_same_as(old self)

    @bench.set_down(load, wall)
  }

  while @crew.has_idle() and @bench.pick_up(wall) is some(load) {
    invariant @crew.busy_count() > 0 or @queue.is_empty() or @bench.loads.size >= @reach
    invariant @bench.loads.size + @crew.busy_count() <= @reach
    invariant @holds_same_as(old self)
    invariant if (old self).is_on_time(now) { @is_on_time(now) }

    @start_put(@crew.call(), load, edit wall, now)
  }
}

// Ends the puts that are due, and returns the bins that were emptied.
pub fn Sorting.finish_puts(edit self, edit wall: Wall, now: Nanos) -> List<Int> {
  proved require @agrees_with(wall), wall.time <= now
  claim if succeeds { @agrees_with(wall) }, wall.time <= now
  claim if succeeds { @is_on_time(now) }
  claim if succeeds { @containers() + result.size == (old self).containers() }
  claim if succeeds {
    every bin: Int {
      @copies_of(bin) + result.count_of(bin) == (old self).copies_of(bin)
    }
  }

  claim if succeeds {
    every bins: List<Bin> { not (old self).is_listed_in(bins) or @is_listed_in(bins) }
  }

  // What leaves the bins is just what reaches the cubbies.
  claim if succeeds {
    every which: Selection {
      @items(which) + which.in_lots(wall.sorted)
        == (old self).items(which) + which.in_lots(old wall.sorted)
    }
  }

  var emptied = List<Int>()
  while @crew.take_ended(now) is some(task) {
    invariant @agrees_with(wall), wall.time <= now
    invariant every bin: Int {
      @copies_of(bin) + emptied.count_of(bin) == (old self).copies_of(bin)
    }

    invariant every bins: List<Bin> { not (old self).is_listed_in(bins) or @is_listed_in(bins) }
    invariant every which: Selection {
      @items(which) + which.in_lots(wall.sorted)
        == (old self).items(which) + which.in_lots(old wall.sorted)
    }

    sorter = task.worker
    Put { load, lot } = take task.job
    prove every bin: Int {
      @copies_of(bin) + emptied.count_of(bin) + Int(bin == load.bin) == (old self).copies_of(bin)
    }

    wall.put(lot, now)
    if @carry_on(sorter, load, edit wall, now) is some(bin) { emptied.push(bin) }
  }

  emptied
}

// Has a sorter go on with the same bin, or else set it down. Returns its number if it's empty.
fn Sorting.carry_on(edit self, sorter: Int, take load: Load, edit wall: Wall, now: Nanos) -> Int? {
  proved require @agrees_with(wall), wall.time <= now
  proved require @bench.loads.size + @crew.busy_count() < @reach
  claim if succeeds { @agrees_with(wall) }, wall.time <= now, wall.sorted == old wall.sorted
  claim if succeeds and result is none { @has_gained(load, old self) }
  claim if succeeds and result is some(bin) {
    bin == load.bin and load.lots.is_empty() and @holds_same_as(old self)
  }

  if first_accepted(load, wall) is not none {
    @start_put(sorter, load, edit wall, now)
    return none
  }

  @crew.dismiss(sorter)
  if load.lots.is_empty() { return load.bin }
  @bench.set_down(load, wall)
  none
}

pub fn Sorting.next_end(self) -> Nanos? { @crew.next_end() }

fn Sorting.start_put(edit self, sorter: Int, take load: Load, edit wall: Wall, now: Nanos) {
  proved require @agrees_with(wall), wall.time <= now
  proved require @bench.loads.size + @crew.busy_count() < @reach
  claim if succeeds { @agrees_with(wall) }, wall.time <= now
  claim if (old self).is_on_time(now) { @is_on_time(now) }
  claim if succeeds { @crew.busy_count() == old @crew.busy_count() + 1 }
  claim identical(@queue, old @queue), identical(@bench.loads, old @bench.loads)
  claim if succeeds { @has_gained(load, old self) }

  at = first_accepted(load, wall) else panic("a sorter only holds a bin that has something to put")
  lot = load.lots.remove(at)
  wall.reserve(lot.order, now)
  @bench.wake(lot.order)
  ends_at = clock.to_nanos(now + i128(lot.quantity) * @sorters[sorter].per_item)
  @crew.assign(sorter, ends_at, Put { load, lot })
}

fn first_accepted(load: Load, wall: Wall) -> Int? {
  load.lots.find_where(lot => wall.accepts(lot.order))
}
