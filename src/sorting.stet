// Queues the bins at the wall, and has sorters move their items into cubbies.

import ./clock
import ./crew { Crew }
import ./picking { Load }
import ./scenario { Nanos, Sorter }
import ./wall { Lot, Wall }

// A sorter holds a bin while putting away one lot that came out of it.
type Put { load: Load, lot: Lot }

// A bin keeps its place within reach until it's empty. It's either on the bench or with a sorter.
pub type Sorting {
  sorters: List<Sorter>,
  pub readonly reach: Int,
  crew: Crew<Put>,
  pub readonly bench: List<Load> = [],        // In the order that they were set down.
  pub readonly queue: Deque<Load> = Deque(),  // These are out of reach.
}

pub fn Sorting.new(sorters: [Sorter], reach: Int) -> Sorting {
  Sorting { sorters, reach, crew: Crew.new(sorters.size) }
}

pub fn Sorting.enqueue(edit self, take load: Load) { @queue.push_back(load) }

// Moves the queue up, and gives each idle sorter the first bin that has something for the wall.
pub fn Sorting.start_puts(edit self, edit wall: Wall, now: Nanos) {
  while @bench.size + @crew.busy_count() < @reach and @queue.pop_front() is some(load) {
    @bench.push(load)
  }

  var at = 0
  while at < @bench.size and @crew.has_idle() {
    if first_accepted(@bench[at], wall) is some(lot_index) {
      @start_put(@crew.call(), @bench.remove(at), lot_index, edit wall, now)
    } else {
      at += 1
    }
  }
}

// Each sorter who has finished a put carries on with the same bin, or else sets it down. Returns
// the bins that were emptied.
pub fn Sorting.finish_puts(edit self, edit wall: Wall, now: Nanos) -> List<Int> {
  var emptied = List<Int>()
  while @crew.take_ended(now) is some(task) {
    sorter = task.worker
    Put { load, lot } = take task.job
    wall.put(lot, now)

    if first_accepted(load, wall) is some(lot_index) {
      @start_put(sorter, load, lot_index, edit wall, now)
    } else {
      @crew.dismiss(sorter)
      if load.lots.is_empty() { emptied.push(load.bin) } else { @bench.push(load) }
    }
  }

  emptied
}

pub fn Sorting.next_end(self) -> Nanos? { @crew.next_end() }

fn Sorting.start_put(
  edit self,
  sorter: Int,
  take load: Load,
  lot_index: Int,
  edit wall: Wall,
  now: Nanos,
) {
  lot = load.lots.remove(lot_index)
  wall.reserve(lot.order, now)
  ends_at = clock.to_nanos(now + i128(lot.quantity) * @sorters[sorter].per_item)
  @crew.assign(sorter, ends_at, Put { load, lot })
}

fn first_accepted(load: Load, wall: Wall) -> Int? {
  load.lots.find_where(lot => wall.accepts(lot.order))
}
