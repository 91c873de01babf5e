// Has sorters move items from the bins that are within reach into cubbies.

import ./clock
import ./crew { Crew }
import ./lineup { Lineup }
import ./lots { Lot, Selection }
import ./scenario { Nanos, Sorter }
import ./wall { Wall }

// A sorter holds a bin while putting away one lot that came out of it.
type Put { bin: Int, lot: Lot }

pub type Sorting { sorters: List<Sorter>, crew: Crew<Put> }
  claim every sorter in @sorters { sorter.per_item >= 0 }

// How many items are in the bins at the wall, or on their way from one to a cubby.
pub spec fn Sorting.items(self, lineup: Lineup, which: Selection) -> Int {
  lineup.items(which) + @crew.tasks.items().sum(task => which.in_lot(task.job.lot))
}

// The lineup knows which orders have a cubby, and a cubby is only reserved for an item that's
// coming.
pub spec fn Sorting.agrees_with(self, lineup: Lineup, wall: Wall) -> Bool {
  lineup.is_up_to_date(wall) and every order, progress in wall.orders {
    progress.stay is none
      or progress.present > 0
      or any task in @crew.tasks.items() { task.job.lot.order == order }
  }
}

// How many bins have been picked up by a sorter who has no task. It's 0 between calls.
pub spec fn Sorting.unattended(self, lineup: Lineup) -> Int { lineup.held() - @crew.busy_count() }

pub spec fn Sorting.is_on_time(self, now: Nanos) -> Bool { @crew.is_on_time(now) }

// No sorter is working, the queue can't move up, and nothing within reach has anywhere to go.
pub spec fn Sorting.is_at_standstill(self, lineup: Lineup, wall: Wall) -> Bool {
  @crew.busy_count() == 0 and lineup.cannot_move_up() and lineup.is_stuck(wall)
}

pub fn Sorting.new(sorters: [Sorter]) -> Sorting {
  proved require every sorter in sorters { sorter.per_item >= 0 }

  Sorting { sorters, crew: Crew.new(sorters.size) }
}

// Moves the queue up, and gives each idle sorter the first bin that has something for the wall.
pub fn Sorting.start_puts(edit self, edit lineup: Lineup, edit wall: Wall, now: Nanos) {
  proved require @agrees_with(lineup, wall), wall.time <= now
  proved require @unattended(lineup) == 0, lineup.has_each_bin_once()
  claim if succeeds { @agrees_with(lineup, wall) }, wall.time <= now
  claim if succeeds { @unattended(lineup) == 0 }
  claim if succeeds and @next_end() is none { @is_at_standstill(lineup, wall) }
  claim if succeeds { lineup.has_same_numbers_as(old lineup) }
  claim if succeeds {
    every which: Selection { @items(lineup, which) == (old self).items(old lineup, which) }
  }

  claim if (old self).is_on_time(now) { @is_on_time(now) }

  lineup.move_up(wall)
  while @crew.has_idle() and lineup.pick_up(wall) is some(bin) {
    invariant lineup.has_same_numbers_as(old lineup), @unattended(lineup) == 0

    @start_put(@crew.call(), bin, edit lineup, edit wall, now)
  }
}

// Ends the puts that are due, and returns the bins that were emptied.
pub fn Sorting.finish_puts(
  edit self,
  edit lineup: Lineup,
  edit wall: Wall,
  now: Nanos,
) -> List<Int> {
  proved require @agrees_with(lineup, wall), wall.time <= now
  claim if succeeds { @agrees_with(lineup, wall) }, wall.time <= now
  claim if succeeds {
    @is_on_time(now) and @unattended(lineup) == (old self).unattended(old lineup)
  }

  claim if succeeds {
    lineup.containers() + result.size == (old lineup).containers()
  }

  claim if succeeds {
    every bin: Int {
      lineup.copies_of(bin) + result.count_of(bin) == (old lineup).copies_of(bin)
    }
  }

  claim if succeeds { lineup.stays_listed(old lineup) }

  // What leaves the bins is just what reaches the cubbies.
  claim if succeeds {
    every which: Selection {
      @items(lineup, which) + which.in_lots(wall.sorted)
        == (old self).items(old lineup, which) + which.in_lots(old wall.sorted)
    }
  }

  var emptied = List<Int>()
  while @crew.take_ended(now) is some(task) {
    invariant @agrees_with(lineup, wall), wall.time <= now, lineup.stays_listed(old lineup)
    invariant @unattended(lineup) == (old self).unattended(old lineup)
    invariant every bin: Int {
      lineup.copies_of(bin) + emptied.count_of(bin) == (old lineup).copies_of(bin)
    }

    invariant every which: Selection {
      @items(lineup, which) + which.in_lots(wall.sorted)
        == (old self).items(old lineup, which) + which.in_lots(old wall.sorted)
    }

    Put { bin, lot } = task.job
    wall.put(lot, now)
    if @carry_on(task.worker, bin, edit lineup, edit wall, now) { emptied.push(bin) }
  }

  emptied
}

// Has a sorter go on with the same bin, or else set it down. Returns true if it's empty.
fn Sorting.carry_on(
  edit self,
  sorter: Int,
  bin: Int,
  edit lineup: Lineup,
  edit wall: Wall,
  now: Nanos,
) -> Bool {
  proved require @agrees_with(lineup, wall), wall.time <= now
  claim if succeeds { @agrees_with(lineup, wall) }, wall.time <= now, wall.sorted == old wall.sorted
  claim if succeeds { @unattended(lineup) == (old self).unattended(old lineup) - 1 }
  claim if succeeds {
    lineup.containers() + Int(result) == (old lineup).containers()
  }

  claim if succeeds {
    every which: Selection { @items(lineup, which) == (old self).items(old lineup, which) }
  }

  claim if succeeds {
    every other: Int {
      lineup.copies_of(other) + Int(result and other == bin) == (old lineup).copies_of(other)
    }
  }

  claim if succeeds { lineup.stays_listed(old lineup) }

  if lineup.can_sort(bin, wall) {
    @start_put(sorter, bin, edit lineup, edit wall, now)
    return false
  }

  @crew.dismiss(sorter)
  is_emptied = lineup.is_emptied(bin)
  if is_emptied { lineup.remove(bin) } else { lineup.set_down(bin) }
  is_emptied
}

pub fn Sorting.next_end(self) -> Nanos? { @crew.next_end() }

fn Sorting.start_put(
  edit self,
  sorter: Int,
  bin: Int,
  edit lineup: Lineup,
  edit wall: Wall,
  now: Nanos,
) {
  proved require @agrees_with(lineup, wall), wall.time <= now
  claim if succeeds { @agrees_with(lineup, wall) }, wall.time <= now
  claim if (old self).is_on_time(now) { @is_on_time(now) }
  claim if succeeds { lineup.has_same_numbers_as(old lineup) }
  claim if succeeds {
    every which: Selection { @items(lineup, which) == (old self).items(old lineup, which) }
  }

  claim if succeeds { @unattended(lineup) == (old self).unattended(old lineup) - 1 }
  claim if succeeds { @crew.busy_count() == old @crew.busy_count() + 1 }

  lot = lineup.take_next(bin, edit wall, now)
  ends_at = clock.to_nanos(now + i128(lot.quantity) * @sorters[sorter].per_item)
  @crew.assign(sorter, ends_at, Put { bin, lot })
  prove every which: Selection {
    @crew.tasks.items().sum(task => which.in_lot(task.job.lot))
      == (old @crew).tasks.items().sum(task => which.in_lot(task.job.lot)) + which.in_lot(lot)
  }
}
