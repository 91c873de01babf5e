// Splits each batch into bins, and sends pickers around the shelves with them.

import ./clock
import ./crew { Crew }
import ./lots { Load, Lot, Shortage }
import ./scenario { Nanos, Order, Picker, Point, Scenario, Shelf }

// One load for a picker. Bins are numbered as they're planned, so a container that's used again
// gets a new number.
pub data Bin {
  pick_list: List<Lot>,
  picker: Int? = none,
  sent_at: Nanos? = none,
  returned_at: Nanos? = none,
  emptied_at: Nanos? = none,
}

// `stop` is where in the pick list the picker is heading. After the last stop comes the wall.
type Trip { load: Load, stop: Int }

const wall_location = Point { x: 0, y: 0 }

pub type Picking {
  pickers: List<Picker>,
  bin_capacity: Int,
  shortage_delay: Nanos,

  shelves: List<Shelf>,  // With the stock that's left.
  crew: Crew<Trip>,

  pub readonly bins: List<Bin> = [],
  pub readonly sent: Int = 0,  // How many of those a picker has set out with.
  pub readonly empty_bins: Int,

  pub readonly shortages: List<Shortage> = [],
  pub readonly confirmed: Size = 0,  // How many of those are official.
}
  claim every picker in @pickers { picker.per_meter >= 0 }
  claim @empty_bins >= 0
  claim @confirmed <= @shortages.size

// The containers that are empty, or that a picker is carrying.
pub spec fn Picking.containers(self) -> Int { @empty_bins + @crew.busy_count() }

pub spec fn Picking.is_on_time(self, now: Nanos) -> Bool { @crew.is_on_time(now) }

// No picker is out, every shortage is official, and there's no bin to pick or none to pick into.
pub spec fn Picking.is_at_standstill(self) -> Bool {
  @crew.busy_count() == 0
    and @confirmed >= @shortages.size
    and (@sent >= @bins.size or @empty_bins <= 0)
}

pub fn Picking.new(scenario: Scenario) -> Picking {
  proved require scenario.is_valid()

  Picking {
    pickers: scenario.pickers,
    bin_capacity: scenario.equipment.bin_capacity,
    shortage_delay: scenario.shortage_delay,
    shelves: scenario.shelves,
    crew: Crew.new(scenario.pickers.size),
    empty_bins: scenario.equipment.bins,
  }
}

// Sorts a batch's items by location, and cuts that route into bins. This saves walking, and it's
// also what scatters an order over several bins.
pub fn Picking.plan(edit self, batch: [Int], orders: [Order]) {
  var route = List<Lot>()
  for order in batch {
    for line in orders[order].lines {
      route.push(Lot { order, shelf: line.shelf, quantity: line.quantity })
    }
  }

  route.sort_by(lot => (@shelves[lot.shelf].location.x, @shelves[lot.shelf].location.y, lot.shelf))

  var room = 0
  for lot in route {
    var left = lot.quantity
    while left > 0 {
      if room == 0 {
        @bins.push(Bin { pick_list: [] })
        room = @bin_capacity
      }

      quantity = min(left, room)
      @bins[@bins.size - 1].pick_list.push(Lot { ..lot, quantity })
      left -= quantity
      room -= quantity
    }
  }
}

pub fn Picking.send_pickers(edit self, now: Nanos) {
  claim if succeeds and @next_arrival() is none and @next_confirmation() is none {
    @is_at_standstill()
  }

  claim if (old self).is_on_time(now) { @is_on_time(now) }
  claim if succeeds { @containers() == (old self).containers() }

  while @crew.has_idle() and @empty_bins > 0 and @sent < @bins.size {
    picker = @crew.call()
    @bins[@sent].picker = picker
    @bins[@sent].sent_at = now
    @walk(picker, Trip { load: Load { bin: @sent, lots: [] }, stop: 0 }, wall_location, now)
    @sent += 1
    @empty_bins -= 1
  }
}

// Moves on each picker who has reached a shelf or the wall. Returns the bins that now need sorting.
pub fn Picking.finish_walks(edit self, now: Nanos) -> List<Load> {
  claim if succeeds { @containers() + result.size == (old self).containers() }
  claim @shortages[..@confirmed] == old @shortages[..old @confirmed]
  claim if succeeds { @is_on_time(now) }

  var delivered = List<Load>()
  while @crew.take_ended(now) is some(task) {
    bin = task.job.load.bin
    if task.job.stop < @bins[bin].pick_list.size {
      @pick(task.worker, task.job, now)
      continue
    }

    @crew.dismiss(task.worker)
    @bins[bin].returned_at = now
    if task.job.load.lots.is_empty() { @recycle(bin, now) } else { delivered.push(task.job.load) }
  }

  delivered
}

fn Picking.pick(edit self, picker: Int, take trip: Trip, now: Nanos) {
  wanted = @bins[trip.load.bin].pick_list[trip.stop]
  found = min(wanted.quantity, @shelves[wanted.shelf].stock)
  @shelves[wanted.shelf].stock -= found
  if found > 0 { trip.load.lots.push(Lot { ..wanted, quantity: found }) }
  if found < wanted.quantity {
    lot = Lot { ..wanted, quantity: wanted.quantity - found }
    @shortages.push(Shortage { lot, official_at: clock.to_nanos(i128(now) + @shortage_delay) })
  }

  trip.stop += 1
  leaves_at = clock.to_nanos(now + i128(found) * @pickers[picker].per_item)
  @walk(picker, trip, @shelves[wanted.shelf].location, leaves_at)
}

fn Picking.walk(edit self, picker: Int, take trip: Trip, from: Point, leaves_at: Nanos) {
  next = @bins[trip.load.bin].pick_list.get(trip.stop)
  to = if next is some(lot) { @shelves[lot.shelf].location } else { wall_location }
  meters = (Int(to.x) - from.x).abs() + (Int(to.y) - from.y).abs()
  @crew.assign(picker, clock.to_nanos(leaves_at + i128(meters) * @pickers[picker].per_meter), trip)
}

pub fn Picking.recycle_all(edit self, bins: [Int], now: Nanos) {
  claim @containers() == (old self).containers() + bins.size

  for bin in bins { @recycle(bin, now) }
}

// Makes an emptied bin's container available to the pickers again.
pub fn Picking.recycle(edit self, bin: Int, now: Nanos) {
  @bins[bin].emptied_at = now
  @empty_bins += 1
}

// Returns a shortage that has just become official. They all have the same delay, so they become
// official in the order that they were found.
pub fn Picking.confirm_shortage(edit self, now: Nanos) -> Shortage? {
  shortage = try @shortages.get(@confirmed)
  if shortage.official_at > now { return none }
  @confirmed += 1
  shortage
}

pub fn Picking.next_arrival(self) -> Nanos? { @crew.next_end() }

pub fn Picking.next_confirmation(self) -> Nanos? { @shortages.get(@confirmed)?.official_at }

// Returns the bins that no picker has set out with, and what's meant to go in them.
pub fn Picking.unpicked(self) -> List<Load> {
  List.filled_by(@bins.size - @sent, i => Load { bin: @sent + i, lots: @bins[@sent + i].pick_list })
}
