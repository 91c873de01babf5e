// Sends pickers around the shelves with the bins of each batch.

import ./bins { Bin, is_listed_in, planned, sent_for }
import ./clock { is_by }
import ./containers { Containers }
import ./crew { Crew }
import ./lots { Load, Lot, Selection, Shortage }
import ./routes { cut_into_bins, route_for }
import ./scenario { Nanos, Order, Picker, Point, Scenario }
import ./stock { Stock }

// `stop` is where in the pick list the picker is heading. After the last stop comes the wall.
// `to_visit` is the pick list from there on.
type Trip { load: Load, stop: Int, to_visit: ProofOnly<List<Lot>> }

spec fn Trip.follows(self, bins: [Bin], now: Nanos) -> Bool {
  bins.get(@load.bin) is some(bin)
    and is_by(bin.sent_at, now)
    and 0 <= @stop <= bin.pick_list.size
    and is_listed_in(@load, bins)
    and @to_visit == bin.pick_list[@stop..]
}

const wall_location = Point { x: 0, y: 0 }

pub type Picking {
  pickers: List<Picker>,
  crew: Crew<Trip>,
  pub readonly stock: Stock,
  pub readonly containers: Containers,

  pub readonly bin_capacity: Int,
  pub readonly bins: List<Bin> = [],
  pub readonly next: Int = 0,  // The first of those that no picker has set out with.
}
  claim every picker in @pickers { picker.per_meter >= 0 and picker.per_item >= 0 }
  claim @bin_capacity >= 1, every bin in @bins { bin.fits(@bin_capacity) }
  // No bin is passed over, and each trip follows its own bin's pick list.
  claim 0 <= @next <= @bins.size, @bins.get(@next)?.sent_at is none
  claim every number, bin in @bins {
    if bin.sent_at is none { number >= @next and bin.emptied_at is none }
  }
  claim every task in @crew.tasks.items() { task.job.follows(@bins, task.ends_at) }
  // An item is only short if a picker went for it, and only official after the delay.
  claim every shortage in @stock.shortages {
    any bin in @bins { bin.went_for(shortage, @stock.shortage_delay) }
  }
  // A pick list never changes, a bin is never called back, and most methods leave the totals that
  // are defined below alone.
  claim every method {
    every number, bin in old @bins {
      @bins.get(number) is some(same)
        and same.pick_list == bin.pick_list
        and (bin.sent_at is none or same.sent_at is not none)
    }
  }
  claim every method except [pick, walk] {
    if succeeds {
      every which: Selection { @overlooked(which) == (old self).overlooked(which) }
    }
  }
  claim every method except [finish_walks, pick, walk] {
    if succeeds {
      every which: Selection { @delivered(which) == (old self).delivered(which) }
    }
  }
  claim every method except [finish_walks, pick, walk, recycle, recycle_all] {
    if succeeds {
      every bin: Int { @handed_over(bin) == (old self).handed_over(bin) }
    }
  }
  claim every method except [plan] { @bins.size == old @bins.size }
  claim every method except [plan] {
    every which: Selection { planned(which, @bins) == planned(which, old @bins) }
  }

// How many items the pickers were sent for, and have neither reached, taken nor reported short.
spec fn Picking.overlooked(self, which: Selection) -> Int {
  sent_for(which, @bins)
    - @crew.tasks.items().sum(task => which.in_lots(task.job.to_visit))
    - which.in_lots(@stock.taken)
    - which.in_shortages(@stock.shortages)
}

pub spec fn Picking.overlooks_nothing(self) -> Bool {
  every which: Selection { @overlooked(which) == 0 }
}

// How many items the pickers have brought to the wall.
pub spec fn Picking.delivered(self, which: Selection) -> Int {
  which.in_lots(@stock.taken) - @crew.tasks.items().sum(task => which.in_lots(task.job.load.lots))
}

// This is 1 for a bin that has come back and hasn't been emptied, and 0 for any other number.
pub spec fn Picking.handed_over(self, bin: Int) -> Int {
  is_in_use =
    @bins.get(bin) is some(found) and found.sent_at is not none and found.emptied_at is none
  Int(is_in_use) - @crew.tasks.items().count(task => task.job.load.bin == bin)
}

// How many containers are in use, apart from those that the pickers are carrying.
pub spec fn Picking.containers_at_wall(self) -> Int { @containers.in_use - @crew.busy_count() }

// Says that a trip which had been taken from its picker is under way again.
spec fn Picking.has_taken_on(self, trip: Trip, earlier: Picking) -> Bool {
  @containers_at_wall() == earlier.containers_at_wall() - 1
    and (every bin: Int {
      @handed_over(bin) == earlier.handed_over(bin) - Int(bin == trip.load.bin)
    })
    and every which: Selection {
      @overlooked(which) == earlier.overlooked(which) - which.in_lots(trip.to_visit)
        and @delivered(which) == earlier.delivered(which) - which.in_lots(trip.load.lots)
    }
}

pub spec fn Picking.is_on_time(self, now: Nanos) -> Bool { @crew.is_on_time(now) }

// No picker is out, every shortage is official, and there's no bin to pick or none to pick into.
pub spec fn Picking.is_at_standstill(self) -> Bool {
  @crew.busy_count() == 0
    and @stock.confirmed >= @stock.shortages.size
    and (@next >= @bins.size or @containers.usual_are_in_use())
}

pub fn Picking.new(scenario: Scenario) -> Picking {
  proved require scenario.is_valid()
  claim result.overlooks_nothing()
  claim every bin: Int { result.handed_over(bin) == 0 }
  claim every which: Selection { result.delivered(which) == 0 }

  Picking {
    pickers: scenario.pickers,
    crew: Crew.new(scenario.pickers.size),
    stock: Stock(scenario.shelves, scenario.shortage_delay),
    containers: Containers(scenario.equipment.bins, scenario.supervisor?.spares else 0),
    bin_capacity: scenario.equipment.bin_capacity,
  }
}

// Adds a batch's bins to those that are waiting for a picker.
pub fn Picking.plan(edit self, batch: [Int], orders: [Order]) {
  claim every which: Selection {
    planned(which, @bins) == planned(which, old @bins) + which.in_orders(batch, orders)
  }

  // Two batches never share a bin.
  claim every number, bin in @bins {
    number < old @bins.size or every lot in bin.pick_list { batch.has(lot.order) }
  }

  @bins.append(cut_into_bins(route_for(batch, orders, @stock.shelves), @bin_capacity))
}

pub fn Picking.send_pickers(edit self, now: Nanos) {
  claim if succeeds and @next_arrival() is none and @stock.next_confirmation() is none {
    @is_at_standstill()
  }

  claim if (old self).is_on_time(now) { @is_on_time(now) }
  claim if succeeds { @containers_at_wall() == (old self).containers_at_wall() }

  while @crew.has_idle() and @containers.has_usual_left() and @next < @bins.size {
    @send_picker(@next, now)
  }
}

// Says that no picker is out, and that a container is left if the spares are counted.
pub fn Picking.can_lend(self) -> Bool {
  claim result == (@crew.busy_count() == 0 and not @containers.all_are_in_use())

  @next_arrival() is none and @containers.has_any_left()
}

// Sends the first idle picker out with a bin. Only a loan is out of turn, or takes a spare.
pub fn Picking.send_picker(edit self, bin: Int, now: Nanos) {
  require @bins[bin].sent_at is none
  proved require (bin == @next and not @containers.usual_are_in_use()) or @can_lend()
  claim if (old self).is_on_time(now) { @is_on_time(now) }
  claim if succeeds { @containers_at_wall() == (old self).containers_at_wall() }

  picker = @crew.call()
  @bins[bin].picker = picker
  @bins[bin].sent_at = now
  while @bins.get(@next)?.sent_at is not none { @next += 1 }
  @containers.take_one()
  trip = Trip { load: Load { bin, lots: [] }, stop: 0, to_visit: proof_only(@bins[bin].pick_list) }
  @walk(picker, trip, wall_location, now)
}

// Moves on each picker who has reached a shelf or the wall. Returns the bins that now need sorting.
pub fn Picking.finish_walks(edit self, now: Nanos) -> List<Load> {
  proved require every bin: Int { @handed_over(bin) >= 0 }
  claim if succeeds {
    every load in result { not load.lots.is_empty() and is_listed_in(load, @bins) }
  }

  claim if succeeds {
    every bin: Int {
      @handed_over(bin) == (old self).handed_over(bin) + result.count(load => load.bin == bin)
    }
  }

  claim if succeeds {
    @containers_at_wall() == (old self).containers_at_wall() + result.size
  }

  claim @stock.shortages[..@stock.confirmed] == old @stock.shortages[..old @stock.confirmed]
  claim if succeeds { @is_on_time(now) }
  claim if succeeds {
    every which: Selection {
      @delivered(which) == (old self).delivered(which) + which.in_loads(result)
    }
  }

  // The delay starts when the picker finds the shelf empty.
  claim (old @stock.shortages).is_prefix_of(@stock.shortages)
  claim every found in @stock.shortages[old @stock.shortages.size..] {
    found.official_at == now + @stock.shortage_delay
  }

  var delivered = List<Load>()
  while @crew.take_ended(now) is some(task) {
    invariant every load in delivered { not load.lots.is_empty() and is_listed_in(load, @bins) }
    invariant every number: Int {
      @handed_over(number)
        == (old self).handed_over(number) + delivered.count(load => load.bin == number)
    }

    invariant every which: Selection { @overlooked(which) == (old self).overlooked(which) }
    invariant every which: Selection {
      @delivered(which) == (old self).delivered(which) + which.in_loads(delivered)
    }

    prove every which: Selection {
      @overlooked(which) == (old self).overlooked(which) + which.in_lots(task.job.to_visit)
    }

    prove every which: Selection {
      @delivered(which)
        == (old self).delivered(which)
          + which.in_loads(delivered)
          + which.in_lots(task.job.load.lots)
    }

    bin = task.job.load.bin
    if task.job.stop < @bins[bin].pick_list.size {
      @pick(task.worker, task.job, now)
      continue
    }

    @end_trip(task.worker, bin, now)
    if task.job.load.lots.is_empty() { @recycle(bin, now) } else { delivered.push(task.job.load) }
  }

  delivered
}

fn Picking.end_trip(edit self, picker: Int, bin: Int, now: Nanos) {
  @crew.dismiss(picker)
  @bins[bin].returned_at = now
}

fn Picking.pick(edit self, picker: Int, take trip: Trip, now: Nanos) {
  proved require trip.follows(@bins, now)
  claim if succeeds { @has_taken_on(trip, old self) }

  wanted = @bins[trip.load.bin].pick_list[trip.stop]
  found = @stock.pick(wanted, now)
  if found > 0 { trip.load.lots.push(Lot { ..wanted, quantity: found }) }

  trip.stop += 1
  trip.to_visit = proof_only(trip.to_visit[1..])
  leaves_at = clock.to_nanos(now + i128(found) * @pickers[picker].per_item)
  @walk(picker, trip, @stock.shelves[wanted.shelf].location, leaves_at)
}

fn Picking.walk(edit self, picker: Int, take trip: Trip, from: Point, leaves_at: Nanos) {
  proved require trip.follows(@bins, leaves_at)
  claim if succeeds { @has_taken_on(trip, old self) }

  next = @bins[trip.load.bin].pick_list.get(trip.stop)
  to = if next is some(lot) { @stock.shelves[lot.shelf].location } else { wall_location }
  meters = (Int(to.x) - from.x).abs() + (Int(to.y) - from.y).abs()
  @crew.assign(picker, clock.to_nanos(leaves_at + i128(meters) * @pickers[picker].per_meter), trip)
}

pub fn Picking.recycle_all(edit self, bins: [Int], now: Nanos) {
  proved require every bin: Int { bins.count_of(bin) <= @handed_over(bin) }
  claim every bin: Int {
    @handed_over(bin) == (old self).handed_over(bin) - bins.count_of(bin)
  }

  claim @containers_at_wall() == (old self).containers_at_wall() - bins.size

  for bin in bins { @recycle(bin, now) }
}

// Makes an emptied bin's container available to the pickers again.
pub fn Picking.recycle(edit self, bin: Int, now: Nanos) {
  proved require @handed_over(bin) > 0
  claim every other: Int {
    @handed_over(other) == (old self).handed_over(other) - Int(other == bin)
  }

  @bins[bin].emptied_at = now
  @containers.give_back()
}

// Once the pickers are back, each shelf is short by exactly what they wanted beyond its stock.
pub proof fn shortages_match_stock(picking: Picking) {
  require picking.overlooks_nothing(), picking.is_at_standstill()
  claim every shelf, stocked in picking.stock.stocked {
    Selection { shelf }.in_shortages(picking.stock.shortages)
      == max(sent_for(Selection { shelf }, picking.bins) - stocked.stock, 0)
  }
}

pub fn Picking.confirm_shortage(edit self, now: Nanos) -> Shortage? { @stock.confirm_shortage(now) }

pub fn Picking.next_arrival(self) -> Nanos? { @crew.next_end() }
