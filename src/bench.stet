// The bins that are within reach. There may be thousands, each with thousands of lots, so a lot
// that has no cubby isn't looked at again until its order gets one, or it's first in its bin.

import ./lots { Load, Lot, Selection }
import ./picking { Bin, are_listed_in }
import ./scenario { Nanos }
import ./tray { Tray }
import ./wall { Wall }

// A bin gets the next ticket each time that it's set down, and the lowest ticket goes first.
pub type Ticket = Int

// The ticket is none while a sorter holds the bin.
pub data Place { tray: Tray, ticket: Ticket? = none }

type Turn { ticket: Ticket, bin: Int }
type Slot { bin: Int, at: Int }

pub type Bench {
  pub readonly places: Map<Int, Place> = Map(),  // By bin.
  next_ticket: Ticket = 0,
  waiting_on: Map<Int, List<Slot>> = Map(),  // The lots of each order that has no cubby.

  // These two may also have the turns of bins that have since been picked up.
  line: Deque<Turn> = Deque(),    // The bins that have been set down.
  workable: Heap<Turn> = Heap(),  // Those with a lot whose order has a cubby.
}
  // No bin is left out of the index, and an empty one never waits.
  claim every bin, place in @places {
    if place.ticket is some(ticket) {
      not place.tray.lots().is_empty()
        and @line.has(Turn { ticket, bin })
        and (place.tray.reserved.is_empty() or @workable.items().has(Turn { ticket, bin }))
    }
  }
  // Nor is any lot.
  claim every bin, place in @places { is_indexed(place.tray, bin, @waiting_on) }

spec fn is_indexed(tray: Tray, bin: Int, waiting_on: Map<Int, List<Slot>>) -> Bool {
  every at, slot in tray.slots {
    if slot is some(lot) {
      tray.reserved.items().has(at) or is_listed(waiting_on, lot.order, Slot { bin, at })
    }
  }
}

spec fn is_listed(waiting_on: Map<Int, List<Slot>>, order: Int, slot: Slot) -> Bool {
  waiting_on.get(order) is some(slots) and slots.has(slot)
}

// Says that the bench knows which orders have a cubby.
pub spec fn Bench.is_up_to_date(self, wall: Wall) -> Bool {
  every order, _ in @waiting_on { wall.orders.get(order)?.stay is none }
}

// Every bin has something in it, and none of that has anywhere to go.
pub spec fn Bench.is_stuck(self, wall: Wall) -> Bool {
  every _, place in @places {
    not place.tray.lots().is_empty()
      and every lot in place.tray.lots() { wall.shuts_out(lot.order) }
  }
}

pub spec fn Bench.items(self, which: Selection) -> Int {
  @places.entry_list().sum(entry => which.in_lots(entry.value.tray.lots()))
}

pub spec fn Bench.is_listed_in(self, bins: [Bin]) -> Bool {
  every bin, place in @places { are_listed_in(bin, place.tray.lots(), bins) }
}

// How many bins the sorters are holding.
pub spec fn Bench.held(self) -> Int {
  @places.entry_list().count(entry => entry.value.ticket is none)
}

// Says that the same bins are here, with the same lots in them.
pub spec fn Bench.holds_same_as(self, earlier: Bench) -> Bool {
  @places.size == earlier.places.size
    and (every bin: Int {
      @places.get(bin)?.tray.slots == earlier.places.get(bin)?.tray.slots
    })
    and every which: Selection { @items(which) == earlier.items(which) }
}

pub fn Bench.new() -> Bench { Bench {} }

// Sets down a bin that has just come within reach.
pub fn Bench.admit(edit self, load: Load, wall: Wall) {
  proved require @is_up_to_date(wall), not @places.has(load.bin)
  claim @is_up_to_date(wall), @held() == (old self).held()
  claim @places.size == old @places.size + 1
  claim every bin: Int {
    @places.has(bin) == ((old @places).has(bin) or bin == load.bin)
  }

  claim every which: Selection {
    @items(which) == (old self).items(which) + which.in_lots(load.lots)
  }

  claim every bins: List<Bin> {
    if (old self).is_listed_in(bins) and are_listed_in(load.bin, load.lots, bins) {
      @is_listed_in(bins)
    }
  }

  var tray = Tray(load.lots)
  for at, lot in load.lots {
    invariant tray.slots == load.lots.map(picked => some(picked))
    invariant every order, _ in @waiting_on { wall.orders.get(order)?.stay is none }
    invariant every done in 0..at {
      tray.reserved.items().has(done)
        or is_listed(@waiting_on, load.lots[done].order, Slot { bin: load.bin, at: done })
    }

    invariant every order: Int, slot: Slot {
      if is_listed(old @waiting_on, order, slot) { is_listed(@waiting_on, order, slot) }
    }

    if wall.has_had_cubby(lot.order) {
      tray.mark_reserved(at)
    } else {
      @waiting_on.get_or_insert(lot.order, []).push(Slot { bin: load.bin, at })
    }
  }

  @places[load.bin] = Place { tray }
  @set_down(load.bin)
}

// Puts a bin that a sorter was holding behind the others.
pub fn Bench.set_down(edit self, bin: Int) {
  require @places[bin].ticket is none and not @is_emptied(bin)
  claim @holds_same_as(old self), @held() == (old self).held() - 1

  turn = Turn { ticket: @next_ticket, bin }
  @next_ticket += 1
  @places[bin].ticket = turn.ticket
  @line.push_back(turn)
  if not @places[bin].tray.reserved.is_empty() { @workable.push(turn, is_earlier) }
}

// Takes away a bin that a sorter has emptied, which frees its place.
pub fn Bench.remove(edit self, bin: Int) {
  require @places[bin].ticket is none and @is_emptied(bin)
  claim @held() == (old self).held() - 1
  claim every which: Selection { @items(which) == (old self).items(which) }

  @places.swap_remove(bin)
}

pub fn Bench.is_emptied(self, bin: Int) -> Bool { @places[bin].tray.is_empty() }

pub fn Bench.can_sort(self, bin: Int, wall: Wall) -> Bool {
  @places[bin].tray.can_sort(wall.has_free_cubby())
}

// Gives a sorter the first bin that has an item that the wall accepts.
pub fn Bench.pick_up(edit self, wall: Wall) -> Int? {
  claim @holds_same_as(old self), @held() == (old self).held() + Int(result is not none)
  claim if result is none and @held() == 0 and @is_up_to_date(wall) { @is_stuck(wall) }

  loop {
    turn = try if wall.has_free_cubby() { @line.pop_front() } else { @workable.pop(is_earlier) }
    if edit @places.get(turn.bin) is some(place) and place.ticket == turn.ticket {
      place.ticket = none
      return turn.bin
    }
  }
}

// Takes the next lot from a bin that a sorter is holding, and reserves its cubby.
pub fn Bench.take_next(edit self, bin: Int, edit wall: Wall, now: Nanos) -> Lot {
  require @places[bin].ticket is none
  proved require @is_up_to_date(wall), wall.time <= now
  claim @is_up_to_date(wall), @held() == (old self).held(), @places.size == old @places.size
  claim every other: Int { @places.has(other) == (old @places).has(other) }
  claim every which: Selection {
    @items(which) == (old self).items(which) - which.in_lot(result)
  }

  claim every bins: List<Bin> { not (old self).is_listed_in(bins) or @is_listed_in(bins) }

  lot = @places[bin].tray.take_next(wall.has_free_cubby())
  wall.reserve(lot.order, now)
  @wake(lot.order)
  lot
}

// Marks the lots of an order that has a cubby, in every bin that has some.
fn Bench.wake(edit self, order: Int) {
  claim @holds_same_as(old self), @held() == (old self).held()
  claim every other, _ in @waiting_on { other != order and (old @waiting_on).has(other) }

  slots = copy (@waiting_on.get(order) else return)
  for at, slot in slots {
    invariant @holds_same_as(old self), @held() == (old self).held()
    invariant identical(@waiting_on, old @waiting_on)
    invariant every done in slots[..at] { @is_marked(done) }

    @mark_reserved(slot)
  }

  @waiting_on.swap_remove(order)
}

spec fn Bench.is_marked(self, slot: Slot) -> Bool {
  @places.get(slot.bin) is some(place)
    and (place.tray.slots.get(slot.at) is some(none) or place.tray.reserved.items().has(slot.at))
}

fn Bench.mark_reserved(edit self, slot: Slot) {
  claim @holds_same_as(old self), @held() == (old self).held()
  claim every other: Slot {
    if other == slot or (old self).is_marked(other) { @is_marked(other) }
  }

  edit place = @places[slot.bin]
  if place.ticket is some(ticket) and place.tray.reserved.is_empty() {
    @workable.push(Turn { ticket, bin: slot.bin }, is_earlier)
  }

  place.tray.mark_reserved(slot.at)
}

// Returns the bins in the order that they were set down.
pub fn Bench.in_order(self) -> List<Load> {
  claim result.size == @places.size
  claim every bin: Int {
    result.count(load => load.bin == bin) == Int(@places.has(bin))
  }

  claim every load in result {
    @places.get(load.bin) is some(place) and load.lots == place.tray.lots()
  }

  @places.entry_list()
    .sorted_by(entry => entry.value.ticket else panic("no sorter is holding a bin"))
    .map(entry => Load { bin: entry.key, lots: entry.value.tray.contents() })
}

fn is_earlier(a: Turn, b: Turn) -> Bool { a.ticket < b.ticket }
