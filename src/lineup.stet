// Every bin that's at the wall, from when a picker brings it until it's empty. They stand in single
// file, and the sorters can only get at those in front:
//
//   wall | near, opened | queued, opened | queued, unopened | pickers
//
// Opening a bin indexes its lots by order, so that it's never searched again. That happens when it
// comes within reach, or when the supervisor looks through the queue, and it then stays open, even
// if it's sent back. Until then it's left as the picker brought it, since the queue may have
// millions of bins, and opening them on arrival would cost time and memory.

part queue

import ./bins { Bin, are_listed_in, is_listed_in }
import ./lots { Load, Lot, Selection }
import ./rows { Rows, Side, Ticket, Turn, is_earlier }
import ./scenario { Nanos }
import ./tray { Tray }
import ./waitlist { Waitlist }
import ./wall { Wall }

// An opened bin. The ticket is none while a sorter holds it, though it still takes up its place.
pub data Place { tray: Tray, side: Side, ticket: Ticket? = none }

type Slot { bin: Int, at: Int }

pub type Lineup {
  pub readonly reach: Int,
  pub readonly within_reach: Int = 0,  // How many bins are near.

  pub readonly places: Map<Int, Place> = Map(),  // The opened bins, by number.
  pub readonly unopened: Deque<Load> = Deque(),  // The others, in order.

  rows: Rows = Rows {},
  waitlist: Waitlist<Slot> = Waitlist.new(),  // The opened bins' lots that have no cubby.
}
  claim @within_reach == @places.entry_list().count(entry => entry.value.side is :near)
  claim @within_reach <= @reach
  // An empty bin never waits, so it can't be what blocks the others.
  claim every load in @unopened { not load.lots.is_empty() }
  // Nor does an opened one, and none of those is left out of its row.
  claim every bin, place in @places {
    if place.ticket is some(ticket) {
      row = @rows.on(place.side)
      not place.tray.lots().is_empty()
        and row.line.has(Turn { ticket, bin })
        and (place.tray.reserved.is_empty() or row.workable.items().has(Turn { ticket, bin }))
    } else {
      place.side is :near
    }
  }
  // No lot is left out of the index.
  claim every bin, place in @places { is_indexed(place.tray, bin, @waitlist) }

spec fn is_indexed(tray: Tray, bin: Int, waitlist: Waitlist<Slot>) -> Bool {
  every at, slot in tray.slots {
    if slot is some(lot) {
      tray.reserved.items().has(at) or waitlist.has(lot.order, Slot { bin, at })
    }
  }
}

// Says that the lineup knows which orders have a cubby.
pub spec fn Lineup.is_up_to_date(self, wall: Wall) -> Bool { @waitlist.is_up_to_date(wall) }

// Every bin has something in it, and nothing within reach has anywhere to go.
pub spec fn Lineup.is_stuck(self, wall: Wall) -> Bool {
  every _, place in @places {
    not place.tray.lots().is_empty()
      and (place.side is :queued or every lot in place.tray.lots() { wall.shuts_out(lot.order) })
  }
}

pub spec fn Lineup.cannot_move_up(self) -> Bool {
  @containers() == @within_reach or @within_reach >= @reach
}

pub spec fn Lineup.containers(self) -> Int { @places.size + @unopened.size }

// How many of those containers have this bin's number.
pub spec fn Lineup.copies_of(self, bin: Int) -> Int {
  Int(@places.has(bin)) + @unopened.items().count(load => load.bin == bin)
}

pub spec fn Lineup.has_each_bin_once(self) -> Bool {
  every bin: Int { @copies_of(bin) <= 1 }
}

pub spec fn Lineup.items(self, which: Selection) -> Int {
  @places.entry_list().sum(entry => which.in_lots(entry.value.tray.lots()))
    + which.in_loads(@unopened.items())
}

pub spec fn Lineup.is_listed_in(self, bins: [Bin]) -> Bool {
  (every bin, place in @places { are_listed_in(bin, place.tray.lots(), bins) })
    and every load in @unopened { is_listed_in(load, bins) }
}

// How many bins the sorters are holding.
pub spec fn Lineup.held(self) -> Int {
  @places.entry_list().count(entry => entry.value.ticket is none)
}

// Says that no item has been put in a bin that doesn't list it.
pub spec fn Lineup.stays_listed(self, earlier: Lineup) -> Bool {
  every bins: List<Bin> { not earlier.is_listed_in(bins) or @is_listed_in(bins) }
}

// Says that the same bins are here, though items may have been taken out of them.
pub spec fn Lineup.has_same_numbers_as(self, earlier: Lineup) -> Bool {
  @containers() == earlier.containers()
    and (every bin: Int { @copies_of(bin) == earlier.copies_of(bin) })
    and @stays_listed(earlier)
}

// Says that the same bins are here, with as many items between them.
pub spec fn Lineup.holds_same_as(self, earlier: Lineup) -> Bool {
  @has_same_numbers_as(earlier) and every which: Selection { @items(which) == earlier.items(which) }
}

// Says that this bin is here, with just these lots in it.
pub spec fn Lineup.has(self, load: Load) -> Bool {
  @unopened.has(load) or (@places.get(load.bin) is some(place) and place.tray.lots() == load.lots)
}

// Says that no item has been taken out of its bin, or put in one.
pub spec fn Lineup.has_same_bins_as(self, earlier: Lineup) -> Bool {
  @holds_same_as(earlier) and every load: Load { not earlier.has(load) or @has(load) }
}

// Says that the same bins are open, with the same lots in the same slots.
pub spec fn Lineup.has_same_trays_as(self, earlier: Lineup) -> Bool {
  @places.size == earlier.places.size
    and (every bin: Int {
      @places.get(bin)?.tray.slots == earlier.places.get(bin)?.tray.slots
    })
    and every which: Selection { @items(which) == earlier.items(which) }
}

pub fn Lineup.new(reach: Int) -> Lineup {
  proved require reach >= 1

  Lineup { reach }
}

// Opens the first unopened bin, and sets it down behind the opened bins on that side.
fn Lineup.open_next(edit self, side: Side, wall: Wall) {
  proved require @is_up_to_date(wall), @has_each_bin_once(), not @unopened.is_empty()
  proved require side is :queued or @within_reach < @reach
  claim @is_up_to_date(wall), @has_same_bins_as(old self), @held() == (old self).held()
  claim @places.size == old @places.size + 1
  claim @within_reach == old @within_reach + Int(side is :near)

  spec next = (old @unopened)[0]
  claim @unopened.items() == (old @unopened).items()[1..]
  claim @places[next.bin].tray.lots() == next.lots, @places[next.bin].side == side
  claim every bin, was in old @places {
    @places[bin].tray.slots == was.tray.slots and @places[bin].side == was.side
  }

  claim if side is :queued and (old self).is_stuck(wall) { @is_stuck(wall) }

  load = @unopened.pop_front() else panic("there's a bin to open")
  var tray = Tray(load.lots)
  for at, lot in load.lots {
    invariant tray.slots == load.lots.map(picked => some(picked))
    invariant @waitlist.is_up_to_date(wall)
    invariant every done in 0..at {
      tray.reserved.items().has(done)
        or @waitlist.has(load.lots[done].order, Slot { bin: load.bin, at: done })
    }

    invariant every order: Int, slot: Slot {
      if (old @waitlist).has(order, slot) { @waitlist.has(order, slot) }
    }

    if wall.has_had_cubby(lot.order) {
      tray.mark_reserved(at)
    } else {
      @waitlist.add(lot.order, Slot { bin: load.bin, at })
    }
  }

  ticket = @rows.add(load.bin, side, is_workable: not tray.reserved.is_empty())
  @places[load.bin] = Place { tray, side, ticket }
  @within_reach += Int(side is :near)
}

// Puts a bin that a sorter was holding behind the others.
pub fn Lineup.set_down(edit self, bin: Int) {
  require @places[bin].ticket is none
  claim @has_same_trays_as(old self), @held() == (old self).held() - 1
  claim @within_reach == old @within_reach

  @move(bin, :near)
}

// Puts an opened bin behind the other opened bins on that side.
fn Lineup.move(edit self, bin: Int, side: Side) {
  require not @is_emptied(bin)
  proved require side is :queued or @within_reach < @reach or @places.get(bin)?.side == :near

  spec was = old @places[bin]
  claim @places[bin].side == side
  claim every other: Int {
    other == bin or identical(@places.get(other), (old @places).get(other))
  }

  claim @has_same_trays_as(old self), @held() == (old self).held() - Int(was.ticket is none)
  claim @within_reach == old @within_reach + Int(side is :near) - Int(was.side is :near)

  edit place = @places[bin]
  @within_reach += Int(side is :near) - Int(place.side is :near)
  place.side = side
  place.ticket = @rows.add(bin, side, is_workable: not place.tray.reserved.is_empty())
}

// Takes away a bin that a sorter has emptied, which frees its place.
pub fn Lineup.remove(edit self, bin: Int) {
  require @places[bin].ticket is none and @is_emptied(bin)
  claim @held() == (old self).held() - 1
  claim every which: Selection { @items(which) == (old self).items(which) }

  @places.swap_remove(bin)
  @within_reach -= 1
}

pub fn Lineup.is_emptied(self, bin: Int) -> Bool { @places[bin].tray.is_empty() }

pub fn Lineup.can_sort(self, bin: Int, wall: Wall) -> Bool {
  @places[bin].tray.can_sort(wall.has_free_cubby())
}

// Gives a sorter the first bin that has an item that the wall accepts.
pub fn Lineup.pick_up(edit self, wall: Wall) -> Int? {
  claim @has_same_trays_as(old self), @held() == (old self).held() + Int(result is not none)
  claim if result is none and @held() == 0 and @is_up_to_date(wall) { @is_stuck(wall) }

  bin = try if wall.has_free_cubby() { @first(:near) } else { @first_awaited(:near) }
  @places[bin].ticket = none
  bin
}

// Returns the first opened bin that waits on this side, and drops the stale turns before it.
fn Lineup.first(edit self, side: Side) -> Int? {
  claim identical(@places, old @places), @within_reach == old @within_reach
  claim if result is some(bin) {
    @places.get(bin) is some(place) and place.waits_on(side)
  } else {
    every _, place in @places { not place.waits_on(side) }
  }

  claim if result is none and side is :queued { @within_reach == @places.size }

  edit row = @rows.on(side)
  loop {
    turn = try row.line.first()
    if is_current(turn, @places, side) { return turn.bin }
    row.line.pop_front()
  }
}

// This is like `first`, but the bin has to have an item for an order with a cubby.
fn Lineup.first_awaited(edit self, side: Side) -> Int? {
  claim identical(@places, old @places), @within_reach == old @within_reach
  claim if result is some(bin) {
    @places.get(bin) is some(place) and place.waits_on(side)
  } else {
    every _, place in @places { not place.waits_on(side) or place.tray.reserved.is_empty() }
  }

  claim every wall: Wall {
    if result is none and @is_up_to_date(wall) {
      every _, place in @places {
        not place.waits_on(side) or not wall.awaits(place.tray.lots())
      }
    }
  }

  edit row = @rows.on(side)
  loop {
    turn = try row.workable.peek()
    if is_current(turn, @places, side) { return turn.bin }
    row.workable.pop(is_earlier)
  }
}

pub spec fn Place.waits_on(self, side: Side) -> Bool { @side == side and @ticket is not none }

fn is_current(turn: Turn, places: Map<Int, Place>, side: Side) -> Bool {
  places.get(turn.bin) is some(place) and place.side == side and place.ticket == turn.ticket
}

// Takes the next lot from a bin that a sorter is holding, and reserves its cubby.
pub fn Lineup.take_next(edit self, bin: Int, edit wall: Wall, now: Nanos) -> Lot {
  require @places[bin].ticket is none
  proved require @is_up_to_date(wall), wall.time <= now
  claim @is_up_to_date(wall), @held() == (old self).held(), @places.size == old @places.size
  claim every other: Int { @places.has(other) == (old @places).has(other) }
  claim every which: Selection {
    @items(which) == (old self).items(which) - which.in_lot(result)
  }

  claim @stays_listed(old self), (old wall.seated).is_prefix_of(wall.seated)

  lot = @places[bin].tray.take_next(wall.has_free_cubby())
  wall.reserve(lot.order, now)
  @catch_up(wall)
  lot
}

// Marks the lots of the orders that have just got a cubby, in every opened bin that has some.
fn Lineup.catch_up(edit self, wall: Wall) {
  proved require @waitlist.misses_nothing(wall)
  claim @is_up_to_date(wall), @has_same_trays_as(old self), @held() == (old self).held()

  woken = @waitlist.wake(wall)
  for at, slot in woken {
    invariant @has_same_trays_as(old self), @held() == (old self).held()
    invariant every done in woken[..at] { @is_marked(done) }
    invariant every other: Slot { not (old self).is_marked(other) or @is_marked(other) }

    edit place = @places[slot.bin]
    if place.ticket is some(ticket) and place.tray.reserved.is_empty() {
      @rows.on(place.side).workable.push(Turn { ticket, bin: slot.bin }, is_earlier)
    }

    place.tray.mark_reserved(slot.at)
  }
}

spec fn Lineup.is_marked(self, slot: Slot) -> Bool {
  @places.get(slot.bin) is some(place)
    and (place.tray.slots.get(slot.at) is some(none) or place.tray.reserved.items().has(slot.at))
}

// Returns the opened bins on one side, in the order that they were set down.
pub fn Lineup.opened(self, side: Side) -> List<Load> {
  require @places.all((_, place) => place.ticket is not none)
  claim result == @opened_loads(side)

  @lined_up(side).map(entry => Load { bin: entry.key, lots: entry.value.tray.contents() })
}

pub spec fn Lineup.opened_loads(self, side: Side) -> [Load] {
  opaque

  claim every load in result {
    every lot in load.lots { lot.quantity >= 1 }
  }

  claim result.size == if side is :near { @within_reach } else { @places.size - @within_reach }
  claim every bin: Int {
    result.count(load => load.bin == bin) == Int(@places.get(bin)?.side == side)
  }

  claim every load in result {
    @places.get(load.bin) is some(place) and place.side == side and load.lots == place.tray.lots()
  }

  claim every which: Selection { which.in_loads(result) == @opened_items(side, which) }

  // This step only makes the proof quicker.
  prove every bin: Int {
    @lined_up(side).count(entry => entry.key == bin)
      == @places.entry_list().count(entry => entry.key == bin and entry.value.side == side)
  }

  @lined_up(side).map(entry => Load { bin: entry.key, lots: entry.value.tray.lots() })
}

pub spec fn Lineup.opened_items(self, side: Side, which: Selection) -> Int {
  @places.entry_list()
    .sum(entry => if entry.value.side == side { which.in_lots(entry.value.tray.lots()) } else { 0 })
}

fn Lineup.lined_up(self, side: Side) -> List<MapEntry<Int, Place>> {
  claim never panics
  claim terminates
  claim is_permutation(result, @places.entry_list().filter(entry => entry.value.side == side))

  @places.entry_list()
    .filter(entry => entry.value.side == side)
    .sorted_by(entry => entry.value.ticket else 0)
}
