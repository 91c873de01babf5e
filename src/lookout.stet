// Finds the first unpicked bin that's awaited. There may be a great many bins and cubbies, so a
// pick list is only read once, and a bin isn't looked at again until one of its orders gets a
// cubby.

import ./bins { Bin }
import ./heaps { is_lower }
import ./waitlist { Waitlist }
import ./wall { Wall }

pub type Lookout {
  indexed: Size = 0,  // How many bins' pick lists have been read.
  waitlist: Waitlist<Int> = Waitlist.new(),  // The bins that list each order that has no cubby.
  awaited: Heap<Int> = Heap(),  // This may also have bins that have since been sent out.
}

// Says that no unpicked bin was left out of the index, and no order's cubby was missed.
pub spec fn Lookout.is_up_to_date(self, bins: [Bin], wall: Wall) -> Bool {
  @covers(bins) and @waitlist.misses_nothing(wall)
}

spec fn Lookout.covers(self, bins: [Bin]) -> Bool {
  @indexed <= bins.size and every number, bin in bins {
    if number < @indexed and bin.sent_at is none {
      every lot in bin.pick_list { @will_find(number, lot.order) }
    }
  }
}

spec fn Lookout.will_find(self, bin: Int, order: Int) -> Bool {
  @awaited.items().has(bin) or @waitlist.has(order, bin)
}

pub fn Lookout.new() -> Lookout { Lookout {} }

// Returns the first unpicked bin that lists an item for an order with a cubby.
pub fn Lookout.first_awaited(edit self, bins: [Bin], wall: Wall) -> Int? {
  proved require @is_up_to_date(bins, wall)
  claim @is_up_to_date(bins, wall)
  claim if result is some(number) {
    bins.get(number) is some(bin) and bin.sent_at is none
  } else {
    every bin in bins { bin.sent_at is not none or not wall.awaits(bin.pick_list) }
  }

  @catch_up(wall)
  while @indexed < bins.size { @index_next(bins[@indexed], wall) }

  loop {
    invariant @covers(bins)

    bin = try @awaited.peek()
    if bins[bin].sent_at is none { return bin }
    @awaited.pop(is_lower)
  }
}

spec fn Lookout.forgets_nothing(self, earlier: Lookout) -> Bool {
  every bin: Int, order: Int { not earlier.will_find(bin, order) or @will_find(bin, order) }
}

fn Lookout.catch_up(edit self, wall: Wall) {
  proved require @waitlist.misses_nothing(wall)
  claim @waitlist.is_up_to_date(wall), @forgets_nothing(old self)

  woken = @waitlist.wake(wall)
  for at, bin in woken {
    invariant every done in woken[..at] { @awaited.items().has(done) }
    invariant every known in (old @awaited).items() { @awaited.items().has(known) }

    @awaited.push(bin, is_lower)
  }
}

fn Lookout.index_next(edit self, bin: Bin, wall: Wall) {
  proved require @waitlist.is_up_to_date(wall)
  claim @waitlist.is_up_to_date(wall), @forgets_nothing(old self), @indexed == old @indexed + 1
  claim if bin.sent_at is none {
    every lot in bin.pick_list { @will_find(old @indexed, lot.order) }
  }

  if bin.sent_at is none {
    for lot in bin.pick_list {
      if wall.has_had_cubby(lot.order) {
        @awaited.push(@indexed, is_lower)
      } else {
        @waitlist.add(lot.order, @indexed)
      }
    }
  }

  @indexed += 1
}
