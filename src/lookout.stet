// Finds the first unpicked bin that's awaited. There may be a great many bins and cubbies, so a
// pick list is only read once, and a bin isn't looked at again until one of its orders gets a
// cubby.

import ./picking { Bin }
import ./wall { Wall }

pub type Lookout {
  indexed: Size = 0,  // How many bins' pick lists have been read.
  waiting_on: Map<Int, List<Int>> = Map(),  // The bins that list each order that has no cubby.
  awaited: Heap<Int> = Heap(),  // This may also have bins that have since been sent out.
}

pub fn Lookout.new() -> Lookout { Lookout {} }

// Returns the first unpicked bin that lists an item for an order with a cubby.
pub fn Lookout.first_awaited(edit self, bins: [Bin], edit wall: Wall) -> Int? {
  for order in wall.take_newcomers() { @wake(order) }
  while @indexed < bins.size { @index_next(bins[@indexed], wall) }
  loop {
    bin = try @awaited.peek()
    if bins[bin].sent_at is none { return bin }
    @awaited.pop(is_lower)
  }
}

fn Lookout.wake(edit self, order: Int) {
  listing = @waiting_on.swap_remove(order) else return
  for bin in listing { @awaited.push(bin, is_lower) }
}

fn Lookout.index_next(edit self, bin: Bin, wall: Wall) {
  if bin.sent_at is none {
    for lot in bin.pick_list {
      if wall.has_had_cubby(lot.order) {
        @awaited.push(@indexed, is_lower)
      } else {
        @waiting_on.get_or_insert(lot.order, []).push(@indexed)
      }
    }
  }

  @indexed += 1
}

fn is_lower(a: Int, b: Int) -> Bool { a < b }
