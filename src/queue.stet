// The bins that are out of reach: how they join the queue, move up it, and are swapped out of it.

part of lineup

// The bins that changed places, each in their order.
pub data Swap { brought_in: List<Int> = [], sent_back: List<Int> = [] }

// Puts the bins that the pickers have brought at the back of the queue.
pub fn Lineup.enqueue(edit self, take loads: List<Load>) {
  proved require every load in loads { not load.lots.is_empty() }
  claim @containers() == (old self).containers() + loads.size
  claim @unopened.items() == old @unopened.items() + loads

  for load in take loads { @unopened.push_back(load) }
}

// Fills the free places within reach from the front of the queue.
pub fn Lineup.move_up(edit self, wall: Wall) {
  proved require @is_up_to_date(wall), @has_each_bin_once()
  claim @is_up_to_date(wall), @holds_same_as(old self), @held() == (old self).held()
  claim @cannot_move_up()

  while @within_reach < @reach and @first(:queued) is some(bin) { @move(bin, :near) }

  while @within_reach < @reach and not @unopened.is_empty() {
    invariant @is_up_to_date(wall), @holds_same_as(old self), @held() == (old self).held()
    invariant @within_reach >= @reach or @within_reach == @places.size

    @open_next(:near, wall)
  }
}

// Opens every queued bin where it stands, and returns the first that has an item for an order with
// a cubby.
pub fn Lineup.look_through_queue(edit self, wall: Wall) -> Int? {
  proved require @is_up_to_date(wall), @has_each_bin_once()
  claim @is_up_to_date(wall), @has_same_bins_as(old self), @held() == (old self).held()
  claim @within_reach == old @within_reach
  claim if (old self).is_stuck(wall) { @is_stuck(wall) }
  claim if result is some(bin) {
    @places.get(bin) is some(place) and place.waits_on(:queued)
  } else {
    every load in @queued_loads() { not wall.awaits(load.lots) }
  }

  while not @unopened.is_empty() {
    invariant @is_up_to_date(wall), @has_same_bins_as(old self), @held() == (old self).held()

    @open_next(:queued, wall)
  }

  @first_awaited(:queued)
}

// Brings as many awaited bins within reach as fit, and sends as many blocking bins to the back.
pub fn Lineup.swap(edit self, wall: Wall) -> Swap {
  proved require @is_up_to_date(wall), @has_each_bin_once()
  claim @is_up_to_date(wall), @has_same_bins_as(old self), @held() == (old self).held()
  claim result.brought_in.size == result.sent_back.size <= @reach

  var moved = Swap {}
  while moved.brought_in.size < @reach and @look_through_queue(wall) is some(awaited) {
    invariant @is_up_to_date(wall), @has_same_bins_as(old self), @held() == (old self).held()

    // No bin is unopened by now, so the blocking bin does go behind all of the others.
    blocking = @first(:near) else panic("a bin only queues behind others")
    @trade_places(blocking, awaited)
    moved.sent_back.push(blocking)
    moved.brought_in.push(awaited)
  }

  moved
}

fn Lineup.trade_places(edit self, blocking: Int, awaited: Int) {
  proved require @places.get(blocking) is some(front) and front.waits_on(:near)
  proved require @places.get(awaited) is some(back) and back.waits_on(:queued)
  claim @has_same_trays_as(old self), @held() == (old self).held()

  @move(blocking, :queued)
  @move(awaited, :near)
}

// Returns all of the bins that are out of reach, from the front of the queue to the back.
pub fn Lineup.queued(self) -> List<Load> {
  claim result == @queued_loads()

  @opened(:queued) + @unopened.into_list()
}

pub spec fn Lineup.queued_loads(self) -> [Load] {
  claim every load in result {
    every lot in load.lots { lot.quantity >= 1 }
  }

  claim result.size == @containers() - @within_reach
  claim every bin: Int {
    result.count(load => load.bin == bin) == @copies_of(bin) - Int(@places.get(bin)?.side == :near)
  }

  claim every which: Selection {
    which.in_loads(result) == @opened_items(:queued, which) + which.in_loads(@unopened.items())
  }

  @opened_loads(:queued) + @unopened.items()
}
