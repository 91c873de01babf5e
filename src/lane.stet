// A line of orders that go out in batches, oldest first, under one policy.

import ./scenario { Nanos, Order, Policy }

pub data Arrival { order: Int, placed_at: Nanos }

pub type Lane {
  pub readonly policy: Policy,
  pub readonly arrivals: List<Arrival>,  // Oldest first.
  pub readonly released: Size = 0,       // How many of those have been released.
  pub readonly last_batch_at: Nanos? = none,
}
  claim @policy.is_valid()
  claim @arrivals.sorted((a, b) => a.placed_at < b.placed_at)
  claim @released <= @arrivals.size
  claim @arrivals.all_distinct(arrival => arrival.order)

pub spec fn lists(arrivals: [Arrival], order: Int) -> Bool {
  any arrival in arrivals { arrival.order == order }
}

// Says that these are all orders of one kind, each with its own time of placing.
pub spec fn are_of(arrivals: [Arrival], orders: [Order], is_rush: Bool) -> Bool {
  every arrival in arrivals {
    orders.get(arrival.order) is some(order)
      and order.placed_at == arrival.placed_at
      and order.is_rush == is_rush
  }
}

// Says that an order has a time of release exactly if its turn has come, and that it's not before
// the order was placed.
pub spec fn Lane.is_recorded_in(self, released_at: [Nanos?]) -> Bool {
  every at, arrival in @arrivals {
    released_at.get(arrival.order) is some(time)
      and (time is not none) == (at < @released)
      and arrival.placed_at <= (time else arrival.placed_at)
  }
}

// No order is left, or the limit on open orders has no room for a batch of those that are waiting,
// now or when the policy's waits are over.
pub spec fn Lane.is_at_standstill(self, now: Nanos, open: Int) -> Bool {
  if @released >= @arrivals.size { return true }
  limit = @policy.max_open_orders else return false
  waited_out = max(now, @arrivals[@released].placed_at + @policy.max_wait)
  rested = if @last_batch_at is some(previous) { previous + @policy.interval } else { now }
  waiting = @arrivals[@released..].count(arrival => arrival.placed_at <= max(waited_out, rested))
  open + min(waiting, @policy.batch_size) > limit
}

pub fn Lane.new(policy: Policy, take arrivals: List<Arrival>) -> Lane {
  proved require policy.is_valid(), arrivals.all_distinct(arrival => arrival.order)

  arrivals.sort_by_int(arrival => arrival.placed_at)
  Lane { policy, arrivals }
}

// Says that an order has been placed, and not yet released.
pub fn Lane.has_waiting(self, now: Nanos) -> Bool {
  @arrivals.get(@released) is some(oldest) and oldest.placed_at <= now
}

// Returns when the next batch goes out, given how many orders are open. It's none if no order is
// left, or if the batch has to wait for more to finish.
pub fn Lane.next_release(self, now: Nanos, open: Int) -> i128? {
  claim if result is some(time) { time >= now } else { @is_at_standstill(now, open) }
  claim if result is not none and @policy.max_open_orders is some(limit) { open < limit }

  due = max(try @due_at(), i128(now))
  if @policy.max_open_orders is some(limit) and open + @next_batch(due).size > limit { return none }
  due
}

// This may be past the end of the clock, which only matters if the batch goes out.
fn Lane.due_at(self) -> i128? {
  left = @arrivals[@released..]
  oldest = try left.first()

  var due = i128(oldest.placed_at) + @policy.max_wait
  if left.get(@policy.batch_size - 1) is some(last) { due = min(due, i128(last.placed_at)) }
  if @last_batch_at is some(previous) { due = max(due, i128(previous) + @policy.interval) }
  due
}

// Releases the next batch, records the time for each of its orders, and returns them.
pub fn Lane.release(edit self, now: Nanos, edit released_at: List<Nanos?>) -> List<Int> {
  proved require @is_recorded_in(released_at)
  claim @is_recorded_in(released_at), released_at.size == old released_at.size
  claim every order, time in released_at {
    if result.has(order) {
      time == now and (old released_at)[order] is none and result.count_of(order) == 1
    } else {
      time == (old released_at)[order]
    }
  }

  claim released_at.count(time => time is not none)
    == (old released_at).count(time => time is not none) + result.size
  claim @arrivals == old @arrivals, @policy == old @policy, @last_batch_at == now
  claim @released == old @released + result.size, result.size <= @policy.batch_size
  claim every order in result { lists(@arrivals, order) }

  // A batch that goes out when it should fits under the limit on open orders.
  claim every open: Int {
    if (old self).next_release(now, open) returns some(time)
        and time == i128(now)
        and @policy.max_open_orders is some(limit) {
      open + result.size <= limit
    }
  }

  batch = @next_batch(now).map(arrival => arrival.order)
  for done, order in batch {
    invariant released_at.count(time => time is not none)
      == (old released_at).count(time => time is not none) + done
    invariant every other, time in released_at {
      time == if batch[..done].has(other) { some(now) } else { (old released_at)[other] }
    }

    invariant every arrival in @arrivals {
      arrival.placed_at <= (released_at[arrival.order] else arrival.placed_at)
    }

    invariant every at, arrival in @arrivals {
      (released_at[arrival.order] is not none) == (at < @released + done)
    }

    released_at[order] = now
  }

  @released += batch.size
  @last_batch_at = now
  batch
}

fn Lane.next_batch(self, now: i128) -> [Arrival] {
  claim result.size <= @policy.batch_size
  claim every arrival in result { arrival.placed_at <= now }
  claim result.size <= @arrivals[@released..].count(arrival => arrival.placed_at <= now)

  oldest = @arrivals[@released..].first_items(@policy.batch_size)
  oldest[..oldest.partition_point(arrival => arrival.placed_at <= now)]
}
