// Follows the planner's policy for releasing orders to the pickers.

import ./clock
import ./scenario { Nanos, Order, Policy }

type Arrival { order: Int, placed_at: Nanos }

pub type Backlog {
  pub readonly policy: Policy,
  arrivals: List<Arrival>,          // Every order, oldest first.
  pub readonly released: Size = 0,  // How many of those have been released.
  last_batch_at: Nanos? = none,
  pub readonly released_at: List<Nanos?>,  // By order.
}
  claim @arrivals.sorted((a, b) => a.placed_at < b.placed_at)
  claim @released <= @arrivals.size == @released_at.size
  // Every order is in line once, and has a time of release exactly if its turn has come.
  claim every arrival in @arrivals { 0 <= arrival.order < @released_at.size }
  claim @arrivals.all_distinct(arrival => arrival.order)
  claim every order in 0..@released_at.size {
    any arrival in @arrivals { arrival.order == order }
  }
  claim every at, arrival in @arrivals {
    (@released_at[arrival.order] is not none) == (at < @released)
  }
  claim @released == @released_at.count(time => time is not none)
  // No order is released before it's placed.
  claim every arrival in @arrivals {
    arrival.placed_at <= (@released_at[arrival.order] else arrival.placed_at)
  }

// Says that each order is in line with its own time of placing.
pub spec fn Backlog.is_for(self, orders: [Order]) -> Bool {
  every arrival in @arrivals { orders.get(arrival.order)?.placed_at == arrival.placed_at }
}

// The limit on open orders has room for all that have been released.
pub spec fn Backlog.is_within_limit(self, finished: Int) -> Bool {
  limit = @policy.max_open_orders else return true
  @released - finished <= limit
}

pub spec fn Backlog.released_orders(self) -> [Int] {
  @arrivals[..@released].map(arrival => arrival.order)
}

pub proof fn releases_once(backlog: Backlog, order: Int) {
  require 0 <= order < backlog.released_at.size
  claim backlog.released_orders().count_of(order) == Int(backlog.released_at[order] is not none)
}

// No order is left, or the limit on open orders has no room for a batch of those that are waiting,
// now or when the policy's waits are over.
pub spec fn Backlog.is_at_standstill(self, now: Nanos, finished: Int) -> Bool {
  if @released >= @arrivals.size { return true }
  limit = @policy.max_open_orders else return false
  waited_out = max(now, @arrivals[@released].placed_at + @policy.max_wait)
  rested = if @last_batch_at is some(previous) { previous + @policy.interval } else { now }
  waiting = @arrivals[@released..].count(arrival => arrival.placed_at <= max(waited_out, rested))
  @released - finished + min(waiting, @policy.batch_size) > limit
}

pub fn Backlog.new(policy: Policy, orders: [Order]) -> Backlog {
  claim result.released_at.size == orders.size and result.released_orders() == []
  claim result.is_for(orders)

  var arrivals =
    List.filled_by(orders.size, i => Arrival { order: i, placed_at: orders[i].placed_at })
  arrivals.sort_by_int(arrival => arrival.placed_at)
  Backlog { policy, arrivals, released_at: List.filled(orders.size, none) }
}

// Returns when the next batch goes out, given how many orders are finished. It's none if no order
// is left, or if the batch has to wait for more to finish.
pub fn Backlog.next_release(self, now: Nanos, finished: Int) -> Nanos? {
  claim if succeeds and result is none { @is_at_standstill(now, finished) }
  claim if succeeds and result is some(time) { time >= now }

  due = max(try @due_at(), i128(now))
  if @policy.max_open_orders is some(limit)
      and @released - finished + @next_batch(due).size > limit {
    return none
  }

  clock.to_nanos(due)
}

// This may be past the end of the clock, which only matters if the batch goes out.
fn Backlog.due_at(self) -> i128? {
  left = @arrivals[@released..]
  oldest = try left.first()

  var due = i128(oldest.placed_at) + @policy.max_wait
  if left.get(@policy.batch_size - 1) is some(last) { due = min(due, i128(last.placed_at)) }
  if @last_batch_at is some(previous) { due = max(due, i128(previous) + @policy.interval) }
  due
}

// Releases the next batch, and returns its orders.
pub fn Backlog.release(edit self, now: Nanos) -> List<Int> {
  claim @released_orders() == (old self).released_orders() + result
  claim @released_at.size == old @released_at.size
  claim every finished: Int {
    if (old self).next_release(now, finished) returns some(time) and time == now {
      @is_within_limit(finished)
    }
  }

  batch = @next_batch(now).map(arrival => arrival.order)
  for done, order in batch {
    invariant @released_at.count(time => time is not none) == @released + done
    invariant every arrival in @arrivals {
      arrival.placed_at <= (@released_at[arrival.order] else arrival.placed_at)
    }

    invariant every at, arrival in @arrivals {
      (@released_at[arrival.order] is not none) == (at < @released + done)
    }

    @released_at[order] = now
  }

  @released += batch.size
  @last_batch_at = now
  batch
}

fn Backlog.next_batch(self, now: i128) -> [Arrival] {
  claim result.size <= @policy.batch_size
  claim every arrival in result { arrival.placed_at <= now }
  claim result.size <= @arrivals[@released..].count(arrival => arrival.placed_at <= now)

  oldest = @arrivals[@released..].first_items(@policy.batch_size)
  oldest[..oldest.partition_point(arrival => arrival.placed_at <= now)]
}
