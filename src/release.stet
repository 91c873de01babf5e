// Follows the planner's policy for releasing orders to the pickers.

import ./clock
import ./lane { Arrival, Lane }
import ./scenario { Nanos, Order, Policy }

pub type Backlog {
  pub readonly lane: Lane,
  pub readonly released_at: List<Nanos?>,  // By order.
}
  claim @lane.arrivals.size == @released_at.size
  // Every order is in line once, and has a time of release exactly if its turn has come.
  claim every arrival in @lane.arrivals { 0 <= arrival.order < @released_at.size }
  claim @lane.arrivals.all_distinct(arrival => arrival.order)
  claim every order in 0..@released_at.size {
    any arrival in @lane.arrivals { arrival.order == order }
  }
  claim every at, arrival in @lane.arrivals {
    (@released_at[arrival.order] is not none) == (at < @released())
  }
  claim @released() == @released_at.count(time => time is not none)
  // No order is released before it's placed.
  claim every arrival in @lane.arrivals {
    arrival.placed_at <= (@released_at[arrival.order] else arrival.placed_at)
  }

// Says that each order is in line with its own time of placing.
pub spec fn Backlog.is_for(self, orders: [Order]) -> Bool {
  every arrival in @lane.arrivals { orders.get(arrival.order)?.placed_at == arrival.placed_at }
}

// The limit on open orders has room for all that have been released.
pub spec fn Backlog.is_within_limit(self, finished: Int) -> Bool {
  limit = @lane.policy.max_open_orders else return true
  @released() - finished <= limit
}

pub spec fn Backlog.released_orders(self) -> [Int] {
  @lane.arrivals[..@released()].map(arrival => arrival.order)
}

pub proof fn releases_once(backlog: Backlog, order: Int) {
  require 0 <= order < backlog.released_at.size
  claim backlog.released_orders().count_of(order) == Int(backlog.released_at[order] is not none)
}

pub spec fn Backlog.is_at_standstill(self, now: Nanos, finished: Int) -> Bool {
  @lane.is_at_standstill(now, @released() - finished)
}

pub fn Backlog.new(policy: Policy, orders: [Order]) -> Backlog {
  claim result.released_at.size == orders.size and result.released_orders() == []
  claim result.is_for(orders)

  arrivals = List.filled_by(orders.size, i => Arrival { order: i, placed_at: orders[i].placed_at })
  Backlog { lane: Lane(policy, arrivals), released_at: List.filled(orders.size, none) }
}

// Returns how many orders have been released.
pub fn Backlog.released(self) -> Int { @lane.released }

// Returns when the next batch goes out, given how many orders are finished. It's none if no order
// is left, or if the batch has to wait for more to finish.
pub fn Backlog.next_release(self, now: Nanos, finished: Int) -> Nanos? {
  claim if succeeds and result is none { @is_at_standstill(now, finished) }
  claim if succeeds and result is some(time) { time >= now }

  clock.to_nanos(try @lane.next_release(now, @released() - finished))
}

// Releases the next batch, and returns its orders.
pub fn Backlog.release(edit self, now: Nanos) -> List<Int> {
  claim @released_orders() == (old self).released_orders() + result
  claim @released_at.size == old @released_at.size
  claim every finished: Int {
    if (old self).next_release(now, finished) returns some(time) and time == now {
      @is_within_limit(finished)
    }
  }

  batch = @lane.release(now)
  for done, order in batch {
    invariant @released_at.count(time => time is not none) == (old self).released() + done
    invariant every arrival in @lane.arrivals {
      arrival.placed_at <= (@released_at[arrival.order] else arrival.placed_at)
    }

    invariant every at, arrival in @lane.arrivals {
      (@released_at[arrival.order] is not none) == (at < (old self).released() + done)
    }

    @released_at[order] = now
  }

  batch
}
