// Releases orders to the pickers: rush orders one by one, and the rest by the planner's policy.

import ./clock
import ./lane { Arrival, Lane }
import ./scenario { Nanos, Order, Policy }

pub type Backlog {
  pub readonly rush: Lane,
  pub readonly ordinary: Lane,
  pub readonly released_at: List<Nanos?>,  // By order.
  pub readonly released_orders: ProofOnly<List<Int>> = proof_only([]),
}
  // Every order is in line once, and has a time of release exactly if its turn has come.
  claim @rush.arrivals.size + @ordinary.arrivals.size == @released_at.size
  claim every order in 0..@released_at.size {
    any arrival in @rush.arrivals + @ordinary.arrivals { arrival.order == order }
  }
  claim @rush.is_recorded_in(@released_at), @ordinary.is_recorded_in(@released_at)
  claim @rush.released + @ordinary.released == @released_at.count(time => time is not none)

// Says that each order is in its own lane, with its own time of placing.
pub spec fn Backlog.is_for(self, orders: [Order]) -> Bool {
  @rush.is_for(orders, is_rush: true) and @ordinary.is_for(orders, is_rush: false)
}

// Only rush orders can take the count of open orders past its limit.
pub spec fn Backlog.is_within_limit(self, finished: Int) -> Bool {
  limit = @ordinary.policy.max_open_orders else return true
  @released() - finished <= limit + @rush.released
}

pub proof fn releases_once(backlog: Backlog, order: Int) {
  require 0 <= order < backlog.released_at.size
  claim backlog.released_orders.count_of(order) == Int(backlog.released_at[order] is not none)
}

pub spec fn Backlog.is_at_standstill(self, now: Nanos, finished: Int) -> Bool {
  open = @released() - finished
  @rush.is_at_standstill(now, open) and @ordinary.is_at_standstill(now, open)
}

// A rush order waits while there are `rush_limit` open orders.
pub fn Backlog.new(policy: Policy, orders: [Order], rush_limit: Int? = none) -> Backlog {
  claim result.released_at.size == orders.size and result.released_orders == []
  claim result.is_for(orders)

  var rush = List<Arrival>(), ordinary = List<Arrival>()
  for number, order in orders {
    arrival = Arrival { order: number, placed_at: order.placed_at }
    if order.is_rush { rush.push(arrival) } else { ordinary.push(arrival) }
  }

  Backlog {
    rush: Lane(Policy { batch_size: 1, max_open_orders: rush_limit }, rush),
    ordinary: Lane(policy, ordinary),
    released_at: List.filled(orders.size, none),
  }
}

// Returns how many orders have been released.
pub fn Backlog.released(self) -> Int { @rush.released + @ordinary.released }

// Returns when the next batch goes out, given how many orders are finished. It's none if no order
// is left, or if the batch has to wait for more to finish.
pub fn Backlog.next_release(self, now: Nanos, finished: Int) -> Nanos? {
  claim if succeeds and result is none { @is_at_standstill(now, finished) }
  claim if succeeds and result is some(time) { time >= now }

  open = @released() - finished
  ordinary = @ordinary.next_release(now, open)
  rush = @rush.next_release(now, open) else return clock.to_nanos(try ordinary)

  // A batch that's due past the end of the clock isn't an overflow yet, since a rush order may
  // still hold it back for good.
  clock.to_nanos(min(rush, ordinary else rush))
}

// Releases the next batch, and returns its orders. A rush order that has been placed goes first.
pub fn Backlog.release(edit self, now: Nanos) -> List<Int> {
  claim @released_orders == old @released_orders + result
  claim @released_at.size == old @released_at.size
  claim every finished: Int {
    if (old self).is_within_limit(finished)
        and (old self).next_release(now, finished) returns some(time)
        and time == now {
      @is_within_limit(finished)
    }
  }

  batch = if @rush.has_waiting(now) { @rush.release(now) } else { @ordinary.release(now) }
  for order in batch { @released_at[order] = now }
  @released_orders = proof_only(@released_orders + batch)
  batch
}
