// Releases orders to the pickers: rush orders one by one, and the rest by the planner's policy.

import ./clock { is_by }
import ./lane { Arrival, Lane, are_of, lists }
import ./scenario { Nanos, Order, Policy }

pub type Backlog {
  // Says that a rush order waits until fewer orders are open than there are cubbies.
  pub readonly rush_held_back: Bool,
  pub readonly cubbies: Int,

  pub readonly rush: Lane,
  pub readonly ordinary: Lane,
  pub readonly released_at: List<Nanos?>,  // By order.
  pub readonly released_orders: ProofOnly<List<Int>> = proof_only([]),
  time: ProofOnly<Nanos> = proof_only(0),  // When the last batch of either kind went out.
}
  // Every order is in line once, and has a time of release exactly if its turn has come.
  claim @rush.arrivals.size + @ordinary.arrivals.size == @released_at.size
  claim every order in 0..@released_at.size {
    lists(@rush.arrivals, order) != lists(@ordinary.arrivals, order)
  }
  claim @rush.is_recorded_in(@released_at), @ordinary.is_recorded_in(@released_at)
  claim @rush.released + @ordinary.released == @released_at.count(time => time is not none)
  claim every order, time in @released_at {
    @released_orders.count_of(order) == Int(time is not none)
  }
  // Time never goes back.
  claim every time in @released_at { (time else @time) <= @time }
  claim (@rush.last_batch_at else @time) <= @time
  // A rush order goes out alone, and is only held back while the other orders have to wait too.
  claim @rush.policy == Policy { batch_size: 1 }
  claim if @rush_held_back {
    @ordinary.policy.max_open_orders is some(limit) and limit <= @cubbies
  } else {
    every rush in @rush.arrivals {
      (@released_at[rush.order] else rush.placed_at) == rush.placed_at
    }
  }
  // No ordinary order goes out while a rush order is waiting.
  claim every other in @ordinary.arrivals {
    if @released_at[other.order] is some(time) {
      every rush in @rush.arrivals {
        rush.placed_at > time or is_by(@released_at[rush.order], time)
      }
    }
  }

// Time hasn't gone back, and no rush order is overdue.
pub spec fn Backlog.is_on_time(self, now: Nanos) -> Bool {
  @time <= now
    and (@rush_held_back or (@rush.arrivals.get(@rush.released)?.placed_at else now) >= now)
}

// Says that each order is in its own lane, with its own time of placing.
pub spec fn Backlog.is_for(self, orders: [Order]) -> Bool {
  are_of(@rush.arrivals, orders, is_rush: true)
    and are_of(@ordinary.arrivals, orders, is_rush: false)
}

// Only rush orders can take the count of open orders past its limit. If they're held back, they
// can't take it past the cubbies.
pub spec fn Backlog.is_within_limit(self, finished: Int) -> Bool {
  limit = @ordinary.policy.max_open_orders else return true
  open = @released() - finished
  open <= limit + @rush.released and (not @rush_held_back or open <= @cubbies)
}

pub spec fn Backlog.is_at_standstill(self, now: Nanos, finished: Int) -> Bool {
  open = @released() - finished
  (@rush.is_at_standstill(now, open) or (@rush_held_back and open >= @cubbies))
    and @ordinary.is_at_standstill(now, open)
}

pub fn Backlog.new(policy: Policy, orders: [Order], cubbies: Int, rush_held_back: Bool) -> Backlog {
  proved require policy.is_valid()
  proved require if rush_held_back { policy.max_open_orders is some(limit) and limit <= cubbies }
  claim result.released_at.size == orders.size and result.released_orders == []
  claim result.is_for(orders), result.released() == 0
  claim result.ordinary.policy == policy, result.cubbies == cubbies
  claim result.rush_held_back == rush_held_back
  claim result.rush.arrivals.size == orders.count(order => order.is_rush)
  claim if orders.all(order => order.placed_at >= 0) { result.is_on_time(0) }

  var rush = List<Arrival>(), ordinary = List<Arrival>()
  for number, order in orders {
    invariant rush.size + ordinary.size == number
    invariant rush.size == orders[..number].count(done => done.is_rush)
    invariant are_of(rush, orders[..number], true), are_of(ordinary, orders[..number], false)
    invariant every done in 0..number { lists(rush, done) or lists(ordinary, done) }

    arrival = Arrival { order: number, placed_at: order.placed_at }
    if order.is_rush { rush.push(arrival) } else { ordinary.push(arrival) }
  }

  Backlog {
    rush_held_back,
    cubbies,
    rush: Lane(Policy { batch_size: 1 }, rush),
    ordinary: Lane(policy, ordinary),
    released_at: List.filled(orders.size, none),
  }
}

// Returns how many orders have been released.
pub fn Backlog.released(self) -> Int { @rush.released + @ordinary.released }

// Returns when the next batch goes out, given how many orders are finished. It's none if no order
// is left, or if the batch has to wait for more to finish.
pub fn Backlog.next_release(self, now: Nanos, finished: Int) -> Nanos? {
  claim if succeeds and result is none { @is_at_standstill(now, finished) }
  claim if succeeds and result is some(time) { time >= now }
  claim if succeeds and @is_on_time(now) {
    every later: Nanos {
      if now <= later <= (result else later) { @is_on_time(later) }
    }
  }

  open = @released() - finished
  ordinary = @ordinary.next_release(now, open)
  rush = @next_rush_release(now, open) else return clock.to_nanos(try ordinary)

  // A batch that's due past the end of the clock isn't an overflow yet, since a rush order may
  // still hold it back for good.
  clock.to_nanos(min(rush, ordinary else rush))
}

fn Backlog.next_rush_release(self, now: Nanos, open: Int) -> i128? {
  if @rush_held_back and open >= @cubbies { return none }
  @rush.next_release(now, open)
}

// Releases the batch that `next_release` says is due, and returns its orders. A rush order that's
// waiting goes first. It may have been held back, but no batch of either kind is due until there's
// a cubby for it.
pub fn Backlog.release(edit self, now: Nanos) -> List<Int> {
  proved require @is_on_time(now)
  claim @is_on_time(now)
  claim @rush.arrivals == old @rush.arrivals, @ordinary.arrivals == old @ordinary.arrivals
  claim @rush.policy == old @rush.policy, @ordinary.policy == old @ordinary.policy
  claim result.size <= 1 or every order in result { lists(@ordinary.arrivals, order) }
  claim @released_orders == old @released_orders + result
  claim @released_at.size == old @released_at.size
  claim every finished: Int {
    if (old self).is_within_limit(finished)
        and (old self).next_release(now, finished) returns some(time)
        and time == now {
      @is_within_limit(finished)
    }
  }

  batch = if @rush.has_waiting(now) {
    @rush.release(now, edit @released_at)
  } else {
    @ordinary.release(now, edit @released_at)
  }

  @time = proof_only(now)
  @released_orders = proof_only(@released_orders + batch)
  batch
}
