import ./samples { order_of }

fn backlog_of(policy: Policy, placed_at: [Int]) -> Backlog {
  Backlog(policy, placed_at.map(time => order_of([0], time)), cubbies: 1, rush_held_back: false)
}

test "the oldest orders go first, and a tie goes to the one that's listed first" {
  var backlog = backlog_of(Policy { batch_size: 2 }, [7, 3, 7, 9])
  expect backlog.release(9) == [1, 0]
  expect backlog.release(10) == [2, 3]
  expect backlog.released_at == [9, 9, 10, 10]
  expect backlog.next_release(10, 0) is none
}

test "a batch is due when it's full, or its oldest order has waited long enough" {
  var backlog = backlog_of(Policy { batch_size: 2, max_wait: 10 }, [0, 4, 20, 31])
  expect backlog.next_release(3, 0) == 4 and backlog.next_release(4, 0) == 4
  expect backlog.release(4) == [0, 1]
  expect backlog.next_release(4, 0) == 30
  expect backlog.release(30) == [2]
}

test "even a full batch waits for the interval" {
  var backlog = backlog_of(Policy { batch_size: 1, interval: 50 }, [0, 0])
  expect backlog.next_release(0, 0) == 0
  expect backlog.release(5) == [0]
  expect backlog.next_release(5, 0) == 55
}

test "a batch waits until all of it fits under the limit on open orders" {
  var backlog = backlog_of(Policy { batch_size: 2, max_open_orders: 3 }, [0, 0, 0, 0])
  expect backlog.release(0) == [0, 1]
  expect backlog.next_release(0, 0) is none and backlog.next_release(0, 1) == 0
}

test "an endless wait only overflows the clock if a batch never fills" {
  var backlog = backlog_of(Policy { batch_size: 2, max_wait: Int.max_value() }, [1, 2, 3])
  expect backlog.next_release(0, 0) == 2
  expect backlog.release(2) == [0, 1]
  expect backlog.next_release(2, 0) fails clock.Overflow {}
}
