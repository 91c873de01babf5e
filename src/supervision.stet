// Keeps track of when the supervisor is called and arrives, and of what each visit did.

import ./clock
import ./scenario { Nanos, Supervisor }

// A visit swaps some bins, sends one out on loan, or does nothing.
pub data Visit {
  called_at: Nanos,
  arrived_at: Nanos,
  brought_in: List<Int> = [],  // These bins came within reach, in this order.
  sent_back: List<Int> = [],   // These went to the back of the queue, in this order.
  loaned: Int? = none,
}

pub type Supervision {
  pub readonly supervisor: Supervisor?,
  pub readonly expected: Visit? = none,  // The visit that the supervisor is on the way to.
  pub readonly visits: List<Visit> = [],
}

pub fn Supervision.new(supervisor: Supervisor?) -> Supervision { Supervision { supervisor } }

// Says that there's a supervisor, who isn't already on the way.
pub fn Supervision.can_call(self) -> Bool { @supervisor is not none and @expected is none }

pub fn Supervision.call(edit self, now: Nanos) {
  require @can_call()

  supervisor = @supervisor else panic("there's someone to call")
  @expected = Visit { called_at: now, arrived_at: clock.to_nanos(i128(now) + supervisor.delay) }
}

pub fn Supervision.next_arrival(self) -> Nanos? { @expected?.arrived_at }

// Records what the supervisor did on arriving.
pub fn Supervision.end_visit(
  edit self,
  take brought_in: List<Int> = [],
  take sent_back: List<Int> = [],
  loaned: Int? = none,
) {
  visit = @expected.take() else panic("the supervisor only comes when called")
  @visits.push(Visit { ..visit, brought_in, sent_back, loaned })
}
