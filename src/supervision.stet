// Keeps track of when the supervisor is called and arrives, and of what each visit did.

import ./clock
import ./scenario { Nanos, Supervisor }

// A visit swaps some bins, sends one out on loan, or does nothing.
pub data Visit {
  called_at: Nanos,
  arrived_at: Nanos,
  brought_in: List<Int> = [],  // These bins came within reach, in this order.
  sent_back: List<Int> = [],   // These went to the back of the queue, in this order.
  loaned: Int? = none,
}

pub type Supervision {
  pub readonly supervisor: Supervisor?,
  pub readonly expected: Visit? = none,  // The visit that the supervisor is on the way to.
  pub readonly visits: List<Visit> = [],
}
  claim if @supervisor is some(supervisor) { supervisor.is_valid() }
  claim if @expected is some(visit) { visit.takes_the_delay_of(@supervisor) }
  claim every visit in @visits { visit.takes_the_delay_of(@supervisor) }
  // The supervisor is never called while on the way.
  claim are_in_turn(@visits)
  claim if @expected is some(next) {
    every visit in @visits { visit.arrived_at <= next.called_at }
  }

pub spec fn Visit.takes_the_delay_of(self, supervisor: Supervisor?) -> Bool {
  supervisor is some(called) and @arrived_at == @called_at + called.delay
}

pub spec fn Visit.does_nothing(self) -> Bool {
  @brought_in.is_empty() and @sent_back.is_empty() and @loaned is none
}

// Says that a visit isn't both a swap and a loan, and that a swap is even and within the reach.
pub spec fn Visit.is_one_remedy(self, reach: Int) -> Bool {
  @brought_in.size == @sent_back.size <= reach and (@loaned is none or @brought_in.is_empty())
}

pub spec fn are_in_turn(visits: [Visit]) -> Bool {
  every i in 1..visits.size { visits[i - 1].arrived_at <= visits[i].called_at }
}

// Says that no visit is in the future, and no arrival is overdue.
pub spec fn Supervision.is_on_time(self, now: Nanos) -> Bool {
  (every visit in @visits { visit.arrived_at <= now }) and (@next_arrival() else now) >= now
}

pub fn Supervision.new(supervisor: Supervisor?) -> Supervision {
  proved require if supervisor is some(given) { given.is_valid() }

  Supervision { supervisor }
}

// Says that there's a supervisor, who isn't already on the way.
pub fn Supervision.can_call(self) -> Bool { @supervisor is not none and @expected is none }

pub fn Supervision.call(edit self, now: Nanos) {
  require @can_call()
  proved require @is_on_time(now)
  claim @is_on_time(now)

  supervisor = @supervisor else panic("there's someone to call")
  @expected = Visit { called_at: now, arrived_at: clock.to_nanos(i128(now) + supervisor.delay) }
}

pub fn Supervision.next_arrival(self) -> Nanos? { @expected?.arrived_at }

// Records what the supervisor did on arriving.
pub fn Supervision.end_visit(
  edit self,
  take brought_in: List<Int> = [],
  take sent_back: List<Int> = [],
  loaned: Int? = none,
) {
  visit = @expected.take() else panic("the supervisor only comes when called")
  @visits.push(Visit { ..visit, brought_in, sent_back, loaned })
}
