// Reads the parts of a report that several files of tests look at.

import /putwall { Report }
import /src/bins { Bin }
import /src/supervision { Visit }

pub fn released_at(report: Report) -> List<Int?> { report.orders.map(order => order.released_at) }

pub fn packed_at(report: Report) -> List<Int?> { report.orders.map(order => order.packed_at) }

pub fn does_something(visit: Visit) -> Bool {
  not visit.brought_in.is_empty() or visit.loaned is not none
}

// This only tells apart the events that some test treats differently. A bin's emptying counts as
// part of its return.
pub type Event = release | return_of(Bin) | arrival_of(Visit) | other

// Returns every time in a report, and what happened then.
pub fn events_in(report: Report) -> List<(Int, Event)> {
  var events: List<(Int?, Event)> = [
    (report.ended_at, :other),
    (report.gridlock?.wall_stopped_at, :other),
  ]

  for order in report.orders {
    events.push((order.released_at, :release))
    for time in [order.stay?.since, order.complete_at, order.packed_at] {
      events.push((time, :other))
    }
  }

  for bin in report.bins {
    events.push((bin.sent_at, :other))
    for time in [bin.returned_at, bin.emptied_at] { events.push((time, :return_of(bin))) }
  }

  for shortage in report.shortages { events.push((shortage.official_at, :other)) }
  for visit in report.visits {
    events.extend([(visit.called_at, :other), (visit.arrived_at, :arrival_of(visit))])
  }

  events.filter_map(((time, event)) => (try time, event))
}
