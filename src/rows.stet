// The order in which the opened bins stand, on each side of the sorters' reach.

// A near bin is within reach, and a queued one waits behind those.
pub type Side = near | queued

// A bin gets the next ticket each time that it's set down, and the lowest ticket goes first.
pub type Ticket = Int

pub data Turn { ticket: Ticket, bin: Int }

// A turn isn't taken out when its bin is moved or picked up. It's dropped on reaching the front.
pub data Row {
  line: Deque<Turn> = Deque(),    // The bins that have been set down.
  workable: Heap<Turn> = Heap(),  // Those with a lot whose order has a cubby.
}

pub data Rows { near: Row = Row {}, queued: Row = Row {}, next_ticket: Ticket = 0 }

pub fn Rows.on(self, side: Side) -> edit Row {
  if side is :near { @near } else { @queued }
}

// Gives a bin a turn behind the others on that side.
pub fn Rows.add(edit self, bin: Int, side: Side, is_workable: Bool) -> Ticket {
  turn = Turn { ticket: @next_ticket, bin }
  @next_ticket += 1
  edit row = @on(side)
  row.line.push_back(turn)
  if is_workable { row.workable.push(turn, is_earlier) }
  turn.ticket
}

pub fn is_earlier(a: Turn, b: Turn) -> Bool { a.ticket < b.ticket }
