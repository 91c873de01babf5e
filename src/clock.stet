import ./scenario { Nanos }

// This is the only way that a run can fail once it has begun.
pub data Overflow {}

// Times are worked out as i128s, and come back through here.
pub fn to_nanos(time: i128) -> Nanos { Int.of(time) else fail Overflow {} }

// Says that something has happened, and no later than the deadline.
pub spec fn is_by(time: Nanos?, deadline: Nanos) -> Bool { time is some(at) and at <= deadline }
