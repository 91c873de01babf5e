import ./scenario { Nanos }

// This is the only way that a run can fail once it has begun.
pub data Overflow {}

// Times are worked out as i128s, and come back through here.
pub fn to_nanos(time: i128) -> Nanos { Int.of(time) else fail Overflow {} }
