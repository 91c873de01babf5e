import ./scenario { Nanos, Problem }

// Times are worked out as i128s, and come back through here.
pub fn to_nanos(time: i128) -> Nanos { Int.of(time) else fail Problem.clock_overflow }
