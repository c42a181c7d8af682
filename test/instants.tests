// The clock of the tests that drive the engine themselves.
import /src/events { Instant }

pub fn at(elapsed: Duration) -> Instant { Instant { time: Moment.epoch() + elapsed, elapsed } }
