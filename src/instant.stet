// The kitchen's own time, which the food's limits run on.
//
// It takes in every jump forward of the machine's clock, and none back, so it can outrun a Moment,
// which ends after 18,000 years. An Instant has room for 2^67 of the longest possible jumps.
import server/store

pub data Instant { micros: i128 }

pub Instant is Ordered

pub Instant is store.Row {
  version = 2
  fn upgrade(take old: Moment) -> Instant { Instant { micros: old.micros() } }
}

pub const zero = Instant { micros: 0 }

pub fn Instant.plus(self, span: Duration) -> Instant { Instant { micros: @micros + span.micros() } }

// This is for two times in the life of one batch. Others may be too far apart for a Duration.
pub fn Instant.since(self, earlier: Instant) -> Duration { Int(@micros - earlier.micros) * 1us }
