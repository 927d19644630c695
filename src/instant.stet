// The kitchen's own time, which the food's limits run on.
//
// It takes in every jump forward of the machine's clock, and none back, so it can outrun a Moment,
// which ends after 18,000 years.
import server/store

pub data Time { micros: i128 }

pub Time is Ordered

pub Time is store.Row {
  version = 2
  fn upgrade(take old: Moment) -> Time { Time { micros: old.micros() } }
}

// A time that the kitchen can reach. There's room for 2^66 of the longest possible jumps, and for
// any deadline after that.
pub type Instant = Time where -(1 << 126) <= it.micros <= 1 << 126

pub const zero: Instant = Time { micros: 0 }

pub fn Time.plus(self, span: Duration) -> Time { Time { micros: @micros + span.micros() } }

// This is for two times in the life of one batch. Others may be too far apart for a Duration.
pub fn Time.since(self, earlier: Time) -> Duration { Int(@micros - earlier.micros) * 1us }
