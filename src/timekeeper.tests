const start = Moment.from_seconds(1_800_000_000)

// Stopwatch.new needs a store.
fn stopwatch_at(steady: MonotonicTime) -> Stopwatch {
  Stopwatch { now: instant.zero, steady, wall: start }
}

test "asking for the time doesn't use any up" {
  steady = Clock.monotonic()
  var stopwatch = stopwatch_at(steady)

  // The two clocks are read one after the other, so they never quite agree.
  for count in 1..=1_000 {
    passed = count * 10us
    _ = stopwatch.advance(start + passed - (count % 2) * 1us, steady + passed)
  }

  expect stopwatch.now == instant.zero.plus(10ms)
}

// What happens to the machine before its clocks are next read. Times are in milliseconds.
type Happening = runs(u16) | sleeps(u32) | is_set_back(u32) | is_set_forward(u32)

// The machine's clock is read first, so it may be this many milliseconds out of date.
type Lag = Int where 0 <= it <= 200

test "the kitchen's time is the time that has passed, and any jumps forward" (
  events: List<(Happening, Lag)>,
) {
  var wall = start, steady = Clock.monotonic(), due = 0s
  var stopwatch = stopwatch_at(steady)

  // A jump can't be measured more closely than the clock is read. Nothing else may add an error.
  var margin = 0s
  for (happening, lag) in events {
    match happening {
      :runs(ms) => {
        steady += Int(ms) * 1ms
        wall += Int(ms) * 1ms
        due += Int(ms) * 1ms
      }
      :sleeps(ms) | :is_set_forward(ms) => {
        wall += Int(ms) * 1ms
        due += Int(ms) * 1ms
        margin += 200ms
      }
      :is_set_back(ms) => {
        wall -= Int(ms) * 1ms
        margin += min(Int(ms) * 1ms, 1s)
      }
    }

    passed = stopwatch.advance(wall - lag * 1ms, steady).since(instant.zero)
    expect due - margin <= passed <= due + margin
  }
}

test "time runs on as usual after any number of jumps" (jumps: u8) {
  steady = Clock.monotonic()
  var stopwatch = stopwatch_at(steady)
  for _ in 0..Int(jumps) {
    _ = stopwatch.advance(start + 10_000 * 365 * 24h, steady)
    _ = stopwatch.advance(start, steady)
  }

  before = stopwatch.now
  expect stopwatch.advance(start + 1m, steady + 1m).since(before) == 1m
}
