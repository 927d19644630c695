const start = Moment.from_seconds(1_800_000_000)

// Stopwatch.new needs a store.
fn stopwatch_at(steady: MonotonicTime) -> Stopwatch {
  Stopwatch { now: start, wall: start, steady }
}

test "asking for the time doesn't use any up" {
  steady = Clock.monotonic()
  var stopwatch = stopwatch_at(steady)

  // The two clocks are read one after the other, so they never quite agree.
  for count in 1..=1_000 {
    passed = count * 10us
    _ = stopwatch.advance(start + passed - (count % 2) * 1us, steady + passed)
  }

  expect stopwatch.now == start + 10ms
}
