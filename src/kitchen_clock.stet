// Moving the kitchen's time on.
part of kitchen

// What `now` would be if the kitchen caught up with the machine's clock.
pub fn Kitchen.time_at(self, wall: Moment) -> Time { @now.plus(max(wall - @wall, 0s)) }

// Call this or `catch_up` before each step. `reached` is a time that's known to have come, whatever
// the machine's clock says.
pub fn Kitchen.move_time_on(edit self, start: StartId, wall: Moment, reached: Instant) {
  @stopped = @untold_stop(start)
  @last_start = start
  @now = max(@time_at(wall), reached)
  @wall = wall
}

// Whether the time is worth saving between commands: a batch is usable, or one that went out might
// still come back with time left.
pub fn Kitchen.needs_time_saved(self) -> Bool { @has_usable_batch() or @now < @out_until }
