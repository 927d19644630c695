// Keeps enough memory free for the largest command.
//
// Once three quarters of the limit is in use, the runtime stops any command that needs much, and
// its connection is lost. So the records have to stop growing well short of that.
import runtime
import server/config

const megabyte = 1 << 20

// The costliest command is a RECALL of 5,000 batches that are out, with the longest names, and it
// takes about 30 MB. test/largest.stet sends it.
const command_room = 32 * megabyte

// Marks go on after other steps have stopped, so the records may take this much of that room.
const mark_room = 6 * megabyte

// This leaves room for 5,000 batches with the longest names.
const least_limit = 64 * megabyte

// The last of the memory is kept for the food that's already on hand.
pub fn has_room_for_batches() -> Bool { config.has_memory_for_growth(command_room) }

pub fn has_room_for_steps() -> Bool { leaves_free(command_room) }

// Call this once the records have been read.
pub fn check_at_start() {
  limit = runtime.read(:memory_limit) else return

  // This is the limit at which the records and a command's room take 70%.
  advised = max(least_limit, (records_size() + command_room) * 10 / 7).ceil_div(megabyte)
  if limit < least_limit or not leaves_free(command_room - mark_room) {
    fail config.invalid("STET_MEMORY", "too low for this kitchen. Set it to {advised}M or more")
  }

  if not has_room_for_steps() {
    Log.line("memory is full, so food can only be marked. Set STET_MEMORY to {advised}M or more")
  }
}

fn leaves_free(room: Int) -> Bool {
  limit = runtime.read(:memory_limit) else return true
  records_size() + room <= limit / 4 * 3
}

fn records_size() -> Int {
  runtime.read(:memory_long_lived) else panic("a server that has a memory limit measures its use")
}
