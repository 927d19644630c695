// Decides what may be saved as memory fills, so that enough stays free for the largest command.
//
// Once three quarters of the limit is in use, the runtime stops any command that needs much, and
// its connection is lost. So the records have to stop growing well short of that.
import runtime
import server/config
import server/saved_state
import ./kitchen { Kitchen }
import ./protocol { Command }
import ./refusal { Refusal }

const megabyte = 1 << 20

// The costliest command is a RECALL of 5,000 batches that are out, with the longest names, and it
// takes about 30 MB. test/costliest_commands.stet sends it.
const command_room = 32 * megabyte

// Marks go on after other steps have stopped, so the records may take this much of that room.
const mark_room = 6 * megabyte

// This leaves room for 5,000 batches with the longest names.
const least_limit = 64 * megabyte

// ## What a command may save
//
// New batches stop first, so that the last of the memory goes to the food that's on hand. Other
// steps stop next. Marks and recalls go on, so a batch can be marked for as long as it can be
// released.

pub type Allowance =
  | reserve  // It may use the store's reserve too.
  | usual
  | no_growth  // It may save the time, and a RESUME that adds to no history.

pub fn allowance_for(command: Command) -> Allowance {
  if command.stops_food() { return :reserve }
  if command.makes_batches() and not has_room_for_batches() { fail Refusal.out_of_memory }
  if has_room_for_steps() { :usual } else { :no_growth }
}

// A change would have added to the records when there's no room, so it isn't saved.
pub data Full {}

pub Full is Shown {
  fn text(self) -> LogLine { "memory is full. Raise STET_MEMORY" }
}

// Runs a command inside a change, and returns its reply.
//
// The command runs even when there's no room, so that a cook whose line is at fault is told why.
// The store would take a change that grows, since it knows nothing of `command_room`. Every change
// to a batch adds to its history, so the number of entries shows whether this one did.
pub fn Allowance.enforce(
  self,
  edit kitchen: Kitchen,
  edit tx: saved_state.Tx,
  run: fn(edit Kitchen) -> Text,
) -> Text {
  if self is :reserve { tx.allow_when_full() }
  entries = kitchen.entry_count()
  reply = run(edit kitchen)
  if self is :no_growth and kitchen.entry_count() > entries { fail Full {} }
  reply
}

fn has_room_for_batches() -> Bool { config.has_memory_for_growth(command_room) }

fn has_room_for_steps() -> Bool { leaves_free(command_room) }

// ## Starting

// Call this once the records have been read.
pub fn check_at_start() {
  limit = runtime.read(:memory_limit) else return

  // This is the limit at which the records and a command's room take 70%.
  advised = max(least_limit, (records_size() + command_room) * 10 / 7).ceil_div(megabyte)
  if limit < least_limit or not leaves_free(command_room - mark_room) {
    fail config.invalid("STET_MEMORY", "too low for this kitchen. Set it to {advised}M or more")
  }

  if not has_room_for_steps() {
    Log.line("memory is full, so food can only be marked. Set STET_MEMORY to {advised}M or more")
  }
}

fn leaves_free(room: Int) -> Bool {
  limit = runtime.read(:memory_limit) else return true
  records_size() + room <= limit / 4 * 3
}

fn records_size() -> Int {
  runtime.read(:memory_long_lived) else panic("a server that has a memory limit measures its use")
}
