// Answers the requests that only read.
import ./batch { Numbered }
import ./board
import ./instant { Instant }
import ./kitchen { Kitchen, StartId }
import ./protocol { Query }
import ./refusal { Refusal }
import ./units { BatchId, Page }
import ./wording

const entries_per_page = 200

pub fn waiting_warning(kitchen: Kitchen, start: StartId, now: Instant) -> Str {
  if not kitchen.is_waiting(start, now) { return "" }
  "  WARNING: these times may be too long, until RESUME says how long ago the server stopped\n"
}

// Returns the reply. `now` may be later than the time at which the kitchen was saved.
pub fn run(kitchen: Kitchen, query: Query, start: StartId, now: Instant) -> Text {
  warning = waiting_warning(kitchen, start, now)
  match query {
    :board =>
      "{warning}{board.report(kitchen.on_hand(), kitchen.to_call(), kitchen.holding_rules(), now)}"
    :show(id) => "{warning}OK {summary(kitchen, id, now)}"
    :history(id, page) => "{warning}{history(kitchen, id, page, now)}"
    :trace(id) => {
      ends = kitchen.ends(id)
      trace_lines(kitchen, id, ends, warning, now) + "OK {totals(ends)}"
    }
    :help => "{protocol.help()}OK"
    :rules => "{wording.holding_rules(kitchen.holding_rules())}OK"
  }
}

pub fn summary(kitchen: Kitchen, id: BatchId, now: Instant) -> Text {
  wording.summary(id, kitchen.batch(id), kitchen.holding_rules(), now)
}

fn history(kitchen: Kitchen, id: BatchId, page: Page, now: Instant) -> Text {
  // One entry more than a page shows whether there's another page.
  entries = kitchen.history(id, (page - 1) * entries_per_page, entries_per_page + 1)
  if entries.is_empty() { fail Refusal.bad_page }

  var reply = ""
  if entries.size > entries_per_page {
    reply.add("  For earlier entries, type HISTORY {Int(id)} {page + 1}\n")
  }

  for (owner, entry) in entries.last_items(entries_per_page) {
    reply.add("  {wording.entry(owner, entry)}\n")
  }

  "{reply}OK {summary(kitchen, id, now)}"
}

// All of a trace but its last line. It's given the warning to begin with, since adding that
// afterward would copy a reply that may be very large.
pub fn trace_lines(
  kitchen: Kitchen,
  id: BatchId,
  ends: [Numbered],
  warning: Str,
  now: Instant,
) -> Text {
  claim succeeds == kitchen.has_batch(id)

  var reply: Text = warning
  for end in ends {
    reply.add("  {wording.summary(end.id, end.batch, kitchen.holding_rules(), now)}\n")
  }

  parents = kitchen.batch(id).parents
  if not parents.is_empty() {
    reply.add("  NOTE: {wording.number(id)} was made from {wording.numbers(parents)}")
    reply.add(", so the trouble may have begun there\n")
  }

  reply
}

fn totals(ends: [Numbered]) -> Text {
  var on_hand = 0, released = 0, dumped = 0
  for end in ends {
    match end.batch.status {
      :usable | :marked(_) => on_hand += end.batch.portions
      :released(_, _) | :recalled(_, _, _) => released += end.batch.portions
      :dumped(_) => dumped += end.batch.portions
      :split(_, _) | :mixed(_) => panic("an end wasn't split or mixed")
    }
  }

  "{ends.size.with_noun("batch", "batches")}: {wording.portions(on_hand)} on hand,"
    + " {released.with_commas()} released, {dumped.with_commas()} thrown out"
}
