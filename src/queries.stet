// Answers the requests that only read.
import ./board
import ./kitchen { Kitchen, StartId }
import ./protocol { Query }
import ./refusal { Refusal }
import ./units { BatchId, Page }
import ./wording

const entries_per_page = 200

const waiting_warning =
  "  WARNING: these times may be too long, until RESUME says how long ago the server stopped\n"

// Returns the reply. `now` may be later than the time at which the kitchen was saved.
pub fn run(kitchen: Kitchen, query: Query, start: StartId, now: Moment) -> Text {
  warning = if kitchen.is_waiting(start, now) { waiting_warning } else { "" }
  match query {
    :board => "{warning}{board.report(kitchen.on_hand(), kitchen.holding_rules(), now)}"
    :show(id) => "{warning}OK {summary(kitchen, id, now)}"
    :history(id, page) => "{warning}{history(kitchen, id, page, now)}"
    :help => "{protocol.help()}OK"
    :rules => "{wording.holding_rules(kitchen.holding_rules())}OK"
  }
}

pub fn summary(kitchen: Kitchen, id: BatchId, now: Moment) -> Text {
  wording.summary(id, kitchen.batch(id), kitchen.holding_rules(), now)
}

fn history(kitchen: Kitchen, id: BatchId, page: Page, now: Moment) -> Text {
  // One entry more than a page shows whether there's another page.
  entries = kitchen.history(id, (page - 1) * entries_per_page, entries_per_page + 1)
  if entries.is_empty() { fail Refusal.bad_page }

  var reply = ""
  if entries.size > entries_per_page {
    reply.add("  For earlier entries, type HISTORY {Int(id)} {page + 1}\n")
  }

  for (owner, entry) in entries.last_items(entries_per_page) {
    reply.add("  {wording.entry(owner, entry)}\n")
  }

  "{reply}OK {summary(kitchen, id, now)}"
}
