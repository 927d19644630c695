// The rules that every saved change has to keep.
part of kitchen

pub Kitchen is saved_state.Stored {
  // This runs after every change, and nothing is saved if a rule is broken.
  fn rules(before: Kitchen, after: Kitchen, edit tx: saved_state.Tx) {
    kept_time = tx.keeps_rule("time never goes back", after.now >= before.now)
    proved require kept_time

    marks_stay = after.batches.all_changes(before.batches, (_, was, now) => keeps_mark(was, now))
    kept_marks_stay =
      tx.keeps_rule("a batch that's marked for discard can only be thrown out", marks_stay)
    proved require kept_marks_stay

    only_on_hand = after.batches.all_old_rows(before.batches, batch => batch.is_on_hand())
    kept_only_on_hand =
      tx.keeps_rule("a batch that has left the kitchen never changes", only_on_hand)
    proved require kept_only_on_hand

    history_is_fixed = after.entries.all_old_rows(before.entries, _ => false)
    kept_history_is_fixed =
      tx.keeps_rule("an entry in a history is never changed or removed", history_is_fixed)
    proved require kept_history_is_fixed

    gained = after.batches.total_change(before.batches, batch => portions_held(batch))
    opened = i128(after.portions_opened) - i128(before.portions_opened)
    kept_portions =
      tx.keeps_rule("every portion is on hand, released or thrown out", gained == opened)
    proved require kept_portions
  }
}

// Once a batch's food has gone into others, its portions count there.
fn portions_held(batch: Batch) -> Int {
  if batch.status is :split(_, _) | :mixed(_) { 0 } else { batch.portions }
}

fn keeps_mark(was: Batch?, now: Batch?) -> Bool {
  match was?.status {
    some(:marked(_)) => now?.status is some(:marked(_) | :dumped(_))
    some(:dumped(_)) => now?.status is some(:dumped(_))
    else => true
  }
}

// The rules above as one claim, which lets each step be proved by itself.
pub spec fn Kitchen.follows(self, before: Kitchen) -> Bool {
  @keeps_records(before) and @portions_add_up(before, in_transit: 0)
}

spec fn Kitchen.keeps_records(self, before: Kitchen) -> Bool {
  keeps_batches = every id: BatchId {
    if before.batches.row(id) is some(was) {
      @batches.row(id) is some(now)
        and keeps_mark(was, now)
        and (was.is_on_hand() or identical(now, was))
    }
  }

  keeps_entries = every key: (BatchId, Int) {
    if before.entries.row(key) is some(was) {
      @entries.row(key) is some(now) and identical(now, was)
    }
  }

  @now >= before.now and keeps_batches and keeps_entries
}

// Partway through a split or a mix, some portions have left one batch and not yet reached the next.
spec fn Kitchen.portions_add_up(self, before: Kitchen, in_transit: Int) -> Bool {
  @batches.sum_change(before.batches, batch => portions_held(batch))
    == @portions_opened - before.portions_opened - in_transit
}
