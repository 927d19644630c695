// Following a batch's food forward, to wherever it has gone, and recalling it.
part of kitchen

// A batch reaches itself and everything made from it. Children have higher numbers.
pub spec fn Kitchen.reaches(self, id: BatchId, other: BatchId) -> Bool {
  decreases Int(other) - Int(id)
  claim if result { id <= other }

  id == other
    or (@batches.row(id) is some(batch) and any child: BatchId {
      batch.went_into(child) and id < child <= other and @reaches(child, other)
    })
}

// A batch's ends are those that it reaches which weren't split or mixed.
pub spec fn Kitchen.has_end(self, id: BatchId, end: BatchId) -> Bool {
  @reaches(id, end)
    and @batches.row(end) is some(batch)
    and batch.status is not :split(_, _) | :mixed(_)
}

// **Tracing.** Returns exactly a batch's ends, once each and in order of their numbers.
pub fn Kitchen.ends(self, id: BatchId) -> List<Numbered> {
  claim succeeds == (@batches.row(id) is not none)
  claim if succeeds { @lists_ends(result, id, below: none) }

  if not @batches.has(id) { fail Refusal.missing(id) }

  // Children have higher numbers, so taking the lowest first brings a batch's repeats together.
  var ends = List<Numbered>(), to_read = Heap.of([id], is_earlier), lowest = id
  while to_read.pop(is_earlier) is some(next) {
    invariant is_heap(to_read.items(), is_earlier) and @lists_ends(ends, id, below: lowest)
    invariant every other: BatchId {
      if other >= lowest {
        @reaches(id, other)
          == any waiting in to_read.items() { waiting >= lowest and @reaches(waiting, other) }
      }
    }

    if next < lowest { continue }  // Two batches went into this one.
    batch = @batches.get(next) else panic("a batch's children are stored")
    children = batch.children()
    if children.any(child => child <= next) { panic("batches come after their parents") }

    spec rest = to_read.items()
    for done, child in children {
      invariant is_heap(to_read.items(), is_earlier)
      invariant is_permutation(to_read.items(), rest + children[..done])

      to_read.push(child, is_earlier)
    }

    prove every child in children { to_read.items().has(child) }
    prove every waiting in rest { to_read.items().has(waiting) }
    prove every other: BatchId {
      if other > next {
        @reaches(next, other) == any child in children { @reaches(child, other) }
      }
    }

    lowest = BatchId(Int(next) + 1)
    if batch.is_end() { ends.push(Numbered { id: next, batch }) }
  }

  ends
}

// Partway through the walk, only the batches with numbers under `below` have been read.
spec fn Kitchen.lists_ends(self, ends: [Numbered], id: BatchId, below: BatchId?) -> Bool {
  are_ends = every end in ends {
    @has_end(id, end.id)
      and @batches.row(end.id) == end.batch
      and (below is none or (below is some(limit) and end.id < limit))
  }

  misses_none = every other: BatchId {
    if @reaches(id, other) and (below is none or (below is some(limit) and other < limit)) {
      @batches.row(other) is not none
        and (not @has_end(id, other) or ends.any(end => end.id == other))
    }
  }

  batch.is_in_order(ends) and are_ends and misses_none
}

fn is_earlier(a: BatchId, b: BatchId) -> Bool { a < b }

// ## Recalling

pub data Recalled { marked: Int = 0, to_call: Int = 0 }

// Returns how many batches it changed.
pub fn Kitchen.recall(edit self, id: BatchId, reason: Label) -> Recalled {
  claim succeeds == ((old @batches).row(id) is not none)
  claim if succeeds { @follows(old self) and @has_recalled(old self, id, reason) }
  claim if succeeds { @has_stopped(id) and @has_only_stopped(old self, id) }

  counts = @recall_each(@ends(id), Recall { source: id, reason })
  prove @has_recalled(old self, id, reason)

  counts
}

fn Kitchen.recall_each(edit self, ends: [Numbered], recall: Recall) -> Recalled {
  proved require batch.is_in_order(ends)
  proved require every end in ends { @batches.row(end.id) == end.batch }
  claim @has_recalled_each(old self, ends, recall)

  var counts = Recalled {}
  for done, end in ends {
    invariant @has_recalled_each(old self, ends[..done], recall)
    invariant every i in done..ends.size { @leaves_alone(old self, ends[i].id) }

    spec before = self
    @recall_one(end, recall, edit counts)
    proof records_stay_kept(old self, before, self)
  }

  counts
}

fn Kitchen.recall_one(edit self, end: Numbered, recall: Recall, edit counts: Recalled) {
  proved require @batches.row(end.id) == end.batch
  claim @keeps_records(old self) and @portions_add_up(old self, in_transit: 0)
  claim @shows_recall(old self, end.id, recall)
  claim every other: BatchId { other == end.id or @leaves_alone(old self, other) }

  changed = end.batch.after_recall(recall, @holding_rules(), @now) else return
  if changed.is_on_hand() { counts.marked += 1 } else { counts.to_call += 1 }
  @save_status(end.id, changed)
}

spec fn Kitchen.has_recalled_each(self, before: Kitchen, ends: [Numbered], recall: Recall) -> Bool {
  are_recalled = every end in ends { @shows_recall(before, end.id, recall) }
  keeps_others = every other: BatchId {
    ends.any(end => end.id == other) or @leaves_alone(before, other)
  }

  are_recalled
    and keeps_others
    and @keeps_records(before)
    and @portions_add_up(before, in_transit: 0)
}

// Whether all that has happened to the batches since `before` is this recall.
pub spec fn Kitchen.has_recalled(self, before: Kitchen, source: BatchId, reason: Label) -> Bool {
  every id: BatchId {
    if before.has_end(source, id) {
      @shows_recall(before, id, Recall { source, reason })
    } else {
      @leaves_alone(before, id)
    }
  }
}

// What a recall does to one of its ends.
spec fn Kitchen.shows_recall(self, before: Kitchen, id: BatchId, recall: Recall) -> Bool {
  was = before.batches.row(id) else return false
  now = @batches.row(id) else return false
  has_right_status = match was.status {
    :usable if not before.has_run_out(id, before.now) => now.status == :marked(:by_recall(recall))
    :released(shelter, _) => now.status == :recalled(shelter, recall, is_told: false)
    else => return @leaves_alone(before, id)
  }

  has_right_status
    and is_same_but_for_status(was, now)
    and @entries.count_in(:under(id)) == before.entries.count_in(:under(id)) + 1
}

spec fn Kitchen.leaves_alone(self, before: Kitchen, id: BatchId) -> Bool {
  @batches.row(id) == before.batches.row(id)
    and @entries.count_in(:under(id)) == before.entries.count_in(:under(id))
}

// Whether nothing has changed since `before` but this batch's ends that were out or had time left.
pub spec fn Kitchen.has_only_stopped(self, before: Kitchen, source: BatchId) -> Bool {
  every id: BatchId {
    @leaves_alone(before, id) or (before.has_end(source, id) and not before.has_run_out(id, @now))
  }
}

// Whether a batch would be out of time at `now`, but has no mark.
pub spec fn Kitchen.has_run_out(self, id: BatchId, now: Instant) -> Bool {
  @batches.row(id) is some(batch)
    and batch.status is :usable
    and @rules_in_force is some(rules)
    and now >= batch.food.deadline(rules).at
}

// Whether none of a batch's food can be used, and all of it that went out has been recalled.
pub spec fn Kitchen.has_stopped(self, id: BatchId) -> Bool {
  every other: BatchId {
    if @reaches(id, other) {
      @batches.row(other) is some(batch)
        and (batch.status is not :usable | :released(_, _) or @has_run_out(other, @now))
    }
  }
}

// A batch reaches the same ones for as long as none of them is split or mixed.
proof fn same_reach(before: Kitchen, after: Kitchen, id: BatchId, end: BatchId) {
  require every other: BatchId {
    if before.reaches(id, other) {
      before.batches.row(other) is some(was)
        and after.batches.row(other) is some(now)
        and (now.status == was.status or (was.is_end() and now.is_end()))
    }
  }

  decreases Int(end) - Int(id)
  claim after.reaches(id, end) == before.reaches(id, end)

  prove every child: BatchId {
    if before.batches.row(id) is some(was) and was.went_into(child) and id < child <= end {
      after.reaches(child, end) == before.reaches(child, end)
    }
  } by {
    same_reach(before, after, child, end)
  }
}

// ## Calling the shelters

pub spec fn Kitchen.awaits_call(self, id: BatchId) -> Bool {
  match @batches.row(id)?.status {
    some(:recalled(_, _, is_told: false)) => true
    some(:marked(reason) | :dumped(reason)) => reason is :recalled_from(_, _, is_told: false, _)
    else => false
  }
}

spec fn Kitchen.keeps_calls(self, before: Kitchen) -> Bool {
  every id: BatchId {
    if before.awaits_call(id) { @awaits_call(id) }
  }
}

// The recalled batches whose shelters haven't been told, in order of their numbers.
pub fn Kitchen.to_call(self) -> List<Numbered> {
  claim batch.is_in_order(result)
  claim every item in result {
    @awaits_call(item.id) and @batches.row(item.id) == item.batch
  }

  claim every id: BatchId {
    if @awaits_call(id) { result.any(item => item.id == id) }
  }

  @batches
    .all_with_key(it => it.needs_call, true)
    .to_list()
    .map(((id, batch)) => Numbered { id, batch })
}

pub fn Kitchen.record_call(edit self, id: BatchId, note: Label) {
  claim succeeds == (old self).awaits_call(id)
  claim if succeeds { @follows(old self) and not @awaits_call(id) }
  claim every other: BatchId { other == id or @leaves_alone(old self, other) }

  @batches.put(id, @batch(id).after_call())
  @note(id, :called(note))
}
