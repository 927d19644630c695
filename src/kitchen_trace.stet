// Following a batch's food forward, to wherever it has gone, and recalling it.
part of kitchen

// The ends of a batch are those that it reaches, through any splits and mixtures, and that weren't
// split or mixed themselves. They're in order of their numbers.
pub fn Kitchen.ends(self, id: BatchId) -> List<Numbered> {
  if not @batches.has(id) { fail Refusal.missing(id) }

  // A batch's children have higher numbers, so taking the lowest first meets each one's repeats
  // together.
  var ends = List<Numbered>(), to_read = Heap.of([id], is_earlier), lowest = id
  while to_read.pop(is_earlier) is some(next) {
    if next < lowest { continue }  // Two batches went into this one.
    batch = @batches.get(next) else panic("a batch's children are stored")
    children = batch.children()
    if children.any(child => child <= next) { panic("batches come after their parents") }
    for child in children { to_read.push(child, is_earlier) }
    lowest = BatchId(Int(next) + 1)
    if batch.is_end() { ends.push(Numbered { id: next, batch }) }
  }

  ends
}

fn is_earlier(a: BatchId, b: BatchId) -> Bool { a < b }

pub data Recalled { marked: Int = 0, to_call: Int = 0 }

// Returns how many batches it changed.
pub fn Kitchen.recall(edit self, id: BatchId, reason: Label) -> Recalled {
  claim if succeeds { @follows(old self) }

  recall = Recall { source: id, reason }
  var counts = Recalled {}
  for end in @ends(id) {
    changed = end.batch.after_recall(recall) else continue
    if changed.is_on_hand() { counts.marked += 1 } else { counts.to_call += 1 }
    @save_status(end.id, changed)
  }

  counts
}

// The recalled batches whose shelters haven't been told, in order of their numbers.
pub fn Kitchen.to_call(self) -> List<Numbered> {
  @batches
    .all_with_key(it => it.needs_call, true)
    .to_list()
    .map(((id, batch)) => Numbered { id, batch })
}

pub fn Kitchen.record_call(edit self, id: BatchId, note: Label) {
  claim if succeeds { @follows(old self) }

  @batches.put(id, @batch(id).after_call())
  @note(id, :called(note))
}
