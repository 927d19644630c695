// Following a batch's food forward, to wherever it has gone.
part of kitchen

// The ends of a batch are those that it reaches, through any splits and mixtures, and that weren't
// split or mixed themselves. They're in order of their numbers.
pub fn Kitchen.ends(self, id: BatchId) -> List<Numbered> {
  if not @batches.has(id) { fail Refusal.missing(id) }

  // A batch's children have higher numbers, so taking the lowest first meets each one's repeats
  // together.
  var ends = List<Numbered>(), to_read = Heap.of([id], is_earlier), lowest = id
  while to_read.pop(is_earlier) is some(next) {
    if next < lowest { continue }  // Two batches went into this one.
    batch = @batches.get(next) else panic("a batch's children are stored")
    children = batch.children()
    if children.any(child => child <= next) { panic("batches come after their parents") }
    for child in children { to_read.push(child, is_earlier) }
    lowest = BatchId(Int(next) + 1)
    if batch.is_end() { ends.push(Numbered { id: next, batch }) }
  }

  ends
}

fn is_earlier(a: BatchId, b: BatchId) -> Bool { a < b }
