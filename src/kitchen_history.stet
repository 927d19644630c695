// Writing and listing the batches' histories.
part of kitchen

fn Kitchen.note(edit self, id: BatchId, take event: Event) {
  @entries.insert((id, @entries.count_under(id)), Entry { at: @wall, event })
}

// A batch's history is its own entries, after those of every batch that its food came from. This
// returns up to `count` entries, in order of their batches, leaving out the last `skipped`.
pub fn Kitchen.history(self, id: BatchId, skipped: Size, count: Size) -> List<(BatchId, Entry)> {
  var found = List<(BatchId, Entry)>(), to_skip = skipped

  // Parents have lower numbers than their children, so going downward reads only what's needed.
  var to_read = Heap.of([id], (a, b) => a > b)
  while found.size < count and to_read.pop((a, b) => a > b) is some(owner) {
    if to_read.peek() is some(next) and next == owner { continue }
    for parent in @batch(owner).parents { to_read.push(parent, (a, b) => a > b) }

    size = @entries.count_under(owner)
    wanted = @entries.all().under(owner).before((owner, size - to_skip))
    for entry in wanted.reversed().limit(count - found.size).values() { found.push((owner, entry)) }
    to_skip = max(to_skip - size, 0)
  }

  found.reversed()
}
