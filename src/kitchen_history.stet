// Writing and listing the batches' histories.
part of kitchen

fn Kitchen.note(edit self, id: BatchId, take event: Event) {
  @entries.insert((id, @entries.count_under(id)), Entry { at: @wall, event })
}

// Every change to a batch adds to this.
pub fn Kitchen.entry_count(self) -> Size { @entries.size() }

// ## What a history is

// Whether any of batch `id`'s food was once in `source`. Parents have lower numbers.
pub spec fn Kitchen.comes_from(self, id: BatchId, source: BatchId) -> Bool {
  decreases Int(id) - Int(source)
  claim if result { source <= id }

  id == source
    or (@batches.row(id) is some(batch)
      and any parent in batch.parents { source <= parent < id and @comes_from(parent, source) })
}

// A batch's history is its own entries, after those of every batch that its food came from. These
// are their keys.
pub spec fn Kitchen.whole_history(self, id: BatchId) -> [(BatchId, Int)] {
  @history_after(id, BatchId(0))
}

// The part of it that's about batches with higher numbers than `low`.
spec fn Kitchen.history_after(self, id: BatchId, low: BatchId) -> [(BatchId, Int)] {
  decreases Int(id) - Int(low)

  if low >= id { return [] }
  owner = BatchId(Int(low) + 1)
  later = @history_after(id, owner)
  if @comes_from(id, owner) { @own_entries(owner) + later } else { later }
}

spec fn Kitchen.own_entries(self, owner: BatchId) -> [(BatchId, Int)] {
  claim result.size == @entries.count_in(:under(owner))
  claim every i in 0..result.size { result[i].0 == owner and result[i].1 == i }

  range_list(0, @entries.count_in(:under(owner))).map(number => (owner, number))
}

// **Splitting.** A piece's history is the whole of its pot's, and then its own entries.
pub proof fn Kitchen.piece_has_pots_history(self, piece: BatchId, pot: BatchId) {
  require @batches.row(piece) is some(batch) and batch.parents == [pot], BatchId(0) < pot < piece
  claim @whole_history(piece) == @whole_history(pot) + @own_entries(piece)

  @shares_history(piece, pot, BatchId(0))
}

proof fn Kitchen.shares_history(self, piece: BatchId, pot: BatchId, low: BatchId) {
  require @batches.row(piece) is some(batch) and batch.parents == [pot], low <= pot < piece
  decreases Int(pot) - Int(low)
  claim @history_after(piece, low) == @history_after(pot, low) + @own_entries(piece)

  if low < pot {
    @shares_history(piece, pot, BatchId(Int(low) + 1))
  } else {
    @skips_others(piece, pot, BatchId(Int(piece) - 1))
  }
}

// ## Listing it

// Returns up to `count` entries of a batch's history, leaving out the last `skipped`.
pub fn Kitchen.history(self, id: BatchId, skipped: Size, count: Size) -> List<(BatchId, Entry)> {
  spec whole = @whole_history(id)
  spec end = max(whole.size - skipped, 0)
  claim succeeds == (@batches.row(id) is not none)
  claim if succeeds {
    result.size == min(count, end) and every i in 0..result.size {
      result[i].0 == whole[end - result.size + i].0
        and @entries.row(whole[end - result.size + i]) == result[i].1
    }
  }

  if not @batches.has(id) { fail Refusal.missing(id) }
  @latest_keys(id, skipped, count)
    .reversed()
    .map(key => (key.0, @entries.get(key) else panic("a batch's entries count from 0")))
}

// Going downward from `id` reads only the batches that are needed.
fn Kitchen.latest_keys(self, id: BatchId, skipped: Size, count: Size) -> List<(BatchId, Int)> {
  require Int(id) >= 1
  claim is_latest_of(result, @whole_history(id), skipped, count)

  var found = List<(BatchId, Int)>(), to_skip = skipped, sources = Sources(id)
  while found.size < count {
    invariant is_latest_of(found, @history_after(id, sources.highest), skipped, count)
    invariant to_skip == max(skipped - @history_after(id, sources.highest).size, 0)

    spec high = sources.highest
    owner = @next_source(edit sources, proof_only(id)) else {
      proof @skips_others(id, BatchId(0), high)
      return found
    }

    proof @skips_others(id, owner, high)
    size = @entries.count_under(owner)
    last = size - 1 - to_skip
    found.append(List.filled_by(max(min(last + 1, count - found.size), 0), i => (owner, last - i)))
    to_skip = max(to_skip - size, 0)
  }

  proof @ends_with_later(id, BatchId(0), sources.highest)
  found
}

// Whether `found` is the last `count` of `all` but for the last `skipped`, from the latest back.
spec fn is_latest_of(
  found: [(BatchId, Int)],
  all: [(BatchId, Int)],
  skipped: Int,
  count: Int,
) -> Bool {
  found.size == min(max(all.size - skipped, 0), count)
    and every i in 0..found.size { found[i] == all[all.size - 1 - skipped - i] }
}

// A walk down through the batches that one batch's food came from. It has passed those over
// `highest`, and `to_read` has their parents.
data Sources { to_read: Heap<BatchId>, highest: BatchId }

fn is_later(a: BatchId, b: BatchId) -> Bool { a > b }

fn Sources.new(id: BatchId) -> Sources { Sources { to_read: Heap.of([id], is_later), highest: id } }

spec fn Kitchen.is_walking(self, sources: Sources, id: BatchId) -> Bool {
  BatchId(0) <= sources.highest <= id
    and is_heap(sources.to_read.items(), is_later)
    and every source: BatchId {
      if source <= sources.highest {
        @comes_from(id, source) == any waiting in sources.to_read.items() {
          waiting <= sources.highest and @comes_from(waiting, source)
        }
      }
    }
}

fn Kitchen.next_source(self, edit sources: Sources, id: ProofOnly<BatchId>) -> BatchId? {
  proved require @is_walking(sources, id)
  claim if result is some(owner) {
    @is_walking(sources, id)
      and owner <= old sources.highest
      and @comes_from(id, owner)
      and Int(sources.highest) == Int(owner) - 1
  }

  // It passes over none.
  claim every other: BatchId {
    if (result else BatchId(0)) < other <= old sources.highest { not @comes_from(id, other) }
  }

  while sources.to_read.pop(is_later) is some(owner) {
    invariant @is_walking(sources, id) and sources.highest == old sources.highest

    if owner > sources.highest { continue }  // Two batches had this parent.
    parents = @batches.get(owner)?.parents else panic("a batch's parents are stored")
    if Int(owner) < 1 or parents.any(parent => parent >= owner) {
      panic("batches count from 1, and come after their parents")
    }

    spec rest = sources.to_read.items()
    for done, parent in parents {
      invariant is_heap(sources.to_read.items(), is_later)
      invariant is_permutation(sources.to_read.items(), rest + parents[..done])

      sources.to_read.push(parent, is_later)
    }

    sources.highest = BatchId(Int(owner) - 1)
    return owner
  }

  none
}

proof fn Kitchen.skips_others(self, id: BatchId, low: BatchId, high: BatchId) {
  require low <= high,
    every other: BatchId {
      if low < other <= high { not @comes_from(id, other) }
    }

  decreases Int(high) - Int(low)
  claim @history_after(id, low) == @history_after(id, high)

  if low < high { @skips_others(id, BatchId(Int(low) + 1), high) }
}

proof fn Kitchen.ends_with_later(self, id: BatchId, low: BatchId, high: BatchId) {
  require low <= high
  decreases Int(high) - Int(low)

  spec all = @history_after(id, low)
  spec later = @history_after(id, high)
  claim all.size >= later.size and all[all.size - later.size..] == later

  if low < high { @ends_with_later(id, BatchId(Int(low) + 1), high) }
}

proof fn Kitchen.lists_entry(self, id: BatchId, key: (BatchId, Int), low: BatchId) {
  require low < key.0, @comes_from(id, key.0), 0 <= key.1 < @entries.count_in(:under(key.0))
  decreases Int(key.0) - Int(low)
  claim @history_after(id, low).has(key)

  if Int(low) + 1 < Int(key.0) {
    @lists_entry(id, key, BatchId(Int(low) + 1))
  } else {
    prove @history_after(id, low)[key.1] == key
  }
}
