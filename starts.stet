// Keeps the latest start of each term, for a window that slides to the right.

// A place where a hit of this term starts.
data Start { at: Size, term: Size }

fn is_earlier(a: Start, b: Start) -> Bool { a.at < b.at }

// One hit may lie inside another, so the starts don't arrive in order, and it takes a heap to find
// the earliest. A start that's been replaced stays in the heap until it comes to the top.
// `known_count` is the number of terms that have a start.
pub type Starts {
  pub readonly latest: List<Size?>,
  pub readonly known_count: Size,
  queue: Heap<Start>,
}
  claim @known_count == @latest.count(start => start is not none)
  claim is_heap(@queue.items(), is_earlier)
  claim every start in @queue.items() { start.term < @latest.size }
  claim every term in 0..@latest.size {
    if @latest[term] is some(at) { @queue.items().has(Start { at, term }) }
  }

pub fn Starts.new(term_count: Size) -> Starts {
  claim result.latest.size == term_count and every start in result.latest { start is none }

  Starts { latest: List<Size?>.filled(term_count, none), known_count: 0, queue: Heap() }
}

// Forgets every start. The time depends on how many were added, and not on the number of terms.
pub fn Starts.clear(edit self) {
  claim @latest.size == old @latest.size and every start in @latest { start is none }

  for start in @queue.unordered() { @latest[start.term] = none }
  @queue.clear()
  @known_count = 0
}

pub fn Starts.add(edit self, term: Size, at: Size) {
  proved require term < @latest.size
  claim @latest == (old @latest).with_item_at(term, some(max(at, (old @latest)[term] else 0)))

  if @latest[term] is some(known) {
    if known >= at { return }
  } else {
    @known_count += 1
  }

  @latest[term] = at
  @queue.push(Start { at, term }, is_earlier)
}

// Forgets each term whose latest start is before `reach`, and returns the earliest that's left.
pub fn Starts.drop_before(edit self, reach: Size) -> Size? {
  claim @latest.size == old @latest.size
  claim every term in 0..@latest.size {
    @latest[term] == if (old @latest)[term] is some(at) and at >= reach { some(at) } else { none }
  }

  claim if result is some(earliest) { @latest.has(some(earliest)) }
  claim every start in @latest {
    if start is some(at) { result is some(earliest) and earliest <= at }
  }

  loop {
    decreases @queue.size
    invariant every term in 0..@latest.size {
      @latest[term] == (old @latest)[term]
        or (@latest[term] is none and (old @latest)[term] is some(at) and at < reach)
    }

    first = copy try @queue.peek()
    if @latest[first.term] == first.at {
      if first.at >= reach { return first.at }
      @latest[first.term] = none
      @known_count -= 1
    }

    @queue.pop(is_earlier)
  }
}
