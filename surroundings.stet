// Adds context to passages, once all of them have been chosen.
import unicode
import ./span { Span, are_apart, never_overlap }
import ./widening { is_aligned, is_edge, is_whole_words }

// Returns each core with up to `context` bytes added on either side, as far as `limit` allows. The
// cores mustn't be empty or overlap. Text between two of them goes to the one that's listed first.
pub fn add_context(
  text: Str,
  cores: [Span],
  limit: Size,
  context: Size,
  is_boundary: fn(Str, Size) -> Bool,
) -> List<Span> {
  proved require never_overlap(cores)
  proved require every core in cores { 0 < core.size() <= limit and core.end <= text.size }
  proved require every core in cores { text.is_boundary(core.start) and text.is_boundary(core.end) }
  claim result.size == cores.size and never_overlap(result)
  claim every i, core in cores { result[i].covers(core) and result[i].size() <= limit }
  claim every i, core in cores {
    core.start - context <= result[i].start and result[i].end <= core.end + context
  }

  claim every i, core in cores {
    if is_whole_words(text, core, is_boundary) { is_whole_words(text, result[i], is_boundary) }
  }

  var taken = copy cores, grown = List<Span>()
  taken.sort_by_int(core => core.start)
  for done, core in cores {
    invariant grown.size == done and never_overlap(grown)
    invariant every span in taken { span.start < span.end <= text.size }
    invariant every j in 0..taken.size {
      every i in 0..j { taken[i].end <= taken[j].start }
    }

    invariant every i in 0..done { taken.has(grown[i]) }
    invariant every j in done..cores.size { taken.has(cores[j]) }
    invariant every j in done..cores.size {
      every i in 0..done { are_apart(grown[i], cores[j]) }
    }

    place = taken.partition_point(other => other.start < core.start)
    prove place < taken.size and taken[place] == core
    free_start = if place > 0 { taken[place - 1].end } else { 0 }
    free_end = if place + 1 < taken.size { taken[place + 1].start } else { text.size }
    room = Span {
      start: max(free_start, core.start - context),
      end: min(free_end, core.end + context),
    }

    taken[place] = grow(text, core, room, origin: 0, limit, is_boundary)
    grown.push(taken[place])
  }

  grown
}

// Returns as much of the start of the text as fits the limit, without the spaces at either end. It
// may be empty.
pub fn opening(text: Str, limit: Size, is_boundary: fn(Str, Size) -> Bool) -> Span {
  claim result.size() <= limit and is_whole_words(text, result, is_boundary)

  start = start_between(text, 0, text.size, origin: 0, is_boundary)
  Span { start, end: end_between(text, start, min(text.size, start + limit), is_boundary) }
}

// Each side is offered half of the spare length, and then whatever the other side didn't use.
// `origin` is where the text or the paragraph starts, so punctuation that's there closed no word.
pub fn grow(
  text: Str,
  core: Span,
  room: Span,
  origin: Size,
  limit: Size,
  is_boundary: fn(Str, Size) -> Bool,
) -> Span {
  proved require room.covers(core) and core.size() <= limit
  proved require text.is_boundary(core.start), text.is_boundary(core.end)
  claim room.covers(result) and result.covers(core) and result.size() <= limit
  claim if is_whole_words(text, core, is_boundary) { is_whole_words(text, result, is_boundary) }

  half = (limit - core.size()) / 2
  fair_start =
    start_between(text, max(room.start, core.start - half), core.start, origin, is_boundary)
  end = end_between(text, core.end, min(room.end, fair_start + limit), is_boundary)
  start = start_between(text, max(room.start, end - limit), core.start, origin, is_boundary)
  Span { start, end }
}

// Returns the earliest good place to start in low..=high, where `high` is an edge.
fn start_between(
  text: Str,
  low: Size,
  high: Size,
  origin: Size,
  is_boundary: fn(Str, Size) -> Bool,
) -> Size {
  proved require low <= high, text.is_boundary(high)
  claim low <= result <= high
  claim result == high or is_aligned(text, result, is_boundary)

  var at = low
  while at < high and not is_edge(text, at, is_boundary) { at += 1 }
  tidy = high - without_leftovers(text[at..high], is_cut: at > origin).size
  if is_edge(text, tidy, is_boundary) { tidy } else { at }
}

// Returns the latest good place to end in low..=high, where `low` is an edge.
fn end_between(text: Str, low: Size, high: Size, is_boundary: fn(Str, Size) -> Bool) -> Size {
  proved require low <= high, text.is_boundary(low)
  claim low <= result <= high
  claim result == low or is_aligned(text, result, is_boundary)

  var at = high
  while at > low and not is_edge(text, at, is_boundary) { at -= 1 }
  (words, _) = unicode.split_suffix_where(text[low..at], char => char.is_space())
  tidy = low + words.size
  if is_edge(text, tidy, is_boundary) { tidy } else { at }
}

// Drops leading spaces, and the punctuation that closed a word which was cut off. The point in ".5"
// has no space after it, so it stays.
fn without_leftovers(text: Str, is_cut: Bool) -> Str {
  (leading, _) =
    unicode.split_prefix_where(text, char => char.is_space() or (is_cut and is_closing_mark(char)))
  (leftovers, _) = unicode.split_suffix_where(leading, char => is_closing_mark(char))
  text[leftovers.size..]
}

fn is_closing_mark(char: Char) -> Bool { char is '.' | ',' | ';' | ':' | '!' | '?' | ')' | ']' }
