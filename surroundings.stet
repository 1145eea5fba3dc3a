// Adds context to passages, once all of them have been chosen.
import unicode
import ./span { Span, are_apart, never_overlap }
import ./widening { is_aligned, is_edge, is_whole_words }

// The text that a core may grow into. `has_opening` says that it starts where the text or a
// paragraph does, so punctuation that's there closed no word.
pub data Room { span: Span, has_opening: Bool }

// Returns the room that's within `context` of the core, between its neighbors, and inside `bounds`,
// which is the whole text or the core's paragraph.
pub fn room_around(core: Span, previous: Span?, next: Span?, bounds: Span, context: Size) -> Room {
  proved require bounds.covers(core)
  proved require if previous is some(span) { span.end <= core.start }
  proved require if next is some(span) { core.end <= span.start }

  start = max(max(bounds.start, previous?.end else bounds.start), core.start - context)
  end = min(min(bounds.end, next?.start else bounds.end), core.end + context)
  Room { span: Span { start, end }, has_opening: start == bounds.start }
}

// Returns each core with up to `context` bytes added on either side, as far as `limit` allows. The
// cores mustn't be empty or overlap. Text between two of them goes to the one that's listed first.
pub fn add_context(
  text: Str,
  cores: [Span],
  limit: Size,
  context: Size,
  is_boundary: fn(Str, Size) -> Bool,
) -> List<Span> {
  proved require never_overlap(cores)
  proved require every core in cores { 0 < core.size() <= limit and core.end <= text.size }
  proved require every core in cores { text.is_boundary(core.start) and text.is_boundary(core.end) }
  claim result.size == cores.size and never_overlap(result)
  claim every i, core in cores { result[i].covers(core) and result[i].size() <= limit }
  claim every i, core in cores {
    core.start - context <= result[i].start and result[i].end <= core.end + context
  }

  claim every i, core in cores {
    if is_whole_words(text, core, is_boundary) { is_whole_words(text, result[i], is_boundary) }
  }

  whole = Span { start: 0, end: text.size }
  var taken = copy cores, grown = List<Span>()
  taken.sort_by_int(core => core.start)
  for done, core in cores {
    invariant grown.size == done and never_overlap(grown)
    invariant every span in taken { span.start < span.end <= text.size }
    invariant every j in 0..taken.size {
      every i in 0..j { taken[i].end <= taken[j].start }
    }

    invariant every i in 0..done { taken.has(grown[i]) }
    invariant every j in done..cores.size { taken.has(cores[j]) }
    invariant every j in done..cores.size {
      every i in 0..done { are_apart(grown[i], cores[j]) }
    }

    place = taken.partition_point(other => other.start < core.start)

    // This core hasn't grown yet, so the search finds the core itself.
    prove place < taken.size and taken[place] == core
    room = room_around(core, taken.get(place - 1), taken.get(place + 1), whole, context)
    taken[place] = grow(text, core, room, limit, is_boundary)
    grown.push(taken[place])
  }

  grown
}

// Returns as much of the start of the text as fits the limit, without the spaces at either end. It
// may be empty.
pub fn opening(text: Str, limit: Size, is_boundary: fn(Str, Size) -> Bool) -> Span {
  claim result.size() <= limit and is_whole_words(text, result, is_boundary)

  whole = Room { span: Span { start: 0, end: text.size }, has_opening: true }
  start = whole.start_between(text, 0, text.size, is_boundary)
  Span { start, end: end_between(text, start, min(text.size, start + limit), is_boundary) }
}

// Each side is offered half of the spare length, and then whatever the other side didn't use.
pub fn grow(
  text: Str,
  core: Span,
  room: Room,
  limit: Size,
  is_boundary: fn(Str, Size) -> Bool,
) -> Span {
  proved require room.span.covers(core) and core.size() <= limit
  proved require text.is_boundary(core.start), text.is_boundary(core.end)
  claim room.span.covers(result) and result.covers(core) and result.size() <= limit
  claim if is_whole_words(text, core, is_boundary) { is_whole_words(text, result, is_boundary) }

  half = (limit - core.size()) / 2
  fair_start = room.start_between(text, core.start - half, core.start, is_boundary)
  end = end_between(text, core.end, min(room.span.end, fair_start + limit), is_boundary)
  start = room.start_between(text, end - limit, core.start, is_boundary)
  Span { start, end }
}

// Returns the room's earliest good place to start in low..=high, where `high` is an edge.
fn Room.start_between(
  self,
  text: Str,
  low: Int,
  high: Size,
  is_boundary: fn(Str, Size) -> Bool,
) -> Size {
  proved require max(@span.start, low) <= high, text.is_boundary(high)
  claim max(@span.start, low) <= result <= high
  claim result == high or is_aligned(text, result, is_boundary)

  var at = max(@span.start, low)
  while at < high and not is_edge(text, at, is_boundary) { at += 1 }
  is_cut = at > @span.start or not @has_opening
  tidy = high - without_leftovers(text[at..high], is_cut).size
  if is_edge(text, tidy, is_boundary) { tidy } else { at }
}

// Returns the latest good place to end in low..=high, where `low` is an edge.
fn end_between(text: Str, low: Size, high: Size, is_boundary: fn(Str, Size) -> Bool) -> Size {
  proved require low <= high, text.is_boundary(low)
  claim low <= result <= high
  claim result == low or is_aligned(text, result, is_boundary)

  var at = high
  while at > low and not is_edge(text, at, is_boundary) { at -= 1 }
  (words, _) = unicode.split_suffix_where(text[low..at], char => char.is_space())
  tidy = low + words.size
  if is_edge(text, tidy, is_boundary) { tidy } else { at }
}

// Drops leading spaces, and the punctuation that closed a word which was cut off. The point in ".5"
// has no space after it, so it stays.
fn without_leftovers(text: Str, is_cut: Bool) -> Str {
  (leading, _) =
    unicode.split_prefix_where(text, char => char.is_space() or (is_cut and is_closing_mark(char)))
  (leftovers, _) = unicode.split_suffix_where(leading, char => is_closing_mark(char))
  text[leftovers.size..]
}

fn is_closing_mark(char: Char) -> Bool { char is '.' | ',' | ';' | ':' | '!' | '?' | ')' | ']' }
