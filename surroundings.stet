// Adds context to passages, once all of them have been chosen.
import unicode
import ./span { Span }
import ./widening { is_edge }

// Returns each core with up to `context` bytes added on either side, as far as `limit` allows. The
// cores mustn't be empty or overlap. Text between two of them goes to the one that's listed first.
pub fn add_context(
  text: Str,
  cores: [Span],
  limit: Size,
  context: Size,
  is_boundary: fn(Str, Size) -> Bool,
) -> List<Span> {
  var taken = cores.sorted_by(core => core.start), grown = List<Span>()
  for core in cores {
    place = taken.partition_point(other => other.start < core.start)
    free_start = if place > 0 { taken[place - 1].end } else { 0 }
    free_end = if place + 1 < taken.size { taken[place + 1].start } else { text.size }
    room = Span {
      start: max(free_start, core.start - context),
      end: min(free_end, core.end + context),
    }

    taken[place] = grow(text, core, room, limit, is_boundary)
    grown.push(taken[place])
  }

  grown
}

// Each side is offered half of the spare length, and then whatever the other side didn't use.
fn grow(
  text: Str,
  core: Span,
  room: Span,
  limit: Size,
  is_boundary: fn(Str, Size) -> Bool,
) -> Span {
  half = (limit - core.size()) / 2
  fair_start = start_between(text, max(room.start, core.start - half), core.start, is_boundary)
  end = end_between(text, core.end, min(room.end, fair_start + limit), is_boundary)
  Span { start: start_between(text, max(room.start, end - limit), core.start, is_boundary), end }
}

// Returns the earliest good place to start in low..=high, where `high` is an edge.
fn start_between(text: Str, low: Size, high: Size, is_boundary: fn(Str, Size) -> Bool) -> Size {
  var at = low
  while at < high and not is_edge(text, at, is_boundary) { at += 1 }
  tidy = high - without_leftovers(text[at..high]).size
  if is_edge(text, tidy, is_boundary) { tidy } else { at }
}

// Returns the latest good place to end in low..=high, where `low` is an edge.
fn end_between(text: Str, low: Size, high: Size, is_boundary: fn(Str, Size) -> Bool) -> Size {
  var at = high
  while at > low and not is_edge(text, at, is_boundary) { at -= 1 }
  (words, _) = unicode.split_suffix_where(text[low..at], char => char.is_space())
  tidy = low + words.size
  if is_edge(text, tidy, is_boundary) { tidy } else { at }
}

// Drops leading spaces, and the punctuation that closed a word which was cut off. The point in ".5"
// has no space after it, so it stays.
fn without_leftovers(text: Str) -> Str {
  after_marks = text.trim_start_chars(closing_marks)
  (spaces, rest) = unicode.split_prefix_where(after_marks, char => char.is_space())
  if spaces.is_empty() { text } else { rest }
}

const closing_marks = ascii_set(".,;:!?)]")
