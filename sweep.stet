// The minimal-window sweep. It knows nothing about text or words.
import ./span { Span }

// A match whose term has been replaced by a number.
pub data Hit { term: Size, span: Span }

// `terms` counts the distinct terms that have a hit wholly inside the span.
pub data Window { span: Span, terms: Size }

pub fn Window.beats(self, other: Window) -> Bool {
  if @terms != other.terms { return @terms > other.terms }
  if @span.size() != other.span.size() { return @span.size() < other.span.size() }
  @span.start < other.span.start
}

// Where a hit of this term starts.
data Start { at: Size, term: Size }

fn is_earlier(a: Start, b: Start) -> Bool { a.at < b.at }

// Returns the window that beats all the others which start at `from` or later and are no longer
// than `limit`, or none if no hit fits in one. The hits have to be sorted by their ends, and their
// terms numbered below `term_count`.
//
// The best window that ends with a given hit reaches back to the latest start of each term that's
// within the limit. One hit may lie inside another, so the starts don't arrive in order, and it
// takes a heap to find the earliest. The heap holds little more than one window's hits.
pub fn best_window(hits: [Hit], term_count: Size, from: Size, limit: Size) -> Window? {
  var latest = List<Size?>.filled(term_count, none), terms = 0
  var starts = Heap<Start>(), best: Window? = none
  for hit in hits {
    reach = max(from, hit.span.end - limit)
    if hit.span.start < reach { continue }

    if latest[hit.term] is some(at) {
      if at >= hit.span.start { continue }
    } else {
      terms += 1
    }

    latest[hit.term] = hit.span.start
    starts.push(Start { at: hit.span.start, term: hit.term }, is_earlier)

    // Drop the starts that are out of reach, and those that a later one has replaced.
    while starts.peek() is some(first) and (first.at < reach or latest[first.term] != first.at) {
      if latest[first.term] == first.at {
        latest[first.term] = none
        terms -= 1
      }

      starts.pop(is_earlier)
    }

    first = starts.peek() else panic("this hit's own start is never dropped")
    window = Window { span: Span { start: first.at, end: hit.span.end }, terms }
    if best is not some(other) or window.beats(other) { best = window }
  }

  best
}
