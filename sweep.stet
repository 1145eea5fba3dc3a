// The minimal-window sweep. It knows nothing about text or words.
import ./span { Span }
import ./starts { Starts }

// A match whose term has been replaced by a number.
pub data Hit { term: Size, span: Span }

// `terms` counts the distinct terms that have a hit wholly inside the span.
pub data Window { span: Span, terms: Size }

pub fn Window.beats(self, other: Window) -> Bool {
  if @terms != other.terms { return @terms > other.terms }
  if @span.size() != other.span.size() { return @span.size() < other.span.size() }
  @span.start < other.span.start
}

// Returns the window that beats all the others which start at `from` or later and are no longer
// than `limit`, or none if no hit fits in one. The hits have to be sorted by their ends, and their
// terms numbered below `term_count`.
//
// The best window that ends with a given hit reaches back to the latest start of each term that's
// within the limit.
pub fn best_window(hits: [Hit], term_count: Size, from: Size, limit: Size) -> Window? {
  require every hit in hits { hit.term < term_count }

  var starts = Starts.new(term_count), best: Window? = none
  for hit in hits {
    starts.add(hit.term, hit.span.start)
    start = starts.drop_before(max(from, hit.span.end - limit)) else continue
    window = Window { span: Span { start, end: hit.span.end }, terms: starts.terms }
    if best is not some(other) or window.beats(other) { best = window }
  }

  best
}
