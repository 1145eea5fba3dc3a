// The minimal-window sweep. It knows nothing about text or words.
part proofs/sweep

import ./hits { Hit, has_term, is_sorted_by_end, terms_in }
import ./span { Span }
import ./starts { Starts }

// `covered_count` is the number of distinct terms that have a hit wholly inside the span.
pub data Window { span: Span, covered_count: Size }

pub fn Window.beats(self, other: Window) -> Bool {
  if @covered_count != other.covered_count { return @covered_count > other.covered_count }
  if @span.size() != other.span.size() { return @span.size() < other.span.size() }
  @span.start < other.span.start
}

// Returns the window that beats all the others which start at `from` or later and are no longer
// than `limit`, or none if no hit fits in one. The hits have to be sorted by their ends, and their
// terms numbered below the count that `starts` was made for. That's only scratch space, which the
// caller keeps so that a sweep over a few hits doesn't pay for every term.
//
// The best window that ends with a given hit reaches back to the latest start of each term that's
// within the limit.
pub fn best_window_using(edit starts: Starts, hits: [Hit], from: Size, limit: Size) -> Window? {
  spec term_count = old starts.latest.size

  proved require is_sorted_by_end(hits), every hit in hits { hit.term < starts.latest.size }
  claim starts.latest.size == term_count
  claim if result is some(best) { fits(best.span, from, limit) and best.covered_count > 0 }
  claim if result is some(best) { best.covered_count == terms_in(hits, term_count, best.span) }
  claim if result is some(best) {
    any hit in hits { hit.span.start == best.span.start }
  }

  claim if result is some(best) {
    any hit in hits { hit.span.end == best.span.end }
  }

  claim is_unbeaten(result, hits, term_count, from, limit)

  starts.clear()
  var best: Window? = none
  spec var reached = from
  for done, hit in hits {
    invariant reached == if done == 0 { from } else { max(from, hits[done - 1].span.end - limit) }
    invariant are_latest(starts.latest, hits[..done], reached)
    invariant if best is some(found) {
      fits(found.span, from, limit)
        and 0 < found.covered_count <= terms_in(hits, term_count, found.span)
    }

    // This is the heart of the proof: so far as the hits already seen go, nothing beats `best`.
    invariant is_unbeaten(best, hits[..done], term_count, from, limit)

    reach = max(from, hit.span.end - limit)
    starts.add(hit.term, hit.span.start)
    earliest = starts.drop_before(reach)
    spec reached = reach
    if earliest is some(start) {
      window = Window { span: Span { start, end: hit.span.end }, covered_count: starts.known_count }

      // The window really covers the terms that it counts.
      proof covers_its_terms(starts.latest, hits, done, reach, window.span)
      if best is not some(other) or window.beats(other) { best = window }
    }

    prove every span: Span {
      if fits(span, from, limit) {
        holds_off(best, span, terms_in(hits[..done + 1], term_count, span))
      }
    } by {
      // A span that ends before this hit gains nothing from it.
      if span.end >= hit.span.end { covers_no_more(starts.latest, hits[..done + 1], reach, span) }
    }
  }

  best
}

// The same, for a single sweep over hits whose terms are numbered below `term_count`.
pub fn best_window(hits: [Hit], term_count: Size, from: Size, limit: Size) -> Window? {
  proved require is_sorted_by_end(hits), every hit in hits { hit.term < term_count }
  claim if result is some(best) { fits(best.span, from, limit) and best.covered_count > 0 }
  claim if result is some(best) { best.covered_count == terms_in(hits, term_count, best.span) }
  claim if result is some(best) {
    any hit in hits { hit.span.start == best.span.start }
  }

  claim if result is some(best) {
    any hit in hits { hit.span.end == best.span.end }
  }

  claim is_unbeaten(result, hits, term_count, from, limit)

  var starts = Starts.new(term_count)
  best_window_using(edit starts, hits, from, limit)
}

// The claims above are written in terms of these definitions.

pub spec fn fits(span: Span, from: Int, limit: Int) -> Bool {
  from <= span.start and span.end - span.start <= limit
}

// Whether a span that covers this many terms is no better than `best`.
pub spec fn holds_off(best: Window?, span: Span, covered_count: Int) -> Bool {
  found = best else return covered_count == 0
  if found.covered_count != covered_count { return found.covered_count > covered_count }
  (size, other_size) = (found.span.end - found.span.start, span.end - span.start)
  size < other_size or (size == other_size and found.span.start <= span.start)
}

// Whether trying every span that fits would find none better than `best`.
pub spec fn is_unbeaten(
  best: Window?,
  hits: [Hit],
  term_count: Int,
  from: Int,
  limit: Int,
) -> Bool {
  every span: Span {
    if fits(span, from, limit) { holds_off(best, span, terms_in(hits, term_count, span)) }
  }
}
