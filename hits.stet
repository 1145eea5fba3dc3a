// Matches as the search sees them, and which of them lie in a span.
import ./span { Span }

// A match whose term has been replaced by a number, which is below the `term_count` that goes with
// it.
pub data Hit { term: Size, span: Span }

// Returns the hits whose last byte is in the span.
pub fn ending_in(hits: [Hit], span: Span) -> [Hit] {
  proved require is_sorted_by_end(hits)
  claim is_sorted_by_end(result)
  claim every hit in result { hits.has(hit) and span.start < hit.span.end <= span.end }
  claim every hit in hits {
    if span.start < hit.span.end <= span.end { result.has(hit) }
  }

  rest = hits[hits.partition_point(hit => hit.span.end <= span.start)..]
  rest[..rest.partition_point(hit => hit.span.end <= span.end)]
}

// Calls `visit` with each hit that's wholly inside the span, for a caller that needs no copy of
// them.
pub inline fn visit_covered(hits: [Hit], span: Span, visit: fn(Hit)) {
  proved require is_sorted_by_end(hits)

  for hit in ending_in(hits, span) {
    if span.covers(hit.span) { visit(hit) }
  }
}

// Returns the hits that are wholly inside the span.
pub fn covered_by(hits: [Hit], span: Span) -> List<Hit> {
  proved require is_sorted_by_end(hits), every hit in hits { hit.span.start < hit.span.end }
  claim is_sorted_by_end(result) and are_inside(result, hits, span)

  var inside = List<Hit>()
  visit_covered(hits, span, hit => inside.push(hit))
  inside
}

// The claims above are written in terms of these definitions.

pub spec fn is_sorted_by_end(hits: [Hit]) -> Bool {
  every j in 0..hits.size {
    every i in 0..j { hits[i].span.end <= hits[j].span.end }
  }
}

pub spec fn is_sorted_by_start(hits: [Hit]) -> Bool {
  every j in 0..hits.size {
    every i in 0..j { hits[i].span.start <= hits[j].span.start }
  }
}

// Whether `inside` has just the hits that the span covers.
pub spec fn are_inside(inside: [Hit], hits: [Hit], span: Span) -> Bool {
  (every hit in inside { hits.has(hit) and span.covers(hit.span) }) and every hit in hits {
    if span.covers(hit.span) { inside.has(hit) }
  }
}

pub spec fn has_term(hits: [Hit], term: Int, span: Span) -> Bool {
  any hit in hits {
    hit.term == term and span.start <= hit.span.start and hit.span.end <= span.end
  }
}

// The number of distinct terms that have a hit wholly inside the span.
pub spec fn terms_in(hits: [Hit], term_count: Int, span: Span) -> Int {
  range_list(0, term_count).count(term => has_term(hits, term, span))
}

// Whether the span runs from the start of a hit to the end of one, within the limit.
pub spec fn is_snug(span: Span, hits: [Hit], limit: Int) -> Bool {
  0 < span.end - span.start <= limit
    and (any hit in hits { hit.span.start == span.start })
    and any hit in hits { hit.span.end == span.end }
}
