// The lemmas behind the proof that the sweep finds the best window.
part of sweep

// Whether `latest` holds, for each term, the latest start of its hits, if that's `reach` or later.
spec fn are_latest(latest: [Size?], hits: [Hit], reach: Int) -> Bool {
  (every term in 0..latest.size {
    if latest[term] is some(at) {
      at >= reach and any hit in hits { hit.term == term and hit.span.start == at }
    }
  })
    and every hit in hits {
      if hit.span.start >= reach {
        hit.term < latest.size and latest[hit.term] is some(at) and at >= hit.span.start
      }
    }
}

// A span from the earliest start to the newest hit's end covers each term that has a start.
proof fn covers_its_terms(latest: [Size?], hits: [Hit], done: Int, reach: Int, span: Span) {
  require 0 <= done < hits.size, is_sorted_by_end(hits), span.end == hits[done].span.end
  require are_latest(latest, hits[..done + 1], reach)
  require every start in latest {
    if start is some(at) { span.start <= at }
  }

  claim latest.count(start => start is not none) <= terms_in(hits, latest.size, span)
}

// A span within reach covers only terms that have a start, and to cover them all it has to begin at
// the earliest of those or before.
proof fn covers_no_more(latest: [Size?], hits: [Hit], reach: Int, span: Span) {
  require are_latest(latest, hits, reach), span.start >= reach
  claim terms_in(hits, latest.size, span) <= latest.count(start => start is not none)
  claim if terms_in(hits, latest.size, span) == latest.count(start => start is not none) {
    every start in latest {
      if start is some(at) { span.start <= at }
    }
  }
}
