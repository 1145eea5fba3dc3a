// The lemmas behind the proof that the sweep finds the best window.
part of sweep

// Whether `latest` holds, for each term, the latest start of its hits, if that's `reach` or later.
spec fn are_latest(latest: [Size?], hits: [Hit], reach: Int) -> Bool {
  (every term in 0..latest.size {
    if latest[term] is some(at) {
      at >= reach and any hit in hits { hit.term == term and hit.span.start == at }
    }
  })
    and every hit in hits {
      if hit.span.start >= reach {
        hit.term < latest.size and latest[hit.term] is some(at) and at >= hit.span.start
      }
    }
}

// A span from the earliest start to the newest hit's end covers each term that has a start.
proof fn covers_its_terms(latest: [Size?], hits: [Hit], done: Int, reach: Int, span: Span) {
  require 0 <= done < hits.size, is_sorted_by_end(hits), span.end == hits[done].span.end
  require are_latest(latest, hits[..done + 1], reach)
  require every start in latest {
    if start is some(at) { span.start <= at }
  }

  claim latest.count(start => start is not none) <= terms_in(hits, latest.size, span)

  count_by_index(latest)
  count_subset(
    range_list(0, latest.size),
    term => has_start(latest, term),
    term => has_term(hits, term, span),
  )
}

// A span within reach covers only terms that have a start, and to cover them all it has to begin at
// the earliest of those or before.
proof fn covers_no_more(latest: [Size?], hits: [Hit], reach: Int, span: Span) {
  require are_latest(latest, hits, reach), span.start >= reach
  claim terms_in(hits, latest.size, span) <= latest.count(start => start is not none)
  claim if terms_in(hits, latest.size, span) == latest.count(start => start is not none) {
    every start in latest {
      if start is some(at) { span.start <= at }
    }
  }

  count_by_index(latest)
  count_subset(
    range_list(0, latest.size),
    term => has_term(hits, term, span),
    term => has_start(latest, term),
  )
}

// A hit that ends after the span makes no difference to it.
proof fn same_without_hit(hits: [Hit], done: Int, term_count: Size, span: Span) {
  require 0 <= done < hits.size, span.end < hits[done].span.end
  claim terms_in(hits[..done + 1], term_count, span) == terms_in(hits[..done], term_count, span)

  count_same(
    range_list(0, term_count),
    term => has_term(hits[..done + 1], term, span),
    term => has_term(hits[..done], term, span),
  )
}

spec fn has_start(latest: [Size?], term: Int) -> Bool {
  0 <= term < latest.size and latest[term] is not none
}

proof fn count_by_index(latest: [Size?]) {
  claim latest.count(start => start is not none)
    == range_list(0, latest.size).count(term => has_start(latest, term))
}

proof fn count_subset(terms: [Int], few: fn(Int) -> Bool, many: fn(Int) -> Bool) {
  require every term in terms {
    if few(term) { many(term) }
  }

  claim terms.count(few) <= terms.count(many)
  claim if terms.count(few) == terms.count(many) {
    every term in terms {
      if many(term) { few(term) }
    }
  }
}
