// Counts the distinct terms that several spans cover between them.
import ./hits { Hit, has_term, is_sorted_by_end, terms_in, visit_covered }
import ./span { Span }

// Returns the number of distinct terms that have a hit wholly inside one of the spans.
pub fn count_terms(hits: [Hit], term_count: Size, spans: [Span]) -> Size {
  proved require is_sorted_by_end(hits), every hit in hits { hit.term < term_count }
  proved require every hit in hits { hit.span.start < hit.span.end }
  claim result == terms_in_any(hits, term_count, spans)

  var is_covered = List.filled(term_count, false)
  for done, span in spans {
    invariant every term in 0..term_count {
      is_covered[term] == any each in spans[..done] { has_term(hits, term, each) }
    }

    mark_terms(edit is_covered, hits, span)
  }

  is_covered.count(each => each)
}

// Marks each term that has a hit wholly inside the span.
pub fn mark_terms(edit is_covered: [Bool], hits: [Hit], span: Span) {
  proved require is_sorted_by_end(hits), every hit in hits { hit.term < is_covered.size }
  proved require every hit in hits { hit.span.start < hit.span.end }
  claim is_covered.size == old is_covered.size
  claim every term in 0..is_covered.size {
    is_covered[term] == ((old is_covered)[term] or has_term(hits, term, span))
  }

  visit_covered(hits, span, hit => { is_covered[hit.term] = true })
}

// The claims above are written in terms of these definitions.

// The number of distinct terms that have a hit wholly inside one of the spans.
pub spec fn terms_in_any(hits: [Hit], term_count: Int, spans: [Span]) -> Int {
  range_list(0, term_count).count(term => any span in spans { has_term(hits, term, span) })
}

// Spans that hold the cores cover every term that those do.
pub proof fn growing_keeps_terms(hits: [Hit], term_count: Int, cores: [Span], spans: [Span]) {
  require every core in cores {
    any span in spans { span.covers(core) }
  }

  claim terms_in_any(hits, term_count, cores) <= terms_in_any(hits, term_count, spans)
  claim every core in cores {
    terms_in(hits, term_count, core) <= terms_in_any(hits, term_count, spans)
  }
}
