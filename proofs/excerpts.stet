// The lemmas that carry the sweep's proof from numbered hits back to the caller's matches.
part of excerpts

spec fn stands_for<Term: Key + Copy>(hit: Hit, given: Match<Term>, terms: [Term]) -> Bool {
  hit.term < terms.size
    and terms[hit.term] == given.term
    and given.start == hit.span.start < hit.span.end == given.end
}

proof fn numbering_keeps_terms<Term: Key + Copy>(
  matches: [Match<Term>],
  hits: [Hit],
  window: Span,
) {
  require every hit in hits {
    any each in matches { stands_for(hit, each, distinct_terms(matches)) }
  }

  require every each in matches {
    each.start == each.end or any hit in hits { stands_for(hit, each, distinct_terms(matches)) }
  }

  claim sweep.terms_in(hits, distinct_terms(matches).size, window) == terms_covered(matches, window)
}
