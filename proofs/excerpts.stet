// The lemmas that carry the sweep's proof from numbered hits back to the caller's matches.
part of excerpts

spec fn stands_for<Term: Key + Copy>(hit: Hit, given: Match<Term>, terms: [Term]) -> Bool {
  hit.term < terms.size
    and terms[hit.term] == given.term
    and given.start == hit.span.start < hit.span.end == given.end
}

proof fn numbering_keeps_terms<Term: Key + Copy>(
  matches: [Match<Term>],
  hits: [Hit],
  window: Span,
) {
  require every hit in hits {
    any each in matches { stands_for(hit, each, distinct_terms(matches)) }
  }

  require every each in matches {
    each.start == each.end or any hit in hits { stands_for(hit, each, distinct_terms(matches)) }
  }

  claim sweep.terms_in(hits, distinct_terms(matches).size, window) == terms_covered(matches, window)

  terms = distinct_terms(matches)
  prove every i in 0..terms.size {
    sweep.has_term(hits, i, window) == has_match(matches, terms[i], window)
  }

  count_by_number(
    terms,
    number => sweep.has_term(hits, number, window),
    term => has_match(matches, term, window),
  )
}

proof fn count_by_number<T: Exact>(items: [T], by_number: fn(Int) -> Bool, by_item: fn(T) -> Bool) {
  require every i in 0..items.size { by_number(i) == by_item(items[i]) }
  claim range_list(0, items.size).count(by_number) == items.count(by_item)
}
