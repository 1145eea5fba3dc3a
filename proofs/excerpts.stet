// The lemmas that carry the sweep's proof from numbered hits back to the caller's matches.
part of excerpts

spec fn stands_for<Term: Key + Copy>(hit: Hit, given: Match<Term>, vocabulary: [Term]) -> Bool {
  hit.term < vocabulary.size
    and vocabulary[hit.term] == given.term
    and given.start == hit.span.start < hit.span.end == given.end
}

proof fn numbering_keeps_terms<Term: Key + Copy>(
  matches: [Match<Term>],
  hits: [Hit],
  window: Span,
) {
  require every hit in hits {
    any each in matches { stands_for(hit, each, distinct_terms(matches)) }
  }

  require every each in matches {
    each.start == each.end or any hit in hits { stands_for(hit, each, distinct_terms(matches)) }
  }

  claim terms_in(hits, distinct_terms(matches).size, window) == terms_covered(matches, window)
}

// What the ranking found about windows and hits holds of the caller's passages and matches.
proof fn ranks_carry_over<Term: Key + Copy>(
  text: Str,
  matches: [Match<Term>],
  limit: Size,
  passages: [Passage<Term>],
  windows: [sweep.Window],
  hits: [Hit],
  term_count: Size,
  is_boundary: fn(Str, Size) -> Bool,
) {
  require passages.size == windows.size
  require every rank, window in windows { passages[rank].core == window.span }
  require every window in windows { window.covered_count == terms_covered(matches, window.span) }
  require every window: Span {
    if is_whole_words(text, window, is_boundary) {
      terms_in(hits, term_count, window) == terms_covered(matches, window)
    }
  }

  require every rank, window in windows {
    ranking.is_best_left(window, windows[..rank], hits, term_count, text.size, limit)
  }

  claim every rank, passage in passages {
    every other: Span {
      if is_left(text, other, limit, passages[..rank], is_boundary) {
        is_no_worse(matches, passage.core, other)
      }
    }
  } by {
    prove ranking.is_free(other, windows[..rank], text.size, limit)
  }

  claim every other: Span {
    if ranking.is_best_left(none, windows, hits, term_count, text.size, limit)
        and is_left(text, other, limit, passages, is_boundary) {
      terms_covered(matches, other) == 0
    }
  }
}

// Passages that hold these spans show every term that the spans cover.
proof fn shown_terms_carry_over<Term: Key + Copy>(
  text: Str,
  matches: [Match<Term>],
  passages: [Passage<Term>],
  spans: [Span],
  hits: [Hit],
  vocabulary: [Term],
  is_boundary: fn(Str, Size) -> Bool,
) {
  require vocabulary == distinct_terms(matches),
    are_widened(text, matches, hits, vocabulary, is_boundary)
  require every shown in spans {
    any passage in passages { passage.span.covers(shown) }
  }

  claim counting.terms_in_any(hits, vocabulary.size, spans) <= terms_shown(matches, passages)
}
