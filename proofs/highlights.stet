// The lemmas behind the proof that the highlights and terms are those of the matches.
part of excerpts

// Whether the hit is the match, with its term numbered and its range widened to whole words.
spec fn is_widened<Term: Key + Copy>(
  text: Str,
  given: Match<Term>,
  hit: Hit,
  vocabulary: [Term],
  is_boundary: fn(Str, Size) -> Bool,
) -> Bool {
  hit.term < vocabulary.size
    and vocabulary[hit.term] == given.term
    and 0 <= given.start < given.end <= text.size
    and widening.is_edge_before(text, hit.span.start, given.start, is_boundary)
    and widening.is_edge_after(text, hit.span.end, given.end, is_boundary)
}

spec fn are_widened<Term: Key + Copy>(
  text: Str,
  matches: [Match<Term>],
  hits: [Hit],
  vocabulary: [Term],
  is_boundary: fn(Str, Size) -> Bool,
) -> Bool {
  opaque

  (every hit in hits {
    any each in matches { is_widened(text, each, hit, vocabulary, is_boundary) }
  })
    and every each in matches {
      each.start == each.end
        or any hit in hits { is_widened(text, each, hit, vocabulary, is_boundary) }
    }
}

// Whether the window runs from the start of a hit to the end of one, and can't be cut in two
// without cutting a hit.
spec fn is_run(window: Span, hits: [Hit]) -> Bool {
  (any hit in hits { window.covers(hit.span) and hit.span.start == window.start })
    and (any hit in hits { window.covers(hit.span) and hit.span.end == window.end })
    and every at in window.start + 1..window.end {
      any hit in hits {
        window.covers(hit.span) and hit.span.start < at < hit.span.end
      }
    }
}

spec fn has_no_other_terms<Term: Key + Copy>(
  highlight: Highlight<Term>,
  hits: [Hit],
  vocabulary: [Term],
) -> Bool {
  every term in highlight.terms {
    any hit in hits {
      highlight.span.covers(hit.span) and vocabulary.get(hit.term) == term
    }
  }
}

spec fn is_marked<Term: Key + Copy>(
  hit: Hit,
  highlights: [Highlight<Term>],
  vocabulary: [Term],
) -> Bool {
  hit.term < vocabulary.size and any highlight in highlights {
    highlight.span.covers(hit.span) and highlight.terms.has(vocabulary[hit.term])
  }
}

// Whether the highlights mark all of these hits, and nothing else.
spec fn marks_hits<Term: Key + Copy>(
  highlights: [Highlight<Term>],
  hits: [Hit],
  vocabulary: [Term],
) -> Bool {
  are_in_order(highlights)
    and (every highlight in highlights { is_run(highlight.span, hits) })
    and (every highlight in highlights { has_no_other_terms(highlight, hits, vocabulary) })
    and every hit in hits { is_marked(hit, highlights, vocabulary) }
}

// The same, for the hits that the window covers.
spec fn marks_hits_in<Term: Key + Copy>(
  window: Span,
  highlights: [Highlight<Term>],
  hits: [Hit],
  vocabulary: [Term],
) -> Bool {
  opaque

  are_in_order(highlights)
    and (every highlight in highlights { window.covers(highlight.span) })
    and (every highlight in highlights { is_run(highlight.span, hits) })
    and (every highlight in highlights { has_no_other_terms(highlight, hits, vocabulary) })
    and every hit in hits {
      if window.covers(hit.span) { is_marked(hit, highlights, vocabulary) }
    }
}

// Highlights that mark the hits in a passage mark the matches that those stand for.
proof fn highlights_carry_over<Term: Key + Copy>(
  text: Str,
  matches: [Match<Term>],
  passage: Passage<Term>,
  hits: [Hit],
  vocabulary: [Term],
  is_boundary: fn(Str, Size) -> Bool,
) {
  require are_widened(text, matches, hits, vocabulary, is_boundary)
  require is_whole_words(text, passage.span, is_boundary)
  require marks_hits_in(passage.span, passage.highlights, hits, vocabulary)
  claim is_highlighted(text, matches, passage, is_boundary)
  claim every each in passage.highlights { is_range_of(text, each.span.start, each.span.end) }
}

spec fn are_terms_of_hits_in<Term: Key + Copy>(
  window: Span,
  found: Set<Term>,
  hits: [Hit],
  vocabulary: [Term],
) -> Bool {
  opaque

  (every term in found {
    any hit in hits { window.covers(hit.span) and vocabulary.get(hit.term) == term }
  })
    and every hit in hits {
      if window.covers(hit.span) {
        hit.term < vocabulary.size and found.has(vocabulary[hit.term])
      }
    }
}

proof fn terms_carry_over<Term: Key + Copy>(
  text: Str,
  matches: [Match<Term>],
  passage: Passage<Term>,
  hits: [Hit],
  vocabulary: [Term],
  is_boundary: fn(Str, Size) -> Bool,
) {
  require are_widened(text, matches, hits, vocabulary, is_boundary)
  require is_whole_words(text, passage.span, is_boundary)
  require are_terms_of_hits_in(passage.span, passage.terms, hits, vocabulary)
  claim are_terms_in(passage.terms, matches, passage.span)
}

// The span covers all of the core's terms. If it covered another, it would have beaten the core.
proof fn context_adds_no_term<Term: Key + Copy>(matches: [Match<Term>], passage: Passage<Term>) {
  require passage.span.covers(passage.core), is_no_worse(matches, passage.core, passage.span)
  require are_terms_in(passage.terms, matches, passage.span)
  claim are_terms_in(passage.terms, matches, passage.core)
}
