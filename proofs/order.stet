// The proof that the order of the matches doesn't matter. pick's claims never mention that order,
// and they leave only one result possible.
part of excerpts

// Whether the two lists have the same matches, in any order and however often each is repeated.
internal spec fn are_same_matches<Term: Key + Copy>(a: [Match<Term>], b: [Match<Term>]) -> Bool {
  (every each in a { b.has(each) }) and every each in b { a.has(each) }
}

// What pick claims about its choice of cores.
spec fn is_ranked<Term: Key + Copy>(
  text: Str,
  matches: [Match<Term>],
  limit: Size,
  count: Size,
  passages: [Passage<Term>],
  is_boundary: fn(Str, Size) -> Bool,
) -> Bool {
  passages.size <= count
    and (every rank, passage in passages {
      terms_covered(matches, passage.core) > 0
        and is_left(text, passage.core, limit, passages[..rank], is_boundary)
        and every other: Span {
          if is_left(text, other, limit, passages[..rank], is_boundary) {
            is_no_worse(matches, passage.core, other)
          }
        }
    })
    and if passages.size < count {
      every other: Span {
        if is_left(text, other, limit, passages, is_boundary) { terms_covered(matches, other) == 0 }
      }
    }
}

internal proof fn results_agree<Term: Key + Copy>(
  text: Str,
  a: [Match<Term>],
  b: [Match<Term>],
  limit: Size,
  count: Size,
  first: [Passage<Term>],
  second: [Passage<Term>],
  is_boundary: fn(Str, Size) -> Bool,
) {
  require are_same_matches(a, b)
  require is_ranked(text, a, limit, count, first, is_boundary)
  require is_ranked(text, b, limit, count, second, is_boundary)

  // The caller shows this from `has_its_context`. Naming that here would need the claims of
  // `add_context`, which aren't proved for a program that never calls `pick`.
  require if first.map(passage => passage.core) == second.map(passage => passage.core) {
    first.map(passage => passage.span) == second.map(passage => passage.span)
  }

  require every passage in first { are_terms_in(passage.terms, a, passage.span) }
  require every passage in second { are_terms_in(passage.terms, b, passage.span) }
  require every passage in first { is_highlighted(text, a, passage, is_boundary) }
  require every passage in second { is_highlighted(text, b, passage, is_boundary) }
  claim first == second

  prove every window: Span { terms_covered(a, window) == terms_covered(b, window) } by {
    // Neither covers more than the other.
    covers_as_many(a, b, window)
    covers_as_many(b, a, window)
  }

  cores_agree(text, a, b, limit, count, first, second, min(first.size, second.size), is_boundary)
  prove first.size == second.size by {
    // Whichever is longer, its next core was left for the other to choose.
    if first.size < second.size {
      prove is_left(text, second[first.size].core, limit, first, is_boundary)
    }

    // The same goes the other way round.
    if second.size < first.size {
      prove is_left(text, first[second.size].core, limit, second, is_boundary)
    }
  }

  prove first.map(passage => passage.core) == second.map(passage => passage.core)
  prove every rank in 0..first.size { first[rank] == second[rank] } by {
    terms_agree(a, b, first[rank].span, first[rank].terms, second[rank].terms)
    highlights_agree(text, a, b, first[rank], second[rank], is_boundary)
  }
}

proof fn covers_as_many<Term: Key + Copy>(a: [Match<Term>], b: [Match<Term>], window: Span) {
  require are_same_matches(a, b)
  claim terms_covered(a, window) <= terms_covered(b, window)

  in_a = distinct_terms(a).filter(term => has_match(a, term, window))
  in_b = distinct_terms(b).filter(term => has_match(b, term, window))
  pigeonhole(in_a, term => term, in_b)
}

// If the earlier cores agree, the next two were each left to be chosen, so neither beats the other.
proof fn cores_agree<Term: Key + Copy>(
  text: Str,
  a: [Match<Term>],
  b: [Match<Term>],
  limit: Size,
  count: Size,
  first: [Passage<Term>],
  second: [Passage<Term>],
  done: Int,
  is_boundary: fn(Str, Size) -> Bool,
) {
  require 0 <= done <= first.size, done <= second.size
  require every window: Span { terms_covered(a, window) == terms_covered(b, window) }
  require is_ranked(text, a, limit, count, first, is_boundary)
  require is_ranked(text, b, limit, count, second, is_boundary)
  claim every rank in 0..done { first[rank].core == second[rank].core }

  if done > 0 {
    last = done - 1
    cores_agree(text, a, b, limit, count, first, second, last, is_boundary)
    prove is_left(text, second[last].core, limit, first[..last], is_boundary)
  }
}

proof fn terms_agree<Term: Key + Copy>(
  a: [Match<Term>],
  b: [Match<Term>],
  window: Span,
  first: Set<Term>,
  second: Set<Term>,
) {
  require are_same_matches(a, b), are_terms_in(first, a, window), are_terms_in(second, b, window)
  claim first == second
}

proof fn highlights_agree<Term: Key + Copy>(
  text: Str,
  a: [Match<Term>],
  b: [Match<Term>],
  first: Passage<Term>,
  second: Passage<Term>,
  is_boundary: fn(Str, Size) -> Bool,
) {
  require are_same_matches(a, b), first.span == second.span
  require is_highlighted(text, a, first, is_boundary), is_highlighted(text, b, second, is_boundary)
  claim first.highlights == second.highlights

  prove every highlight in first.highlights {
    any other in second.highlights { other.span.covers(highlight.span) }
  } by {
    lies_in_one_highlight(text, a, b, highlight.span, second, is_boundary)
  }

  prove every highlight in second.highlights {
    any other in first.highlights { other.span.covers(highlight.span) }
  } by {
    lies_in_one_highlight(text, b, a, highlight.span, first, is_boundary)
  }

  spans = first.highlights.map(highlight => highlight.span)
  others = second.highlights.map(highlight => highlight.span)

  same_members_sorted(spans, others, (x, y) => x.start < y.start)
  prove every i in 0..spans.size { first.highlights[i] == second.highlights[i] } by {
    terms_agree(a, b, spans[i], first.highlights[i].terms, second.highlights[i].terms)
  }
}

// Words that matches tie together can't be shared between two highlights.
proof fn lies_in_one_highlight<Term: Key + Copy>(
  text: Str,
  a: [Match<Term>],
  b: [Match<Term>],
  window: Span,
  passage: Passage<Term>,
  is_boundary: fn(Str, Size) -> Bool,
) {
  require are_same_matches(a, b), passage.span.covers(window)
  require is_matched_words(text, a, window, is_boundary)
  require is_highlighted(text, b, passage, is_boundary)
  claim any highlight in passage.highlights { highlight.span.covers(window) }
}
