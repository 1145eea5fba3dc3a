// The definitions that the claims in excerpts.stet are written in. They're never run. Keep them
// apart from the code that they judge, or one slip could change both.
part of excerpts

spec fn are_within_limit<Term: Key + Copy>(passages: [Passage<Term>], limit: Size) -> Bool {
  every passage in passages { passage.span.size() <= limit }
}

// Whether each passage is a core that isn't empty, with no more than `context` on either side.
spec fn hold_their_cores<Term: Key + Copy>(passages: [Passage<Term>], context: Size) -> Bool {
  every passage in passages {
    passage.core.size() > 0
      and passage.span.covers(passage.core)
      and passage.core.start - passage.span.start <= context
      and passage.span.end - passage.core.end <= context
  }
}

spec fn split_no_word<Term: Key + Copy>(
  text: Str,
  passages: [Passage<Term>],
  is_boundary: fn(Str, Size) -> Bool,
) -> Bool {
  every passage in passages {
    is_whole_words(text, passage.span, is_boundary)
      and is_whole_words(text, passage.core, is_boundary)
  }
}

spec fn have_their_terms<Term: Key + Copy>(
  matches: [Match<Term>],
  passages: [Passage<Term>],
) -> Bool {
  every passage in passages { are_terms_in(passage.terms, matches, passage.span) }
}

spec fn have_their_highlights<Term: Key + Copy>(
  text: Str,
  matches: [Match<Term>],
  passages: [Passage<Term>],
  is_boundary: fn(Str, Size) -> Bool,
) -> Bool {
  every passage in passages { is_highlighted(text, matches, passage, is_boundary) }
}

// This is what lets a caller cut a highlight out of the text with no panic.
spec fn highlight_whole_characters<Term: Key + Copy>(text: Str, passages: [Passage<Term>]) -> Bool {
  every passage in passages {
    every each in passage.highlights { is_range_of(text, each.span.start, each.span.end) }
  }
}

// The number of distinct terms that have a match wholly inside the window.
spec fn terms_covered<Term: Key + Copy>(matches: [Match<Term>], window: Span) -> Int {
  distinct_terms(matches).count(term => has_match(matches, term, window))
}

// The number of distinct terms that have a match wholly inside one of the passages.
spec fn terms_shown<Term: Key + Copy>(matches: [Match<Term>], passages: [Passage<Term>]) -> Int {
  distinct_terms(matches)
    .count(term => any passage in passages { has_match(matches, term, passage.span) })
}

spec fn has_match<Term: Key + Copy>(matches: [Match<Term>], term: Term, window: Span) -> Bool {
  any each in matches { each.term == term and is_inside(each, window) }
}

// An empty match isn't inside anything.
spec fn is_inside<Term>(each: Match<Term>, window: Span) -> Bool {
  window.start <= each.start < each.end <= window.end
}

// Whether these are exactly the terms that have a match wholly inside the window.
spec fn are_terms_in<Term: Key + Copy>(
  terms: Set<Term>,
  matches: [Match<Term>],
  window: Span,
) -> Bool {
  opaque

  (every term in terms { has_match(matches, term, window) }) and every each in matches {
    if is_inside(each, window) { terms.has(each.term) }
  }
}

// Whether every match that the passage covers is highlighted, and nothing else is.
spec fn is_highlighted<Term: Key + Copy>(
  text: Str,
  matches: [Match<Term>],
  passage: Passage<Term>,
  is_boundary: fn(Str, Size) -> Bool,
) -> Bool {
  opaque

  are_in_order(passage.highlights)
    and (every each in matches {
      if is_inside(each, passage.span) {
        any highlight in passage.highlights { is_inside(each, highlight.span) }
      }
    })
    and every highlight in passage.highlights {
      passage.span.covers(highlight.span)
        and is_matched_words(text, matches, highlight.span, is_boundary)
        and are_terms_in(highlight.terms, matches, highlight.span)
    }
}

spec fn are_in_order<Term: Key + Copy>(highlights: [Highlight<Term>]) -> Bool {
  every j in 0..highlights.size {
    every i in 0..j { highlights[i].span.end <= highlights[j].span.start }
  }
}

// Whether the window is a word with a match in it, or several words that matches tie together. So
// it has no word that no match touches, and can't be cut in two without cutting a match.
spec fn is_matched_words<Term: Key + Copy>(
  text: Str,
  matches: [Match<Term>],
  window: Span,
  is_boundary: fn(Str, Size) -> Bool,
) -> Bool {
  is_whole_words(text, window, is_boundary)
    and (any each in matches { is_inside(each, window) })
    and every at in window.start + 1..window.end {
      if widening.is_aligned(text, at, is_boundary) {
        any each in matches { is_inside(each, window) and each.start < at < each.end }
      }
    }
}

spec fn distinct_terms<Term: Key + Copy>(matches: [Match<Term>]) -> [Term] {
  claim every j in 0..result.size {
    every i in 0..j { result[i] != result[j] }
  }

  claim every each in matches { result.has(each.term) }
  claim every term in result {
    any each in matches { each.term == term }
  }

  last = matches.last() else return []
  before = distinct_terms(matches[..matches.size - 1])
  if before.has(last.term) { before } else { before + [last.term] }
}

// Whether the window is word-aligned, within the limit, and overlaps none of these passages' cores.
spec fn is_left<Term: Key + Copy>(
  text: Str,
  window: Span,
  limit: Size,
  earlier: [Passage<Term>],
  is_boundary: fn(Str, Size) -> Bool,
) -> Bool {
  is_whole_words(text, window, is_boundary)
    and window.size() <= limit
    and every passage in earlier { span.are_apart(passage.core, window) }
}

// Whether `best` covers more terms than `other`, or as many in fewer bytes, or ties and comes
// first.
spec fn is_no_worse<Term: Key + Copy>(matches: [Match<Term>], best: Span, other: Span) -> Bool {
  (best_count, other_count) = (terms_covered(matches, best), terms_covered(matches, other))
  if best_count != other_count { return best_count > other_count }
  if best.size() != other.size() { return best.size() < other.size() }
  best.start <= other.start
}

// Whether the core is no worse than any window that covers a term, and covers more terms than each
// of those that holds no part of a blank line.
spec fn is_worth_crossing<Term: Key + Copy>(
  text: Str,
  matches: [Match<Term>],
  core: Span,
  limit: Size,
  is_boundary: fn(Str, Size) -> Bool,
) -> Bool {
  every other: Span {
    if is_whole_words(text, other, is_boundary)
        and other.size() <= limit
        and terms_covered(matches, other) > 0 {
      is_no_worse(matches, core, other)
        and (meets_blank_line(text, other.start, other.end)
          or terms_covered(matches, other) < terms_covered(matches, core))
    }
  }
}

spec fn highlights_among<Term: Key + Copy>(pieces: [Piece<Term>]) -> [Highlight<Term>] {
  pieces.flat_map(piece => if piece is :highlighted(highlight) { [highlight] } else { [] })
}

// Whether the pieces lead from `start` to `end`, with no byte left out or repeated.
spec fn run_end_to_end<Term: Key + Copy>(pieces: [Piece<Term>], start: Int, end: Int) -> Bool {
  if pieces.is_empty() { return start == end }
  span_of(pieces[0]).start == start
    and span_of(pieces[pieces.size - 1]).end == end
    and every i in 1..pieces.size { span_of(pieces[i - 1]).end == span_of(pieces[i]).start }
}

// Whether the passage or one of its highlights starts or ends at this offset.
spec fn is_cut_at<Term: Key + Copy>(at: Int, passage: Passage<Term>) -> Bool {
  at == passage.span.start
    or at == passage.span.end
    or any each in passage.highlights { at == each.span.start or at == each.span.end }
}

spec fn span_of<Term: Key + Copy>(piece: Piece<Term>) -> Span {
  match piece {
    :plain(plain) => plain
    :highlighted(highlight) => highlight.span
  }
}

spec fn has_its_context<Term: Key + Copy>(
  text: Str,
  passages: [Passage<Term>],
  limit: Size,
  context: Size,
  is_boundary: fn(Str, Size) -> Bool,
) -> Bool {
  opaque

  cores = passages.map(passage => passage.core)
  surroundings.add_context(text, cores, limit, context, is_boundary) returns _
    and surroundings.add_context(text, cores, limit, context, is_boundary)
      == passages.map(passage => passage.span)
}

spec fn is_earliest_bad<Term>(text: Str, matches: [Match<Term>], bad: BadMatch) -> Bool {
  not is_range_of(text, bad.start, bad.end)
    and (any each in matches { each.start == bad.start and each.end == bad.end })
    and every each in matches {
      is_range_of(text, each.start, each.end) or (bad.start, bad.end) <= (each.start, each.end)
    }
}

spec fn is_range_of(text: Str, start: Int, end: Int) -> Bool {
  0 <= start <= end <= text.size and text.is_boundary(start) and text.is_boundary(end)
}
