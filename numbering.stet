// Turns the caller's matches into the hits that the search works on.
part of excerpts

// Reports the earliest bad match in the text, so that even a failure doesn't depend on their order.
fn check_matches<Term>(text: Str, matches: [Match<Term>]) fails BadMatch {
  claim fails == matches.any(each => not is_range_of(text, each.start, each.end))
  claim if fails BadMatch(named) { is_earliest_bad(text, matches, named) }

  bad = matches.filter_map(each => {
    if text.slice(each.start, each.end) is none { some((each.start, each.end)) } else { none }
  })

  if bad.min() is some((start, end)) { fail BadMatch { start, end } }
}

// Returns a hit for each match that isn't empty, and the vocabulary, which lists the distinct
// terms. A hit's term is an index into it.
fn widened_hits<Term: Key + Copy>(
  text: Str,
  matches: [Match<Term>],
  is_boundary: fn(Str, Size) -> Bool,
) -> (List<Hit>, List<Term>) {
  proved require every each in matches { 0 <= each.start <= each.end <= text.size }
  claim is_sorted_by_end(result.0) and every hit in result.0 { hit.term < result.1.size }
  claim every hit in result.0 { hit.span.start < hit.span.end <= text.size }
  claim every hit in result.0 { widening.is_whole_characters(text, hit.span) }
  claim every hit in result.0 { is_whole_words(text, hit.span, is_boundary) }
  claim result.1 == distinct_terms(matches)
  claim are_widened(text, matches, result.0, result.1, is_boundary)
  claim every window: Span {
    if is_whole_words(text, window, is_boundary) {
      terms_in(result.0, result.1.size, window) == terms_covered(matches, window)
    }
  }

  var (hits, vocabulary) = number_terms(matches)
  spec narrow = hits
  widening.widen(text, edit hits, is_boundary)
  prove every window: Span {
    if is_whole_words(text, window, is_boundary) {
      terms_in(hits, vocabulary.size, window) == terms_covered(matches, window)
    }
  } by {
    widening.keeps_terms(text, narrow, hits, vocabulary.size, window, is_boundary)
    numbering_keeps_terms(matches, narrow, window)
  }

  (hits, vocabulary)
}

fn number_terms<Term: Key + Copy>(matches: [Match<Term>]) -> (List<Hit>, List<Term>) {
  proved require every each in matches { 0 <= each.start <= each.end <= Size.largest() }
  claim result.1 == distinct_terms(matches)
  claim every hit in result.0 {
    any each in matches { stands_for(hit, each, result.1) }
  }

  claim every each in matches {
    each.start == each.end or any hit in result.0 { stands_for(hit, each, result.1) }
  }

  var hits = List<Hit>(), numbers = Map<Term, Size>()
  hits.reserve(matches.size)
  for done, each in matches {
    invariant numbers.keys() == distinct_terms(matches[..done])
    invariant every term, number in numbers {
      number < numbers.size and numbers.keys()[number] == term
    }

    invariant every hit in hits {
      any given in matches { stands_for(hit, given, numbers.keys()) }
    }

    invariant every given in matches[..done] {
      given.start == given.end or any hit in hits { stands_for(hit, given, numbers.keys()) }
    }

    next = numbers.size
    term = numbers.get_or_insert(each.term, next)
    if each.start != each.end {
      hits.push(Hit { term, span: Span { start: each.start, end: each.end } })
    }
  }

  (hits, numbers.keys())
}
