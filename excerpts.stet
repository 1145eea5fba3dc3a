// Picks the passages of a text that are most worth showing, given where search terms matched.
//
// Every offset and length is in bytes of UTF-8, and a range leaves out its end, as a slice does.

pub module

part proofs/excerpts, proofs/highlights, proofs/order

import ./counting
import ./hits { Hit, are_inside, covered_by, is_sorted_by_end, is_sorted_by_start, terms_in }
import ./paragraphs { meets_blank_line }
import ./previewing
import ./ranking
import ./span
import ./surroundings
import ./sweep
import ./widening { is_whole_words }
import ./words

pub type Span = span.Span

// A place where a term matched. Matches may repeat, overlap and arrive in any order.
pub data Match<Term> { term: Term, start: Int, end: Int }

pub data Passage<Term: Key> {
  span: Span,                         // This is what to show: the core, and any context around it.
  core: Span,                         // This is the part that was chosen, before any context.
  terms: Set<Term>,                   // Each of these has a match that's wholly inside the span.
  highlights: List<Highlight<Term>>,  // These are in the text's order, and never overlap.
}

// A match that's been widened to whole words, or several that overlap.
pub data Highlight<Term: Key> { span: Span, terms: Set<Term> }

pub type Piece<Term: Key> = plain(Span) | highlighted(Highlight<Term>)

// A match that isn't a range of the text. That usually means that its offsets count something other
// than bytes, or came from another text, so the other matches can't be trusted either.
pub data BadMatch { start: Int, end: Int }

BadMatch is Shown {
  fn text(self) -> Text {
    "the match at bytes {@start}..{@end} isn't a range of whole characters in the text"
  }
}

// Returns up to `count` passages, best first, none of them longer than `limit`. The best covers the
// most distinct terms, then is the shortest, and then the earliest. Each later one is the best that
// overlaps none of those before it.
//
// Once they're chosen, each gains up to `context` bytes of whole words on either side, as far as
// the limit and its neighbors allow.
//
// Matches are first widened to whole words. One that's then longer than `limit` is left out, and so
// is an empty one. `is_boundary` says whether a passage may start or end at an offset. It's only
// asked about offsets between two characters, and has to give the same answer each time.
pub fn pick<Term: Key + Copy>(
  text: Str,
  matches: [Match<Term>],
  limit: Size,
  count: Size = 1,
  context: Size = 0,
  is_boundary: fn(Str, Size) -> Bool = is_word_boundary,
) -> List<Passage<Term>> fails BadMatch {
  claim fails == matches.any(each => not is_range_of(text, each.start, each.end))
  claim if fails BadMatch(bad) { is_earliest_bad(text, matches, bad) }
  claim if succeeds { result.size <= count }
  claim if succeeds {
    every passage in result {
      passage.span.size() <= limit and passage.span.covers(passage.core)
    }
  }

  claim if succeeds {
    every passage in result {
      passage.core.start - passage.span.start <= context
        and passage.span.end - passage.core.end <= context
    }
  }

  claim if succeeds and context == 0 {
    every passage in result { passage.span == passage.core }
  }

  claim if succeeds {
    every passage in result {
      is_whole_words(text, passage.span, is_boundary)
        and is_whole_words(text, passage.core, is_boundary)
    }
  }

  claim if succeeds {
    every passage in result {
      every each in passage.highlights { is_range_of(text, each.span.start, each.span.end) }
    }
  }

  claim if succeeds { span.never_overlap(result.map(passage => passage.span)) }

  // Trying every word-aligned window within the limit finds none better than the first passage.
  claim if succeeds and count > 0 {
    every other: Span {
      if is_whole_words(text, other, is_boundary) and other.size() <= limit {
        if result.first() is some(first) {
          is_no_worse(matches, first.core, other)
        } else {
          terms_covered(matches, other) == 0
        }
      }
    }
  }

  // The same goes for each later passage, among the windows that the earlier ones left.
  claim if succeeds {
    every rank, passage in result {
      every other: Span {
        if is_left(text, other, limit, result[..rank], is_boundary) {
          is_no_worse(matches, passage.core, other)
        }
      }
    }
  }

  // It stops short of `count` just when there's nothing more to show.
  claim if succeeds {
    every passage in result { terms_covered(matches, passage.core) > 0 }
  }

  claim if succeeds and result.size < count {
    every other: Span {
      if is_left(text, other, limit, result, is_boundary) { terms_covered(matches, other) == 0 }
    }
  }

  // Context never brings in a term that the core lacks.
  claim if succeeds {
    every passage in result {
      are_terms_in(passage.terms, matches, passage.core)
        and are_terms_in(passage.terms, matches, passage.span)
    }
  }

  claim if succeeds {
    every passage in result { is_highlighted(text, matches, passage, is_boundary) }
  }

  // Context depends on the matches only through the cores.
  claim if succeeds { has_its_context(text, result, limit, context, is_boundary) }

  check_matches(text, matches)
  (hits, terms) = widened_hits(text, matches, is_boundary)
  windows = ranking.best_windows(hits, terms.size, text.size, limit, count)

  cores = windows.map(window => window.span)
  spans = surroundings.add_context(text, cores, limit, context, is_boundary)
  passages = List.filled_by(cores.size, rank => passage_at(spans[rank], cores[rank], hits, terms))
  prove passages.map(passage => passage.core) == cores
  prove passages.map(passage => passage.span) == spans
  proof ranks_carry_over(text, matches, limit, passages, windows, hits, terms.size, is_boundary)
  prove every passage in passages {
    is_highlighted(text, matches, passage, is_boundary)
      and every each in passage.highlights { is_range_of(text, each.span.start, each.span.end) }
  } by {
    highlights_carry_over(text, matches, passage, hits, terms, is_boundary)
  }

  prove every rank, passage in passages {
    are_terms_in(passage.terms, matches, passage.core)
      and are_terms_in(passage.terms, matches, passage.span)
  } by {
    terms_carry_over(text, matches, passage, hits, terms, is_boundary)
    prove is_left(text, passage.span, limit, passages[..rank], is_boundary)
    context_adds_no_term(matches, passage)
  }

  passages
}

// Returns up to `count` passages that show different terms, in the text's order. Together they're
// no longer than `limit`, counting `gap` bytes for the mark that you'll put between each two. They
// never show fewer terms than the best single passage would.
//
// The passages share the spare length as context, up to `context` bytes on either side of each. By
// default only the limit holds that back. Neighbors with no more than `gap` bytes between them
// become one passage.
//
// Context and joining stop at blank lines. So do the cores, unless the preview would then show
// fewer terms than `pick`'s first passage. In that case it has that passage's core, cut at its
// blank lines if the parts fit and lose no term, and otherwise whole.
//
// Matches and `is_boundary` are treated as they are by `pick`. If no match fits the limit, the
// preview is the text's opening.
pub fn preview<Term: Key + Copy>(
  text: Str,
  matches: [Match<Term>],
  limit: Size,
  count: Size = 3,
  context: Size = Size.largest(),
  is_boundary: fn(Str, Size) -> Bool = is_word_boundary,
  gap: Size = 3,
) -> List<Passage<Term>> fails BadMatch {
  claim fails == matches.any(each => not is_range_of(text, each.start, each.end))
  claim if fails BadMatch(bad) { is_earliest_bad(text, matches, bad) }
  claim if succeeds { result.size <= count }

  // The line that the caller makes of it is never too long.
  claim if succeeds {
    result.sum(passage => passage.span.end - passage.span.start + gap) - gap <= limit
  }

  // No single passage within the limit would have shown more terms.
  claim if succeeds and count > 0 {
    every other: Span {
      if is_whole_words(text, other, is_boundary) and other.size() <= limit {
        terms_covered(matches, other) <= terms_shown(matches, result)
      }
    }
  }

  // The passages are in order, and no mark stands for text that would have fitted in its place,
  // unless that text has a blank line.
  claim if succeeds {
    every j in 0..result.size {
      every i in 0..j {
        result[i].span.end + gap < result[j].span.start
          or meets_blank_line(text, result[i].span.end, result[j].span.start)
      }
    }
  }

  // Context never brings in any part of a blank line.
  claim if succeeds {
    every passage in result {
      not meets_blank_line(text, passage.span.start, passage.core.start)
        and not meets_blank_line(text, passage.core.end, passage.span.end)
    }
  }

  // Nor does joining. A core that holds one is the only core, and is there for its terms, unless
  // there are none to show.
  claim if succeeds {
    every passage in result {
      if meets_blank_line(text, passage.core.start, passage.core.end) {
        result.size == 1 and is_worth_crossing(text, matches, passage.core, limit, is_boundary)
      }
    }
  }

  claim if succeeds {
    every passage in result {
      passage.core.size() > 0 and passage.span.covers(passage.core)
    }
  }

  claim if succeeds {
    every passage in result {
      passage.core.start - passage.span.start <= context
        and passage.span.end - passage.core.end <= context
    }
  }

  claim if succeeds {
    every passage in result {
      is_whole_words(text, passage.span, is_boundary)
        and is_whole_words(text, passage.core, is_boundary)
    }
  }

  claim if succeeds {
    every passage in result { are_terms_in(passage.terms, matches, passage.span) }
  }

  claim if succeeds {
    every passage in result {
      is_highlighted(text, matches, passage, is_boundary)
        and every each in passage.highlights { is_range_of(text, each.span.start, each.span.end) }
    }
  }

  check_matches(text, matches)
  if count == 0 { return [] }

  (hits, terms) = widened_hits(text, matches, is_boundary)
  extents = previewing.place(text, hits, terms.size, limit, count, context, gap, is_boundary)
  passages = extents.map(extent => passage_at(extent.span, extent.core, hits, terms))
  prove every i, extent in extents {
    passages[i].span == extent.span and passages[i].core == extent.core
  }

  spec spans = extents.map(extent => extent.span)
  proof shown_terms_carry_over(text, matches, passages, spans, hits, terms, is_boundary)
  prove every passage in passages {
    are_terms_in(passage.terms, matches, passage.span)
      and is_highlighted(text, matches, passage, is_boundary)
      and every each in passage.highlights { is_range_of(text, each.span.start, each.span.end) }
  } by {
    terms_carry_over(text, matches, passage, hits, terms, is_boundary)
    highlights_carry_over(text, matches, passage, hits, terms, is_boundary)
  }

  passages
}

// Cuts the passage into its highlights and the plain text around them, in order, for markup.
pub fn Passage.pieces<Term: Key + Copy>(self) -> List<Piece<Term>> {
  claim identical(highlights_among(result), @highlights)
  claim every piece in result {
    if piece is :plain(plain) { plain.start < plain.end }
  }

  claim every piece in result { is_cut_at(span_of(piece).start, self) }
  claim every piece in result { is_cut_at(span_of(piece).end, self) }
  claim if are_in_order(@highlights) and every each in @highlights { @span.covers(each.span) } {
    run_end_to_end(result, @span.start, @span.end)
  }

  var pieces = List<Piece<Term>>(), at = @span.start
  for done, highlight in @highlights {
    invariant at == if done == 0 { @span.start } else { @highlights[done - 1].span.end }
    invariant if are_in_order(@highlights)
        and every each in @highlights { @span.covers(each.span) } {
      run_end_to_end(pieces, @span.start, at)
    }

    if at < highlight.span.start {
      pieces.push(:plain(Span { start: at, end: highlight.span.start }))
    }

    pieces.push(:highlighted(highlight))
    at = highlight.span.end
  }

  if at < @span.end { pieces.push(:plain(Span { start: at, end: @span.end })) }
  pieces
}

// The default test for word boundaries. A word is a run of letters, digits and underscores, with
// their accents, and "don't", "non-refundable", "12:30", "-$1,000.50", ".5", "1/2" and "1½" are
// each one word. Any other character stands alone, as does each one in a script without spaces,
// such as Chinese or Thai, and each hyphen, underscore, colon, comma, slash and no-break space in a
// word of more than 40 characters. It never splits an emoji.
pub fn is_word_boundary(text: Str, at: Size) -> Bool {
  claim never panics
  claim terminates

  words.is_boundary(text, at)
}

// Reports the earliest bad match in the text, so that even a failure doesn't depend on their order.
fn check_matches<Term>(text: Str, matches: [Match<Term>]) fails BadMatch {
  claim fails == matches.any(each => not is_range_of(text, each.start, each.end))
  claim if fails BadMatch(named) { is_earliest_bad(text, matches, named) }

  bad = matches.filter_map(each => {
    if text.slice(each.start, each.end) is none { some((each.start, each.end)) } else { none }
  })

  if bad.min() is some((start, end)) { fail BadMatch { start, end } }
}

// Returns a hit for each match that isn't empty, and the terms that the hits' numbers stand for.
fn widened_hits<Term: Key + Copy>(
  text: Str,
  matches: [Match<Term>],
  is_boundary: fn(Str, Size) -> Bool,
) -> (List<Hit>, List<Term>) {
  proved require every each in matches { 0 <= each.start <= each.end <= text.size }
  claim is_sorted_by_end(result.0) and every hit in result.0 { hit.term < result.1.size }
  claim every hit in result.0 { hit.span.start < hit.span.end <= text.size }
  claim every hit in result.0 { widening.is_whole_characters(text, hit.span) }
  claim every hit in result.0 { is_whole_words(text, hit.span, is_boundary) }
  claim result.1 == distinct_terms(matches)
  claim are_widened(text, matches, result.0, result.1, is_boundary)
  claim every window: Span {
    if is_whole_words(text, window, is_boundary) {
      terms_in(result.0, result.1.size, window) == terms_covered(matches, window)
    }
  }

  var (hits, terms) = number_terms(matches)
  spec narrow = hits
  widening.widen(text, edit hits, is_boundary)
  prove every window: Span {
    if is_whole_words(text, window, is_boundary) {
      terms_in(hits, terms.size, window) == terms_covered(matches, window)
    }
  } by {
    widening.keeps_terms(text, narrow, hits, terms.size, window, is_boundary)
    numbering_keeps_terms(matches, narrow, window)
  }

  (hits, terms)
}

fn number_terms<Term: Key + Copy>(matches: [Match<Term>]) -> (List<Hit>, List<Term>) {
  proved require every each in matches { 0 <= each.start <= each.end <= Size.largest() }
  claim result.1 == distinct_terms(matches)
  claim every hit in result.0 {
    any each in matches { stands_for(hit, each, result.1) }
  }

  claim every each in matches {
    each.start == each.end or any hit in result.0 { stands_for(hit, each, result.1) }
  }

  var hits = List<Hit>(), numbers = Map<Term, Size>()
  hits.reserve(matches.size)
  for done, each in matches {
    invariant numbers.keys() == distinct_terms(matches[..done])
    invariant every term, number in numbers {
      number < numbers.size and numbers.keys()[number] == term
    }

    invariant every hit in hits {
      any given in matches { stands_for(hit, given, numbers.keys()) }
    }

    invariant every given in matches[..done] {
      given.start == given.end or any hit in hits { stands_for(hit, given, numbers.keys()) }
    }

    next = numbers.size
    term = numbers.get_or_insert(each.term, next)
    if each.start != each.end {
      hits.push(Hit { term, span: Span { start: each.start, end: each.end } })
    }
  }

  (hits, numbers.keys())
}

fn passage_at<Term: Key + Copy>(
  shown: Span,
  core: Span,
  hits: [Hit],
  terms: [Term],
) -> Passage<Term> {
  proved require is_sorted_by_end(hits)
  proved require every hit in hits { hit.term < terms.size and hit.span.start < hit.span.end }
  claim result.span == shown and result.core == core
  claim marks_hits_in(shown, result.highlights, hits, terms)
  claim are_terms_of_hits_in(shown, result.terms, hits, terms)

  inside = hits_inside(hits, shown)
  highlights = highlights_of(inside, terms)
  Passage { span: shown, core, terms: Set.of(inside.map(hit => terms[hit.term])), highlights }
}

// Returns the hits that the span covers, sorted by their starts.
fn hits_inside(hits: [Hit], shown: Span) -> List<Hit> {
  proved require is_sorted_by_end(hits), every hit in hits { hit.span.start < hit.span.end }
  claim is_sorted_by_start(result) and are_inside(result, hits, shown)

  var inside = covered_by(hits, shown).list()
  inside.sort_by_int(hit => hit.span.start)
  inside
}

// Gives each hit a highlight, which it shares with any that it overlaps.
fn highlights_of<Term: Key + Copy>(hits: [Hit], terms: [Term]) -> List<Highlight<Term>> {
  proved require is_sorted_by_start(hits)
  proved require every hit in hits { hit.term < terms.size and hit.span.start < hit.span.end }
  claim marks_hits(result, hits, terms)

  var highlights = List<Highlight<Term>>()
  for done, hit in hits {
    invariant every highlight in highlights { is_run(highlight.span, hits[..done]) }
    invariant every each in hits[..done] { is_marked(each, highlights, terms) }

    if edit highlights.last() is some(last) and hit.span.start < last.span.end {
      last.span.end = max(last.span.end, hit.span.end)
      last.terms.add(terms[hit.term])
    } else {
      highlights.push(Highlight { span: hit.span, terms: Set.of([terms[hit.term]]) })
    }
  }

  highlights
}

// The claims above are written in terms of these definitions.

// The number of distinct terms that have a match wholly inside the window.
spec fn terms_covered<Term: Key + Copy>(matches: [Match<Term>], window: Span) -> Int {
  distinct_terms(matches).count(term => has_match(matches, term, window))
}

// The number of distinct terms that have a match wholly inside one of the passages.
spec fn terms_shown<Term: Key + Copy>(matches: [Match<Term>], passages: [Passage<Term>]) -> Int {
  distinct_terms(matches)
    .count(term => any passage in passages { has_match(matches, term, passage.span) })
}

spec fn has_match<Term: Key + Copy>(matches: [Match<Term>], term: Term, window: Span) -> Bool {
  any each in matches { each.term == term and is_inside(each, window) }
}

// An empty match isn't inside anything.
spec fn is_inside<Term>(each: Match<Term>, window: Span) -> Bool {
  window.start <= each.start < each.end <= window.end
}

// Whether these are exactly the terms that have a match wholly inside the window.
spec fn are_terms_in<Term: Key + Copy>(
  terms: Set<Term>,
  matches: [Match<Term>],
  window: Span,
) -> Bool {
  opaque

  (every term in terms { has_match(matches, term, window) }) and every each in matches {
    if is_inside(each, window) { terms.has(each.term) }
  }
}

// Whether every match that the passage covers is highlighted, and nothing else is.
spec fn is_highlighted<Term: Key + Copy>(
  text: Str,
  matches: [Match<Term>],
  passage: Passage<Term>,
  is_boundary: fn(Str, Size) -> Bool,
) -> Bool {
  opaque

  are_in_order(passage.highlights)
    and (every each in matches {
      if is_inside(each, passage.span) {
        any highlight in passage.highlights { is_inside(each, highlight.span) }
      }
    })
    and every highlight in passage.highlights {
      passage.span.covers(highlight.span)
        and is_matched_words(text, matches, highlight.span, is_boundary)
        and are_terms_in(highlight.terms, matches, highlight.span)
    }
}

spec fn are_in_order<Term: Key + Copy>(highlights: [Highlight<Term>]) -> Bool {
  every j in 0..highlights.size {
    every i in 0..j { highlights[i].span.end <= highlights[j].span.start }
  }
}

// Whether the window is a word with a match in it, or several words that matches tie together. So
// it has no word that no match touches, and can't be cut in two without cutting a match.
spec fn is_matched_words<Term: Key + Copy>(
  text: Str,
  matches: [Match<Term>],
  window: Span,
  is_boundary: fn(Str, Size) -> Bool,
) -> Bool {
  is_whole_words(text, window, is_boundary)
    and (any each in matches { is_inside(each, window) })
    and every at in window.start + 1..window.end {
      if widening.is_aligned(text, at, is_boundary) {
        any each in matches { is_inside(each, window) and each.start < at < each.end }
      }
    }
}

spec fn distinct_terms<Term: Key + Copy>(matches: [Match<Term>]) -> [Term] {
  claim every j in 0..result.size {
    every i in 0..j { result[i] != result[j] }
  }

  claim every each in matches { result.has(each.term) }
  claim every term in result {
    any each in matches { each.term == term }
  }

  last = matches.last() else return []
  before = distinct_terms(matches[..matches.size - 1])
  if before.has(last.term) { before } else { before + [last.term] }
}

// Whether the window is word-aligned, within the limit, and overlaps none of these passages' cores.
spec fn is_left<Term: Key + Copy>(
  text: Str,
  window: Span,
  limit: Size,
  earlier: [Passage<Term>],
  is_boundary: fn(Str, Size) -> Bool,
) -> Bool {
  is_whole_words(text, window, is_boundary)
    and window.size() <= limit
    and every passage in earlier { span.are_apart(passage.core, window) }
}

// Whether `best` covers more terms than `other`, or as many in fewer bytes, or ties and comes
// first.
spec fn is_no_worse<Term: Key + Copy>(matches: [Match<Term>], best: Span, other: Span) -> Bool {
  (terms, other_terms) = (terms_covered(matches, best), terms_covered(matches, other))
  if terms != other_terms { return terms > other_terms }
  if best.size() != other.size() { return best.size() < other.size() }
  best.start <= other.start
}

// Whether the core is no worse than any window that covers a term, and covers more terms than each
// of those that holds no part of a blank line.
spec fn is_worth_crossing<Term: Key + Copy>(
  text: Str,
  matches: [Match<Term>],
  core: Span,
  limit: Size,
  is_boundary: fn(Str, Size) -> Bool,
) -> Bool {
  every other: Span {
    if is_whole_words(text, other, is_boundary)
        and other.size() <= limit
        and terms_covered(matches, other) > 0 {
      is_no_worse(matches, core, other)
        and (meets_blank_line(text, other.start, other.end)
          or terms_covered(matches, other) < terms_covered(matches, core))
    }
  }
}

spec fn highlights_among<Term: Key + Copy>(pieces: [Piece<Term>]) -> [Highlight<Term>] {
  pieces.flat_map(piece => if piece is :highlighted(highlight) { [highlight] } else { [] })
}

// Whether the pieces lead from `start` to `end`, with no byte left out or repeated.
spec fn run_end_to_end<Term: Key + Copy>(pieces: [Piece<Term>], start: Int, end: Int) -> Bool {
  if pieces.is_empty() { return start == end }
  span_of(pieces[0]).start == start
    and span_of(pieces[pieces.size - 1]).end == end
    and every i in 1..pieces.size { span_of(pieces[i - 1]).end == span_of(pieces[i]).start }
}

// Whether the passage or one of its highlights starts or ends at this offset.
spec fn is_cut_at<Term: Key + Copy>(at: Int, passage: Passage<Term>) -> Bool {
  at == passage.span.start
    or at == passage.span.end
    or any each in passage.highlights { at == each.span.start or at == each.span.end }
}

spec fn span_of<Term: Key + Copy>(piece: Piece<Term>) -> Span {
  match piece {
    :plain(plain) => plain
    :highlighted(highlight) => highlight.span
  }
}

spec fn has_its_context<Term: Key + Copy>(
  text: Str,
  passages: [Passage<Term>],
  limit: Size,
  context: Size,
  is_boundary: fn(Str, Size) -> Bool,
) -> Bool {
  opaque

  cores = passages.map(passage => passage.core)
  surroundings.add_context(text, cores, limit, context, is_boundary) returns _
    and surroundings.add_context(text, cores, limit, context, is_boundary)
      == passages.map(passage => passage.span)
}

spec fn is_earliest_bad<Term>(text: Str, matches: [Match<Term>], bad: BadMatch) -> Bool {
  not is_range_of(text, bad.start, bad.end)
    and (any each in matches { each.start == bad.start and each.end == bad.end })
    and every each in matches {
      is_range_of(text, each.start, each.end) or (bad.start, bad.end) <= (each.start, each.end)
    }
}

spec fn is_range_of(text: Str, start: Int, end: Int) -> Bool {
  0 <= start <= end <= text.size and text.is_boundary(start) and text.is_boundary(end)
}
