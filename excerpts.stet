// Picks the passages of a text that are most worth showing, given where search terms matched.
//
// Every offset and length is in bytes of UTF-8, and a range leaves out its end, as a slice does.

pub module

part definitions, highlighting, numbering
part proofs/excerpts, proofs/highlights, proofs/order

import ./counting
import ./hits { Hit, are_inside, covered_by, is_sorted_by_end, is_sorted_by_start, terms_in }
import ./paragraphs { meets_blank_line }
import ./previewing
import ./ranking
import ./span
import ./surroundings
import ./sweep
import ./widening { is_whole_words }
import ./words

pub type Span = span.Span

// A place where a term matched. Matches may repeat, overlap and arrive in any order.
pub data Match<Term> { term: Term, start: Int, end: Int }

pub data Passage<Term: Key> {
  span: Span,                         // This is what to show: the core, and any context around it.
  core: Span,                         // This is the part that was chosen, before any context.
  terms: Set<Term>,                   // Each of these has a match that's wholly inside the span.
  highlights: List<Highlight<Term>>,  // These are in the text's order, and never overlap.
}

// A match that's been widened to whole words, or several that overlap.
pub data Highlight<Term: Key> { span: Span, terms: Set<Term> }

pub type Piece<Term: Key> = plain(Span) | highlighted(Highlight<Term>)

// A match that isn't a range of the text. That usually means that its offsets count something other
// than bytes, or came from another text, so the other matches can't be trusted either.
pub data BadMatch { start: Int, end: Int }

BadMatch is Shown {
  fn text(self) -> Text {
    "the match at bytes {@start}..{@end} isn't a range of whole characters in the text"
  }
}

// Returns up to `count` passages, best first, none of them longer than `limit`. The best covers the
// most distinct terms, then is the shortest, and then the earliest. Each later one is the best that
// overlaps none of those before it.
//
// Once they're chosen, each gains up to `context` bytes of whole words on either side, as far as
// the limit and its neighbors allow.
//
// Matches are first widened to whole words. One that's then longer than `limit` is left out, and so
// is an empty one. `is_boundary` says whether a passage may start or end at an offset. It's only
// asked about offsets between two characters, and has to give the same answer each time.
pub fn pick<Term: Key + Copy>(
  text: Str,
  matches: [Match<Term>],
  limit: Size,
  count: Size = 1,
  context: Size = 0,
  is_boundary: fn(Str, Size) -> Bool = is_word_boundary,
) -> List<Passage<Term>> fails BadMatch {
  // `preview` opens with these same claims. The ones after them are this call's own.
  claim fails == matches.any(each => not is_range_of(text, each.start, each.end))
  claim if fails BadMatch(bad) { is_earliest_bad(text, matches, bad) }
  claim if succeeds { result.size <= count }
  claim if succeeds { are_within_limit(result, limit) }
  claim if succeeds { span.never_overlap(result.map(passage => passage.span)) }
  claim if succeeds { hold_their_cores(result, context) }
  claim if succeeds { split_no_word(text, result, is_boundary) }
  claim if succeeds { have_their_terms(matches, result) }
  claim if succeeds { have_their_highlights(text, matches, result, is_boundary) }
  claim if succeeds { highlight_whole_characters(text, result) }

  // Trying every word-aligned window within the limit finds none better than the first passage.
  claim if succeeds and count > 0 {
    every other: Span {
      if is_whole_words(text, other, is_boundary) and other.size() <= limit {
        if result.first() is some(first) {
          is_no_worse(matches, first.core, other)
        } else {
          terms_covered(matches, other) == 0
        }
      }
    }
  }

  // The same goes for each later passage, among the windows that the earlier ones left.
  claim if succeeds {
    every rank, passage in result {
      every other: Span {
        if is_left(text, other, limit, result[..rank], is_boundary) {
          is_no_worse(matches, passage.core, other)
        }
      }
    }
  }

  // It stops short of `count` just when there's nothing more to show.
  claim if succeeds {
    every passage in result { terms_covered(matches, passage.core) > 0 }
  }

  claim if succeeds and result.size < count {
    every other: Span {
      if is_left(text, other, limit, result, is_boundary) { terms_covered(matches, other) == 0 }
    }
  }

  // Context never brings in a term that the core lacks.
  claim if succeeds {
    every passage in result { are_terms_in(passage.terms, matches, passage.core) }
  }

  // Context depends on the matches only through the cores.
  claim if succeeds { has_its_context(text, result, limit, context, is_boundary) }

  check_matches(text, matches)
  (hits, vocabulary) = widened_hits(text, matches, is_boundary)
  windows = ranking.best_windows(hits, vocabulary.size, text.size, limit, count)

  cores = windows.map(window => window.span)
  spans = surroundings.add_context(text, cores, limit, context, is_boundary)
  passages =
    List.filled_by(cores.size, rank => passage_at(spans[rank], cores[rank], hits, vocabulary))
  prove passages.map(passage => passage.core) == cores
  prove passages.map(passage => passage.span) == spans
  proof ranks_carry_over(
    text, matches, limit, passages, windows, hits, vocabulary.size, is_boundary,
  )
  prove every passage in passages {
    is_highlighted(text, matches, passage, is_boundary)
      and every each in passage.highlights { is_range_of(text, each.span.start, each.span.end) }
  } by {
    highlights_carry_over(text, matches, passage, hits, vocabulary, is_boundary)
  }

  prove every rank, passage in passages {
    are_terms_in(passage.terms, matches, passage.core)
      and are_terms_in(passage.terms, matches, passage.span)
  } by {
    terms_carry_over(text, matches, passage, hits, vocabulary, is_boundary)
    prove is_left(text, passage.span, limit, passages[..rank], is_boundary)
    context_adds_no_term(matches, passage)
  }

  passages
}

// Returns up to `count` passages that show different terms, in the text's order. Together they're
// no longer than `limit`, counting `gap` bytes for the mark that you'll put between each two. They
// never show fewer terms than the best single passage would.
//
// The passages share the spare length as context, up to `context` bytes on either side of each. By
// default only the limit holds that back. Neighbors with no more than `gap` bytes between them
// become one passage.
//
// Context and joining stop at blank lines. So do the cores, unless the preview would then show
// fewer terms than `pick`'s first passage. In that case it has that passage's core, cut at its
// blank lines if the parts fit and lose no term, and otherwise whole.
//
// Matches and `is_boundary` are treated as they are by `pick`. If no match fits the limit, the
// preview is the text's opening.
pub fn preview<Term: Key + Copy>(
  text: Str,
  matches: [Match<Term>],
  limit: Size,
  count: Size = 3,
  context: Size = Size.largest(),
  is_boundary: fn(Str, Size) -> Bool = is_word_boundary,
  gap: Size = 3,
) -> List<Passage<Term>> fails BadMatch {
  // `pick` opens with these same claims. The ones after them are this call's own.
  claim fails == matches.any(each => not is_range_of(text, each.start, each.end))
  claim if fails BadMatch(bad) { is_earliest_bad(text, matches, bad) }
  claim if succeeds { result.size <= count }
  claim if succeeds { are_within_limit(result, limit) }
  claim if succeeds { span.never_overlap(result.map(passage => passage.span)) }
  claim if succeeds { hold_their_cores(result, context) }
  claim if succeeds { split_no_word(text, result, is_boundary) }
  claim if succeeds { have_their_terms(matches, result) }
  claim if succeeds { have_their_highlights(text, matches, result, is_boundary) }
  claim if succeeds { highlight_whole_characters(text, result) }

  // The line that the caller makes of it is never too long.
  claim if succeeds {
    result.sum(passage => passage.span.end - passage.span.start + gap) - gap <= limit
  }

  // No single passage within the limit would have shown more terms.
  claim if succeeds and count > 0 {
    every other: Span {
      if is_whole_words(text, other, is_boundary) and other.size() <= limit {
        terms_covered(matches, other) <= terms_shown(matches, result)
      }
    }
  }

  // The passages are in order, and no mark stands for text that would have fitted in its place,
  // unless that text has a blank line.
  claim if succeeds {
    every j in 0..result.size {
      every i in 0..j {
        result[i].span.end + gap < result[j].span.start
          or meets_blank_line(text, result[i].span.end, result[j].span.start)
      }
    }
  }

  // Context never brings in any part of a blank line.
  claim if succeeds {
    every passage in result {
      not meets_blank_line(text, passage.span.start, passage.core.start)
        and not meets_blank_line(text, passage.core.end, passage.span.end)
    }
  }

  // Nor does joining. A core that holds one is the only core, and is there for its terms, unless
  // there are none to show.
  claim if succeeds {
    every passage in result {
      if meets_blank_line(text, passage.core.start, passage.core.end) {
        result.size == 1 and is_worth_crossing(text, matches, passage.core, limit, is_boundary)
      }
    }
  }

  check_matches(text, matches)
  if count == 0 { return [] }

  (hits, vocabulary) = widened_hits(text, matches, is_boundary)
  extents = previewing.place(text, hits, vocabulary.size, limit, count, context, gap, is_boundary)
  passages = extents.map(extent => passage_at(extent.span, extent.core, hits, vocabulary))
  prove every i, extent in extents {
    passages[i].span == extent.span and passages[i].core == extent.core
  }

  spec spans = extents.map(extent => extent.span)
  proof shown_terms_carry_over(text, matches, passages, spans, hits, vocabulary, is_boundary)
  prove every passage in passages {
    are_terms_in(passage.terms, matches, passage.span)
      and is_highlighted(text, matches, passage, is_boundary)
      and every each in passage.highlights { is_range_of(text, each.span.start, each.span.end) }
  } by {
    terms_carry_over(text, matches, passage, hits, vocabulary, is_boundary)
    highlights_carry_over(text, matches, passage, hits, vocabulary, is_boundary)
  }

  passages
}

// Cuts the passage into its highlights and the plain text around them, in order, for markup.
pub fn Passage.pieces<Term: Key + Copy>(self) -> List<Piece<Term>> {
  claim identical(highlights_among(result), @highlights)
  claim every piece in result {
    if piece is :plain(plain) { plain.start < plain.end }
  }

  claim every piece in result { is_cut_at(span_of(piece).start, self) }
  claim every piece in result { is_cut_at(span_of(piece).end, self) }
  claim if are_in_order(@highlights) and every each in @highlights { @span.covers(each.span) } {
    run_end_to_end(result, @span.start, @span.end)
  }

  var pieces = List<Piece<Term>>(), at = @span.start
  for done, highlight in @highlights {
    invariant at == if done == 0 { @span.start } else { @highlights[done - 1].span.end }
    invariant if are_in_order(@highlights)
        and every each in @highlights { @span.covers(each.span) } {
      run_end_to_end(pieces, @span.start, at)
    }

    if at < highlight.span.start {
      pieces.push(:plain(Span { start: at, end: highlight.span.start }))
    }

    pieces.push(:highlighted(highlight))
    at = highlight.span.end
  }

  if at < @span.end { pieces.push(:plain(Span { start: at, end: @span.end })) }
  pieces
}

// The default test for word boundaries. A word is a run of letters, digits and underscores, with
// their accents, and "don't", "non-refundable", "12:30", "-$1,000.50", ".5", "1/2" and "1½" are
// each one word. Any other character stands alone, as does each one in a script without spaces,
// such as Chinese or Thai, and each hyphen, underscore, colon, comma, slash and no-break space in a
// word of more than 40 characters. It never splits an emoji.
pub fn is_word_boundary(text: Str, at: Size) -> Bool {
  claim never panics
  claim terminates

  words.is_boundary(text, at)
}
