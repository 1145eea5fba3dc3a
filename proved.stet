// The calls that the proofs are about. A generic function is only proved for the types and closures
// that something gives it, so these give `pick` and `preview` the ones that README.md names. They
// also hold the claims about several calls, such as cutting out passages or changing the order of
// the matches. The package's users can't import this file.
import ./excerpts { BadMatch, Match, Passage }

// This test may put boundaries anywhere.
pub fn pick_with_any_boundaries(
  text: Str,
  matches: [Match<Int>],
  limit: Size,
  count: Size,
  context: Size,
  boundaries: [Size],
) -> List<Passage<Int>> {
  claim never panics
  claim terminates

  excerpts.pick(
    text,
    matches,
    limit,
    count,
    context,
    (whole, at) => is_listed(whole, at, boundaries),
  )
}

pub fn pick_with_default_boundaries(
  text: Str,
  matches: [Match<Int>],
  limit: Size,
  count: Size,
  context: Size,
) -> List<Passage<Int>> {
  claim never panics
  claim terminates

  excerpts.pick(text, matches, limit, count, context)
}

// Most terms are text.
pub fn pick_with_text_terms(
  text: Str,
  matches: [Match<Text>],
  limit: Size,
  count: Size,
  context: Size,
) -> List<Passage<Text>> {
  claim never panics
  claim terminates

  excerpts.pick(text, matches, limit, count, context)
}

pub fn cut_out_pieces(text: Str, matches: [Match<Int>], limit: Size, count: Size, context: Size) {
  claim never panics
  claim terminates

  cut_out(text, excerpts.pick(text, matches, limit, count, context))
}

pub fn preview_with_any_boundaries(
  text: Str,
  matches: [Match<Int>],
  limit: Size,
  count: Size,
  context: Size,
  boundaries: [Size],
  gap: Size,
) -> List<Passage<Int>> {
  claim never panics
  claim terminates

  excerpts.preview(
    text,
    matches,
    limit,
    count,
    context,
    gap: gap,
    is_boundary: (whole, at) => is_listed(whole, at, boundaries),
  )
}

// This is also `preview`'s call with text terms and the default boundaries.
pub fn cut_out_preview(
  text: Str,
  matches: [Match<Text>],
  limit: Size,
  count: Size,
  context: Size,
  gap: Size,
) {
  claim never panics
  claim terminates

  cut_out(text, excerpts.preview(text, matches, limit, count, context, gap: gap))
}

// Says whether the offset is one of the boundaries. That its callers never panic shows that a test
// is only asked about offsets between two characters. Without `inline`, the proof of `is_edge`
// would have to assume that this returns.
inline fn is_listed(text: Str, at: Size, boundaries: [Size]) -> Bool {
  if at == 0 or at >= text.size or not text.is_boundary(at) { panic("asked about byte {at}") }
  boundaries.has(at)
}

// Markup cuts the text at each piece, which would panic if one split a character.
fn cut_out<Term: Key + Copy>(text: Str, passages: [Passage<Term>]) {
  for passage in passages {
    _ = passage.core.of(text)
    _ = passage.span.of(text)
    for piece in passage.pieces() {
      match piece {
        :plain(span) => _ = span.of(text)
        :highlighted(highlight) => _ = highlight.span.of(text)
      }
    }
  }
}

// The order of the matches doesn't matter, and nor do repeats.
pub fn agrees_in_any_order(
  text: Str,
  a: [Match<Int>],
  b: [Match<Int>],
  limit: Size,
  count: Size,
  context: Size,
  boundaries: [Size],
) -> Bool {
  proved require excerpts.are_same_matches(a, b)
  claim result

  agrees(text, a, b, limit, count, context, (_, at) => boundaries.has(at))
    and agrees(text, a, b, limit, count, context, excerpts.is_word_boundary)
}

// Whether both calls return equal passages, or both refuse the same match.
fn agrees(
  text: Str,
  a: [Match<Int>],
  b: [Match<Int>],
  limit: Size,
  count: Size,
  context: Size,
  is_boundary: fn(Str, Size) -> Bool,
) -> Bool {
  proved require excerpts.are_same_matches(a, b)
  claim result

  first = excerpts.pick(text, a, limit, count, context, is_boundary) catch refusal {
    _ = excerpts.pick(text, b, limit, count, context, is_boundary) catch other {
      return other == refusal
    }

    return false
  }

  second = excerpts.pick(text, b, limit, count, context, is_boundary) catch _ { return false }
  proof excerpts.results_agree(text, a, b, limit, count, first, second, is_boundary)
  first == second
}
