// A function that takes a closure is only proved for the closures that something gives it. This one
// gives `pick` a test that may put boundaries anywhere. The package's users can't import it.
import ./excerpts { BadMatch, Match, Passage }

pub fn pick_with_any_boundaries(
  text: Str,
  matches: [Match<Int>],
  limit: Size,
  count: Size,
  context: Size,
  boundaries: [Size],
) -> List<Passage<Int>> {
  claim never panics
  claim terminates

  excerpts.pick(text, matches, limit, count, context, (whole, at) => {
    // That it never panics shows that the test is only asked about offsets between two characters.
    if at == 0 or at >= whole.size or not whole.is_boundary(at) { panic("asked about byte {at}") }
    boundaries.has(at)
  })
}

pub fn pick_with_default_boundaries(
  text: Str,
  matches: [Match<Int>],
  limit: Size,
  count: Size,
  context: Size,
) -> List<Passage<Int>> {
  claim never panics
  claim terminates

  excerpts.pick(text, matches, limit, count, context)
}

// Markup cuts the text at each piece, which would panic if one split a character.
pub fn cut_out_pieces(text: Str, matches: [Match<Int>], limit: Size, count: Size, context: Size) {
  claim never panics
  claim terminates

  for passage in excerpts.pick(text, matches, limit, count, context) {
    _ = passage.core.of(text)
    _ = passage.span.of(text)
    for piece in passage.pieces() {
      match piece {
        :plain(span) => _ = span.of(text)
        :highlighted(highlight) => _ = highlight.span.of(text)
      }
    }
  }
}

// The order of the matches doesn't matter, and nor do repeats.
pub fn agrees_in_any_order(
  text: Str,
  a: [Match<Int>],
  b: [Match<Int>],
  limit: Size,
  count: Size,
  context: Size,
  boundaries: [Size],
) -> Bool {
  proved require excerpts.are_same_matches(a, b)
  claim result

  agrees(text, a, b, limit, count, context, (_, at) => boundaries.has(at))
    and agrees(text, a, b, limit, count, context, excerpts.is_word_boundary)
}

// Whether both calls return equal passages, or both refuse the same match.
fn agrees(
  text: Str,
  a: [Match<Int>],
  b: [Match<Int>],
  limit: Size,
  count: Size,
  context: Size,
  is_boundary: fn(Str, Size) -> Bool,
) -> Bool {
  proved require excerpts.are_same_matches(a, b)
  claim result

  first = excerpts.pick(text, a, limit, count, context, is_boundary) catch refusal {
    _ = excerpts.pick(text, b, limit, count, context, is_boundary) catch other {
      return other == refusal
    }

    return false
  }

  second = excerpts.pick(text, b, limit, count, context, is_boundary) catch _ { return false }
  proof excerpts.results_agree(text, a, b, limit, count, first, second, is_boundary)
  first == second
}

// A generic function is only proved for the types that something gives it, and most terms are text.
pub fn pick_with_text_terms(
  text: Str,
  matches: [Match<Text>],
  limit: Size,
  count: Size,
  context: Size,
) -> List<Passage<Text>> {
  claim never panics
  claim terminates

  excerpts.pick(text, matches, limit, count, context)
}

// The same goes for `preview`, with any boundaries, and with the default ones and text terms.
pub fn preview_with_any_boundaries(
  text: Str,
  matches: [Match<Int>],
  limit: Size,
  count: Size,
  context: Size,
  boundaries: [Size],
  gap: Size,
) -> List<Passage<Int>> {
  claim never panics
  claim terminates

  excerpts.preview(text, matches, limit, count, context, gap: gap, is_boundary: (whole, at) => {
    if at == 0 or at >= whole.size or not whole.is_boundary(at) { panic("asked about byte {at}") }
    boundaries.has(at)
  })
}

pub fn cut_out_preview(
  text: Str,
  matches: [Match<Text>],
  limit: Size,
  count: Size,
  context: Size,
  gap: Size,
) {
  claim never panics
  claim terminates

  for passage in excerpts.preview(text, matches, limit, count, context, gap: gap) {
    _ = passage.core.of(text)
    _ = passage.span.of(text)
    for piece in passage.pieces() {
      match piece {
        :plain(span) => _ = span.of(text)
        :highlighted(highlight) => _ = highlight.span.of(text)
      }
    }
  }
}
