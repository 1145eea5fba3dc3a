// A function that takes a closure is only proved for the closures that something gives it. This one
// gives `pick` a test that may put boundaries anywhere. The package's users can't import it.
import ./excerpts { Match, Passage }

pub fn pick_with_any_boundaries(
  text: Str,
  matches: [Match<Int>],
  limit: Size,
  count: Size,
  context: Size,
  boundaries: [Size],
) -> List<Passage<Int>> {
  claim never panics
  claim terminates

  excerpts.pick(text, matches, limit, count, context, (whole, at) => {
    // That it never panics shows that the test is only asked about offsets between two characters.
    if at == 0 or at >= whole.size or not whole.is_boundary(at) { panic("asked about byte {at}") }
    boundaries.has(at)
  })
}

pub fn pick_with_default_boundaries(
  text: Str,
  matches: [Match<Int>],
  limit: Size,
  count: Size,
  context: Size,
) -> List<Passage<Int>> {
  claim never panics
  claim terminates

  excerpts.pick(text, matches, limit, count, context)
}

// Markup cuts the text at each piece, which would panic if one split a character.
pub fn cut_out_pieces(text: Str, matches: [Match<Int>], limit: Size, count: Size, context: Size) {
  claim never panics
  claim terminates

  for passage in excerpts.pick(text, matches, limit, count, context) {
    _ = passage.core.of(text)
    _ = passage.span.of(text)
    for piece in passage.pieces() {
      match piece {
        :plain(span) => _ = span.of(text)
        :highlighted(highlight) => _ = highlight.span.of(text)
      }
    }
  }
}
