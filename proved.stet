// A function that takes a closure is only proved for the closures that something gives it. This one
// gives `pick` a test that may put boundaries anywhere. The package's users can't import it.
import ./excerpts { Match, Passage, Piece }

pub fn pick_with_any_boundaries(
  text: Str,
  matches: [Match<Int>],
  limit: Size,
  count: Size,
  context: Size,
  boundaries: [Size],
) -> List<Passage<Int>> {
  excerpts.pick(text, matches, limit, count, context, (_, at) => boundaries.has(at))
}

// A generic function is likewise only proved for the types that something gives it.
pub fn pieces_of(passage: Passage<Int>) -> List<Piece<Int>> { passage.pieces() }
