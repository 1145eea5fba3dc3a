// Draws the cases that the models are compared on, and runs the package on them.
import excerpts { Match, Passage, pick }
import random
import ./model { Case, Term }

// Letters and spaces are the commonest, and the rest each meet one of the default word rules.
const alphabet: Str = "aaabbé   11'.,)-:$\r\n東\u{301}\u{200d}👩🏽🇫"

// A case's own edges are drawn apart from the text, as a caller's test could put them anywhere.
pub fn draw_case(edit rng: random.Rng, most_chars: Size, more_chars: Str = "") -> Case {
  chars = (alphabet + more_chars).char_list()
  var text = "", offsets: List<Size> = [0]
  for _ in 0..=rng.below(most_chars) {
    text.push_char(chars[rng.below(chars.size)])
    offsets.push(text.size)
  }

  has_own_test = rng.below(2) == 0
  word_size = 1 + rng.below(4)
  edges = offsets.filter(at => {
    if at == 0 or at == text.size { return true }
    if has_own_test { rng.below(word_size) == 0 } else { excerpts.is_word_boundary(text, at) }
  })

  matches = List.filled_by(rng.below(14), _ => {
    first = rng.below(offsets.size)
    longest = if rng.below(4) == 0 { 12 } else { 3 }
    last = min(first + rng.below(longest), offsets.size - 1)
    Match<Term> { term: rng.below(5), start: offsets[first], end: offsets[last] }
  })

  context = if rng.below(2) == 0 { 0 } else { rng.below(12) }
  Case { text, edges, has_own_test, matches, limit: rng.below(text.size + 2), context }
}

// Each seed stands for several cases, since one run of a test is cheap.
pub fn draw_cases(seed: u32) -> List<Case> {
  var rng = random.new(seed)
  List.filled_by(40, _ => draw_case(edit rng, most_chars: 30))
}

pub fn draw_punctuated(edit rng: random.Rng) -> Text {
  var text = ""
  for _ in 0..rng.below(12) { text.push("aa(.?)    "[rng.below(10)]) }
  text
}

pub fn picked(case: Case, count: Size) -> List<Passage<Term>> {
  Case { text, edges, has_own_test, matches, limit, context } = case
  if not has_own_test { return pick(text, matches, limit, count, context) }
  pick(text, matches, limit, count, context, is_boundary: (_, at) => edges.has(at))
}
