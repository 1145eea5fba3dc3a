// Draws the cases that the models are compared on, and runs the package on them.
import excerpts { Match, Passage, pick, preview }
import random
import ./model { Case, Term }
import ./preview_model { PreviewCase, blank_lines_of }

// Letters and spaces are the commonest, and the rest each meet one of the default word rules.
const alphabet: Str = "aaabbé   11'.,)-:$\r\n東\u{301}\u{200d}👩🏽🇫"

// A case's own edges are drawn apart from the text, as a caller's test could put them anywhere.
fn draw_case(edit rng: random.Rng, most_chars: Size, more_chars: Str = "") -> Case {
  chars = (alphabet + more_chars).char_list()
  var text = "", offsets: List<Size> = [0]
  for _ in 0..=rng.below(most_chars) {
    text.push_char(chars[rng.below(chars.size)])
    offsets.push(text.size)
  }

  has_own_test = rng.below(2) == 0
  word_size = 1 + rng.below(4)
  edges = offsets.filter(at => {
    if at == 0 or at == text.size { return true }
    if has_own_test { rng.below(word_size) == 0 } else { excerpts.is_word_boundary(text, at) }
  })

  matches = List.filled_by(rng.below(14), _ => {
    first = rng.below(offsets.size)
    longest = if rng.below(4) == 0 { 12 } else { 3 }
    last = min(first + rng.below(longest), offsets.size - 1)
    Match<Term> { term: rng.below(5), start: offsets[first], end: offsets[last] }
  })

  context = if rng.below(2) == 0 { 0 } else { rng.below(12) }
  Case { text, edges, has_own_test, matches, limit: rng.below(text.size + 2), context }
}

// Each seed stands for several cases, since one run of a test is cheap.
pub fn draw_cases(seed: u32) -> List<Case> {
  var rng = random.new(seed)
  List.filled_by(40, _ => draw_case(edit rng, most_chars: 30))
}

pub fn draw_punctuated(edit rng: random.Rng) -> Text {
  var text = ""
  for _ in 0..rng.below(12) { text.push("aa(.?)    "[rng.below(10)]) }
  text
}

// A few short paragraphs whose terms only just fit the limit, so that the cores often miss one.
fn draw_clauses(edit rng: random.Rng) -> PreviewCase {
  var text = "", matches = List<Match<Term>>()
  for _ in 0..rng.between(4, 9) {
    if text != "" {
      text.add(if rng.chance(0.3) { "\n\n" } else { " " })
    }

    start = text.size
    text.add("a".repeat(rng.between(1, 6)))
    if rng.chance(0.8) {
      reach = if rng.chance(0.1) { 3 } else { 0 }
      matches.push(Match { term: rng.below(5), start: max(0, start - reach), end: text.size })
    }
  }

  edges =
    List.filled_by(text.size + 1, at => Size(at)).filter(at => excerpts.is_word_boundary(text, at))
  whole = Case {
    text,
    edges,
    has_own_test: false,
    matches,
    limit: text.size,
    context: rng.below(3),
  }

  limit = (whole.windows().first()?.size() else 0) + rng.below(4)
  PreviewCase {
    case: Case { ..whole, limit },
    count: rng.between(1, 4),
    gap: rng.below(5),
    blank_lines: blank_lines_of(text),
  }
}

// The texts are long for their limits, or else one passage would usually cover every term. Half
// of them have enough line feeds to make a few blank lines. Some clauses come after them.
pub fn draw_previews(seed: u32) -> List<PreviewCase> {
  var rng = random.new(seed)
  long = List.filled_by(40, i => {
    drawn =
      draw_case(edit rng, most_chars: 70, more_chars: if i < 20 { "" } else { "\n\n\n\n\n\t" })
    limit = rng.below(45)
    context = if rng.chance(0.5) { limit } else { drawn.context }
    count = if rng.chance(0.1) { 99 } else { rng.below(6) }
    blank_lines = blank_lines_of(drawn.text)
    PreviewCase { case: Case { ..drawn, limit, context }, count, gap: rng.below(6), blank_lines }
  })

  long + List.filled_by(40, _ => draw_clauses(edit rng))
}

pub fn picked(case: Case, count: Size) -> List<Passage<Term>> {
  Case { text, edges, has_own_test, matches, limit, context } = case
  if not has_own_test { return pick(text, matches, limit, count, context) }
  pick(text, matches, limit, count, context, is_boundary: (_, at) => edges.has(at))
}

pub fn previewed(drawn: PreviewCase) -> List<Passage<Term>> {
  Case { text, edges, has_own_test, matches, limit, context } = drawn.case
  if not has_own_test {
    return preview(text, matches, limit, drawn.count, context, gap: drawn.gap)
  }

  preview(text, matches, limit, drawn.count, context, (_, at) => edges.has(at), drawn.gap)
}
