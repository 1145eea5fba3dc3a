// Compares the package with a model that tries every word-aligned window.
import excerpts { Match, Span, pick }
import random

pub type Term = Int where 0 <= it <= 4

// `edges` lists, in order, every offset at which a passage may start or end. They're either the
// default test's, or those of a test that the case gives to `pick`.
pub data Case {
  text: Text,
  edges: List<Size>,
  has_own_test: Bool,
  matches: List<Match<Term>>,
  limit: Size,
  context: Size,
}

// Letters and spaces are the commonest, and the rest each meet one of the default word rules.
const alphabet: Str = "aaabbé   11'.,)-:$\r\n東\u{301}\u{200d}👩🏽🇫"

// A case's own edges are drawn apart from the text, as a caller's test could put them anywhere.
pub fn draw_case(edit rng: random.Rng, most_chars: Size, more_chars: Str = "") -> Case {
  chars = (alphabet + more_chars).char_list()
  var text = "", offsets: List<Size> = [0]
  for _ in 0..=rng.below(most_chars) {
    text.push_char(chars[rng.below(chars.size)])
    offsets.push(text.size)
  }

  has_own_test = rng.below(2) == 0
  word_size = 1 + rng.below(4)
  edges = offsets.filter(at => {
    if at == 0 or at == text.size { return true }
    if has_own_test { rng.below(word_size) == 0 } else { excerpts.is_word_boundary(text, at) }
  })

  matches = List.filled_by(rng.below(14), _ => {
    first = rng.below(offsets.size)
    longest = if rng.below(4) == 0 { 12 } else { 3 }
    last = min(first + rng.below(longest), offsets.size - 1)
    Match<Term> { term: rng.below(5), start: offsets[first], end: offsets[last] }
  })

  context = if rng.below(2) == 0 { 0 } else { rng.below(12) }
  Case { text, edges, has_own_test, matches, limit: rng.below(text.size + 2), context }
}

// A window with aligned ends holds a widened match just when it holds the match itself, so the
// model doesn't have to widen anything to count terms.
fn Case.matches_in(self, window: Span) -> List<Match<Term>> {
  @matches.filter(each => window.start <= each.start < each.end <= window.end)
}

pub fn Case.terms_in(self, window: Span) -> Set<Term> {
  Set.of(@matches_in(window).map(each => each.term))
}

// Returns every word-aligned window that's within the limit and covers a term, best first.
pub fn Case.windows(self) -> List<Span> {
  var windows = List<Span>()
  for start in @edges {
    for end in @edges {
      if start < end <= start + @limit { windows.push(Span { start, end }) }
    }
  }

  windows.retain(window => @terms_in(window).size > 0)
  windows.sort_by(window => (-@terms_in(window).size, window.end - window.start, window.start))
  windows
}

fn Case.model(self) -> List<Span> {
  var chosen = List<Span>()
  for window in @windows() {
    if chosen.all(other => other.end <= window.start or window.end <= other.start) {
      chosen.push(window)
    }
  }

  chosen
}

pub fn Case.picked(self, count: Size) -> List<excerpts.Passage<Term>> {
  if not @has_own_test { return pick(@text, @matches, @limit, count, @context) }
  pick(@text, @matches, @limit, count, @context, is_boundary: (_, at) => @edges.has(at))
}

// Each seed stands for several cases, since one run of a test is cheap.
fn draw_cases(seed: u32) -> List<Case> {
  var rng = random.new(seed)
  List.filled_by(40, _ => draw_case(edit rng, most_chars: 30))
}

test "the passages are those that trying every word-aligned window gives" (seed: u32) {
  for case in draw_cases(seed) {
    expected = case.model()
    passages = case.picked(99)
    expect passages.map(passage => passage.core) == expected
    expect passages.map(passage => passage.terms) == expected.map(span => case.terms_in(span))
    expect case.picked(2).map(passage => passage.core) == expected.first_items(2)
    if case.context == 0 { expect passages.map(passage => passage.span) == expected }
  }
}

test "even with context, no passage is too long, splits a word or overlaps another" (seed: u32) {
  count = each(1, 2, 99)
  for case in draw_cases(seed) {
    passages = case.picked(count)
    for rank, passage in passages {
      Span { start, end } = passage.span
      expect end - start <= case.limit
      expect case.edges.has(start) and case.edges.has(end)
      expect 0 <= passage.core.start - start <= case.context
      expect 0 <= end - passage.core.end <= case.context
      expect passages[..rank].all(other => other.span.end <= start or end <= other.span.start)
    }
  }
}

// The text is all letters here, so no context is dropped for being a space or a closing mark.
test "context stops only where one more word wouldn't fit, and each side gets its half" (
  seed: u32,
) {
  for drawn in draw_cases(seed) {
    case = Case { ..drawn, text: "a".repeat(drawn.text.size), has_own_test: true }
    passages = case.picked(99)
    for rank, passage in passages {
      Span { start, end } = passage.span
      core = passage.core

      // A better passage has already taken its context, and a worse one hasn't.
      taken = passages[..rank].map(each => each.span) + passages[rank + 1..].map(each => each.core)
      half = (case.limit - core.size()) / 2
      for at in case.edges.filter(edge => edge < start or end < edge) {
        wider = Span { start: min(at, start), end: max(at, end) }
        added = max(core.start - at, at - core.end)
        is_free = taken.all(other => other.end <= wider.start or wider.end <= other.start)
        if is_free and added <= case.context { expect wider.size() > case.limit and added > half }
      }
    }
  }
}

// Any cut is allowed in this text, so nothing excuses a leftover.
test "context has no spaces at its ends, and opens with no marks whose word is cut off" (
  seed: u32,
) {
  var rng = random.new(seed)
  for _ in 0..40 {
    (before, after) = (draw_punctuated(edit rng), draw_punctuated(edit rng))
    text = "{before}#{after}"
    matches = [Match { term: 0, start: before.size, end: before.size + 1 }]
    context = rng.below(12)
    span = pick(text, matches, text.size, context: context)[0].span
    shown = span.of(text)
    expect shown == shown.trim()
    if context < before.size {
      expect not shown.cut(' ').0.bytes.all(byte => ".?)".has(byte))
    }

    // Nothing else is dropped, not even a mark that's attached to the front of a word.
    for at in max(0, before.size - context)..span.start {
      is_leftover = text[at..].cut(' ').0.bytes.all(byte => ".?)".has(byte))
      expect is_leftover or not excerpts.is_word_boundary(text, at)
    }
  }
}

pub fn draw_punctuated(edit rng: random.Rng) -> Text {
  var text = ""
  for _ in 0..rng.below(12) { text.push("aa(.?)    "[rng.below(10)]) }
  text
}

// A highlight is a run of words that matches touch. It's only cut where no match reaches across.
pub fn Case.model_highlights(self, window: Span) -> List<Span> {
  inside = @matches_in(window)
  cuts = @edges.filter(at => not inside.any(each => each.start < at < each.end))
  runs = List.filled_by(cuts.size - 1, i => Span { start: cuts[i], end: cuts[i + 1] })
  runs.filter(run => inside.any(each => run.start <= each.start < run.end))
}

test "the highlights mark the matches in a passage, and the pieces make up all of it" (seed: u32) {
  for case in draw_cases(seed) {
    for passage in case.picked(99) {
      expect passage.highlights.map(each => each.span) == case.model_highlights(passage.span)
      expect passage.highlights.all(each => each.terms == case.terms_in(each.span))

      var at = passage.span.start, highlights = List<excerpts.Highlight<Term>>()
      for piece in passage.pieces() {
        span = match piece {
          :plain(plain) => plain
          :highlighted(highlight) => highlight.span
        }

        if piece is :highlighted(highlight) { highlights.push(highlight) }
        expect at == span.start < span.end
        at = span.end
      }

      expect at == passage.span.end and highlights == passage.highlights
    }
  }
}

test "the order of the matches doesn't matter, and nor do repeats" (seed: u32) {
  var rng = random.new(seed)
  for case in draw_cases(seed) {
    var matches = case.matches + case.matches.first_items(3)
    rng.shuffle(edit matches)
    expect Case { ..case, matches }.picked(99) == case.picked(99)
  }
}

// Whether the two terms matched exactly the same bytes somewhere in the window.
fn Case.are_tied(self, a: Term, b: Term, window: Span) -> Bool {
  inside = @matches_in(window)
  inside.any(each => each.term == a and inside.has(Match { ..each, term: b }))
}

// `==` ignores a Set's order, but a caller who lists the terms would see it.
pub fn Case.expect_same_order(self, terms: Set<Term>, others: Set<Term>, window: Span) {
  for place, later in terms.keys() {
    for earlier in terms.keys()[..place] {
      is_in_order = others.position(earlier) is some(at) and others.keys()[at..].has(later)
      expect is_in_order or @are_tied(earlier, later, window)
    }
  }
}

test "a loop meets terms in one order, unless they matched exactly the same bytes" (seed: u32) {
  var rng = random.new(seed)
  for case in draw_cases(seed) {
    var matches = copy case.matches
    rng.shuffle(edit matches)
    shuffled = Case { ..case, matches }.picked(99)
    for rank, passage in case.picked(99) {
      case.expect_same_order(passage.terms, shuffled[rank].terms, passage.span)
      for i, each in passage.highlights {
        case.expect_same_order(each.terms, shuffled[rank].highlights[i].terms, each.span)
      }
    }
  }
}
