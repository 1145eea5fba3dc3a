// A slow model of `pick`, which tries every word-aligned window.
import excerpts { Match, Span }

pub type Term = Int where 0 <= it <= 4

// `edges` lists, in order, every offset at which a passage may start or end. They're either the
// default test's, or those of a test that the case gives to `pick`.
pub data Case {
  text: Text,
  edges: List<Size>,
  has_own_test: Bool,
  matches: List<Match<Term>>,
  limit: Size,
  context: Size,
}

// A window with aligned ends holds a widened match just when it holds the match itself, so the
// model doesn't have to widen anything to count terms.
fn Case.matches_in(self, window: Span) -> List<Match<Term>> {
  @matches.filter(each => window.start <= each.start < each.end <= window.end)
}

pub fn Case.terms_in(self, window: Span) -> Set<Term> {
  Set.of(@matches_in(window).map(each => each.term))
}

// Returns every word-aligned window that's within the limit and covers a term, best first.
pub fn Case.windows(self) -> List<Span> {
  var windows = List<Span>()
  for start in @edges {
    for end in @edges {
      if start < end <= start + @limit { windows.push(Span { start, end }) }
    }
  }

  windows.retain(window => @terms_in(window).size > 0)
  windows.sort_by(window => (-@terms_in(window).size, window.end - window.start, window.start))
  windows
}

pub fn Case.model(self) -> List<Span> {
  var chosen = List<Span>()
  for window in @windows() {
    if chosen.all(other => other.end <= window.start or window.end <= other.start) {
      chosen.push(window)
    }
  }

  chosen
}

// A highlight is a run of words that matches touch. It's only cut where no match reaches across.
pub fn Case.model_highlights(self, window: Span) -> List<Span> {
  inside = @matches_in(window)
  cuts = @edges.filter(at => not inside.any(each => each.start < at < each.end))
  runs = List.filled_by(cuts.size - 1, i => Span { start: cuts[i], end: cuts[i + 1] })
  runs.filter(run => inside.any(each => run.start <= each.start < run.end))
}

// Whether the two terms matched exactly the same bytes somewhere in the window.
fn Case.are_tied(self, a: Term, b: Term, window: Span) -> Bool {
  inside = @matches_in(window)
  inside.any(each => each.term == a and inside.has(Match { ..each, term: b }))
}

// `==` ignores a Set's order, but a caller who lists the terms would see it.
pub fn Case.expect_same_order(self, terms: Set<Term>, others: Set<Term>, window: Span) {
  for place, later in terms.keys() {
    for earlier in terms.keys()[..place] {
      is_in_order = others.position(earlier) is some(at) and others.keys()[at..].has(later)
      expect is_in_order or @are_tied(earlier, later, window)
    }
  }
}
