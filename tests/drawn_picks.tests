// Checks `pick` on drawn cases, against its model and against its rules.
import excerpts { Match, Span, pick }
import random
import ./cases { draw_cases, draw_punctuated, picked }
import ./model { Case, Term }

test "the passages are those that trying every word-aligned window gives" (seed: u32) {
  for case in draw_cases(seed) {
    expected = case.model()
    passages = picked(case, 99)
    expect passages.map(passage => passage.core) == expected
    expect passages.map(passage => passage.terms) == expected.map(span => case.terms_in(span))
    expect picked(case, 2).map(passage => passage.core) == expected.first_items(2)
    if case.context == 0 { expect passages.map(passage => passage.span) == expected }
  }
}

test "even with context, no passage is too long, splits a word or overlaps another" (seed: u32) {
  count = each(1, 2, 99)
  for case in draw_cases(seed) {
    passages = picked(case, count)
    for rank, passage in passages {
      Span { start, end } = passage.span
      expect end - start <= case.limit
      expect case.edges.has(start) and case.edges.has(end)
      expect 0 <= passage.core.start - start <= case.context
      expect 0 <= end - passage.core.end <= case.context
      expect passages[..rank].all(other => other.span.end <= start or end <= other.span.start)
    }
  }
}

// The text is all letters here, so no context is dropped for being a space or a closing mark.
test "context stops only where one more word wouldn't fit, and each side gets its half" (
  seed: u32,
) {
  for drawn in draw_cases(seed) {
    case = Case { ..drawn, text: "a".repeat(drawn.text.size), has_own_test: true }
    passages = picked(case, 99)
    for rank, passage in passages {
      Span { start, end } = passage.span
      core = passage.core

      // A better passage has already taken its context, and a worse one hasn't.
      taken = passages[..rank].map(each => each.span) + passages[rank + 1..].map(each => each.core)
      half = (case.limit - core.size()) / 2
      for at in case.edges.filter(edge => edge < start or end < edge) {
        wider = Span { start: min(at, start), end: max(at, end) }
        added = max(core.start - at, at - core.end)
        is_free = taken.all(other => other.end <= wider.start or wider.end <= other.start)
        if is_free and added <= case.context { expect wider.size() > case.limit and added > half }
      }
    }
  }
}

// Any cut is allowed in this text, so nothing excuses a leftover.
test "context has no spaces at its ends, and opens with no marks whose word is cut off" (
  seed: u32,
) {
  var rng = random.new(seed)
  for _ in 0..40 {
    (before, after) = (draw_punctuated(edit rng), draw_punctuated(edit rng))
    text = "{before}#{after}"
    matches = [Match { term: 0, start: before.size, end: before.size + 1 }]
    context = rng.below(12)
    span = pick(text, matches, text.size, context: context)[0].span
    shown = span.of(text)
    expect shown == shown.trim()
    if context < before.size {
      expect not shown.cut(' ').0.bytes.all(byte => ".?)".has(byte))
    }

    // Nothing else is dropped, not even a mark that's attached to the front of a word.
    for at in max(0, before.size - context)..span.start {
      is_leftover = text[at..].cut(' ').0.bytes.all(byte => ".?)".has(byte))
      expect is_leftover or not excerpts.is_word_boundary(text, at)
    }
  }
}

test "the highlights mark the matches in a passage, and the pieces make up all of it" (seed: u32) {
  for case in draw_cases(seed) {
    for passage in picked(case, 99) {
      expect passage.highlights.map(each => each.span) == case.model_highlights(passage.span)
      expect passage.highlights.all(each => each.terms == case.terms_in(each.span))

      var at = passage.span.start, highlights = List<excerpts.Highlight<Term>>()
      for piece in passage.pieces() {
        span = match piece {
          :plain(plain) => plain
          :highlighted(highlight) => highlight.span
        }

        if piece is :highlighted(highlight) { highlights.push(highlight) }
        expect at == span.start < span.end
        at = span.end
      }

      expect at == passage.span.end and highlights == passage.highlights
    }
  }
}

test "the order of the matches doesn't matter, and nor do repeats" (seed: u32) {
  var rng = random.new(seed)
  for case in draw_cases(seed) {
    var matches = case.matches + case.matches.first_items(3)
    rng.shuffle(edit matches)
    expect picked(Case { ..case, matches }, 99) == picked(case, 99)
  }
}

test "a loop meets terms in one order, unless they matched exactly the same bytes" (seed: u32) {
  var rng = random.new(seed)
  for case in draw_cases(seed) {
    var matches = copy case.matches
    rng.shuffle(edit matches)
    shuffled = picked(Case { ..case, matches }, 99)
    for rank, passage in picked(case, 99) {
      case.expect_same_order(passage.terms, shuffled[rank].terms, passage.span)
      for i, each in passage.highlights {
        case.expect_same_order(each.terms, shuffled[rank].highlights[i].terms, each.span)
      }
    }
  }
}
