// Checks `preview` on drawn cases, against its model and against its rules.
import excerpts { Match, preview }
import random
import ./cases { draw_previews, draw_punctuated, picked, previewed }
import ./model { Case }
import ./preview_model { Modeled, PreviewCase }

test "a preview is what following its rules by hand gives" (seed: u32) {
  for drawn in draw_previews(seed) {
    expect previewed(drawn).map(each => Modeled { span: each.span, core: each.core })
      == drawn.model()
  }
}

test "a preview fits its limit, and shows as many terms as the best single passage" (seed: u32) {
  for drawn in draw_previews(seed) {
    spans = previewed(drawn).map(passage => passage.span)
    expect spans.size <= drawn.count and drawn.length(spans) <= drawn.case.limit
    for best in picked(drawn.case, min(drawn.count, 1)) {
      expect drawn.terms_in(spans) >= best.terms.size
    }
  }
}

test "a preview's passages are whole words, in order, and parted by more than a gap or a blank line" (
  seed: u32,
) {
  for drawn in draw_previews(seed) {
    spans = previewed(drawn).map(passage => passage.span)
    for i, span in spans {
      expect span.size() > 0 and drawn.case.edges.has(span.start) and drawn.case.edges.has(span.end)
      for earlier in spans[..i] {
        expect earlier.end + drawn.gap < span.start
          or drawn.meets_blank_line(earlier.end, span.start)
      }
    }
  }
}

test "context holds no part of a blank line" (seed: u32) {
  for drawn in draw_previews(seed) {
    for passage in previewed(drawn) {
      expect not drawn.meets_blank_line(passage.span.start, passage.core.start)
      expect not drawn.meets_blank_line(passage.core.end, passage.span.end)
    }
  }
}

test "a paragraph previews as it would if it were the whole text, and whole if there's room" (
  seed: u32,
) {
  var rng = random.new(seed)
  for _ in 0..40 {
    before = ["Hi.\n\n", "\n\n", "Hi\r\n \t\r\n", "Hi\n\n\n"][rng.below(4)]
    (lead, rest) = (draw_punctuated(edit rng), draw_punctuated(edit rng))
    paragraph = "{lead}#{rest}"
    (limit, context) = if rng.chance(0.3) { (99, 99) } else { (rng.between(1, 24), rng.below(14)) }
    alone = shown_around(paragraph, lead.size, limit, context)
    expect shown_around("{before}{paragraph}\n\nBob", before.size + lead.size, limit, context)
      == alone
    if limit == 99 { expect alone == [paragraph.trim()] }
  }
}

// Returns the passages' text, for a match of one byte.
fn shown_around(text: Str, at: Size, limit: Size, context: Size) -> List<Text> {
  preview(text, [Match { term: 0, start: at, end: at + 1 }], limit, context: context)
    .map(passage => copy passage.span.of(text))
}

test "a core crosses a blank line only to show more terms than any one paragraph could" (
  seed: u32,
) {
  for drawn in draw_previews(seed) {
    passages = previewed(drawn)
    for passage in passages {
      core = passage.core
      if passage.terms.is_empty() or not drawn.meets_blank_line(core.start, core.end) { continue }
      expect passages.size == 1 and core == picked(drawn.case, 1)[0].core
      for other in drawn.case.windows() {
        expect drawn.meets_blank_line(other.start, other.end)
          or drawn.terms_in([other]) < passage.terms.size
      }
    }
  }
}

test "no passage runs paragraphs together if it could be cut between them, and lose no term" (
  seed: u32,
) {
  for drawn in draw_previews(seed) {
    for passage in previewed(drawn) {
      core = passage.core
      if passage.terms.is_empty() or not drawn.meets_blank_line(core.start, core.end) { continue }
      expect not drawn.can_replace(drawn.parts_of(core), core)
    }
  }
}

test "the terms and highlights are those of every match that a passage covers" (seed: u32) {
  for drawn in draw_previews(seed) {
    case = drawn.case
    for passage in previewed(drawn) {
      expect passage.terms == case.terms_in(passage.span)
      expect passage.highlights.map(each => each.span) == case.model_highlights(passage.span)
      expect passage.highlights.all(each => each.terms == case.terms_in(each.span))
    }
  }
}

test "the order of the matches doesn't change a preview, and nor do repeats" (seed: u32) {
  var rng = random.new(seed)
  for drawn in draw_previews(seed) {
    case = drawn.case
    var matches = case.matches + case.matches.first_items(3)
    rng.shuffle(edit matches)
    shuffled = previewed(PreviewCase { ..drawn, case: Case { ..case, matches } })
    expect shuffled == previewed(drawn)
    for i, passage in previewed(drawn) {
      case.expect_same_order(passage.terms, shuffled[i].terms, passage.span)
    }
  }
}
