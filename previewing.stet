// Decides where a preview's passages are.
import ./choosing
import ./counting { count_terms, growing_keeps_terms, terms_in_any }
import ./hits { Hit, is_sorted_by_end, terms_in }
import ./layout { Extent, adds_at_most, are_in_order, spans_of }
import ./paragraphs { Paragraphs, meets_blank_line }
import ./parting
import ./span { Span, length_with_gaps }
import ./surroundings
import ./sweep { best_window }
import ./widening { is_whole_characters, is_whole_words }

// Returns up to `count` passages in the text's order, or the text's opening if no hit fits.
pub fn place(
  text: Str,
  hits: [Hit],
  term_count: Size,
  limit: Size,
  count: Size,
  context: Size,
  gap: Size,
  is_boundary: fn(Str, Size) -> Bool,
) -> List<Extent> {
  proved require count > 0
  proved require is_sorted_by_end(hits), every hit in hits { hit.term < term_count }
  proved require every hit in hits { hit.span.start < hit.span.end <= text.size }
  proved require every hit in hits { is_whole_characters(text, hit.span) }
  claim result.size <= count and length_with_gaps(spans_of(result), gap) <= limit + gap
  claim are_in_order(result) and every extent in result { adds_at_most(extent, context) }
  claim every j in 0..result.size {
    every i in 0..j {
      result[i].span.end + gap < result[j].span.start
        or meets_blank_line(text, result[i].span.end, result[j].span.start)
    }
  }

  claim if every hit in hits { is_whole_words(text, hit.span, is_boundary) } {
    every extent in result {
      is_whole_words(text, extent.span, is_boundary)
        and is_whole_words(text, extent.core, is_boundary)
    }
  }

  claim every other: Span {
    if other.size() <= limit {
      terms_in(hits, term_count, other) <= terms_in_any(hits, term_count, spans_of(result))
    }
  }

  claim every extent in result {
    not meets_blank_line(text, extent.span.start, extent.core.start)
      and not meets_blank_line(text, extent.core.end, extent.span.end)
  }

  claim every extent in result {
    if meets_blank_line(text, extent.core.start, extent.core.end) {
      result.size == 1 and may_cross(text, extent.core, hits, term_count, limit)
    }
  }

  best = best_window(hits, term_count, 0, limit) else {
    core = surroundings.opening(text, limit, is_boundary)
    return if core.size() > 0 { [Extent { span: core, core }] } else { [] }
  }

  paragraphs = Paragraphs.new(text)
  cores = choosing.choose_cores(hits, term_count, paragraphs, best, limit, count, gap)
  extents = layout.arrange(text, paragraphs, cores, limit, context, gap, is_boundary)
  spans = extents.map(extent => extent.span)
  proof growing_keeps_terms(hits, term_count, cores, spans)
  if count_terms(hits, term_count, spans) >= best.covered_count { return extents }

  // A preview never shows fewer terms than the best single passage, so that's used instead, and
  // crosses its blank lines if its parts won't do. The terms are counted last because context may
  // bring in the ones that the cores lack.
  parts =
    parting.part_window(best, hits, term_count, paragraphs, limit, count, gap) else [best.span]
  instead = layout.arrange(text, paragraphs, parts, limit, context, gap, is_boundary)
  proof growing_keeps_terms(hits, term_count, parts, spans_of(instead))
  instead
}

// Whether the core is the best window, and covers more terms than any that has no part of a blank
// line. That's also true of the opening, when no window covers a term.
pub spec fn may_cross(text: Str, core: Span, hits: [Hit], term_count: Int, limit: Int) -> Bool {
  every other: Span {
    if other.size() <= limit and other.end <= text.size and terms_in(hits, term_count, other) > 0 {
      outranks(core, terms_in(hits, term_count, core), other, terms_in(hits, term_count, other))
        and (meets_blank_line(text, other.start, other.end)
          or terms_in(hits, term_count, other) < terms_in(hits, term_count, core))
    }
  }
}

spec fn outranks(core: Span, covered_count: Int, other: Span, other_count: Int) -> Bool {
  if covered_count != other_count { return covered_count > other_count }
  if core.size() != other.size() { return core.size() < other.size() }
  core.start <= other.start
}
