// The lemmas behind the proof that each window is the best that the earlier ones left.
part of ranking

// Whether the stretches don't overlap, and each holds its window.
spec fn are_sound(stretches: [Stretch], hits: [Hit], limit: Int) -> Bool {
  (every stretch in stretches {
    stretch.span.covers(stretch.best.span) and is_snug(stretch.best.span, hits, limit)
  })
    and every j in 0..stretches.size {
      every i in 0..j { are_apart(stretches[i].span, stretches[j].span) }
    }
}

// Whether no span that fits inside `part` is better than `best`.
spec fn is_best_in(best: Window?, part: Span, hits: [Hit], term_count: Int, limit: Int) -> Bool {
  opaque

  every span: Span {
    if part.covers(span) and span.end - span.start <= limit {
      holds_off(best, span, terms_in(hits, term_count, span))
    }
  }
}

spec fn has_its_best(stretch: Stretch, hits: [Hit], term_count: Int, limit: Int) -> Bool {
  0 < stretch.best.covered_count == terms_in(hits, term_count, stretch.best.span)
    and is_best_in(stretch.best, stretch.span, hits, term_count, limit)
}

// Whether this part of the text is one of the stretches, or else has no window.
spec fn is_kept(
  part: Span,
  stretches: [Stretch],
  hits: [Hit],
  term_count: Int,
  limit: Int,
) -> Bool {
  (any stretch in stretches { stretch.span == part })
    or is_best_in(none, part, hits, term_count, limit)
}

// Whether each free span that covers a term is inside one of the stretches.
spec fn hold_the_rest(
  stretches: [Stretch],
  taken: [Window],
  hits: [Hit],
  term_count: Int,
  text_size: Int,
  limit: Int,
) -> Bool {
  opaque

  every span: Span {
    if is_free(span, taken, text_size, limit) and terms_in(hits, term_count, span) > 0 {
      any stretch in stretches { stretch.span.covers(span) }
    }
  }
}

// The hits that end in a part of the text are all that a span inside it could cover.
proof fn sweeping_a_part(
  found: Window?,
  part: Span,
  swept: [Hit],
  hits: [Hit],
  term_count: Int,
  limit: Int,
) {
  require every hit in hits { hit.span.start < hit.span.end }
  require every hit in swept { hits.has(hit) }
  require every hit in hits {
    if part.start < hit.span.end <= part.end { swept.has(hit) }
  }

  require is_unbeaten(found, swept, term_count, part.start, limit)
  claim is_best_in(found, part, hits, term_count, limit)
  claim every span: Span {
    if part.covers(span) {
      terms_in(swept, term_count, span) == terms_in(hits, term_count, span)
    }
  }

  prove every span: Span {
    if part.covers(span) {
      terms_in(swept, term_count, span) == terms_in(hits, term_count, span)
    }
  }
}

// The best of the stretches' windows is the best that's left anywhere.
proof fn best_stretch_wins(
  best: Stretch,
  stretches: [Stretch],
  taken: [Window],
  hits: [Hit],
  term_count: Int,
  text_size: Int,
  limit: Int,
) {
  require hold_the_rest(stretches, taken, hits, term_count, text_size, limit),
    best.best.covered_count > 0
  require every stretch in stretches { has_its_best(stretch, hits, term_count, limit) }
  require every stretch in stretches { not has_better_window(stretch, best) }
  claim is_best_left(best.best, taken, hits, term_count, text_size, limit)
}

// A span that's in a stretch, and doesn't overlap its window, is before that window or after it.
proof fn splitting_loses_nothing(
  split: Stretch,
  before: Span,
  after: Span,
  earlier_stretches: [Stretch],
  stretches: [Stretch],
  taken: [Window],
  hits: [Hit],
  term_count: Int,
  text_size: Int,
  limit: Int,
) {
  require hold_the_rest(earlier_stretches, taken, hits, term_count, text_size, limit)
  require every stretch in earlier_stretches { stretch == split or stretches.has(stretch) }
  require before.start == split.span.start, before.end == split.best.span.start
  require after.start == split.best.span.end, after.end == split.span.end
  require is_kept(before, stretches, hits, term_count, limit)
  require is_kept(after, stretches, hits, term_count, limit)
  claim hold_the_rest(stretches, taken + [split.best], hits, term_count, text_size, limit)
}
