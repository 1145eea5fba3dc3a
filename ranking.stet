// Picks several windows that don't overlap.
import ./span { Span, are_apart }
import ./sweep { Hit, Window, best_window, is_sorted_by_end, is_unbeaten, terms_in }

// A stretch of the text that no chosen window touches, and the best window in it.
data Gap { span: Span, best: Window }

fn has_better_window(a: Gap, b: Gap) -> Bool { a.best.beats(b.best) }

// Returns up to `count` windows. Each is the best that overlaps none of those before it.
//
// Choosing a window only changes the gap that it was in, so only that gap is swept again.
pub fn best_windows(
  hits: [Hit],
  term_count: Size,
  text_size: Size,
  limit: Size,
  count: Size,
) -> List<Window> {
  proved require is_sorted_by_end(hits), every hit in hits { hit.term < term_count }
  proved require every hit in hits { hit.span.start < hit.span.end <= text_size }
  claim result.size <= count and every window in result { is_snug(window.span, hits, limit) }
  claim every j in 0..result.size {
    every i in 0..j { are_apart(result[i].span, result[j].span) }
  }

  claim if count > 0 { is_unbeaten(result.first(), hits, term_count, 0, limit) }
  claim if result.first() is some(best) { best.terms == terms_in(hits, term_count, best.span) }

  var chosen = List<Window>(), gaps = Heap<Gap>()
  whole = Span { start: 0, end: text_size }
  prove ending_in(hits, whole) == hits
  spec first = best_window(ending_in(hits, whole), term_count, 0, limit)
  add_gap(edit gaps, whole, hits, term_count, limit)
  while chosen.size < count and gaps.pop(has_better_window) is some(gap) {
    invariant are_sound(gaps.items(), hits, limit)
    invariant every window in chosen {
      every each in gaps.items() { are_apart(window.span, each.span) }
    }

    invariant if chosen.size > 0 {
      first == some(chosen[0])
    } else if first is some(best) {
      gaps.items() == [Gap { span: whole, best }]
    } else {
      gaps.size == 0
    }

    prove every window in chosen { are_apart(window.span, gap.span) }
    prove every each in gaps.items() { are_apart(each.span, gap.span) }
    chosen.push(gap.best)
    prove every window in chosen {
      every each in gaps.items() { are_apart(window.span, each.span) }
    }

    if chosen.size == count { break }
    before = Span { start: gap.span.start, end: gap.best.span.start }
    after = Span { start: gap.best.span.end, end: gap.span.end }
    add_gap(edit gaps, before, hits, term_count, limit)
    add_gap(edit gaps, after, hits, term_count, limit)
  }

  chosen
}

// Sweeps a stretch of the text, and keeps it if it has a window.
fn add_gap(edit gaps: Heap<Gap>, span: Span, hits: [Hit], term_count: Size, limit: Size) {
  proved require is_sorted_by_end(hits), every hit in hits { hit.term < term_count }
  proved require every hit in hits { hit.span.start < hit.span.end }
  proved require are_sound(gaps.items(), hits, limit)
  proved require every gap in gaps.items() { are_apart(gap.span, span) }
  claim are_sound(gaps.items(), hits, limit)
  claim every gap in gaps.items() { gap.span == span or (old gaps).items().has(gap) }
  claim if old gaps.size == 0 {
    if best_window(ending_in(hits, span), term_count, span.start, limit) is some(best) {
      gaps.items() == [Gap { span, best }]
    } else {
      gaps.size == 0
    }
  }

  best = best_window(ending_in(hits, span), term_count, span.start, limit) else return
  gaps.push(Gap { span, best }, has_better_window)
}

// Returns the hits whose last byte is in the span.
pub fn ending_in(hits: [Hit], span: Span) -> [Hit] {
  proved require is_sorted_by_end(hits)

  rest = hits[hits.partition_point(hit => hit.span.end <= span.start)..]
  rest[..rest.partition_point(hit => hit.span.end <= span.end)]
}

// The claims above are written in terms of these definitions.

// Whether the span runs from the start of a hit to the end of one, within the limit.
pub spec fn is_snug(span: Span, hits: [Hit], limit: Int) -> Bool {
  0 < span.end - span.start <= limit
    and (any hit in hits { hit.span.start == span.start })
    and any hit in hits { hit.span.end == span.end }
}

// Whether the gaps don't overlap, and each holds its window.
spec fn are_sound(gaps: [Gap], hits: [Hit], limit: Int) -> Bool {
  (every gap in gaps {
    gap.span.covers(gap.best.span) and is_snug(gap.best.span, hits, limit)
  })
    and every j in 0..gaps.size {
      every i in 0..j { are_apart(gaps[i].span, gaps[j].span) }
    }
}
