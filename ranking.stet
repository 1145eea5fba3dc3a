// Picks several windows that don't overlap.
part proofs/ranking

import ./hits { Hit, ending_in, is_snug, is_sorted_by_end, terms_in }
import ./span { Span, are_apart }
import ./sweep { Window, best_window, holds_off, is_unbeaten }

// A stretch of the text that no chosen window touches, and the best window in it.
data Gap { span: Span, best: Window }

fn has_better_window(a: Gap, b: Gap) -> Bool { a.best.beats(b.best) }

// Returns up to `count` windows. Each is the best that overlaps none of those before it.
//
// Choosing a window only changes the gap that it was in, so only that gap is swept again.
pub fn best_windows(
  hits: [Hit],
  term_count: Size,
  text_size: Size,
  limit: Size,
  count: Size,
) -> List<Window> {
  proved require is_sorted_by_end(hits), every hit in hits { hit.term < term_count }
  proved require every hit in hits { hit.span.start < hit.span.end <= text_size }
  claim result.size <= count and every window in result { is_snug(window.span, hits, limit) }
  claim every j in 0..result.size {
    every i in 0..j { are_apart(result[i].span, result[j].span) }
  }

  claim every window in result {
    0 < window.covered_count == terms_in(hits, term_count, window.span)
  }

  claim every rank, window in result {
    is_best_left(window, result[..rank], hits, term_count, text_size, limit)
  }

  claim if result.size < count {
    is_best_left(none, result, hits, term_count, text_size, limit)
  }

  var chosen = List<Window>(), gaps = Heap<Gap>()
  add_gap(edit gaps, Span { start: 0, end: text_size }, hits, term_count, limit)
  while chosen.size < count {
    invariant is_heap(gaps.items(), has_better_window)
    invariant are_sound(gaps.items(), hits, limit)
    invariant every gap in gaps.items() { has_its_best(gap, hits, term_count, limit) }
    invariant every window in chosen {
      every each in gaps.items() { are_apart(window.span, each.span) }
    }

    invariant every window in chosen {
      0 < window.covered_count == terms_in(hits, term_count, window.span)
    }

    // Each window was the best that was left when it was chosen.
    invariant every rank, window in chosen {
      is_best_left(window, chosen[..rank], hits, term_count, text_size, limit)
    }

    // Nothing is lost: each window that could still be chosen is in one of the gaps.
    invariant hold_the_rest(gaps.items(), chosen, hits, term_count, text_size, limit)

    spec (earlier_gaps, earlier) = (gaps.items(), chosen)
    gap = gaps.pop(has_better_window) else break

    proof best_gap_wins(gap, earlier_gaps, chosen, hits, term_count, text_size, limit)
    prove every each in gaps.items() { are_apart(each.span, gap.span) }
    chosen.push(gap.best)

    if chosen.size == count { break }
    before = Span { start: gap.span.start, end: gap.best.span.start }
    after = Span { start: gap.best.span.end, end: gap.span.end }
    add_gap(edit gaps, before, hits, term_count, limit)
    add_gap(edit gaps, after, hits, term_count, limit)
    proof splitting_loses_nothing(
      gap,
      before,
      after,
      earlier_gaps,
      gaps.items(),
      earlier,
      hits,
      term_count,
      text_size,
      limit,
    )
  }

  chosen
}

// Sweeps a stretch of the text, and keeps it if it has a window.
fn add_gap(edit gaps: Heap<Gap>, span: Span, hits: [Hit], term_count: Size, limit: Size) {
  proved require is_sorted_by_end(hits), every hit in hits { hit.term < term_count }
  proved require every hit in hits { hit.span.start < hit.span.end }
  proved require is_heap(gaps.items(), has_better_window), are_sound(gaps.items(), hits, limit)
  proved require every gap in gaps.items() { are_apart(gap.span, span) }
  claim is_heap(gaps.items(), has_better_window) and are_sound(gaps.items(), hits, limit)
  claim every gap in (old gaps).items() { gaps.items().has(gap) }
  claim every gap in gaps.items() {
    (old gaps).items().has(gap) or (gap.span == span and has_its_best(gap, hits, term_count, limit))
  }

  claim is_kept(span, gaps.items(), hits, term_count, limit)

  found = best_window(ending_in(hits, span), term_count, span.start, limit)
  proof sweeping_a_part(found, span, ending_in(hits, span), hits, term_count, limit)
  best = found else return
  gaps.push(Gap { span, best }, has_better_window)
}

// The claims above are written in terms of these definitions.

// Whether no span that fits, and overlaps none of the windows that are taken, is better than
// `best`.
pub spec fn is_best_left(
  best: Window?,
  taken: [Window],
  hits: [Hit],
  term_count: Int,
  text_size: Int,
  limit: Int,
) -> Bool {
  opaque

  every span: Span {
    if is_free(span, taken, text_size, limit) {
      holds_off(best, span, terms_in(hits, term_count, span))
    }
  }
}

pub spec fn is_free(span: Span, taken: [Window], text_size: Int, limit: Int) -> Bool {
  span.end <= text_size
    and span.end - span.start <= limit
    and every window in taken { are_apart(window.span, span) }
}
