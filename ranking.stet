// Picks several windows that don't overlap.
part proofs/ranking

import ./hits { Hit, ending_in, is_snug, is_sorted_by_end, terms_in }
import ./span { Span, are_apart }
import ./sweep { Window, best_window, holds_off, is_unbeaten }

// A part of the text that no chosen window touches, and the best window in it.
data Stretch { span: Span, best: Window }

fn has_better_window(a: Stretch, b: Stretch) -> Bool { a.best.beats(b.best) }

// Returns up to `count` windows. Each is the best that overlaps none of those before it.
//
// Choosing a window only changes the stretch that it was in, so only that stretch is swept again.
pub fn best_windows(
  hits: [Hit],
  term_count: Size,
  text_size: Size,
  limit: Size,
  count: Size,
) -> List<Window> {
  proved require is_sorted_by_end(hits), every hit in hits { hit.term < term_count }
  proved require every hit in hits { hit.span.start < hit.span.end <= text_size }
  claim result.size <= count and every window in result { is_snug(window.span, hits, limit) }
  claim every j in 0..result.size {
    every i in 0..j { are_apart(result[i].span, result[j].span) }
  }

  claim every window in result {
    0 < window.covered_count == terms_in(hits, term_count, window.span)
  }

  claim every rank, window in result {
    is_best_left(window, result[..rank], hits, term_count, text_size, limit)
  }

  claim if result.size < count {
    is_best_left(none, result, hits, term_count, text_size, limit)
  }

  var chosen = List<Window>(), stretches = Heap<Stretch>()
  add_stretch(edit stretches, Span { start: 0, end: text_size }, hits, term_count, limit)
  while chosen.size < count {
    invariant is_heap(stretches.items(), has_better_window)
    invariant are_sound(stretches.items(), hits, limit)
    invariant every stretch in stretches.items() { has_its_best(stretch, hits, term_count, limit) }
    invariant every window in chosen {
      every each in stretches.items() { are_apart(window.span, each.span) }
    }

    invariant every window in chosen {
      0 < window.covered_count == terms_in(hits, term_count, window.span)
    }

    // Each window was the best that was left when it was chosen.
    invariant every rank, window in chosen {
      is_best_left(window, chosen[..rank], hits, term_count, text_size, limit)
    }

    // Nothing is lost: each window that could still be chosen is in one of the stretches.
    invariant hold_the_rest(stretches.items(), chosen, hits, term_count, text_size, limit)

    spec (earlier_stretches, earlier) = (stretches.items(), chosen)
    stretch = stretches.pop(has_better_window) else break

    proof best_stretch_wins(stretch, earlier_stretches, chosen, hits, term_count, text_size, limit)
    prove every each in stretches.items() { are_apart(each.span, stretch.span) }
    chosen.push(stretch.best)

    if chosen.size == count { break }
    before = Span { start: stretch.span.start, end: stretch.best.span.start }
    after = Span { start: stretch.best.span.end, end: stretch.span.end }
    add_stretch(edit stretches, before, hits, term_count, limit)
    add_stretch(edit stretches, after, hits, term_count, limit)
    proof splitting_loses_nothing(
      stretch,
      before,
      after,
      earlier_stretches,
      stretches.items(),
      earlier,
      hits,
      term_count,
      text_size,
      limit,
    )
  }

  chosen
}

// Sweeps a stretch of the text, and keeps it if it has a window.
fn add_stretch(
  edit stretches: Heap<Stretch>,
  span: Span,
  hits: [Hit],
  term_count: Size,
  limit: Size,
) {
  proved require is_sorted_by_end(hits), every hit in hits { hit.term < term_count }
  proved require every hit in hits { hit.span.start < hit.span.end }
  proved require is_heap(stretches.items(), has_better_window),
    are_sound(stretches.items(), hits, limit)
  proved require every stretch in stretches.items() { are_apart(stretch.span, span) }
  claim is_heap(stretches.items(), has_better_window) and are_sound(stretches.items(), hits, limit)
  claim every stretch in (old stretches).items() { stretches.items().has(stretch) }
  claim every stretch in stretches.items() {
    (old stretches).items().has(stretch)
      or (stretch.span == span and has_its_best(stretch, hits, term_count, limit))
  }

  claim is_kept(span, stretches.items(), hits, term_count, limit)

  found = best_window(ending_in(hits, span), term_count, span.start, limit)
  proof sweeping_a_part(found, span, ending_in(hits, span), hits, term_count, limit)
  best = found else return
  stretches.push(Stretch { span, best }, has_better_window)
}

// The claims above are written in terms of these definitions.

// Whether no span that fits, and overlaps none of the windows that are taken, is better than
// `best`.
pub spec fn is_best_left(
  best: Window?,
  taken: [Window],
  hits: [Hit],
  term_count: Int,
  text_size: Int,
  limit: Int,
) -> Bool {
  opaque

  every span: Span {
    if is_free(span, taken, text_size, limit) {
      holds_off(best, span, terms_in(hits, term_count, span))
    }
  }
}

pub spec fn is_free(span: Span, taken: [Window], text_size: Int, limit: Int) -> Bool {
  span.end <= text_size
    and span.end - span.start <= limit
    and every window in taken { are_apart(window.span, span) }
}
