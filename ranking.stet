// Picks several windows that don't overlap.
import ./span { Span }
import ./sweep { Hit, Window, best_window, is_sorted_by_end }

// A stretch of the text that no chosen window touches, and the best window in it.
data Gap { span: Span, best: Window }

fn has_better_window(a: Gap, b: Gap) -> Bool { a.best.beats(b.best) }

// Returns up to `count` windows inside `whole`. Each is the best that overlaps none of those before
// it. The hits have to be as `best_window` needs them.
//
// Choosing a window only changes the gap that it was in, so only that gap is swept again.
pub fn best_windows(
  hits: [Hit],
  term_count: Size,
  whole: Span,
  limit: Size,
  count: Size,
) -> List<Window> {
  proved require is_sorted_by_end(hits), every hit in hits { hit.term < term_count }

  var chosen = List<Window>(), gaps = Heap<Gap>(), unswept: List<Span> = [whole]
  for _ in 0..count {
    for span in unswept {
      best = best_window(ending_in(hits, span), term_count, span.start, limit) else continue
      gaps.push(Gap { span, best }, has_better_window)
    }

    gap = gaps.pop(has_better_window) else break
    chosen.push(gap.best)
    unswept = [
      Span { start: gap.span.start, end: gap.best.span.start },
      Span { start: gap.best.span.end, end: gap.span.end },
    ]
  }

  chosen
}

// Returns the hits whose last byte is in the span. The hits have to be sorted by their ends.
pub fn ending_in(hits: [Hit], span: Span) -> [Hit] {
  rest = hits[hits.partition_point(hit => hit.span.end <= span.start)..]
  rest[..rest.partition_point(hit => hit.span.end <= span.end)]
}
