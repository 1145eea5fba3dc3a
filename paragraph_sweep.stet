// Runs the sweep one paragraph at a time.
part proofs/paragraph_sweep

import ./hits { Hit, has_term, is_snug, is_sorted_by_end, terms_in }
import ./paragraphs { Paragraphs, is_in_paragraph }
import ./span { Span }
import ./starts { Starts }
import ./sweep { Window, best_window_using }

// Returns the best window that starts at `from` or later, and holds no part of a blank line. The
// hits lead from one paragraph to the next, so a paragraph that has none costs nothing.
pub fn best_in_paragraphs(
  edit starts: Starts,
  hits: [Hit],
  paragraphs: Paragraphs,
  from: Size,
  limit: Size,
) -> Window? {
  spec term_count = old starts.latest.size

  proved require is_sorted_by_end(hits), every hit in hits { hit.term < starts.latest.size }
  proved require every hit in hits { hit.span.start < hit.span.end <= paragraphs.text_size }
  claim starts.latest.size == term_count
  claim if result is some(best) { from <= best.span.start and is_snug(best.span, hits, limit) }
  claim if result is some(best) { paragraphs.is_clear(best.span.start, best.span.end) }
  claim if result is some(best) { best.covered_count <= terms_in(hits, term_count, best.span) }
  claim every span: Span {
    if sweep.fits(span, from, limit) and is_in_paragraph(span, paragraphs) {
      terms_in(hits, term_count, span) <= (result?.covered_count else 0)
    }
  }

  claim every hit in hits {
    if sweep.fits(hit.span, from, limit) and is_in_paragraph(hit.span, paragraphs) {
      result is not none
    }
  }

  var best: Window? = none, done = 0
  while done < hits.size {
    decreases hits.size - done
    invariant starts.latest.size == term_count and 0 <= done <= hits.size
    invariant if best is some(found) {
      from <= found.span.start
        and is_snug(found.span, hits, limit)
        and paragraphs.is_clear(found.span.start, found.span.end)
        and found.covered_count <= terms_in(hits, term_count, found.span)
    }

    invariant every span: Span {
      if sweep.fits(span, from, limit)
          and is_in_paragraph(span, paragraphs)
          and any hit in hits[..done] { span.covers(hit.span) } {
        best is some(found) and terms_in(hits, term_count, span) <= found.covered_count
      }
    }

    rest = hits[done..]
    paragraph = paragraphs.around(rest[0].span.end)
    others = rest[1..].find_where(hit => hit.span.end > paragraph.end) else (rest.size - 1)
    swept = rest[..1 + others]
    found = best_window_using(edit starts, swept, max(from, paragraph.start), limit)
    prove every span: Span {
      if sweep.fits(span, from, limit)
          and is_in_paragraph(span, paragraphs)
          and (any hit in swept { span.covers(hit.span) })
          and not any hit in hits[..done] { span.covers(hit.span) } {
        found is some(window) and terms_in(hits, term_count, span) <= window.covered_count
      }
    } by {
      prove paragraph.covers(span)
      sweeping_a_paragraph(found, paragraph, hits, swept, term_count, from, limit, span)
    }

    if found is some(window) and (best is not some(other) or window.beats(other)) { best = window }
    done += swept.size
  }

  best
}
