// Cuts the best window at its blank lines, for a preview whose cores show fewer terms than it does.
import ./counting { count_terms, mark_terms, terms_in_any }
import ./hits { Hit, covered_by, ending_in, is_snug, is_sorted_by_end }
import ./paragraphs { Paragraphs, is_in_paragraph }
import ./span { Span, are_in_text_order, length_with_gaps }
import ./sweep { Window }

// Cuts the window at its blank lines, and returns the parts that each add a term to those before.
// Returns none if they lack one of its terms, or don't fit the count or, with their gaps, the
// limit.
pub fn part_window(
  window: Window,
  hits: [Hit],
  term_count: Size,
  paragraphs: Paragraphs,
  limit: Size,
  count: Size,
  gap: Size,
) -> List<Span>? {
  proved require is_sorted_by_end(hits), every hit in hits { hit.term < term_count }
  proved require every hit in hits { hit.span.start < hit.span.end <= paragraphs.text_size }
  claim if result is some(cores) { cores.size <= count and are_in_text_order(cores) }
  claim if result is some(cores) {
    every core in cores {
      is_snug(core, hits, limit) and paragraphs.is_clear(core.start, core.end)
    }
  }

  claim if result is some(cores) { length_with_gaps(cores, gap) <= limit + gap }

  claim if result is some(cores) {
    window.covered_count <= terms_in_any(hits, term_count, cores)
  }

  var inside = covered_by(hits, window.span)
  inside.retain(hit => paragraphs.is_unbroken(hit.span))

  var cores = List<Span>(), room = Int(limit), is_covered = List.filled(term_count, false)
  prove every hit in inside { hits.has(hit) }
  for part in spans_by_paragraph(inside, paragraphs) {
    if ending_in(inside, part).all(hit => is_covered[hit.term]) { continue }
    if cores.size == count or part.size() > room { return none }
    cores.push(part)
    room -= part.size() + gap
    mark_terms(edit is_covered, inside, part)
  }

  if count_terms(hits, term_count, cores) >= window.covered_count { cores } else { none }
}

// Returns, for each paragraph that has hits, the shortest span that holds them all.
fn spans_by_paragraph(hits: [Hit], paragraphs: Paragraphs) -> List<Span> {
  proved require is_sorted_by_end(hits)
  proved require every hit in hits {
    hit.span.start < hit.span.end and is_in_paragraph(hit.span, paragraphs)
  }

  claim are_in_text_order(result)
  claim every span in result {
    is_snug(span, hits, paragraphs.text_size) and is_in_paragraph(span, paragraphs)
  }

  var spans = List<Span>()
  for done, hit in hits {
    invariant every span in spans {
      is_snug(span, hits[..done], paragraphs.text_size) and is_in_paragraph(span, paragraphs)
    }

    invariant every span in spans[..max(spans.size - 1, 0)] {
      not paragraphs.is_clear(span.end, spans[spans.size - 1].start)
    }

    if edit spans.last() is some(last) and hit.span.end <= paragraphs.around(last.end).end {
      last = Span { start: min(last.start, hit.span.start), end: hit.span.end }
    } else {
      spans.push(hit.span)
    }
  }

  spans
}
