// Chooses the cores of a preview, which share one limit and each show something new.
part proofs/choosing

import ./hits { Hit, covered_by, ending_in, has_term, is_snug, is_sorted_by_end, terms_in }
import ./paragraphs { Paragraphs }
import ./span { Span, are_apart, are_in_text_order }
import ./starts { Starts }
import ./sweep { Window, best_window_using }

// Returns up to `count` cores, in the text's order. They fit the limit with a gap between each two,
// and hold no part of a blank line. `best` is the best window within the limit, wherever it is.
pub fn choose_cores(
  hits: [Hit],
  term_count: Size,
  paragraphs: Paragraphs,
  best: Window,
  limit: Size,
  count: Size,
  gap: Size,
) -> List<Span> {
  proved require count > 0
  proved require is_sorted_by_end(hits), every hit in hits { hit.term < term_count }
  proved require every hit in hits { hit.span.start < hit.span.end <= paragraphs.text_size }
  proved require is_snug(best.span, hits, limit),
    best.terms == terms_in(hits, term_count, best.span)
  proved require sweep.is_unbeaten(best, hits, term_count, 0, limit)
  claim result.size <= count and are_in_text_order(result)
  claim every core in result { paragraphs.is_clear(core.start, core.end) }
  claim every core in result { is_snug(core, hits, limit) }
  claim result.sum(core => core.end - core.start + gap) <= limit + gap
  claim every span: Span {
    if span.size() <= limit and is_in_paragraph(span, paragraphs) {
      terms_in(hits, term_count, span) <= terms_in_any(hits, term_count, result)
    }
  }

  var single = best
  if not paragraphs.is_unbroken(best.span) {
    var starts = Starts.new(term_count)
    single = best_in_paragraphs(edit starts, hits, paragraphs, 0, limit) else return []
  }

  (cores, terms) = choose_one_by_one(hits, term_count, paragraphs, limit, count, gap)

  // Unbroken text reads better, so it wins a tie.
  if single.terms >= terms { [single.span] } else { cores }
}

// Gives each core a share of the room that's left. Returns them, and how many terms they cover.
fn choose_one_by_one(
  hits: [Hit],
  term_count: Size,
  paragraphs: Paragraphs,
  limit: Size,
  count: Size,
  gap: Size,
) -> (List<Span>, Size) {
  proved require is_sorted_by_end(hits), every hit in hits { hit.term < term_count }
  proved require every hit in hits { hit.span.start < hit.span.end <= paragraphs.text_size }
  claim result.0.size <= count and are_in_text_order(result.0)
  claim every core in result.0 { is_snug(core, hits, limit) }
  claim every core in result.0 { paragraphs.is_clear(core.start, core.end) }
  claim result.0.sum(core => core.end - core.start + gap) <= limit + gap
  claim result.1 <= terms_in_any(hits, term_count, result.0)

  var cores = List<Span>(), room = Int(limit), starts = Starts.new(term_count)

  // A hit that's within a paragraph is fresh while no core overlaps it or covers its term.
  var fresh = hits.filter(hit => paragraphs.is_unbroken(hit.span))
  var is_covered = List.filled(term_count, false)
  while cores.size < count {
    invariant are_in_text_order(cores) and every each in cores { is_snug(each, hits, limit) }
    invariant -gap <= room <= limit
    invariant room == limit - cores.sum(each => each.end - each.start + gap)
    invariant is_sorted_by_end(fresh) and every hit in fresh { hits.has(hit) }
    invariant every hit in fresh {
      every each in cores { are_apart(each, hit.span) }
    }

    invariant every term in 0..term_count {
      if is_covered[term] {
        any each in cores { has_term(hits, term, each) }
      }
    }

    // Every candidate holds a fresh hit, so the shortest candidate is one of those.
    shortest = fresh.min_by(hit => hit.span.size())?.span.size() else break
    if shortest > room { break }
    share = max(room / (count - cores.size), shortest)
    best = best_between(cores, fresh, edit starts, paragraphs, share)
      else panic("the shortest fresh hit fits the share")

    core = best.span
    cores.insert(cores.partition_point(other => other.start < core.start), core)
    room -= core.size() + gap
    mark_terms(edit is_covered, fresh, core)
    fresh.retain(hit => not is_covered[hit.term] and not overlap(core, hit.span))
  }

  (cores, is_covered.count(each => each))
}

// Cuts the window at its blank lines, and returns the parts that each add a term to those before.
// Returns none if they lack one of its terms, or don't fit the count or, with their gaps, the
// limit.
pub fn part_window(
  window: Window,
  hits: [Hit],
  term_count: Size,
  paragraphs: Paragraphs,
  limit: Size,
  count: Size,
  gap: Size,
) -> List<Span>? {
  proved require is_sorted_by_end(hits), every hit in hits { hit.term < term_count }
  proved require every hit in hits { hit.span.start < hit.span.end <= paragraphs.text_size }
  claim if result is some(cores) { cores.size <= count and are_in_text_order(cores) }
  claim if result is some(cores) {
    every core in cores {
      is_snug(core, hits, limit) and paragraphs.is_clear(core.start, core.end)
    }
  }

  claim if result is some(cores) {
    cores.sum(core => core.end - core.start + gap) <= limit + gap
  }

  claim if result is some(cores) { window.terms <= terms_in_any(hits, term_count, cores) }

  inside = covered_by(hits, window.span).filter(hit => paragraphs.is_unbroken(hit.span))

  var cores = List<Span>(), room = Int(limit), is_covered = List.filled(term_count, false)
  prove every hit in inside { hits.has(hit) }
  for part in spans_by_paragraph(inside, paragraphs) {
    if ending_in(inside, part).all(hit => is_covered[hit.term]) { continue }
    if cores.size == count or part.size() > room { return none }
    cores.push(part)
    room -= part.size() + gap
    mark_terms(edit is_covered, inside, part)
  }

  if count_terms(hits, term_count, cores) >= window.terms { cores } else { none }
}

// Returns, for each paragraph that has hits, the shortest span that holds them all.
fn spans_by_paragraph(hits: [Hit], paragraphs: Paragraphs) -> List<Span> {
  proved require is_sorted_by_end(hits)
  proved require every hit in hits {
    hit.span.start < hit.span.end and is_in_paragraph(hit.span, paragraphs)
  }

  claim are_in_text_order(result)
  claim every span in result {
    is_snug(span, hits, paragraphs.text_size) and is_in_paragraph(span, paragraphs)
  }

  var spans = List<Span>()
  for done, hit in hits {
    invariant every span in spans {
      is_snug(span, hits[..done], paragraphs.text_size) and is_in_paragraph(span, paragraphs)
    }

    invariant every span in spans[..max(spans.size - 1, 0)] {
      not paragraphs.is_clear(span.end, spans[spans.size - 1].start)
    }

    if edit spans.last() is some(last) and hit.span.end <= paragraphs.around(last.end).end {
      last = Span { start: min(last.start, hit.span.start), end: hit.span.end }
    } else {
      spans.push(hit.span)
    }
  }

  spans
}

// Returns the number of distinct terms that have a hit wholly inside one of the spans.
pub fn count_terms(hits: [Hit], term_count: Size, spans: [Span]) -> Size {
  proved require is_sorted_by_end(hits), every hit in hits { hit.term < term_count }
  proved require every hit in hits { hit.span.start < hit.span.end }
  claim result == terms_in_any(hits, term_count, spans)

  var is_covered = List.filled(term_count, false)
  for done, span in spans {
    invariant every term in 0..term_count {
      is_covered[term] == any each in spans[..done] { has_term(hits, term, each) }
    }

    mark_terms(edit is_covered, hits, span)
  }

  is_covered.count(each => each)
}

fn mark_terms(edit is_covered: [Bool], hits: [Hit], span: Span) {
  proved require is_sorted_by_end(hits), every hit in hits { hit.term < is_covered.size }
  proved require every hit in hits { hit.span.start < hit.span.end }
  claim is_covered.size == old is_covered.size
  claim every term in 0..is_covered.size {
    is_covered[term] == ((old is_covered)[term] or has_term(hits, term, span))
  }

  for hit in covered_by(hits, span) {
    invariant every each in hits {
      if span.covers(each.span) { is_covered[each.term] or _rest.remaining().has(each) }
    }

    is_covered[hit.term] = true
  }
}

// Returns the best window that overlaps no core and no blank line. No hit is swept twice.
fn best_between(
  cores: [Span],
  hits: [Hit],
  edit starts: Starts,
  paragraphs: Paragraphs,
  limit: Size,
) -> Window? {
  proved require is_sorted_by_end(hits), every hit in hits { hit.term < starts.latest.size }
  proved require every hit in hits { hit.span.start < hit.span.end <= paragraphs.text_size }
  proved require every hit in hits { paragraphs.is_clear(hit.span.start, hit.span.end) }
  proved require are_in_text_order(cores), every core in cores { core.end <= paragraphs.text_size }
  claim starts.latest.size == old starts.latest.size
  claim if result is some(best) { is_snug(best.span, hits, limit) }
  claim if result is some(best) { paragraphs.is_clear(best.span.start, best.span.end) }
  claim if result is some(best) {
    every core in cores { are_apart(core, best.span) }
  }

  claim every hit in hits {
    if hit.span.size() <= limit and every core in cores { are_apart(core, hit.span) } {
      result is not none
    }
  }

  var best: Window? = none
  for next in 0..cores.size + 1 {
    invariant every hit in hits {
      if best is none
          and hit.span.size() <= limit
          and every core in cores { are_apart(core, hit.span) } {
        next <= cores.size and (next == 0 or cores[next - 1].end <= hit.span.start)
      }
    }

    stretch = Span {
      start: if next > 0 { cores[next - 1].end } else { 0 },
      end: if next < cores.size { cores[next].start } else { paragraphs.text_size },
    }

    swept = ending_in(hits, stretch)
    found = best_in_paragraphs(edit starts, swept, paragraphs, stretch.start, limit)
    if found is some(window) and (best is not some(other) or window.beats(other)) { best = window }
  }

  best
}

// Returns the best window that starts at `from` or later, and holds no part of a blank line. The
// hits lead from one paragraph to the next, so a paragraph that has none costs nothing.
fn best_in_paragraphs(
  edit starts: Starts,
  hits: [Hit],
  paragraphs: Paragraphs,
  from: Size,
  limit: Size,
) -> Window? {
  spec term_count = old starts.latest.size

  proved require is_sorted_by_end(hits), every hit in hits { hit.term < starts.latest.size }
  proved require every hit in hits { hit.span.start < hit.span.end <= paragraphs.text_size }
  claim starts.latest.size == term_count
  claim if result is some(best) { from <= best.span.start and is_snug(best.span, hits, limit) }
  claim if result is some(best) { paragraphs.is_clear(best.span.start, best.span.end) }
  claim if result is some(best) { best.terms <= terms_in(hits, term_count, best.span) }
  claim every span: Span {
    if sweep.fits(span, from, limit) and is_in_paragraph(span, paragraphs) {
      terms_in(hits, term_count, span) <= (result?.terms else 0)
    }
  }

  claim every hit in hits {
    if sweep.fits(hit.span, from, limit) and is_in_paragraph(hit.span, paragraphs) {
      result is not none
    }
  }

  var best: Window? = none, done = 0
  while done < hits.size {
    decreases hits.size - done
    invariant starts.latest.size == term_count and 0 <= done <= hits.size
    invariant if best is some(found) {
      from <= found.span.start
        and is_snug(found.span, hits, limit)
        and paragraphs.is_clear(found.span.start, found.span.end)
        and found.terms <= terms_in(hits, term_count, found.span)
    }

    invariant every span: Span {
      if sweep.fits(span, from, limit)
          and is_in_paragraph(span, paragraphs)
          and any hit in hits[..done] { span.covers(hit.span) } {
        best is some(found) and terms_in(hits, term_count, span) <= found.terms
      }
    }

    rest = hits[done..]
    paragraph = paragraphs.around(rest[0].span.end)
    others = rest[1..].find_where(hit => hit.span.end > paragraph.end) else (rest.size - 1)
    swept = rest[..1 + others]
    found = best_window_using(edit starts, swept, max(from, paragraph.start), limit)
    prove every span: Span {
      if sweep.fits(span, from, limit)
          and is_in_paragraph(span, paragraphs)
          and (any hit in swept { span.covers(hit.span) })
          and not any hit in hits[..done] { span.covers(hit.span) } {
        found is some(window) and terms_in(hits, term_count, span) <= window.terms
      }
    } by {
      prove paragraph.covers(span)
      sweeping_a_paragraph(found, paragraph, hits, swept, term_count, from, limit, span)
    }

    if found is some(window) and (best is not some(other) or window.beats(other)) { best = window }
    done += swept.size
  }

  best
}

fn overlap(a: Span, b: Span) -> Bool { a.start < b.end and b.start < a.end }

pub spec fn is_in_paragraph(span: Span, paragraphs: Paragraphs) -> Bool {
  span.end <= paragraphs.text_size and paragraphs.is_clear(span.start, span.end)
}

// The number of distinct terms that have a hit wholly inside one of the spans.
pub spec fn terms_in_any(hits: [Hit], term_count: Int, spans: [Span]) -> Int {
  range_list(0, term_count).count(term => any span in spans { has_term(hits, term, span) })
}
