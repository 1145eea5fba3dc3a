// Chooses the cores of a preview, which share one limit and each show something new.
import ./counting { mark_terms, terms_in_any }
import ./hits { Hit, ending_in, has_term, is_snug, is_sorted_by_end, terms_in }
import ./paragraph_sweep { best_in_paragraphs }
import ./paragraphs { Paragraphs, is_in_paragraph }
import ./span { Span, are_apart, are_in_text_order, length_with_gaps }
import ./starts { Starts }
import ./sweep { Window }

// Returns up to `count` cores, in the text's order. They fit the limit with a gap between each two,
// and hold no part of a blank line. `best` is the best window within the limit, wherever it is.
pub fn choose_cores(
  hits: [Hit],
  term_count: Size,
  paragraphs: Paragraphs,
  best: Window,
  limit: Size,
  count: Size,
  gap: Size,
) -> List<Span> {
  proved require count > 0
  proved require is_sorted_by_end(hits), every hit in hits { hit.term < term_count }
  proved require every hit in hits { hit.span.start < hit.span.end <= paragraphs.text_size }
  proved require is_snug(best.span, hits, limit),
    best.covered_count == terms_in(hits, term_count, best.span)
  proved require sweep.is_unbeaten(best, hits, term_count, 0, limit)
  claim result.size <= count and are_in_text_order(result)
  claim every core in result { paragraphs.is_clear(core.start, core.end) }
  claim every core in result { is_snug(core, hits, limit) }
  claim length_with_gaps(result, gap) <= limit + gap
  claim every span: Span {
    if span.size() <= limit and is_in_paragraph(span, paragraphs) {
      terms_in(hits, term_count, span) <= terms_in_any(hits, term_count, result)
    }
  }

  var single = best
  if not paragraphs.is_unbroken(best.span) {
    var starts = Starts.new(term_count)
    single = best_in_paragraphs(edit starts, hits, paragraphs, 0, limit) else return []
  }

  (cores, covered_count) = choose_one_by_one(hits, term_count, paragraphs, limit, count, gap)

  // Unbroken text reads better, so it wins a tie.
  if single.covered_count >= covered_count { [single.span] } else { cores }
}

// Gives each core a share of the room that's left. Returns them, and how many terms they cover.
fn choose_one_by_one(
  hits: [Hit],
  term_count: Size,
  paragraphs: Paragraphs,
  limit: Size,
  count: Size,
  gap: Size,
) -> (List<Span>, Size) {
  proved require is_sorted_by_end(hits), every hit in hits { hit.term < term_count }
  proved require every hit in hits { hit.span.start < hit.span.end <= paragraphs.text_size }
  claim result.0.size <= count and are_in_text_order(result.0)
  claim every core in result.0 { is_snug(core, hits, limit) }
  claim every core in result.0 { paragraphs.is_clear(core.start, core.end) }
  claim length_with_gaps(result.0, gap) <= limit + gap
  claim result.1 <= terms_in_any(hits, term_count, result.0)

  var cores = List<Span>(), room = Int(limit), starts = Starts.new(term_count)

  // A hit that's within a paragraph is fresh while no core overlaps it or covers its term.
  var fresh = hits.filter(hit => paragraphs.is_unbroken(hit.span))
  var is_covered = List.filled(term_count, false)
  while cores.size < count {
    invariant are_in_text_order(cores) and every each in cores { is_snug(each, hits, limit) }
    invariant -gap <= room <= limit
    invariant room == limit - length_with_gaps(cores, gap)
    invariant is_sorted_by_end(fresh) and every hit in fresh { hits.has(hit) }
    invariant every hit in fresh {
      every each in cores { are_apart(each, hit.span) }
    }

    invariant every term in 0..term_count {
      if is_covered[term] {
        any each in cores { has_term(hits, term, each) }
      }
    }

    // Every candidate holds a fresh hit, so the shortest candidate is one of those.
    shortest = fresh.min_by(hit => hit.span.size())?.span.size() else break
    if shortest > room { break }
    share = max(room / (count - cores.size), shortest)
    best = best_between(cores, fresh, edit starts, paragraphs, share)
      else panic("the shortest fresh hit fits the share")

    core = best.span
    cores.insert(cores.partition_point(other => other.start < core.start), core)
    room -= core.size() + gap
    mark_terms(edit is_covered, fresh, core)
    fresh.retain(hit => not is_covered[hit.term] and not overlap(core, hit.span))
  }

  (cores, is_covered.count(each => each))
}

// Returns the best window that overlaps no core and no blank line. No hit is swept twice.
fn best_between(
  cores: [Span],
  hits: [Hit],
  edit starts: Starts,
  paragraphs: Paragraphs,
  limit: Size,
) -> Window? {
  proved require is_sorted_by_end(hits), every hit in hits { hit.term < starts.latest.size }
  proved require every hit in hits { hit.span.start < hit.span.end <= paragraphs.text_size }
  proved require every hit in hits { paragraphs.is_clear(hit.span.start, hit.span.end) }
  proved require are_in_text_order(cores), every core in cores { core.end <= paragraphs.text_size }
  claim starts.latest.size == old starts.latest.size
  claim if result is some(best) { is_snug(best.span, hits, limit) }
  claim if result is some(best) { paragraphs.is_clear(best.span.start, best.span.end) }
  claim if result is some(best) {
    every core in cores { are_apart(core, best.span) }
  }

  claim every hit in hits {
    if hit.span.size() <= limit and every core in cores { are_apart(core, hit.span) } {
      result is not none
    }
  }

  var best: Window? = none
  for next in 0..cores.size + 1 {
    invariant every hit in hits {
      if best is none
          and hit.span.size() <= limit
          and every core in cores { are_apart(core, hit.span) } {
        next <= cores.size and (next == 0 or cores[next - 1].end <= hit.span.start)
      }
    }

    stretch = Span {
      start: if next > 0 { cores[next - 1].end } else { 0 },
      end: if next < cores.size { cores[next].start } else { paragraphs.text_size },
    }

    swept = ending_in(hits, stretch)
    found = best_in_paragraphs(edit starts, swept, paragraphs, stretch.start, limit)
    if found is some(window) and (best is not some(other) or window.beats(other)) { best = window }
  }

  best
}

fn overlap(a: Span, b: Span) -> Bool { a.start < b.end and b.start < a.end }
