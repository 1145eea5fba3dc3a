// Chooses the cores of a preview, which share one limit and each show something new.
import ./ranking { ending_in }
import ./span { Span }
import ./starts { Starts }
import ./sweep { Hit, Window, best_window, best_window_using }

// Returns up to `count` cores, in the text's order. They fit the limit with a gap between each two.
pub fn choose_cores(
  hits: [Hit],
  term_count: Size,
  text_size: Size,
  limit: Size,
  count: Size,
  gap: Size,
) -> List<Span> {
  proved require count > 0

  single = best_window(hits, term_count, 0, limit) else return []
  (cores, terms) = choose_one_by_one(hits, term_count, text_size, limit, count, gap)

  // Unbroken text reads better, so it wins a tie.
  if single.terms >= terms { [single.span] } else { cores }
}

// Gives each core a share of the room that's left. Returns them, and how many terms they cover.
fn choose_one_by_one(
  hits: [Hit],
  term_count: Size,
  text_size: Size,
  limit: Size,
  count: Size,
  gap: Size,
) -> (List<Span>, Size) {
  var cores = List<Span>(), room = Int(limit), starts = Starts.new(term_count)

  // A hit is fresh while no core overlaps it or covers its term.
  var fresh = copy hits, is_covered = List.filled(term_count, false)
  while cores.size < count {
    // Every candidate holds a fresh hit, so the shortest candidate is one of those.
    shortest = fresh.min_by(hit => hit.span.size())?.span.size() else break
    if shortest > room { break }
    share = max(room / (count - cores.size), shortest)
    best = best_between(cores, fresh, edit starts, text_size, share)
      else panic("the shortest fresh hit fits the share")

    core = best.span
    cores.insert(cores.partition_point(other => other.start < core.start), core)
    room -= core.size() + gap
    for hit in ending_in(fresh, core) {
      if core.covers(hit.span) { is_covered[hit.term] = true }
    }

    fresh.retain(hit => not is_covered[hit.term] and not overlap(core, hit.span))
  }

  (cores, is_covered.count(each => each))
}

// Returns the best window that overlaps none of the cores. No hit is swept twice.
fn best_between(
  cores: [Span],
  hits: [Hit],
  edit starts: Starts,
  text_size: Size,
  limit: Size,
) -> Window? {
  var best: Window? = none
  for next in 0..cores.size + 1 {
    stretch = Span {
      start: if next > 0 { cores[next - 1].end } else { 0 },
      end: if next < cores.size { cores[next].start } else { text_size },
    }

    found = best_window_using(edit starts, ending_in(hits, stretch), stretch.start, limit)
    if found is some(window) and (best is not some(other) or window.beats(other)) { best = window }
  }

  best
}

fn overlap(a: Span, b: Span) -> Bool { a.start < b.end and b.start < a.end }
