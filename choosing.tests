// Chooses cores in bytes 0 to 100, with no gap. Each hit has a term of its own.
fn chosen(ranges: [(Size, Size)], limit: Size, count: Size) -> List<(Size, Size)> {
  hits = List.filled_by(ranges.size, term => {
    Hit { term, span: Span { start: ranges[term].0, end: ranges[term].1 } }
  })

  best = sweep.best_window(hits, hits.size, 0, limit) else return []
  paragraphs = Paragraphs.new("a".repeat(100))
  choose_cores(hits, hits.size, paragraphs, best, limit, count, 0)
    .map(core => (core.start, core.end))
}

test "a later core doesn't reach across an earlier one, though its share would allow it" {
  // The shares are 5, 7 and 14. Bytes 0 to 13 would fit the last, and cover two new terms.
  ranges: List<(Size, Size)> = [(0, 1), (6, 7), (6, 7), (12, 13), (90, 91), (90, 91)]
  expect chosen(ranges, 16, 3) == [(0, 1), (6, 7), (90, 91)]
}

test "a hit that a core cuts through isn't the shortest candidate" {
  expect chosen([(0, 2), (1, 4), (50, 55), (90, 95)], 12, 9) == [(0, 2), (50, 55), (90, 95)]
}
