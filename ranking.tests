// Ranks the windows in bytes 0 to 100. Each hit is written as its term, its start and its end.
fn ranked(drawn: [(Size, Size, Size)], limit: Size, count: Size) -> List<(Size, Size)> {
  hits = drawn.map(((term, start, end)) => Hit { term, span: Span { start, end } })
  windows = best_windows(hits, 3, 100, limit, count)
  windows.map(window => (window.span.start, window.span.end))
}

test "windows come best first, until the count or the hits run out" {
  hits: List<(Size, Size, Size)> = [(0, 0, 2), (0, 20, 22), (1, 28, 30), (0, 50, 52), (1, 53, 55)]
  expect ranked(hits, 10, 9) == [(50, 55), (20, 30), (0, 2)]
  expect ranked(hits, 10, 2) == [(50, 55), (20, 30)]
  expect ranked(hits, 10, 0).is_empty()
}

test "a later window doesn't reach across an earlier one" {
  expect ranked([(0, 0, 1), (0, 3, 4), (1, 4, 5), (1, 8, 9)], 10, 9) == [(3, 5), (0, 1), (8, 9)]
}

test "a hit that an earlier window cuts through is left out" {
  expect ranked([(0, 0, 2), (1, 2, 4), (2, 3, 9)], 6, 9) == [(0, 4)]
}

test "windows may touch" {
  expect ranked([(0, 0, 1), (0, 1, 2), (0, 2, 3)], 5, 9) == [(0, 1), (1, 2), (2, 3)]
}
