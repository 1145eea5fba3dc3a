fn hit(term: Size, start: Size, end: Size) -> Hit { Hit { term, span: Span { start, end } } }

fn window(start: Size, end: Size, covered_count: Size) -> Window {
  Window { span: Span { start, end }, covered_count }
}

test "more terms beat a shorter window, as long as they fit" {
  hits = [hit(0, 0, 2), hit(1, 3, 5), hit(2, 18, 20)]
  expect best_window(hits, 3, 0, 20) == window(0, 20, 3)
  expect best_window(hits, 3, 0, 19) == window(0, 5, 2)
  expect best_window(hits, 3, 0, 1) is none
}

test "a hit inside a longer one can be a window by itself" {
  hits = [hit(0, 4, 5), hit(1, 6, 7), hit(0, 0, 10)]
  expect best_window(hits, 2, 0, 10) == window(4, 7, 2)
}

test "a sweep sees nothing of an earlier one that used the same scratch space" {
  var starts = Starts.new(3)
  expect best_window_using(edit starts, [hit(0, 4, 5), hit(1, 6, 7)], 0, 10) == window(4, 7, 2)
  expect best_window_using(edit starts, [hit(1, 0, 1), hit(2, 8, 9)], 0, 10) == window(0, 9, 2)
}

type Small = Int where 0 <= it <= 7
type Term = Int where 0 <= it <= 3

test "it finds what trying every window finds" (
  drawn: List<(Term, Small, Small)>,
  from: Small,
  limit: Small,
) {
  hits = drawn
    .map(((term, start, extra)) => hit(term, start, start + 1 + extra / 2))
    .sorted_by(each => each.span.end)

  // Shorter and earlier windows are tried first, so they win a tie.
  var expected: Window? = none
  for size in 1..=limit {
    for start in from..12 {
      inside = hits.filter(each => start <= each.span.start and each.span.end <= start + size)
      covered_count = Set.of(inside.map(each => each.term)).size
      if covered_count > (expected?.covered_count else 0) {
        expected = window(start, start + size, covered_count)
      }
    }
  }

  expect best_window(hits, 4, from, limit) == expected
}
