import ./words

fn hits_at(ranges: [(Size, Size)]) -> List<Hit> {
  ranges.map(((start, end)) => Hit { term: 0, span: Span { start, end } })
}

test "hits grow to whole words, and come back sorted by their ends" {
  var hits = hits_at([(9, 10), (1, 9), (4, 7), (5, 6)])
  widen("one two three", edit hits, (text, at) => words.is_boundary(text, at))
  expect hits == hits_at([(4, 7), (4, 7), (0, 13), (8, 13)])
}

test "a test that accepts nothing leaves the whole text as one word" {
  var hits = hits_at([(4, 7)])
  widen("one two three", edit hits, (_, _) => false)
  expect hits == hits_at([(0, 13)])
}

test "the caller's test is only asked about places between characters" {
  var hits = hits_at([(4, 5)]), asked = Set<Size>()
  widen("éé-éé", edit hits, (_, at) => {
    asked.add(at)
    false
  })

  expect asked == Set.of([2, 4, 5, 7])
}

test "many hits in one long word share a search" {
  text = "a".repeat(1000)
  var hits = hits_at(List.filled_by(1000, at => (at, at + 1))), calls = 0
  widen(text, edit hits, (_, _) => {
    calls += 1
    false
  })

  expect calls <= 2 * text.size
}
