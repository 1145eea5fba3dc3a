// Times the package on a million matches, in ordinary text and in text that's meant to be slow.
import excerpts { Match }
import random

const size = 1_000_000

fn time(name: Str, text: Str, matches: [Match<Int>], limit: Size, count: Size) {
  start = Clock.monotonic()
  passages = excerpts.pick(text, matches, limit, count, context: 40)
  for passage in passages { _ = passage.pieces() }
  Console.print("{name}: {passages.size} passages in {(Clock.monotonic() - start).ms()} ms")
}

// Times a text of one repeated piece, with a match on each copy.
fn time_repeated(name: Str, piece: Str, count: Size) {
  matches = List.filled_by(size, i => {
    Match { term: i % 3, start: i * piece.size, end: (i + 1) * piece.size }
  })

  time(name, piece.repeat(size), matches, 200, count)
}

// Times a megabyte of one repeated part and mark, with a match on each part.
fn time_compound(name: Str, piece: Str) {
  copies = size / piece.size
  matches = List.filled_by(copies, i => {
    Match { term: i % 3, start: i * piece.size, end: i * piece.size + 1 }
  })

  time(name, piece.repeat(copies), matches, 200, 1)
}

fn main() {
  var rng = random.new(1), text = "", matches = List<Match<Int>>()
  for _ in 0..size {
    matches.push(Match { term: rng.below(8), start: text.size + 1, end: text.size + 2 })
    text.add("x".repeat(2 + rng.below(8)))
    text.add(" and the ".first_bytes(1 + 4 * rng.below(3)))
  }

  rng.shuffle(edit matches)
  for count in [1, 10, 1000] { time("words", text, matches, 200, count) }
  time("no limit", text, matches, text.size, 10)
  time("distinct terms", text, List.filled_by(size, i => Match { ..matches[i], term: i }), 200, 10)

  nested = List.filled_by(size, i => Match { term: i % 1000, start: i, end: 2 * size - i })
  time("nested", "a ".repeat(size), nested, 2 * size, 10)

  time_repeated("one word", "a", 10)
  time_repeated("accents", "\u{301}", 10)
  time_repeated("flags", "🇫🇷", 10)
  time_repeated("emoji", "👍🏽", 10)
  time_repeated("ties", "a ", 100)
  time_compound("list", "1,")
  time_compound("hyphens", "a-")
  time_compound("slashes", "1/")
  time_compound("underscores", "_")
  time_compound("hyphens with accents", "a\u{301}-\u{301}")

  // When windows tie, each passage costs a whole sweep. That's slower when the terms come in no
  // pattern, or when the window holds thousands of them.
  repeated = "word ".repeat(size)
  var mixed = List.filled_by(size, i => Match { term: rng.below(8), start: 5 * i, end: 5 * i + 4 })
  time("ties of 8 terms", repeated, mixed, 200, 100)

  rng.shuffle(edit mixed)
  distinct = List.filled_by(size, i => Match { ..mixed[i], term: i })
  time("ties of distinct terms", repeated, distinct, 50_000, 50)
}
