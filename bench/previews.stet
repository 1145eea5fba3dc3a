// Times previews of a million matches, and of text that's meant to be slow.
import excerpts { Match }
import random

const size = 1_000_000

fn time(name: Str, text: Str, matches: [Match<Int>], limit: Size, count: Size) {
  start = Clock.monotonic()
  passages = excerpts.preview(text, matches, limit, count)
  Console.print("{name}: {passages.size} passages in {(Clock.monotonic() - start).ms()} ms")
}

// Returns a match of one byte at each step, with the terms taking turns.
fn spaced(count: Size, step: Size, terms: Size) -> List<Match<Int>> {
  List.filled_by(count, i => Match { term: i % terms, start: i * step, end: i * step + 1 })
}

fn main() {
  sentence = "I went there and came back. "
  text = sentence.repeat(size)
  var rng = random.new(1), few = spaced(size, sentence.size, terms: 8)
  rng.shuffle(edit few)
  time("8 terms", text, few, 100, 3)

  var distinct = spaced(size, sentence.size, terms: size)
  rng.shuffle(edit distinct)
  for count in [3, 100] { time("distinct terms", text, distinct, 10 * count, count) }

  // This would take many minutes if each stretch between two cores cost as much as a whole sweep.
  time("a core for each term", text, spaced(5000, sentence.size, terms: 5000), 20_000, size)

  // Each paragraph is as long as the sentence, so the same matches serve.
  parted = "I went there and returned.\n\n".repeat(size)
  time("a paragraph for each match", parted, few, 80, 3)

  // This would take many times as long if each core had to visit the paragraphs with no match.
  time(
    "5000 cores among paragraphs",
    parted,
    spaced(5000, sentence.size, terms: 5000),
    20_000,
    size,
  )

  // The best window is the whole text, and the cores miss one of its terms, so its parts are tried.
  var scattered = spaced(size, sentence.size, terms: 1)
  scattered[0].term = 1
  scattered[size - 1].term = 2
  time("a window of a million parts", parted, scattered, parted.size, 2)

  // Every match is part of a blank line, whether that's one long one or a million short ones.
  time("one blank line", "\n" + " ".repeat(size) + "\n", spaced(size, 1, terms: 3), 100, 3)
  time("line feeds", "\n".repeat(size), spaced(size, 1, terms: 3), 100, 3)

  time("list", "1,".repeat(size / 2), spaced(size / 2, 2, terms: 3), size, 3)
  time("hyphens", "a-".repeat(size / 2), spaced(size / 2, 2, terms: 3), size, 3)
  time("one word", "a".repeat(size), spaced(size, 1, terms: 3), size - 1, 3)
  time("opening after spaces", " ".repeat(size) + text, [], size, 3)
}
