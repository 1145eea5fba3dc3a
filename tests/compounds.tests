// Draws words that are made of several parts, and checks what a search shows of them.
import excerpts { Match, Span, pick, preview }
import random
import unicode

// Some of these have marks of their own, and some have more bytes than characters.
const numbers: List<Text> = [
  "7",
  "11",
  "1.5",
  "1'000",
  "1\u{202f}500",
  "١\u{66c}٠٠٠",
  "５，５",
  "½",
  "1¾",
  "10⁶",
  "1.\u{200e}5",
]

const names: List<Text> = ["non", "a", "_", "e\u{301}", "l’été", "il·legal", "Q4's", "не"]
const hyphens: List<Text> = ["-", "\u{2010}", "\u{2011}", "-\u{2060}"]
const between_numbers: List<Text> = [":", ",", "/", "\u{2044}", "\u{a0}"]
const signs: List<Text> = ["-", "\u{2212}", "-$", "\u{2212}€", ".", ".\u{2060}"]
const accents: List<Text> = ["", "", "", "\u{301}", "\u{200e}"]

fn draw_from(edit rng: random.Rng, choices: [Text]) -> Text { choices[rng.below(choices.size)] }

// Returns the parts, with the mark that's between each two.
fn draw_pieces(edit rng: random.Rng) -> List<Text> {
  parts = List.filled_by(rng.between(1, 14), _ => draw_from(edit rng, numbers + names))
  sign = if numbers.has(parts[0]) and rng.chance(0.5) { draw_from(edit rng, signs) } else { "" }
  var pieces: List<Text> = [sign + parts[0]]
  for i in 1..parts.size {
    are_numbers = numbers.has(parts[i - 1]) and numbers.has(parts[i])
    marks = if are_numbers and rng.chance(0.8) { between_numbers } else { hyphens }
    pieces.push(draw_from(edit rng, marks) + draw_from(edit rng, accents))
    pieces.push(parts[i])
  }

  pieces
}

// `words` are the places of the whole compound if it has up to 40 characters, or else of each
// piece.
data Case { text: Text, words: List<Span> }

fn draw_case(edit rng: random.Rng) -> Case {
  pieces = draw_pieces(edit rng)
  whole = pieces.join("")
  var text = draw_from(edit rng, ["", "see ", "see\n", "f(", "é["]), words = List<Span>()
  for word in if whole.char_count() <= 40 { List.filled(1, whole) } else { pieces } {
    words.push(Span { start: text.size, end: text.size + word.size })
    text.add(word)
  }

  text.add(draw_from(edit rng, ["", " now", ", 5", ".", ")", "--a", "東"]))
  Case { text, words }
}

test "a match is widened to a compound of up to 40 characters, or to its part of a longer one" (
  seed: u32,
) {
  var rng = random.new(seed)
  for _ in 0..10 {
    Case { text, words } = draw_case(edit rng)
    for word in words {
      for (offset, char) in unicode.char_indices(word.of(text)) {
        start = word.start + offset
        matches = [Match { term: 0, start, end: start + char.utf8_size() }]
        highlights = pick(text, matches, word.size()).flat_map(passage => passage.highlights)
        expect highlights.map(each => each.span) == [word]
      }
    }
  }
}

test "no passage cuts a compound of up to 40 characters, whatever its limit and context" (
  seed: u32,
) {
  var rng = random.new(seed)
  for _ in 0..10 {
    Case { text: middle, words } = draw_case(edit rng)
    text = "{middle} due"
    matches = [
      Match { term: 0, start: 0, end: text.first_chars(1).size },
      Match { term: 1, start: text.size - 3, end: text.size },
    ]

    for context in 0..text.size {
      limit = rng.between(3, text.size)
      passages = pick(text, matches, limit, count: 2, context)
        + preview(text, matches, limit, count: 2, context)
        + preview(text, matches[..0], limit)

      for passage in passages {
        for at in [passage.span.start, passage.span.end] {
          expect not words.any(word => word.start < at < word.end)
        }
      }
    }
  }
}

// Every character that Unicode files as an underscore, and some with a mark on them.
const underscores: List<Text> = [
  "_",
  "‿",
  "⁀",
  "⁔",
  "︳",
  "︴",
  "﹍",
  "﹎",
  "﹏",
  "＿",
  "_\u{301}",
  "_\u{2060}",
]

test "a match beside or between long lines of underscores is shown by both calls" (seed: u32) {
  var rng = random.new(seed)
  for _ in 0..10 {
    name = draw_from(edit rng, ["Signature", "Q4's", "1.5", "½", "не", "カナ", "e\u{301}"])
    (underscore, size) = (draw_from(edit rng, underscores), rng.between(40, 99))
    before = underscore.repeat(if rng.chance(0.5) { rng.below(size) } else { 0 })
    sides: [Text] = [before, underscore.repeat(size)]
    first = rng.below(2)
    text = "{sides[first]}{name}{sides[1 - first]}"
    word = Span { start: sides[first].size, end: sides[first].size + name.size }
    matches = [Match { term: 0, start: word.start, end: word.end }]
    limit = name.size + rng.below(40)
    for passages in [pick(text, matches, limit), preview(text, matches, limit)] {
      expect passages.flat_map(passage => passage.highlights).map(each => each.span) == [word]
    }
  }
}
