// Draws words that are made of several parts, and checks what a search shows of them.
import excerpts { Match, Span, pick }
import random
import unicode

// Some of these have marks of their own, and some have more bytes than characters.
const numbers: List<Text> = ["7", "11", "2027", "1.5", "1\u{202f}500", "١\u{66c}٠٠٠", "５，５"]

fn draw_from(edit rng: random.Rng, choices: [Text]) -> Text { choices[rng.below(choices.size)] }

// Returns the parts, with the mark that's between each two.
fn draw_pieces(edit rng: random.Rng) -> List<Text> {
  var pieces: List<Text> = [draw_from(edit rng, numbers)]
  for _ in 0..rng.below(16) {
    pieces.push(",")
    pieces.push(draw_from(edit rng, numbers))
  }

  pieces
}

// `words` are the places of the whole compound if it has up to 40 characters, or else of each
// piece.
data Case { text: Text, words: List<Span> }

fn draw_case(edit rng: random.Rng) -> Case {
  pieces = draw_pieces(edit rng)
  whole = pieces.join("")
  var text = draw_from(edit rng, ["", "see ", "see\n", "f(", "é["]), words = List<Span>()
  for word in if whole.char_count() <= 40 { List.filled(1, whole) } else { pieces } {
    words.push(Span { start: text.size, end: text.size + word.size })
    text.add(word)
  }

  text.add(draw_from(edit rng, ["", " now", ", 5", ".", ")", "--a", "東"]))
  Case { text, words }
}

test "a match is widened to a compound of up to 40 characters, or to its part of a longer one" (
  seed: u32,
) {
  var rng = random.new(seed)
  for _ in 0..10 {
    Case { text, words } = draw_case(edit rng)
    for word in words {
      for (offset, char) in unicode.char_indices(word.of(text)) {
        start = word.start + offset
        matches = [Match { term: 0, start, end: start + char.utf8_size() }]
        highlights = pick(text, matches, word.size()).flat_map(passage => passage.highlights)
        expect highlights.map(each => each.span) == [word]
      }
    }
  }
}
