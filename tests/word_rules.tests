// Compares the default boundary test with Unicode's own rules, for every character.
import excerpts { is_word_boundary }
import unicode
import extra/ucd/breaks

fn assigned_chars() -> List<Char> {
  var chars = List<Char>()
  for code in 0..=0x10ffff {
    char = Char.of(u32(code)) else continue
    if unicode.category(char) is not :unassigned | :private_use { chars.push(char) }
  }

  chars
}

fn is_one_word(text: Str) -> Bool {
  not unicode.char_indices(text).any(((at, _)) => at > 0 and is_word_boundary(text, at))
}

fn is_one_unicode_word(text: Str) -> Bool { breaks.split_word_bounds(text).count() == 1 }

// Unicode keeps a word whole across these. They often stand between two words or numbers, so here
// they end one, as does any symbol, or any letter of a script without spaces.
const between_words: Str = ".․﹒．:︓﹕：՟֊\u{202f}"
const between_numbers: Str = "'‘’＇;\u{37e}﹔；։֊\u{60c}\u{60d}\u{7f8}"

test "no other character splits a word or a number that Unicode keeps whole" {
  (neighbor, separators) = each(
    ("a", "{between_words}"),
    ("א", "{between_words}"),
    ("カ", "゠\u{202f}"),
    ("1", "{between_numbers}，﹐"),
    ("１", "{between_numbers}"),
  )

  splitters = assigned_chars().filter(char => {
    text = "{neighbor}{char}{neighbor}"
    is_one_unicode_word(text)
      and not is_one_word(text)
      and not separators.contains("{char}")
      and unicode.category(char) is not :math_symbol | :modifier_symbol | :other_symbol
        | :other_number
      and unicode.script(char) is not :han | :tangut | :nushu | :yi | :javanese | :balinese | :batak
        | :kawi
  })

  expect splitters == []
}

// The scripts with a letter that `is_wrong` picks out.
fn scripts_where(is_wrong: fn(Char) -> Bool) -> List<unicode.Script> {
  letters = assigned_chars().filter(char => unicode.is_letter(char) and is_wrong(char))
  Set.of(letters.map(char => unicode.script(char))).keys()
}

test "no letter joins a neighbor that Unicode parts it from" {
  neighbor = each("a", "1", "カ", "itself")
  joined = scripts_where(char => {
    text = if neighbor == "itself" { "{char}{char}" } else { "{neighbor}{char}" }
    is_one_word(text) and not is_one_unicode_word(text) and unicode.grapheme_count(text) > 1
  })

  expect joined == []
}

// Unicode lets a line end between any two letters of a script without spaces. It allows that in
// these too, whose words are kept whole, since spaces or a change of script often do mark them.
const kept_whole: List<unicode.Script> = [
  :common,
  :latin,
  :hangul,
  :katakana,
  :bopomofo,
  :cham,
  :brahmi,
  :grantha,
  :tulu_tigalari,
  :dives_akuru,
  :makasar,
  :gurung_khema,
]

test "in every other script where a line can end anywhere, so can a word" {
  joined = scripts_where(char => {
    text = "{char}{char}"
    is_one_word(text)
      and breaks.line_segments(text).count() > 1
      and unicode.grapheme_count(text) > 1
  })

  expect joined.filter(script => not kept_whole.has(script)) == []
}
