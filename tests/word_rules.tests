// Compares the default boundary test with Unicode's own rules, for every character.
import excerpts { is_word_boundary }
import unicode
import extra/ucd/breaks

fn assigned_chars() -> List<Char> {
  var chars = List<Char>()
  for code in 0..=0x10ffff {
    char = Char.of(u32(code)) else continue
    if unicode.category(char) is not :unassigned | :private_use { chars.push(char) }
  }

  chars
}

fn is_one_word(text: Str) -> Bool {
  not unicode.char_indices(text).any(((at, _)) => at > 0 and is_word_boundary(text, at))
}

fn is_one_unicode_word(text: Str) -> Bool { breaks.split_word_bounds(text).count() == 1 }

// Unicode keeps a word whole across these. They often stand between two words or numbers, so here
// they end one, as any symbol or Chinese character does.
const between_words: Str = ".․﹒．:︓﹕：՟֊\u{202f}"
const between_numbers: Str = "'‘’＇;\u{37e}﹔；։֊\u{60c}\u{60d}\u{7f8}"

test "no other character splits a word or a number that Unicode keeps whole" {
  (neighbor, separators) = each(
    ("a", "{between_words}"),
    ("א", "{between_words}"),
    ("1", "{between_numbers}，﹐"),
    ("１", "{between_numbers}"),
  )

  splitters = assigned_chars().filter(char => {
    text = "{neighbor}{char}{neighbor}"
    is_one_unicode_word(text)
      and not is_one_word(text)
      and not separators.contains("{char}")
      and unicode.category(char) is not :math_symbol | :modifier_symbol | :other_symbol
        | :other_number
      and unicode.script(char) != :han
  })

  expect splitters == []
}
