// Tries the default boundary test on every character.
import excerpts { is_word_boundary }
import unicode

fn assigned_chars() -> List<Char> {
  var chars = List<Char>()
  for code in 0..=0x10ffff {
    char = Char.of(u32(code)) else continue
    if unicode.category(char) is not :unassigned | :private_use { chars.push(char) }
  }

  chars
}

fn is_one_word(text: Str) -> Bool {
  not unicode.char_indices(text).any(((at, _)) => at > 0 and is_word_boundary(text, at))
}

// Numerals such as Ⅷ count as letters.
fn is_letter(char: Char) -> Bool {
  unicode.is_letter(char) or unicode.category(char) == :letter_number
}

// Fractions, powers and circled numbers count as digits.
fn is_digit(char: Char) -> Bool { unicode.category(char) is :decimal_number | :other_number }

// Whether it's an accent, a skin tone or an invisible mark, which belong to what's before them.
fn is_attached(char: Char) -> Bool {
  match unicode.category(char) {
    :nonspacing_mark | :spacing_mark | :enclosing_mark => true
    :format => char != '\u{200b}'
    else => char is '🏻'..='🏿' | '\u{ff9e}' | '\u{ff9f}'
  }
}

// Armenian, Hebrew and Arabic spell with the marks in the second list.
const underscores: Str = "_‿⁀⁔︳︴﹍﹎﹏＿"
const like_letters: Str = "\u{55a}\u{55b}\u{55c}\u{55e}\u{5f3}\u{66b}"
const between_either: Str = "-\u{2010}\u{2011}'‘’＇"
const between_letters: Str = "{between_either}\u{b7}\u{387}\u{2027}\u{5f4}"
const between_digits: Str = "{between_either}:.,/\u{2044}\u{a0}\u{2024}﹒．\u{66c}\u{202f}"

test "just these marks, spaces and symbols join their neighbors, with or without an accent" {
  (neighbor, links) = each(
    ("a", "{like_letters}{between_letters}"),
    ("א", "{like_letters}{between_letters}\""),
    ("1", "{like_letters}{between_digits}"),
    ("１", "{like_letters}{between_digits}，﹐"),
    ("カ", ""),
  )

  accent = each("", "\u{301}", "\u{2060}")
  joined = assigned_chars().filter(char => {
    not (is_letter(char) or is_digit(char) or is_attached(char))
      and is_one_word("{neighbor}{char}{accent}{neighbor}")
  })

  expect joined == "{underscores}{links}".char_list().sorted()
}

// The characters that `is_picked` picks out, of those that aren't attached to another.
fn bases_where(is_picked: fn(Char) -> Bool) -> List<Char> {
  assigned_chars().filter(char => not is_attached(char) and is_picked(char))
}

test "a minus joins a number just after white space or a bracket, and across a currency sign" {
  openers = bases_where(char => char.is_space() or char is '(' | '[')
  expect bases_where(char => {
    is_word_boundary("{char}-5", char.utf8_size())
      and not is_word_boundary("{char}-5", char.utf8_size() + 1)
  }) == openers

  expect bases_where(char => is_one_word("{char}$5") and unicode.grapheme_count("{char}$") == 2)
    == ['-', '\u{2212}']
  expect bases_where(char => is_one_word("-{char}5")) == bases_where(char => {
    unicode.category(char) == :currency_symbol or is_digit(char) or char == '\u{66b}'
  })
}

test "a point joins the digit after it, unless it follows a letter of any script or a point" {
  expect bases_where(char => is_word_boundary("{char}.5", char.utf8_size() + 1))
    == bases_where(char => {
      is_letter(char) or char == '.' or (like_letters.contains("{char}") and char != '\u{66b}')
    })
}

test "no accent or invisible mark splits a word, and only Katakana ends at a digit" {
  neighbor = each("a", "א", "1", "１", "カ")
  wrong = assigned_chars().filter(char => {
    text = "{neighbor}{char}{neighbor}"
    if is_digit(char) { return is_one_word(text) == (neighbor == "カ") }
    is_attached(char) and not is_one_word(text)
  })

  expect wrong == []
}

// There's a letter here from each script without spaces: Han, Hiragana, Yi, Tangut, Nushu, Khitan,
// Thai, Lao, Khmer, Myanmar, Tai Le, New Tai Lue, Tai Tham, Tai Viet, Ahom, Javanese, Balinese,
// Batak and Kawi.
const without_spaces: Str = "東すꀀ𗀀𛅰𘬀กກកကᥐᦀᨠꪀ𑜀ꦄᬅᯀ𑼄"

// Unicode gives no script to the long vowels and repeat marks of Katakana.
fn is_katakana(char: Char) -> Bool {
  unicode.script(char) == :katakana or char is 'ー' | 'ｰ' | '〱'..='〵'
}

test "a letter joins its neighbors, unless its script has no spaces or just one is Katakana" {
  neighbor = each("a", "א", "1", "１", "カ", "itself")
  scripts = without_spaces.char_list().map(char => unicode.script(char))
  wrong = assigned_chars().filter(char => {
    if not is_letter(char) or is_attached(char) { return false }
    stands_alone = scripts.has(unicode.script(char)) or char == '〆'
    is_alike = neighbor == "itself" or is_katakana(char) == (neighbor == "カ")
    other = if neighbor == "itself" { "{char}" } else { "{neighbor}" }
    ["{other}{char}", "{char}{other}"].any(pair => {
      is_one_word(pair) != (unicode.grapheme_count(pair) == 1 or (is_alike and not stands_alone))
    })
  })

  expect wrong == []
}
