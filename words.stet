// The test for word boundaries that's used unless the caller brings one.
import unicode

// What a character does in a word. An `attached` one, such as an accent, belongs to the character
// before it. A `connector` is an underscore.
type Role = letter | digit | katakana | connector | attached | flag_half | other

// How two characters are tied together. A `loose` tie gives way in a word that's too long.
type Tie = apart | loose | firm

// A word of more characters than this is likely to be a list, a web address or a line to sign on.
// If it stayed whole, a match in it would be widened past the caller's limit, and lost.
const longest_compound = 40

// Returns whether a passage may start or end at byte `at`.
pub fn is_boundary(text: Str, at: Int) -> Bool {
  claim never panics
  claim terminates

  if not text.is_boundary(at) { return false }

  // A loose tie may still be inside a grapheme, as it is after an Arabic prefix such as U+0600.
  match tie_at(text, at) {
    :apart => true
    :loose => is_in_long_word(text, at) and starts_grapheme(text, at)
    :firm => false
  }
}

// Returns how the character at `at` is tied to the one before it. The links, the leading point and
// the minus sign are the marks of README.md's table, and are defined below in the table's order.
fn tie_at(text: Str, at: Size) -> Tie {
  require text.is_boundary(at)

  (next, next_size) = text.bytes.decode_char(at) else return :apart
  if at == 0 { return :apart }

  // Returning before the search backward keeps a long run of accents from taking quadratic time.
  (next_role, next_end) = (role(next), at + next_size)
  if next_role == :attached { return :firm }
  (previous, previous_at) = base_before(text, at) else return grapheme_tie(text[..next_end], at)

  previous_role = role(previous)
  if is_same_word(previous_role, next_role)
      or is_link(text, previous, previous_at, at)
      or is_link(text, next, at, next_end) {
    is_loose = gives_way(previous, previous_role) or gives_way(next, next_role)
    return if is_loose { :loose } else { :firm }
  }

  if is_leading_point(text, previous, previous_at, next_role)
      or is_minus_sign(text, previous, previous_at, at)
      or is_currency_after_minus(text, previous, previous_at) {
    return :firm
  }

  // It's given just the two neighbors, or else it would read back through a whole run of emoji.
  grapheme_tie(text[previous_at..next_end], at - previous_at)
}

// This keeps CR LF and joined emoji whole.
fn grapheme_tie(text: Str, at: Int) -> Tie {
  if starts_grapheme(text, at) { :apart } else { :firm }
}

// Whether this character stands alone in a word that's too long.
fn gives_way(char: Char, its_role: Role) -> Bool {
  its_role == :connector or is_hyphen(char) or is_separator(char)
}

// Whether the word around `at` would be too long if all its ties held. It stops counting as soon as
// it knows, or else a long list would take quadratic time.
fn is_in_long_word(text: Str, at: Size) -> Bool {
  require text.is_boundary(at)

  var before = text[..at], after = text[at..], count = 0
  while count <= longest_compound and before.next_back() is not none {
    // The package's own proof finds this invariant, but an importer's doesn't.
    invariant before.size <= text.size and before == text[..before.size]

    count += 1
    if tie_at(text, before.size) == :apart { break }
  }

  while count <= longest_compound and after.next_char() is not none {
    // An importer needs this one too.
    invariant after.size <= text.size and after == text[text.size - after.size..]

    count += 1
    if tie_at(text, text.size - after.size) == :apart { break }
  }

  count > longest_compound
}

fn starts_grapheme(text: Str, at: Int) -> Bool { unicode.grapheme_start(text, at) == at }

// Japanese has no spaces, so a word in Katakana ends where the Katakana does. A run of flags counts
// as one word, because only counting from its start could tell them apart.
table is_same_word(previous: Role, next: Role) -> Bool {
  :letter or :digit or :connector | :letter or :digit or :connector => true
  :katakana or :connector         | :katakana or :connector         => true
  :flag_half                      | :flag_half                      => true
  _                               | _                               => false
}

// Whether the character at start..end joins its neighbors, as in "don't", "Net-30" and "1,000".
fn is_link(text: Str, char: Char, start: Size, end: Size) -> Bool {
  (next, _) = base_after(text, end) else return false
  can_link(char, next)
    and base_before(text, start) is some((previous, _))
    and can_link(char, previous)
}

// Whether this mark is part of a word when it has such a neighbor on each side.
fn can_link(mark: Char, neighbor: Char) -> Bool {
  if is_word_link(mark) { return role(neighbor) is :letter | :digit | :connector }
  if is_number_link(mark) { return role(neighbor) == :digit }
  is_link_in_other_language(mark, neighbor)
}

fn is_word_link(mark: Char) -> Bool { is_hyphen(mark) or is_apostrophe(mark) }

fn is_number_link(mark: Char) -> Bool { mark == '.' or is_separator(mark) }

fn is_link_in_other_language(mark: Char, neighbor: Char) -> Bool {
  match mark {
    // These are other forms of the point, and the Arabic mark that groups digits.
    '\u{2024}' | '﹒' | '．' | '\u{66c}' => role(neighbor) == :digit

    // These are raised dots, as in the Catalan "il·legal".
    '\u{b7}' | '\u{387}' | '\u{2027}' => role(neighbor) == :letter

    // Hebrew has a mark for abbreviations, which is usually typed as a quote.
    '\u{5f4}' => role(neighbor) == :letter
    '"' => role(neighbor) == :letter and unicode.script(neighbor) == :hebrew

    // Between narrow digits, a wide comma separates two numbers.
    '，' | '﹐' => neighbor is '０'..='９'

    // A narrow space groups digits in French, and comes before a suffix in Mongolian.
    '\u{202f}' => role(neighbor) == :digit or unicode.script(neighbor) == :mongolian
    else => false
  }
}

// Whether the character at `start` is the point in "$.50", unlike those in "Fig.5" and "so...5".
fn is_leading_point(text: Str, char: Char, start: Size, next_role: Role) -> Bool {
  if char != '.' or next_role != :digit { return false }
  (previous, _) = base_before(text, start) else return true
  previous != '.' and not is_letter(previous)
}

// Whether the character at start..end makes a number negative, unlike the dash in "5%-9%".
fn is_minus_sign(text: Str, char: Char, start: Size, end: Size) -> Bool {
  if char is not '-' | '\u{2212}' { return false }
  if base_before(text, start) is some((previous, _)) {
    if not (previous.is_space() or previous is '(' | '[') { return false }
  }

  (next, next_end) = base_after(text, end) else return false
  if not is_currency(next) { return role(next) == :digit }
  base_after(text, next_end) is some((amount, _)) and role(amount) == :digit
}

// Whether the character at `start` is the currency sign in "-$5".
fn is_currency_after_minus(text: Str, char: Char, start: Size) -> Bool {
  is_currency(char)
    and base_before(text, start) is some((previous, previous_at))
    and is_minus_sign(text, previous, previous_at, start)
}

fn is_hyphen(char: Char) -> Bool { char is '-' | '\u{2010}' | '\u{2011}' }

fn is_apostrophe(char: Char) -> Bool { char is '\'' | '‘' | '’' | '＇' }

// These are inside a time, a number or a fraction, but may also part the items of a list.
fn is_separator(char: Char) -> Bool { char is ':' | ',' | '/' | '\u{2044}' | '\u{a0}' }

fn is_currency(char: Char) -> Bool { unicode.category(char) == :currency_symbol }

// Unlike the role, this takes in Katakana and the scripts without spaces.
fn is_letter(char: Char) -> Bool {
  role(char) == :letter or unicode.is_letter(char) or unicode.category(char) == :letter_number
}

// Returns the last character before `at` that isn't attached to another, and where it starts.
fn base_before(text: Str, at: Size) -> (Char, Size)? {
  require text.is_boundary(at)
  claim if result is some((_, start)) { start < at and text.is_boundary(start) }

  var rest = text[..at]
  while rest.next_back() is some(char) {
    if role(char) != :attached { return (char, rest.size) }
  }

  none
}

// Returns the first character from `at` on that isn't attached to another, and where it ends.
fn base_after(text: Str, at: Size) -> (Char, Size)? {
  require text.is_boundary(at)
  claim if result is some((_, end)) { text.is_boundary(end) }

  var rest = text[at..]
  while rest.next_char() is some(char) {
    if role(char) != :attached { return (char, text.size - rest.size) }
  }

  none
}

fn role(char: Char) -> Role {
  match char {
    'a'..='z' | 'A'..='Z' => :letter
    '0'..='9' => :digit
    '_' => :connector
    '\u{0}'..='\u{7f}' => :other
    else => role_outside_ascii(char)
  }
}

fn role_outside_ascii(char: Char) -> Role {
  match char {
    '\u{55a}'..='\u{55c}' | '\u{55e}' => :letter  // Armenian writes these marks inside a word.
    '\u{5f3}' => :letter  // Hebrew does the same with this one.
    '\u{66b}' => :digit  // This is the Arabic decimal point.
    '\u{200b}' => :other  // Unlike other invisible characters, a zero-width space ends a word.
    '\u{1f1e6}'..='\u{1f1ff}' => :flag_half
    '\u{1f3fb}'..='\u{1f3ff}' => :attached  // These are the skin tones of emoji.
    '\u{ff9e}' | '\u{ff9f}' => :attached  // Unicode files these two Japanese marks as letters.
    '\u{30fc}' | '\u{ff70}' | '\u{3031}'..='\u{3035}' => :katakana  // Long vowels and repeats.
    '〆' => :other  // This is written like Han, but Unicode gives it no script.
    else => match unicode.category(char) {
      :nonspacing_mark | :spacing_mark | :enclosing_mark | :format => :attached
      :decimal_number | :other_number => :digit
      :connector_punctuation => :connector
      :letter_number => role_of_letter(unicode.script(char))
      else => if unicode.is_letter(char) { role_of_letter(unicode.script(char)) } else { :other }
    }
  }
}

fn role_of_letter(script: unicode.Script) -> Role {
  match script {
    :katakana => :katakana

    // These scripts put no spaces between words, and finding the words would take a dictionary.
    // Each character stands alone, or else a match would be widened to its whole sentence.
    :han | :hiragana | :yi | :tangut | :nushu | :khitan_small_script => :other
    :thai | :lao | :khmer | :myanmar => :other
    :tai_le | :new_tai_lue | :tai_tham | :tai_viet | :ahom => :other
    :javanese | :balinese | :batak | :kawi => :other
    else => :letter
  }
}
