import unicode

// Puts a bar at each boundary inside the text.
fn divided(text: Str) -> Text {
  var output = ""
  for (at, char) in unicode.char_indices(text) {
    if at > 0 and is_boundary(text, at) { output.add("|") }
    output.push_char(char)
  }

  output
}

test "spaces and punctuation separate words" {
  expect divided("Net-30, (see max_fee).") == "Net-30|,| |(|see| |max_fee|)|."
  expect divided("a\r\nb\u{200b}c") == "a|\r\n|b|\u{200b}|c"
}

test "an apostrophe joins letters, and a point or a comma joins digits" {
  expect divided("don't l’été 'no'") == "don't| |l’été| |'|no|'"
  expect divided("__init__'s") == "__init__'s"
  expect divided("$1,000.50, 2. a.b") == "$|1,000.50|,| |2|.| |a|.|b"
}

test "a hyphenated word, a time and a signed number are each one word" {
  word = each("Net-30", "2027-01-06", "12:30", "1'000", "1990's", "-5", "\u{2212}5", "-$5")
  expect divided(word) == word
}

test "a number keeps its leading point, its slashes, and its fractions and powers" {
  expected = each("$|.50", "(|.5|)", "7/1/2027", "m²", "-½")
  expect divided(expected.replace("|", "")) == expected
}

test "a point after a letter or a point opens no number, and a slash joins no letters" {
  expected = each("Fig|.|5", "so|.|.|.|5", "and|/|or", "e\u{301}|.|5", "ม|.|5", "カ|.|5", "1|/|a")
  expect divided(expected.replace("|", "")) == expected
}

test "any form of hyphen or apostrophe joins letters, digits and underscores" {
  mark = each("-", "\u{2010}", "\u{2011}", "'", "‘", "’", "＇")
  word = "{each("a", "1", "_")}{mark}{each("a", "1", "_")}"
  expect divided(word) == word
}

test "other dashes, and hyphens without such neighbors, stand alone" {
  expected = each("a|-|-|b", "pre|-", "-|a", "1|–|2", "a|—|b", "5|\u{2212}|3", "東|-|京", "カ|-|カ")
  expect divided(expected.replace("|", "")) == expected
}

test "a minus sign only joins a number that it opens" {
  expected =
    each("(|-5|)", "[|-€5|]", "a|\t|-5", "-| |5", "$|5|-|$|9", "5|%|-|9|%", "-|$|$|5", "-|$")
  expect divided(expected.replace("|", "")) == expected
}

test "an accent or an invisible mark doesn't keep a hyphen, a colon or a minus from joining" {
  word = each("a-\u{2060}b", "a'\u{301}b", "1:\u{200e}2", "-\u{200e}$\u{200e}5")
  expect divided(word) == word
  expect divided("\u{feff}-5 \u{200e}-5") == "\u{feff}|-5| \u{200e}|-5"
}

test "accents and soft hyphens stay in their words" {
  expect divided("Jose\u{301}'s co\u{ad}op") == "Jose\u{301}'s| |co\u{ad}op"
  expect divided("Привет नमस्ते 한국어") == "Привет| |नमस्ते| |한국어"
}

test "a script without spaces has a boundary at each character" {
  expect divided("東京のコーヒー") == "東|京|の|コーヒー"
  expect divided("น้ำดี") == "น้ำ|ดี"
}

test "that's so for Han, Hiragana, Thai, Lao, Khmer and Myanmar, even beside a Latin letter" {
  (first, second) = each(("東", "京"), ("す", "し"), ("ก", "ข"), ("ກ", "ຂ"), ("ក", "ខ"), ("က", "ခ"))
  expect divided("a{first}{second}a") == "a|{first}|{second}|a"
}

test "the digits of any script make up numbers and words, as ASCII ones do" {
  digit = each("0", "9", "٣", "३", "๓", "３")
  number = "{digit},{digit}{digit}.{digit}"
  expect divided("{number}. a{digit}b") == "{number}|.| |a{digit}b"
}

test "a link only joins its own kind, and only with one on each side" {
  expect divided("a:b a:1 1:a") == "a|:|b| |a|:|1| |1|:|a"
  expect divided("a,b a.1 1.a") == "a|,|b| |a|.|1| |1|.|a"
  expect divided("a''b 1..2") == "a|'|'|b| |1|.|.|2"
  expect divided("'a .1 a'") == "'|a| |.1| |a|'"
}

test "a quote, a wide comma or a narrow space only links where a language spells with it" {
  expect divided("a\"b \"אב\"") == "a|\"|b| |\"|אב|\""
  expect divided("1，2 １，２") == "1|，|2| |１，２"
  expect divided("9\u{202f}AM a\u{202f}b") == "9|\u{202f}|AM| |a|\u{202f}|b"
}

test "a word is long from 41 characters on, however many bytes they take" {
  (first, second) = ("é".repeat(20), "b".repeat(19))
  expect divided("{first}-{second}") == "{first}-{second}"
  expect divided("{first}-{second}b") == "{first}|-|{second}b"
  expect divided("{first}-{second}\u{301}") == "{first}|-|{second}\u{301}"
}

test "in a long word, the hyphens and separators stand alone, and the other marks still join" {
  twos = "2".repeat(40)
  expect divided("-1.5,{twos}") == "-1.5|,|{twos}"
  expect divided("-$1'0:3\u{2011}{twos}") == "-$1'0|:|3|\u{2011}|{twos}"
  expect divided(".5/1\u{2044}2\u{a0}{twos}") == ".5|/|1|\u{2044}|2|\u{a0}|{twos}"
  expect divided("1,1\u{600},{twos}") == "1|,|1\u{600},|{twos}"
}

test "in a long word, each underscore stands alone, even beside an apostrophe" {
  twos = "2".repeat(40)
  expect divided("a__b'_\u{301}{twos}") == "a|_|_|b'|_\u{301}|{twos}"
}

test "a mark of any kind belongs to its letter, and the word goes on after it" {
  mark = each("\u{301}", "\u{93e}", "\u{20dd}", "\u{2060}", "\u{ff9e}", "\u{ff9f}", "🏻", "🏿")
  expect divided("a{mark}b {mark}c") == "a{mark}b| {mark}|c"
}

test "spaces, punctuation and symbols outside ASCII end a word too" {
  char = each("\u{a0}", "\u{3000}", "—", "“", "。", "€", "™")
  expect divided("a{char}b") == "a|{char}|b"
}

test "of all ASCII, only letters, digits, underscores, CR LF, -5 and .5 stay together" {
  in_words = "abcdefghijklmnopqrstuvwxyzABCDEFGHIJKLMNOPQRSTUVWXYZ0123456789_"
  for first in 0..128 {
    for second in 0..128 {
      pair = "{Char(u8(first))}{Char(u8(second))}"
      is_number = pair[0] is '-' | '.' and pair[1].is_digit()
      is_joined = pair == "\r\n" or is_number or pair.bytes.all(byte => in_words.bytes.has(byte))
      expect is_boundary(pair, 1) != is_joined
    }
  }
}

test "a sign that prefixes a number stays with it, even at the start of the text" {
  expect divided("\u{600}1 \u{600}2") == "\u{600}1| \u{600}2"
}

test "emoji stay whole" {
  expect divided("👩🏽\u{200d}🚀👍🏽🇫🇷🇯🇵!") == "👩🏽\u{200d}🚀|👍🏽|🇫🇷🇯🇵|!"
  expect divided("🇿🇦🇿🇦a") == "🇿🇦🇿🇦|a"
}

test "both ends are boundaries, and nothing outside the text or inside a character is" (
  text: Text,
) {
  expect is_boundary(text, 0) and is_boundary(text, text.size)
  for at in -1..=text.size + 1 {
    if not text.is_boundary(at) { expect not is_boundary(text, at) }
  }
}

// There's a character for each of Unicode's rules about graphemes.
const awkward: Str = "a1'\r\n\u{301}\u{200c}\u{200d}\u{fe0f}\u{600}\u{1100}\u{1161}\u{11a8}क\u{94d}\u{e33}\u{ff9e}👩🏽🇫ក\u{17d2}"

test "no run of four awkward characters has a boundary inside a grapheme" {
  chars = awkward.char_list()
  for number in 0..chars.size.pow(4) {
    var text = ""
    for place in 0..4 {
      text.push_char(chars[number / chars.size.pow(place) % chars.size])
    }

    for (at, _) in unicode.char_indices(text) {
      if is_boundary(text, at) { expect text[unicode.grapheme_start(text, at)..at] == "" }
    }
  }
}
