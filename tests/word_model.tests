// Compares the default boundary test with a model that divides a whole text at once.
import excerpts { is_word_boundary }
import random

// A character, and any accents or invisible marks that are on it.
data Unit { base: Char, accents: Text }

const letters: Str = "aé"
const underscores: Str = "_＿"
const digits: Str = "1٣½⁶"
const word_chars: Str = letters + underscores + digits
const separators: Str = ":,/\u{2044}\u{a0}"
const hyphens: Str = "-\u{2010}\u{2011}"
const apostrophes: Str = "'‘’＇"
const minus_signs: Str = "-\u{2212}"
const currencies: Str = "$€"
const before_signs: Str = " \n\u{a0}(["
const others: Str = "カ東.–—%)\{"

fn is_in(units: [Unit], i: Int, chars: Str) -> Bool {
  units.get(i) is some(unit) and chars.contains("{unit.base}")
}

fn is_between(units: [Unit], i: Int, chars: Str) -> Bool {
  is_in(units, i - 1, chars) and is_in(units, i + 1, chars)
}

fn is_link(units: [Unit], i: Int) -> Bool {
  (is_in(units, i, hyphens + apostrophes) and is_between(units, i, word_chars))
    or (is_in(units, i, "{separators}.") and is_between(units, i, digits))
}

fn is_decimal_point(units: [Unit], i: Int) -> Bool {
  is_in(units, i, ".") and is_in(units, i + 1, digits) and not is_in(units, i - 1, "{letters}カ東.")
}

fn is_sign(units: [Unit], i: Int) -> Bool {
  digit_at = if is_in(units, i + 1, currencies) { i + 2 } else { i + 1 }
  is_in(units, i, minus_signs)
    and (i == 0 or is_in(units, i - 1, before_signs))
    and is_in(units, digit_at, digits)
}

// Whether unit i would be in one word with the unit before it, if words could be of any length.
fn is_joined(units: [Unit], i: Int) -> Bool {
  [word_chars, "カ{underscores}"].any(
    chars => is_in(units, i - 1, chars) and is_in(units, i, chars)
  )
    or is_link(units, i - 1)
    or is_link(units, i)
    or is_decimal_point(units, i - 1)
    or is_sign(units, i - 1)
    or (is_sign(units, i - 2) and is_in(units, i - 1, currencies))
}

fn spelled(units: [Unit]) -> Text { units.map(unit => "{unit.base}{unit.accents}").join("") }

fn model_boundaries(units: [Unit]) -> List<Size> {
  ends = List.filled_by(units.size + 1, i => i).filter(i => not is_joined(units, i))
  var cuts = Set.of(ends)
  for word in 1..ends.size {
    (start, end) = (ends[word - 1], ends[word])
    if spelled(units[start..end]).char_count() <= 40 { continue }
    for i in start..end {
      if is_in(units, i, hyphens + separators + underscores) and not is_sign(units, i) {
        cuts.extend([i, i + 1])
      }
    }
  }

  cuts.keys().sorted().map(i => spelled(units[..i]).size)
}

fn draw_unit(edit rng: random.Rng, chars: Str) -> Unit {
  accents = if rng.chance(0.9) { "" } else { ["\u{301}", "\u{2060}\u{301}"][rng.below(2)] }
  Unit { base: chars.char_list()[rng.below(chars.char_count())], accents }
}

// Stretches of anything at all take turns with long runs of what mostly joins.
fn draw_units(edit rng: random.Rng) -> List<Unit> {
  marks = "{hyphens}{apostrophes}{separators}:..,"
  spelling = letters + underscores
  kinds: List<Str> = [spelling, digits, marks, minus_signs, currencies, before_signs, others]
  var units = List<Unit>()
  for _ in 0..3 {
    for _ in 0..rng.below(20) {
      units.push(draw_unit(edit rng, kinds[rng.below(kinds.size)]))
    }

    for _ in 0..rng.below(24) {
      units.push(draw_unit(edit rng, if rng.chance(0.1) { spelling } else { digits }))
      if rng.chance(0.7) { units.push(draw_unit(edit rng, marks)) }
    }
  }

  units
}

fn expect_agreement(units: [Unit]) {
  text = spelled(units)
  boundaries = List.filled_by(text.size + 1, at => at).filter(at => is_word_boundary(text, at))
  expect (text, boundaries) == (text, model_boundaries(units))
}

test "drawn text divides as the model says" (seed: u32) {
  var rng = random.new(seed)
  for _ in 0..10 { expect_agreement(draw_units(edit rng)) }
}

test "so does every run of four characters, of each kind" {
  chars = "a_1-\u{2010}\u{2212}':,./$ (%カ".char_list()
  for number in 0..chars.size.pow(4) {
    expect_agreement(List.filled_by(4, place => {
      Unit { base: chars[number / chars.size.pow(place) % chars.size], accents: "" }
    }))
  }
}
