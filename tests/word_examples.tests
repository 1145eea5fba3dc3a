// Examples of what `pick` and `preview` show with the default words.
import excerpts { Match, Span, pick, preview }
import ./helpers { search, shown, texts_of }

test "a word or a number isn't cut at a mark that its language spells it with" {
  (word, part) = each(
    ("il·legal", "legal"),
    ("ג\u{5f3}ינס", "ינס"),
    ("בע\u{5f4}מ", "בע"),
    ("בע\"מ", "בע"),
    ("ինչո՞ւ", "ինչ"),
    ("١\u{66c}٠٠٠", "٠٠٠"),
    ("１，５００．２５", "５００"),
    ("1\u{202f}500", "500"),
    ("ᠮᠣᠩᠭᠣᠯ\u{202f}ᠤᠨ", "ᠤᠨ"),
  )

  text = "a {word} b"
  expect texts_of(text, pick(text, search(text, part), 80)) == [word]
}

test "a match in text without spaces isn't widened to its neighbors, and so lost" {
  (text, query) = each(
    ("新しいiPhoneアプリケーションを買った", "iPhone"),
    ("Windows10アップデート", "アップデート"),
    ("ꆈꌠꁱꂷꀉꂿꄯꒉꌋꆀꑌꐥꌠꃅꄷ", "ꄯ"),
    ("ꦲꦤꦕꦫꦏꦢꦠꦱꦮꦭ", "ꦏ"),
    ("ᨠᨡᨢᨣᨤᨥᨦᨧᨨᨩ", "ᨣ"),
  )

  expect texts_of(text, pick(text, search(text, query), 20)) == [query]
}

// Gives each range a term of its own, and shows what `pick` returns.
fn picked(text: Str, ranges: [(Int, Int)], limit: Size, context: Size = 0) -> List<Text> {
  matches = ranges.map(((start, end)) => Match { term: "{start}", start, end })
  shown(text, pick(text, matches, limit, context: context))
}

const deposit: Str = "The non-refundable deposit is due."

test "a match isn't shown without the rest of its hyphenated word" {
  expect picked(deposit, [(8, 18), (19, 26)], each(22, 40)) == ["4..26 [non-refundable] [deposit]"]
  expect picked(deposit, [(8, 18), (19, 26)], 21) == ["19..26 [deposit]"]
}

test "context takes all of a hyphenated word, a signed number or a time, or none of it" {
  expect picked(deposit, [(19, 26)], 40, context: 14) == ["19..34 [deposit] is due."]
  expect picked(deposit, [(19, 26)], 40, context: 15) == ["4..34 non-refundable [deposit] is due."]

  balance = "Balance: -$500 overdue"
  expect picked(balance, [(15, 22)], 40, context: 5) == ["15..22 [overdue]"]
  expect picked(balance, [(15, 22)], 40, context: 6) == ["9..22 -$500 [overdue]"]

  expect picked("12:30 today", [(6, 11)], 40, context: 4) == ["6..11 [today]"]
  expect picked("1'000 francs", [(6, 12)], 40, context: 4) == ["6..12 [francs]"]
}

test "a match in a web address isn't widened to all of it, and so lost" {
  text = "see how-to-chase-an-overdue-invoice-and-keep-the-customer"
  expect picked(text, [(28, 35)], 20) == ["28..35 [invoice]"]
}

test "a match in a long list isn't widened to the whole list, and so lost" {
  text = "ids 1,2,3,4,5,6,7,8,9,10,11,12,13,14,15,16,17,18"
  expect picked(text, [(25, 27)], 20) == ["25..27 [11]"]
}

test "a passage doesn't show part of a number, which would be a different number" {
  (text, query, limit, expected) = each(
    ("Take .5 mg daily", "daily", 10, "8..16 mg [daily]"),
    ("Take 1/2 tablet daily", "daily", 14, "9..21 tablet [daily]"),
    ("Take 1½ tablets", "Take", 7, "0..4 [Take]"),
    ("Dose is 10⁶ units", "Dose", 12, "0..7 [Dose] is"),
    ("Solde 1\u{a0}000\u{a0}000 €", "Solde", 12, "0..5 [Solde]"),
    ("Pay 1,\u{2060}000 now", "Pay", 5, "0..3 [Pay]"),
    ("Pay 1.\u{200e}50 now", "Pay", 5, "0..3 [Pay]"),
  )

  matches = search(text, query)
  expect shown(text, preview(text, matches, limit)) == [expected]
  expect shown(text, pick(text, matches, limit, context: limit)) == [expected]
}

test "a line of underscores doesn't lose the match before it" {
  text = "Signature" + "_".repeat(60)
  (matches, word) = (search(text, "Signature"), Span { start: 0, end: 9 })
  passages = preview(text, matches, 64)
  expect shown(text, passages) == ["0..64 [Signature]" + "_".repeat(55)]
  expect passages[0].core == word
  expect pick(text, matches, 64).map(passage => passage.span) == [word]
}

test "underscores are still part of a word of 40 characters" {
  text = "Signature" + "_".repeat(31)
  expect shown(text, preview(text, search(text, "Signature"), 64)) == ["0..40 [{text}]"]
}

test "a line of underscores doesn't empty the opening" {
  text = "_".repeat(80) + "\nHi Ann, thanks"
  expect shown(text, preview(text, List<Match<Text>>(), 64, context: 0))
    == ["0..64 " + "_".repeat(64)]
}

// README.md names these among the limits of the default words.
test "a passage can cut an address, lose a minus after a quote, or part a mixed number" {
  (text, query, limit, expected) = each(
    ("Sign in at bank.example.evil.test now", "Sign", 23, "0..23 [Sign] in at bank.example"),
    ("It says \"-500 overdue\"", "overdue", 12, "10..22 500 [overdue]\""),
    ("Take 1 1/2 tablets", "Take", 7, "0..6 [Take] 1"),
  )

  expect shown(text, preview(text, search(text, query), limit)) == [expected]
}
