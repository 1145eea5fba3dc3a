// Examples of `pick`.
import excerpts { BadMatch, Match, Span, pick }
import ./helpers { marked, search, shown, texts_of }

const mail: Str = "The invoice is late. Please pay the invoice by Friday, or a late fee applies."

test "the first passage is the shortest of those with the most terms" {
  matches = search(mail, "invoice late pay")
  expect texts_of(mail, pick(mail, matches, 80)) == ["invoice is late. Please pay"]
  expect texts_of(mail, pick(mail, matches, 27)) == ["invoice is late. Please pay"]
}

test "a tie goes to the earlier passage" {
  passages = pick(mail, search(mail, "invoice late pay"), 26, count: 9)
  expect texts_of(mail, passages) == ["invoice is late", "pay the invoice", "late"]
  expect passages[1].terms == Set.of(["pay", "invoice"])
}

test "a match is widened to its word before it's measured" {
  text = "unpaid or paid"
  expect texts_of(text, pick(text, search(text, "pai"), 6, count: 9)) == ["paid", "unpaid"]
}

test "a match that's too long is left out, and doesn't spoil the others" {
  text = "unpaid or paid"
  expect texts_of(text, pick(text, search(text, "pai"), 5, count: 9)) == ["paid"]
  expect pick(text, search(text, "pai"), 3).is_empty()
}

test "the caller can say what a word is" {
  text = "see a/b.txt, then"
  passages = pick(text, search(text, "txt"), 20, is_boundary: (whole, at) => {
    whole[at] == ' ' or whole[at - 1] == ' '
  })

  expect texts_of(text, passages) == ["a/b.txt,"]
}

test "each match is highlighted as a whole word" {
  passages = pick(mail, search(mail, "voice late pay"), 80)
  expect marked(mail, passages[0]) == "[invoice] is [late]. Please [pay]"
}

test "matches that overlap share a highlight, and those that only touch don't" {
  text = "東京都の地図"
  passage = copy pick(text, search(text, "東京 京都 の 図"), 80)[0]
  expect marked(text, passage) == "[東京都][の]地[図]"
  expect passage.highlights[0].terms == Set.of(["東京", "京都"])
}

test "a match that a passage's edge cuts isn't highlighted or counted" {
  text = "pay the late fee"
  matches = [
    Match<Text> { term: "pay", start: 0, end: 3 },
    Match<Text> { term: "late fee", start: 8, end: 16 },
  ]

  passages = pick(text, matches, 12, context: 12)
  expect shown(text, passages) == ["0..12 [pay] the late"]
  expect passages[0].core == Span { start: 0, end: 3 } and passages[0].terms == Set.of(["pay"])
}

test "a loop meets terms word by word, and not in the order that their matches arrived" {
  text = "unpaid fee"
  query = each("un pa unpaid paid fee", "fee paid unpaid pa un", "paid fee un unpaid pa")
  passage = copy pick(text, search(text, query), 80)[0]
  expect passage.terms.keys() == ["un", "pa", "unpaid", "paid", "fee"]
  expect passage.highlights[0].terms.keys() == ["un", "pa", "unpaid", "paid"]
}

test "terms that matched exactly the same bytes are met in the order that they arrived" {
  terms: List<Int> = each([1, 2, 3], [3, 1, 2])
  passage = copy pick("fee", terms.map(term => Match { term, start: 0, end: 3 }), 80)[0]
  expect passage.terms.keys() == terms and passage.highlights[0].terms.keys() == terms
}

test "going through one's own list with `has` gives a steady order" {
  terms: List<Int> = each([1, 2, 3], [3, 1, 2])
  passage = copy pick("fee", terms.map(term => Match { term, start: 0, end: 3 }), 80)[0]
  expect [4, 3, 2, 1].filter(term => passage.terms.has(term)) == [3, 2, 1]
}

// A long list is sorted in another way than a short one, and that has to keep ties in order too.
test "that's so for thousands of terms as well" {
  text = "fee ".repeat(3)
  matches = List.filled_by(3000, term => {
    Match { term, start: 8 - term % 3 * 4, end: 11 - term % 3 * 4 }
  })

  expected = matches.sorted_by(each => (each.start, each.term)).map(each => each.term)
  expect pick(text, matches, 80)[0].terms.keys() == expected
}

fn with_context(text: Str, query: Str, limit: Size, context: Size) -> List<Text> {
  pick(text, search(text, query), limit, count: 9, context).map(passage => marked(text, passage))
}

test "context is shared between the two sides, and stops at its own size or at the limit" {
  text = "one two six ten red big old"
  expect with_context(text, "ten", 99, 4) == ["six [ten] red"]
  expect with_context(text, "ten", 99, 7) == ["six [ten] red"]
  expect with_context(text, "ten", 19, 99) == ["two six [ten] red big"]
}

test "room that one side can't use goes to the other" {
  text = "one two six ten red big old"
  expect with_context(text, "one", 15, 99) == ["[one] two six ten"]
  expect with_context(text, "old", 15, 99) == ["ten red big [old]"]
}

test "context doesn't open with the end of a sentence, but keeps a decimal point" {
  expect with_context("Stop here.  We pay", "pay", 99, 7) == ["We [pay]"]
  expect with_context("about .5 pay", "pay", 99, 3) == [".5 [pay]"]
}

test "context drops each mark that can close a word, and no other" {
  for mark in [".", ",", ";", ":", "!", "?", ")", "]", "?!)."] {
    expect with_context("Something{mark} We pay", "pay", 99, 9) == ["We [pay]"]
  }

  for mark in ["(", "[", "-", "$", "\""] {
    expect with_context("Something{mark} We pay", "pay", 99, 9) == ["{mark} We [pay]"]
  }
}

test "closing marks are dropped even if a space comes before them" {
  expect with_context("Pourquoi ? On paie", "paie", 99, 9) == ["On [paie]"]
  expect with_context("Something . . . we pay", "pay", 99, 12) == ["we [pay]"]
}

test "marks that open the text closed no word, so they stay" {
  expect with_context("... and we pay", "pay", 99, 99) == ["... and we [pay]"]
  expect with_context(":) pay", "pay", 99, 99) == [":) [pay]"]
}

test "context drops any kind of space at its ends, unless the caller's test forbids that cut" {
  space = each(" ", "\t", "\r\n", "\u{3000}")
  expect with_context("{space}we pay now{space}", "pay", 99, 99) == ["we [pay] now"]

  padded = "{space}a pay b{space}"
  around_pay = pick(padded, search(padded, "pay"), 99, context: 99, is_boundary: (_, at) => {
    at == space.size + 2 or at == space.size + 5
  })

  expect texts_of(padded, around_pay) == [padded]
}

test "the better passage gets the words between two, and a match in its context is highlighted" {
  expect with_context("paying a b c pay", "pay", 13, 99) == ["a b c [pay]", "[paying]"]
  expect with_context("a b a b c", "a", 99, 99) == ["[a] b", "[a] b c"]
  expect pick("a b a", search("a b a", "a"), 9, context: 9)[0].highlights.size == 2
}

test "more passages don't mean more calls of the caller's test, beyond those for their context" {
  text = "ab ".repeat(300)
  matches = search(text, "a")
  var calls = List<Int>()
  for count in [1, 300] {
    var asked = 0
    passages = pick(text, matches, 99, count, is_boundary: (whole, at) => {
      asked += 1
      whole[at] == ' ' or whole[at - 1] == ' '
    })

    expect passages.size == count
    calls.push(asked)
  }

  // Looking for context asks once about each end, and once more about the start.
  expect calls[0] <= 2 * text.size and calls[1] <= calls[0] + 3 * 300
}

type Risk = indemnity | penalty

test "a term can be a variant or a borrowed string" {
  risks = [
    Match { term: Risk.penalty, start: 0, end: 1 },
    Match { term: Risk.indemnity, start: 2, end: 3 },
  ]
  expect pick("p i", risks, 3)[0].terms == Set.of(Risk.all)

  borrowed = "p i".words().map(word => Match { term: word, start: 0, end: 1 })
  expect pick("p i", borrowed, 3)[0].terms.size == 2
}

test "no matches, or only empty ones, give no passages" {
  expect pick("", List<Match<Int>>(), 10).is_empty()
  expect pick("word", [Match { term: 1, start: 2, end: 2 }], 10).is_empty()
}

test "the largest limit and count mean no limit" {
  expect pick(mail, search(mail, "late"), 1 << 56, count: 1 << 56).size == 2
}

test "a match that isn't a range of the text is refused" {
  (start, end) =
    each((-1, 1), (0, 6), (2, 1), (0, 4), (4, 5), (9, 9), (Int.min_value(), Int.max_value()))
  expect pick("café", [Match { term: 1, start, end }], 10) fails BadMatch { start, end }
}

test "the same bad match is reported in either order" {
  matches: List<Match<Int>> = [
    Match { term: 1, start: 7, end: 9 },
    Match { term: 1, start: 2, end: 8 },
  ]
  expect pick("abc", matches, 10) fails BadMatch { start: 2, end: 8 }
  expect pick("abc", matches.reversed(), 10) fails BadMatch { start: 2, end: 8 }
}

test "a refusal says which match was bad" {
  message = "{BadMatch { start: 2, end: 8 }}"
  expect message == "the match at bytes 2..8 isn't a range of whole characters in the text"
}
