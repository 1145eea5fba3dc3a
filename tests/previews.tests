// Examples of `preview`.
import excerpts { BadMatch, Match, Passage, Span, pick, preview }
import ./helpers { search, shown }

const mail: Str = "The invoice is overdue. I sent the overdue invoice twice. We met last week, and "
  + "your refund is on its way."

fn mail_matches() -> List<Match<Text>> { search(mail, "invoice overdue refund") }

test "each passage shows a term that the others don't" {
  expect shown(mail, preview(mail, mail_matches(), 50, context: 0))
    == ["35..50 [overdue] [invoice]", "85..91 [refund]"]
}

test "one passage is enough if it covers every term" {
  expect shown(mail, preview(mail, mail_matches(), 56))
    == ["35..91 [overdue] [invoice] twice. We met last week, and your [refund]"]
}

test "each core keeps to its share, and they come back in the text's order" {
  expect shown(mail, preview(mail, mail_matches(), 30, context: 0))
    == ["4..11 [invoice]", "15..22 [overdue]", "85..91 [refund]"]
}

test "neighbors join if the text between them is no longer than the gap" {
  passages = preview(mail, mail_matches(), 30, context: 0, gap: 4)
  expect shown(mail, passages) == ["4..22 [invoice] is [overdue]", "85..91 [refund]"]
  expect passages[0].core == Span { start: 4, end: 22 }
}

test "one passage is used in place of several that cover no more terms" {
  expect shown(mail, preview(mail, mail_matches(), 16, context: 0))
    == ["35..50 [overdue] [invoice]"]
}

test "a match that's longer than the share is shown if it fits the limit" {
  expect shown(mail, preview(mail, mail_matches(), 6)) == ["85..91 [refund]"]
}

test "a larger count can show fewer terms" {
  text = "Pay the late fee, or else we will have to close your old account."
  matches = search(text, "Pay the late fee close your old account")
  expect shown(text, preview(text, matches, 41, count: 2))
    == ["0..16 [Pay] [the] [late] [fee]", "42..64 [close] [your] [old] [account]"]

  expect shown(text, preview(text, matches, 41, count: 3))
    == ["0..20 [Pay] [the] [late] [fee], or", "48..65 [your] [old] [account]."]
}

test "by default, context fills the limit" {
  expect shown(mail, preview(mail, mail_matches(), 50))
    == ["31..57 the [overdue] [invoice] twice.", "80..101 your [refund] is on its"]

  expect shown(mail, preview(mail, mail_matches(), 50, count: 1))
    == ["24..74 I sent the [overdue] [invoice] twice. We met last week"]
}

const demand: Str = "Pay the late fee now, or we will have to close the account."

test "what one passage doesn't use of its offer goes to those after it" {
  expect shown(demand, preview(demand, search(demand, "Pay fee account"), 40))
    == ["0..7 [Pay] the", "13..24 [fee] now, or", "47..59 the [account]."]
}

test "neighbors join again once they have their context" {
  passages = preview(demand, search(demand, "Pay fee account"), 44)
  expect shown(demand, passages)
    == ["0..21 [Pay] the late [fee] now,", "41..59 close the [account]."]
  expect passages[0].core == Span { start: 0, end: 16 }
}

test "a match that context brings in is highlighted, and counts among the terms" {
  passages = preview(demand, search(demand, "Pay the account"), 36)
  expect shown(demand, passages) == ["0..16 [Pay] [the] late fee", "47..59 [the] [account]."]
  expect passages[1].core == Span { start: 51, end: 58 }
  expect passages[1].terms == Set.of(["the", "account"])
}

test "if no match fits the limit, the preview is the text's opening" {
  opening = Span { start: 0, end: 3 }
  expect preview(mail, mail_matches(), 5)
    == [Passage<Text> { span: opening, core: opening, terms: Set(), highlights: [] }]
}

fn opening_of(text: Str, limit: Size) -> List<Text> {
  shown(text, preview(text, List<Match<Text>>(), limit, context: 0))
}

test "the opening has no white space at its ends, and fills the limit whatever the context" {
  expect opening_of("\n\n  Hi Ann, thanks for lunch.", 16) == ["4..18 Hi Ann, thanks"]
  expect opening_of("\u{3000}\u{a0}Hi Ann\u{a0}\r\n", 99) == ["5..11 Hi Ann"]
}

test "the opening keeps its punctuation, and white space that it can't be cut from" {
  expect opening_of(" ... and so on", 7) == ["1..8 ... and"]
  expect opening_of("  \u{301}Hi Ann", 7) == ["0..6   \u{301}Hi"]
}

test "an opening that would be empty gives no passages" {
  expect opening_of(each("Unbelievable", "", "   ", "         "), 5).is_empty()
}

const letter: Str = "Hi Ann,\n\nYour refund is on its way.\n\nBob\n\n> Where is my money?"

test "context stops at blank lines, so a short paragraph gives a short preview" {
  expect shown(letter, preview(letter, search(letter, "refund"), 50))
    == ["9..35 Your [refund] is on its way."]
}

test "what context can't use at a blank line goes to its other side" {
  expect shown(letter, preview(letter, search(letter, "way"), 20)) == ["21..35 is on its [way]."]
}

test "room that the last paragraph can't use doesn't go back to an earlier passage" {
  text = "We do not refund deposits.\n\nBob"
  expect shown(text, preview(text, search(text, "refund Bob"), 19))
    == ["10..16 [refund]", "28..31 [Bob]"]
}

test "a blank line may have other white space in it, and a single line break parts nothing" {
  text = "Thanks.\r\n \t\r\nThe refund is\r\non its way.\r\n\r\nBob"
  expect shown(text, preview(text, search(text, "refund"), 60))
    == ["13..39 The [refund] is\r\non its way."]
}

test "a paragraph keeps the punctuation that opens it, but not its leading white space" {
  (text, query, limit, expected) = each(
    ("Well\n\n... and so on", "so", 60, "6..19 ... and [so] on"),
    ("Run this:\n\n! grep refund file", "refund", 160, "11..29 ! grep [refund] file"),
    (
      "Hi\n\n  ... and the refund is late.\n\nBob",
      "refund",
      60,
      "6..33 ... and the [refund] is late.",
    ),
  )

  expect shown(text, preview(text, search(text, query), limit)) == [expected]
}

test "context that stops short of a paragraph's very start still drops leading punctuation" {
  text = "Hi\n\n  ... and the refund"
  expect shown(text, preview(text, search(text, "refund"), 60, context: 13))
    == ["10..24 and the [refund]"]
}

test "pick takes no notice of a paragraph's start" {
  text = "Run this:\n\n! grep refund file"
  expect shown(text, pick(text, search(text, "refund"), 160, context: 7))
    == ["13..29 grep [refund] file"]
}

test "neighbors with a blank line between them aren't joined, however close" {
  matches = search(letter, "way Bob money")
  expect shown(letter, preview(letter, matches, 17))
    == ["31..34 [way]", "37..40 [Bob]", "56..61 [money]"]
}

test "a core doesn't cross a blank line, and the gap in its place counts as usual" {
  matches = search(letter, "way Bob")
  expect shown(letter, preview(letter, matches, 40)) == ["21..35 is on its [way].", "37..40 [Bob]"]
  expect shown(letter, preview(letter, matches, 40, context: 0)) == ["31..34 [way]", "37..40 [Bob]"]
}

const clauses: Str = "We waive the fee.\n\nInterest is due monthly, and so is the fee."

fn clause_matches() -> List<Match<Text>> { search(clauses, "fee Interest") }

test "the passage that's used in place of the cores is the best within a paragraph" {
  passages = preview(clauses, clause_matches(), 50)
  expect shown(clauses, passages) == ["19..62 [Interest] is due monthly, and so is the [fee]."]
  expect passages[0].core == Span { start: 19, end: 61 }
}

test "two paragraphs get a passage each, though pick still runs them together" {
  expect shown(clauses, preview(clauses, clause_matches(), 30))
    == ["9..17 the [fee].", "19..34 [Interest] is due"]

  expect shown(clauses, pick(clauses, clause_matches(), 30)) == ["13..27 [fee].\n\n[Interest]"]
}

test "a core crosses a blank line if the preview would otherwise show fewer terms" {
  expect shown(clauses, preview(clauses, clause_matches(), 30, count: 1))
    == ["9..34 the [fee].\n\n[Interest] is due"]

  // There's no room for "way" and "Bob" with this gap between them.
  expect shown(letter, preview(letter, search(letter, "way Bob"), 9, gap: 4))
    == ["31..40 [way].\n\n[Bob]"]
}

const terms_of_payment: Str = "We waive the fee for any invoice that is paid by cheque.\n\n"
  + "Interest is due monthly, and so is the tax."

fn payment_preview(limit: Size, count: Size = 3, gap: Size = 3) -> List<Passage<Text>> {
  matches = search(terms_of_payment, "waive cheque Interest tax")
  preview(terms_of_payment, matches, limit, count, gap: gap)
}

test "the best window is parted at its blank lines if there's room for its parts" {
  passages = payment_preview(100)
  expect shown(terms_of_payment, passages) == [
    "3..56 [waive] the fee for any invoice that is paid by [cheque].",
    "58..101 [Interest] is due monthly, and so is the [tax].",
  ]

  cores: List<Span> = [Span { start: 3, end: 55 }, Span { start: 58, end: 100 }]
  expect passages.map(passage => passage.core) == cores
  expect payment_preview(97).map(passage => passage.span) == cores
}

test "the best window is used whole if its parts don't fit the count or the limit" {
  window = Span { start: 3, end: 100 }
  expect payment_preview(100, count: 1).map(passage => (passage.span, passage.core))
    == [(Span { start: 3, end: 101 }, window)]
  expect payment_preview(97, gap: 4).map(passage => passage.span) == [window]
}

test "terms in more paragraphs than the count are shown as one passage" {
  matches = search(letter, "Ann refund Bob money")
  expect preview(letter, matches, 160, count: 3).map(passage => (passage.span, passage.core))
    == [(Span { start: 0, end: 62 }, Span { start: 3, end: 61 })]

  expect preview(letter, matches, 160, count: 4).map(each => (each.span.start, each.span.end))
    == [(0, 7), (9, 35), (37, 40), (42, 62)]
}

test "a part that adds no term is skipped, though it would fit" {
  text = "We waive the fee for any invoice that is paid by cheque.\n\nNo cheque?\n\n"
    + "Interest is due monthly, and so is the tax."
  passages = preview(text, search(text, "waive cheque Interest tax"), 112)
  expect passages.map(passage => (passage.span, passage.core)) == [
    (Span { start: 0, end: 56 }, Span { start: 3, end: 55 }),
    (Span { start: 70, end: 113 }, Span { start: 70, end: 112 }),
  ]
}

test "no core crosses a blank line for a term that context brings in" {
  text = "pay now\n\n1 2 invoices"
  passages = preview(text, search(text, "pay now 1 2 invoices"), 22, count: 2)
  expect shown(text, passages) == ["0..7 [pay] [now]", "9..21 [1] [2] [invoices]"]
  expect passages[1].core == Span { start: 9, end: 12 }
}

test "context stops at the other blank lines when a core crosses one" {
  expect shown(letter, preview(letter, search(letter, "way Bob"), 99, count: 1))
    == ["9..40 Your refund is on its [way].\n\n[Bob]"]
}

test "a match that crosses a blank line is shown only if its term would be lost" {
  across = Match<Text> { term: "fee", start: 13, end: 27 }
  expect shown(clauses, preview(clauses, [across], 14)) == ["13..27 [fee.\n\nInterest]"]
  expect shown(clauses, preview(clauses, [across, Match { term: "fee", start: 58, end: 61 }], 14))
    == ["48..62 so is the [fee]."]
}

test "a match isn't lost because the caller's words run across a blank line" {
  passages = preview(letter, search(letter, "Your"), 12, is_boundary: (text, at) => {
    text[at] == ' ' or text[at - 1] == ' '
  })

  expect shown(letter, passages) == ["3..13 [Ann,\n\nYour]"]
}

test "a test that cuts at line breaks too keeps the match beside a blank line" {
  text = "Hi Ann,\n\nRefund sent. We met last week, so please pay the invoice."
  passages = preview(text, search(text, "Refund invoice"), 40, is_boundary: (whole, at) => {
    " \t\r\n".has(whole[at - 1]) or " \t\r\n".has(whole[at])
  })

  expect shown(text, passages) == ["9..24 [Refund] sent. We", "50..66 pay the [invoice.]"]
}

test "the opening runs across blank lines" {
  expect shown(letter, preview(letter, List<Match<Text>>(), 20)) == ["0..20 Hi Ann,\n\nYour refund"]
}

test "the largest limit, count and gap don't overflow" {
  most = Size.largest()
  passages = preview(mail, mail_matches(), most, count: each(3, most), gap: each(0, most))
  expect passages.map(passage => passage.span) == [Span { start: 0, end: mail.size }]
}

test "a count of 0 gives no passages" {
  expect preview(mail, mail_matches(), each(5, 6), count: 0).is_empty()
}

test "a bad match is refused as it is by pick" {
  matches = mail_matches() + [Match<Text> { term: "way", start: 100, end: 200 }]
  expect preview(mail, matches, each(5, 6), count: each(0, 3)) fails BadMatch {
    start: 100,
    end: 200,
  }
}
