# excerpts

Given a text and the places where search terms matched, this Stet package picks the passages most worth showing. The best passage covers the most distinct terms within your length limit, and is the shortest that does. Passages and their highlights come back as ranges of whole words, ready for any markup.

Add it to a program with `stet add PATH/TO/excerpts local/excerpts`.

```stet
import local/excerpts { Match }

fn main() {
  text = "The invoice is late. Please pay the invoices by Friday."
  matches = [
    Match { term: "invoice", start: 4, end: 11 },
    Match { term: "invoice", start: 36, end: 43 },
    Match { term: "pay", start: 28, end: 31 },
  ]

  for passage in excerpts.pick(text, matches, limit: 40, context: 8) {
    var line = ""
    for piece in passage.pieces() {
      match piece {
        :plain(span) => line.add(span.of(text))
        :highlighted(highlight) => line.add("[{highlight.span.of(text)}]")
      }
    }

    Console.print(line)  // Please [pay] the [invoices] by
  }
}
```

demo/main.stet has a mail preview and a contract review. To see them, run `stet run demo/main.stet`.

## `pick`

| Parameter | What it is |
|-|-|
| `text` | The text that was searched. |
| `matches` | Each has a `term`, a `start` and an `end`. A term can be any type that could be a Map's key. Matches may repeat, overlap and come in any order. |
| `limit` | The greatest length of a passage, including its context. |
| `count` | The most passages to return. The default is 1. |
| `context` | The most text to add on each side of a passage. The default is 0. To fill the limit, pass the limit. |
| `is_boundary` | Your own test for word boundaries, as in `(text, at) => text[at] == ' ' or text[at - 1] == ' '`. It's only asked about offsets between two characters, and has to give the same answer each time. |

It returns the passages, best first. Each has the `span` to show, the `core` that's left without its context, the `terms` that it covers, and its `highlights`. `pieces()` gives the highlights along with the plain text between them. Nothing is escaped for you.

- **Offsets and lengths are bytes of UTF-8,** and a range leaves out its end. If a match is backward, outside the text or inside a character, `pick` fails with `BadMatch`. An empty match is ignored.
- **A passage covers a term** if one of the term's matches is wholly inside it.
- **A tie goes to the earlier passage.** Each later passage is the best that overlaps none of those before it.
- **A match that's longer than the limit,** once it's widened to whole words, is left out. If they all are, there are no passages.
- **Context is added last,** so it never changes which passages are chosen. The two sides share the spare length, and the better of two passages gets the text between them.
- **Matches that overlap share one highlight,** which has all their terms. A match in the context is highlighted too.
- **By default, a word** is a run of letters, digits and underscores, and "don't" and "1,000.50" are each one word. Accents and emoji are never split. In scripts without spaces, such as Chinese and Thai, each character counts as a word, so bring your own test if you have a dictionary.

After two sorts, each passage costs at most one sweep over the matches, with a heap for those in the current window. In bench/main.stet, a million shuffled matches take about 0.2 s for one passage and 0.5 s for a thousand. At worst, as when all passages tie, each one adds about 10 ms.

## What's proved

These hold for every call of `pick` that returns or fails:
- No word-aligned window within the limit covers more distinct terms than the first passage's core. None that covers as many is shorter, or is as short and starts earlier. There's a passage whenever `count` isn't 0 and some such window covers a term.
- With or without context, no passage is longer than the limit, starts or ends inside a word, or overlaps another.
- It fails exactly when a match isn't a range of the text.

The proofs are checked for Int terms, with the default boundary test and with one that may put boundaries anywhere. The default test is also proved never to panic.

## What's only tested

A model that tries every word-aligned window checks the choice of the later passages, each passage's `terms`, and the highlights. The same cases check `pieces()`, and that the order of the matches doesn't matter. Examples check how much context is added, and where the default test puts boundaries. test/large.sh checks that a million matches finish in time. That `pick` never panics is only tested, and its remaining indexes and ranges are checked as it runs.
