# excerpts

This Stet package chooses which parts of a text to show for a search result. You give it the text, the places where the search terms matched, and a length limit. It finds the passages that show the most different terms, and returns them as ranges of whole words, with the highlights marked. It doesn't search the text or write any markup, so you can use it with your own.

There are two calls:
- Use **`pick`** when each passage will be shown by itself, as in a contract review. It returns the best passages first, and the limit applies to each one.
- Use **`preview`** when you have one line to fill, as in a mail client's list of results. It returns a few passages that show different terms, in the text's order, and the limit applies to the whole line.

## Getting started

Make a program, and add the package to it:

```sh
stet new my_search tool empty
cd my_search
stet add PATH/TO/excerpts local/excerpts
```

Each example below is a whole program. Save it as src/main.stet, and run `stet run`. All offsets and lengths are bytes of UTF-8, and a range leaves out its end.

### Pick the best passage

This asks for one passage of up to 40 bytes, with up to 8 bytes of context on each side. `pieces()` cuts the passage into its highlights and the plain text between them. Nothing is escaped for you.

```stet
import local/excerpts { Match }

fn main() {
  text = "The invoice is late. Please pay the invoices by Friday."
  matches = [
    Match { term: "invoice", start: 4, end: 11 },
    Match { term: "invoice", start: 36, end: 43 },
    Match { term: "pay", start: 28, end: 31 },
  ]

  for passage in excerpts.pick(text, matches, limit: 40, context: 8) {
    var line = ""
    for piece in passage.pieces() {
      match piece {
        :plain(span) => line.add(span.of(text))
        :highlighted(highlight) => line.add("[{highlight.span.of(text)}]")
      }
    }

    Console.print(line)  // Please [pay] the [invoices] by
  }
}
```

### Preview a text in one line

No single passage of 50 bytes has all three of these terms, so the preview has two. It leaves room for the "…" between them.

```stet
import local/excerpts { Match }

fn main() {
  text = "The invoice is overdue. I sent the overdue invoice twice. We met last week, and your "
    + "refund is on its way."
  matches = [
    Match { term: "invoice", start: 4, end: 11 },
    Match { term: "invoice", start: 43, end: 50 },
    Match { term: "overdue", start: 15, end: 22 },
    Match { term: "overdue", start: 35, end: 42 },
    Match { term: "refund", start: 85, end: 91 },
  ]

  passages = excerpts.preview(text, matches, limit: 50)
  line = passages.map(passage => passage.span.of(text)).join("…")
  Console.print(line)  // the overdue invoice twice.…your refund is on its
}
```

### Say what a word is

By default, "don't", "non-refundable" and "-$1,000.50" are each one word. If [the default words](#the-default-words) don't suit your text, give either call your own test of where a passage may start or end. This one cuts on either side of each space, tab and line break.

```stet
import local/excerpts { Match }

fn main() {
  text = "Hi Ann,\n\nRefund sent. We met last week, so please pay the invoice."
  matches = [
    Match { term: "refund", start: 9, end: 15 },
    Match { term: "invoice", start: 58, end: 65 },
  ]

  passages = excerpts.preview(text, matches, limit: 40, is_boundary: (whole, at) => {
    " \t\r\n".has(whole[at - 1]) or " \t\r\n".has(whole[at])
  })

  line = passages.map(passage => passage.span.of(text)).join("…")
  Console.print(line)  // Refund sent. We…pay the invoice.
}
```

For a longer example, with a mail search and a contract review, run `stet run demo/main.stet` in this folder. Before you ship, read the [known limits](#known-limits).

## What's proved

A *word* here is whatever the boundary test says it is, and a *window* is any run of whole words. A window *covers* a term if one of the term's matches is wholly inside it. A passage's *core* is the window that was chosen, before any context was added.

For both calls:
- **Passages fit.** There are at most `count` of them. None is empty, is longer than the limit, splits a word or a character, or overlaps another. Neither side of a core gains more than `context`.
- **A passage's `terms`** are exactly those that it covers.
- **Every match inside a passage is highlighted, and nothing else is.** A highlight is a whole word with a match in it, or several words that matches reach across. Its `terms` are exactly those that matched there. Highlights are inside their passage, in order, and never overlap.
- **`pieces()` makes up the whole passage,** with no byte left out or repeated, and has just its highlights, in order. No piece is empty.
- **A call fails exactly when a match is backward, outside the text or inside a character.** The failure is a `BadMatch`, and names the one with the lowest offsets.
- **A call always ends, and never panics,** if the same is true of the boundary test, as it is of the default one. The test is only asked about offsets between two characters. With the default test, cutting a passage or its pieces out of the text with `of` never panics either.

For `pick`:
- **The first passage is the best.** No window within the limit covers more distinct terms than its core. None that covers as many is shorter, or is as short and starts earlier.
- **So is each later one,** among the windows that overlap no earlier core, whichever terms those showed. Every passage covers a term, and there are `count` of them unless no such window that covers a term is left.
- **Context never brings in a term** that the core lacks.
- **The order of the matches doesn't matter,** and nor do repeats. The passages compare equal by `==`, or the same match is refused.

For `preview`:
- **The whole line fits.** With its gaps, it's never longer than the limit.
- **It shows at least as many distinct terms as any one window** within the limit, even one that crosses a blank line, unless the count is 0.
- **Its passages are in the text's order, and more than a gap apart,** unless part of a blank line is between them.
- **Neither context nor joining brings in any part of a blank line.**
- **A core can cross a blank line only in a preview of one passage.** If any match fits the limit, that core is the best window, and covers more terms than any window that fits within both the limit and one paragraph.

### Where the proofs stop

- The rules are proved for Int terms, with a test that may put boundaries anywhere. They're also proved for Text terms with the default test, apart from `pick`'s rules about the order of the matches and `pieces()`. proved.stet makes those calls.
- Other terms, such as variants, run the same code. To have a rule proved for them, claim it of your function that calls `pick` or `preview`.
- The rules aren't proved for a boundary test that changes something, such as a cache, or uses a port.
- The proofs assume the claims of std and unicode, and that memory doesn't run out.
- A `Passage` or a `Span` that you build yourself isn't covered. `of` checks as it runs that a span fits the text that you give it.

## What's only tested

- **Where the default words start and end.** The tests try every character, and compare drawn text with a slow model. They also check that no passage or highlight cuts a drawn hyphenated word, time or number of up to 40 characters.
- **How much context is added.** The proofs would allow none at all. Drawn cases check that it takes all the room that it may, and which spaces and marks it drops.
- **Which passages a preview has.** Its [five steps](#how-preview-chooses) and its opening are compared with a model that tries every window, on texts with blank lines and without. So it isn't proved that its passages show different terms, that it ever shows more terms than one passage would, that it crosses a blank line only when the best window's parts won't do, or that it shows anything when nothing matched.
- **That the order of the matches doesn't matter to a preview,** and the order in which a loop meets `terms`. Drawn cases shuffle the matches.
- **Speed.** Two scripts check that the benchmarks finish within a minute, which would catch quadratic work, but not a small slowdown.
- **That a program which adds the package can be proved and released.** The scripts in slow/ try programs with several types of term and boundary test, including tests that keep state and use a port.

`pick` is also compared with a model that tries every window. [AGENTS.md](AGENTS.md) says where the code and the checks are, and how to run them.

## Reference

This section has the exact rules that the ones above leave out. [NOTES.md](NOTES.md) has a few finer points.

### Parameters and results

| Parameter | In `pick` | In `preview` |
|-|-|-|
| `text` | The text that was searched. | The same. |
| `matches` | Each has a `term`, a `start` and an `end`. A term can be any type that could be a Map's key. Matches may repeat, overlap and come in any order. | The same. |
| `limit` | The greatest length of a passage, including its context. | The greatest length of all the passages, plus a gap between each two. If you also put a mark before the first or after the last, leave room for it yourself. |
| `count` | The most passages to return. The default is 1. | The same, but the default is 3. |
| `context` | The most text to add on each side of a passage. The default is 0. To fill the limit, pass the limit. | The same, but by default only the limit holds it back. |
| `is_boundary` | Your own test for word boundaries. It has to give the same answer each time, and may keep a cache. It can call `is_word_boundary` for the cases that it leaves alone. | The same. |
| `gap` | There is none. | The length of the mark that you'll put between passages. The default is 3 bytes, for "…". |

Each passage has the `span` to show, its `core`, its `terms` and its `highlights`.

An empty match is ignored. The others are widened to whole words, and one that's then longer than the limit is left out.

The `terms` of a passage or a highlight are a Set. A loop over them meets those that matched the same bytes in the order that their matches arrived. For a steady order, go through your own list of terms, and ask `passage.terms.has(term)` of each.

### How `pick` adds context

Context is added last, so it never changes which passages are chosen. The two sides of a passage share the spare length, and the better of two passages gets the text between them. If context reaches the very start of the text, it keeps the punctuation there.

### How `preview` chooses

Blank lines part a text into paragraphs. **A blank line** is a line feed, then any spaces, tabs or carriage returns, then another line feed. A single line break parts nothing, and `pick` takes no notice of either.

1. **Cores are chosen one at a time,** up to the count, until there's no candidate.
   - The room is the limit, less the length of each core so far and a gap for each.
   - A candidate is a word-aligned window that fits the room, overlaps no core, holds no part of a blank line, and covers a new term, meaning one that no core covers.
   - The share is the room divided by the number of cores still allowed, rounded down. If no candidate is that short, it's the shortest candidate's length.
   - Of the candidates within the share, the one with the most new terms wins, then the shortest, then the earliest.
2. **Unbroken text wins a tie.** Take the best window within the whole limit, as `pick` ranks them, of those that hold no part of a blank line. If it covers at least as many terms as those cores do together, it alone is used instead.
3. **Neighbors are joined** if there's no more than a gap's length of text between them, and no blank line. They become one passage, with that text, whose core runs from the first core's start to the last one's end.
4. **Context is added,** in the text's order. Each passage is offered the preview's unused length, divided by the number of passages still to grow, itself included. It grows as it would in `pick` if its limit were its length plus that offer, and stops at its neighbors and at blank lines. It treats a paragraph's start as it does the text's. Then neighbors are joined again.
5. **The best single passage is the fallback.** If the passages so far show fewer terms than `pick`'s first for the whole limit, its core is used instead, in parts if they'll do:
   - Take the matches inside that window, widened to whole words, leaving out any that holds part of a blank line. In each paragraph, the shortest window that holds all of its matches is a part.
   - Going in the text's order, skip any part that adds no term to the earlier ones.
   - If the remaining parts cover all the window's terms, and fit the count and, with their gaps, the limit, they're the cores. Otherwise the window is the one core, blank lines and all.
   - Either way, context is added as in step 4.

Unlike in `pick`, a passage may end up with a term that its core lacks.

**If there's no match, or none fits the limit, the preview is the text's opening,** where `pick` would return nothing. The opening starts after any leading white space, if the boundary test allows a cut there. It runs as far as the limit allows, across blank lines and whatever the context, and ends as context does. Its core is the whole of it, and it has no terms. If it would be empty, there are no passages.

### The default words

A word is a run of letters, digits and underscores. Whatever Unicode files as an "other number", such as ½ or ⁶, counts as a digit. Accents and emoji are never split. In scripts without spaces, such as Chinese and Thai, each character counts as a word. A run of Katakana is one word. Some marks are part of a word too, even with an accent or an invisible mark on them:

| Mark | What it is | When it joins | Examples |
|-|-|-|-|
| Word link | A single hyphen (`-`, U+2010 or U+2011), or an apostrophe | It has a letter, a digit or an underscore on each side. Katakana and the scripts without spaces don't count. | `non-refundable`, `2027-01-06`, `don't`, `1'000` |
| Number link | A colon, a point, a comma, a slash (`/` or U+2044) or a no-break space (U+00A0) | It has a digit on each side. | `12:30`, `1,000.50`, `7/1/2027` |
| Link in another language | A mark that another language uses in the same way | It's inside a word or a number that's spelled with it. | `il·legal`, `１，５００` |
| Leading point | A point that opens a number | A digit comes next, and neither a letter nor another point comes just before it. | `.5`, but not `Fig.5` or `so...5` |
| Minus sign | `-` or U+2212, with any one currency sign after it | It opens the text or follows white space, `(` or `[`, and a digit comes next. | `-5`, `-$500` |

A **long word** is one that would come to more than 40 characters (code points), such as a web address, a list or a line to sign on. Its hyphens, underscores, slashes and no-break spaces stand alone, and so does each `:` and `,`. Its other marks, and a minus sign that opens it, still join.

### Known limits

Of a preview:
- **Another choice could sometimes fit more terms.** A larger count can even show fewer, since it makes each core's share smaller.
- **A short paragraph may give a short preview.** Room that the last passage can't use doesn't go back to an earlier one.

Of the default words:
- **A passage can leave out what changes a word's meaning.** Two hyphens, an en dash and an em dash part words, so "non–refundable" with an en dash can show as "refundable". So can a "non-refundable" that's part of a long word. The minus in "x=-5", "-.5" or "$-5" isn't part of the number, and nor is the currency sign in "$5".
- **A minus after a quote can be lost,** so `"-500 overdue"` can show as `500 overdue"`.
- **"1 1/2" is two words** if it has a plain space, so it can show as "1".
- **Slashes can string dates or times into a long word,** which can then be cut at their hyphens, colons or slashes.
- **An address can be cut at its points,** so "bank.example.evil.test" can show as "bank.example".
- **A passage can leave a right-to-left override open,** which could reverse what you print after it.
- **A match can be lost in a word that's longer than your limit.** A list or a hyphenated word of up to 40 characters stays whole, though that may be more than 40 bytes. So does a longer one that only other marks join, such as "1.2.3.…".
- **There's no dictionary,** so a passage can cut a Chinese or Thai word of several characters.

### Speed

Both calls sort the matches twice. Then each passage of `pick` costs at most one sweep over them. A preview makes one pass over the text for its blank lines, one or two sweeps for the best single passage, and about one sweep for each core. With the default words, finding the boundaries takes time in step with the text.

**A huge `count` can take quadratic time,** so keep it small if you don't trust the text or the search. In `pick` that happens when the best windows tie, as they do in a search for one word. In `preview` it takes many terms, since there are never more cores than terms.

These are rough measurements, and not limits. Most come from the programs in bench/.

| Call | Input | Time |
|-|-|-|
| `pick` | A million shuffled matches | 0.2 s for one passage, and 0.5 s for a thousand |
| `pick` | A million matches whose windows tie | Each passage adds 10 ms if three terms take turns, 25 ms if eight come in no pattern, and 30 to 40 ms if a long window holds thousands |
| `pick` | A passage for each of 40,000 matches of one word | 6 s |
| `preview` | A million shuffled matches | 0.3 to 0.5 s for three cores, or 0.2 s more if each match is in a paragraph of its own |
| `preview` | A million matches, each with a term of its own | Each further core adds 50 ms |
| `preview` | A core for each term | 1 s for 5,000 terms, and 20 s for 20,000 |
| Either | A megabyte of "1,1,1,…", "a-a-a-…" or "___…", with a match at each digit, letter or underscore | 1 to 2 s, and up to 3 s in other scripts |

### If your program forbids panics

`claim never panics` on your own function can be proved and released, for either call and for cutting out its passages and pieces with `of`. That's been tried with the default words and with [the sample test](#say-what-a-word-is).

Some of the package's indexes and ranges keep their run-time checks, though the proofs show that neither call fails them. So the two lines that forbid panics in a whole file ask for more than it gives:
- **With `must not panic`,** you can't call `pick`, `preview` or `is_word_boundary` at all, even from a function with that claim. Use the claim in place of that line.
- **With `must only panic explicitly`,** you can call `pick` and `preview`, but can't use `of` on what they return, as the examples above do. In place of `span.of(text)`, write `text.slice(span.start, span.end) else panic("the span came from this text")`.
