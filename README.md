# excerpts

Given a text and the places where search terms matched, this Stet package picks the passages most worth showing. The best passage covers the most distinct terms within your length limit, and is the shortest that does. Passages and their highlights come back as ranges of whole words, ready for any markup. [`pick`](#pick) ranks passages, and [`preview`](#preview) fits a few that show different terms into one line.

Add it to a program with `stet add PATH/TO/excerpts local/excerpts`.

```stet
import local/excerpts { Match }

fn main() {
  text = "The invoice is late. Please pay the invoices by Friday."
  matches = [
    Match { term: "invoice", start: 4, end: 11 },
    Match { term: "invoice", start: 36, end: 43 },
    Match { term: "pay", start: 28, end: 31 },
  ]

  for passage in excerpts.pick(text, matches, limit: 40, context: 8) {
    var line = ""
    for piece in passage.pieces() {
      match piece {
        :plain(span) => line.add(span.of(text))
        :highlighted(highlight) => line.add("[{highlight.span.of(text)}]")
      }
    }

    Console.print(line)  // Please [pay] the [invoices] by
  }
}
```

demo/main.stet has a mail preview and a contract review. To see them, run `stet run demo/main.stet`.

## `pick`

| Parameter | What it is |
|-|-|
| `text` | The text that was searched. |
| `matches` | Each has a `term`, a `start` and an `end`. A term can be any type that could be a Map's key. Matches may repeat, overlap and come in any order. |
| `limit` | The greatest length of a passage, including its context. |
| `count` | The most passages to return. The default is 1. |
| `context` | The most text to add on each side of a passage. The default is 0. To fill the limit, pass the limit. |
| `is_boundary` | Your own test for word boundaries, in place of [the default words](#the-default-words), as in `(text, at) => text[at] == ' ' or text[at - 1] == ' '`. It's only asked about offsets between two characters, and has to give the same answer each time. It may keep a cache. |

It returns the passages, best first. Each has the `span` to show, the `core` that's left without its context, the `terms` that it covers, and its `highlights`. `pieces()` gives the highlights along with the plain text between them. Nothing is escaped for you.

The `terms` of a passage or a highlight are a Set, and may be variants. The order of your matches doesn't change the result, with one exception: a loop over `terms` meets those that matched the same bytes in the order that their matches arrived. For a steady order, go through your own list of terms with `has`:

```stet
for term in ["invoice", "pay"] {
  if passage.terms.has(term) { Console.print(term) }
}
```

- **Offsets and lengths are bytes of UTF-8,** and a range leaves out its end. If a match is backward, outside the text or inside a character, `pick` fails with `BadMatch`. An empty match is ignored.
- **A passage covers a term** if one of the term's matches is wholly inside it.
- **A tie goes to the earlier passage.** Each later passage is the best that overlaps none of those before it, whichever terms they showed.
- **A match that's longer than the limit,** once it's widened to whole words, is left out. If they all are, there are no passages.
- **Context is added last,** so it never changes which passages are chosen. The two sides share the spare length, and the better of two passages gets the text between them.
- **Matches that overlap share one highlight,** which has all their terms. A match in the context is highlighted too.

After two sorts, each passage costs at most one sweep over the matches, with a heap for those in the current window. In bench/main.stet, a million shuffled matches take about 0.2 s for one passage and 0.5 s for a thousand. When the best windows tie, as they do in repetitive text or a search for one word, each passage takes a whole sweep. There it adds about 10 ms if three terms take turns, 25 ms if eight come in no pattern, and 30 to 40 ms if a long window holds thousands. That's the slowest case that was found, and not a limit. So asking for every passage can take quadratic time: all 40,000 matches of one word take about 6 s. If you don't trust the text, keep `count` small.

With the default words, finding the boundaries takes time in step with the text. It's slowest in a long list, hyphenated word or line of underscores: a megabyte of "1,1,1,…", "a-a-a-…" or "___…", with a match at each digit, letter or underscore, takes 1 to 2 s, and up to about 3 s in other scripts.

## `preview`

A mail client has one line for each result:

```stet
import local/excerpts { Match }

fn main() {
  text = "The invoice is overdue. I sent the overdue invoice twice. We met last week, and your "
    + "refund is on its way."
  matches = [
    Match { term: "invoice", start: 4, end: 11 },
    Match { term: "invoice", start: 43, end: 50 },
    Match { term: "overdue", start: 15, end: 22 },
    Match { term: "overdue", start: 35, end: 42 },
    Match { term: "refund", start: 85, end: 91 },
  ]

  passages = excerpts.preview(text, matches, limit: 50)
  line = passages.map(passage => passage.span.of(text)).join("…")
  Console.print(line)  // the overdue invoice twice.…your refund is on its
}
```

It takes the same `text`, `matches` and `is_boundary` as `pick`, and refuses the same bad matches. It returns the same kind of passages, but in the text's order. The rules about whole words, overlap, highlights and the order of your matches are the same too.

| Parameter | What it is |
|-|-|
| `limit` | The greatest length of the whole preview: its passages, plus a gap between each two. If you also put a mark before the first or after the last, leave room for it yourself. |
| `count` | The most passages to return. The default is 3, and 0 always gives none. |
| `context` | The most text to add on each side of a passage. By default only the limit holds it back, just as if you passed the limit. |
| `gap` | The length of the mark that you'll put between passages. The default is 3 bytes, for "…". It comes after `is_boundary`. |

Each passage keeps within its paragraph, apart from the text's opening and the exception in step 5. Paragraphs are parted by blank lines. **A blank line** is a line feed, then any spaces, tabs or carriage returns, then another line feed. A single line break parts nothing, and `pick` takes no notice of either.

1. **Cores are chosen one at a time,** up to the count, until there's no candidate.
   - The room is the limit, less the length of each core so far and a gap for each.
   - A candidate is a word-aligned window that fits the room, overlaps no core, holds no part of a blank line, and covers a new term, meaning one that no core covers.
   - The share is the room divided by the number of cores still allowed, rounded down. If no candidate is that short, it's the shortest candidate's length.
   - Of the candidates within the share, the one with the most new terms wins, then the shortest, then the earliest.
2. **Unbroken text wins a tie.** Take the best window within the whole limit, as `pick` ranks them, of those that hold no part of a blank line. If it covers at least as many terms as those cores do together, it alone is used instead.
3. **Neighbors are joined** if there's no more than a gap's length of text between them, and no blank line. They become one passage, with that text, whose core runs from the first core's start to the last one's end.
4. **Context is added,** in the text's order. Each passage is offered the preview's unused length, divided by the number of passages still to grow, itself included. It grows as it would in `pick` if its limit were its length plus that offer, and stops at its neighbors and at blank lines. So a short paragraph may give a short preview. If it reaches a paragraph's very start, it keeps the punctuation there, as it does at the text's start. Then neighbors are joined again.
5. **A preview never shows fewer terms than the best single passage,** even if that one crosses a blank line. If the passages so far show fewer than `pick`'s first for the whole limit, its core is used instead, in parts if they'll do:
   - Take the matches inside that window, widened to whole words, leaving out any that holds part of a blank line. In each paragraph, the shortest window that holds all of its matches is a part.
   - Going in the text's order, skip any part that adds no term to the earlier ones.
   - If the remaining parts cover all the window's terms, and fit the count and, with their gaps, the limit, they're the cores. Otherwise the window is the one core, blank lines and all.
   - Either way, context is added as in step 4.

Even so, **another choice could sometimes fit more terms, and a larger count can show fewer,** since it makes each core's share smaller.

A passage's `terms` and `highlights` come from every match that it finally covers. So unlike in `pick`, it may have a term that its core lacks.

**If there's no match, or none fits the limit, the preview is the text's opening.** That starts after any leading white space, if the boundary test allows a cut there. It runs as far as the limit allows, across blank lines and whatever the context, and ends as context does. Its core is the whole of it, and it has no terms. If it would be empty, there are no passages.

After the same two sorts, one pass over the text for its blank lines, and one or two sweeps for the best single passage, choosing each core costs about one sweep, however large the count. In bench/previews.stet, a million shuffled matches take 0.3 to 0.5 s for three cores, or about 0.2 s more if each is in a paragraph of its own. If each has a term of its own, each further core adds about 50 ms. There are never more cores than terms, but if there are many terms, **a huge count makes a preview take quadratic time:** a core for each of 5,000 terms takes about 1 s, and for each of 20,000 about 20 s. If you don't trust the search, keep `count` small.

## The default words

A word is a run of letters, digits and underscores. Whatever Unicode files as an "other number", such as ½ or ⁶, counts as a digit. Accents and emoji are never split. In scripts without spaces, such as Chinese and Thai, each character counts as a word. A run of Katakana is one word. Some marks are part of a word too, even with an accent or an invisible mark on them:

| Mark | When it joins | Examples |
|-|-|-|
| A single hyphen (`-`, U+2010 or U+2011), or an apostrophe | It has a letter, a digit or an underscore on each side. Katakana and the scripts without spaces don't count. | `non-refundable`, `2027-01-06`, `don't`, `1'000` |
| A colon, a point, a comma, a slash (`/` or U+2044) or a no-break space (U+00A0) | It has a digit on each side. | `12:30`, `1,000.50`, `7/1/2027` |
| A point that opens a number | A digit comes next, and neither a letter nor another point comes just before it. | `.5`, but not `Fig.5` or `so...5` |
| A minus sign (`-` or U+2212), with any one currency sign after it | It opens the text or follows white space, `(` or `[`, and a digit comes next. | `-5`, `-$500` |
| The like marks of other languages | They're inside a word or a number that's spelled with them. | `il·legal`, `１，５００` |

Where a word would come to more than 40 characters (code points), as in a web address, a list or a line to sign on, its hyphens, underscores, slashes and no-break spaces stand alone, and so does each `:` and `,`. Its other marks, and a minus sign that opens it, still join.

No simple rule suits every text, and these have limits. If you need more, bring your own test as `is_boundary`. It can call `is_word_boundary` for the cases that it leaves alone.
- **A passage can still leave out what changes a word's meaning.** Two hyphens, an en dash and an em dash part words, so "non–refundable" with an en dash can show as "refundable". So can a "non-refundable" that's part of a word of more than 40 characters. The minus in "x=-5", "-.5" or "$-5" isn't part of the number, and nor is the currency sign in "$5".
- **A minus after a quote can be lost,** so `"-500 overdue"` can show as `500 overdue"`.
- **An address can be cut at its points,** so "bank.example.evil.test" can show as "bank.example".
- **A passage can leave a right-to-left override open,** which could reverse what you print after it.
- **A match can still be lost in a word that's longer than your limit.** A list or a hyphenated word of up to 40 characters stays whole, though that may be more than 40 bytes. So does a longer one that only other marks join, such as "1.2.3.…".
- **There's no dictionary,** so a passage can cut a Chinese or Thai word of several characters.

## What's proved

In these rules, a word is whatever the boundary test says it is, and a window is any run of whole words. The proofs don't cover every type of term or boundary test: see [where they stop](#where-the-proofs-stop).

Of `pick`:
- **The first passage is the best.** No window within the limit covers more distinct terms than its core. None that covers as many is shorter, or is as short and starts earlier.
- **So is each later one,** among the windows that overlap no earlier passage's core. Every passage covers a term, and there are `count` of them unless no such window that covers a term is left.
- **With or without context,** no passage is longer than the limit, starts or ends inside a word or a character, or overlaps another. Neither side gains more than `context`.
- **A passage's `terms`** are exactly those with a match inside its core, and its context never covers another.
- **Every match inside a passage is in a highlight, and nothing else is.** A highlight is a whole word with a match in it, or several words that matches reach across. Its `terms` are exactly those that matched there. Highlights are inside their passage, in order, and never overlap.
- **`pieces()`** makes up the whole passage, with no byte left out or repeated, and has just its highlights, in order. No piece is empty.
- **The order of the matches doesn't matter,** and nor do repeats. The passages compare equal by `==`, or the same match is refused.
- **It fails exactly when a match isn't a range of the text,** and names the one with the lowest offsets.
- **It always ends, and never panics,** if the same is true of your boundary test. That test is only asked about offsets between two characters.

Of `preview`:
- **With its gaps, it's never longer than the limit,** and it has at most `count` passages.
- **Unless the count is 0, it shows at least as many distinct terms** as any window within the limit, whether or not that crosses a blank line.
- **Neither context nor joining brings in any part of a blank line.**
- **A core can still cross a blank line, but only in a preview of one passage.** If any match fits the limit, that core is the best window, and covers more terms than any window that fits within both the limit and one paragraph. That it crosses only when that window's parts won't do is only tested.
- **Its passages are in the text's order, and more than a gap apart** unless part of a blank line is between them. None is empty, or starts or ends inside a word or a character. Neither side of a core gains more than `context`.
- **A passage's `terms`** are exactly those with a match inside its span.
- **What's said above about highlights, `pieces()`, failing, ending and never panicking** holds for it too.

The default boundary test always ends and never panics. With that test, cutting a passage or its pieces out of the text with `of` never panics either.

### Where the proofs stop

- Where the default test puts boundaries is only tested.
- The rules are proved for Int terms, with a test that may put boundaries anywhere. They're also proved for Text terms with the default test, apart from `pick`'s rules about the order of the matches and `pieces()`. proved.stet makes those calls.
- Other terms, such as variants, run the same code. To have a rule proved for them, claim it of your function that calls `pick` or `preview`. That includes `claim never panics`.
- The proofs are about a boundary test that changes nothing and uses no port. With one that keeps a cache, say, the same code runs, but the rules above aren't proved.
- They assume the claims of std and unicode, and that memory doesn't run out.
- A `Passage` or a `Span` that you build yourself isn't covered. `of` checks as it runs that a span fits the text that you give it. Some of the package's other indexes and ranges keep their run-time checks too, though the proofs show that `pick` and `preview` never fail them.

### If your program forbids panics

`claim never panics` on your own function can be proved and released, for either call and for cutting out its passages and pieces with `of`. That's been tried with the default words and with the sample test above. The two lines that forbid panics in a whole file ask for more than the package gives:
- **With `must not panic`,** you can't call `pick`, `preview` or `is_word_boundary` at all, even from a function with that claim. Use the claim in place of that line.
- **With `must only panic explicitly`,** you can call `pick` and `preview`, but can't use `of` on what they return, as the examples above do. In place of `span.of(text)`, write `text.slice(span.start, span.end) else panic("the span came from this text")`.

## What's only tested

- **The default word rules.** Examples cover each rule, and every pair of ASCII characters is tried. tests/word_rules.tests tries every character beside letters and digits, and lists the marks that join them and the scripts that don't. tests/word_model.tests compares drawn text with a slow model of the rules for hyphens, signs and long words. tests/compounds.tests checks that no passage or highlight cuts a drawn hyphenated word, time or number of up to 40 characters, and that a match in a longer one, or beside a line of underscores, is found.
- **How much context is added.** The proofs would allow none at all. Drawn cases check that it takes all the room that it may and that each side gets its half, and which spaces and marks it drops.
- **Which passages a preview has,** beyond the rules above: the choice of its cores, what's joined, how context is shared, the opening, when step 5 is used, and whether it parts its window. So it isn't proved that its passages show different terms, that it ever shows more terms than one passage would, or that it shows anything when nothing matched. tests/preview_model.tests compares them with a model that tries every word-aligned window. That's also the check that a text with no blank line is untouched by the rules about them. Drawn cases also check that no passage runs paragraphs together if it could be cut between them, and that a paragraph previews as it would if it were the whole text.
- **That the order of the matches doesn't matter to a preview.** Drawn cases shuffle and repeat them.
- **The order in which a loop meets `terms`,** which `==` ignores. Drawn cases check that shuffling the matches only reorders terms that matched exactly the same bytes.
- **Cost.** test/large.sh checks that the benchmark finishes within a minute, which would catch quadratic work for one passage, but not a small slowdown. test/large_previews.sh does the same for previews, including one of 5,000 cores and one of a million paragraphs.
- **That a program which adds the package can be proved.** slow/importer.sh proves one that calls `pick` and one that calls `preview`, with boundary tests that keep state and use a port. slow/never_panics.sh releases programs that claim never to panic, with several types of term, and one with `must only panic explicitly`. Each script takes minutes, so run them by hand, from the project's top.

Apart from the proofs, tests/model.tests compares `pick` with a model that tries every word-aligned window, with the default boundary test and with drawn ones.
