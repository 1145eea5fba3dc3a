# Reviews

## 2027-01-06, at feb6455
One bug, in `preview`. None was found in `pick`. Ranges are bytes, brackets mark highlights, and inputs that aren't given have their defaults.

### What was tried
- 30,000 drawn calls of `pick` and `preview`, against a new model that tries every window. They had CR LF, padded blank lines, Unicode spaces, emoji, drawn boundary tests, and the largest count, context and gap. All agreed, and none changed when the matches were shuffled and repeated.
- 10,000 previews of license text, for two to six terms, each run again with a larger count and a larger limit.
- The default words on emoji, numbers and several scripts, and bad matches at the ends of Int.
- Runs of up to 400,000 accents, flags, joined emoji, paragraphs, nested matches and terms on one byte. The time grew in step with the input, to 1.4 s at most.

### Bug: a preview crosses a blank line though each paragraph has room for its own passage
**Input:** `preview` with limit 100, of

"We waive the fee for any invoice that is paid by cheque.\n\nInterest is due monthly, and so is the tax."

with four terms: "waive" at 3..8, "cheque" at 49..55, "Interest" at 58..66 and "tax" at 97..100.

**The right answer** shows all four terms and crosses no blank line. With count 2, the program gives one itself, 99 bytes long with its gap:
- 3..56, "[waive] the fee for any invoice that is paid by [cheque]."
- 58..101, "[Interest] is due monthly, and so is the [tax]."

The ticket asks for each passage to keep within its paragraph, and NOTES.md lets a core cross only if "rule 11 needs it". README.md's step 5 says that happens when the count or the limit has no room for a passage in each paragraph, or when a match crosses. None of those is so here. The numbered steps do lead to the program's answer, so a model of them agrees with it.

**What it did:** with the default count of 3, it ran the two clauses together as 3..101, "[waive] the fee for any invoice that is paid by [cheque].\n\n[Interest] is due monthly, and so is the [tax]."

It's rare. At limit 160, 8 of the license previews crossed a blank line, all among the 2,000 for five or six nearby words. All 8 would have fitted the count and the limit if they'd been parted there.

### For the owner to decide
These follow the rules as they're written, but could hurt a user. Each was seen in a preview.

1. **A passage can show a different number, or the opposite word.** Should more marks join? README.md names the last two of these, and not the others.

   | Text | Limit | Preview |
   |-|-|-|
   | "Take .5 mg daily" | 10 | "5 mg [daily]" |
   | "Take 1/2 tablet daily" | 14 | "2 tablet [daily]" |
   | `It says "-500 overdue"` | 12 | `500 [overdue]"` |
   | "Balance $-500 overdue" | 11 | "500 [overdue]" |
   | "The non–refundable deposit", with an en dash | 20 | "refundable [deposit]" |

2. **A match that holds part of a blank line can be left out, though there's room for it.** README.md's sample boundary test cuts only at spaces, so with it that's true of the word on each side of a blank line. Take "Hi Ann,\n\nRefund sent. We met last week, so please pay the invoice.", with terms at 9..15 and 58..65, and limit 40. The default test shows both. The sample gives only "last week, so please pay the [invoice.]". With the default test, a match that takes in its paragraph's last line feed is lost in the same way. Should the sample cut at line feeds too?
3. **Terms in more paragraphs than the count bring back the whole run-on preview.** This is the open question in NOTES.md. Searching "Hi Ann,\n\nYour refund is on its way.\n\nBob\n\n> Where is my money?" for "Ann", "refund", "Bob" and "money", with limit 160, gives one passage across three blank lines.
4. **A paragraph's own opening punctuation is dropped,** though no word was cut off. "Run this:\n\n! grep refund file", with limit 160, gives "grep [refund] file".
5. **Some lines that look blank part nothing:** a lone ">" in a quoted reply, a no-break space or a form feed. "> Hi Ann,\n>\n> Your refund is on its way.\n>\n> Bob" is shown whole for "refund", with limit 160.
6. **A preview can show nothing useful.** "ids 1,2,3,4,5,6,7,8,9,10,11,12", with a match on "11" and limit 20, gives "ids". With no matches and limit 20, a byte order mark, twelve CR LFs and "Hi Ann, thanks" give just the invisible mark.
7. **A very large count takes quadratic time in `preview` too.** README.md warns of that only for `pick`. A core for each of 5,000 terms took 1.2 s, and for each of 20,000 it took 20 s.

## 2027-01-06, at a534b4a
A second review of the same code, which looked where the first didn't. One bug, in what a program that adds the package can prove. No new wrong passage or panic was found. The bug above is still there.

### What was tried
- New programs that add the package: running, proving and releasing them, with claims and `must` lines of their own. Terms were variants, records, tuples, optionals, byte lists and borrowed text. The package's own release and slow/importer.sh pass.
- 100,000 drawn inputs with seven boundary tests, against bd305db, from before blank lines counted. `pick` always agreed, and so did `preview` on the 75,461 with no blank line. JavaScript and Wasm builds agreed with the native one on 20,000 of them.
- 300 texts of 20,000 words with a best passage planted in each. Both calls always found it.
- The default words against `unicode.graphemes`, for every four of 45 awkward characters, and for every character in seven settings. No grapheme was split.
- The default words' time on 31,395 repeated patterns of those characters. For the 25 slowest, it grew in step with the text.

### Bug: a program that adds the package can't prove that it never panics, in the way that README.md gives
**Input:** this program, after `stet new DIR tool empty` and `stet add PATH/TO/excerpts local/excerpts`.

```stet
import local/excerpts { Match }

type Risk = fee | late

fn count_passages(text: Str, matches: [Match<Risk>]) -> Int {
  claim never panics

  excerpts.pick(text, matches, limit: 40).size
}

fn main() {
  matches = [Match { term: Risk.fee, start: 4, end: 7 }]
  Console.print("{count_passages("The fee is late.", matches)}")
}
```

**The right answer** is that the claim is proved. "Never panics" is one of README.md's proved rules, and of terms such as variants it says, "To have a rule proved for them, claim it of your function that calls `pick` or `preview`."

**What it did:** it runs and prints 1, but `stet prove --thorough` and `stet release` both fail, even after `stet prove deps` has passed. The prover says "not proved: it may panic", and names excerpts.stet:422, words.stet:64 and words.stet:69.
- It fails for Int terms too. So does a copy of proved.stet's `pick_with_default_boundaries`, which is proved inside the package, so the toolchain may have a part in this.
- With README.md's sample boundary test, the claim is proved for `pick`. For `preview` it fails with either test, and also names layout.stet:113.
- Claims that `pick` ends, and that either call keeps to its limit, are proved for variants.

### For the owner to decide
These don't break a rule as it's written, but could hurt a user.

1. **A program that forbids panics can't use README.md's examples.** With `must only panic explicitly` at the top, `stet prove` rejects each `span.of(text)` in both. With `must not panic`, it rejects even a bare call of `pick` or `preview`. Should such programs be able to use the package?
2. **The main rule is hard for a caller to claim.** The definitions that it's written in, such as `terms_covered`, are private. With copies of those for terms, and a plain definition of a word's edge, "no window covers more terms than the first passage" wasn't proved for variants. No proof steps were tried.
3. **A passage's end can change a number or an address too.** The first review lists only cuts at its start. README.md's list of limits names none of these, and the first could help a forged mail.

   | Text | Limit | Preview |
   |-|-|-|
   | "Sign in at bank.example.evil.test now" | 23 | "[Sign] in at bank.example" |
   | "Take 1½ tablets" | 7 | "[Take] 1" |
   | "Dose is 10⁶ units" | 12 | "[Dose] is 10" |
   | "Solde 1 000 000 €", with no-break spaces (U+00A0) in the number | 12 | "[Solde] 1 000" |

4. **A line of underscores can lose a match, or empty a preview.** Contracts and mail both have them, and they count as part of a word at any length. With limit 64, a match on "Signature" isn't shown by either call if 60 underscores follow it. With no matches and that limit, 80 underscores and then "\nHi Ann, thanks" give no preview.
5. **Room that a short last paragraph can't use is wasted,** since the ticket passes it only to later passages. "We do not refund deposits.\n\nBob", with terms at 10..16 and 28..31 and limit 19, gives "[refund]" and "[Bob]". That's 12 bytes, and "do not [refund]" would have fitted.
6. **A larger count can show fewer terms.** Search "Pay the late fee, or else we will have to close your old account." for its first four and last four words, with limit 41. A preview with count 2 shows all eight, and the default count of 3 loses "close". README.md says only that another choice could sometimes fit more terms.
7. **A passage can leave a right-to-left override open,** which could reverse what the caller prints after it. "Paid \u{202e}abc def ghi\u{202c} today", with a match on "Paid" and limit 15, previews as 0..15, without the U+202C.
