# Reviews

## 2027-01-06, at feb6455
One bug, in `preview`. None was found in `pick`. Ranges are bytes, brackets mark highlights, and inputs that aren't given have their defaults.

### What was tried
- 30,000 drawn calls of `pick` and `preview`, against a new model that tries every window. They had CR LF, padded blank lines, Unicode spaces, emoji, drawn boundary tests, and the largest count, context and gap. All agreed, and none changed when the matches were shuffled and repeated.
- 10,000 previews of license text, for two to six terms, each run again with a larger count and a larger limit.
- The default words on emoji, numbers and several scripts, and bad matches at the ends of Int.
- Runs of up to 400,000 accents, flags, joined emoji, paragraphs, nested matches and terms on one byte. The time grew in step with the input, to 1.4 s at most.

### Bug: a preview crosses a blank line though each paragraph has room for its own passage
**Input:** `preview` with limit 100, of

"We waive the fee for any invoice that is paid by cheque.\n\nInterest is due monthly, and so is the tax."

with four terms: "waive" at 3..8, "cheque" at 49..55, "Interest" at 58..66 and "tax" at 97..100.

**The right answer** shows all four terms and crosses no blank line. With count 2, the program gives one itself, 99 bytes long with its gap:
- 3..56, "[waive] the fee for any invoice that is paid by [cheque]."
- 58..101, "[Interest] is due monthly, and so is the [tax]."

The ticket asks for each passage to keep within its paragraph, and NOTES.md lets a core cross only if "rule 11 needs it". README.md's step 5 says that happens when the count or the limit has no room for a passage in each paragraph, or when a match crosses. None of those is so here. The numbered steps do lead to the program's answer, so a model of them agrees with it.

**What it did:** with the default count of 3, it ran the two clauses together as 3..101, "[waive] the fee for any invoice that is paid by [cheque].\n\n[Interest] is due monthly, and so is the [tax]."

It's rare. At limit 160, 8 of the license previews crossed a blank line, all among the 2,000 for five or six nearby words. All 8 would have fitted the count and the limit if they'd been parted there.

### For the owner to decide
These follow the rules as they're written, but could hurt a user. Each was seen in a preview.

1. **A passage can show a different number, or the opposite word.** Should more marks join? README.md names the last two of these, and not the others.

   | Text | Limit | Preview |
   |-|-|-|
   | "Take .5 mg daily" | 10 | "5 mg [daily]" |
   | "Take 1/2 tablet daily" | 14 | "2 tablet [daily]" |
   | `It says "-500 overdue"` | 12 | `500 [overdue]"` |
   | "Balance $-500 overdue" | 11 | "500 [overdue]" |
   | "The non–refundable deposit", with an en dash | 20 | "refundable [deposit]" |

2. **A match that holds part of a blank line can be left out, though there's room for it.** README.md's sample boundary test cuts only at spaces, so with it that's true of the word on each side of a blank line. Take "Hi Ann,\n\nRefund sent. We met last week, so please pay the invoice.", with terms at 9..15 and 58..65, and limit 40. The default test shows both. The sample gives only "last week, so please pay the [invoice.]". With the default test, a match that takes in its paragraph's last line feed is lost in the same way. Should the sample cut at line feeds too?
3. **Terms in more paragraphs than the count bring back the whole run-on preview.** This is the open question in NOTES.md. Searching "Hi Ann,\n\nYour refund is on its way.\n\nBob\n\n> Where is my money?" for "Ann", "refund", "Bob" and "money", with limit 160, gives one passage across three blank lines.
4. **A paragraph's own opening punctuation is dropped,** though no word was cut off. "Run this:\n\n! grep refund file", with limit 160, gives "grep [refund] file".
5. **Some lines that look blank part nothing:** a lone ">" in a quoted reply, a no-break space or a form feed. "> Hi Ann,\n>\n> Your refund is on its way.\n>\n> Bob" is shown whole for "refund", with limit 160.
6. **A preview can show nothing useful.** "ids 1,2,3,4,5,6,7,8,9,10,11,12", with a match on "11" and limit 20, gives "ids". With no matches and limit 20, a byte order mark, twelve CR LFs and "Hi Ann, thanks" give just the invisible mark.
7. **A very large count takes quadratic time in `preview` too.** README.md warns of that only for `pick`. A core for each of 5,000 terms took 1.2 s, and for each of 20,000 it took 20 s.
