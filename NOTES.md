# Notes

## Open questions about the spec
None.

## Rules that must always hold
These hold for both `pick` and `preview`, unless they name one.

1. No passage within the limit covers more distinct terms than my first one from `pick`, and none that covers as many is shorter. With context, that's about the passage's `core`.
2. Unless the count is 0, a preview never shows fewer distinct terms than the best single passage within the limit, even one that crosses a blank line. This wins over the rules about blank lines.
3. No passage is longer than my limit, and nor is a whole preview, with its gaps.
4. No passage or highlight splits a word or a character. With the default words, in a word of up to 40 characters, that takes in hyphenated words, times and numbers as README.md defines them, such as "-5", ".5", "1/2", "1½" and digits that no-break spaces group.
5. My passages never overlap.
6. The order of my matches doesn't matter, apart from the order in which a loop meets terms that matched the same bytes.
7. Every match that a passage covers is highlighted, and nothing else is. So one that its edge cuts through isn't highlighted or counted there.
8. A preview's passage holds part of a blank line only if it's the text's opening, or if its core is a best window whose parts won't do. Neither context nor joining ever brings any in. README.md defines blank lines and those parts.
9. Each passage from `pick` costs about one sweep over the sorted matches. So does choosing each core of a preview, however large the count.
10. With the default words, the time grows only in step with the text, even for a megabyte of "a-a-a-…", "a_a_a_…", "1,1,1,…" or "1/1/1/…" with a match at each letter or digit.
11. A program that brings its own boundary test can still be proved. A program can also prove that its own call never panics, and be released with that claim.

## Other rules that a user would notice
- Passages from `pick` may touch. Highlights that only touch stay separate.
- Context drops the spaces at its outer ends, and leading punctuation that closed a word which was cut off, if the boundary test allows a cut there. That punctuation is each run of `.,;:!?)]` that a space follows, with or without a space before it.
- The start of a text or a paragraph comes before any indent. So to keep the punctuation that opens one, context needs room for the indent too, though it isn't shown.
- The default boundary test treats a run of flag emoji as one word. It never cuts just before an accent or an invisible mark, so a space that has one after it stays in the context, along with any leftovers before that.
- In the default words, a digit may be of any script, even one without spaces, so the Thai "๑๒:๓๐" is one word. A currency sign is any that Unicode files as one.
- A mark joins even if its neighbor has an accent or an invisible mark on it, and a minus sign opens the text if only such marks come before it. They all count toward a word's 40 characters.
- An underscore is any character that Unicode files as connector punctuation, such as "＿". In a long word it stands alone even beside an apostrophe.
- Only "." opens a number, and not the like marks of other languages. A letter of any script stops it, even one without spaces, so the Thai "ม.5" is parted as "Fig.5" is.
- While a preview's passages grow, each gap counts in full, even between two that will then be joined. The length that this last joining frees isn't offered again.
- If the boundary test allows no cut just after the leading white space, a text's opening starts at 0, with all of that space, and the space counts toward the limit.
- Terms that context brings in count toward rule 2, but not toward whether the best window's parts will do.
- If every match that fits the limit holds part of a blank line, once it's widened to whole words, the preview shows the best window of those, and not the opening.
