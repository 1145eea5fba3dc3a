# Notes

## Open questions about the spec
- **Is a passage still the shortest once it has context?** It can't be. So context is off unless the caller asks for it, and then rule 1 is about the passage's `core`.
- **Should a later passage favor terms that haven't been shown yet?** The spec only ranks the first. Here every passage is ranked the same way, in the text that the earlier ones left.

## Rules that must always hold
1. No passage within the limit covers more distinct terms than my first one, and none that covers as many is shorter.
2. No passage is longer than my limit.
3. No passage or highlight splits a word or a character.
4. My passages never overlap.
5. The order of my matches doesn't matter.
6. Every match that a passage covers is highlighted, and nothing else is.
7. Each passage costs about one sweep over the sorted matches.

## Other rules that a user would notice
- The `terms` of a passage or a highlight are a Set, because a caller's variant has no order to sort by. Results compare equal in any order of the matches, but a loop over the Set meets terms that matched exactly the same bytes in the order that they arrived.
- If several matches are bad, the failure names the one with the lowest offsets.
- Passages may touch, and highlights that only touch stay separate.
- A match that a passage's edge cuts through isn't highlighted or counted there.
- Context drops the spaces at its outer ends, and leading punctuation that closed a word which was cut off, if the boundary test allows a cut there. That punctuation is any run of `.,;:!?)]` that a space follows, except at the very start of the text.
- The default boundary test treats a run of flag emoji as one word.
