#!/bin/sh
# A program that adds the package has to prove its `proved require`s again, for the boundary tests
# that it passes. If it can't, it can't be released.
set -e
package=$PWD
folder=$(mktemp -d)
trap 'rm -rf "$folder"' EXIT
stet new "$folder/importer" tool empty
cd "$folder/importer"
stet add "$package" local/excerpts
cat > src/main.stet <<'END'
import local/excerpts { Match }

// The proof can assume nothing of this test, which keeps state, uses a port and answers anything.
fn with_any_test(text: Str, matches: [Match<Str>], limit: Size, count: Size, context: Size) {
  var asked = Set<Size>()
  _ = excerpts.pick(text, matches, limit, count, context, (_, at) => {
    asked.add(at) == (Random.below(2) == 0)
  })
}

fn main() {
  text = Env.get("TEXT") else "Please pay the invoices."
  matches = [Match { term: "invoice", start: 15, end: 22 }]
  var known = Map<Size, Bool>()
  passages = excerpts.pick(text, matches, 40, is_boundary: (whole, at) => {
    known.get_or_insert_by(at, () => excerpts.is_word_boundary(whole, at))
  })

  Console.print("{passages == excerpts.pick(text, matches, 40)}")
  _ = with_any_test(text, matches, Random.below(99), Random.below(99), Random.below(99))
}
END
stet prove --thorough

# This one never calls `pick`, so its proof can't lean on anything that only `pick` reaches.
cat > src/main.stet <<'END'
import local/excerpts { Match }

fn with_any_test(text: Str, matches: [Match<Str>], limit: Size, count: Size, gap: Size) {
  var asked = Set<Size>()
  context = Random.below(99)
  _ = excerpts.preview(text, matches, limit, count, context, gap: gap, is_boundary: (_, at) => {
    asked.add(at) == (Random.below(2) == 0)
  })
}

fn main() {
  text = Env.get("TEXT") else "Please pay the invoices."
  matches = [Match { term: "invoice", start: 15, end: 22 }]
  var known = Map<Size, Bool>()
  cached = excerpts.preview(text, matches, 40, is_boundary: (whole, at) => {
    known.get_or_insert_by(at, () => excerpts.is_word_boundary(whole, at))
  })

  at_spaces = excerpts.preview(text, matches, 40, is_boundary: (whole, at) => {
    whole[at] == ' ' or whole[at - 1] == ' '
  })

  Console.print("{cached == excerpts.preview(text, matches, 40)} {cached == at_spaces}")
  _ = with_any_test(text, matches, Random.below(99), Random.below(99), Random.below(99))
}
END
stet prove --thorough
