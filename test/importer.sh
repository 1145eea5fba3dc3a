#!/bin/sh
# A program that adds the package has to prove its `proved require`s again, for the boundary tests
# that it passes. If it can't, it can't be released.
set -e
package=$PWD
folder=$(mktemp -d)
trap 'rm -rf "$folder"' EXIT
stet new "$folder/importer" tool empty
cd "$folder/importer"
stet add "$package" local/excerpts
cat > src/main.stet <<'END'
import local/excerpts { Match }

fn main() {
  text = Env.get("TEXT") else "Please pay the invoices."
  matches = [Match { term: "invoice", start: 15, end: 22 }]
  var known = Map<Size, Bool>()
  passages = excerpts.pick(text, matches, 40, is_boundary: (whole, at) => {
    known.get_or_insert_by(at, () => excerpts.is_word_boundary(whole, at))
  })

  Console.print("{passages == excerpts.pick(text, matches, 40)}")
}
END
stet prove --thorough
