#!/bin/sh
# A program that adds the package has to be able to prove that its calls never panic, or else it
# can't be released with that claim. The package's own proofs don't show that it can.
set -e
package=$PWD
folder=$(mktemp -d)
trap 'rm -rf "$folder"' EXIT

# Releases the program on standard input, which should print 1. It gets a new project and no cache,
# since a proof that's left from the package or from another program could hide a gap.
release() (
  cd "$(mktemp -d "$folder/XXXXXX")"
  stet new . tool empty < /dev/null
  stet add "$package" local/excerpts < /dev/null
  cat > src/main.stet
  stet release --fresh
  test "$(out/main)" = 1
)

release_count() {
  call=$1 type=$2 term=$3
  release <<END
import local/excerpts { Match }

type Risk = fee | late

fn count_passages(text: Str, matches: [Match<$type>]) -> Int {
  claim never panics

  excerpts.$call(text, matches, limit: 40).size
}

fn main() {
  matches = [Match { term: $term, start: 4, end: 7 }]
  Console.print("{count_passages("The fee is late.", matches)}")
}
END
}

release_count pick Risk Risk.fee
release_count pick Int 1
release_count preview Risk Risk.fee
