#!/bin/sh
# A program that adds the package has to be able to prove that its calls never panic, or else it
# can't be released with that claim. The package's own proofs don't show that it can.
set -e
package=$PWD
folder=$(mktemp -d)
trap 'rm -rf "$folder"' EXIT

# Releases the program on standard input, which should print 1. It gets a new project and no cache,
# since a proof that's left from the package or from another program could hide a gap.
release() (
  cd "$(mktemp -d "$folder/XXXXXX")"
  stet new . tool empty < /dev/null
  stet add "$package" local/excerpts < /dev/null
  cat > src/main.stet
  stet release --fresh
  test "$(out/main)" = 1
)

release_count() {
  call=$1 type=$2 term=$3
  release <<END
import local/excerpts { Match }

type Risk = fee | late

fn count_passages(text: Str, matches: [Match<$type>]) -> Int {
  claim never panics

  excerpts.$call(text, matches, limit: 40).size
}

fn main() {
  matches = [Match { term: $term, start: 4, end: 7 }]
  Console.print("{count_passages("The fee is late.", matches)}")
}
END
}

release_count pick Risk Risk.fee
release_count pick Int 1
release_count preview Risk Risk.fee

# This takes every argument from outside, and cuts out all that it's given, as markup does.
release_markup() {
  call=$1 type=$2 term=$3 more_arguments=$4
  release <<END
import local/excerpts { Match }

fn cut_out(text: Str, matches: [Match<$type>], sizes: [Size; 4]) -> Int {
  claim never panics
  claim terminates

  passages = excerpts.$call(text, matches, sizes[0], sizes[1], sizes[2]$more_arguments)
  for passage in passages {
    _ = passage.core.of(text)
    _ = passage.span.of(text)
    for piece in passage.pieces() {
      match piece {
        :plain(span) => _ = span.of(text)
        :highlighted(highlight) => _ = highlight.span.of(text)
      }
    }
  }

  passages.size
}

fn main() {
  matches = [Match<$type> { term: $term, start: 4, end: 7 }]
  Console.print("{cut_out("The fee is late.", matches, [40, 3, 10, 3])}")
}
END
}

at_spaces="is_boundary: (whole, at) => whole[at] == ' ' or whole[at - 1] == ' '"
release_markup pick Text '"fee"' ""
release_markup pick "(Int, Bool)" "(1, false)" ", $at_spaces"
release_markup preview "(Int, Bool)" "(1, false)" ", gap: sizes[3]"
release_markup preview Str '"fee"' ", gap: sizes[3], $at_spaces"

# This is README.md's sample test.
sample='is_boundary: (whole, at) => { " \t\r\n".has(whole[at - 1]) or " \t\r\n".has(whole[at]) }'
release_markup pick Text '"fee"' ", $sample"
release_markup preview Text '"fee"' ", gap: sizes[3], $sample"

# README.md gives this way to cut out a span, to a program that forbids guards in its own code.
release <<'END'
must only panic explicitly

import local/excerpts { Match, Span }

fn cut(text: Str, span: Span) -> Str {
  text.slice(span.start, span.end) else panic("the span came from this text")
}

fn main() {
  text = "Clause 1 is void."
  matches = [Match { term: "1", start: 7, end: 8 }]
  picked = excerpts.pick(text, matches, limit: 40)
  for passage in excerpts.preview(text, matches, limit: 40) {
    if picked.any(other => other.core == passage.core) { Console.print(cut(text, passage.core)) }
  }
}
END
