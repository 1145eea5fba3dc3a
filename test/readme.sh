#!/bin/sh
# Runs each example in README.md as a newcomer would, and expects what the comment on its print says.
set -e
package=$PWD
folder=$(mktemp -d)
trap 'rm -rf "$folder"' EXIT
cd "$folder"
awk '
  /^```stet$/ { file = "example" ++count ".txt"; next }
  /^```$/ { file = "" }
  file { print > file }
' "$package/README.md"

stet new my_search tool empty
cd my_search
stet add "$package" local/excerpts
for example in ../example*.txt; do
  cp "$example" src/main.stet
  stet run > ../printed
  sed -n 's|.*Console.print(.*)  // ||p' "$example" | diff ../printed -
done
