#!/bin/sh
# Runs the benchmark, which takes about twenty seconds. If any of its cases took quadratic time, it
# would need hours.
set -e
mkdir -p tmp
stet build bench/main.stet -o tmp/bench
timeout 60 tmp/bench > tmp/bench.txt
sed 's/ in [0-9]* ms$//' tmp/bench.txt > tmp/counts.txt
diff tmp/counts.txt - <<END
words: 1 passages
words: 10 passages
words: 1000 passages
no limit: 10 passages
distinct terms: 10 passages
nested: 1 passages
one word: 0 passages
accents: 0 passages
flags: 0 passages
emoji: 10 passages
ties: 100 passages
list: 1 passages
hyphens: 1 passages
slashes: 1 passages
underscores: 1 passages
hyphens with accents: 1 passages
ties of 8 terms: 100 passages
ties of distinct terms: 50 passages
END
