#!/bin/sh
# Runs the benchmark of previews, which takes about fifteen seconds. If choosing a core cost a sweep for
# each earlier core, it would run out of time.
set -e
mkdir -p tmp
stet build bench/previews.stet -o tmp/previews
timeout 60 tmp/previews > tmp/previews.txt
sed 's/ in [0-9]* ms$//' tmp/previews.txt > tmp/preview_counts.txt
diff tmp/preview_counts.txt - <<END
8 terms: 3 passages
distinct terms: 3 passages
distinct terms: 100 passages
a core for each term: 5000 passages
a paragraph for each match: 3 passages
5000 cores among paragraphs: 5000 passages
a window of a million parts: 1 passages
one blank line: 1 passages
line feeds: 1 passages
list: 1 passages
hyphens: 1 passages
one word: 0 passages
opening after spaces: 1 passages
END
