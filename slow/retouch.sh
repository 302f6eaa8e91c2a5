#!/bin/sh
# Runs test/large.sh, and has it retouch its largest puzzles too. Then does that with --brief.
# Run `stet build` first.
set -e
top=$(cd "$(dirname "$0")/.." && pwd)
scratch=$(mktemp -d)
trap 'rm -r "$scratch"' EXIT
cd "$scratch"
PROGRAM="$top/tmp/main" RETOUCH_ALL=yes sh "$top/test/large.sh"

# With --brief, the same pack is saved. All that's left under the headings is each retouch's words.
# No guesses are allowed, so no heading says that there are multiple solutions.
code=0
"$top/tmp/main" --brief --guesses 0 --retouch 2 --tries 100 --save briefly pack > brief || code=$?
test "$code" = 1
cmp mended briefly
awk '!/^        / || /^ *(Retouch:|fill row|clear row) /' retouches | diff - brief
