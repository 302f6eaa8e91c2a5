#!/bin/sh
# Retouches all of the pack that test/large.sh checks, with and without --brief.
# Run `stet build` first.
set -e
top=$(cd "$(dirname "$0")/.." && pwd)
. "$top/test/expectations"
. "$top/test/pictures"
. "$top/test/large_packs"

PROGRAM="$top/tmp/main"
scratch=$(mktemp -d)
trap 'rm -r "$scratch"' EXIT
cd "$scratch"

largest_pack > largest
retouch_pack largest mended retouches
expect_mended largest mended retouches

# With --brief, the same pack is saved. All that's left under the headings is each retouch's words.
# No guesses are allowed, so no heading says that there are multiple solutions.
retouch_pack largest mended_briefly brief --brief
cmp mended mended_briefly
awk '!/^        / || /^ *(Retouch:|fill row|clear row) /' retouches | diff - brief
