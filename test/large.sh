#!/bin/sh
# Runs the built program on a pack that's larger than a studio's is likely to be.
set -e
. "$(dirname "$0")/expectations"
. "$(dirname "$0")/pictures"
. "$(dirname "$0")/large_packs"

largest_pack > largest
expect_exit 1 "$PROGRAM" largest
tail -n 1 out

# Each puzzle's artwork is a solution, and the search settles every one that stalls.
test "$(grep -c '^  ok \|^  FAIL ' out)" = 306
if grep 'stale clues\|no solution\|gave up' out; then exit 1; fi
test "$(grep -c ': multiple solutions$' out)" = "$(grep -c 'Both of these match' out)"

# Retouching the largest puzzles is left to slow/retouch.sh.
ordinary_pack > ordinary
retouch_pack ordinary mended retouches
expect_mended ordinary mended retouches
