#!/bin/sh
# Runs the built program on a pack that's larger than a studio's is likely to be.
set -e

. "$(dirname "$0")/pictures"

puzzle() { random_picture "$@" | as_puzzle Random; }

{
  printf 'chapter: Large\nallows: hard\n'
  for seed in $(seq 300); do puzzle "$seed" 25 60; done
} > sample
{
  cat sample
  for seed in $(seq 5); do puzzle "$seed" 100 70; done
  puzzle 1 200 85
} > pack

code=0
"$PROGRAM" pack > out || code=$?
test "$code" = 1
tail -n 1 out

# Each puzzle's artwork is a solution, and the search settles every one that stalls.
test "$(grep -c '^  ok \|^  FAIL ' out)" = 306
if grep 'stale clues\|no solution\|gave up' out; then exit 1; fi
test "$(grep -c ': multiple solutions$' out)" = "$(grep -c 'Both of these match' out)"

# Each retouch that's saved makes one more puzzle pass, and only the cells in the report change.
# The largest puzzles are left to slow/retouch.sh.
if [ -n "$RETOUCH_ALL" ]; then cp pack sample; fi
count_passing() { "$PROGRAM" --guesses 0 "$1" | grep -c '^  ok '; }
code=0
"$PROGRAM" --guesses 0 --retouch 2 --tries 100 --save mended sample > retouches || code=$?
test "$code" = 1
tail -n 1 retouches
found=$(grep -c 'Retouch: change' retouches)
test "$(count_passing mended)" = "$(($(count_passing sample) + found))"
grep -v : sample > old_cells
grep -v : mended > new_cells
test "$(cmp -l old_cells new_cells | wc -l)" -eq "$(grep -c ' fill row \| clear row ' retouches)"
