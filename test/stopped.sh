#!/bin/sh
# A run that's stopped during a long search has to leave the verdicts that it had reached.
set -e

# The second puzzle is a diagonal line, which takes minutes to search.
printf 'chapter: One\nallows: easy\npuzzle: Dot\nrows: 1\ncolumns: 1\n#\n' > pack
awk -v size=300 'BEGIN {
  for (i = 1; i < size; i++) { ones = ones ", 1"; blanks = blanks "." }
  print "puzzle: Diagonal\nrows: 1" ones "\ncolumns: 1" ones
  for (y = 0; y < size; y++) print substr(blanks, 1, y) "#" substr(blanks, y + 1)
}' >> pack

: > out
"$PROGRAM" --guesses 100000 pack > out &
checker=$!
for _ in $(seq 200); do
  if grep -q Dot out; then break; fi
  sleep 0.1
done

kill -KILL "$checker"
wait "$checker" || true
printf 'Chapter: One (allows easy)\n  ok    Dot (line 3): easy\n' | diff - out
