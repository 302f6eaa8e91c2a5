#!/bin/sh
# Tests the output and exit codes of the built program, $PROGRAM. It runs in an empty folder.
set -e
set -u
. "$(dirname "$0")/expectations"

printf 'chapter: One\nallows: easy\npuzzle: Corner\nrows: 2, 1\ncolumns: 2, 1\n##\n#.\n' > pack
expect_exit 0 "$PROGRAM" pack
expect_text out '1 puzzle: 1 passed, 0 failed'

sed 's/^#\.$/##/' pack > stale
expect_exit 1 "$PROGRAM" < stale
expect_text out 'row 2 says 1, but the picture has 2'

expect_exit 2 "$PROGRAM" missing
expect_text err 'no such file or folder'

expect_exit 0 "$PROGRAM" --help
expect_text out usage

# A report that can't be written is an error, whether the pack passes or fails.
check_without_output() { "$PROGRAM" "$1" >&-; }
for file in stale pack; do
  expect_exit 2 check_without_output "$file"
  expect_text err "faircheck: the report couldn't be written"
done

# Nothing is saved unless the report that describes it has been written.
save_without_output() { "$PROGRAM" --retouch 1 --save unseen stale >&-; }
expect_exit 2 save_without_output
test ! -e unseen

expect_exit 2 "$PROGRAM" --retouch 1 --save missing/pack stale
expect_text err "faircheck: the pack couldn't be saved"

expect_exit 1 "$PROGRAM" --retouch 1 --save stale stale
sed 's/^#\.$/##/; s/2, 1/2, 2/' pack | cmp - stale
expect_exit 0 "$PROGRAM" stale

# A new file gets the usual permissions.
umask 027
expect_exit 0 "$PROGRAM" --retouch 0 --save fresh pack
test "$(ls -l fresh | cut -c 1-10)" = -rw-r-----

# A stream isn't compared with what it held, even if it's redirected to a file that the report fills.
expect_exit 0 "$PROGRAM" --retouch 0 pack
cat out pack > report_and_pack
ln -s /dev/stdout link_to_stdout
for stream in /dev/stdout /dev/fd/1 link_to_stdout; do
  expect_exit 0 "$PROGRAM" --retouch 0 --save "$stream" pack
  cmp report_and_pack out
  "$PROGRAM" --retouch 0 --save "$stream" pack | cmp report_and_pack -
done

expect_exit 0 "$PROGRAM" --retouch 0 --save /dev/stderr pack
cmp pack err
expect_exit 0 "$PROGRAM" --retouch 0 --save /dev/fd/3 pack 3> third
cmp pack third
expect_exit 0 "$PROGRAM" --retouch 0 --save /dev/null pack

# Prints a pack that has a byte-order mark, CR LF, indentation, an escape in a name and no last
# line feed, given its two clue lines.
odd_pack() {
  printf '\357\273\277chapter: Café\r\nallows: easy\r\n\r\n  // Its leg was moved.\r\n'
  printf '  puzzle: Sto\033ol\r\n  %s\r\n  %s \r\n\t###\r\n\t.#.' "$1" "$2"
}

# The report replaces the escape, and the pack that follows it keeps every one of those bytes.
odd_pack 'rows:3,1 1' 'columns:2,1,2' > odd
expect_exit 1 "$PROGRAM" --brief --retouch 0 --save /dev/stdout < odd
{
  printf 'Chapter: Café (allows easy)\n'
  printf '  FAIL  Sto\357\277\275ol (line 5): stale clues (as written: easy)\n'
  printf "        Retouch: only the clues, and it's easy.\n\n"
  printf '1 puzzle: 0 passed, 1 failed\nRetouches: 1 found, 0 not found\n'
  odd_pack 'rows: 3, 1' 'columns: 1, 2, 1'
} | cmp - out

mkfifo pipe
timeout 60 cat pipe > piped &
expect_exit 0 "$PROGRAM" --retouch 0 --save pipe pack
wait
cmp pack piped

# Saves to $1, and runs the command $2 once the run has begun. It has begun by the time that it has
# taken more blank lines than a pipe can hold.
save_during() {
  { yes '' | head -n 2000000; eval "$2"; cat pack; } | "$PROGRAM" --retouch 0 --save "$1"
}

expect_refusal() {
  expect_exit 2 save_during "$@"
  expect_text out '1 puzzle: 1 passed, 0 failed'
  expect_text err 'changed during the run'
}

# An edit is noticed even if it keeps the size and the date, and a new date alone is no change.
echo old > edited
touch -r pack edited
expect_refusal edited 'echo new > edited; touch -r pack edited'
expect_text edited new
expect_exit 0 save_during edited 'touch -t 200001010000 edited'
expect_text edited Corner

# FILE may also go with its folder, or become another kind of thing.
mkdir folder
echo old > folder/pack
expect_refusal folder/pack 'rm -r folder'
expect_refusal edited 'rm edited; mkfifo edited'
expect_refusal edited 'rm edited; echo new > edited'
expect_text edited new
