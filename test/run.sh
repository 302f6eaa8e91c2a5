#!/bin/sh
# Tests the output and exit codes of the built program, $PROGRAM. It runs in an empty folder.
set -e
set -u

# Runs a command, saves what it prints in the files out and err, and checks its exit code.
expect_exit() {
  expected_code=$1
  shift
  code=0
  "$@" > out 2> err || code=$?
  if [ "$code" != "$expected_code" ]; then
    echo "$*: expected exit code $expected_code, but got $code: $(cat err)"
    exit 1
  fi
}

expect_text() {
  grep -qF -- "$2" "$1" || { echo "expected '$2' in $1, but got: $(cat "$1")"; exit 1; }
}

printf 'chapter: One\nallows: easy\npuzzle: Corner\nrows: 2, 1\ncolumns: 2, 1\n##\n#.\n' > pack
expect_exit 0 "$PROGRAM" pack
expect_text out '1 puzzle: 1 passed, 0 failed'

sed 's/^#\.$/##/' pack > retouched
expect_exit 1 "$PROGRAM" < retouched
expect_text out 'row 2 says 1, but the picture has 2'

expect_exit 2 "$PROGRAM" missing
expect_text err 'no such file or folder'

expect_exit 0 "$PROGRAM" --help
expect_text out usage

# A report that can't be written is an error, whether the pack passes or fails.
check_without_output() { "$PROGRAM" "$1" >&-; }
for file in retouched pack; do
  expect_exit 2 check_without_output "$file"
  expect_text err "faircheck: the report couldn't be written"
done

# Nothing is saved unless the report that describes it has been written.
save_without_output() { "$PROGRAM" --retouch 1 --save unseen retouched >&-; }
expect_exit 2 save_without_output
test ! -e unseen

expect_exit 2 "$PROGRAM" --retouch 1 --save missing/pack retouched
expect_text err "faircheck: the pack couldn't be saved"

expect_exit 1 "$PROGRAM" --retouch 1 --save retouched retouched
sed 's/^#\.$/##/; s/2, 1/2, 2/' pack | cmp - retouched
expect_exit 0 "$PROGRAM" retouched
