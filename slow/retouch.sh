#!/bin/sh
# Runs test/large.sh, and has it retouch its largest puzzles too. Run `stet build` first.
set -e
top=$(cd "$(dirname "$0")/.." && pwd)
scratch=$(mktemp -d)
trap 'rm -r "$scratch"' EXIT
cd "$scratch"
PROGRAM="$top/tmp/main" RETOUCH_ALL=yes sh "$top/test/large.sh"
