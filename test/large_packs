# Shell functions that make large packs and retouch them, for large.sh and slow/retouch.sh. They need
# those in pictures and expectations.

random_puzzle() { random_picture "$@" | as_puzzle Random; }

# Prints a pack of 300 puzzles of 25 by 25.
ordinary_pack() {
  printf 'chapter: Large\nallows: hard\n'
  for seed in $(seq 300); do random_puzzle "$seed" 25 60; done
}

# Prints that pack, with five more puzzles of 100 by 100 and one of 200 by 200.
largest_pack() {
  ordinary_pack
  for seed in $(seq 5); do random_puzzle "$seed" 100 70; done
  random_puzzle 1 200 85
}

# Retouches the pack $1, saves it as $2 and puts the report in $3. Any other arguments are options.
retouch_pack() {
  original=$1 saved=$2 report=$3
  shift 3
  expect_exit 1 "$PROGRAM" "$@" --guesses 0 --retouch 2 --tries 100 --save "$saved" "$original"
  mv out "$report"
  tail -n 1 "$report"
}

count_passing() { "$PROGRAM" --guesses 0 "$1" | grep -c '^  ok '; }

# Takes the same three files. Each retouch that's saved has to make one more puzzle pass, and only
# the cells in the report may change.
expect_mended() {
  original=$1 saved=$2 report=$3
  found=$(grep -c 'Retouch: change' "$report")
  test "$(count_passing "$saved")" = "$(($(count_passing "$original") + found))"
  grep -v : "$original" > old_cells
  grep -v : "$saved" > new_cells
  test "$(cmp -l old_cells new_cells | wc -l)" -eq "$(grep -c ' fill row \| clear row ' "$report")"
}
