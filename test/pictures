# Shell functions that make large pictures and puzzles, for the scripts beside this file and in slow/.

# Prints a random picture, given a seed, a size and the percentage to fill.
random_picture() {
  awk -v seed="$1" -v size="$2" -v percent="$3" 'BEGIN {
    for (y = 0; y < size; y++) {
      row = ""
      for (x = 0; x < size; x++) {
        seed = seed * 16807 % 2147483647
        row = row (seed % 100 < percent ? "#" : ".")
      }
      print row
    }
  }'
}

# Prints a silhouette of eight overlapping discs, given a seed and a size.
disc_picture() {
  awk -v seed="$1" -v size="$2" '
    function percent(low, high) {
      seed = (seed + 1) * 48271 % 2147483647
      return size * (low + (high - low) * seed / 2147483647) / 100
    }
    BEGIN {
      for (i = 0; i < 8; i++) {
        cx[i] = percent(20, 80); cy[i] = percent(20, 80); r[i] = percent(8, 25)
      }
      for (y = 0; y < size; y++) {
        row = ""
        for (x = 0; x < size; x++) {
          cell = "."
          for (i = 0; i < 8; i++) if ((x - cx[i]) ^ 2 + (y - cy[i]) ^ 2 <= r[i] ^ 2) cell = "#"
          row = row cell
        }
        print row
      }
    }'
}

# Reads a picture, and prints a puzzle with the given name and with clues to match.
as_puzzle() {
  awk -v name="$1" '
    function clue(line,    runs, count, i, text) {
      gsub(/\./, " ", line)
      count = split(line, runs, " ")
      for (i = 1; i <= count; i++) text = text " " length(runs[i])
      return count ? text : " 0"
    }
    {
      picture = picture "\n" $0
      rows = rows (NR > 1 ? "," : "") clue($0)
      width = length($0)
      for (x = 1; x <= width; x++) column[x] = column[x] substr($0, x, 1)
    }
    END {
      for (x = 1; x <= width; x++) columns = columns (x > 1 ? "," : "") clue(column[x])
      print "puzzle: " name "\nrows:" rows "\ncolumns:" columns picture
    }'
}
