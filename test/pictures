# Shell functions that make large pictures and puzzles, for the scripts beside this file.

# Prints a random picture, given a seed, a size and the percentage to fill.
random_picture() {
  awk -v seed="$1" -v size="$2" -v percent="$3" 'BEGIN {
    for (y = 0; y < size; y++) {
      row = ""
      for (x = 0; x < size; x++) {
        seed = seed * 16807 % 2147483647
        row = row (seed % 100 < percent ? "#" : ".")
      }
      print row
    }
  }'
}

# Reads a picture, and prints a puzzle with the given name and with clues to match.
as_puzzle() {
  awk -v name="$1" '
    function clue(line,    runs, count, i, text) {
      gsub(/\./, " ", line)
      count = split(line, runs, " ")
      for (i = 1; i <= count; i++) text = text " " length(runs[i])
      return count ? text : " 0"
    }
    {
      picture = picture "\n" $0
      rows = rows (NR > 1 ? "," : "") clue($0)
      width = length($0)
      for (x = 1; x <= width; x++) column[x] = column[x] substr($0, x, 1)
    }
    END {
      for (x = 1; x <= width; x++) columns = columns (x > 1 ? "," : "") clue(column[x])
      print "puzzle: " name "\nrows:" rows "\ncolumns:" columns picture
    }'
}
