import ./samples { picture }

expect ruler(4) == "1"
expect ruler(12) == "1       5         10"

test "row numbers are aligned" {
  lines = draw_board(board.empty(2, 10))
  expect lines[..2] == ["    1", " 1  ? ?"] and lines[10] == "10  ? ?"
}

test "wide pictures go one above the other" {
  middle = "#".repeat(19)
  lines = draw_pair(picture("#{middle}."), picture(".{middle}#"))
  expect lines.size == 5 and lines[1].starts_with("1  @ #") and lines[4].ends_with("# @")
}
