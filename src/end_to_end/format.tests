// What happens to a pack that has a mistake in its format, or unusual line endings.
import server/scenarios { CommandResult, run_command }
import ../main { with_tool }
import ./packs { chapter, corner, example_pack, good_pack, heart, house, keeping }

// ## Mistakes

test "only the first mistake is reported, and no puzzle before it is checked" with scenarios {
  with_tool(() => {
    expect run_command("", input: good_pack + "\nchapter:\nallows: nothing")
      == CommandResult { exit_code: 2, stderr: "faircheck: line 8: expected `chapter: NAME`\n" }
  })
}

test "a picture's uneven row is a mistake, even after a good puzzle" with scenarios {
  input = chapter("Town", :easy, [corner, "puzzle: Step\nrows: 1, 2\ncolumns: 2, 1\n#.\n##."])
  stderr = "faircheck: line 12: this row of the picture isn't as wide as the first\n"
  with_tool(() => {
    expect run_command("", input: input) == CommandResult { exit_code: 2, stderr }
  })
}

test "a pack with no puzzles is refused" with scenarios {
  input = "// Nothing was exported.\n" + chapter("Town", :easy, [])
  stderr = "faircheck: line 4: the pack has no puzzles\n"
  with_tool(() => {
    expect run_command("", input: input) == CommandResult { exit_code: 2, stderr }
  })
}

test "keeping a cell that's outside the picture is a mistake" with scenarios {
  input = chapter("Pets", :easy, [keeping("1 1, 5-6 2", heart)])
  stderr = "faircheck: line 6: an item to keep is outside the picture\n"
  with_tool(() => {
    expect run_command("", input: input) == CommandResult { exit_code: 2, stderr }
  })
}

test "a damaged pack is either checked or refused" (position: u16, new_byte: u8?) with scenarios {
  var input = copy good_pack.bytes
  index = Int(position) % input.size
  if new_byte is some(byte) { input[index] = byte } else { input.truncate(index) }
  with_tool(() => {
    scenarios.write_file("damaged.txt", input)
    outcome = run_command("damaged.txt")
    if outcome.exit_code == 2 {
      expect outcome.stdout == "" and outcome.stderr.starts_with("faircheck: line ")
    } else {
      expect outcome.stderr == "" and outcome.stdout.contains(" passed, {outcome.exit_code} failed")
    }
  })
}

// ## Line endings

test "a pack whose lines end in bare carriage returns can't hide in a comment" with scenarios {
  example = example_pack.utf8_lossy()
  input = example.lines()[..13].join("\n") + "\n" + example.replace("\n", "\r")
  stderr = "faircheck: line 14: the line has a carriage return inside it\n"
  with_tool(() => {
    expect run_command("", input: input) == CommandResult { exit_code: 2, stderr }
  })
}

test "a puzzle whose lines end in bare carriage returns can't hide in a name" with scenarios {
  input = chapter("Town", :easy, [house.replace("\n", "\r") + "\r" + heart])
  stderr = "faircheck: line 3: the line has a carriage return inside it\n"
  with_tool(() => {
    expect run_command("", input: input) == CommandResult { exit_code: 2, stderr }
  })
}

test "carriage returns in the space at either end of a line are ignored, and saved" with scenarios {
  input = "// From another editor\r\nchapter: Town\r\r\nallows: easy\n\r"
    + heart.replace("\n", " \r\n")
    + " \r"
  expected = """
    Chapter: Town (allows easy)
      ok    Heart (line 4): easy

    1 puzzle: 1 passed, 0 failed

    """
  with_tool(() => {
    expect run_command("", input: input) == CommandResult { stdout: expected }

    indented = input.replace("\n", "\n\r \r")
    stale = indented.replace("3, 1", "3, 2")
    expect run_command("--retouch 0 --save out.txt", input: stale).exit_code == 1
    expect scenarios.read_file("out.txt") == indented
  })
}
