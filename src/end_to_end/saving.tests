// What --save writes, and when it leaves FILE alone.
import file_details
import io
import sim
import tasks
import server/scenarios { CommandResult, HostProcess, run_command, start_command }
import ../main { with_tool }
import ./packs { chapter, corner, dot, good_pack, heart, house }

// Its picture has outgrown its clues, and needs one cell cleared.
const kite = "puzzle: Kite\nrows: 2, 2\ncolumns: 2, 2\n##..\n##..\n..#.\n...#"

// Heart passes, so the odd spacing of its clues has to be saved as it is.
const town_pack = "// Spring pack\n" + chapter("Town", :easy, [
  heart.replace("rows: 1 1, 5, 5", "rows: 1 1,5,  5"),
  "",
  "// The chimney is new.",
  house,
  "",
  kite,
])

fn mended_town_pack() -> Text {
  town_pack
    .replace("rows: 1, 3, 5", "rows: 1, 4, 5")
    .replace("3 1, 5, 1", "3 1, 6, 1")
    .replace("s: 2, 2\n", "s: 2, 2, 0, 1\n")
    .replace("\n..#.\n", "\n....\n")
}

// ## What's saved

test "the saved pack has every retouch, and passes" with scenarios {
  before = """
    Chapter: Town (allows easy)
      ok    Heart (line 4): easy
      FAIL  House (line 14): stale clues (as written: easy)
            These clues don't match the picture:
              row 2 says 3, but the picture has 4
              column 6 says 5, but the picture has 6
            To match it, write:
              rows: 1, 4, 5, 7, 1 1, 1 1 1, 5
              columns: 1, 5, 3 1, 4 2, 3 1, 6, 1
            Retouch: only the clues, and it's easy.
      FAIL  Kite (line 25): stale clues (as written: easy)
            These clues don't match the picture:
              row 3 has no clue, but the picture has 1
              row 4 has no clue, but the picture has 1
              column 3 has no clue, but the picture has 1
              column 4 has no clue, but the picture has 1
            To match it, write:
              rows: 2, 2, 1, 1
              columns: 2, 2, 1, 1
            Retouch: change 1 cell, and it's easy:
              clear row 3, column 3
                 1
              1  # # . .
              2  # # . .
              3  . . - .
              4  . . . #
              rows: 2, 2, 0, 1
              columns: 2, 2, 0, 1

    3 puzzles: 1 passed, 2 failed
    Retouches: 2 found, 0 not found

    """
  after = """
    Chapter: Town (allows easy)
      ok    Heart (line 4): easy
      ok    House (line 14): easy
      ok    Kite (line 25): easy

    3 puzzles: 3 passed, 0 failed
    Retouches: 0 found, 0 not found

    """
  with_tool(() => {
    scenarios.write_file("pack.txt", town_pack)
    for (file, from) in [("out.txt", "pack.txt"), ("piped.txt", ""), ("pack.txt", "pack.txt")] {
      expect scenarios.read_file("pack.txt") == town_pack
      expect run_command("--retouch 2 --save {file} {from}", input: town_pack)
        == CommandResult { exit_code: 1, stdout: before }
      expect scenarios.read_file(file) == mended_town_pack()
      expect run_command("--retouch 0 {file}") == CommandResult { stdout: after }
    }
  })
}

test "a puzzle with no retouch is saved as it was, even if its clues are stale" with scenarios {
  stale = good_pack.replace("##\n#.", "#.\n.#")
  with_tool(() => {
    for (options, input, exit_code) in [
      ("1", good_pack[..], 0),
      ("0", stale[..], 1),
      ("1 --tries 0", stale[..], 1),
    ] {
      scenarios.write_file("out.txt", "old")
      expect run_command("--save out.txt --retouch {options}", input: input).exit_code == exit_code
      expect scenarios.read_file("out.txt") == input
    }
  })
}

// ## Failures

test "a mistake in the format saves nothing" with scenarios {
  with_tool(() => {
    expect run_command("--retouch 2 --save pack.txt", input: town_pack + "#").exit_code == 2
    expect scenarios.read_file("pack.txt") == good_pack
  })
}

test "a save that fails says so, and leaves the old file" with scenarios {
  with_tool(() => {
    scenarios.main_host().edit_disk(disk => { disk.free_bytes = 100 })
    outcome = run_command("--retouch 2 --save pack.txt", input: town_pack)
    expect outcome.exit_code == 2 and outcome.stdout.ends_with("2 found, 0 not found\n")
    expect outcome.stderr.starts_with("faircheck: the pack couldn't be saved: \"pack.txt\": ")
    expect scenarios.read_file("pack.txt") == good_pack
  })
}

test "a save into a missing folder fails after the report, and creates nothing" with scenarios {
  report = """
    Chapter: Town (allows easy)
      ok    Corner (line 3): easy

    1 puzzle: 1 passed, 0 failed
    Retouches: 0 found, 0 not found

    """
  with_tool(() => {
    scenarios.write_file("pack.txt", chapter("Town", :easy, [corner]))
    names = io.list_names(".")
    outcome = run_command("--retouch 1 --save missing/out.txt pack.txt")
    expect outcome.exit_code == 2 and outcome.stdout == report
    expect outcome.stderr.contains("couldn't be saved")
    expect io.list_names(".") == names and names.has("pack.txt")
  })
}

test "a pack that's saved over itself is never left partly written" with scenarios {
  with_tool(() => {
    scenarios.write_file("pack.txt", town_pack)
    scenarios.check_all_or_nothing("--retouch 2 --save pack.txt pack.txt")
  })
}

// ## Changes to FILE during the run

const added_puzzle = dot + "\n"

fn outcome_of(process: HostProcess) -> CommandResult {
  exit_code = process.wait_for_exit(1m) else panic("the run ends")
  CommandResult { exit_code, stdout: process.stdout(), stderr: process.stderr() }
}

// Gives a run the town pack on its standard input, but only after `meanwhile` has acted.
fn save_after(file: Str, meanwhile: fn()) -> CommandResult {
  process = start_command("--retouch 2 --save {file}")
  _ = tasks.sleep(1s)
  meanwhile()
  process.type_text(town_pack)
  process.close_input()
  outcome_of(process)
}

fn refusal_to_save(file: Str) -> CommandResult {
  CommandResult {
    exit_code: 2,
    stdout: run_command("--retouch 2", input: town_pack).stdout,
    stderr: "faircheck: the pack couldn't be saved: \"{file}\" changed during the run\n",
  }
}

// Makes a file hold these contents, or removes it.
fn set_file(name: Str, contents: Str?) {
  if contents is some(text) { scenarios.write_file(name, text) } else { io.remove("./{name}") }
}

test "a puzzle that's added during the run isn't lost by saving" with scenarios {
  with_tool(() => {
    scenarios.write_file("pack.txt", town_pack)
    outcome =
      save_after("pack.txt", () => scenarios.write_file("pack.txt", town_pack + added_puzzle))
    expect scenarios.read_file("pack.txt") == town_pack + added_puzzle
    expect outcome == refusal_to_save("pack.txt")
  })
}

test "FILE is saved exactly when it holds what it did at the start, also through a link"
    with scenarios {
  states: List<Text?> = [none, "", town_pack, town_pack.replace("Kite", "Kilt"), town_pack + " "]
  (before, after, file) = (each(states), each(states), each("out.txt", "link.txt"))
  with_tool(() => {
    file_details.make_symlink("out.txt", "link.txt")
    set_file("out.txt", before)
    outcome = save_after(file, () => set_file("out.txt", after))
    if after == before {
      expect outcome == run_command("--retouch 2", input: town_pack)
      expect scenarios.read_file("out.txt") == mended_town_pack()
    } else {
      expect outcome == refusal_to_save(file)
      expect scenarios.read_file("out.txt") == after
    }

    expect file_details.link_target("link.txt") == "out.txt".bytes
  })
}

test "whenever the pack is edited, the edit is kept, except just before the new file takes its name"
    with scenarios {
  with_tool(() => {
    var outcomes = List<Text>(), operation = 0
    loop {
      operation += 1
      scenarios.write_file("pack.txt", town_pack)
      (outcome, edit_made) = sim.pause_at_file_operation(
        operation,
        1m,
        () => run_command("--retouch 2 --save pack.txt pack.txt"),
        _ => scenarios.write_file("pack.txt", town_pack + added_puzzle),
      )

      if edit_made is none { break }
      saved = scenarios.read_file("pack.txt")
      if outcome.exit_code == 2 {
        expect outcome.stderr == refusal_to_save("pack.txt").stderr
        expect saved == town_pack + added_puzzle
        outcomes.push("refused")
      } else if saved == mended_town_pack() + added_puzzle {
        outcomes.push("read")
      } else if saved == town_pack + added_puzzle {
        outcomes.push("made after the save")
      } else {
        expect saved == mended_town_pack()
        outcomes.push("lost")
      }
    }

    // These are the library's operations from its last look at the file up to the rename. The new
    // file has been written and synced before them.
    expect outcomes.count(kind => kind == "lost") == 5
    outcomes.dedup()
    expect outcomes == ["read", "refused", "lost", "made after the save"]
  })
}

test "of two runs that save to one file at once, only one does" with scenarios {
  with_tool(() => {
    packs = [town_pack, good_pack + "\n"]
    runs = packs.map(_ => start_command("--retouch 0 --save pack.txt"))
    _ = tasks.sleep(1s)
    for at, run in runs { run.type_text(packs[at]) }
    for run in runs { run.close_input() }
    expect runs.map(run => outcome_of(run).exit_code) is [1, 2] | [2, 0]
  })
}
