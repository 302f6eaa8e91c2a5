// These tests of the command line run the real main on a simulated machine. So do those in
// end_to_end/, which has a file for each other subject.
import server/scenarios { CommandResult, run_command }
import ./end_to_end/packs { chapter, good_pack, heart }

// Runs the scene on a machine that has the tool, and a good pack in pack.txt.
pub fn with_tool(scene: fn()) {
  scenarios.run(main, autostart: false, files: [("pack.txt", good_pack)], scene)
}

const readme: [u8] = embed "../README.md"

test "the pack at the top of README.md gives the reports that are shown" with scenarios {
  text = readme.utf8_lossy()
  [_, input, _, command, _, stdout, ..] = text.split_text("```\n").list() else {
    panic("README.md begins with a pack, a command and a report")
  }

  with_tool(() => {
    scenarios.write_file("pack.txt", input)
    expect command == "tmp/main pack.txt\n"
    expect run_command("pack.txt") == CommandResult { exit_code: 1, stdout }
    expect text.contains("```\n{run_command("--brief pack.txt").stdout}```\n")
  })
}

test "a good pack passes, from a file or standard input" with scenarios {
  expected = """
    Chapter: One (allows easy)
      ok    Corner (line 3): easy

    1 puzzle: 1 passed, 0 failed

    """
  with_tool(() => {
    expect run_command("pack.txt") == CommandResult { stdout: expected }
    expect run_command("", input: good_pack) == CommandResult { stdout: expected }
  })
}

test "a pack that can't be checked exits with 2" with scenarios {
  with_tool(() => {
    expect run_command("x")
      == CommandResult { exit_code: 2, stderr: "faircheck: \"x\": no such file or folder\n" }
    expect run_command("", input: "rows: 1")
      == CommandResult { exit_code: 2, stderr: "faircheck: line 1: expected `chapter: NAME`\n" }
    expect run_command("--nonsense").exit_code == 2
  })
}

test "--save is refused without --retouch" with scenarios {
  input = chapter("Pets", :easy, [heart])
  with_tool(() => {
    outcome = run_command("--save out.txt", input: input)
    expect outcome.exit_code == 2 and outcome.stdout == ""
    expect outcome.stderr.contains("--save needs --retouch")
    expect scenarios.read_file("out.txt") is none
  })
}

test "the help describes --brief, which takes no value" with scenarios {
  with_tool(() => {
    expect run_command("--help").stdout
      .contains("--brief      leave out explanations and drawings\n")
    expect run_command("--brief=yes pack.txt") is CommandResult { exit_code: 2, stdout: "", .. }
  })
}
