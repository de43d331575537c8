// These tests run the real main on a simulated machine.
import server/scenarios { CommandResult, run_command, start_command, write_file }

const quiet_story = """
    0.000s  Session 1: Ann and Bo. Host: Bo.
    1.000s  The run ends.
              Ann and Bo: playing in session 1, hosted by Bo.

  """

test "a scenario comes from a file or from standard input" with scenarios {
  text = "players Ann Bo\nhost Bo\nrun 1s\n"
  scenarios.run(main, autostart: false, () => {
    write_file("in", text)
    expect run_command("in") == CommandResult { stdout: quiet_story }
    expect run_command("-", input: text) == CommandResult { stdout: quiet_story }
  })
}

test "the seed changes the run" with scenarios {
  text = "players Ann Bo Cy\ncut Bo - Cy\nrun 4s\n"
  scenarios.run(main, autostart: false, () => {
    expect run_command("- --seed 1", input: text) == run_command("-", input: text)
    expect run_command("- --seed 2", input: text) != run_command("-", input: text)
  })
}

fn refusal(message: Str) -> CommandResult {
  CommandResult { exit_code: 2, stderr: "who-stays: {message}\n" }
}

test "a scenario that can't be used is refused" with scenarios {
  scenarios.run(main, autostart: false, () => {
    write_file("binary", [u8(0xff)])
    expect run_command("missing") == refusal("\"missing\": no such file or folder")
    expect run_command("binary") == refusal("the scenario isn't UTF-8")
    expect run_command("-", input: "players Ann\nhost Bo")
      == refusal("line 2: no player is named `Bo`")
    expect run_command("-", input: "players Ann Bo\nrun 5s#short\n") == refusal(
      "line 2: expected a time in whole milliseconds, such as 250ms or 1.5s, and not `5s#short`"
    )
    expect run_command("").exit_code == 2
  })
}

test "output that's lost has its own exit code" with scenarios {
  scenarios.run(main, autostart: false, files: [("in", "players Ann")], () => {
    process = start_command("in")
    process.close_output()
    expect process.wait_for_exit(1m) == 3
  })
}
