// These tests run the real main on a simulated machine.
import server/scenarios { CommandResult, run_command, start_command, write_file }

const quiet_story = """
    0.000s  Session 1: Ann and Bo. Host: Bo.
    1.000s  The run ends.
              Ann and Bo: playing in session 1, hosted by Bo.

  """

test "a scenario comes from a file or from standard input" with scenarios {
  text = "players Ann Bo\nhost Bo\nrun 1s\n"
  scenarios.run(main, autostart: false, () => {
    write_file("in", text)
    expect run_command("in") == CommandResult { stdout: quiet_story }
    expect run_command("-", input: text) == CommandResult { stdout: quiet_story }
  })
}

test "the seed changes the run" with scenarios {
  text = "players Ann Bo Cy\ncut Bo - Cy\nrun 4s\n"
  scenarios.run(main, autostart: false, () => {
    expect run_command("- --seed 1", input: text) == run_command("-", input: text)
    expect run_command("- --seed 2", input: text) != run_command("-", input: text)
  })
}

test "a scenario file's whole story is printed, with a change of host" with scenarios {
  text = """
    players Ann Bo Cy Dee
    rehost 100ms
    delay Cy - Dee 30ms
    delay Bo - Cy 35ms
    at 2s delay Ann - Bo 200ms
    run 20s
    """

  story = """
      0.000s  Session 1: Ann, Bo, Cy and Dee. Host: Ann.
      0.000s  * delay Cy - Dee 30ms
      0.000s  * delay Bo - Cy 35ms
      2.000s  * delay Ann - Bo 200ms
      5.281s  Bo opens ballot Bo-1 for session 2.
      5.327s  Ann opens ballot Ann-1 for session 2.
      5.481s  Bo proposes session 2, to make Dee the host.
      5.528s  Session 2 is ratified: Ann counts 3 of 4 votes in ballot Bo-1.
                Voted: Ann, Bo and Dee.
      5.528s  Dee takes over as host from Ann.
                Host: Dee, whose worst round trip is 60ms. Cy's is 70ms.
     20.000s  The run ends.
                Ann, Bo, Cy and Dee: playing in session 2, hosted by Dee.

    """

  scenarios.run(main, autostart: false, () => {
    write_file("slow-host.txt", text)
    expect run_command("slow-host.txt") == CommandResult { stdout: story }
  })
}

test "a given seed's whole story is printed, with a newcomer who hosts" with scenarios {
  text = """
    players Ann Bo Cy
    guests Ivy
    delay * - * 50ms
    delay Ivy - * 10ms
    at 2s join Ivy
    run 20s
    """

  story = """
      0.000s  Session 1: Ann, Bo and Cy. Host: Ann.
      0.000s  * delay * - * 50ms
      0.000s  * delay Ivy - * 10ms
      2.000s  * join Ivy
      7.153s  Cy opens ballot Cy-1 for session 2.
      7.157s  Bo opens ballot Bo-1 for session 2.
      7.172s  Ann opens ballot Ann-1 for session 2.
      7.353s  Cy proposes session 2, with Ivy.
      7.403s  Session 2 is ratified: Ann counts 2 of 3 votes in ballot Cy-1.
                Voted: Ann and Cy.
                Staying: Ann, Bo and Cy.
                Joining: Ivy.
                Host: Ivy, whose worst round trip is 20ms. Ann's is 100ms.
      7.467s  Ivy finds out from Bo, and joins.
     20.000s  The run ends.
                Ann, Bo, Cy and Ivy: playing in session 2, hosted by Ivy.

    """

  scenarios.run(main, autostart: false, () => {
    expect run_command("- --seed 7", input: text) == CommandResult { stdout: story }
  })
}

test "a seed that isn't an integer is refused" with scenarios {
  scenarios.run(main, autostart: false, () => {
    refused = run_command("- --seed x", input: "players A B\n")
    expect refused.exit_code == 2 and refused.stdout == "" and refused.stderr.contains("integer")
  })
}

fn refusal(message: Str) -> CommandResult {
  CommandResult { exit_code: 2, stderr: "who-stays: {message}\n" }
}

test "a scenario that can't be used is refused" with scenarios {
  scenarios.run(main, autostart: false, () => {
    write_file("binary", [u8(0xff)])
    expect run_command("missing") == refusal("\"missing\": no such file or folder")
    expect run_command("binary") == refusal("the scenario isn't UTF-8")
    expect run_command("-", input: "players Ann\nhost Bo")
      == refusal("line 2: no player is named `Bo`")
    expect run_command("-", input: "players Ann Bo\nrun 5s#short\n") == refusal(
      "line 2: expected a time in whole milliseconds, such as 250ms or 1.5s, and not `5s#short`"
    )
    expect run_command("").exit_code == 2
  })
}

test "output that's lost has its own exit code" with scenarios {
  scenarios.run(main, autostart: false, files: [("in", "players Ann")], () => {
    process = start_command("in")
    process.close_output()
    expect process.wait_for_exit(1m) == 3
  })
}
