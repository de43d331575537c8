import cli
import io
import system
import ./scenario
import ./simulation
import ./story

// Simulates consoles on failing links as they agree on who stays, and explains each departure.
data Options {
  file: cli.FileOrDash,  // the scenario, or - for standard input
  seed: Int = 1,         // decides the consoles' timing, and which packets are lost or late
}

Options is cli.Cli { file as "SCENARIO" }

fn complain(message: Str) -> u8 { io.report(2, "who-stays: {system.unquoted_line(message)}") }

fn main() -> u8 {
  options = cli.read<Options>("who-stays") catch e { return cli.report(e) }
  bytes = io.reader_or_stdin(options.file.path()).read_all() catch e { return complain("{e}") }
  text = bytes.utf8() else return complain("the scenario isn't UTF-8")
  script = scenario.parse(text) catch e { return complain("line {e.line}: {e.message}") }
  outcome = simulation.simulate(script, options.seed)
  io.write_stdout(story.tell(script, outcome)) catch e {
    return io.report(3, "who-stays: output was lost: {e}")
  }

  0
}
