// The command, which reads a story, simulates it and prints how it ended.
import cli
import io
import system
import ./audit
import ./network { Conditions, Delay, Percent }
import ./report
import ./script
import ./simulation

// Simulates three translation offices that commit edits without a leader.
data Options { command: Command }

type Command =
  | run(Run)  // play a script, and print the graph and each office's text

data Run {
  script: cli.File?,        // the edits and crashes, or else standard input
  seed: Int = 1,            // chooses what the network does
  loss: Percent = 0,        // the percentage of messages that are lost
  duplicates: Percent = 0,  // the percentage that arrive twice
  max_delay: Delay = 50,    // the longest that a message takes, in milliseconds
}

Options is cli.Cli { command as "COMMAND" }
Run is cli.Cli { script as "SCRIPT" }

fn complain(message: Str) { Log.line("offices: {system.unquoted_line(message)}") }

fn refuse(message: Str) -> u8 {
  complain(message)
  2
}

fn run(options: Run) -> u8 {
  bytes = io.reader_or_stdin(options.script?.path()).read_all() catch e { return refuse("{e}") }
  text = bytes.utf8() else return refuse("the script isn't UTF-8")
  story = script.parse(text) catch bad { return refuse("line {bad.number}: {bad.problem.message}") }
  conditions = Conditions {
    seed: options.seed,
    loss: options.loss,
    duplicates: options.duplicates,
    max_delay: options.max_delay,
  }

  done = simulation.run(story, conditions, (_, _) => {})
  for line in report.describe(done).lines() { Console.print(line) }
  faults = audit.faults(done)
  for fault in faults { complain(fault) }
  if faults.is_empty() { 0 } else { 1 }
}

fn main() -> u8 {
  options = cli.read<Options>("offices") catch e { return cli.report(e) }
  match options.command {
    :run(run_options) => run(run_options)
  }
}
