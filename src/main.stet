// The command, which simulates a story and prints how it ended, or invents one to simulate.
import cli
import io
import system
import ./audit
import ./invention { Recipe, StringCount }
import ./network { Conditions, Delay, Percent }
import ./report
import ./script
import ./simulation
import ./trace

// Simulates three translation offices that commit edits without a leader.
data Options { command: Command }

type Command =
  | run(Run)        // play a script, and print the graph and each office's text
  | invent(Invent)  // print a script of random edits and outages

data Run {
  script: cli.File?,        // the edits and crashes, or else standard input
  seed: Int = 1,            // chooses what the network does
  loss: Percent = 0,        // the percentage of messages that are lost
  duplicates: Percent = 0,  // the percentage that arrive twice
  max_delay: Delay = 50,    // the longest that a message takes, in milliseconds
  outbox: Bool,             // keep each edit until it's settled as itself, and remake blanks
  trace: Bool,              // first print each event, and each message that arrives
}

data Invent {
  seed: Int = 1,             // chooses the story
  edits: u32 = 12,           // how many edits are made
  strings: StringCount = 5,  // how many strings they share
  crashes: u32 = 1,          // how many times an office crashes and restarts
  cuts: u32 = 0,             // how many times a link is cut and mended
}

Options is cli.Cli { command as "COMMAND" }
Run is cli.Cli { script as "SCRIPT" }

fn complain(message: Str) { Log.line("offices: {system.unquoted_line(message)}") }

fn refuse(message: Str) -> u8 {
  complain(message)
  2
}

fn run(options: Run) -> u8 {
  bytes = io.reader_or_stdin(options.script?.path()).read_all() catch e { return refuse("{e}") }
  text = bytes.utf8() else return refuse("the script isn't UTF-8")
  story = script.parse(text) catch bad { return refuse("line {bad.number}: {bad.problem.message}") }
  if not options.outbox and story.events.any(event => event.action is :withdraw(_, _)) {
    return refuse("a script that has withdraw needs --outbox")
  }

  conditions = Conditions {
    seed: options.seed,
    loss: options.loss,
    duplicates: options.duplicates,
    max_delay: options.max_delay,
  }

  done = simulation.run(story, conditions, (state, step) => {
    if options.trace and trace.line(state.now, step) is some(line) { Console.print(line) }
  }, uses_outbox: options.outbox)

  print_lines(report.describe(done))
  faults = audit.faults(done)
  for fault in faults { complain(fault) }
  if faults.is_empty() { 0 } else { 1 }
}

fn invent(options: Invent) -> u8 {
  Invent { seed, edits, strings, crashes, cuts } = options
  print_lines(script.write(invention.invent(Recipe { seed, edits, strings, crashes, cuts })))
  0
}

fn print_lines(text: Str) {
  for line in text.lines() { Console.print(line) }
}

fn main() -> u8 {
  options = cli.read<Options>("offices") catch e { return cli.report(e) }
  match options.command {
    :run(run_options) => run(run_options)
    :invent(invent_options) => invent(invent_options)
  }
}
