// These tests run the real main on a simulated machine. So do those in command/, which has a file
// for each subject, and uses the helpers here.
import server/scenarios { CommandResult, run_command }

const studio_script: Str = embed "../stories/studio.txt"
const studio_report: Str = embed "../stories/studio.out"

pub fn with_tool(scene: fn()) {
  scenarios.run(main, autostart: false, files: [("studio.txt", studio_script)], scene)
}

pub fn refusal(message: Str) -> CommandResult {
  CommandResult { exit_code: 2, stderr: "offices: {message}\n" }
}

// Expects the command to succeed, and to print just this.
pub fn expect_printed(command: Str, story: Str, expected: Str) {
  with_tool(() => {
    expect run_command(command, input: story) == CommandResult { stdout: expected }
  })
}

// The part of a report with this title, or none if it's left out.
pub fn section_of(printed: Str, title: Str) -> List<Text>? {
  part = try printed.split_text("\n\n").first_where(part => part.starts_with("{title}\n"))
  part.lines()[1..].map(line => copy line)
}

test "the sample story has a cycle and a blank, and ends with one text" with scenarios {
  with_tool(() => {
    expect run_command("run studio.txt") == CommandResult { stdout: studio_report }
    expect run_command("run", input: studio_script) == CommandResult { stdout: studio_report }
  })
}

test "what invent prints can be run" with scenarios {
  with_tool(() => {
    story = run_command("invent --seed 4 --edits 9 --crashes 0").stdout
    result = run_command("run", input: story)
    expect result.exit_code == 0 and result.stdout.count("depends on") == 9
    expect run_command("invent --seed 5 --edits 9 --crashes 0").stdout != story
  })
}

test "each option reaches the network or the invented story" with scenarios {
  with_tool(() => {
    story = "0 tokyo set title Cart"
    request = "tokyo -> lisbon: what conflicts with T1?"
    plain = run_command("run --trace", input: story).stdout
    expect plain.count(request) == 1
    expect run_command("run --trace --duplicates 100", input: story).stdout.count(request) == 2
    expect run_command("run --trace --seed 2", input: story).stdout != plain

    invented = run_command("invent --strings 4 --crashes 2 --cuts 3").stdout
    expect invented.count("string ") == 4
    expect invented.count(" crash") == 2 and invented.count(" cut ") == 3
  })
}
