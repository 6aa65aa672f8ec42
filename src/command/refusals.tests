// Scripts and options that the command refuses, with exit code 2.
import server/scenarios { run_command }
import /src/main { refusal, with_tool }

test "a wrong script or option is refused" with scenarios {
  with_tool(() => {
    expect run_command("run nope") == refusal(`"nope": no such file or folder`)
    expect run_command("run --loss 101") == refusal("--loss must be 0 to 100 (see --help)")
    expect run_command("run", input: "\n0 paris crash")
      == refusal("line 2: expected an office: lisbon, nairobi or tokyo")

    scenarios.write_file("latin1.txt", [0xe9])
    expect run_command("run latin1.txt") == refusal("the script isn't UTF-8")
  })
}

test "a rename that names a string twice is refused" with scenarios {
  story = "string title cart\n0 tokyo rename cart bag in title help title\n"
  with_tool(() => {
    expect run_command("run", input: story)
      == refusal("line 2: a rename names the same string twice")
  })
}

test "withdraw needs an outbox, and just one key" with scenarios {
  with_tool(() => {
    expect run_command("run", input: "100 tokyo set title Hi\n200 tokyo withdraw title\n")
      == refusal("a script that has withdraw needs --outbox")
    expect run_command("run --outbox", input: "0 tokyo crash\n200 tokyo withdraw title help\n")
      == refusal("line 2: expected one key, in quotes if it has spaces")
  })
}
