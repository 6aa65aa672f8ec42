// These tests run the real main on a simulated machine. So do those in command/, which has a file
// for each subject, and uses the helpers here.
import server/scenarios { CommandResult, run_command }

const studio_script: Str = embed "../stories/studio.txt"
const studio_report: Str = embed "../stories/studio.out"

pub fn with_tool(scene: fn()) {
  scenarios.run(main, autostart: false, files: [("studio.txt", studio_script)], scene)
}

pub fn refusal(message: Str) -> CommandResult {
  CommandResult { exit_code: 2, stderr: "offices: {message}\n" }
}

// Expects the command to succeed, and to print just this.
pub fn expect_printed(command: Str, story: Str, expected: Str) {
  with_tool(() => {
    expect run_command(command, input: story) == CommandResult { stdout: expected }
  })
}

// The part of a report with this title, or none if it's left out.
pub fn section_of(printed: Str, title: Str) -> List<Text>? {
  part = try printed.split_text("\n\n").first_where(part => part.starts_with("{title}\n"))
  part.lines()[1..].map(line => copy line)
}

test "the sample story has a cycle and a blank, and ends with one text" with scenarios {
  with_tool(() => {
    expect run_command("run studio.txt") == CommandResult { stdout: studio_report }
    expect run_command("run", input: studio_script) == CommandResult { stdout: studio_report }
  })
}

test "what invent prints can be run" with scenarios {
  with_tool(() => {
    story = run_command("invent --seed 4 --edits 9 --crashes 0").stdout
    result = run_command("run", input: story)
    expect result.exit_code == 0 and result.stdout.count("depends on") == 9
    expect run_command("invent --seed 5 --edits 9 --crashes 0").stdout != story
  })
}

test "each option reaches the network or the invented story" with scenarios {
  with_tool(() => {
    story = "0 tokyo set title Cart"
    request = "tokyo -> lisbon: what conflicts with T1?"
    plain = run_command("run --trace", input: story).stdout
    expect plain.count(request) == 1
    expect run_command("run --trace --duplicates 100", input: story).stdout.count(request) == 2
    expect run_command("run --trace --seed 2", input: story).stdout != plain

    invented = run_command("invent --strings 4 --crashes 2 --cuts 3").stdout
    expect invented.count("string ") == 4
    expect invented.count(" crash") == 2 and invented.count(" cut ") == 3
  })
}

test "an edit that's taken back doesn't overwrite newer work" with scenarios {
  story = """
    0 tokyo crash
    100 tokyo set title Old
    1000 lisbon set title New
    2000 tokyo withdraw title
    3000 tokyo restart
    """

  expected = """
    Graph
      L1  set title New  depends on nothing

    Withdrawals
      2000  tokyo withdraw title  took back set title Old

    lisbon
      Ran: L1
      title  "New"

    nairobi
      Ran: L1
      title  "New"

    tokyo
      Ran: L1
      title  "New"

    """

  expect_printed("run --outbox --max-delay 1", story, expected)
}

test "withdrawals take an office's own edits back, last first" with scenarios {
  story = """
    string title Hi
    0 tokyo crash
    100 tokyo append title ' a'
    200 tokyo append title ' b'
    300 tokyo append title ' c'
    500 tokyo withdraw title
    400 tokyo withdraw title
    450 lisbon withdraw title
    500 tokyo append title ' d'
    600 tokyo withdraw 'help text'
    1000 tokyo restart
    """

  expected = """
    Graph
      T1  append title ' a'  depends on nothing
      T2  append title ' d'  depends on T1

    Withdrawals
      400  tokyo withdraw title        took back append title ' c'
      450  lisbon withdraw title       took back nothing
      500  tokyo withdraw title        took back append title ' b'
      600  tokyo withdraw 'help text'  took back nothing

    lisbon
      Ran: T1 T2
      title  "Hi a d"

    nairobi
      Ran: T1 T2
      title  "Hi a d"

    tokyo
      Ran: T1 T2
      title  "Hi a d"

    """

  expect_printed("run --outbox --max-delay 1", story, expected)
}

test "a rename that's taken back goes whole, and its making is a blank" with scenarios {
  story = """
    string title 'Your cart'
    string help 'Fill the cart'
    0 tokyo cut lisbon
    0 tokyo cut nairobi
    100 tokyo rename cart basket in title help
    200 tokyo append help '!'
    300 tokyo withdraw title
    1000 tokyo mend lisbon
    1000 tokyo mend nairobi
    """

  expected = """
    Graph
      T1  rename cart basket in title help  became a blank
      T2  append help '!'                   depends on T1

    Withdrawals
      300  tokyo withdraw title  took back rename cart basket in title help

    lisbon
      Ran: T1 T2
      help   "Fill the cart!"
      title  "Your cart"

    nairobi
      Ran: T1 T2
      help   "Fill the cart!"
      title  "Your cart"

    tokyo
      Ran: T1 T2
      help   "Fill the cart!"
      title  "Your cart"

    """

  expect_printed("run --outbox --max-delay 1", story, expected)
}

test "a making that a crash lost is taken back, and not made again" with scenarios {
  story = """
    string title Hi
    0 tokyo cut lisbon
    0 tokyo cut nairobi
    100 tokyo set title Oops
    200 tokyo crash
    300 tokyo withdraw title
    400 tokyo restart
    1000 tokyo mend lisbon
    1000 tokyo mend nairobi
    """

  expected = """
    Graph
      T1  set title Oops  became a blank

    Withdrawals
      300  tokyo withdraw title  took back set title Oops

    lisbon
      Ran: T1
      title  "Hi"

    nairobi
      Ran: T1
      title  "Hi"

    tokyo
      Ran: T1
      title  "Hi"

    """

  expect_printed("run --outbox --max-delay 1", story, expected)
}

test "an edit that has left the outbox isn't taken back" with scenarios {
  story = """
    100 nairobi set title Hi
    1000 nairobi withdraw title
    """

  expected = """
    Graph
      N1  set title Hi  depends on nothing

    Withdrawals
      1000  nairobi withdraw title  took back nothing

    lisbon
      Ran: N1
      title  "Hi"

    nairobi
      Ran: N1
      title  "Hi"

    tokyo
      Ran: N1
      title  "Hi"

    """

  expect_printed("run --outbox --max-delay 1", story, expected)
}

test "a withdrawal is in time until the edit is proposed, and then changes nothing" with scenarios {
  command = "run --outbox --max-delay 1"
  story = "100 tokyo set title Oops\n"
  time = each(100..=105)
  with_tool(() => {
    printed = run_command(command, input: "{story}{time} tokyo withdraw title").stdout
    start = "Withdrawals\n  {time}  tokyo withdraw title"
    if time <= 102 {
      expect printed
        == "Graph\n  T1  set title Oops  became a blank\n\n{start}  took back set title Oops\n"
          + "\nlisbon\n  Ran: T1\n\nnairobi\n  Ran: T1\n\ntokyo\n  Ran: T1\n"
    } else {
      // By 105 the edit has left the outbox, so there's none to find.
      ending = if time <= 104 { "too late for set title Oops" } else { "took back nothing" }
      plain = run_command(command, input: story).stdout
      expect printed == plain.replace("lisbon\n", "{start}  {ending}\n\nlisbon\n")
    }
  })
}

// Tokyo proposes at 102, and the others vote at 103. It can't tell the two cuts apart.
test "a proposed edit is taken back just if it becomes a blank" with scenarios {
  (cut, fate, ending, texts) =
    each((103, "became a blank", "took back", 0), (104, "depends on nothing", "too late for", 3))

  story = """
    100 tokyo set title Oops
    {cut} tokyo cut lisbon
    {cut} tokyo cut nairobi
    {each("", "200 tokyo crash")}
    500 tokyo withdraw title
    600 tokyo withdraw title
    900 tokyo restart
    1000 tokyo mend lisbon
    1000 tokyo mend nairobi
    """

  with_tool(() => {
    result = run_command("run --outbox --max-delay 1", input: story)
    expect result.exit_code == 0 and result.stdout.count(`"Oops"`) == texts
    expect section_of(result.stdout, "Graph") == ["  T1  set title Oops  {fate}"]
    expect section_of(result.stdout, "Still in the outbox") is none
    expect section_of(result.stdout, "Withdrawals") == [
      "  500  tokyo withdraw title  {ending} set title Oops",
      "  600  tokyo withdraw title  took back nothing",
    ]
  })
}

test "a proposed edit that's never settled stays in the outbox" with scenarios {
  story = """
    100 tokyo set title Oops
    103 lisbon crash
    103 nairobi crash
    500 tokyo withdraw title
    """

  expected = """
    Graph
      T1  set title Oops  not settled

    Withdrawals
      500  tokyo withdraw title  still waiting for set title Oops

    Still in the outbox
      100  tokyo set title Oops  made as T1

    lisbon (down)
      Not settled: T1

    nairobi (down)
      Not settled: T1

    tokyo
      Not settled: T1

    """

  expect_printed("run --outbox --max-delay 1", story, expected)
}

test "a withdrawal is too late for an edit that went out anyway" with scenarios {
  story = """
    0 tokyo crash
    100 tokyo set title Old
    1000 lisbon set title New
    1500 nairobi crash
    2000 tokyo restart
    2003 tokyo cut lisbon
    2500 tokyo withdraw title
    2600 tokyo withdraw titel
    3000 tokyo mend lisbon
    """

  expected = """
    Graph
      L1  set title New  depends on nothing
      T1  set title Old  depends on L1

    Withdrawals
      2500  tokyo withdraw title  too late for set title Old
      2600  tokyo withdraw titel  took back nothing

    Overwritten by an older edit
      title  T1 overwrote L1

    lisbon
      Ran: L1 T1
      title  "Old"

    nairobi (down)
      Ran: L1
      title  "New"

    tokyo
      Ran: L1 T1
      title  "Old"

    """

  expect_printed("run --outbox --max-delay 1", story, expected)
}

test "a withdrawal is still waiting until its own office settles the blank" with scenarios {
  story = """
    100 tokyo set title Old
    103 tokyo cut lisbon
    103 tokyo cut nairobi
    2000 tokyo withdraw title
    2050 tokyo withdraw title
    2100 tokyo set title New
    """

  expected = """
    Graph
      T1  set title Old  became a blank

    Withdrawals
      2000  tokyo withdraw title  still waiting for set title Old
      2050  tokyo withdraw title  took back nothing

    Still in the outbox
      100   tokyo set title Old  made as T1
      2100  tokyo set title New  held

    lisbon
      Ran: T1

    nairobi
      Ran: T1

    tokyo
      Not settled: T1

    """

  expect_printed("run --outbox --max-delay 1", story, expected)
}

test "a withdrawal that was waiting takes its edit back once the links are mended" with scenarios {
  story = """
    100 tokyo set title Old
    103 tokyo cut lisbon
    103 tokyo cut nairobi
    2000 tokyo withdraw title
    2050 tokyo withdraw title
    2100 tokyo set title New
    3000 tokyo mend lisbon
    3000 tokyo mend nairobi
    """

  expected = """
    Graph
      T1  set title Old  became a blank
      T2  set title New  depends on T1

    Withdrawals
      2000  tokyo withdraw title  took back set title Old
      2050  tokyo withdraw title  took back nothing

    lisbon
      Ran: T1 T2
      title  "New"

    nairobi
      Ran: T1 T2
      title  "New"

    tokyo
      Ran: T1 T2
      title  "New"

    """

  expect_printed("run --outbox --max-delay 1", story, expected)
}

test "a withdrawal is too late even if its own office doesn't know yet" with scenarios {
  story = """
    string title 'My cart'
    100 tokyo rename cart 'tote bag' in title help
    104 tokyo crash
    2000 tokyo withdraw help
    """

  expected = """
    Graph
      T1  rename cart 'tote bag' in title help  depends on nothing

    Withdrawals
      2000  tokyo withdraw help  too late for rename cart 'tote bag' in title help

    Still in the outbox
      100  tokyo rename cart 'tote bag' in title help  made as T1

    lisbon
      Ran: T1
      help   ""
      title  "My tote bag"

    nairobi
      Ran: T1
      help   ""
      title  "My tote bag"

    tokyo (down)
      Not settled: T1
      title  "My cart"

    """

  expect_printed("run --outbox --max-delay 1", story, expected)
}

test "a withdrawal is still waiting for an edit that nobody has settled" with scenarios {
  story = """
    0 nairobi crash
    100 tokyo set title 'Old one'
    103 lisbon crash
    2000 tokyo withdraw title
    """

  expected = """
    Graph
      T1  set title 'Old one'  not settled

    Withdrawals
      2000  tokyo withdraw title  still waiting for set title 'Old one'

    Still in the outbox
      100  tokyo set title 'Old one'  made as T1

    lisbon (down)
      Not settled: T1

    nairobi (down)

    tokyo
      Not settled: T1

    """

  expect_printed("run --outbox --max-delay 1", story, expected)
}

test "an office that was long alone can take its edit back, and make another" with scenarios {
  outages = List.filled_by(30, n => "{200 * n + 200} lisbon crash\n{200 * n + 300} lisbon restart")
  story = """
    0 tokyo cut lisbon
    0 tokyo cut nairobi
    0 nairobi crash
    50 tokyo set title Oops
    {outages.join("\n")}
    7000 tokyo withdraw title
    7100 tokyo set title Fine
    8000 tokyo mend lisbon
    """

  expected = """
    Graph
      T1  set title Oops  became a blank
      T2  set title Fine  depends on T1

    Withdrawals
      7000  tokyo withdraw title  took back set title Oops

    lisbon
      Ran: T1 T2
      title  "Fine"

    nairobi (down)

    tokyo
      Ran: T1 T2
      title  "Fine"

    """

  expect_printed("run --max-delay 1 --outbox", story, expected)
}
