// Withdrawals of an edit that's already proposed, which have to wait for its outcome.
import server/scenarios { run_command }
import /src/main { expect_printed, section_of, with_tool }

test "a withdrawal is in time until the edit is proposed, and then changes nothing" with scenarios {
  command = "run --outbox --max-delay 1"
  story = "100 tokyo set title Oops\n"
  time = each(100..=105)
  with_tool(() => {
    printed = run_command(command, input: "{story}{time} tokyo withdraw title").stdout
    start = "Withdrawals\n  {time}  tokyo withdraw title"
    if time <= 102 {
      expect printed
        == "Graph\n  T1  set title Oops  became a blank\n\n{start}  took back set title Oops\n"
          + "\nlisbon\n  Ran: T1\n\nnairobi\n  Ran: T1\n\ntokyo\n  Ran: T1\n"
    } else {
      // By 105 the edit has left the outbox, so there's none to find.
      ending = if time <= 104 { "too late for set title Oops" } else { "took back nothing" }
      plain = run_command(command, input: story).stdout
      expect printed == plain.replace("lisbon\n", "{start}  {ending}\n\nlisbon\n")
    }
  })
}

// Tokyo proposes at 102, and the others vote at 103. It can't tell the two cuts apart.
test "a proposed edit is taken back just if it becomes a blank" with scenarios {
  (cut, fate, ending, texts) =
    each((103, "became a blank", "took back", 0), (104, "depends on nothing", "too late for", 3))

  story = """
    100 tokyo set title Oops
    {cut} tokyo cut lisbon
    {cut} tokyo cut nairobi
    {each("", "200 tokyo crash")}
    500 tokyo withdraw title
    600 tokyo withdraw title
    900 tokyo restart
    1000 tokyo mend lisbon
    1000 tokyo mend nairobi
    """

  with_tool(() => {
    result = run_command("run --outbox --max-delay 1", input: story)
    expect result.exit_code == 0 and result.stdout.count(`"Oops"`) == texts
    expect section_of(result.stdout, "Graph") == ["  T1  set title Oops  {fate}"]
    expect section_of(result.stdout, "Still in the outbox") is none
    expect section_of(result.stdout, "Withdrawals") == [
      "  500  tokyo withdraw title  {ending} set title Oops",
      "  600  tokyo withdraw title  took back nothing",
    ]
  })
}

test "a withdrawal that was waiting takes its edit back once the links are mended" with scenarios {
  story = """
    100 tokyo set title Old
    103 tokyo cut lisbon
    103 tokyo cut nairobi
    2000 tokyo withdraw title
    2050 tokyo withdraw title
    2100 tokyo set title New
    3000 tokyo mend lisbon
    3000 tokyo mend nairobi
    """

  expected = """
    Graph
      T1  set title Old  became a blank
      T2  set title New  depends on T1

    Withdrawals
      2000  tokyo withdraw title  took back set title Old
      2050  tokyo withdraw title  took back nothing

    lisbon
      Ran: T1 T2
      title  "New"

    nairobi
      Ran: T1 T2
      title  "New"

    tokyo
      Ran: T1 T2
      title  "New"

    """

  expect_printed("run --outbox --max-delay 1", story, expected)
}

test "a withdrawal is too late for an edit that went out anyway" with scenarios {
  story = """
    0 tokyo crash
    100 tokyo set title Old
    1000 lisbon set title New
    1500 nairobi crash
    2000 tokyo restart
    2003 tokyo cut lisbon
    2500 tokyo withdraw title
    2600 tokyo withdraw titel
    3000 tokyo mend lisbon
    """

  expected = """
    Graph
      L1  set title New  depends on nothing
      T1  set title Old  depends on L1

    Withdrawals
      2500  tokyo withdraw title  too late for set title Old
      2600  tokyo withdraw titel  took back nothing

    Overwritten by an older edit
      title  T1 overwrote L1

    lisbon
      Ran: L1 T1
      title  "Old"

    nairobi (down)
      Ran: L1
      title  "New"

    tokyo
      Ran: L1 T1
      title  "Old"

    """

  expect_printed("run --outbox --max-delay 1", story, expected)
}

test "a withdrawal is too late even if its own office doesn't know yet" with scenarios {
  story = """
    string title 'My cart'
    100 tokyo rename cart 'tote bag' in title help
    104 tokyo crash
    2000 tokyo withdraw help
    """

  expected = """
    Graph
      T1  rename cart 'tote bag' in title help  depends on nothing

    Withdrawals
      2000  tokyo withdraw help  too late for rename cart 'tote bag' in title help

    Still in the outbox
      100  tokyo rename cart 'tote bag' in title help  made as T1

    lisbon
      Ran: T1
      help   ""
      title  "My tote bag"

    nairobi
      Ran: T1
      help   ""
      title  "My tote bag"

    tokyo (down)
      Not settled: T1
      title  "My cart"

    """

  expect_printed("run --outbox --max-delay 1", story, expected)
}

test "a withdrawal is still waiting until its own office settles the blank" with scenarios {
  story = """
    100 tokyo set title Old
    103 tokyo cut lisbon
    103 tokyo cut nairobi
    2000 tokyo withdraw title
    2050 tokyo withdraw title
    2100 tokyo set title New
    """

  expected = """
    Graph
      T1  set title Old  became a blank

    Withdrawals
      2000  tokyo withdraw title  still waiting for set title Old
      2050  tokyo withdraw title  took back nothing

    Still in the outbox
      100   tokyo set title Old  made as T1
      2100  tokyo set title New  held

    lisbon
      Ran: T1

    nairobi
      Ran: T1

    tokyo
      Not settled: T1

    """

  expect_printed("run --outbox --max-delay 1", story, expected)
}

test "a withdrawal is still waiting for an edit that nobody has settled" with scenarios {
  story = """
    0 nairobi crash
    100 tokyo set title 'Old one'
    103 lisbon crash
    2000 tokyo withdraw title
    """

  expected = """
    Graph
      T1  set title 'Old one'  not settled

    Withdrawals
      2000  tokyo withdraw title  still waiting for set title 'Old one'

    Still in the outbox
      100  tokyo set title 'Old one'  made as T1

    lisbon (down)
      Not settled: T1

    nairobi (down)

    tokyo
      Not settled: T1

    """

  expect_printed("run --outbox --max-delay 1", story, expected)
}

test "a proposed edit that's never settled stays in the outbox" with scenarios {
  story = """
    100 tokyo set title Oops
    103 lisbon crash
    103 nairobi crash
    500 tokyo withdraw title
    """

  expected = """
    Graph
      T1  set title Oops  not settled

    Withdrawals
      500  tokyo withdraw title  still waiting for set title Oops

    Still in the outbox
      100  tokyo set title Oops  made as T1

    lisbon (down)
      Not settled: T1

    nairobi (down)
      Not settled: T1

    tokyo
      Not settled: T1

    """

  expect_printed("run --outbox --max-delay 1", story, expected)
}
