// What crashes, cut links and lost messages do to a run with no outbox.
import server/scenarios { CommandResult, run_command }
import /src/main { expect_printed, with_tool }

test "with no outbox, an outage loses edits" with scenarios {
  story = """
    0 tokyo cut lisbon
    0 tokyo cut nairobi
    100 tokyo set title 'My cart'
    200 tokyo append title ' is empty'
    300 tokyo crash
    350 tokyo append title '!'
    400 tokyo restart
    1000 tokyo mend lisbon
    1000 tokyo mend nairobi
    """

  expected = """
    Graph
      T1  set title 'My cart'       became a blank
      T2  append title ' is empty'  became a blank

    Never made, as the office was down
      350  tokyo append title '!'

    lisbon
      Ran: T1 T2

    nairobi
      Ran: T1 T2

    tokyo
      Ran: T1 T2

    """

  expect_printed("run --max-delay 1", story, expected)
}

test "with no majority left, the report says what's waiting" with scenarios {
  story = """
    0   lisbon  set title Cart
    1   lisbon  crash
    2   lisbon  set help Never
    100 tokyo   append title s
    400 nairobi crash
    500 tokyo   set help Alone
    """

  expected = """
    Graph
      L1  set title Cart  not settled
      T1  append title s  depends on L1
      T2  set help Alone  not settled

    Never made, as the office was down
      2  lisbon set help Never

    lisbon (down)
      Not settled: L1

    nairobi (down)
      Waiting: T1 for L1
      Not settled: L1

    tokyo
      Waiting: T1 for L1
      Not settled: L1 T2

    """

  expect_printed("run", story, expected)
}

test "an edit waits for what it lacks indirectly, and an unrelated one runs" with scenarios {
  story = """
    100 lisbon set title cart
    101 lisbon crash
    103 tokyo rename cart bag in title help
    104 tokyo append help s
    105 tokyo set menu Shop
    111 nairobi crash
    """

  expected = """
    Graph
      L1  set title cart                 not settled
      T1  rename cart bag in title help  depends on L1
      T2  append help s                  depends on T1
      T3  set menu Shop                  depends on nothing

    lisbon (down)
      Not settled: L1

    nairobi (down)
      Ran: T3
      Waiting: T1 for L1, T2 for L1
      Not settled: L1
      menu  "Shop"

    tokyo
      Ran: T3
      Waiting: T1 for L1, T2 for L1
      Not settled: L1
      menu  "Shop"

    """

  expect_printed("run --max-delay 1", story, expected)
}

test "a repeated outage does nothing, and a rename changes parts of words" with scenarios {
  story = """
    string title 'cart cartoon Cart'
    0 tokyo crash
    10 tokyo crash
    20 tokyo restart
    30 tokyo cut lisbon
    40 lisbon cut tokyo
    50 lisbon mend tokyo
    60 nairobi crash
    100 tokyo rename cart bag in title typo
    101 tokyo restart
    """

  expected = """
    Graph
      T1  rename cart bag in title typo  depends on nothing

    lisbon
      Ran: T1
      title  "bag bagoon Cart"
      typo   ""

    nairobi (down)
      title  "cart cartoon Cart"

    tokyo
      Ran: T1
      title  "bag bagoon Cart"
      typo   ""

    """

  expect_printed("run --max-delay 1", story, expected)
}

test "a network that loses everything ends the run with 1" with scenarios {
  with_tool(() => {
    result = run_command("run --loss 100", input: "0 nairobi crash\n0 tokyo set title Cart")
    expect result.exit_code == 1 and result.stdout.contains("T1  set title Cart  not settled")
    expect result.stderr
      == "offices: lisbon and tokyo are linked, but didn't settle every edit in time\n"
  })
}

test "a run that ends with 1 still prints its whole report" with scenarios {
  story = """
    string title Hi
    0 lisbon crash
    10 nairobi append title '!'
    """

  expected = """
    Graph
      N1  append title '!'  not settled

    lisbon (down)
      title  "Hi"

    nairobi
      Not settled: N1
      title  "Hi"

    tokyo
      title  "Hi"

    """

  complaint = "offices: nairobi and tokyo are linked, but didn't settle every edit in time\n"
  with_tool(() => {
    expect run_command("run --loss 100", input: story)
      == CommandResult { exit_code: 1, stdout: expected, stderr: complaint }
  })
}
