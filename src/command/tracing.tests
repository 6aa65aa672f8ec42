// What --trace prints.
import server/scenarios { run_command }
import /src/main { expect_printed, with_tool }

test "a trace follows an abandoned edit until it's a blank" with scenarios {
  story = "0 tokyo crash\n0 lisbon set title Cart\n1 lisbon crash\n5 lisbon restart"
  expected = """
         0  tokyo crash
         0  lisbon set title Cart
         1  lisbon crash
         1  lisbon -> nairobi: what conflicts with L1?
         5  lisbon restart
        15  lisbon -> nairobi: L1 is taken over in ballot 3
        16  nairobi -> lisbon: L1 promised to ballot 3, with no earlier vote
        17  lisbon -> nairobi: L1 proposed as a blank in ballot 3
        18  nairobi -> lisbon: L1 accepted in ballot 3
        19  lisbon -> nairobi: L1 committed as a blank

    """

  with_tool(() => {
    plain = run_command("run --max-delay 1", input: story).stdout
    expect run_command("run --max-delay 1 --trace", input: story).stdout == expected + plain
  })
}

test "a trace follows a takeover that finds a vote, and keeps the edit" with scenarios {
  story = """
    0 tokyo crash
    100 lisbon set title Cart
    104 lisbon crash
    105 lisbon restart
    """

  expected = """
         0  tokyo crash
       100  lisbon set title Cart
       101  lisbon -> nairobi: what conflicts with L1?
       102  nairobi -> lisbon: L1 conflicts with nothing
       103  lisbon -> nairobi: L1 proposed as itself in ballot 0
       104  lisbon crash
       105  lisbon restart
       115  lisbon -> nairobi: L1 is taken over in ballot 3
       116  nairobi -> lisbon: L1 promised to ballot 3, after a vote for itself in 0
       117  lisbon -> nairobi: L1 proposed as itself in ballot 3
       118  nairobi -> lisbon: L1 accepted in ballot 3
       119  lisbon -> nairobi: L1 committed as itself
    Graph
      L1  set title Cart  depends on nothing

    lisbon
      Ran: L1
      title  "Cart"

    nairobi
      Ran: L1
      title  "Cart"

    tokyo (down)

    """

  expect_printed("run --max-delay 1 --trace", story, expected)
}

test "a trace names a conflicting edit once, however many strings the two share" with scenarios {
  story = "0 tokyo rename a b in title help\n900 lisbon rename b c in title help"
  with_tool(() => {
    printed = run_command("run --trace", input: story).stdout
    expect printed.contains("tokyo -> lisbon: L1 conflicts with T1\n")
  })
}

test "the trace has each making straight after its cause" with scenarios {
  story = """
    0 nairobi crash
    100 tokyo set title Hi
    100 tokyo append title '!'
    105 tokyo cut lisbon
    """

  expected = """
         0  nairobi crash
       100  tokyo set title Hi
       100  tokyo makes T1: set title Hi
       100  tokyo append title '!'
       101  tokyo -> lisbon: what conflicts with T1?
       102  lisbon -> tokyo: T1 conflicts with nothing
       103  tokyo -> lisbon: T1 proposed as itself in ballot 0
       104  lisbon -> tokyo: T1 accepted in ballot 0
       104  tokyo makes T2: append title '!'
       105  tokyo cut lisbon
    Graph
      T1  set title Hi      depends on nothing
      T2  append title '!'  not settled

    Still in the outbox
      100  tokyo append title '!'  made as T2

    lisbon
      Not settled: T1

    nairobi (down)

    tokyo
      Ran: T1
      Not settled: T2
      title  "Hi"

    """

  expect_printed("run --outbox --max-delay 1 --trace", story, expected)
}

test "the trace has a withdrawal, and then the makings that it frees" with scenarios {
  story = """
    0 lisbon crash
    0 nairobi crash
    100 tokyo set help Help
    200 tokyo rename cart basket in title help button
    300 tokyo append help '!'
    350 tokyo set button Buy
    400 tokyo withdraw title
    """

  expected = """
         0  lisbon crash
         0  nairobi crash
       100  tokyo set help Help
       100  tokyo makes T1: set help Help
       200  tokyo rename cart basket in title help button
       300  tokyo append help '!'
       350  tokyo set button Buy
       400  tokyo withdraw title
       400  tokyo makes T2: set button Buy
    Graph
      T1  set help Help   not settled
      T2  set button Buy  not settled

    Withdrawals
      400  tokyo withdraw title  took back rename cart basket in title help button

    Still in the outbox
      100  tokyo set help Help    made as T1
      300  tokyo append help '!'  held
      350  tokyo set button Buy   made as T2

    lisbon (down)

    nairobi (down)

    tokyo
      Not settled: T1 T2

    """

  expect_printed("run --outbox --max-delay 1 --trace", story, expected)
}
