// Which edit a withdrawal finds, and how it takes back one that hasn't been proposed.
import server/scenarios
import /src/main { expect_printed }

test "an edit that's taken back doesn't overwrite newer work" with scenarios {
  story = """
    0 tokyo crash
    100 tokyo set title Old
    1000 lisbon set title New
    2000 tokyo withdraw title
    3000 tokyo restart
    """

  expected = """
    Graph
      L1  set title New  depends on nothing

    Withdrawals
      2000  tokyo withdraw title  took back set title Old

    lisbon
      Ran: L1
      title  "New"

    nairobi
      Ran: L1
      title  "New"

    tokyo
      Ran: L1
      title  "New"

    """

  expect_printed("run --outbox --max-delay 1", story, expected)
}

test "withdrawals take an office's own edits back, last first" with scenarios {
  story = """
    string title Hi
    0 tokyo crash
    100 tokyo append title ' a'
    200 tokyo append title ' b'
    300 tokyo append title ' c'
    500 tokyo withdraw title
    400 tokyo withdraw title
    450 lisbon withdraw title
    500 tokyo append title ' d'
    600 tokyo withdraw 'help text'
    1000 tokyo restart
    """

  expected = """
    Graph
      T1  append title ' a'  depends on nothing
      T2  append title ' d'  depends on T1

    Withdrawals
      400  tokyo withdraw title        took back append title ' c'
      450  lisbon withdraw title       took back nothing
      500  tokyo withdraw title        took back append title ' b'
      600  tokyo withdraw 'help text'  took back nothing

    lisbon
      Ran: T1 T2
      title  "Hi a d"

    nairobi
      Ran: T1 T2
      title  "Hi a d"

    tokyo
      Ran: T1 T2
      title  "Hi a d"

    """

  expect_printed("run --outbox --max-delay 1", story, expected)
}

test "a rename that's taken back goes whole, and its making is a blank" with scenarios {
  story = """
    string title 'Your cart'
    string help 'Fill the cart'
    0 tokyo cut lisbon
    0 tokyo cut nairobi
    100 tokyo rename cart basket in title help
    200 tokyo append help '!'
    300 tokyo withdraw title
    1000 tokyo mend lisbon
    1000 tokyo mend nairobi
    """

  expected = """
    Graph
      T1  rename cart basket in title help  became a blank
      T2  append help '!'                   depends on T1

    Withdrawals
      300  tokyo withdraw title  took back rename cart basket in title help

    lisbon
      Ran: T1 T2
      help   "Fill the cart!"
      title  "Your cart"

    nairobi
      Ran: T1 T2
      help   "Fill the cart!"
      title  "Your cart"

    tokyo
      Ran: T1 T2
      help   "Fill the cart!"
      title  "Your cart"

    """

  expect_printed("run --outbox --max-delay 1", story, expected)
}

test "a making that a crash lost is taken back, and not made again" with scenarios {
  story = """
    string title Hi
    0 tokyo cut lisbon
    0 tokyo cut nairobi
    100 tokyo set title Oops
    200 tokyo crash
    300 tokyo withdraw title
    400 tokyo restart
    1000 tokyo mend lisbon
    1000 tokyo mend nairobi
    """

  expected = """
    Graph
      T1  set title Oops  became a blank

    Withdrawals
      300  tokyo withdraw title  took back set title Oops

    lisbon
      Ran: T1
      title  "Hi"

    nairobi
      Ran: T1
      title  "Hi"

    tokyo
      Ran: T1
      title  "Hi"

    """

  expect_printed("run --outbox --max-delay 1", story, expected)
}

test "an office that was long alone can take its edit back, and make another" with scenarios {
  outages = List.filled_by(30, n => "{200 * n + 200} lisbon crash\n{200 * n + 300} lisbon restart")
  story = """
    0 tokyo cut lisbon
    0 tokyo cut nairobi
    0 nairobi crash
    50 tokyo set title Oops
    {outages.join("\n")}
    7000 tokyo withdraw title
    7100 tokyo set title Fine
    8000 tokyo mend lisbon
    """

  expected = """
    Graph
      T1  set title Oops  became a blank
      T2  set title Fine  depends on T1

    Withdrawals
      7000  tokyo withdraw title  took back set title Oops

    lisbon
      Ran: T1 T2
      title  "Fine"

    nairobi (down)

    tokyo
      Ran: T1 T2
      title  "Fine"

    """

  expect_printed("run --max-delay 1 --outbox", story, expected)
}

test "an edit that has left the outbox isn't taken back" with scenarios {
  story = """
    100 nairobi set title Hi
    1000 nairobi withdraw title
    """

  expected = """
    Graph
      N1  set title Hi  depends on nothing

    Withdrawals
      1000  nairobi withdraw title  took back nothing

    lisbon
      Ran: N1
      title  "Hi"

    nairobi
      Ran: N1
      title  "Hi"

    tokyo
      Ran: N1
      title  "Hi"

    """

  expect_printed("run --outbox --max-delay 1", story, expected)
}
