// How --outbox holds edits, makes blanks again, and lists what it still has.
import server/scenarios
import /src/main { expect_printed }

test "an outbox makes a blank again, and holds later edits until it's settled" with scenarios {
  story = """
    0 tokyo cut lisbon
    0 tokyo cut nairobi
    100 tokyo set title 'My cart'
    200 tokyo append title ' is empty'
    300 tokyo crash
    350 tokyo append title '!'
    400 tokyo restart
    1000 tokyo mend lisbon
    1000 tokyo mend nairobi
    """

  expected = """
    Graph
      T1  set title 'My cart'       became a blank, made again as T2
      T2  set title 'My cart'       depends on T1
      T3  append title ' is empty'  depends on T1 T2
      T4  append title '!'          depends on T1 T2 T3

    lisbon
      Ran: T1 T2 T3 T4
      title  "My cart is empty!"

    nairobi
      Ran: T1 T2 T3 T4
      title  "My cart is empty!"

    tokyo
      Ran: T1 T2 T3 T4
      title  "My cart is empty!"

    """

  expect_printed("run --outbox --max-delay 1", story, expected)
}

test "a crash is no reason to make an edit again" with scenarios {
  story = """
    string title Hi
    100 tokyo append title '!'
    101 tokyo append title '?'
    103 tokyo crash
    1000 tokyo restart
    """

  expected = """
    Graph
      T1  append title '!'  depends on nothing
      T2  append title '?'  depends on T1

    lisbon
      Ran: T1 T2
      title  "Hi!?"

    nairobi
      Ran: T1 T2
      title  "Hi!?"

    tokyo
      Ran: T1 T2
      title  "Hi!?"

    """

  expect_printed("run --outbox --max-delay 1", story, expected)
}

test "a blank isn't made again until its own office hears of it" with scenarios {
  story = """
    100 tokyo set title Hi
    101 tokyo crash
    200 tokyo append title '!'
    1000 lisbon set title Hello
    """

  expected = """
    Graph
      T1  set title Hi     became a blank
      L1  set title Hello  depends on T1

    Still in the outbox
      100  tokyo set title Hi      made as T1
      200  tokyo append title '!'  held

    lisbon
      Ran: T1 L1
      title  "Hello"

    nairobi
      Ran: T1 L1
      title  "Hello"

    tokyo (down)
      Not settled: T1

    """

  expect_printed("run --outbox --max-delay 1", story, expected)
}

test "what's still in the outboxes is listed in script order" with scenarios {
  story = """
    0 tokyo cut lisbon
    0 tokyo cut nairobi
    0 tokyo crash
    0 nairobi crash
    400 tokyo set button Buy
    300 tokyo set help Help
    200 tokyo rename cart basket in title help
    250 nairobi set title Cart
    90 tokyo set title 'My cart'
    1000 tokyo restart
    """

  expected = """
    Graph
      T1  set title 'My cart'  not settled
      T2  set button Buy       not settled

    Still in the outbox
      90   tokyo set title 'My cart'               made as T1
      200  tokyo rename cart basket in title help  held
      250  nairobi set title Cart                  held
      300  tokyo set help Help                     held
      400  tokyo set button Buy                    made as T2

    lisbon

    nairobi (down)

    tokyo
      Not settled: T1 T2

    """

  expect_printed("run --outbox --max-delay 1", story, expected)
}
