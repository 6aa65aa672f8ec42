// The order in which edits run, inside a cycle and outside one.
import server/scenarios
import /src/main { expect_printed }

test "a cycle runs by time, though the earlier edit has the higher number" with scenarios {
  story = """
    0 nairobi crash
    0 lisbon set help Help
    500 lisbon cut tokyo
    1000 lisbon set title 'Old title'
    2000 tokyo set title 'New title'
    3000 lisbon mend tokyo
    """

  expected = """
    Graph
      L1  set help Help          depends on nothing
      L2  set title 'Old title'  depends on T1
      T1  set title 'New title'  depends on L2

    lisbon
      Ran: L1 (L2 T1)
      help   "Help"
      title  "New title"

    nairobi (down)

    tokyo
      Ran: L1 (L2 T1)
      help   "Help"
      title  "New title"

    """

  expect_printed("run --max-delay 1", story, expected)
}

test "a correction runs after the committed edit that it corrects" with scenarios {
  story = """
    0 lisbon set help Help
    50 lisbon cut tokyo
    100 tokyo set title First
    102 nairobi cut tokyo
    102 lisbon set title Second
    108 nairobi set title Third
    110 lisbon mend tokyo
    1000 nairobi mend tokyo
    """

  expected = """
    Graph
      L1  set help Help     depends on nothing
      T1  set title First   depends on N1 L2
      L2  set title Second  depends on T1
      N1  set title Third   depends on T1 L2

    lisbon
      Ran: L1 (T1 L2 N1)
      help   "Help"
      title  "Third"

    nairobi
      Ran: L1 (T1 L2 N1)
      help   "Help"
      title  "Third"

    tokyo
      Ran: L1 (T1 L2 N1)
      help   "Help"
      title  "Third"

    """

  expect_printed("run --max-delay 1", story, expected)
}

test "edits of a cycle that have the same time run by number" with scenarios {
  story = """
    0 nairobi crash
    0 lisbon set help 'The cart'
    100 lisbon set title 'My cart'
    500 lisbon cut tokyo
    1000 lisbon rename cart basket in title help
    1000 tokyo append title ', my cart'
    1100 tokyo append help ' or cart'
    3000 lisbon mend tokyo
    """

  expected = """
    Graph
      L1  set help 'The cart'               depends on nothing
      L2  set title 'My cart'               depends on nothing
      L3  rename cart basket in title help  depends on L1 T1 L2 T2
      T1  append title ', my cart'          depends on L2 L3
      T2  append help ' or cart'            depends on L1 L3

    lisbon
      Ran: L1 L2 (T1 L3 T2)
      help   "The basket or cart"
      title  "My basket, my basket"

    nairobi (down)

    tokyo
      Ran: L1 L2 (T1 L3 T2)
      help   "The basket or cart"
      title  "My basket, my basket"

    """

  expect_printed("run --max-delay 1", story, expected)
}

test "a cycle runs by when its edits were made, and not by the script's times" with scenarios {
  story = """
    0 nairobi crash
    0 lisbon crash
    0 lisbon cut tokyo
    100 lisbon set title Old
    1000 tokyo set title New
    2000 lisbon restart
    3000 lisbon mend tokyo
    """

  expected = """
    Graph
      T1  set title New  depends on L1
      L1  set title Old  depends on T1

    Overwritten by an older edit
      title  L1 overwrote T1

    lisbon
      Ran: (T1 L1)
      title  "Old"

    nairobi (down)

    tokyo
      Ran: (T1 L1)
      title  "Old"

    """

  expect_printed("run --outbox --max-delay 1", story, expected)
}

test "outside a cycle, an edit runs after what it depends on, though made earlier" with scenarios {
  story = """
    0 tokyo cut lisbon
    0 tokyo cut nairobi
    1000 tokyo set title 'Made first'
    2000 lisbon set title 'Made second'
    3000 tokyo mend lisbon
    3000 tokyo mend nairobi
    """

  expected = """
    Graph
      T1  set title 'Made first'   depends on L1
      L1  set title 'Made second'  depends on nothing

    lisbon
      Ran: L1 T1
      title  "Made first"

    nairobi
      Ran: L1 T1
      title  "Made first"

    tokyo
      Ran: L1 T1
      title  "Made first"

    """

  expect_printed("run --max-delay 1", story, expected)
}
