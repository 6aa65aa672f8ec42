// The line ends that a script may have.
import server/scenarios { run_command }
import /src/main { expect_printed, refusal, with_tool }

test "a line may end in a line feed, a carriage return or both" with scenarios {
  story = "# Tokyo's story\rstring t cart\r0 tokyo rename cart bag in t\r"
    + "100 lisbon append t '!'  # why\r\n200 nairobi append t $'\\r'\n300 tokyo append t x\r"

  expected = """
    Graph
      T1  rename cart bag in t  depends on nothing
      L1  append t '!'          depends on T1
      N1  append t $'\\r'        depends on L1 T1
      T2  append t x            depends on L1 N1 T1

    lisbon
      Ran: T1 L1 N1 T2
      t  $'bag!\\rx'

    nairobi
      Ran: T1 L1 N1 T2
      t  $'bag!\\rx'

    tokyo
      Ran: T1 L1 N1 T2
      t  $'bag!\\rx'

    """

  expect_printed("run --max-delay 1", story, expected)
}

test "an error counts every kind of line end, and no quote spans one" with scenarios {
  with_tool(() => {
    expect run_command("run", input: "# one\r\n# two\r\r0 paris set t a\n")
      == refusal("line 4: expected an office: lisbon, nairobi or tokyo")
    expect run_command("run", input: "0 tokyo set t 'a\rb'\n")
      == refusal("line 1: a quote isn't closed, or an escape is wrong")
  })
}
