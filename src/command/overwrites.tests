// The report's section `Overwritten by an older edit`.
import server/scenarios { run_command }
import /src/main { expect_printed, section_of, with_tool }

fn overwritten(story: Str) -> List<Text>? {
  result = run_command("run --outbox --max-delay 1", input: story)
  expect result.exit_code == 0
  section_of(result.stdout, "Overwritten by an older edit")
}

test "a late set is reported with the newer edits that it overwrote" with scenarios {
  story = """
    0 tokyo crash
    100 tokyo set title 'Old cart'
    200 tokyo rename cart basket in title help
    300 tokyo set help Draft
    3000 tokyo set help Final
    100 lisbon set title Cart
    1000 nairobi set title 'New cart'
    1100 lisbon rename trolley cart in title help
    4000 tokyo restart
    """

  expected = """
    Graph
      L1  set title Cart                     depends on nothing
      N1  set title 'New cart'               depends on L1
      L2  rename trolley cart in title help  depends on L1 N1
      T1  set title 'Old cart'               depends on L1 N1 L2
      T2  rename cart basket in title help   depends on L1 N1 T1 L2
      T3  set help Draft                     depends on L2 T2
      T4  set help Final                     depends on L2 T2 T3

    Overwritten by an older edit
      title  T1 overwrote N1 L2

    lisbon
      Ran: L1 N1 L2 T1 T2 T3 T4
      help   "Final"
      title  "Old basket"

    nairobi
      Ran: L1 N1 L2 T1 T2 T3 T4
      help   "Final"
      title  "Old basket"

    tokyo
      Ran: L1 N1 L2 T1 T2 T3 T4
      help   "Final"
      title  "Old basket"

    """

  expect_printed("run --outbox --max-delay 1", story, expected)
}

test "only a string's last set overwrites, and only what has a strictly later time" with scenarios {
  late = "0 tokyo crash\n100 tokyo set title Old\n5000 tokyo restart\n"
  with_tool(() => {
    expect overwritten(late + "100 lisbon set title Same") is none
    expect overwritten(late + "101 lisbon set title New") == ["  title  T1 overwrote L1"]
    expect overwritten(late + "101 lisbon set title New\n9000 lisbon set title Again") is none
    expect overwritten(late.replace("set", "append") + "101 lisbon set title New") is none

    // An earlier set doesn't hide what ran before it, and a later append isn't overwritten.
    expect overwritten(
      late + "200 tokyo set title B\n300 lisbon append title C\n9000 nairobi append title D"
    ) == ["  title  T2 overwrote L1"]

    // L1 becomes a blank, which has no work to lose.
    expect overwritten(late + "200 lisbon set title New\n201 lisbon crash") is none
  })
}

test "an overwrite is reported though only an office that's down has run it" with scenarios {
  (late, early, row) = each(
    ("lisbon", "nairobi", "  title  L1 overwrote N1"),
    ("nairobi", "tokyo", "  title  N1 overwrote T1"),
    ("tokyo", "lisbon", "  title  T1 overwrote L1"),
  )

  // The late office restarts just in time to hear the commit. Its own commit never reaches the
  // others.
  story = """
    0   {late} crash
    100 {late} set title Old
    200 {early} set title New
    205 {late} restart
    210 lisbon cut nairobi
    210 lisbon cut tokyo
    210 nairobi cut tokyo
    210 {late} crash
    """

  with_tool(() => {
    expect overwritten(story) == [row]
    expect run_command("run --outbox --max-delay 1", input: story).stdout.count(`"Old"`) == 1
  })
}

test "overwritten strings sort by key, and follow what's still in the outbox" with scenarios {
  story = """
    0 tokyo crash
    1 tokyo set 'the title' Old
    2 tokyo set $'z\\t' Old
    3 tokyo set help Old
    100 lisbon rename cart basket in 'the title' $'z\\t' help
    200 nairobi crash
    300 nairobi set menu $'x\\n'
    400 tokyo restart
    """

  expected = """
    Still in the outbox
      300  nairobi set menu $'x\\n'  held

    Overwritten by an older edit
      help       T3 overwrote L1
      the title  T1 overwrote L1
      $'z\\t'     T2 overwrote L1

    lisbon
    """

  with_tool(() => {
    expect run_command("run --outbox --max-delay 1", input: story).stdout.contains(expected)
  })
}
