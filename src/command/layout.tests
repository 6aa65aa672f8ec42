// What the report shows of each office, and how wide its columns are.
import server/scenarios { run_command }
import /src/main { with_tool }

test "the report gives each office's own text exactly, and what any of them settled"
    with scenarios {
  office = each("lisbon", "nairobi", "tokyo")
  others = ["lisbon", "nairobi", "tokyo"].filter(other => other != office)
  story = """
    string title Old
    0   {office} crash
    0   {others[0]} set title ' My  cart '
    900 {others[0]} crash
    900 {others[1]} crash
    900 {office} restart
    """

  with_tool(() => {
    printed = run_command("run", input: story).stdout
    expect printed.contains("set title ' My  cart '  depends on nothing\n")
    expect printed.contains("\n{office}\n  title  \"Old\"\n")
    expect printed.count("  title  \" My  cart \"\n") == 2
  })
}

test "a long edit doesn't widen the other lines of the graph" with scenarios {
  paragraph = "word ".repeat(400)
  with_tool(() => {
    story = "0 tokyo set title Cart\n0 tokyo set help '{paragraph}'\n0 tokyo set menu Shop"
    expect run_command("run", input: story).stdout.lines()[1..4] == [
      "  T1  set title Cart  depends on nothing",
      "  T2  set help '{paragraph}'  depends on nothing",
      "  T3  set menu Shop   depends on nothing",
    ]
  })
}
