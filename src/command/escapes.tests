// How the command prints characters that can't be shown.
import server/scenarios { run_command }
import /src/main { expect_printed, with_tool }

test "line breaks and direction marks print as escapes" with scenarios {
  story = """
    string help $'Line one\\nLine two'
    string path 'C:\\new'
    0 lisbon append help $'\\tit\\'s C:\\\\new'
    100 tokyo set greeting '\u{200f}שלום\u{200e}'
    200 nairobi rename $'\\n' $'\\r\\n' in help path
    """

  expected = """
    Graph
      L1  append help $'\\tit\\'s C:\\\\new'     depends on nothing
      T1  set greeting $'\\u200fשלום\\u200e'   depends on nothing
      N1  rename $'\\n' $'\\r\\n' in help path  depends on L1

    lisbon
      Ran: L1 T1 N1
      greeting  $'\\u200fשלום\\u200e'
      help      $'Line one\\r\\nLine two\\tit\\'s C:\\\\new'
      path      "C:\\new"

    nairobi
      Ran: L1 T1 N1
      greeting  $'\\u200fשלום\\u200e'
      help      $'Line one\\r\\nLine two\\tit\\'s C:\\\\new'
      path      "C:\\new"

    tokyo
      Ran: L1 T1 N1
      greeting  $'\\u200fשלום\\u200e'
      help      $'Line one\\r\\nLine two\\tit\\'s C:\\\\new'
      path      "C:\\new"

    """

  expect_printed("run --max-delay 1", story, expected)
}

test "control characters in a string don't reach the terminal" with scenarios {
  with_tool(() => {
    printed = run_command("run --trace", input: `0 tokyo set title $'a\e[2J\nb'`).stdout
    expect printed.contains(`title  $'a\u001b[2J\nb'`) and not printed.contains("\u{1b}")
  })
}

test "a direction mark in a string isn't left out of the report" with scenarios {
  (mark, escape) = each(("\u{200e}", `\u200e`), ("\u{200f}", `\u200f`), ("\u{61c}", `\u061c`))
  with_tool(() => {
    printed = run_command("run", input: "0 tokyo set title a{mark}b").stdout
    expect printed.contains("T1  set title $'a{escape}b'")
    expect printed.count("title  $'a{escape}b'") == 3
  })
}

test "escapes reach the trace, the keys and the edits never made" with scenarios {
  story = """
    string $'a\\tb' $'\\x1b[0m'
    string mark '\u{fffd}'
    0 nairobi crash
    0 tokyo crash
    10 lisbon set $'a\\tb' $'x\\ny'
    20 tokyo append mark $'\\x7f'
    """

  expected = """
         0  nairobi crash
         0  tokyo crash
        10  lisbon set $'a\\tb' $'x\\ny'
        20  tokyo append mark $'\\u007f'
    Graph
      L1  set $'a\\tb' $'x\\ny'  not settled

    Never made, as the office was down
      20  tokyo append mark $'\\u007f'

    lisbon
      Not settled: L1
      $'a\\tb'  $'\\u001b[0m'
      mark     "\u{fffd}"

    nairobi (down)
      $'a\\tb'  $'\\u001b[0m'
      mark     "\u{fffd}"

    tokyo (down)
      $'a\\tb'  $'\\u001b[0m'
      mark     "\u{fffd}"

    """

  expect_printed("run --max-delay 1 --trace", story, expected)
}

test "keys sort by what they hold, and line up by what's printed" with scenarios {
  story = "string b 'a\u{0}'\nstring $'c\\n' 2\nstring $'a\\n' 1"
  with_tool(() => {
    expect run_command("run", input: story).stdout.lines()[3..6]
      == [`  $'a\n'  "1"`, `  b       $'a\u0000'`, `  $'c\n'  "2"`]
  })
}

test "no part of the output has a raw character that can't be shown" with scenarios {
  // A raw carriage return would end the line, so that one steps outside the quotes to be escaped.
  odd = each("\t", `'$'\r''`, "\u{0}", "\u{1b}", "\u{9b}", "\u{202e}", "\u{2029}", "\u{10feff}")
  edits = ["set 'k?' 't?'", "append 'k?' 'e?'", "rename 't?' 'n?' in 'k?' 'l?'"]
  story = "string 's?' 'v?'\n0 tokyo crash\n"
    + edits.map(line => "1 lisbon {line}\n1 tokyo {line}\n").join("")

  with_tool(() => {
    result = run_command("run --trace", input: story.replace("?", odd))
    expect result.exit_code == 0 and result.stdout.count("rename $'t") == 4
    expect result.stdout.chars.all(c => c == '\n' or ' ' <= c <= '~')
  })
}
