const every_kind: Str = """
  string title 'Your cart'
  0 lisbon set title 'My cart'
  5 nairobi append help ''
  5 tokyo rename cart 'shopping bag' in title help
  9 tokyo withdraw 'help text'
  20 lisbon crash
  30 lisbon restart
  40 nairobi cut tokyo
  10 tokyo mend nairobi

  """

test "each kind of line is read, and written back the same" {
  story = parse(every_kind)
  expect story.catalog.texts.get("title") == "Your cart"
  expect story.events[2] == Event {
    time: 5,
    action: :type_in(:tokyo, Edit {
      keys: ["title", "help"],
      change: :rename("cart", "shopping bag"),
    }),
  }

  expect write(story) == every_kind
}

test "comments, blank lines, CR LF and a byte-order mark are skipped" {
  story = parse("\u{feff}# It's a test.\r\n\r\n1 tokyo set a \"カート #1\"  # why\r\n")
  expect write(story) == "1 tokyo set a 'カート #1'\n"
}

test "every key, text and term is written with its escapes" {
  text = """
    string $'a\\tb' $'\\u200f'
    0 tokyo set $'a\\tb' $'it\\'s\\n'
    0 tokyo append $'a\\tb' $'\\r'
    0 tokyo rename $'\\n' $'\\r\\n' in title $'a\\tb'
    0 tokyo withdraw $'a\\tb'

    """

  expect write(parse(text)) == text
}

// What's wrong with the second line of a script, if anything.
fn problem_with(line: Str) -> Problem? {
  _ = parse("string title Cart\n{line}") catch bad {
    expect bad.number == 2
    return bad.problem
  }

  none
}

test problem_with {
  "0 tokyo set title it's"           => :open_quote
  "string help"                      => :bad_string
  "string title Bag"                 => :repeated_string
  "-1 tokyo crash"                   => :bad_time
  "72057594037927937 tokyo crash"    => :bad_time
  "72057594037927936 tokyo crash"    => none
  "0"                                => :bad_office
  "0 paris crash"                    => :bad_office
  "0 tokyo cut paris"                => :bad_office
  "0 tokyo"                          => :bad_action
  "0 tokyo delete title"             => :bad_action
  "0 tokyo set title My cart"        => :bad_write
  "0 tokyo rename cart bag in"       => :bad_rename
  "0 tokyo rename '' bag in title"   => :empty_term
  "0 tokyo rename cart bag in a b a" => :repeated_key
  "0 tokyo withdraw"                 => :bad_withdraw
  "0 tokyo withdraw title help"      => :bad_withdraw
  "0 tokyo cut tokyo"                => :bad_link
  "0 tokyo mend"                     => :bad_link
  "0 tokyo crash now"                => :extra_words
}

// Lines of every kind, right and wrong. Some would swallow the next line if they ran on into it.
table Line  | words: Str {
  empty     | ""
  comment   | "# It's a story"
  starting  | "string title 'Your cart'"
  escaped   | `0 lisbon append title $'\r\n'  # why`
  rename    | "5 tokyo rename cart bag in title"
  crash     | "9 nairobi crash"
  unknown   | "0 paris crash"
  opening   | "0 tokyo set title 'My"
  closing   | "cart'"
  continued | `0 tokyo set title \`
}

table LineEnd | mark: Str {
  lf          | "\n"
  cr          | "\r"
  crlf        | "\r\n"
}

// The story that a script gives, or else its error.
fn meaning(text: Str) -> Text {
  write(parse(text) catch bad { return "line {bad.number}: {bad.problem.message}" })
}

test "a script means the same whichever line ends it has" (
  lines: List<(Line, LineEnd)>,
  last: Line,
) {
  var mixed = "", plain = ""
  for (line, end) in lines {
    mixed.add(line.words)

    // A line feed straight after a carriage return would be part of the same line end.
    if end == :lf and mixed.ends_with("\r") { mixed.add(" ") }
    mixed.add(end.mark)
    plain.add("{line.words}\n")
  }

  expect meaning(mixed + last.words) == meaning(plain + last.words)
}
