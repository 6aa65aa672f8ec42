// Reads and writes a story as text, with a line for each starting string and each event. Words are
// quoted as in a shell.
import shlex
import ./edits { Change, Edit, Term }
import ./offices { Office }
import ./quoting { as_word }
import ./story { Action, Event, Story }

pub table Problem | message: Str {
  open_quote      | "a quote isn't closed, or an escape is wrong"
  bad_string      | "expected string KEY TEXT"
  repeated_string | "this string already has a starting text"
  bad_time        | "expected the word string, or a time in milliseconds"
  bad_office      | "expected an office: lisbon, nairobi or tokyo"
  bad_action      | "expected set, append, rename, withdraw, crash, restart, cut or mend"
  bad_write       | "expected a key and one text, in quotes if it has spaces"
  bad_rename      | "expected rename OLD NEW in KEY..."
  empty_term      | "the term to rename is empty"
  repeated_key    | "a rename names the same string twice"
  bad_withdraw    | "expected one key, in quotes if it has spaces"
  bad_link        | "expected one other office"
  extra_words     | "expected nothing after crash or restart"
}

pub data BadLine { number: Int, problem: Problem }

pub fn parse(text: Str) -> Story {
  var story = Story {}
  unified = with_line_feeds(text.trim_prefix("\u{feff}"))
  for index, line in unified.lines() {
    add_line(edit story, line) catch problem { fail BadLine { number: index + 1, problem } }
  }

  story
}

// A line ends at a line feed, a carriage return or CR LF, but `lines` misses the second.
fn with_line_feeds(text: Str) -> Text { text.replace("\r\n", "\n").replace("\r", "\n") }

fn add_line(edit story: Story, line: Str) {
  words = shlex.split(line, skip_comments: true) else fail Problem.open_quote
  match words {
    [] => {}
    ["string", key, text] => {
      if story.catalog.texts.has(key) { fail Problem.repeated_string }
      story.catalog.texts[key] = text
    }
    ["string", ..] => fail Problem.bad_string
    [first, ..] => {
      time = Size.of(first.parse_digits(10) else fail Problem.bad_time) else fail Problem.bad_time
      office = parse_office(words.get(1) else fail Problem.bad_office)
      story.events.push(Event { time, action: parse_action(office, words[2..]) })
    }
  }
}

fn parse_office(name: Str) -> Office { Office.from_name(name) else fail Problem.bad_office }

fn parse_action(office: Office, words: [Text]) -> Action {
  match words {
    ["set", key, text] => :type_in(office, Edit { keys: [key], change: :set(text) })
    ["append", key, text] => :type_in(office, Edit { keys: [key], change: :append(text) })
    ["set" | "append", ..] => fail Problem.bad_write
    ["rename", from, to, "in", _, ..] => :type_in(office, parse_rename(from, to, words[4..]))
    ["rename", ..] => fail Problem.bad_rename
    ["withdraw", key] => :withdraw(office, key)
    ["withdraw", ..] => fail Problem.bad_withdraw
    ["crash"] => :crash(office)
    ["restart"] => :restart(office)
    ["crash" | "restart", ..] => fail Problem.extra_words
    ["cut", other] if other != office.name => :cut(office, parse_office(other))
    ["mend", other] if other != office.name => :mend(office, parse_office(other))
    ["cut" | "mend", ..] => fail Problem.bad_link
    else => fail Problem.bad_action
  }
}

fn parse_rename(from: Text, to: Text, keys: [Text]) -> Edit {
  term = Term.of(from) else fail Problem.empty_term
  if Set.of(keys).size < keys.size { fail Problem.repeated_key }
  Edit { keys, change: :rename(term, to) }
}

pub fn write(story: Story) -> Text {
  var text = ""
  for key, start in story.catalog.texts { text.add("string {as_word(key)} {as_word(start)}\n") }
  for event in story.events { text.add("{event.time} {write_action(event.action)}\n") }
  text
}

pub fn write_action(action: Action) -> Text {
  match action {
    :type_in(office, content) => "{office.name} {write_edit(content)}"
    :withdraw(office, key) => "{office.name} withdraw {as_word(key)}"
    :crash(office) => "{office.name} crash"
    :restart(office) => "{office.name} restart"
    :cut(office, other) => "{office.name} cut {other.name}"
    :mend(office, other) => "{office.name} mend {other.name}"
  }
}

pub fn write_edit(content: Edit) -> Text {
  keys = content.keys.map(key => as_word(key)).join(" ")
  match content.change {
    :set(text) => "set {keys} {as_word(text)}"
    :append(text) => "append {keys} {as_word(text)}"
    :rename(from, to) => "rename {as_word(from)} {as_word(to)} in {keys}"
  }
}
