// Prints a key, text or term from a script. One with a character that can't be shown prints whole
// as $'…', wherever it appears, so nothing else has to make the output safe for a terminal.
import shlex

// For a line of a script, the graph or the trace.
pub fn as_word(word: Str) -> Text { escaped(word) else shlex.quote(word) }

// For the two columns of an office's strings.
pub fn as_key(key: Str) -> Text { escaped(key) else key }
pub fn as_text(text: Str) -> Text { escaped(text) else "\"{text}\"" }

// The word as $'…', or none if all of it can be shown.
fn escaped(word: Str) -> Text? {
  if not word.chars.any(c => c.is_unsafe_to_print()) { return none }
  var inside = ""
  for c in word.chars { inside.add(spelled(c)) }
  "$'{inside}'"
}

fn spelled(c: Char) -> Text {
  match c {
    '\n' => `\n`
    '\t' => `\t`
    '\r' => `\r`
    '\\' => `\\`
    '\'' => `\'`
    _ if not c.is_unsafe_to_print() => "{c}"
    _ if Int(c) <= 0xffff => "\\u{Int(c).hex(4)}"
    else => "\\U{Int(c).hex(8)}"
  }
}
