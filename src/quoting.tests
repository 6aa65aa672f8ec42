import printf

test escaped {
  "a\nb\tc\rd"              => `$'a\nb\tc\rd'`
  "it's \"C:\\new\" $é\n"   => `$'it\'s "C:\\new" $é\n'`
  "\u{0}\u{1b}\u{7f}\u{85}" => `$'\u0000\u001b\u007f\u0085'`
  "\u{200f}abc\u{2028}"     => `$'\u200fabc\u2028'`
  "\u{10fe80}0😀"           => `$'\U0010fe800😀'`
  "\u{fffd}\n"              => "$'\u{fffd}\\n'"
  "\u{fffd}"                => none
  `it's C:\new`             => none
  ""                        => none
}

fn is_safe(printed: Str) -> Bool { printf.replace_control_chars(printed) == printed }

// What's printed is safe, and gives back the word, so no other word prints the same.
fn expect_faithful(word: Str) {
  expect is_safe(as_word(word)) and is_safe(as_key(word)) and is_safe(as_text(word))
  if is_safe(word) {
    expect as_word(word) == shlex.quote(word)
    expect as_key(word) == word and as_text(word) == "\"{word}\""
  } else {
    expect as_word(word).starts_with("$'")
    expect as_key(word) == as_word(word) and as_text(word) == as_word(word)
  }

  expect shlex.split(as_word(word))
    == if word.contains("\u{0}") { none } else { [copy word].list() }
}

test "every character prints safely and reads back, even before a hex digit" {
  for code in 0..=0x10ffff {
    if Char.of(u32(code)) is some(c) { expect_faithful("{c}a") }
  }
}

test "any word prints safely and reads back" (word: Text) {
  expect_faithful(word)
  expect_faithful("{word}\n")
}

test "a text that spells out an escape doesn't print like the one that it spells" {
  pieces = ["", "\n", "\u{0}", "\u{fffd}", `\`, "n", "u0000", "'", "$'", "\""]
  var words = Set.of([copy ""])
  for _ in 0..4 {
    words = Set.of(words.keys().flat_map(word => pieces.map(piece => word + piece)))
  }

  expect Set.of(words.map(word => as_word(word))).size == words.size
  expect Set.of(words.map(word => as_text(word))).size == words.size
}
