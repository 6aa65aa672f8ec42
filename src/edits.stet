// Edits, which of them conflict, and what they do to the text.

// The glossary term that a rename looks for.
pub type Term = Text where not it.is_empty()

pub type Change = set(Text) | append(Text) | rename(from: Term, to: Text)

// One change, made once to each of the strings that `keys` names.
pub data Edit { keys: List<Text>, change: Change }

// Two edits conflict if they name the same string.
pub fn conflict(a: Edit, b: Edit) -> Bool { a.keys.any(key => b.keys.has(key)) }

fn Change.applied_to(self, text: Str) -> Text {
  match self {
    :set(new_text) => new_text
    :append(ending) => text + ending
    :rename(from, to) => text.replace(from, to)
  }
}

// The text of every string, by its key. A string that nobody has written is empty.
pub data Catalog { texts: Map<Text, Text> = Map() }

pub fn Catalog.apply(edit self, edit_to_run: Edit) {
  // An edit leaves alone every string that it doesn't name.
  claim every key: Text {
    edit_to_run.keys.has(key) or @texts.get(key) == (old @texts).get(key)
  }

  for key in Set.of(edit_to_run.keys) {
    edit text = @texts.get_or_insert(key, "")
    text = edit_to_run.change.applied_to(text)
  }
}
