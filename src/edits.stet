// Edits, which of them conflict, and what they do to the text.
part proofs/edits

// The glossary term that a rename looks for.
pub type Term = Text where not it.is_empty()

pub type Change = set(Text) | append(Text) | rename(from: Term, to: Text)

// One change, made once to each of the strings that `keys` names.
pub data Edit { keys: List<Text>, change: Change }

// Two edits conflict if they name the same string.
pub fn conflict(a: Edit, b: Edit) -> Bool { a.keys.any(key => b.keys.has(key)) }

// What an edit makes of the string `key`, which holds `text`.
pub spec fn Edit.effect(self, key: Text, text: [u8]) -> [u8] {
  if not @keys.has(key) { return text }
  match @change {
    :set(new_text) => new_text.bytes
    :append(ending) => text + ending.bytes
    :rename(from, to) => text.replace(from, to)
  }
}

fn Change.applied_to(self, text: Str) -> Text {
  match self {
    :set(new_text) => new_text
    :append(ending) => text + ending
    :rename(from, to) => text.replace(from, to)
  }
}

// The text of every string, by its key. A string that nobody has written is empty.
pub data Catalog { texts: Map<Text, Text> = Map() }

pub spec fn Catalog.text(self, key: Text) -> [u8] {
  if @texts.get(key) is some(text) { text.bytes } else { [] }
}

pub spec fn Catalog.is_after(self, before: Catalog, done: Edit) -> Bool {
  every key: Text {
    @text(key) == done.effect(key, before.text(key))
      and @texts.has(key) == (before.texts.has(key) or done.keys.has(key))
  }
}

pub fn Catalog.apply(edit self, edit_to_run: Edit) {
  claim @is_after(old self, edit_to_run)

  // An edit leaves alone every string that it doesn't name.
  claim every key: Text {
    edit_to_run.keys.has(key) or @texts.get(key) == (old @texts).get(key)
  }

  keys = Set.of(edit_to_run.keys)
  for key in keys {
    invariant every other: Text {
      if keys.has(other) and not _rest.has(other) {
        @texts.has(other) and @text(other) == edit_to_run.effect(other, (old self).text(other))
      } else {
        @texts.get(other) == (old @texts).get(other)
      }
    }

    edit text = @texts.get_or_insert(key, "")
    text = edit_to_run.change.applied_to(text)
  }
}
