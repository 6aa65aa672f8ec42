// Short ways to write ids, edits and outcomes in tests.
import ./agreement { Outcome, Proposal }
import ./edits { Edit }
import ./offices { EditId }

pub fn lisbon(number: Size) -> EditId { EditId { number, author: :lisbon } }
pub fn nairobi(number: Size) -> EditId { EditId { number, author: :nairobi } }
pub fn tokyo(number: Size) -> EditId { EditId { number, author: :tokyo } }

pub fn append(key: Str, ending: Str = "!") -> Edit { Edit { keys: [key], change: :append(ending) } }

pub fn rename_in(keys: [Str]) -> Edit {
  Edit { keys: keys.map(key => copy key), change: :rename("cart", "basket") }
}

// The outcome of an edit that was made at time 0, and settled as itself.
pub fn itself(content: Edit = append("title"), dependencies: [EditId] = []) -> Outcome {
  :itself(Frozen.of(Proposal { content, time: 0, dependencies }))
}
