// Short ways to write ids and edits in tests.
import ./edits { Edit }
import ./offices { EditId }

pub fn lisbon(number: Size) -> EditId { EditId { number, author: :lisbon } }
pub fn nairobi(number: Size) -> EditId { EditId { number, author: :nairobi } }
pub fn tokyo(number: Size) -> EditId { EditId { number, author: :tokyo } }

pub fn append(key: Str, ending: Str = "!") -> Edit { Edit { keys: [key], change: :append(ending) } }

pub fn rename_in(keys: [Str]) -> Edit {
  Edit { keys: keys.map(key => copy key), change: :rename("cart", "basket") }
}
