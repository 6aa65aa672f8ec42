// The offices, their majorities, and the ids that they give their edits.

pub table Office | initial: Str {
  lisbon         | "L"
  nairobi        | "N"
  tokyo          | "T"
}

// Any two majorities share an office, which is what every rule here rests on.
pub fn is_majority(offices: [Office]) -> Bool {
  2 * Office.all.count(office => offices.has(office)) > Office.all.size
}

// Each office numbers its own edits from 1.
pub data EditId { number: Size, author: Office }

// Orders ids by number, and then by office.
pub fn EditId.rank(self) -> Int { @number * Office.all.size + Int(@author) }

pub EditId is Shown {
  fn text(self) -> Text { "{@author.initial}{@number}" }
}

pub fn spaced(ids: [EditId]) -> Text { ids.map(id => "{id}").join(" ") }
