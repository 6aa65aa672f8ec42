// Invents a story from a seed: a stream of edits, some of them renames, and outages among them.
import random
import ./edits { Edit, Term }
import ./offices { Office }
import ./story { Action, Event, Story }

pub type StringCount = u32 where it >= 1

pub data Recipe { seed: Int, edits: u32, strings: StringCount, crashes: u32, cuts: u32 }

const terms: List<Term> = ["cart", "basket", "bag", "order"]

// Edits come a little faster than they commit, so that some overlap.
const milliseconds_per_edit = 30
const longest_outage = 3000

// Every outage ends, though several may overlap and leave no majority for a while.
pub fn invent(recipe: Recipe) -> Story {
  var rng = random.new(recipe.seed), story = Story {}
  for number in 1..=Int(recipe.strings) { story.catalog.texts[key(number)] = phrase(edit rng) }
  span = Int(recipe.edits) * milliseconds_per_edit
  for _ in 0..recipe.edits {
    action = Action.type_in(any_office(edit rng), any_edit(edit rng, recipe.strings))
    story.events.push(Event { time: rng.between(0, span), action })
  }

  for _ in 0..recipe.crashes {
    office = any_office(edit rng)
    story.events.extend(outage(edit rng, span, :crash(office), :restart(office)))
  }

  for _ in 0..recipe.cuts {
    [a, b] = rng.sample(Office.all, 2) else panic("two offices were drawn")
    story.events.extend(outage(edit rng, span, :cut(a, b), :mend(a, b)))
  }

  story.events.sort_by(event => event.time)
  story
}

fn outage(edit rng: random.Rng, span: Int, start: Action, end: Action) -> [Event; 2] {
  time = rng.between(0, span)
  [
    Event { time, action: start },
    Event { time: time + rng.between(1, longest_outage), action: end },
  ]
}

fn any_edit(edit rng: random.Rng, strings: StringCount) -> Edit {
  first = key(rng.between(1, strings))
  match rng.below(10) {
    0..=4 => Edit { keys: [first], change: :set(phrase(edit rng)) }
    5..=7 => Edit { keys: [first], change: :append(" or {any_term(edit rng)}") }
    else => {
      var keys: List<Text> = [first]
      for _ in 0..2 { keys.push_unique(key(rng.between(1, strings))) }
      [from, to] = rng.sample(terms, 2) else panic("two terms were drawn")
      Edit { keys, change: :rename(from, to) }
    }
  }
}

fn key(number: Int) -> Text { "label{number}" }

fn phrase(edit rng: random.Rng) -> Text {
  verbs = ["Open", "Empty", "Share", "Save"]
  "{verbs[rng.below(verbs.size)]} your {any_term(edit rng)}"
}

fn any_term(edit rng: random.Rng) -> Term { terms[rng.below(terms.size)] }
fn any_office(edit rng: random.Rng) -> Office { Office.all[rng.below(Office.all.size)] }
