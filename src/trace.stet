// Describes one step of a run in a line.
import ./agreement { Outcome }
import ./node { Message }
import ./offices { spaced }
import ./script
import ./simulation { Step }

// Heartbeats are left out, since they'd drown the rest.
pub fn line(time: Int, step: Step) -> Text? {
  what = match step {
    :acted(action) => script.write_action(action)
    :delivered(sent) => "{sent.from.name} -> {sent.to.name}: {try describe(sent.message)}"
    :made(id, content) => "{id.author.name} makes {id}: {script.write_edit(content)}"
  }

  "{"{time}".pad_start(6)}  {what}"
}

fn describe(message: Message) -> Text? {
  match message {
    :gather(id, _) => "what conflicts with {id}?"
    :conflicts(id, []) => "{id} conflicts with nothing"
    :conflicts(id, conflicts) => "{id} conflicts with {spaced(conflicts)}"
    :agree(id, step) => "{id} {describe_step(step)}"
    :heartbeat(_) => none
  }
}

fn describe_step(message: agreement.Message) -> Text {
  match message {
    :prepare(ballot) => "is taken over in ballot {ballot}"
    :promise(ballot, none) => "promised to ballot {ballot}, with no earlier vote"
    :promise(ballot, some(vote)) =>
      "promised to ballot {ballot}, after a vote for {name(vote.outcome)} in {vote.ballot}"
    :accept(vote) => "proposed as {name(vote.outcome)} in ballot {vote.ballot}"
    :accepted(ballot) => "accepted in ballot {ballot}"
    :commit(outcome) => "committed as {name(outcome)}"
  }
}

fn name(outcome: Outcome) -> Str {
  match outcome {
    :itself(_) => "itself"
    :blank => "a blank"
  }
}
