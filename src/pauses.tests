import ./edits { Catalog }
import ./helpers { append, lisbon, tokyo }
import ./network { Conditions }
import ./simulation { play, titles }

test "an office that's alone takes over what it hears of, even after its ticks have paused" (
  seed: Int,
) {
  events: List<(Size, Action)> = [
    (0, :crash(:nairobi)),
    (0, :type_in(:lisbon, append("title"))),
    (0, :crash(:lisbon)),
    (0, :type_in(:tokyo, append("help"))),
  ]

  done = play(events, Conditions { seed })
  expect done.now < 2000

  var node = copy done.node(:tokyo)
  _ = node.tick()  // It takes two to repeat a request.
  expect node.tick().any(sent => sent.message == :agree(lisbon(1), :prepare(5)))
}

test "a making that's given up while its office's ticks are paused becomes a blank later" {
  events: List<(Size, Action)> = [
    (0, :crash(:lisbon)),
    (0, :crash(:nairobi)),
    (0, :type_in(:tokyo, append("title"))),
    (9000, :withdraw(:tokyo, "title")),
  ]

  expect play(events, uses_outbox: true).now == 9000
  done = play(events + [(20_000, :restart(:lisbon))], uses_outbox: true)
  expect done.offices_up().all(office => done.node(office).outcome(tokyo(1)) == :blank)
}

// Tokyo edits alone, and is paused so often before 20,000 that it stops repeating its request.
fn long_alone() -> List<(Size, Action)> {
  start: List<(Size, Action)> = [
    (0, :crash(:lisbon)),
    (0, :crash(:nairobi)),
    (0, :type_in(:tokyo, append("title"))),
  ]

  start + List.filled_by(60, n => (Size(n * 300), Action.cut(:lisbon, :nairobi)))
}

test "an office that was long alone repeats its requests once it has company" {
  expect play(long_alone()).pauses.streaks[Int(Office.tokyo)] is some(streak)
    and streak.length > max_pauses_to_repeat
  expect titles(play(long_alone() + [(20_000, :restart(:lisbon))])) == ["!", "", "!"]
}

test "an office that was long alone takes its own edit over after a crash or a withdrawal" {
  stop = each(Action.crash(:tokyo), Action.withdraw(:tokyo, "title"))
  done = play(long_alone() + [(20_000, stop), (21_000, :restart(:tokyo))], uses_outbox: true)
  var node = copy done.node(:tokyo)
  _ = node.tick()  // It takes two to repeat a request.
  expect node.tick().any(sent => sent.message == :agree(tokyo(1), :prepare(5)))
}

// All that can happen to an office that stays up and hears nothing.
type Lull = tick | make | give_up_last

test "an office that doesn't repeat its requests still takes each edit over at the same tick" (
  heard_of: u8,
  lulls: List<Lull>,
) {
  var loud = Cluster(Catalog {})
  _ = loud.deliver(Envelope {
    from: :tokyo,
    to: :lisbon,
    message: :heartbeat([0, 0, heard_of % 3]),
  })

  _ = loud.make(:lisbon, append("title"), 0)
  _ = loud.tick(:lisbon)

  var quiet = copy loud, pauses = Pauses()
  left_loose = List.filled_by(heard_of % 3, at => tokyo(at + 1))
  pauses.streaks[0] = Streak { length: max_pauses_to_repeat, left_loose, given_up_count: 0 }
  for lull in lulls + List.filled(10, Lull.tick) {
    match lull {
      :tick => {
        _ = loud.tick(:lisbon)
        pauses.wake_all()
        _ = pauses.tick(edit quiet, :lisbon, is_alone: true)
        expect pauses.is_paused(:lisbon) == node.has_nothing_to_take_over(loud.nodes[0])
      }
      :make =>
        expect quiet.make(:lisbon, append("title"), 0) == loud.make(:lisbon, append("title"), 0)
      :give_up_last => {
        loud.give_up(lisbon(loud.made.size))
        quiet.give_up(lisbon(quiet.made.size))
      }
    }

    expect node.requests(quiet.nodes[0]) == node.requests(loud.nodes[0])
  }

  expect quiet.tick(:lisbon) == loud.tick(:lisbon)
}
