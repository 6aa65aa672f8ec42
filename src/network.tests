fn numbered(number: Size, from: Office = :lisbon, to: Office = :tokyo) -> Envelope {
  Envelope { from, to, message: :heartbeat([number, 0, 0]) }
}

// Sends the numbers below 1,000 at time 100, and returns what arrives and when.
fn arrivals(conditions: Conditions) -> List<(Int, Int)> {
  var network = Network(conditions), arrived = List<(Int, Int)>()
  for number in 0..1000 { network.send(100, numbered(number)) }
  while network.next_arrival() is some(time) {
    :heartbeat(known) = network.deliver()?.message else panic("only heartbeats were sent")
    arrived.push((time, known[0]))
  }

  arrived
}

test "a sound network delivers each message once, within its delay, but in any order" {
  arrived = arrivals(Conditions { max_delay: 20 })
  times = arrived.map(arrival => arrival.0)
  numbers = arrived.map(arrival => arrival.1)
  expect times.is_sorted() and times.first() == 101 and times.last() == 120
  expect not numbers.is_sorted()
  expect numbers.sorted() == List.filled_by(1000, number => number)
}

test "messages are lost and repeated at the given rates" {
  expect arrivals(Conditions { loss: 100 }).is_empty()
  expect arrivals(Conditions { duplicates: 100 }).size == 2000
  expect 650 < arrivals(Conditions { loss: 30 }).size < 750
}

test "a seed repeats a run, and another changes it" {
  expect arrivals(Conditions { seed: 7 }) == arrivals(Conditions { seed: 7 })
  expect arrivals(Conditions { seed: 7 }) != arrivals(Conditions { seed: 8 })
}

test "a cut loses what's on that link, in both directions, until it's mended" {
  var network = Network(Conditions {})
  network.send(0, numbered(1))
  network.send(0, numbered(2, to: :nairobi))
  network.cut(:tokyo, :lisbon)
  network.send(0, numbered(3))
  network.send(0, numbered(4, from: :tokyo, to: :lisbon))
  network.mend(:lisbon, :tokyo)
  network.send(100, numbered(5, from: :tokyo, to: :lisbon))
  expect network.deliver() == numbered(2, to: :nairobi)
  expect network.deliver() == numbered(5, from: :tokyo, to: :lisbon)
  expect network.deliver() is none
}
