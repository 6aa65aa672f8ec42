// A simulated network, which delays, reorders, loses and repeats messages as its seed dictates.
// Times are in milliseconds from the start.
import random
import ./node { Envelope }
import ./offices { Office }

pub type Percent = Int where 0 <= it <= 100
pub type Delay = u32 where it >= 1

pub data Conditions {
  seed: Int = 1,
  loss: Percent = 0,
  duplicates: Percent = 0,
  max_delay: Delay = 50,
}

data Flight { arrival: Int, envelope: Envelope }

fn lands_first(a: Flight, b: Flight) -> Bool { a.arrival < b.arrival }

pub type Network {
  conditions: Conditions,
  rng: random.Rng,
  flights: Heap<Flight> = Heap(),
  // Each cut link is here in both directions.
  cuts: Set<(Office, Office)> = Set(),
}

pub spec fn Network.carries(self, envelope: Envelope) -> Bool {
  any flight in @flights.items() { flight.envelope == envelope }
}

pub fn Network.new(conditions: Conditions) -> Network {
  Network { conditions, rng: random.new(conditions.seed) }
}

pub fn Network.longest_round_trip(self) -> Int { 2 * Int(@conditions.max_delay) }

pub fn Network.is_linked(self, a: Office, b: Office) -> Bool { not @cuts.has((a, b)) }

// Cuts the link between two offices, which also loses what's on its way between them.
pub fn Network.cut(edit self, a: Office, b: Office) {
  claim every other: Envelope { not @carries(other) or (old self).carries(other) }

  @cuts.extend([(a, b), (b, a)])
  @flights.retain(flight => not @cuts.has((flight.envelope.from, flight.envelope.to)), lands_first)
}

pub fn Network.mend(edit self, a: Office, b: Office) {
  for link in [(a, b), (b, a)] { @cuts.swap_remove(link) }
}

pub fn Network.send(edit self, now: Int, envelope: Envelope) {
  claim every other: Envelope {
    not @carries(other) or (old self).carries(other) or other == envelope
  }

  if not @is_linked(envelope.from, envelope.to) or @happens(@conditions.loss) { return }
  copies = if @happens(@conditions.duplicates) { 2 } else { 1 }
  for _ in 0..copies {
    arrival = now + @rng.between(1, @conditions.max_delay)
    @flights.push(Flight { arrival, envelope }, lands_first)
  }
}

fn Network.happens(edit self, chance: Percent) -> Bool { @rng.below(100) < chance }

pub fn Network.next_arrival(self) -> Int? { @flights.peek()?.arrival }

// Takes the message that arrives next.
pub fn Network.deliver(edit self) -> Envelope? {
  claim if result is some(envelope) { (old self).carries(envelope) }
  claim every other: Envelope { not @carries(other) or (old self).carries(other) }

  @flights.pop(lands_first)?.envelope
}
