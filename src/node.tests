import ./edit_graph { Vertex }
import ./helpers { append, lisbon, nairobi, rename_in, tokyo }

// The three nodes, and the messages between them, which a test delivers by hand.
type Studio {
  nodes: List<Node> = Office.all.map(office => Node(office, Catalog {})),
  mail: List<Envelope> = [],
}

fn Studio.make(edit self, office: Office, content: Edit, time: Size = 0) {
  @mail.append(@nodes[Int(office)].make(content, time))
}

fn Studio.deliver(edit self, envelope: Envelope) {
  @mail.append(@nodes[Int(envelope.to)].receive(envelope.from, envelope.message))
}

// Delivers the messages that pass, oldest first, until there are none. The rest stay in the mail.
fn Studio.deliver_where(edit self, passes: fn(Envelope) -> Bool) {
  while @mail.find_where(passes) is some(at) { @deliver(@mail.remove(at)) }
}

fn Studio.deliver_all(edit self) { @deliver_where(_ => true) }

test "edits to different strings depend on nothing, and need only one other office" {
  var studio = Studio {}
  studio.make(:lisbon, append("title"))
  studio.make(:nairobi, append("help"))
  studio.deliver_where(envelope => envelope.to != :tokyo)
  for node in studio.nodes[..2] {
    free = Vertex { time: 0, dependencies: [] }
    expect node.schedule.committed == Map.of_pairs([(lisbon(1), free), (nairobi(1), free)])
    expect node.catalog.texts.get("title") == "!" and node.catalog.texts.get("help") == "!"
  }
}

test "a rename depends on the edits to each string that it names" {
  var studio = Studio {}
  studio.make(:lisbon, append("title", "cart"))
  studio.make(:lisbon, append("menu", "cart"))
  studio.make(:nairobi, append("help", "a cart"))
  studio.deliver_all()
  studio.make(:tokyo, rename_in(["title", "help"]))
  studio.deliver_all()
  for node in studio.nodes {
    expect node.schedule.committed[tokyo(1)].dependencies == [lisbon(1), nairobi(1)]
    expect node.catalog.texts.values().sorted() == ["a basket", "basket", "cart"]
  }
}

test "three edits to one string at once form a cycle, which runs in the fixed order" {
  var studio = Studio {}
  for office in Office.all { studio.make(office, append("title", office.initial)) }
  ring = [(Office.lisbon, Office.nairobi), (:nairobi, :tokyo), (:tokyo, :lisbon)]
  studio.deliver_where(
    envelope => envelope.message is not :gather(_, _) or ring.has((envelope.from, envelope.to))
  )

  for node in studio.nodes {
    expect node.schedule.groups() == [[lisbon(1), nairobi(1), tokyo(1)]]
    expect node.catalog.texts.get("title") == "LNT"
  }
}

test "an office that's only told the outcomes runs a cycle by time too" {
  var studio = Studio {}
  studio.make(:tokyo, append("title", "T"), time: 1)
  studio.make(:lisbon, append("title", "L"), time: 2)
  studio.deliver_where(
    envelope => envelope.to != :nairobi or envelope.message is :agree(_, :commit(_))
  )
  for node in studio.nodes { expect node.schedule.groups() == [[tokyo(1), lisbon(1)]] }
}

// Lets time pass at these offices. Whatever is sent to another one is lost.
fn Studio.wait(edit self, up: [Office], ticks: Int = 20) {
  for _ in 0..ticks {
    for office in up { @mail.append(@nodes[Int(office)].tick()) }
    @deliver_where(envelope => up.has(envelope.to))
    @mail.clear()
  }
}

test "an author repeats lost requests, and nobody takes over meanwhile" {
  var studio = Studio {}
  studio.make(:tokyo, append("title"))
  for _ in 0..50 {
    for edit node in studio.nodes { studio.mail.append(node.tick()) }
    studio.deliver_where(envelope => envelope.to != :tokyo)
    studio.mail.clear()
  }

  studio.wait(Office.all)
  for node in studio.nodes { expect node.outcome(tokyo(1)) is some(:itself(_)) }
}

test "an edit that's abandoned while it gathers becomes a blank, and frees what waits for it" {
  var studio = Studio {}
  studio.make(:lisbon, append("title", "L"))
  studio.deliver_where(envelope => envelope.to == :nairobi)
  studio.nodes[0].crash()
  studio.make(:tokyo, append("title", "T"))
  studio.wait([:nairobi, :tokyo], ticks: 1)
  expect studio.nodes[2].schedule.waiting().get(tokyo(1)) == lisbon(1)

  studio.wait([:nairobi, :tokyo])
  expect studio.nodes[2].catalog.texts.get("title") == "T"

  studio.wait(Office.all)
  for node in studio.nodes {
    expect node.outcome(lisbon(1)) == :blank
    expect node.catalog.texts.get("title") == "T"
  }
}

test "an edit that only its crashed author knew was committed is settled as itself" {
  var studio = Studio {}
  studio.make(:lisbon, append("title", "L"))
  studio.deliver_where(
    envelope => envelope.to != :tokyo and envelope.message is not :agree(_, :commit(_))
  )

  studio.mail.clear()
  studio.nodes[0].crash()
  studio.wait([:nairobi, :tokyo])
  for node in studio.nodes { expect node.catalog.texts.get("title") == "L" }
}

test "an edit that's taken over keeps the time that its author gave it" {
  var studio = Studio {}
  studio.make(:lisbon, append("title"), time: 7)
  studio.deliver_where(
    envelope => envelope.to != :tokyo and envelope.message is not :agree(_, :accepted(_))
  )

  studio.mail.clear()
  studio.nodes[0].crash()
  studio.wait([:nairobi, :tokyo])
  for node in studio.nodes[1..] { expect node.schedule.committed[lisbon(1)].time == 7 }
}

test "an edit that's given up becomes a blank, though the answers were on their way" {
  var studio = Studio {}
  studio.make(:tokyo, append("title", "a"))
  studio.make(:tokyo, append("title", "b"))
  studio.deliver_where(envelope => envelope.to != :tokyo)
  expect not studio.nodes[2].has_proposed(tokyo(1))
  studio.nodes[2].give_up(tokyo(1))
  studio.wait(Office.all)
  for node in studio.nodes {
    expect node.outcome(tokyo(1)) == :blank and node.catalog.texts.get("title") == "b"
  }
}

test "an office remembers that it proposed an edit, through a crash and its own takeover" {
  var studio = Studio {}
  studio.make(:tokyo, append("title"))
  studio.deliver_where(envelope => envelope.message is not :agree(_, _))
  studio.nodes[2].crash()
  studio.wait([:tokyo])
  expect studio.nodes[2].has_proposed(tokyo(1))
}

test "an office that has joined a takeover doesn't propose its edit" {
  var studio = Studio {}
  studio.make(:tokyo, append("title"))
  _ = studio.nodes[2].receive(:lisbon, :agree(tokyo(1), :prepare(3)))
  studio.deliver_all()
  expect not studio.nodes[2].has_proposed(tokyo(1))
}

test "an office on its own settles nothing" {
  var studio = Studio {}
  studio.make(:lisbon, append("title"))
  if each(false, true) { studio.nodes[0].crash() }
  studio.wait([:lisbon])
  expect studio.nodes[0].outcome(lisbon(1)) is none
}

// Counts an office's ticks up to its next takeover. All that it sends is lost.
fn ticks_to_takeover(edit node: Node) -> Int {
  var ticks = 1
  while not node.tick().any(sent => sent.message is :agree(_, :prepare(_))) { ticks += 1 }
  ticks
}

test "an office takes over at its own quiet check, counts from the latest news, and backs off" {
  (office, checks) = each((Office.lisbon, 6), (Office.nairobi, 8), (Office.tokyo, 10))
  id = if office == :lisbon { tokyo(1) } else { lisbon(1) }
  var node = Node(office, Catalog {})
  _ = node.receive(id.author, :gather(id, append("title")))
  if each(false, true) {
    for _ in 1..checks {
      expect node.tick().all(sent => sent.message is :heartbeat(_))
    }

    _ = node.receive(id.author, :gather(id, append("title")))
  }

  for takeovers in 0..3 {
    expect ticks_to_takeover(edit node) == checks + takeovers
    node.crash()
  }
}

test "an edit stays itself though any four of the messages about it are lost" {
  lost = [each(0..8), each(0..8), each(0..8), each(0..8)]
  var studio = Studio {}, count = 0
  studio.make(:tokyo, append("title"))
  for _ in 0..20 {
    for edit node in studio.nodes { studio.mail.append(node.tick()) }
    while not studio.mail.is_empty() {
      envelope = studio.mail.remove(0)
      if envelope.message is not :heartbeat(_) {
        count += 1
        if lost.has(count - 1) { continue }
      }

      studio.deliver(envelope)
    }
  }

  for node in studio.nodes { expect node.outcome(tokyo(1)) is some(:itself(_)) }
}

// These two let pauses.tests look inside a node.

pub fn requests(node: Node) -> List<(EditId, agreement.Send?)> {
  node.agreements.map((id, state) => (id, state.request()))
}

pub fn has_nothing_to_take_over(node: Node) -> Bool {
  node.unsettled.all((id, _) => node.drafts.has(id) or node.agreements[id].round() > 0)
}
