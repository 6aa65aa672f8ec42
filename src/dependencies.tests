import ./helpers { append, lisbon, nairobi, rename_in, tokyo }

test "a witness lists the earlier edits that conflict, and no others" {
  var witness = Witness {}
  expect witness.record(lisbon(1), append("title")) == []
  expect witness.record(nairobi(1), append("help")) == []
  expect witness.record(tokyo(1), append("menu")) == []
  expect witness.record(lisbon(2), rename_in(["title", "help"])) == [lisbon(1), nairobi(1)]
  expect witness.record(tokyo(2), append("help")) == [nairobi(1), lisbon(2)]
}

test "a repeated request gets the same answer" {
  var witness = Witness {}
  for _ in 0..2 {
    expect witness.record(lisbon(1), append("title")) == []
    expect witness.record(tokyo(1), append("title")) == [lisbon(1)]
  }
}

test "an edit that names a string twice doesn't conflict with itself" {
  var witness = Witness {}
  expect witness.record(lisbon(1), rename_in(["title", "title"])) == []
}

test "the dependencies are the answers of a majority, joined" {
  var gathering = Gathering {}
  for _ in 0..2 {
    gathering.add(:lisbon, [tokyo(2), tokyo(1)])
    expect gathering.dependencies() is none
  }

  gathering.add(:tokyo, [tokyo(1), nairobi(1)])
  expect gathering.dependencies() == [nairobi(1), tokyo(1), tokyo(2)]
}
