test is_majority {
  []                          => false
  [:tokyo]                    => false
  [:tokyo, :tokyo]            => false
  [:tokyo, :lisbon]           => true
  [:lisbon, :nairobi, :tokyo] => true
}

test "ids are ordered by number, and then by office" {
  ids = [
    EditId { number: 10, author: :lisbon },
    EditId { number: 2, author: :tokyo },
    EditId { number: 2, author: :nairobi },
  ]

  expect ids.sorted_by(id => id.rank()).map(id => "{id}") == ["N2", "T2", "L10"]
}
