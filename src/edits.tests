fn after(edits: [Edit]) -> Catalog {
  var catalog = Catalog {}
  for each_edit in edits { catalog.apply(each_edit) }
  catalog
}

test "a rename changes each use of the term, but only in the strings that it names" {
  catalog = after([
    Edit { keys: ["title", "help", "menu"], change: :set("cart") },
    Edit { keys: ["help"], change: :append(" or cart") },
    Edit { keys: ["title", "help", "unwritten"], change: :rename("cart", "carts") },
  ])

  expect catalog.texts == Map.of_pairs([
    ("title", "carts"),
    ("help", "carts or carts"),
    ("menu", "cart"),
    ("unwritten", ""),
  ])
}

test "an edit that names a string three times changes it once" {
  long = "a".repeat(5004)
  catalog = after([
    Edit { keys: [long, long, long], change: :set(long) },
    Edit { keys: [long, long, long], change: :rename("aaaaaaa", long) },
  ])

  expect catalog.texts[long].size == 714 * 5004 + 6
}

test "a rename conflicts with every string that it names, and no other" {
  rename = Edit { keys: ["title", "help"], change: :rename("cart", "basket") }
  expect conflict(rename, Edit { keys: [each("title", "help")], change: :set("") })
  expect conflict(rename, Edit { keys: ["menu", "help"], change: :rename("pay", "buy") })
  expect not conflict(rename, Edit { keys: ["menu"], change: :rename("cart", "bag") })
}

test "edits that don't conflict give the same text in either order" (
  first: Edit,
  a: Edit,
  b: Edit,
) {
  if not conflict(a, b) { expect after([first, a, b]) == after([first, b, a]) }
}
