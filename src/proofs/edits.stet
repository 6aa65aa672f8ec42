// Proves that only conflicting edits need an order.
part of edits

// Edits that don't conflict may swap places. It's always true, and no run calls it.
pub fn may_swap(start: Catalog, a: Edit, b: Edit) -> Bool {
  require not conflict(a, b)

  claim result

  var one_way = copy start, other_way = copy start
  one_way.apply(a)
  one_way.apply(b)
  other_way.apply(b)
  other_way.apply(a)
  one_way == other_way
}
